import test_tabs { BrowserTab, css, wait }
import ../helpers {
  example_with_clock, link_to, open_on_phone, open_with, saved_design, stage, swipe,
}
import ../plan
import ../rules/design { Design, Latitude }

with test_tabs

fn type_by_touch(tab: BrowserTab, field: Str, entry: Str) {
  tab.focus(field)
  tab.tap(field)
  tab.type(field, entry)
}

fn scroll(tab: BrowserTab) {
  swipe(tab, css(".pair + small"), 30.0, up: 100.0)
  tab.finger_up()
}

test "a latitude that's typed with no Enter is used, or refused, at a scroll" {
  tab = open_on_phone("/")
  wait(1s)
  tab.tap("Start the roof from the back")
  type_by_touch(tab, "Latitude", "95")
  scroll(tab)
  expect tab.is_visible("Give a latitude from -90 to 90.") and tab.value("Latitude") == "45"

  type_by_touch(tab, "Latitude", "64.8")
  expect tab.is_visible("Shade to lie in all day on July 21")
  scroll(tab)
  expect tab.is_visible("1 h 30 min with no shade on July 21")
  tab.reload()
  expect tab.value("Latitude") == "64.8"
}

test "a longitude that's typed with no Enter is used at a drag along the timeline" {
  tab = open_on_phone("/")
  tab.tap("Clock")
  tab.tap("Use my clock")
  tab.type("Or fill in from", "Minneapolis")
  type_by_touch(tab, "Longitude", "-90")
  expect tab.has_text(css(".midday"), "the sun is highest at 13:20.")
  swipe(tab, "Clock time", 60.0, right: 100.0)
  tab.finger_up()
  expect tab.has_text(css(".midday"), "the sun is highest at 13:06.")
  expect saved_design(tab).clock.longitude == -90.0
}

type Elsewhere = scroll | scroll_from_timeline | drag_of_model | resting_finger | tap | wheel

// This leaves any finger down, since the touch alone has to be enough.
fn touch(tab: BrowserTab, gesture: Elsewhere) {
  hint = css(".pair + small", showing: "minus")
  match gesture {
    :scroll => swipe(tab, hint, 30.0, up: 30.0)
    :scroll_from_timeline => swipe(tab, "Clock time", 30.0, up: -30.0)
    :drag_of_model => swipe(tab, stage, 30.0, right: 60.0)
    :resting_finger => tab.finger_down(hint, 30.0, 5.0)
    :tap => tab.tap(hint)
    :wheel => tab.scroll_by(hint, 0.0, 5.0)
  }
}

// What the field, the findings and any message say, and what's saved. It then starts afresh.
fn outcome(tab: BrowserTab, field: Str) -> (List<Text>, Design) {
  said = [tab.value(field)] + tab.texts(css(".verdict h2, .gaps li, .midday, .toast"))
  design = saved_design(tab)
  if design != example_with_clock { tab.click("Undo") }
  wait(6s)
  (said, design)
}

test "any entry, at any touch elsewhere, does what Enter does, and nothing until then" {
  set_time_limit(6m)
  (topic, field) = each(("Yard", "Latitude"), ("Clock", "Longitude"))
  tab = open_on_phone(link_to(example_with_clock))
  tab.tap(topic)
  for entry in ["64.8", "-33", "200", "-", ""] {
    type_by_touch(tab, field, entry)
    tab.press("enter")
    tab.press("tab")
    on_enter = outcome(tab, field)
    for gesture in Elsewhere.all {
      type_by_touch(tab, field, entry)
      tab.tap(field)
      expect saved_design(tab) == example_with_clock and tab.is_focused(field)
      touch(tab, gesture)
      is_sent = saved_design(tab) == on_enter.1
      if gesture is not :tap | :wheel { tab.finger_up() }
      expect (entry, gesture, is_sent, outcome(tab, field)) == (entry, gesture, true, on_enter)
    }
  }
}

// With the top of the findings in view, the browser doesn't hold the controls still as they change.
fn open_tall(latitude: Latitude) -> BrowserTab {
  tab = open_with(Design { ..plan.example, cover_side: :back, latitude })
  tab.resize(390, 1300)
  tab
}

test "the tap that sends a latitude still presses its control, though the findings grow" {
  tab = open_tall(45.0)
  type_by_touch(tab, "Latitude", "64.8")
  tab.tap("Fence")
  expect tab.is_visible("Width")
  expect saved_design(tab) == Design { ..plan.example, cover_side: :back, latitude: 64.8 }
}

test "if its control can't be kept under the finger, that tap presses no other" {
  tab = open_tall(64.8)
  type_by_touch(tab, "Latitude", "45")
  finger = tab.bounding_box("Yard")
  tab.finger_down("Yard", 20.0, 25.0)
  tab.finger_up()
  expect tab.bounding_box("Latitude").overlaps(finger) and not tab.is_focused("Latitude")
  expect saved_design(tab) == Design { ..plan.example, cover_side: :back }
}
