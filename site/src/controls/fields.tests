import test_tabs { BrowserTab, css, open_tab }
import ../helpers { link_with, open_on_phone, open_with, saved_design, swipe }
import ../rules/design { Design }

with test_tabs

const example_headline = "3 h 11 min with no shade on July 21"

fn scroll_from(tab: BrowserTab, slider: Str) {
  tab.focus(slider)
  top = tab.bounding_box(slider).y
  swipe(tab, slider, 30.0, up: 150.0)
  tab.finger_up()
  expect tab.bounding_box(slider).y < top - 50.0
}

test "a swipe up from the leap's track scrolls, and leaves the weak spot" {
  tab = open_on_phone(link_with(`{"house":"gabled","house_left":100,"cover":"dense_cloth"}`))
  tab.tap("Dog")
  scroll_from(tab, "Leaps across")
  for _ in 0..2 {
    expect tab.attribute("Leaps across", "aria-valuetext") == "1.2 m"
    expect tab.value("Leaps across") == "120" and tab.is_visible("1 weak spot")
    tab.reload()
    tab.tap("Dog")
  }
}

test "a swipe up from Date changes nothing, and a sideways drag is one step" {
  tab = open_on_phone("/")
  scroll_from(tab, "Date")
  expect tab.is_visible(example_headline) and tab.is_disabled("Undo")

  swipe(tab, "Date", 185.0, right: -185.0)
  tab.finger_up()
  expect tab.is_visible("January 1") and saved_design(tab) == Design { ..plan.example, day: 1 }
  tab.tap("Undo")
  expect tab.is_visible(example_headline) and tab.is_disabled("Undo")
}

// The lodge is too deep for the place that's kept for it, so it stands against the back fence.
const lodged = Design { ..plan.example, house: :lodge, is_house_turned: true }

test "a drag away and back leaves Undo and Redo as they were" {
  for (button, expected) in [
    ("Redo", Design { ..lodged, leg_length: 30 }),
    ("Undo", Design { ..lodged, house: :gabled }),
  ] {
    tab = open_tab("/", browser: button)
    for control in ["Shelter", "Turn it a quarter round", "Large lodge", "30 cm", "Undo"] {
      tab.click(control)
    }

    track = tab.bounding_box("From the front")
    tab.point_at("From the front", track.width - 8.0, track.height / 2.0)
    tab.pointer_down()
    for (share, reading) in [(0.73, "1.9 m"), (0.97, "2.5 m")] {
      tab.point_at("From the front", share * track.width, track.height / 2.0)
      expect tab.attribute("From the front", "aria-valuetext") == reading
    }

    tab.pointer_up()
    tab.click(button)
    expect saved_design(tab) == expected
    expect tab.value("From the front") == if button == "Undo" { "280" } else { "250" }
    tab.close()
  }
}

test "a drag on Date that's interrupted goes back" {
  tab = open_on_phone("/")
  tab.focus("Date")
  swipe(tab, "Date", 185.0, right: -110.0)
  expect tab.has_text(css(".verdict h2"), "March")
  tab.cancel_touch()
  expect tab.value("Date") == "202" and tab.attribute("Date", "aria-valuetext") == "July 21"
  expect tab.is_visible(example_headline) and tab.is_disabled("Undo")
}

test "a drag from between two marks to the nearest is a change, and is saved" {
  tab = open_with(Design { ..plan.example, house_front: 3 })
  tab.click("Shelter")
  tab.point_at("From the front", 8.0, 10.0)
  tab.pointer_down()
  for x in [80.0, 8.0] { tab.point_at("From the front", x, 10.0) }
  tab.pointer_up()
  expect tab.attribute("From the front", "aria-valuetext") == "0 m"
  expect saved_design(tab).house_front == 0
}

test "of two drags at once, one that's let go is saved, and one that's interrupted isn't" {
  tab = open_on_phone("/")
  tab.focus("Date")
  tab.point_at("Front faces", 100.0, 10.0)
  tab.pointer_down()
  tab.point_at("Front faces", -5.0, 10.0)
  swipe(tab, "Date", 185.0, right: -110.0)
  tab.pointer_up()
  tab.cancel_touch()
  expect saved_design(tab) == Design { ..plan.example, facing: 0 }
  expect tab.texts(css(".reading"))[..2] == ["north, 0°", "July 21"]
}

test "a scroll from the timeline doesn't stop the sun" {
  tab = open_on_phone("/")
  tab.tap("Play the day")
  swipe(tab, "Sun time", 30.0, up: 100.0)
  tab.finger_up()
  expect tab.is_visible("Pause") and (tab.value("Sun time").to_int() else 0) >= 750
}

test "a drag goes back if its slider is taken away" {
  for control in ["Fence", "Set your clock"] {
    tab = open_on_phone("/")
    tab.focus("Date")
    swipe(tab, "Date", 185.0, right: -110.0)
    expect tab.has_text(css(".verdict h2"), "March")
    tab.click(control)
    tab.finger_up()
    expect tab.is_visible(example_headline) and tab.is_disabled("Undo")
    tab.close()
  }
}
