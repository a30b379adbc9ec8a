// Every test of a gesture on a slider or on the timeline belongs here. Particular cases come first.
// What a slider's number does to the design is tested beside the view that has that slider.
import random
import test_tabs { BrowserTab, css, open_tab }
import ../helpers { link_to, link_with, open_on_phone, open_with, saved_design, swipe }
import ../plan
import ../rules/design { Design }

with test_tabs

test "a slider's whole drag is one step" {
  tab = open_tab("/")
  middle = tab.bounding_box("Date").height / 2.0
  tab.point_at("Date", 150.0, middle)
  tab.pointer_down()
  for x in [100.0, 50.0, -20.0] { tab.point_at("Date", x, middle) }
  expect tab.is_visible("January 1") and tab.stored(:local, "design") is none
  tab.pointer_up()
  expect saved_design(tab).day == 1
  tab.click("Undo")
  expect tab.value("Date") == "202" and tab.is_disabled("Undo")
}

const example_headline = "3 h 11 min with no shade on July 21"

fn scroll_from(tab: BrowserTab, slider: Str) {
  tab.focus(slider)
  top = tab.bounding_box(slider).y
  swipe(tab, slider, 30.0, up: 150.0)
  tab.finger_up()
  expect tab.bounding_box(slider).y < top - 50.0
}

test "a swipe up from the leap's track scrolls, and leaves the weak spot" {
  tab = open_on_phone(link_with(`{"house":"gabled","house_left":100,"cover":"dense_cloth"}`))
  tab.tap("Dog")
  scroll_from(tab, "Leaps across")
  for _ in 0..2 {
    expect tab.attribute("Leaps across", "aria-valuetext") == "1.2 m"
    expect tab.value("Leaps across") == "120" and tab.is_visible("1 weak spot")
    tab.reload()
    tab.tap("Dog")
  }
}

test "a swipe up from Date changes nothing, and a sideways drag is one step" {
  tab = open_on_phone("/")
  scroll_from(tab, "Date")
  expect tab.is_visible(example_headline) and tab.is_disabled("Undo")

  swipe(tab, "Date", 185.0, right: -185.0)
  tab.finger_up()
  expect tab.is_visible("January 1") and saved_design(tab) == Design { ..plan.example, day: 1 }
  tab.tap("Undo")
  expect tab.is_visible(example_headline) and tab.is_disabled("Undo")
}

// The lodge is too deep for the place that's kept for it, so it stands against the back fence.
const lodged = Design { ..plan.example, house: :lodge, is_house_turned: true }

test "a drag away and back leaves Undo and Redo as they were" {
  for (button, expected) in [
    ("Redo", Design { ..lodged, leg_length: 30 }),
    ("Undo", Design { ..lodged, house: :gabled }),
  ] {
    tab = open_tab("/", browser: button)
    for control in ["Shelter", "Turn it a quarter round", "Large lodge", "30 cm", "Undo"] {
      tab.click(control)
    }

    track = tab.bounding_box("From the front")
    tab.point_at("From the front", track.width - 8.0, track.height / 2.0)
    tab.pointer_down()
    for (share, reading) in [(0.73, "1.9 m"), (0.97, "2.5 m")] {
      tab.point_at("From the front", share * track.width, track.height / 2.0)
      expect tab.attribute("From the front", "aria-valuetext") == reading
    }

    tab.pointer_up()
    tab.click(button)
    expect saved_design(tab) == expected
    expect tab.value("From the front") == if button == "Undo" { "280" } else { "250" }
    tab.close()
  }
}

test "a drag on Date that's interrupted goes back" {
  tab = open_on_phone("/")
  tab.focus("Date")
  swipe(tab, "Date", 185.0, right: -110.0)
  expect tab.has_text(css(".verdict h2"), "March")
  tab.cancel_touch()
  expect tab.value("Date") == "202" and tab.attribute("Date", "aria-valuetext") == "July 21"
  expect tab.is_visible(example_headline) and tab.is_disabled("Undo")
}

test "a drag from between two marks to the nearest is a change, and is saved" {
  tab = open_with(Design { ..plan.example, house_front: 3 })
  tab.click("Shelter")
  tab.point_at("From the front", 8.0, 10.0)
  tab.pointer_down()
  for x in [80.0, 8.0] { tab.point_at("From the front", x, 10.0) }
  tab.pointer_up()
  expect tab.attribute("From the front", "aria-valuetext") == "0 m"
  expect saved_design(tab).house_front == 0
}

test "of two drags at once, one that's let go is saved, and one that's interrupted isn't" {
  tab = open_on_phone("/")
  tab.focus("Date")
  tab.point_at("Front faces", 100.0, 10.0)
  tab.pointer_down()
  tab.point_at("Front faces", -5.0, 10.0)
  swipe(tab, "Date", 185.0, right: -110.0)
  tab.pointer_up()
  tab.cancel_touch()
  expect saved_design(tab) == Design { ..plan.example, facing: 0 }
  expect tab.texts(css(".reading"))[..2] == ["north, 0°", "July 21"]
}

test "a scroll from the timeline doesn't stop the sun" {
  tab = open_on_phone("/")
  tab.tap("Play the day")
  swipe(tab, "Sun time", 30.0, up: 100.0)
  tab.finger_up()
  expect tab.is_visible("Pause") and (tab.value("Sun time").to_int() else 0) >= 750
}

test "a drag goes back if its slider is taken away" {
  for control in ["Fence", "Set your clock"] {
    tab = open_on_phone("/")
    tab.focus("Date")
    swipe(tab, "Date", 185.0, right: -110.0)
    expect tab.has_text(css(".verdict h2"), "March")
    tab.click(control)
    tab.finger_up()
    expect tab.is_visible(example_headline) and tab.is_disabled("Undo")
    tab.close()
  }
}

// From here on, every slider gets every kind of gesture, from places and at angles that are drawn.

// Each of these has to set the slider, as one step for Undo.
type DeliberateGesture = tap | finger_drag | mouse_drag | key

// Each of these has to leave the slider, the design, Undo and Redo as they were.
type StrayGesture =
  | scroll
  | slanted_scroll
  | second_finger_in_scroll
  | interrupted_touch
  | interrupted_drag
  | finger_away_and_back
  | mouse_away_and_back
  | mouse_drag_that_loses_focus

// Each place is beyond the fence, so its slider's reading isn't the number that's saved. The date
// is at an end, since a pixel is more than a day.
const start = Design {
  ..plan.example,
  day: 365,
  gate_at: 1000,
  cover_reach: 1000,
  house_left: 1000,
  house_front: 1000,
}

fn number(tab: BrowserTab, slider: Str, attribute: Str) -> F64 {
  tab.attribute(slider, attribute)?.to_float() else panic("a slider has its limits")
}

// In pixels from its left end: the thumb, and a point in the other half of the track.
fn thumb_and_far_point(tab: BrowserTab, slider: Str, edit rng: random.Rng) -> (F64, F64) {
  (least, most) = (number(tab, slider, "min"), number(tab, slider, "max"))
  share = ((tab.value(slider).to_float() else panic("it's a number")) - least) / (most - least)
  far = if share < 0.5 { 1.0 - 0.15 * rng.float() } else { 0.15 * rng.float() }
  length = tab.bounding_box(slider).width - 16.0
  (8.0 + share * length, 8.0 + far * length)
}

fn drag_by_mouse(tab: BrowserTab, slider: Str, stops: [F64]) {
  for i, x in stops {
    tab.point_at(slider, x, 10.0)
    if i == 0 { tab.pointer_down() }
  }

  tab.pointer_up()
}

fn do_deliberate_gesture(
  tab: BrowserTab,
  slider: Str,
  gesture: DeliberateGesture,
  edit rng: random.Rng,
) {
  tab.focus(slider)
  (thumb, far) = thumb_and_far_point(tab, slider, edit rng)
  match gesture {
    :tap => tab.finger_down(slider, far, 10.0)
    :finger_drag => swipe(tab, slider, thumb, right: far - thumb, up: 20.0 * rng.float())
    :mouse_drag => drag_by_mouse(tab, slider, [thumb, (thumb + far) / 2.0, far])
    :key => tab.press(if far < thumb { "left" } else { "right" })
  }

  if gesture is :tap | :finger_drag { tab.finger_up() }
}

fn do_stray_gesture(tab: BrowserTab, slider: Str, gesture: StrayGesture, edit rng: random.Rng) {
  tab.focus(slider)
  (thumb, far) = thumb_and_far_point(tab, slider, edit rng)
  up = (40.0 + 20.0 * rng.float()) * if rng.below(2) == 0 { 1.0 } else { -1.0 }
  match gesture {
    :scroll => swipe(tab, slider, if rng.below(3) == 0 { thumb } else { far }, up: up)
    :slanted_scroll => swipe(tab, slider, far, right: up * (1.8 * rng.float() - 0.9), up: up)
    :second_finger_in_scroll => {
      swipe(tab, slider, thumb, up: 30.0)
      tab.finger_down(slider, far, 10.0, finger: 2)
      tab.finger_up(finger: 2)
    }
    :interrupted_touch => tab.finger_down(slider, far, 10.0)
    :interrupted_drag => swipe(tab, slider, thumb, right: far - thumb)
    :finger_away_and_back => {
      swipe(tab, slider, thumb, right: far - thumb)
      tab.finger_move(slider, thumb, 10.0)
    }
    :mouse_away_and_back => drag_by_mouse(tab, slider, [thumb, far, thumb])
    :mouse_drag_that_loses_focus => {
      tab.point_at(slider, far, 10.0)
      tab.pointer_down()
      tab.press("shift+tab")
      tab.pointer_up()
    }
  }

  match gesture {
    :interrupted_touch | :interrupted_drag => tab.cancel_touch()
    :mouse_away_and_back | :mouse_drag_that_loses_focus => {}
    else => tab.finger_up()
  }
}

fn shown(tab: BrowserTab, slider: Str) -> List<Text> {
  [tab.value(slider)] + tab.texts(css(".reading, .findings h2, .gaps li, .now"))
}

fn open_at_start() -> BrowserTab {
  tab = open_on_phone(link_to(start))
  tab.reload()
  tab
}

test "a slider's gesture is one step or none, and the page then shows what's saved" {
  set_time_limit(6m)
  topic = each("Yard", "Fence", "Shelter", "Dog")
  var rng = random.new(u64(topic.size))
  tab = open_at_start()
  tab.tap(topic)
  sliders = tab.texts(css(".slider > span:first-child"))
  expect sliders.size >= 3
  for i, slider in sliders {
    before = shown(tab, slider)
    do_deliberate_gesture(
      tab,
      slider,
      DeliberateGesture.all[(i + topic.size) % DeliberateGesture.all.size],
      edit rng,
    )
    (after, changed) = (shown(tab, slider), saved_design(tab))
    expect after != before and changed != start
    tab.click("Undo")
    for gesture in StrayGesture.all {
      do_stray_gesture(tab, slider, gesture, edit rng)
      expect (slider, gesture, shown(tab, slider)) == (slider, gesture, before)
      expect saved_design(tab) == start and tab.is_disabled("Undo")
    }

    tab.click("Redo")
    expect shown(tab, slider) == after and saved_design(tab) == changed
    tab.click("Undo")
  }
}

test "the timeline is set by the same gestures, and left alone by the same others" {
  set_time_limit(2m)
  var rng = random.new(1)
  tab = open_at_start()
  for gesture in DeliberateGesture.all {
    tab.type("Sun time", "0")
    do_deliberate_gesture(tab, "Sun time", gesture, edit rng)
    expect tab.value("Sun time") != "0"
  }

  tab.type("Sun time", "0")
  before = shown(tab, "Sun time")
  for gesture in StrayGesture.all {
    do_stray_gesture(tab, "Sun time", gesture, edit rng)
    expect (gesture, shown(tab, "Sun time")) == (gesture, before)
  }
}
