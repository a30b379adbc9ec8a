// Every slider on the page gets every kind of gesture, from places and at angles that are drawn.
import random
import test_tabs { BrowserTab, css }
import ../helpers { link_to, open_on_phone, saved_design, swipe }
import ../plan
import ../rules/design { Design }

with test_tabs

type Setting = tap | finger_drag | mouse_drag | key

type Idle =
  | scroll
  | slanted_scroll
  | second_finger_in_scroll
  | interrupted_touch
  | interrupted_drag
  | finger_away_and_back
  | mouse_away_and_back
  | mouse_drag_that_loses_focus

// Each place is beyond the fence, so its slider's reading isn't the number that's saved. The date
// is at an end, since a pixel is more than a day.
const start = Design {
  ..plan.example,
  day: 365,
  gate_at: 1000,
  cover_reach: 1000,
  house_left: 1000,
  house_front: 1000,
}

fn number(tab: BrowserTab, slider: Str, attribute: Str) -> F64 {
  tab.attribute(slider, attribute)?.to_float() else panic("a slider has its limits")
}

// In pixels from its left end: the thumb, and a point in the other half of the track.
fn thumb_and_far_point(tab: BrowserTab, slider: Str, edit rng: random.Rng) -> (F64, F64) {
  (least, most) = (number(tab, slider, "min"), number(tab, slider, "max"))
  share = ((tab.value(slider).to_float() else panic("it's a number")) - least) / (most - least)
  far = if share < 0.5 { 1.0 - 0.15 * rng.float() } else { 0.15 * rng.float() }
  length = tab.bounding_box(slider).width - 16.0
  (8.0 + share * length, 8.0 + far * length)
}

fn drag_by_mouse(tab: BrowserTab, slider: Str, stops: [F64]) {
  for i, x in stops {
    tab.point_at(slider, x, 10.0)
    if i == 0 { tab.pointer_down() }
  }

  tab.pointer_up()
}

fn set(tab: BrowserTab, slider: Str, gesture: Setting, edit rng: random.Rng) {
  tab.focus(slider)
  (thumb, far) = thumb_and_far_point(tab, slider, edit rng)
  match gesture {
    :tap => tab.finger_down(slider, far, 10.0)
    :finger_drag => swipe(tab, slider, thumb, right: far - thumb, up: 20.0 * rng.float())
    :mouse_drag => drag_by_mouse(tab, slider, [thumb, (thumb + far) / 2.0, far])
    :key => tab.press(if far < thumb { "left" } else { "right" })
  }

  if gesture is :tap | :finger_drag { tab.finger_up() }
}

fn fidget(tab: BrowserTab, slider: Str, gesture: Idle, edit rng: random.Rng) {
  tab.focus(slider)
  (thumb, far) = thumb_and_far_point(tab, slider, edit rng)
  up = (40.0 + 20.0 * rng.float()) * if rng.below(2) == 0 { 1.0 } else { -1.0 }
  match gesture {
    :scroll => swipe(tab, slider, if rng.below(3) == 0 { thumb } else { far }, up: up)
    :slanted_scroll => swipe(tab, slider, far, right: up * (1.8 * rng.float() - 0.9), up: up)
    :second_finger_in_scroll => {
      swipe(tab, slider, thumb, up: 30.0)
      tab.finger_down(slider, far, 10.0, finger: 2)
      tab.finger_up(finger: 2)
    }
    :interrupted_touch => tab.finger_down(slider, far, 10.0)
    :interrupted_drag => swipe(tab, slider, thumb, right: far - thumb)
    :finger_away_and_back => {
      swipe(tab, slider, thumb, right: far - thumb)
      tab.finger_move(slider, thumb, 10.0)
    }
    :mouse_away_and_back => drag_by_mouse(tab, slider, [thumb, far, thumb])
    :mouse_drag_that_loses_focus => {
      tab.point_at(slider, far, 10.0)
      tab.pointer_down()
      tab.press("shift+tab")
      tab.pointer_up()
    }
  }

  match gesture {
    :interrupted_touch | :interrupted_drag => tab.cancel_touch()
    :mouse_away_and_back | :mouse_drag_that_loses_focus => {}
    else => tab.finger_up()
  }
}

fn shown(tab: BrowserTab, slider: Str) -> List<Text> {
  [tab.value(slider)] + tab.texts(css(".reading, .findings h2, .gaps li, .now"))
}

fn open_at_start() -> BrowserTab {
  tab = open_on_phone(link_to(start))
  tab.reload()
  tab
}

test "a slider's gesture is one step or none, and the page then shows what's saved" {
  set_time_limit(6m)
  topic = each("Yard", "Fence", "Shelter", "Dog")
  var rng = random.new(u64(topic.size))
  tab = open_at_start()
  tab.tap(topic)
  sliders = tab.texts(css(".slider > span:first-child"))
  expect sliders.size >= 3
  for i, slider in sliders {
    before = shown(tab, slider)
    set(tab, slider, Setting.all[(i + topic.size) % Setting.all.size], edit rng)
    (after, changed) = (shown(tab, slider), saved_design(tab))
    expect after != before and changed != start
    tab.click("Undo")
    for gesture in Idle.all {
      fidget(tab, slider, gesture, edit rng)
      expect (slider, gesture, shown(tab, slider)) == (slider, gesture, before)
      expect saved_design(tab) == start and tab.is_disabled("Undo")
    }

    tab.click("Redo")
    expect shown(tab, slider) == after and saved_design(tab) == changed
    tab.click("Undo")
  }
}

test "the timeline is set by the same gestures, and left alone by the same others" {
  set_time_limit(2m)
  var rng = random.new(1)
  tab = open_at_start()
  for gesture in Setting.all {
    tab.type("Sun time", "0")
    set(tab, "Sun time", gesture, edit rng)
    expect tab.value("Sun time") != "0"
  }

  tab.type("Sun time", "0")
  before = shown(tab, "Sun time")
  for gesture in Idle.all {
    fidget(tab, "Sun time", gesture, edit rng)
    expect (gesture, shown(tab, "Sun time")) == (gesture, before)
  }
}
