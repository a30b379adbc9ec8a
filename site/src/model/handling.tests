import test_tabs { css }
import ../helpers { find_house, open_with, saved_design, stage }
import ../rules/design { Design }
import ../rules/samples { boxed }

with test_tabs

const covered_box = Design { ..boxed, cover: :dense_cloth, cover_reach: 600 }

test "the doghouse follows the pointer under a cover, stops at the fence, and moves as one step" {
  tab = open_with(covered_box)
  (x, y, scale) = find_house(tab)
  tab.point_at(stage, x, y)
  tab.pointer_down()
  tab.point_at(stage, x + 50.0 * scale, y)
  tab.point_at(stage, x + 100.0 * scale, y - 250.0 * scale)
  expect tab.is_visible("1 weak spot")
  tab.pointer_up()
  expect saved_design(tab) == Design { ..covered_box, house_left: 350, house_front: 320 }
  tab.click("Undo")
  expect saved_design(tab) == covered_box
}

test "Escape puts the doghouse back" {
  tab = open_with(covered_box)
  (x, y, scale) = find_house(tab)
  tab.point_at(stage, x, y)
  tab.pointer_down()
  tab.point_at(stage, x, y - 150.0 * scale)
  tab.press("escape")
  tab.pointer_up()
  expect tab.is_visible("No weak spots found") and saved_design(tab) == covered_box
}

test "a touch that's interrupted, or that becomes a pinch, puts the doghouse back" {
  for is_pinch in [false, true] {
    tab = open_with(covered_box)
    (x, y, scale) = find_house(tab)
    tab.finger_down(stage, x, y)
    tab.finger_move(stage, x, y - 150.0 * scale)
    expect tab.is_visible("1 weak spot")
    if is_pinch { tab.finger_down(stage, x + 90.0, y, finger: 2) } else { tab.cancel_touch() }
    expect tab.is_visible("No weak spots found") and saved_design(tab) == covered_box
    tab.close()
  }
}

test "a drag anywhere else turns the model, and changes no design" {
  tab = open_with(covered_box)
  expect tab.texts(css(".side-name")) == ["Front", "Right"]
  tab.point_at(stage, 300.0, 20.0)
  tab.pointer_down()
  tab.point_at(stage, 450.0, 20.0)
  tab.pointer_up()
  expect tab.texts(css(".side-name")) == ["Front", "Left"] and tab.is_disabled("Undo")
}

test "a doghouse that's dragged away and back is no change, though it was put beyond the fence" {
  cramped = Design { ..covered_box, house_front: 400 }
  tab = open_with(cramped)
  (x, y, scale) = find_house(tab)
  tab.point_at(stage, x, y)
  tab.pointer_down()
  tab.point_at(stage, x, y + 150.0 * scale)
  expect tab.is_visible("No weak spots found")
  tab.point_at(stage, x, y)
  tab.pointer_up()
  expect saved_design(tab) == cramped and tab.is_disabled("Undo")
}
