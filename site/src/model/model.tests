import test_tabs { BrowserTab, css, open_tab }
import ../helpers { open_with }
import ../rules/design { Wall }
import ../rules/samples { on_equator }

with test_tabs

test "the model has each panel, gate and post once, from any side" {
  tab = open_tab("/")
  for _ in 0..12 {
    expect (tab.count(css(".panel")), tab.count(css(".gate")), tab.count(css(".post")))
      == (12, 2, 13)
    for _ in 0..3 { tab.press_in(css(".stage > svg"), "left") }
  }
}

test "a wall is drawn faintly when it's between the viewer and the run" {
  tab = open_with(Design { walls: [Wall { side: :left }, Wall { side: :back }] })
  expect (tab.count(css(".wall")), tab.count(css(".wall.near"))) == (2, 0)
  for _ in 0..18 { tab.press_in(css(".stage > svg"), "left") }
  expect (tab.count(css(".wall")), tab.count(css(".wall.near"))) == (2, 2)
  expect tab.count(css(".doghouse")) == 0
}

// The whole numbers that are nearest to those in an attribute.
fn numbers_in(tab: BrowserTab, target: Str, name: Str) -> List<Int> {
  var text = tab.attribute(target, name) else ""
  for mark in ["translate(", ")", ",", "M", "C"] { text = text.replace(mark, " ") }
  text.words().list().filter_map(word => word.to_float()?.round().to_int_clamped())
}

test "from above a run that faces east, the morning sun and the E are in front of it" {
  // The yard's radius is 255, and a sun that's 45° high is 0.707 of that from the middle.
  tab = open_with(Design { ..on_equator, facing: 90 })
  tab.click("From above")
  tab.type("Sun time", "540")
  expect numbers_in(tab, css(".sun"), "transform") == [0, 180]
  places = ["N", "E", "S", "W"].map(
    letter => numbers_in(tab, css(".compass-point", text: letter), "transform")
  )
  expect places == [[255, 0], [0, 255], [-255, 0], [0, -255]]
}

test "the leap goes from the doghouse and out over the nearest side" {
  // A centimeter is 0.52 in the picture. The roof's middle is 140 cm behind the run's, and the
  // arrow ends 75 cm beyond the back.
  tab = open_with(Design { house: :sled_box, house_left: 245, house_front: 300 })
  tab.click("From above")
  path = numbers_in(tab, css(".arc"), "d")
  expect path[..2] == [0, -73] and path[6..] == [0, -143]
}

test "from above, the sides' names are drawn over all else, and clear of the hours" {
  for (width, height) in [(1280, 800), (390, 800)] {
    tab = open_tab("/")
    tab.resize(width, height)
    tab.click("From above")
    expect tab.count(css(".side-name")) == 4
      and tab.count(css(".side-name ~ :not(.side-name)")) == 0
    hours = tab.bounding_boxes(css(".sun-path text"))
    expect hours.size == 5
    for name in tab.bounding_boxes(css(".side-name")) {
      expect not hours.any(hour => hour.overlaps(name))
    }

    tab.close()
  }
}

test "the model zooms in to three times its size and back, with nothing to undo" {
  tab = open_tab("/")
  first_width = tab.bounding_box(css(".floor")).width
  expect tab.is_disabled("Zoom out") and tab.is_disabled("Undo")
  for _ in 0..4 { tab.click("Zoom in") }
  expect tab.bounding_box(css(".floor")).width.is_near(3.0 * first_width, 0.5)
  expect tab.is_disabled("Zoom in") and tab.is_disabled("Undo")
  tab.click("Show all")
  expect tab.bounding_box(css(".floor")).width == first_width and tab.is_disabled("Undo")
}
