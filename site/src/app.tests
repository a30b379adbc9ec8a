import test_tabs { css, open_tab, wait }
import ./helpers { link_with, open_with }
import ./rules/design { Design, Styles, Wall }
import ./rules/geometry { Side }
import ./rules/samples { minneapolis, out }

with test_tabs

const largest = Design {
  latitude: 80.0,
  facing: 35,
  width: 1000,
  depth: 600,
  longest_panel: 150,
  styles: Styles { front: :solid, right: :solid, back: :solid, left: :solid },
  walls: Side.all.map(side => Wall { side, gap: 300, height: 400 }),
  cover: :dense_cloth,
  house: :lodge,
}

test "the example's gap and weak spot are mended as README.md shows" {
  tab = open_tab("/")
  expect tab.texts(css(".findings h2, .gaps li"))
    == ["3 h 11 min with no shade on July 21", "14:08–17:19", "1 weak spot"]
  wait(1s)
  tab.click("Start the roof from the back")
  tab.click("Move it out of range")
  expect tab.texts(css(".findings h2, .gaps li"))
    == ["Shade to lie in all day on July 21", "No weak spots found"]
  expect tab.has_text(css(".spare"), "with 10 cm to spare")
}

test "the largest design can be changed and played" {
  tab = open_with(largest)
  for day in 170..175 { tab.type("Date", "{day}") }
  expect tab.is_visible("Shade to lie in all day on June 23")
  for _ in 0..5 { tab.press_in(css(".stage > svg"), "left") }
  expect tab.count(css(".post")) == 25
  tab.click("Play the day")
  wait(1s)
  expect tab.is_visible("13:40 sun time")
}

test "every tab fits a phone, with the clock off or on" {
  set_time_limit(2m)
  periods = [out(22.0, 6.0), out(8.0, 12.0), out(16.0, 18.0)]
  for design in [largest, Design { ..largest, clock: minneapolis, periods }] {
    tab = open_with(design)
    tab.resize(360, 640)
    for topic in ["Yard", "Fence", "Shelter", "Dog", "Clock"] {
      tab.click(topic)
      expect not tab.overflows_horizontally(css("html"))
        and not tab.overflows_horizontally(css(".controls"))
        and not tab.overflows_horizontally(css("[role=tablist]"))
    }

    tab.close()
  }
}

test "each question's title is clear of the words under it" {
  tab = open_with(Design {})
  tab.visit(link_with(`{"day":1}`))
  expect not tab.bounding_box(css("dialog h2")).overlaps(tab.bounding_box(css("dialog p")))
  tab.click("Keep mine")
  tab.click("Start over")
  expect not tab.bounding_box(css("dialog h2")).overlaps(tab.bounding_box(css("dialog p")))
}

test "nothing that's pressed at random breaks the page, or takes away the warning" {
  set_time_limit(2m)
  tab = open_tab("/")
  for _ in 0..15 {
    tab.run_random_steps(10)
    expect tab.has_text(css(".heat"), "Shade is not proof of a safe temperature.")
    expect tab.count(css(".post")) == tab.count(css(".layout circle"))
  }
}
