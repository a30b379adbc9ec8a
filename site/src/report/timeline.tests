import test_tabs { css, open_tab, wait }
import ../helpers { link_with, open_with }
import ../rules/design { Styles }
import ../rules/samples { minneapolis, on_equator, out }

with test_tabs

const solid_ends = Design { ..on_equator, styles: Styles { left: :solid, right: :solid } }

test "the hill is marked where the shade is too narrow" {
  tab = open_with(solid_ends)
  points = tab.attribute(css(".spell.exposed"), "points") else ""
  expect points.starts_with("619,0 619,-74.7 ") and points.ends_with(" 821,-74.7 821,0")
  expect tab.count(css(".spell.shaded")) == 2
}

test "a mark begins and ends with its gap, even between two of the slider's steps" {
  tab = open_with(Design { day: 172 })
  points = tab.attribute(css(".spell.exposed"), "points") else ""
  expect points.starts_with("257,0 257,-10.0 ") and points.ends_with(" 1183,-10.0 1183,0")
}

test "shadows follow the slider, and there are none at night" {
  tab = open_with(Design { ..on_equator, cover: :dense_cloth })
  tab.type("Sun time", "900")

  // At 15:00 the sun is 45° to the left, so the cover's shadow is 180 cm to the right of it.
  expect tab.attribute(css(".shadows polygon"), "points")
    == "180.0,0.3 380.0,0.3 380.0,400.3 180.0,400.3"
  expect tab.count(css(".sun")) == 1
  tab.type("Sun time", "1200")
  expect tab.count(css(".shadows polygon")) == 0 and tab.count(css(".sun")) == 0
}

test "playing moves the sun, skips the night, and stops when the slider is moved" {
  tab = open_with(solid_ends)
  tab.type("Sun time", "1060")
  tab.click("Play the day")
  wait(150ms)
  expect tab.value("Sun time") == "1070"
  wait(420ms)
  expect 360 <= (tab.value("Sun time").to_int() else 0) <= 390

  tab.type("Sun time", "600")
  wait(1s)
  expect tab.value("Sun time") == "600" and tab.is_visible("Play the day")
}

test "a day with no sun is played on through midnight" {
  tab = open_tab(link_with(`{"latitude":80,"day":355}`))
  expect tab.is_visible("The sun doesn't rise on December 21")
  tab.type("Sun time", "1435")
  tab.click("Play the day")
  for time in ["0:00", "0:05"] {
    wait(75ms)
    expect tab.texts(css(".now p")) == ["{time} sun time", "The sun is down"]
  }
}

test "the hours out are marked, at both ends of the date if they run past midnight" {
  tab = open_with(Design {
    ..solid_ends,
    clock: minneapolis,
    periods: [out(23.0, 4.0), out(13.0, 14.25)],
  })

  marks = [1, 2, 3].map(
    nth => ["x", "width"]
      .map(name => tab.attribute(css("rect.out:nth-of-type({nth})"), name) else "")
      .join(" for ")
  )
  expect marks == ["0 for 240", "780 for 75", "1380 for 60"] and tab.count(css("rect.out")) == 3
  expect tab.has_text(css(".timeline"), "Dog is out")
}
