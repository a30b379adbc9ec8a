import test_tabs { css, open_tab }
import ../helpers { open_with, saved_design }
import ../rules/design { Design }

with test_tabs

test "the latitude, the direction and the date place the sun" {
  tab = open_tab("/")
  tab.type("Sun time", "720")
  tab.type("Latitude", "60.5")
  tab.press("enter")
  tab.type("Date", "172")
  tab.type("Front faces", "90")
  expect tab.is_visible("Sun 53° high, in the south")
  expect tab.is_visible("June 21") and tab.is_visible("east, 90°")
  tab.reload()
  expect (tab.value("Latitude"), tab.value("Date"), tab.value("Front faces"))
    == ("60.5", "172", "90")
}

test "a latitude that's impossible or blank changes nothing" {
  tab = open_with(Design {})
  for entry in ["95", ""] {
    tab.type("Latitude", entry)
    tab.press("enter")
    tab.focus("Date")
    expect saved_design(tab) == Design {} and tab.value("Latitude") == "45"
  }
}

test "a latitude that's out of range is answered with the range" {
  for entry in ["95", "-90.1"] {
    tab = open_with(Design {})
    tab.type("Latitude", entry)
    tab.press("enter")
    expect tab.has_text(css("body"), "Give a latitude from -90 to 90.")
    expect not tab.has_text(css("body"), "isn't valid") and saved_design(tab) == Design {}
    tab.close()
  }
}

test "crossing the equator keeps it summer" {
  tab = open_tab("/")
  tab.type("Or level with", "Melbourne")
  expect tab.value("Latitude") == "-37.8"
  expect tab.is_visible("The date is now January 21, to keep the same season.")
  tab.type("Or level with", "Queenstown")
  expect saved_design(tab).day == 21
}

test "up to four walls are added, and the right one is changed and removed" {
  tab = open_with(Design {})
  for _ in 0..4 { tab.click("Add a wall") }
  expect tab.is_disabled("Add a wall") and tab.count(css(".wall")) == 4
  for (label, amount) in [
    ("Distance", 30), ("Height", 410), ("Length", 720), ("Off center", -150),
  ] {
    tab.type(css("[aria-label='Wall 3'] [aria-label='{label}']"), "{amount}")
  }

  tab.click(css("[aria-label='Wall 3'] button", text: "Back"))
  tab.click("Remove wall 2")
  expect saved_design(tab).walls == [
    Wall { side: :right },
    Wall { side: :back, gap: 30, height: 410, length: 720, shift: -150 },
    Wall { side: :front },
  ]
}

test "a wall that's off center says toward which side it has moved" {
  for side in Side.all {
    tab = open_with(Design { walls: [Wall { side }] })
    expect tab.attribute("Off center", "aria-valuetext") == "0 m"
    for shift in [-150, 150] {
      tab.type("Off center", "{shift}")
      design = saved_design(tab)
      (from, to) = (design.wall_base(Wall { side }), design.wall_base(design.walls[0]))
      toward = match (to.left - from.left, to.front - from.front) {
        (150, 0) => "right"
        (0, 150) => "back"
        (_, 0) => "left"
        else => "front"
      }

      expect tab.is_visible("1.5 m toward the {toward}")
    }

    tab.close()
  }
}
