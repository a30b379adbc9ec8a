import test_tabs { BrowserTab, css }
import ../helpers { open_with, saved_design }
import ../rules/design { Design, Dog, Styles, Wall }
import ../rules/geometry { Point, Side }

with test_tabs

fn choose(tab: BrowserTab, legend: Str, option: Str) {
  tab.click(css("[aria-label='{legend}'] button", text: option))
}

test "each of the fence's controls sets what it says" {
  tab = open_with(Design {})
  tab.click("Fence")
  tab.type("Width", "750")
  tab.type("Depth", "300")
  choose(tab, "Fence height", "2.1 m")
  tab.type("Back panels", "Solid board")
  tab.type("Left panels", "Chain link")
  choose(tab, "Widest panel you can get", "2.5 m")
  choose(tab, "The gate is on the", "Right")
  tab.type("From the front right corner", "150")
  tab.click("Double gate, with a porch between")
  tab.click("Paving slabs")
  expect saved_design(tab) == Design {
    width: 750,
    depth: 300,
    height: 210,
    styles: Styles { back: :solid, left: :chain_link },
    longest_panel: 250,
    gate_side: :right,
    gate_at: 150,
    has_double_gate: false,
    dig_guard: :pavers,
  }

  expect [".infill.solid", ".infill.chain_link", ".gate"].map(kind => tab.count(css(kind)))
    == [3, 2, 1]
}

test "each of the shelter's and the dog's controls sets what it says" {
  tab = open_with(Design {})
  tab.click("Shelter")
  tab.click("Solid roof")
  choose(tab, "It starts from the", "Back")
  tab.type("It reaches", "150")
  tab.click("Large lodge")
  tab.type("From the left", "30")
  tab.type("From the front", "70")
  tab.click("Turn it a quarter round")
  tab.click("Dog")
  for (label, amount) in [
    ("Nose to rump", 125), ("Back to paws", 60), ("Height lying down", 35), ("Scrambles up", 170),
    ("Leaps across", 90),
  ] {
    tab.type(label, "{amount}")
  }

  expect saved_design(tab) == Design {
    cover: :solid_roof,
    cover_side: :back,
    cover_reach: 150,
    house: :lodge,
    house_left: 30,
    house_front: 70,
    is_house_turned: true,
    dog: Dog { length: 125, width: 60, height: 35, jump: 170, leap: 90 },
  }

  cover = ["x", "y", "width", "height"].map(name => tab.attribute(css(".cover"), name) else "")
  expect cover == ["0", "250", "600", "150"]
}

test "the gate stays on a run that shrinks, and goes back when it grows" {
  tab = open_with(Design { gate_at: 450 })
  tab.click("Fence")
  tab.type("Width", "200")
  expect tab.value("From the front left corner") == "100"
  tab.type("Width", "600")
  expect tab.value("From the front left corner") == "450"
}

test "the gate's place is measured from the corner that its slider names" {
  tab = open_with(Design { gate_at: 0 })
  tab.click("Fence")
  for (side, corner, x, y) in [
    ("Front", "front left", 0, 0), ("Right", "front right", 600, 0),
    ("Back", "back right", 600, 400), ("Left", "back left", 0, 400),
  ] {
    choose(tab, "The gate is on the", side)
    expect tab.value("From the {corner} corner") == "0"
    expect saved_design(tab).by_gate(0, 0) == Point { x, y }
  }
}

// Its controls are too many to show at once.
const walled = Design { walls: Side.all.map(side => Wall { side }) }

test "the button that removes a wall isn't hidden when Shift+Tab reaches it" {
  tab = open_with(walled)
  tab.resize(1280, 720)
  tab.focus(css("[aria-label='Wall 4'] [aria-label='Off center']"))
  for _ in 0..26 { tab.press("shift+tab") }
  expect tab.is_focused("Remove wall 2")
  expect not tab.bounding_box("Remove wall 2").overlaps(tab.bounding_box(css("[role=tablist]")))
}

test "whichever control the keyboard reaches is clear of all that stays in view" {
  set_time_limit(2m)
  for (width, height) in [(1280, 720), (390, 800)] {
    tab = open_with(walled)
    tab.resize(width, height)
    tab.focus("Latitude")
    for key in ["tab", "shift+tab"] {
      // Three more controls place the sun, and each wall has nine.
      for _ in 0..3 + 4 * 9 {
        tab.press(key)
        focused = tab.bounding_box(css(":focus"))
        expect not tab.bounding_boxes(css(".viewer, [role=tablist]"))
          .any(box => box.overlaps(focused))
      }
    }

    expect tab.is_focused("Latitude")
    tab.close()
  }
}
