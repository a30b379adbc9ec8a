import test_tabs { css, open_tab }
import ../helpers { download, link_with, open_with, saved_design }
import ../rules/design { Design, Dog, Styles, Wall }
import ../rules/parts { Cover }

with test_tabs

test "a doghouse by the fence is flagged and drawn, until it's moved out of range" {
  // The 1 m high house ends 30 cm from the back of a 1.8 m fence.
  tab = open_tab("/")
  expect tab.texts(css(".hazard p")) == [
    "The doghouse is a step over the fence. From its roof, the top of the back side is 0.8 m up and 0.3 m away.",
  ]
  expect tab.count(css(".leap")) == 1

  tab.click("Move it out of range")
  expect tab.is_visible("No weak spots found") and tab.count(css(".leap")) == 0
  expect (saved_design(tab).house_left, saved_design(tab).house_front) == (350, 180)
}

test "a doghouse that its legs make a step is flagged, drawn and in the download" {
  // Its roof is 70 cm high, and the dog jumps 150.
  low = Design { height: 240, house: :sled_box, house_front: 300 }
  on_ground = open_with(low)
  expect on_ground.is_visible("No weak spots found") and on_ground.count(css(".leap")) == 0
  on_ground.close()

  tab = open_with(Design { ..low, leg_length: 30 })
  step = "The doghouse is a step over the fence. From its roof, the top of the back side is 1.4 m up and 0.2 m away."
  expect tab.texts(css(".hazard p")) == [step] and tab.count(css(".leap")) == 1
  expect download(tab).has("Weak spot: {step}")
  tab.click("Move it out of range")
  expect tab.is_visible("No weak spots found")
    and saved_design(tab) == Design { ..low, leg_length: 30, house_front: 190 }
}

test "the card and the download say how much room a doghouse has to spare" {
  tab = open_tab("/")
  expect not tab.has_text(css(".escapes"), "to spare")

  // That leaves it 1.3 m from the back and from the right.
  tab.click("Move it out of range")
  note = "The doghouse is out of range, with 10 cm to spare: the nearest way out is that far beyond the dog's leap."
  expect tab.is_visible("No weak spots found") and tab.texts(css(".escapes .spare")) == [note]
  expect download(tab).has(note)

  tab.click("Dog")
  tab.type("Leaps across", "130")
  expect tab.is_visible("1 weak spot") and not tab.has_text(css(".escapes"), "to spare")
  expect not download(tab).any(line => line.contains("to spare"))
}

test "room to spare is given beside other weak spots, and isn't one" {
  tab = open_with(Design { house: :sled_box, dig_guard: :unguarded })
  expect tab.is_visible("1 weak spot") and tab.has_text(css(".escapes"), "with 40 cm to spare")
}

test "a doghouse that's out of range only when it's turned is offered that" {
  // In a run 3.5 m deep, the box leaves 1.2 m on each side this way round, and 1.35 m the other.
  tab = open_with(Design { depth: 350, house: :sled_box, is_house_turned: true })
  tab.click("Turn it and move it out of range")
  expect tab.is_visible("No weak spots found") and not saved_design(tab).is_house_turned
}

test "a place between two of the slider's marks is offered, kept and shown" {
  tab = open_with(Design { depth: 350, house: :sled_box, dog: Dog { leap: 130 } })
  tab.click("Move it out of range")
  tab.click("Shelter")
  expect tab.is_visible("No weak spots found") and tab.is_visible("1.39 m")
  expect saved_design(tab).house_front == 139
}

test "a solid roof's edge is named, and so is a run with no better place" {
  tab = open_with(Design {
    width: 300,
    depth: 200,
    house: :sled_box,
    house_left: 0,
    house_front: 60,
    cover: :solid_roof,
    gate_side: :right,
  })

  expect tab.has_text(css(".hazard"), "the solid roof's edge is 1.1 m up and 0.9 m away.")
  expect tab.has_text(css(".hazard"), "There's nowhere better for it.")
  expect not tab.is_visible("Move it out of range")
}

test "with nowhere better, a solid roof is advised, or a longer one if there's one already" {
  for cover in Cover.all {
    tab = open_with(Design { width: 300, depth: 200, house: :sled_box, cover })
    roof = if cover == :solid_roof { "a longer solid roof" } else { "a solid roof" }
    expect tab.texts(css(".cure")) == [
      "There's nowhere better for it. Try a taller fence, a lower house, a larger run or {roof}.",
    ]
    tab.close()
  }
}

test "every weak spot is listed" {
  tab = open_with(Design {
    height: 150,
    styles: Styles { right: :chain_link, left: :chain_link },
    dig_guard: :unguarded,
    has_double_gate: false,
    house: :lodge,
    house_left: 80,
    house_front: 0,
    walls: [Wall { side: :front, gap: 50 }],
  })

  expect tab.is_visible("7 weak spots")
  expect tab.texts(css(".hazard strong")) == [
    "The doghouse is a step over the fence.",
    "The fence is too low.",
    "Chain link is a ladder.",
    "Nothing stops digging.",
    "There's only one gate.",
    "The doghouse blocks the gate.",
    "A wall is in the gate's way.",
  ]
  expect tab.has_text(css(".escapes"), "the top of the front side is 0.3 m up and right overhead.")
  expect tab.has_text(css(".escapes"), "on the right and left.")
  expect not tab.has_text(css(".escapes"), "roof's edge")
}

test "a low fence and a wall by the gate are explained, until each is mended" {
  low_fence = "The fence is too low. This dog scrambles up 1.5 m from the ground."
  wall = "A wall is in the gate's way. The outermost gate needs 1 m to swing open."
  tab = open_tab(link_with(`{"height":150,"walls":[{"side":"front","gap":240}]}`))
  expect tab.texts(css(".hazard p")) == [low_fence, wall]
  tab.type("Distance", "250")
  expect tab.texts(css(".hazard p")) == [low_fence]
  tab.click("Dog")
  tab.type("Scrambles up", "140")
  expect tab.is_visible("No weak spots found")
}

test "chain link under a solid roof is a ladder if the roof's edge is within the dog's leap" {
  ladder = "Chain link is a ladder. A paw fits in it, on the left. From the top of the left side, the solid roof's edge is within the dog's leap."
  for (cover_reach, leap, is_ladder) in [
    (50, 120, true), (100, 120, true), (150, 120, false), (150, 149, false), (150, 150, true),
    (600, 250, false),
  ] {
    tab = open_with(Design {
      styles: Styles { left: :chain_link },
      cover: :solid_roof,
      cover_reach,
      dog: Dog { leap },
    })

    expect tab.texts(css(".hazard p")) == if is_ladder { [ladder] } else { [] }
    expect tab.is_visible("No weak spots found") == not is_ladder
    tab.close()
  }
}
