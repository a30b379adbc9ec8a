import test_tabs { css, open_tab }
import ../helpers { download, kit_rows, open_with }
import ../rules/design { Design, Styles }
import ../rules/samples { boarded, on_equator }

with test_tabs

test "the example's kit, counted by hand" {
  // The front is 2 + 2 m, the gate and 1 m. The back has three panels, and each end has two.
  // The rails go from the front fence to the back one, since the cloth's free edge has no post.
  tab = open_tab("/")
  expect tab.has_text(css(".kit"), "close 20 m of fence")
  expect kit_rows(tab) == [
    "Welded mesh panel | 2 × 1.8 m | 9",
    "Welded mesh panel | 1.5 × 1.8 m | 2",
    "Welded mesh panel | 1 × 1.8 m | 1",
    "Mesh gate with hinges | 1 × 1.8 m | 2",
    "Latch with a locking clip |  | 2",
    "Panel clamp |  | 48",
    "Corner post | 2.4 m | 4",
    "Line post | 2.4 m | 5",
    "Gate post | 2.4 m | 2",
    "Porch post | 2.4 m | 2",
    "90% shade cloth | 4 × 1.5 m | 1",
    "Roof rail | 4 m | 3",
    "Cloth tie |  | 44",
    "Roll of mesh, to lay flat | 20 × 0.5 m | 1",
    "Ground peg |  | 40",
    "Gabled house | 1.2 × 0.9 m | 1",
  ]
}

test "a small run's kit leaves out what it has none of, and counts each corner slab once" {
  tab = open_with(Design {
    width: 250,
    depth: 200,
    height: 240,
    longest_panel: 250,
    styles: Styles { back: :solid },
    gate_at: 0,
    has_double_gate: false,
    dig_guard: :pavers,
    cover: :solid_roof,
    cover_reach: 250,
  })

  expect kit_rows(tab) == [
    "Welded mesh panel | 2 × 2.4 m | 2",
    "Welded mesh panel | 1.5 × 2.4 m | 1",
    "Solid board panel | 2.5 × 2.4 m | 1",
    "Mesh gate with hinges | 1 × 2.4 m | 1",
    "Latch with a locking clip |  | 1",
    "Panel clamp |  | 16",
    "Corner post | 3 m | 4",
    "Gate post | 3 m | 1",
    "Solid roof | 2.5 × 2 m | 1",
    "Roof rail | 2 m | 4",
    "Paving slab | 0.5 × 0.5 m | 14",
  ]
}

test "legs add one line to the kit and to the download, just after the doghouse's" {
  plain = open_with(boarded)
  (plain_rows, plain_lines) = (kit_rows(plain), download(plain))
  expect plain_rows.last() == "Gabled house | 1.2 × 0.9 m | 1"
  house_at = plain_lines.find("  1 × Gabled house, 1.2 × 0.9 m") else panic("there's a doghouse")
  plain.close()

  tab = open_with(Design { ..boarded, leg_length: 20 })
  expect kit_rows(tab) == plain_rows + ["Doghouse leg | 0.2 m | 4"]
  expect download(tab)
    == plain_lines[..house_at + 1] + ["  4 × Doghouse leg, 0.2 m"] + plain_lines[house_at + 1..]
  expect tab.is_visible("Shade to lie in all day on July 21")
}

test "the download has the kit, the weak spots, the hours and the warning" {
  tab = open_with(Design {
    ..on_equator,
    cover: :dense_cloth,
    dig_guard: :skirt,
    has_double_gate: false,
  })

  lines = download(tab)
  expect lines[0] == "Shady Run: 6 × 4 m, at latitude 0°, facing south"
  expect lines.has("  4 × Corner post, 2.4 m")
    and lines.has("  1 × Roll of mesh, to bury upright, 20 × 0.5 m")
  expect lines.has("Weak spot: There's only one gate. A dog can slip past you as you open it.")
  expect lines[lines.size - 5..lines.size - 2]
    == ["4 h 55 min with no shade on March 21", "  5:59–9:37 sun time", "  16:44–18:01 sun time"]
  expect lines[lines.size - 1].starts_with("Shade is not proof of a safe temperature.")
}

test "the kit list and the download say what the kit leaves out" {
  porch = "The porch has no digging guard, so the dog shouldn't be left in it."
  rails =
    "The roof rails are 4 m long. A span that long needs a beam or support that isn't in the kit."
  narrow = Design { depth: 300, has_double_gate: false, cover: :dense_cloth }
  cases: List<(Design, List<Text>)> = [
    (plan.example, [porch, rails]),
    (narrow, []),
    (Design { ..narrow, depth: 400 }, [rails]),
    (Design {}, [porch]),
  ]
  for (design, notes) in cases {
    tab = open_with(design)
    expect tab.texts(css(".kit .left-out")) == notes
    expect download(tab).filter(line => line.starts_with("The ")) == notes
    tab.close()
  }
}

test "the layout has each panel's width in order from the front left, and each post once" {
  tab = open_tab("/")
  expect tab.texts(css(".layout .width")).join(" ") == "2 2 gate 1 2 2 2 2 2 2 2 1.5 gate 1.5"
  expect (tab.count(css(".layout circle")), tab.count(css(".layout .corner"))) == (13, 4)
  gate = ["x1", "y1", "x2", "y2"].map(
    name => tab.attribute(css(".layout line:nth-of-type(3)"), name) else ""
  )
  expect gate == ["400", "0", "500", "0"]
}

test "on a phone, every item, size and count is wholly in view, with no sideways scrolling" {
  set_time_limit(2m)
  longest = Design { ..plan.example, width: 950, depth: 550, height: 210, cover_reach: 850 }
  for design in [
    plan.example,
    Design { ..plan.example, dig_guard: :skirt },
    Design { ..longest, longest_panel: 150, dig_guard: :pavers, leg_length: 30 },
  ] {
    tab = open_with(design)
    for width in [320, 360, 390] {
      tab.resize(width, 700)
      expect tab.texts(css(".kit thead th")) == ["Item", "Size", "How many"]
      expect not tab.overflows_horizontally(css("html, .kit, .parts div, .parts :is(td, th)"))
      frame = tab.bounding_box(css(".parts"))
      for cell in tab.bounding_boxes(css(".parts :is(td, th)")) {
        expect frame.x <= cell.x and cell.x + cell.width <= frame.x + frame.width
      }
    }

    tab.close()
  }
}
