// The kit, as the lines of a shopping list.
import fields
import ./design { Design }
import ./fence { gate_width }
import ./kit { Kit }
import ./units

// How much of a post is in the ground, and how wide a roll of guard mesh is, in centimeters.
const post_footing = 60
const mesh_width = 50

const clamps_a_panel = 4
const slab_size = 50
const rail_spacing = 100
const tie_spacing = 25
const peg_spacing = 50

pub data Line { count: Int, item: Text, size: Text = "" }

pub Line is fields.Fields

pub fn list(design: Design) -> List<Line> {
  kit = Kit(design)
  lines = fence_lines(design, kit)
    + post_lines(design, kit)
    + cover_lines(design)
    + guard_lines(design)
    + house_lines(design)
  lines.filter(line => line.count > 0)
}

fn fence_lines(design: Design, kit: Kit) -> List<Line> {
  panels = kit.panels.map(stack => Line {
    count: stack.count,
    item: "{stack.style.label} panel",
    size: units.by(stack.width, design.height),
  })

  panels + [
    Line {
      count: kit.gates,
      item: "Mesh gate with hinges",
      size: units.by(gate_width, design.height),
    },
    Line { count: kit.gates, item: "Latch with a locking clip" },
    Line { count: clamps_a_panel * kit.panels.sum(stack => stack.count), item: "Panel clamp" },
  ]
}

fn post_lines(design: Design, kit: Kit) -> List<Line> {
  size = units.meters(design.height + post_footing)
  [
    Line { count: kit.posts.corner, item: "Corner post", size },
    Line { count: kit.posts.line, item: "Line post", size },
    Line { count: kit.posts.gate, item: "Gate post", size },
    Line { count: kit.posts.porch, item: "Porch post", size },
  ]
}

// Rails span the cover the short way, with one at each end.
fn cover_lines(design: Design) -> List<Line> {
  area = design.covered_area() else return []
  (long, short) = (max(area.width(), area.depth()), min(area.width(), area.depth()))
  ties = if design.cover == :solid_roof { 0 } else { 2 * (long + short) / tie_spacing }
  [
    Line { count: 1, item: design.cover.label, size: units.by(long, short) },
    Line { count: long.ceil_div(rail_spacing) + 1, item: "Roof rail", size: units.meters(short) },
    Line { count: ties, item: "Cloth tie" },
  ]
}

fn guard_lines(design: Design) -> List<Line> {
  perimeter = design.outline().perimeter()
  roll = units.by(perimeter, mesh_width)
  match design.dig_guard {
    :unguarded => []
    :apron => [
      Line { count: 1, item: "Roll of mesh, to lay flat", size: roll },
      Line { count: perimeter / peg_spacing, item: "Ground peg" },
    ]
    :skirt => [Line { count: 1, item: "Roll of mesh, to bury upright", size: roll }]
    // The slab in each corner serves two sides.
    :pavers => [
      Line {
        count: perimeter / slab_size - 4,
        item: "Paving slab",
        size: units.by(slab_size, slab_size),
      },
    ]
  }
}

fn house_lines(design: Design) -> List<Line> {
  house = design.house
  if house == :no_house { return [] }
  [Line { count: 1, item: house.label, size: units.by(house.length, house.width) }]
}
