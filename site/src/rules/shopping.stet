// The kit, as the lines of a shopping list.
import fields
import ./design { Design, has_legs, in_sun_time }
import ./fence { gate_width }
import ./geometry { Rect }
import ./kit { Kit, are_posts_of, are_stacks_of, panels_like }
import ./sections { Section }
import ./units

part proofs/shopping

// How much of a post is in the ground, and how wide a roll of guard mesh is, in centimeters.
const post_footing = 60
const mesh_width = 50

const clamps_a_panel = 4
const slab_size = 50
const rail_spacing = 100
const tie_spacing = 25
const peg_spacing = 50

// A rail that's longer than this needs more under it than the fence at its ends.
const longest_span = 300

pub data Line { count: Int, item: Text, size: Text = "" }

pub Line is fields.Fields

// How many of an item someone would buy who followed the list.
spec fn bought(lines: [Line], item: Str) -> Int {
  lines.sum(line => if line.item == item { line.count } else { 0 })
}

spec fn panels_bought(lines: [Line]) -> Int {
  lines.sum(line => if line.item.ends_with(" panel") { line.count } else { 0 })
}

// Whether the line names this panel's style and size, and asks for as many as are built.
spec fn is_line_for(line: Line, panel: Section, design: Design) -> Bool {
  not panel.is_gate
    and line.item == "{panel.style.label} panel"
    and line.size == units.by(panel.width(), design.height)
    and line.count == panels_like(sections.all(design), panel.style, panel.width())
}

// Whether the lines end with the doghouse's, and then with one for the legs that the model draws.
spec fn end_with_legs(lines: [Line], design: Design) -> Bool {
  lines.size >= 2
    and lines[lines.size - 2].item == design.house.label
    and lines[lines.size - 1].item == "Doghouse leg"
    and lines[lines.size - 1].count == design.legs().size
    and lines[lines.size - 1].size == units.meters(design.leg_length)
}

pub fn list(design: Design) -> List<Line> {
  spec built = sections.all(design)

  // Each panel that's built has its line, and no other panel is bought.
  claim every section in built {
    section.is_gate or any line in result { is_line_for(line, section, design) }
  }

  claim panels_bought(result) == built.count(section => not section.is_gate)
  claim every line in result { line.count > 0 }

  spec gate_count = if design.has_double_gate { 2 } else { 1 }
  claim bought(result, "Mesh gate with hinges") == gate_count
  claim bought(result, "Latch with a locking clip") == gate_count
  claim every line in result {
    line.item != "Mesh gate with hinges" or line.size == units.by(gate_width, design.height)
  }

  // There's a post for each joint, and each corner's is bought once.
  claim bought(result, "Corner post") == 4
  claim bought(result, "Line post") + bought(result, "Gate post")
    == sections.round_run(design).size - 4
  claim bought(result, "Porch post") == if design.has_double_gate { 2 } else { 0 }

  // There are four legs, on a line just after the doghouse's, or else there are none.
  claim if has_legs(design) { end_with_legs(result, design) }
  claim bought(result, "Doghouse leg") == if has_legs(design) { 4 } else { 0 }

  kit = Kit(design)
  (panels, gates) = (panel_lines(design, kit), gate_lines(design, kit))
  posts = post_lines(design, kit)
  others = cover_lines(design) + guard_lines(design) + house_lines(design)
  legs = leg_lines(design)
  proof buys_nothing_else(panels, :panel)
  proof buys_nothing_else(gates, :gate)
  proof buys_nothing_else(posts, :post)
  proof buys_nothing_else(others, :other)
  proof buys_nothing_else(legs, :leg)
  panels + gates + posts + others + legs
}

// What the list leaves out.
pub fn notes(design: Design) -> List<Text> {
  var found = List<Text>()
  if design.has_double_gate {
    found.push("The porch has no digging guard, so the dog shouldn't be left in it.")
  }

  if design.covered_area() is some(area) {
    (span, _) = rails_under(design, area)
    if span > longest_span {
      found.push(
        "The roof rails are {units.meters(span)} long. A span that long needs a beam or support that isn't in the kit."
      )
    }
  }

  found
}

pub proof fn ignores_the_clock(design: Design) {
  claim list(design) == list(in_sun_time(design))
  claim notes(design) == notes(in_sun_time(design))
}

fn panel_lines(design: Design, kit: Kit) -> List<Line> {
  proved require are_stacks_of(kit.panels, sections.all(design))
  claim every section in sections.all(design) {
    section.is_gate or any line in result { is_line_for(line, section, design) }
  }

  claim are_all(result, :panel)
  claim panels_bought(result) == kit.panels.sum(stack => stack.count)

  kit.panels.map(stack => Line {
    count: stack.count,
    item: "{stack.style.label} panel",
    size: units.by(stack.width, design.height),
  })
}

fn gate_lines(design: Design, kit: Kit) -> List<Line> {
  proved require kit.gates > 0 and kit.panels.sum(stack => stack.count) > 0
  claim are_all(result, :gate)
  claim bought(result, "Mesh gate with hinges") == kit.gates
  claim bought(result, "Latch with a locking clip") == kit.gates
  claim every line in result {
    line.item != "Mesh gate with hinges" or line.size == units.by(gate_width, design.height)
  }

  [
    Line {
      count: kit.gates,
      item: "Mesh gate with hinges",
      size: units.by(gate_width, design.height),
    },
    Line { count: kit.gates, item: "Latch with a locking clip" },
    Line { count: clamps_a_panel * kit.panels.sum(stack => stack.count), item: "Panel clamp" },
  ]
}

fn post_lines(design: Design, kit: Kit) -> List<Line> {
  proved require are_posts_of(kit.posts, design)
  claim are_all(result, :post)
  claim bought(result, "Corner post") == kit.posts.corner
  claim bought(result, "Line post") == kit.posts.line
  claim bought(result, "Gate post") == kit.posts.gate
  claim bought(result, "Porch post") == kit.posts.porch

  size = units.meters(design.height + post_footing)
  lines: List<Line> = [
    Line { count: kit.posts.corner, item: "Corner post", size },
    Line { count: kit.posts.line, item: "Line post", size },
    Line { count: kit.posts.gate, item: "Gate post", size },
    Line { count: kit.posts.porch, item: "Porch post", size },
  ]

  // A small run may have no line post, and a single gate has no porch.
  lines.filter(line => line.count > 0)
}

// How long the rails are, and how far they're spread. No post stands inside the run, so they go
// from fence to fence, with one at each end of the cover. Over the whole run, they go the short
// way.
fn rails_under(design: Design, area: Rect) -> (Int, Int) {
  if area == design.floor() {
    (min(area.width(), area.depth()), max(area.width(), area.depth()))
  } else {
    (design.outline().length_of(design.cover_side), design.cover_length())
  }
}

fn cover_lines(design: Design) -> List<Line> {
  claim are_all(result, :other)

  area = design.covered_area() else return []
  (long, short) = (max(area.width(), area.depth()), min(area.width(), area.depth()))
  (span, spread) = rails_under(design, area)
  var lines: List<Line> = [
    Line { count: 1, item: design.cover.label, size: units.by(long, short) },
    Line { count: spread.ceil_div(rail_spacing) + 1, item: "Roof rail", size: units.meters(span) },
  ]
  if design.cover != :solid_roof {
    lines.push(Line { count: 2 * (long + short) / tie_spacing, item: "Cloth tie" })
  }

  lines
}

fn guard_lines(design: Design) -> List<Line> {
  claim are_all(result, :other)

  perimeter = design.outline().perimeter()
  roll = units.by(perimeter, mesh_width)
  match design.dig_guard {
    :unguarded => []
    :apron => [
      Line { count: 1, item: "Roll of mesh, to lay flat", size: roll },
      Line { count: perimeter / peg_spacing, item: "Ground peg" },
    ]
    :skirt => [Line { count: 1, item: "Roll of mesh, to bury upright", size: roll }]
    // The slab in each corner serves two sides.
    :pavers => [
      Line {
        count: perimeter / slab_size - 4,
        item: "Paving slab",
        size: units.by(slab_size, slab_size),
      },
    ]
  }
}

fn house_lines(design: Design) -> List<Line> {
  claim are_all(result, :other)

  house = design.house
  if house == :no_house { return [] }
  [Line { count: 1, item: house.label, size: units.by(house.length, house.width) }]
}

fn leg_lines(design: Design) -> List<Line> {
  claim are_all(result, :leg)
  claim bought(result, "Doghouse leg") == design.legs().size

  legs = design.legs()
  if legs.is_empty() { return [] }
  [Line { count: legs.size, item: "Doghouse leg", size: units.meters(design.house_lift()) }]
}
