// The panels and gates as they stand on the ground. The kit list, the shadows and the model all
// start from these.
import ./design { Design }
import ./fence { gate_width }
import ./geometry { Point, Rect, Side }
import ./outline { panel_step }
import ./parts { Style }

// The double gate is a porch outside the run's own gate, with a second gate at its far end.
pub const porch_depth = 150

// `side` is the side of the run that it's on, or that its porch is on.
pub data Section { from: Point, to: Point, side: Side, style: Style, is_gate: Bool = false }

pub fn Section.width(self) -> Int { (@to.x - @from.x).abs() + (@to.y - @from.y).abs() }

spec fn are_joined(sections: [Section], from: Point, to: Point) -> Bool {
  sections.size > 0
    and sections[0].from == from
    and sections[sections.size - 1].to == to
    and every i in 1..sections.size { sections[i].from == sections[i - 1].to }
}

// Whether it's parallel to a side, and comes in a width that needs no cutting.
spec fn can_be_bought(section: Section, design: Design) -> Bool {
  (section.from.x == section.to.x or section.from.y == section.to.y)
    and 0 < section.width() <= design.longest_panel
    and section.width() % panel_step == 0
}

// A gate is always mesh, even in a solid side.
pub fn round_run(design: Design) -> List<Section> {
  claim are_joined(result, Point { x: 0, y: 0 }, Point { x: 0, y: 0 })
  claim result.sum(section => section.width()) == 2 * (design.width + design.depth)
  claim result.count(section => section.is_gate) == 1
  claim every section in result {
    not section.is_gate
      or (section.from, section.to) == (design.by_gate(0, 0), design.by_gate(gate_width, 0))
  }

  // Each begins on a post of its own.
  claim result.size == design.fence().pieces.size
  claim every i in 0..result.size { result[i].from == design.fence().posts()[i] }

  // Each stands on its own side of the run, and a panel is of the kind that was chosen there.
  claim every section in result {
    can_be_bought(section, design)
      and design.floor().edge(section.side).holds(Rect.between(section.from, section.to))
      and section.style == if section.is_gate { :mesh } else { design.styles.on(section.side) }
  }

  fence = design.fence()
  built = fence.pieces.map(piece => Section {
    from: fence.outline.point_at(piece.start),
    to: fence.outline.point_at(piece.end()),
    side: piece.side,
    style: if piece.is_gate { :mesh } else { design.styles.on(piece.side) },
    is_gate: piece.is_gate,
  })

  // No piece bends, so each is as wide on the ground as it is along the outline.
  prove every i in 0..built.size { built[i].width() == fence.pieces[i].width }
  built
}

// The porch starts and ends on the posts that the run's own gate hangs between.
pub fn round_porch(design: Design) -> List<Section> {
  claim result.is_empty() == not design.has_double_gate
  claim result.is_empty() or result.sum(section => section.width()) == 2 * porch_depth + gate_width
  claim result.is_empty() or result.count(section => section.is_gate) == 1
  claim every section in result { not section.is_gate or section.width() == gate_width }
  claim result.is_empty() or are_joined(result, design.by_gate(0, 0), design.by_gate(gate_width, 0))
  claim every section in result { can_be_bought(section, design) and section.style == :mesh }

  // The joints between its sections are just where its own posts stand.
  claim porch_posts(design).size == max(result.size - 1, 0)
  claim every i in 1..result.size { result[i].from == porch_posts(design)[i - 1] }

  if not design.has_double_gate { return [] }
  side = design.gate_side
  (first, second) = (design.by_gate(0, porch_depth), design.by_gate(gate_width, porch_depth))
  [
    Section { from: design.by_gate(0, 0), to: first, side, style: :mesh },
    Section { from: first, to: second, side, style: :mesh, is_gate: true },
    Section { from: second, to: design.by_gate(gate_width, 0), side, style: :mesh },
  ]
}

pub fn all(design: Design) -> List<Section> {
  claim result.sum(section => section.width())
    == 2 * (design.width + design.depth)
      + if design.has_double_gate { 2 * porch_depth + gate_width } else { 0 }
  claim result.count(section => section.is_gate) == if design.has_double_gate { 2 } else { 1 }
  claim every section in result { not section.is_gate or section.width() == gate_width }
  claim result.starts_with(round_run(design)) and result.ends_with(round_porch(design))
  claim every section in result { can_be_bought(section, design) }

  round_run(design) + round_porch(design)
}

// The porch's two outer corners. Its other two posts belong to the run.
pub fn porch_posts(design: Design) -> List<Point> {
  claim result.size == if design.has_double_gate { 2 } else { 0 }
  claim every post in result { not design.floor().holds(Rect.between(post, post)) }

  if not design.has_double_gate { return [] }
  [design.by_gate(0, porch_depth), design.by_gate(gate_width, porch_depth)]
}
