// The ways that a dog could get out of a run, or that its gate couldn't be used.
import ./design { Design, has_legs, in_sun_time, without_legs }
import ./distance { are_within, is_on, nearest_within }
import ./fence { gate_width }
import ./geometry { Point, Rect, Side }
import ./reach { Ground, can_come_in }
import ./sections { porch_depth }
import ./step { Step, is_step }

pub type Hazard =
  | step(Step)
  | low_fence
  | climbable(List<Side>)
  | digging
  | single_gate
  | house_at_gate
  | wall_at_gate

// Whether this adds nothing to a hazard that's known already.
pub fn Hazard.is_covered_by(self, known: Hazard) -> Bool {
  claim every side: Side {
    if result and is_ladder_on(self, side) { is_ladder_on(known, side) }
  }

  match (self, known) {
    (:step(_), :step(_)) => true
    (:climbable(sides), :climbable(known_sides)) => sides.all(side => known_sides.has(side))
    else => self == known
  }
}

// Whether a dog could climb this side, and from somewhere on it leap to where there's no roof.
pub spec fn is_ladder(design: Design, side: Side) -> Bool {
  opaque

  open = design.unroofed_area() else return false
  design.styles.on(side) == :chain_link and any from: Point {
    any to: Point {
      is_on(from, design.floor().edge(side))
        and is_on(to, open)
        and are_within(from, to, design.dog.leap)
    }
  }
}

spec fn lists_ladder(hazards: [Hazard], side: Side) -> Bool {
  any hazard in hazards { is_ladder_on(hazard, side) }
}

spec fn is_ladder_on(hazard: Hazard, side: Side) -> Bool {
  hazard is :climbable(sides) and sides.has(side)
}

pub fn find(design: Design) -> List<Hazard> {
  claim if step.find(design) is some(found) { result.has(:step(found)) }
  claim result.any(hazard => hazard is :step(_)) == is_step(design)
  claim result.has(:house_at_gate) == not can_come_in(Ground(design))
  claim every side: Side { lists_ladder(result, side) == is_ladder(design, side) }

  var hazards = List<Hazard>()
  if step.find(design) is some(found) { hazards.push(:step(found)) }
  if design.height <= design.dog.jump and design.unroofed_area() is not none {
    hazards.push(:low_fence)
  }

  ladders = Side.all.filter(side => can_be_climbed(design, side))
  prove every side: Side { ladders.has(side) == is_ladder(design, side) }
  if not ladders.is_empty() { hazards.push(:climbable(ladders)) }
  if design.dig_guard == :unguarded { hazards.push(:digging) }
  if not design.has_double_gate { hazards.push(:single_gate) }
  if Ground(design).is_gate_blocked() { hazards.push(:house_at_gate) }
  if design.walls.any(wall => design.wall_base(wall).overlaps(approach(design))) {
    hazards.push(:wall_at_gate)
  }

  prove every hazard in hazards {
    every side: Side {
      if is_ladder_on(hazard, side) { is_ladder(design, side) }
    }
  }

  hazards
}

pub proof fn ignores_the_clock(design: Design) {
  claim find(design) == find(in_sun_time(design))
  claim step.room_to_spare(design) == step.room_to_spare(in_sun_time(design))
}

pub proof fn ignores_unused_legs(design: Design) {
  require not has_legs(design)
  claim find(design) == find(without_legs(design))
  claim step.room_to_spare(design) == step.room_to_spare(without_legs(design))
}

fn can_be_climbed(design: Design, side: Side) -> Bool {
  claim result == is_ladder(design, side)

  open = design.unroofed_area() else return false
  design.styles.on(side) == :chain_link
    and nearest_within(design.floor().edge(side), open, design.dog.leap) is not none
}

// Whether any of a side of the fence has no solid roof on it.
pub fn is_unroofed(design: Design, side: Side) -> Bool {
  design.unroofed_area() is some(open) and design.floor().edge(side).holds(open.edge(side))
}

// The ground that the porch stands on, and that the outermost gate needs to swing open.
fn approach(design: Design) -> Rect {
  porch = if design.has_double_gate { porch_depth } else { 0 }
  Rect.between(design.by_gate(0, 0), design.by_gate(gate_width, porch + gate_width))
}
