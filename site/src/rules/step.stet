// Notices when the doghouse's roof is a step over the fence. It is one if the top of the run is
// within the dog's jump of it, and a way out is within the dog's leap.
//
// The leap is measured in three ways, since each gives something that the others can't:
// - `find` needs the leap's two ends and its side, to draw it and to describe it. So it looks for
//   the nearest points, and has their distance only as a square.
// - `room_to_spare` needs an exact length, however far beyond the leap. `clearance` gives that with
//   no square root, since the shortest leap is never a slanted one.
// - `zones_out_of_range` has no roof to measure from. It turns `clearance` round, to give all the
//   places where one could stand.
// Their claims tie all three to `is_step`, so they can't disagree.
import ./design { Design, without_legs }
import ./distance { are_within, is_on, nearest_within, squared_distance, squares_keep_order }
import ./geometry { Point, Rect, Side }

part proofs/step

// The shortest leap from the roof to the top of the run. `side` is the edge of the unroofed area
// that it lands on, and `rise` is how far above the roof that is.
pub data Step { from: Point, to: Point, side: Side, rise: Int }

pub fn Step.distance(self) -> Int {
  F64(squared_distance(@from, @to)).sqrt().round().to_int_clamped()
}

// Whether a dog that stands on the roof at `from` could get out at `to`, if it could leap that far.
// That's anywhere on the rim of the unroofed area, since a solid roof's free edge is as good a way
// out as the fence's top.
spec fn is_route(design: Design, from: Point, to: Point) -> Bool {
  roof = design.house_base() else return false
  open = design.unroofed_area() else return false
  is_on(from, roof)
    and is_on(to, open)
    and (to.x == open.left or to.x == open.right or to.y == open.front or to.y == open.back)
    and design.leg_length + design.house.height + design.dog.jump >= design.height
}

spec fn is_way_out(design: Design, from: Point, to: Point) -> Bool {
  is_route(design, from, to) and are_within(from, to, design.dog.leap)
}

pub spec fn is_step(design: Design) -> Bool {
  opaque

  any from: Point {
    any to: Point { is_way_out(design, from, to) }
  }
}

// Whether the dog could scramble from the doghouse's roof up to the top of the run. `is_route` says
// this in its own words, so that the claims would catch a slip here.
fn is_within_jump(design: Design) -> Bool { design.height - design.house_top() <= design.dog.jump }

pub fn find(design: Design) -> Step? {
  claim if result is some(step) { is_way_out(design, step.from, step.to) }
  claim (result is none) == not is_step(design)
  claim if result is some(step) {
    0 <= step.rise == design.height - design.house.height - design.leg_length
  }

  roof = try design.house_base()
  open = try design.unroofed_area()
  if not is_within_jump(design) { return none }

  rise = design.height - design.house_top()
  steps = Side.all.filter_map(side => {
    (from, to) = try nearest_within(roof, open.edge(side), design.dog.leap)
    Step { from, to, side, rise }
  })

  steps.min_by(step => squared_distance(step.from, step.to))
}

// A doghouse that's a step on the ground is still noticed on legs.
pub proof fn legs_hide_no_step(design: Design) {
  claim if find(without_legs(design)) is not none { find(design) is not none }
}

// How far the nearest way out is beyond the dog's leap, if only that keeps the doghouse from being
// a step.
pub fn room_to_spare(design: Design) -> Int? {
  claim (result is not none)
    == (not is_step(design) and any from: Point {
      any to: Point { is_route(design, from, to) }
    })

  claim if result is some(spare) {
    spare > 0 and is_shortest_route(design, design.dog.leap + spare)
  }

  roof = try design.house_base()
  open = try design.unroofed_area()
  if not is_within_jump(design) { return none }
  spare = clearance(roof, open) - design.dog.leap
  proof is_step_if_near(design, roof, open)
  proof is_no_step_if_far(design, roof, open)
  if spare <= 0 { return none }
  proof clearance_is_shortest(design, roof, open)
  spare
}

spec fn is_shortest_route(design: Design, length: Int) -> Bool {
  (any from: Point {
    any to: Point { is_route(design, from, to) and are_within(from, to, length) }
  })
    and every from: Point {
      every to: Point {
        if is_route(design, from, to) {
          (from.x - to.x) * (from.x - to.x) + (from.y - to.y) * (from.y - to.y) >= length * length
        }
      }
    }
}

// How far a roof is from the rim of the unroofed area, whether it's inside that or outside it. It's
// 0 or less if the rim passes over it.
fn clearance(roof: Rect, open: Rect) -> Int {
  inside = min(
    min(roof.left - open.left, open.right - roof.right),
    min(roof.front - open.front, open.back - roof.back),
  )
  outside = max(
    max(open.left - roof.right, roof.left - open.right),
    max(open.front - roof.back, roof.front - open.back),
  )
  max(inside, outside)
}

// A doghouse is no step just when it's wholly in one of these.
pub fn zones_out_of_range(design: Design) -> List<Rect> {
  claim if design.house_base() is some(base) {
    is_step(design) == not any zone in result { zone.holds(base) }
  }

  floor = design.floor()
  open = design.unroofed_area() else return [floor]
  if not is_within_jump(design) { return [floor] }
  margin = design.dog.leap + 1
  proof if design.house_base() is some(base) {
    is_step_if_near(design, base, open)
    is_no_step_if_far(design, base, open)
  }

  [
    Rect {
      left: open.left + margin,
      front: open.front + margin,
      right: open.right - margin,
      back: open.back - margin,
    },
    // These are under a solid roof.
    Rect { ..floor, right: open.left - margin },
    Rect { ..floor, left: open.right + margin },
    Rect { ..floor, back: open.front - margin },
    Rect { ..floor, front: open.back + margin },
  ]
}
