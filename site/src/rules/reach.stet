// Where the dog can walk once it has come in at the gate. It doesn't climb over the doghouse.
import ./design { Design }
import ./fence { gate_width }
import ./geometry { Rect }
import ./sections

part proofs/reach

// The narrowest gap that the dog will walk through, in centimeters.
pub const passage = 40

// `doorway` is the ground just inside the gate.
pub data Ground { floor: Rect, house: Rect?, doorway: Rect }

pub fn Ground.new(design: Design) -> Ground {
  claim result.floor == design.floor() and result.house == design.house_base()

  // The doorway is inside the run, and one of its edges is the gate that's built there.
  claim result.floor.holds(result.doorway)
  claim every section in sections.round_run(design) {
    if section.is_gate {
      result.doorway.edge(design.gate_side) == Rect.between(section.from, section.to)
    }
  }

  claim (result.doorway.width(), result.doorway.depth())
    == if design.gate_side.is_across() { (gate_width, passage) } else { (passage, gate_width) }

  doorway = Rect.between(design.by_gate(0, 0), design.by_gate(gate_width, -passage))
  Ground { floor: design.floor(), house: design.house_base(), doorway }
}

// A stretch of open ground, with the stretches that lead to it from the gate. It's the last of
// them.
pub data Way { lane: Rect, steps: List<Rect> }

pub spec fn is_open(ground: Ground, area: Rect) -> Bool {
  ground.floor.holds(area)
    and if ground.house is some(house) { not house.overlaps(area) } else { true }
}

// Whether there's room for the dog to stand in both at once, and so to go from one to the other.
spec fn share_room(a: Rect, b: Rect) -> Bool {
  a.left + passage <= b.right
    and b.left + passage <= a.right
    and a.front + passage <= b.back
    and b.front + passage <= a.back
    and min(a.right - a.left, a.back - a.front) >= passage
    and min(b.right - b.left, b.back - b.front) >= passage
}

pub spec fn can_be_walked(ground: Ground, way: Way) -> Bool {
  way.steps.size > 0
    and share_room(ground.doorway, way.steps[0])
    and way.steps[way.steps.size - 1] == way.lane
    and (every step in way.steps { is_open(ground, step) })
    and every i in 1..way.steps.size { share_room(way.steps[i - 1], way.steps[i]) }
}

pub spec fn leads_to(ways: [Way], area: Rect) -> Bool {
  any way in ways { way.lane.holds(area) }
}

spec fn has_lane(ways: [Way], lane: Rect) -> Bool {
  any way in ways { way.lane == lane }
}

// Whether each lane that joins `from` has a way to it.
spec fn is_explored(from: Rect, lanes: [Rect], ways: [Way]) -> Bool {
  every lane in lanes {
    if share_room(from, lane) { has_lane(ways, lane) }
  }
}

// The ways to all the open ground that the dog can get to. There are none if the gate is blocked.
pub fn Ground.ways(self) -> List<Way> {
  claim result.is_empty() == not can_come_in(self)
  claim every way in result { can_be_walked(self, way) }

  // Wherever a walk from the gate may end, by any route at all, one of these leads there.
  claim every walk: Way {
    if can_be_walked(self, walk) { leads_to(result, walk.lane) }
  }

  lanes = @lanes()
  var ways = List<Way>()
  for lane in lanes {
    if are_joined(@doorway, lane) { ways.push(Way { lane, steps: [lane] }) }
  }

  var done = 0
  while done < ways.size {
    invariant every way in ways { can_be_walked(self, way) }

    // Each way that's done has been followed into every lane that it joins.
    invariant every i in 0..done { is_explored(ways[i].lane, lanes, ways) }

    from = copy ways[done]
    spec before = ways
    for at, lane in lanes {
      invariant ways.starts_with(before) and is_explored(from.lane, lanes[..at], ways)

      if are_joined(from.lane, lane) and not ways.any(way => way.lane == lane) {
        ways.push(Way { lane, steps: from.steps + [lane] })
      }
    }

    done += 1
  }

  prove every walk: Way {
    if can_be_walked(self, walk) { leads_to(ways, walk.lane) }
  } by {
    follows_walk(self, lanes, ways, walk, walk.steps.size - 1)
  }

  ways
}

// Each step of a walk is in some lane, which joins the lane that the step before it was in.
proof fn follows_walk(ground: Ground, lanes: [Rect], ways: [Way], walk: Way, step: Int) {
  require can_be_walked(ground, walk) and 0 <= step < walk.steps.size
  require every area: Rect {
    if is_open(ground, area) {
      any lane in lanes { lane.holds(area) }
    }
  }

  require is_explored(ground.doorway, lanes, ways)
  require every way in ways { is_explored(way.lane, lanes, ways) }
  claim leads_to(ways, walk.steps[step])

  if step > 0 { follows_walk(ground, lanes, ways, walk, step - 1) }
}

// Whether the dog has anywhere to stand in the doorway.
pub spec fn can_come_in(ground: Ground) -> Bool {
  any place: Rect { is_open(ground, place) and share_room(ground.doorway, place) }
}

pub fn Ground.is_gate_blocked(self) -> Bool {
  claim result == not can_come_in(self)

  @ways().is_empty()
}

spec fn can_reach(ground: Ground, place: Rect) -> Bool {
  any way: Way { can_be_walked(ground, way) and way.lane.holds(place) }
}

// Whether the dog can walk from the gate to every place that's large enough for it to stand in.
pub spec fn can_roam(ground: Ground) -> Bool {
  every place: Rect {
    if is_open(ground, place) and min(place.width(), place.depth()) >= passage {
      can_reach(ground, place)
    }
  }
}

// Whether the doghouse has room on two opposite sides, and no way past it from one to the other.
pub fn Ground.is_divided(self) -> Bool {
  house = @house else return false
  (left, right) = (house.left - @floor.left, @floor.right - house.right)
  (front, back) = (house.front - @floor.front, @floor.back - house.back)
  max(front, back) < passage <= min(left, right) or max(left, right) < passage <= min(front, back)
}

// The open ground on each of the doghouse's four sides. These overlap at the run's corners.
fn Ground.lanes(self) -> List<Rect> {
  claim every lane in result { is_open(self, lane) }
  claim every area: Rect {
    if is_open(self, area) {
      any lane in result { lane.holds(area) }
    }
  }

  floor = @floor
  house = @house else return [floor]
  [
    Rect { ..floor, right: min(house.left, floor.right) },
    Rect { ..floor, left: max(house.right, floor.left) },
    Rect { ..floor, back: min(house.front, floor.back) },
    Rect { ..floor, front: max(house.back, floor.front) },
  ]
}

fn are_joined(a: Rect, b: Rect) -> Bool {
  shared = a.shared_with(b)
  shared.width() >= passage and shared.depth() >= passage
}
