// Where the dog can walk once it has come in at the gate. It doesn't climb over the doghouse.
import ./design { Design }
import ./fence { gate_width }
import ./geometry { Rect }

// The narrowest gap that the dog will walk through, in centimeters.
pub const passage = 40

// `doorway` is the ground just inside the gate.
pub data Ground { floor: Rect, house: Rect?, doorway: Rect }

pub fn Ground.new(design: Design) -> Ground {
  claim result.floor == design.floor() and result.house == design.house_base()

  doorway = Rect.between(design.by_gate(0, 0), design.by_gate(gate_width, -passage))
  Ground { floor: design.floor(), house: design.house_base(), doorway }
}

// A stretch of open ground, with the stretches that lead to it from the gate. It's the last of
// them.
pub data Way { lane: Rect, steps: List<Rect> }

pub spec fn is_open(ground: Ground, area: Rect) -> Bool {
  ground.floor.holds(area)
    and if ground.house is some(house) { not house.overlaps(area) } else { true }
}

// Whether there's room for the dog to stand in both at once, and so to go from one to the other.
spec fn share_room(a: Rect, b: Rect) -> Bool {
  a.left + passage <= b.right
    and b.left + passage <= a.right
    and a.front + passage <= b.back
    and b.front + passage <= a.back
    and min(a.width(), a.depth()) >= passage
    and min(b.width(), b.depth()) >= passage
}

pub spec fn can_be_walked(ground: Ground, way: Way) -> Bool {
  way.steps.size > 0
    and share_room(ground.doorway, way.steps[0])
    and way.steps[way.steps.size - 1] == way.lane
    and (every step in way.steps { is_open(ground, step) })
    and every i in 1..way.steps.size { share_room(way.steps[i - 1], way.steps[i]) }
}

// The ways to all the open ground that the dog can get to. There are none if the gate is blocked.
pub fn Ground.ways(self) -> List<Way> {
  claim every way in result { can_be_walked(self, way) }

  lanes = @lanes()
  var ways = List<Way>()
  for lane in lanes {
    invariant every way in ways { can_be_walked(self, way) }

    if are_joined(@doorway, lane) { ways.push(Way { lane, steps: [lane] }) }
  }

  var done = 0
  while done < ways.size {
    invariant every way in ways { can_be_walked(self, way) }

    from = copy ways[done]
    for lane in lanes {
      invariant every way in ways { can_be_walked(self, way) }

      if are_joined(from.lane, lane) and not ways.any(way => way.lane == lane) {
        ways.push(Way { lane, steps: from.steps + [lane] })
      }
    }

    done += 1
  }

  ways
}

pub fn Ground.is_gate_blocked(self) -> Bool { @ways().is_empty() }

// The open ground on each of the doghouse's four sides. These overlap at the run's corners.
fn Ground.lanes(self) -> List<Rect> {
  claim every lane in result { is_open(self, lane) }

  floor = @floor
  house = @house else return [floor]
  [
    Rect { ..floor, right: min(house.left, floor.right) },
    Rect { ..floor, left: max(house.right, floor.left) },
    Rect { ..floor, back: min(house.front, floor.back) },
    Rect { ..floor, front: max(house.back, floor.front) },
  ]
}

fn are_joined(a: Rect, b: Rect) -> Bool {
  shared = a.shared_with(b)
  shared.width() >= passage and shared.depth() >= passage
}
