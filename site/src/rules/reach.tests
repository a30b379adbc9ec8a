import ./design { Along }
import ./geometry { Side }
import ./parts { Doghouse }

type Tens = Int where 0 <= it <= 20

fn body_at(x: Int, y: Int) -> Rect { Rect { left: x, front: y, right: x + 40, back: y + 40 } }

// A slow model, which walks the dog from the gate to everywhere that it fits, 10 cm at a time.
fn wander(ground: Ground) -> Set<(Int, Int)> {
  var to_try = List<(Int, Int)>(), reached = Set<(Int, Int)>()
  for x in ground.doorway.left..=ground.doorway.right - 40 by 10 {
    for y in ground.doorway.front..=ground.doorway.back - 40 by 10 { to_try.push((x, y)) }
  }

  while to_try.pop() is some((x, y)) {
    if reached.has((x, y)) or not ground.floor.holds(body_at(x, y)) { continue }
    if ground.house is some(house) and house.overlaps(body_at(x, y)) { continue }
    reached.add((x, y))
    to_try.extend([(x - 10, y), (x + 10, y), (x, y - 10), (x, y + 10)])
  }

  reached
}

test "the ways lead to just the places that a wandering dog finds" (
  house: Doghouse,
  is_house_turned: Bool,
  left: Tens,
  front: Tens,
  gate_side: Side,
  gate_at: Along,
) {
  ground = Ground(Design {
    width: 300,
    depth: 200,
    house,
    is_house_turned,
    house_left: left * 10,
    house_front: front * 10,
    gate_side,
    gate_at,
  })

  (ways, reached) = (ground.ways(), wander(ground))
  for x in 0..300 by 10 {
    for y in 0..200 by 10 {
      expect ways.any(way => way.lane.holds(body_at(x, y))) == reached.has((x, y))
    }
  }
}
