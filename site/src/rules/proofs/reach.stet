// Why the dog can walk everywhere, unless the doghouse blocks the gate or divides the run.
part of reach

// Any place is at most two turns from the lane that the gate opens on.
pub proof fn roams_unless_divided(ground: Ground) {
  claim if can_come_in(ground) and not ground.is_divided() { can_roam(ground) }

  if not can_come_in(ground) or ground.is_divided() { return }
  lanes = ground.lanes()
  prove any first in lanes { share_room(ground.doorway, first) }
  prove every first in lanes {
    every last in lanes {
      if share_room(ground.doorway, first) and share_room(last, last) { can_reach(ground, last) }
    }
  } by {
    if ground.house is none {
      walks_through(ground, first, first, last)
    } else {
      walks_through(ground, first, lanes[0], last)
      walks_through(ground, first, lanes[1], last)
      walks_through(ground, first, lanes[2], last)
      walks_through(ground, first, lanes[3], last)
    }
  }
}

proof fn walks_through(ground: Ground, first: Rect, turn: Rect, last: Rect) {
  spec way = Way { lane: last, steps: [first, turn, last] }
  claim if is_open(ground, first)
      and is_open(ground, turn)
      and is_open(ground, last)
      and share_room(ground.doorway, first)
      and share_room(first, turn)
      and share_room(turn, last) {
    can_be_walked(ground, way) and can_reach(ground, last)
  }
}
