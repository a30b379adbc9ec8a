// Finds a place for the doghouse where it's no step over the fence, and isn't in the dog's way.
import ./design { Design }
import ./distance { squared_distance }
import ./geometry { Point, Rect }
import ./reach { Ground, can_come_in, can_roam, is_open }
import ./step { is_step }

// The doghouse is moved this many centimeters at a time, unless it fits only between two of them.
pub const nudge = 10

spec fn is_well_placed(design: Design) -> Bool {
  not is_step(design) and can_come_in(Ground(design))
}

// A place that walls off a part of the run is never offered. There's always another.
spec fn is_worth_offering(design: Design) -> Bool {
  is_well_placed(design) and not Ground(design).is_divided()
}

// Whether `moved` is the same design, but for where the doghouse stands.
spec fn is_slid_from(moved: Design, design: Design) -> Bool {
  identical(moved, Design {
    ..design,
    house_left: moved.house_left,
    house_front: moved.house_front,
  })
}

// The same, but it may have been turned too.
spec fn is_moved_from(moved: Design, design: Design) -> Bool {
  is_slid_from(moved, Design { ..design, is_house_turned: moved.is_house_turned })
}

// The design with its doghouse in a good place nearby. It's turned only if it has to be.
pub fn better_place(design: Design) -> Design? {
  claim if result is some(moved) {
    is_moved_from(moved, design) and not is_step(moved) and can_come_in(Ground(moved))
  }

  // It never shuts the dog out of a part of the run.
  claim if result is some(moved) { can_roam(Ground(moved)) }

  // There's no good place at all, to the centimeter and either way round.
  claim if result is none and design.house != :no_house {
    every other: Design { not (is_moved_from(other, design) and is_well_placed(other)) }
  }

  if design.house == :no_house { return none }
  if slid_clear(design) is some(moved) { return moved }
  slid_clear(Design { ..design, is_house_turned: not design.is_house_turned })
}

fn slid_clear(design: Design) -> Design? {
  require design.house != :no_house
  claim if result is some(moved) {
    is_slid_from(moved, design) and is_well_placed(moved) and can_roam(Ground(moved))
  }

  claim if result is none {
    every other: Design { not (is_slid_from(other, design) and is_well_placed(other)) }
  }

  tight_fit = try nearest_good(design, zone_ends(design))
  nearest_good(design, grid(design)) else tight_fit
}

// Each of the places is for the doghouse's front left corner.
fn nearest_good(design: Design, places: [Point]) -> Design? {
  require design.house != :no_house
  claim if result is some(moved) {
    is_slid_from(moved, design) and is_well_placed(moved) and can_roam(Ground(moved))
  }

  claim if result is none {
    every place in places { not is_worth_offering(design.with_house_at(place)) }
  }

  base = design.house_base() else panic("there's a doghouse")
  here = Point { x: base.left, y: base.front }
  by_distance = places.sorted_by(place => squared_distance(place, here))
  for at, place in by_distance {
    invariant every i in 0..at { not is_worth_offering(design.with_house_at(by_distance[i])) }

    moved = design.with_house_at(place)
    ground = Ground(moved)
    if step.find(moved) is none and not ground.is_gate_blocked() and not ground.is_divided() {
      proof reach.roams_unless_divided(ground)
      return moved
    }
  }

  none
}

fn grid(design: Design) -> List<Point> {
  (across, deep) = design.house_size()
  var places = List<Point>()
  for x in 0..=design.width - across by nudge {
    for y in 0..=design.depth - deep by nudge { places.push(Point { x, y }) }
  }

  places
}

// The front left and the back right of each zone. If any place in a zone leaves room at the gate,
// then so does one of those.
fn zone_ends(design: Design) -> List<Point> {
  require design.house != :no_house
  claim every other: Design {
    if is_slid_from(other, design) and is_well_placed(other) {
      any place in result { is_worth_offering(design.with_house_at(place)) }
    }
  }

  (across, deep) = design.house_size()
  zones = step.zones_out_of_range(design)
  firsts = zones.map(zone => Point { x: zone.left, y: zone.front })
  lasts = zones.map(zone => Point { x: zone.right - across, y: zone.back - deep })
  prove every other: Design {
    if is_slid_from(other, design) and is_well_placed(other) {
      any i in 0..zones.size {
        is_worth_offering(design.with_house_at(firsts[i]))
          or is_worth_offering(design.with_house_at(lasts[i]))
      }
    }
  } by {
    if other.house_base() is some(base) {
      prove step.zones_out_of_range(other) == zones
      prove every i in 0..zones.size {
        if zones[i].holds(base) {
          is_worth_offering(design.with_house_at(firsts[i]))
            or is_worth_offering(design.with_house_at(lasts[i]))
        }
      } by {
        an_end_will_do(design, other, zones[i], firsts[i], lasts[i])
      }
    }
  }

  firsts + lasts
}

proof fn an_end_will_do(design: Design, other: Design, zone: Rect, first: Point, last: Point) {
  require is_slid_from(other, design) and can_come_in(Ground(other))
  require step.zones_out_of_range(design).has(zone)
  require other.house_base() is some(base) and zone.holds(base)
  require first.x == zone.left and first.y == zone.front
  require last.x == zone.right - design.house_size().0
    and last.y == zone.back - design.house_size().1
  claim is_worth_offering(design.with_house_at(first))
    or is_worth_offering(design.with_house_at(last))

  (near, far) = (design.with_house_at(first), design.with_house_at(last))
  prove step.zones_out_of_range(near) == step.zones_out_of_range(design)
  prove step.zones_out_of_range(far) == step.zones_out_of_range(design)
  prove near.house_base() is some(at) and zone.holds(at)
  prove far.house_base() is some(at) and zone.holds(at)
  prove not is_step(near) and not is_step(far)
  prove not Ground(near).is_divided() and not Ground(far).is_divided()
  prove every place: Rect {
    if is_open(Ground(other), place) { is_open(Ground(near), place) or is_open(Ground(far), place) }
  }

  prove Ground(near).doorway == Ground(other).doorway
    and Ground(far).doorway == Ground(other).doorway
}
