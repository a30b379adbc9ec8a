// Finds somewhere for the dog to lie at full length with no sun on it.
import ./design { Dog }
import ./geometry { Rect }
import ./reach { Ground, Way, can_be_walked, is_open, leads_to }

pub data Bed { area: Rect, way: Way }

// The rule for shade that counts. `sunlit` covers all the ground where sun would fall on some part
// of the dog.
pub spec fn counts_as_shade(bed: Bed, ground: Ground, sunlit: [Rect], dog: Dog) -> Bool {
  size = (bed.area.right - bed.area.left, bed.area.back - bed.area.front)
  (size == (dog.length, dog.width) or size == (dog.width, dog.length))
    and is_open(ground, bed.area)
    and can_be_walked(ground, bed.way)
    and bed.way.lane.holds(bed.area)
    and every patch in sunlit { not patch.overlaps(bed.area) }
}

spec fn catches_sun(sunlit: [Rect], left: Int, front: Int, across: Int, deep: Int) -> Bool {
  any patch in sunlit {
    patch.left < left + across
      and left < patch.right
      and patch.front < front + deep
      and front < patch.back
  }
}

spec fn has_no_room(lane: Rect, sunlit: [Rect], across: Int, deep: Int) -> Bool {
  every front in lane.front..lane.back - deep + 1 {
    every left in lane.left..lane.right - across + 1 {
      catches_sun(sunlit, left, front, across, deep)
    }
  }
}

// The dog lies parallel to the fence, either way round.
pub fn find(ground: Ground, sunlit: [Rect], dog: Dog) -> Bed? {
  claim if result is some(bed) { counts_as_shade(bed, ground, sunlit, dog) }
  claim if result is none {
    every bed: Bed { not counts_as_shade(bed, ground, sunlit, dog) }
  }

  ways = ground.ways()
  for way in ways {
    if find_room(way.lane, sunlit, dog.length, dog.width) is some(area) { return Bed { area, way } }
    if find_room(way.lane, sunlit, dog.width, dog.length) is some(area) { return Bed { area, way } }
  }

  prove every bed: Bed { not counts_as_shade(bed, ground, sunlit, dog) } by {
    if counts_as_shade(bed, ground, sunlit, dog) {
      // Some way leads to any bed that counts, but each way's lane has sun wherever the bed might
      // be.
      prove leads_to(ways, bed.area)
      prove every way in ways { not way.lane.holds(bed.area) } by {
        has_sun_on_it(bed.area, way.lane, sunlit, dog.length, dog.width)
        has_sun_on_it(bed.area, way.lane, sunlit, dog.width, dog.length)
      }
    }
  }

  none
}

proof fn has_sun_on_it(area: Rect, lane: Rect, sunlit: [Rect], across: Int, deep: Int) {
  require has_no_room(lane, sunlit, across, deep)
  claim if lane.holds(area) and (area.right - area.left, area.back - area.front) == (across, deep) {
    catches_sun(sunlit, area.left, area.front, across, deep)
  }
}

// Slides a rectangle along the lane, a row at a time. Whenever it meets sun, it skips to the far
// side of that patch. The next row that's worth trying is where the first of those patches ends.
fn find_room(lane: Rect, sunlit: [Rect], across: Int, deep: Int) -> Rect? {
  claim if result is some(area) {
    lane.holds(area)
      and (area.width(), area.depth()) == (across, deep)
      and every patch in sunlit { not patch.overlaps(area) }
  }

  claim if result is none { has_no_room(lane, sunlit, across, deep) }

  var front = lane.front
  while front + deep <= lane.back {
    // Every place in the rows that were skipped has sun on it.
    invariant every y in lane.front..min(front, lane.back - deep + 1) {
      every x in lane.left..lane.right - across + 1 { catches_sun(sunlit, x, y, across, deep) }
    }

    var left = lane.left, next_front = lane.back + 1 - deep
    while left + across <= lane.right {
      invariant every y in front..next_front {
        every x in lane.left..left { catches_sun(sunlit, x, y, across, deep) }
      }

      area = Rect { left, front, right: left + across, back: front + deep }
      patch = sunlit.last_where(patch => patch.overlaps(area)) else return area
      left = patch.right
      next_front = min(next_front, patch.back)
    }

    front = next_front
  }

  none
}

// `find` gives a bed that's in a corner of the shade. This moves it toward the middle, to be drawn.
pub fn Bed.centered(self, ground: Ground, sunlit: [Rect], dog: Dog) -> Bed {
  proved require counts_as_shade(self, ground, sunlit, dog)
  claim counts_as_shade(result, ground, sunlit, dog)

  var area = @area
  for (dx, dy) in [(5, 0), (0, 5), (5, 0)] {
    steps = (@room(area, dx, dy, sunlit) - @room(area, -dx, -dy, sunlit)) / 2
    moved = area.moved_by(dx * steps, dy * steps)
    if @has_shade_at(moved, sunlit) { area = moved }
  }

  Bed { area, way: @way }
}

// How many steps an area can take before it leaves the shade or the lane.
fn Bed.room(self, area: Rect, dx: Int, dy: Int, sunlit: [Rect]) -> Int {
  var steps = 0
  while @has_shade_at(area.moved_by(dx * (steps + 1), dy * (steps + 1)), sunlit) { steps += 1 }
  steps
}

fn Bed.has_shade_at(self, area: Rect, sunlit: [Rect]) -> Bool {
  @way.lane.holds(area) and not sunlit.any(patch => patch.overlaps(area))
}
