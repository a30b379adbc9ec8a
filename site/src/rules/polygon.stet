// Convex polygons on the ground, each with its corners in counterclockwise order.
import ./geometry { Rect }

// A piece of less than a tenth of a millimeter square is rounding error, as where two shadows meet.
const least_area = 0.0001

pub data Spot { x: F64, y: F64 }

pub data Polygon { corners: List<Spot> }

pub fn Polygon.of(rect: Rect) -> Polygon {
  Polygon { corners: rect.corners().map(corner => Spot { x: F64(corner.x), y: F64(corner.y) }) }
}

// The smallest convex polygon that holds all the spots.
pub fn Polygon.around(spots: [Spot]) -> Polygon {
  sorted = spots.sorted_by(spot => (spot.x, spot.y))
  Polygon { corners: half_hull(sorted) + half_hull(sorted.reversed()) }
}

fn half_hull(sorted: [Spot]) -> List<Spot> {
  var hull = List<Spot>()
  for spot in sorted {
    while hull.size >= 2 and leftness(hull[hull.size - 2], hull[hull.size - 1], spot) <= 0.0 {
      _ = hull.pop()
    }

    hull.push(spot)
  }

  // The other half begins with this one's last corner.
  _ = hull.pop()
  hull
}

// Positive if `spot` is to the left of the line, negative if it's to the right, and 0 if it's on
// it.
fn leftness(from: Spot, to: Spot, spot: Spot) -> F64 {
  (to.x - from.x) * (spot.y - from.y) - (to.y - from.y) * (spot.x - from.x)
}

fn Polygon.after(self, index: Int) -> Spot { @corners[(index + 1) % @corners.size] }

pub fn Polygon.area(self) -> F64 {
  var doubled = 0.0
  for i in 2..@corners.size {
    doubled += leftness(@corners[0], @corners[i - 1], @corners[i])
  }

  doubled / 2.0
}

pub fn Polygon.is_empty(self) -> Bool { @area() < least_area }

// The part that's to the left of a line.
fn Polygon.left_of(self, from: Spot, to: Spot) -> Polygon {
  var corners = List<Spot>()
  for i, corner in @corners {
    next = @after(i)
    (here, there) = (leftness(from, to, corner), leftness(from, to, next))
    if here >= 0.0 { corners.push(corner) }
    if here * there < 0.0 {
      share = here / (here - there)
      corners.push(Spot {
        x: corner.x + (next.x - corner.x) * share,
        y: corner.y + (next.y - corner.y) * share,
      })
    }
  }

  Polygon { corners }
}

// All that it passes over as it slides by this much.
pub fn Polygon.swept(self, dx: F64, dy: F64) -> Polygon {
  // An edge that faces that way is carried along, and the rest stay.
  leads = List.filled_by(
    @corners.size,
    i => (@after(i).y - @corners[i].y) * dx > (@after(i).x - @corners[i].x) * dy,
  )
  var corners = List<Spot>(), was_leading = leads.last() else false
  for i, corner in @corners {
    moved = Spot { x: corner.x + dx, y: corner.y + dy }
    corners.push(if was_leading { moved } else { corner })
    if leads[i] != was_leading {
      corners.push(if leads[i] { moved } else { corner })
    }

    was_leading = leads[i]
  }

  Polygon { corners }
}

pub fn Polygon.within(self, rect: Rect) -> Polygon {
  frame = Polygon.of(rect)
  var inside = self
  for i, corner in frame.corners { inside = inside.left_of(corner, frame.after(i)) }
  inside
}

// Whether all of it is outside one of the other's edges. That's quicker to see than to cut it.
fn Polygon.is_clear_of(self, other: Polygon) -> Bool {
  for i, from in other.corners {
    to = other.after(i)
    if @corners.all(corner => leftness(from, to, corner) <= 0.0) { return true }
  }

  false
}

// What's left when `hole` is cut out, in convex pieces.
pub fn Polygon.without(self, hole: Polygon) -> List<Polygon> {
  if hole.is_empty() or @is_clear_of(hole) { return [self] }
  var pieces = List<Polygon>(), inside = self
  for i, corner in hole.corners {
    outside = inside.left_of(hole.after(i), corner)
    inside = inside.left_of(corner, hole.after(i))
    if inside.is_empty() { return [self] }
    if not outside.is_empty() { pieces.push(outside) }
  }

  pieces
}

// Rectangles that cover the polygon between them, with one for each `step` from front to back.
pub fn Polygon.strips(self, step: Int) -> List<Rect> {
  front = round_down(@corners.map(corner => corner.y).min() else return [])
  back = round_up(@corners.map(corner => corner.y).max() else return [])
  var strips = List<Rect>(), near = front
  while near < back {
    far = min((near.floor_div(step) + 1) * step, back)
    (left, right) = @span(F64(near), F64(far))
    strip = Rect { left: round_down(left), front: near, right: round_up(right), back: far }
    if strips.last() is some(last) and (last.left, last.right) == (strip.left, strip.right) {
      strips[strips.size - 1].back = far
    } else {
      strips.push(strip)
    }

    near = far
  }

  strips
}

// How far left and right the polygon goes between two values of y.
fn Polygon.span(self, near: F64, far: F64) -> (F64, F64) {
  var left = F64.infinity(), right = -F64.infinity()
  for i, corner in @corners {
    next = @after(i)
    if max(corner.y, next.y) < near or min(corner.y, next.y) > far { continue }
    for end in [corner, next] {
      y = end.y.clamp(near, far)
      x = if y == end.y {
        end.x
      } else {
        corner.x + (next.x - corner.x) * (y - corner.y) / (next.y - corner.y)
      }

      (left, right) = (min(left, x), max(right, x))
    }
  }

  (left, right)
}

// These forgive a rounding error, so that it can't cost the dog a whole centimeter.
fn round_down(value: F64) -> Int { (value + 1e-6).floor().to_int_clamped() }

fn round_up(value: F64) -> Int { (value - 1e-6).ceil().to_int_clamped() }
