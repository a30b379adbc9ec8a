// How far apart points and rectangles are. Distances are compared by their squares, which are
// whole.
import ./geometry { Point, Rect }

pub fn squared_distance(a: Point, b: Point) -> Int {
  (a.x - b.x) * (a.x - b.x) + (a.y - b.y) * (a.y - b.y)
}

pub spec fn is_on(point: Point, area: Rect) -> Bool {
  area.left <= point.x <= area.right and area.front <= point.y <= area.back
}

pub spec fn are_within(a: Point, b: Point, limit: Int) -> Bool {
  (a.x - b.x) * (a.x - b.x) + (a.y - b.y) * (a.y - b.y) <= limit * limit
}

// The nearest two points of two rectangles, if they're no more than `limit` apart.
pub fn nearest_within(start: Rect, goal: Rect, limit: Int) -> (Point, Point)? {
  proved require start.left <= start.right and start.front <= start.back
  proved require goal.left <= goal.right and goal.front <= goal.back
  claim if result is some((from, to)) {
    is_on(from, start) and is_on(to, goal) and are_within(from, to, limit)
  }

  claim if result is none {
    every a: Point {
      every b: Point {
        not (is_on(a, start) and is_on(b, goal) and are_within(a, b, limit))
      }
    }
  }

  to = goal.nearest_to(start.middle())
  from = start.nearest_to(to)
  if squared_distance(from, to) <= limit * limit { return (from, to) }

  // No other two points are nearer along either axis, so none are nearer in all.
  prove every a: Point {
    every b: Point {
      not (is_on(a, start) and is_on(b, goal) and are_within(a, b, limit))
    }
  } by {
    if is_on(a, start) and is_on(b, goal) {
      // The argument is the same for each axis.
      squares_keep_order(from.x - to.x, a.x - b.x)
      squares_keep_order(from.y - to.y, a.y - b.y)
    }
  }

  none
}

pub proof fn squares_keep_order(small: Int, large: Int) {
  require small.abs() <= large.abs()
  claim small * small <= large * large
}
