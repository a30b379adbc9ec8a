// Points and rectangles on the ground, in whole centimeters. Seen from in front of the run, x goes
// to the right and y goes away, from the run's front left corner.
import json { Json }

pub data Point { x: Int, y: Int }

pub data Rect { left: Int, front: Int, right: Int, back: Int }

// The sides are in the order that someone would walk round them.
pub table Side | label: Str {
  front        | "Front"
  right        | "Right"
  back         | "Back"
  left         | "Left"
}

pub Side is Json

// Whether the side goes from left to right, as the front and the back do.
pub fn Side.is_across(self) -> Bool { self is :front | :back }

// The side that this one starts from, which is on the left as seen from outside.
pub fn Side.previous(self) -> Side { Side.all[(Int(self) + 3) % 4] }

pub fn Side.next(self) -> Side { Side.all[(Int(self) + 1) % 4] }

pub fn Rect.between(a: Point, b: Point) -> Rect {
  Rect { left: min(a.x, b.x), front: min(a.y, b.y), right: max(a.x, b.x), back: max(a.y, b.y) }
}

pub fn Rect.width(self) -> Int { @right - @left }

pub fn Rect.depth(self) -> Int { @back - @front }

pub fn Rect.middle(self) -> Point { Point { x: (@left + @right) / 2, y: (@front + @back) / 2 } }

// Whether a rectangle covers the square centimeter that has its front left corner at `at`.
pub spec fn covers(rect: Rect, at: Point) -> Bool {
  rect.left <= at.x < rect.right and rect.front <= at.y < rect.back
}

spec fn has_area(rect: Rect) -> Bool { rect.left < rect.right and rect.front < rect.back }

pub fn Rect.holds(self, inner: Rect) -> Bool {
  claim if result {
    every at: Point { not covers(inner, at) or covers(self, at) }
  }

  claim if not result and has_area(inner) {
    any at: Point { covers(inner, at) and not covers(self, at) }
  }

  spec (first, last) = (
    Point { x: inner.left, y: inner.front },
    Point { x: max(inner.right - 1, inner.left), y: max(inner.back - 1, inner.front) },
  )
  prove if has_area(inner) { covers(inner, first) and covers(inner, last) }

  @left <= inner.left and inner.right <= @right and @front <= inner.front and inner.back <= @back
}

// Rectangles that only touch don't overlap.
pub fn Rect.overlaps(self, other: Rect) -> Bool {
  claim if not result {
    every at: Point { not (covers(self, at) and covers(other, at)) }
  }

  claim if result and has_area(self) and has_area(other) {
    any at: Point { covers(self, at) and covers(other, at) }
  }

  spec first = Point { x: max(@left, other.left), y: max(@front, other.front) }
  prove if has_area(self)
      and has_area(other)
      and first.x < min(@right, other.right)
      and first.y < min(@back, other.back) {
    covers(self, first) and covers(other, first)
  }

  @left < other.right and other.left < @right and @front < other.back and other.front < @back
}

// Its width or its depth is negative if the two are apart.
pub fn Rect.shared_with(self, other: Rect) -> Rect {
  Rect {
    left: max(@left, other.left),
    front: max(@front, other.front),
    right: min(@right, other.right),
    back: min(@back, other.back),
  }
}

// They go counterclockwise from the front left, so each is where one of `Side.all` starts.
pub fn Rect.corners(self) -> List<Point> {
  [
    Point { x: @left, y: @front },
    Point { x: @right, y: @front },
    Point { x: @right, y: @back },
    Point { x: @left, y: @back },
  ]
}

// One side, as a rectangle that has no thickness.
pub fn Rect.edge(self, side: Side) -> Rect {
  match side {
    :front => Rect { ..self, back: @front }
    :right => Rect { ..self, left: @right }
    :back => Rect { ..self, front: @back }
    :left => Rect { ..self, right: @left }
  }
}

pub fn Rect.nearest_to(self, point: Point) -> Point {
  Point { x: point.x.clamp(@left, @right), y: point.y.clamp(@front, @back) }
}

pub fn Rect.moved_by(self, dx: Int, dy: Int) -> Rect {
  Rect { left: @left + dx, front: @front + dy, right: @right + dx, back: @back + dy }
}
