// The line that the fence follows. A place on it is given by how far round it is from the front
// left corner.
import ./geometry { Point, Rect, Side }

// Every panel and gate is a whole number of these wide, so any run can be closed without cutting.
pub const panel_step = 50

pub type Width = Int where 200 <= it <= 1000 and it % panel_step == 0
pub type Depth = Int where 200 <= it <= 600 and it % panel_step == 0

pub data Outline { width: Width, depth: Depth }

pub fn Outline.floor(self) -> Rect { Rect { left: 0, front: 0, right: @width, back: @depth } }

pub fn Outline.perimeter(self) -> Int { 2 * (@width + @depth) }

pub fn Outline.length_of(self, side: Side) -> Int {
  if side.is_across() { @width } else { @depth }
}

pub fn Outline.start_of(self, side: Side) -> Int {
  match side {
    :front => 0
    :right => @width
    :back => @width + @depth
    :left => 2 * @width + @depth
  }
}

pub fn Outline.end_of(self, side: Side) -> Int { @start_of(side) + @length_of(side) }

pub fn Outline.point_at(self, distance: Int) -> Point {
  if distance <= @end_of(:front) { return Point { x: distance, y: 0 } }
  if distance <= @end_of(:right) { return Point { x: @width, y: distance - @width } }
  if distance <= @end_of(:back) { return Point { x: @end_of(:back) - distance, y: @depth } }
  Point { x: 0, y: @perimeter() - distance }
}

// The point that's `along` a side, from its left end as seen from outside, and `out` from it.
pub fn Outline.beside(self, side: Side, along: Int, out: Int) -> Point {
  match side {
    :front => Point { x: along, y: -out }
    :right => Point { x: @width + out, y: along }
    :back => Point { x: @width - along, y: @depth + out }
    :left => Point { x: -out, y: @depth - along }
  }
}
