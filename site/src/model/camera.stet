// Turns places in the yard into places in the picture. There's no perspective, so any flat surface
// can be drawn in its own centimeters, under one SVG matrix.
import ../rules/design { Design }
import ../rules/geometry { Point, Side }
import ../rules/sections
import ../rules/shadows { raised }
import ../rules/sun { Vector }

// The picture's size, in its own units. Its middle is at 0, 0.
pub const frame_width = 760.0
pub const frame_height = 560.0

// The least grass beyond the run's corners, in centimeters.
const lawn_border = 130.0

pub const overhead = 90.0
pub const least_zoom = 1.0
pub const most_zoom = 3.0

// `turn` is how many degrees the viewer has walked round to the right from the front, and `tilt` is
// how far they look down.
pub data Camera { turn: F64 = 28.0, tilt: F64 = 36.0, zoom: F64 = least_zoom }

pub fn Camera.orbit(edit self, turn: F64, tilt: F64) {
  @turn = (@turn + turn).floor_mod(360.0)
  @tilt = (@tilt + tilt).clamp(12.0, overhead)
}

pub fn Camera.zoom_by(edit self, factor: F64) {
  @zoom = (@zoom * factor).clamp(least_zoom, most_zoom)
}

// A camera that's aimed at one design. The yard is a disc of `radius` round the run's `middle`.
pub type Lens {
  pub readonly middle: Point,
  pub readonly radius: F64,
  pub readonly scale: F64,
  turn: F64,
  tilt: F64,
  drop: F64,
}

pub fn Lens.new(camera: Camera, design: Design) -> Lens {
  radius = yard_radius(design)
  tilt = camera.tilt.to_radians()

  // The sun's dome stands as high as the yard is wide, and both have to fit.
  drawn_radius = min(frame_width / 2.0 - 20.0, (frame_height - 50.0) / (1.0 + tilt.sin()))
  Lens {
    middle: design.floor().middle(),
    radius,
    scale: drawn_radius / radius * camera.zoom,
    turn: camera.turn.to_radians(),
    tilt,
    drop: drawn_radius * (1.0 - tilt.sin()) / 2.0,
  }
}

// The dome over the yard is large enough to hold all that stands in it.
fn yard_radius(design: Design) -> F64 {
  posts = design.floor().corners() + sections.porch_posts(design)
  tops = posts.map(post => raised(post, design.height)) + design.walls.flat_map(
    wall => design.wall_base(wall).corners().map(corner => raised(corner, wall.height))
  )
  middle = raised(design.floor().middle(), 0)
  var radius = middle.x.hypot(middle.y) + lawn_border
  for top in tops {
    radius = max(radius, (top.x - middle.x).hypot(top.y - middle.y).hypot(top.z))
  }

  radius
}

// How far beyond the middle of the yard a place is, as the viewer sees it.
pub fn Lens.depth_of(self, place: Vector) -> F64 {
  (place.y - F64(@middle.y)) * @turn.cos() - (place.x - F64(@middle.x)) * @turn.sin()
}

// Whether a place is nearer to the viewer than the middle of the yard is.
pub fn Lens.is_near(self, place: Vector) -> Bool {
  place.z * @tilt.sin() > @depth_of(place) * @tilt.cos()
}

pub fn Lens.project(self, place: Vector) -> (F64, F64) {
  across = (place.x - F64(@middle.x)) * @turn.cos() + (place.y - F64(@middle.y)) * @turn.sin()
  up = @depth_of(place) * @tilt.sin() + place.z * @tilt.cos()
  (across * @scale, @drop - up * @scale)
}

// How far over the ground something goes, if it moves by this much in the picture.
pub fn Lens.ground_move(self, right: F64, down: F64) -> (F64, F64) {
  (across, away) = (right / @scale, -down / @scale / @tilt.sin())
  (across * @turn.cos() - away * @turn.sin(), across * @turn.sin() + away * @turn.cos())
}

// Whether the viewer is outside this side of the run, or of any block that's square to it.
pub fn Lens.sees(self, side: Side) -> Bool {
  (x, y) = outward(side)
  x * @turn.sin() - y * @turn.cos() > 0.0
}

// Whether the viewer looks down steeply enough to see the ground behind the run.
pub fn Lens.is_steep(self) -> Bool { @tilt.to_degrees() > 65.0 }

pub table outward(side: Side) -> (F64, F64) {
  :front => (0.0, -1.0)
  :right => (1.0, 0.0)
  :back  => (0.0, 1.0)
  :left  => (-1.0, 0.0)
}

// For the `points` of a polygon or a polyline.
pub fn Lens.points(self, places: [Vector]) -> Text {
  places.map(place => pair(@project(place))).join(" ")
}

pub fn pair(spot: (F64, F64)) -> Text { "{spot.0.to_fixed(1)},{spot.1.to_fixed(1)}" }

// A transform for drawing on the level, `height` above the ground.
pub fn Lens.level(self, height: Int) -> Text {
  origin = raised(Point { x: 0, y: 0 }, height)
  @matrix(origin, Vector { ..origin, x: 1.0 }, Vector { ..origin, y: 1.0 })
}

// A transform for drawing on something upright, where x goes from `from` toward `to`, and y goes
// up.
pub fn Lens.upright(self, from: Point, to: Point) -> Text {
  next = Point {
    x: from.x + (to.x - from.x).clamp(-1, 1),
    y: from.y + (to.y - from.y).clamp(-1, 1),
  }

  @matrix(raised(from, 0), raised(next, 0), raised(from, 1))
}

fn Lens.matrix(self, origin: Vector, along_x: Vector, along_y: Vector) -> Text {
  (o, x, y) = (@project(origin), @project(along_x), @project(along_y))
  numbers = [x.0 - o.0, x.1 - o.1, y.0 - o.0, y.1 - o.1, o.0, o.1]
  "matrix({numbers.map(number => number.to_fixed(4)).join(" ")})"
}
