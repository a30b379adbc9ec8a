// Casts each thing's shadow on the ground, and finds what's left in the sun.
import ./design { Design }
import ./geometry { Point, Rect }
import ./polygon { Polygon, Spot }
import ./sections
import ./sun { Sun, Vector }

// A slanted edge of sunlight is rounded outward in steps of this many centimeters.
const strip_depth = 10

// A sun on the horizon would cast endless shadows, so they stop at 1,000 times a thing's height.
const lowest_sun = 0.001

// Something convex that the sun can't get through.
pub data Solid { corners: List<Vector> }

pub fn raised(point: Point, height: Int) -> Vector {
  Vector { x: F64(point.x), y: F64(point.y), z: F64(height) }
}

fn block(base: Rect, bottom: Int, top: Int) -> Solid {
  Solid {
    corners: base.corners().flat_map(corner => [raised(corner, bottom), raised(corner, top)]),
  }
}

// The two ends of the top of the doghouse's roof.
pub fn ridge(design: Design, base: Rect) -> List<Vector> {
  middle = base.middle()
  ends = if design.is_house_turned {
    [Point { ..middle, y: base.front }, Point { ..middle, y: base.back }]
  } else {
    [Point { ..middle, x: base.left }, Point { ..middle, x: base.right }]
  }

  ends.map(end => raised(end, design.house.height))
}

// Mesh, chain link, posts and light cloth aren't among these.
pub fn solids(design: Design) -> List<Solid> {
  var found = List<Solid>()
  if design.cover.gives_shade and design.covered_area() is some(area) {
    found.push(block(area, design.height, design.height))
  }

  for wall in design.walls { found.push(block(design.wall_base(wall), 0, wall.height)) }
  for section in sections.all(design) {
    if section.style == :solid {
      found.push(block(Rect.between(section.from, section.to), 0, design.height))
    }
  }

  if design.house_base() is some(base) {
    found.push(Solid { corners: block(base, 0, design.house.eaves).corners + ridge(design, base) })
  }

  found
}

pub fn Solid.shadow(self, sun: Sun) -> Polygon {
  Polygon.around(@corners.map(corner => {
    length = corner.z / max(sun.toward.z, lowest_sun)
    Spot {
      x: snapped(corner.x - sun.toward.x * length),
      y: snapped(corner.y - sun.toward.y * length),
    }
  }))
}

// Floats hold 64ths exactly. So a hull of these is exactly convex, and shadows that meet leave no
// crack between them.
fn snapped(centimeters: F64) -> F64 { (centimeters * 64.0).round() / 64.0 }

// Rectangles that cover all of the floor that has sun on it.
pub fn sunlit(floor: Rect, solids: [Solid], sun: Sun) -> List<Rect> {
  var pieces: List<Polygon> = [Polygon.of(floor)]
  for solid in solids {
    shadow = solid.shadow(sun)
    pieces = pieces.flat_map(piece => piece.without(shadow))
  }

  pieces.flat_map(piece => piece.strips(strip_depth))
}
