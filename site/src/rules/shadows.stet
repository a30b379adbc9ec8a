// Casts each thing's shadow on the ground, and finds where the sun would fall on a dog.
import ./design { Design }
import ./geometry { Point, Rect }
import ./polygon { Polygon, Spot }
import ./reach { Ground }
import ./sections
import ./sun { Sun, Vector }

// A slanted edge of sunlight is rounded outward in steps of this many centimeters.
const strip_depth = 10

// A sun on the horizon would cast endless shadows, so they stop at 1,000 times a thing's height.
const lowest_sun = 0.001

// The sun's slant is a whole number of steps, with 2^30 of them to 1.
const slant_steps = 1073741824.0

// Something convex that the sun can't get through. It stands on `base`, or lies over it.
pub data Solid { base: Rect, corners: List<Vector> }

pub fn raised(point: Point, height: Int) -> Vector {
  Vector { x: F64(point.x), y: F64(point.y), z: F64(height) }
}

fn block(base: Rect, bottom: Int, top: Int) -> Solid {
  Solid {
    base,
    corners: base.corners().flat_map(corner => [raised(corner, bottom), raised(corner, top)]),
  }
}

// The two ends of the top of the doghouse's roof.
pub fn ridge(design: Design, base: Rect) -> List<Vector> {
  middle = base.middle()
  ends = if design.is_house_turned {
    [Point { ..middle, y: base.front }, Point { ..middle, y: base.back }]
  } else {
    [Point { ..middle, x: base.left }, Point { ..middle, x: base.right }]
  }

  ends.map(end => raised(end, design.house_top()))
}

// Mesh, chain link, posts, legs and light cloth aren't among these.
pub fn solids(design: Design) -> List<Solid> {
  base = design.house_base() else return surroundings(design)
  body = block(base, design.house_lift(), design.house_eaves())
  surroundings(design) + [Solid { base, corners: body.corners + ridge(design, base) }]
}

fn surroundings(design: Design) -> List<Solid> {
  var found = List<Solid>()
  if design.cover.gives_shade and design.covered_area() is some(area) {
    found.push(block(area, design.height, design.height))
  }

  for wall in design.walls { found.push(block(design.wall_base(wall), 0, wall.height)) }
  for section in sections.all(design) {
    if section.style == :solid {
      found.push(block(Rect.between(section.from, section.to), 0, design.height))
    }
  }

  found
}

// How far a ray goes across the ground as it comes down by 1 cm.
fn slant_of(sun: Sun) -> Spot {
  up = max(sun.toward.z, lowest_sun)
  Spot { x: snapped(-sun.toward.x / up), y: snapped(-sun.toward.y / up) }
}

// A float holds one of these times a height exactly, so shadows that meet leave no crack between
// them. No shadow moves by as much as a millionth of a centimeter.
fn snapped(slant: F64) -> F64 { (slant * slant_steps).round() / slant_steps }

pub fn Solid.shadow(self, sun: Sun) -> Polygon {
  slant = slant_of(sun)
  Polygon.around(@corners.map(corner => Spot {
    x: corner.x + slant.x * corner.z,
    y: corner.y + slant.y * corner.z,
  }))
}

// Whether the sun gets to an area before it could get to this.
fn Solid.is_behind(self, area: Rect, sun: Sun) -> Bool {
  sun.toward.x >= 0.0 and @base.right <= area.left
    or sun.toward.x <= 0.0 and @base.left >= area.right
    or sun.toward.y >= 0.0 and @base.back <= area.front
    or sun.toward.y <= 0.0 and @base.front >= area.back
}

// Rectangles that cover all of the open ground that has sun on it, or anywhere over it up to
// `height`.
pub fn sunlit(ground: Ground, solids: [Solid], sun: Sun, height: Int) -> List<Rect> {
  slant = slant_of(sun)
  (dx, dy) = (slant.x * F64(height), slant.y * F64(height))
  sunward = solids.filter(solid => not solid.is_behind(ground.floor, sun))
  shadows = sunward.map(solid => solid.shadow(sun))
  open_areas(ground).flat_map(area => {
    // These are where the rays that cross the area would land. What's behind it stops them too
    // late.
    var pieces: List<Polygon> = [Polygon.of(area).swept(dx, dy)]
    for i, solid in sunward {
      if solid.is_behind(area, sun) { continue }
      pieces = pieces.flat_map(piece => piece.without(shadows[i]))
    }

    // Each that gets through is followed back up to the height.
    pieces.flat_map(piece => piece.swept(-dx, -dy).within(area).strips(strip_depth))
  })
}

// Nothing stands in any of these, so each thing is wholly before it or behind it, seen from the
// sun.
fn open_areas(ground: Ground) -> List<Rect> {
  floor = ground.floor
  house = ground.house else return [floor]
  [
    Rect { ..floor, right: house.left },
    Rect { ..floor, left: house.right },
    Rect { ..house, front: floor.front, back: house.front },
    Rect { ..house, front: house.back, back: floor.back },
  ].filter(area => area.width() > 0 and area.depth() > 0)
}
