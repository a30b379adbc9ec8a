// A slow model of the shadows, with no polygons in it, which follows a ray from a point toward the
// sun. It builds the yard from the design's own fields, and calls none of the code that it
// checks.
import ./design { Design, Wall }
import ./geometry { Side }
import ./sun { Vector }

// All that's no further than `limit` in the direction of `outward`.
pub data Face { outward: Vector, limit: F64 }

// What's inside all of its faces.
pub data Thing { faces: List<Face> }

fn face(x: Int, y: Int, z: Int, limit: Int) -> Face {
  length = F64(x * x + y * y + z * z).sqrt()
  Face {
    outward: Vector { x: F64(x) / length, y: F64(y) / length, z: F64(z) / length },
    limit: F64(limit) / length,
  }
}

fn box(xs: (Int, Int), ys: (Int, Int), zs: (Int, Int)) -> Thing {
  Thing {
    faces: [
      face(-1, 0, 0, -xs.0),
      face(1, 0, 0, xs.1),
      face(0, -1, 0, -ys.0),
      face(0, 1, 0, ys.1),
      face(0, 0, -1, -zs.0),
      face(0, 0, 1, zs.1),
    ],
  }
}

fn side_length(design: Design, side: Side) -> Int {
  if side is :front | :back { design.width } else { design.depth }
}

// A box that's placed as someone outside that side sees it: `along` from the left, and `out` from
// the fence.
fn box_by(design: Design, side: Side, along: (Int, Int), out: (Int, Int), zs: (Int, Int)) -> Thing {
  (width, depth) = (design.width, design.depth)
  match side {
    :front => box(along, (-out.1, -out.0), zs)
    :right => box((width + out.0, width + out.1), along, zs)
    :back => box((width - along.1, width - along.0), (depth + out.0, depth + out.1), zs)
    :left => box((-out.1, -out.0), (depth - along.1, depth - along.0), zs)
  }
}

fn wall_of(design: Design, wall: Wall) -> Thing {
  start = wall.shift + (side_length(design, wall.side) - wall.length) / 2
  box_by(
    design,
    wall.side,
    (start, start + wall.length),
    (wall.gap, wall.gap + 30),
    (0, wall.height),
  )
}

// A solid side is one board, or one on each side of the gate.
fn boards_of(design: Design, side: Side) -> List<Thing> {
  length = side_length(design, side)
  gate = min(design.gate_at, length - 100)
  stretches: List<(Int, Int)> = if side == design.gate_side {
    [(0, gate), (gate + 100, length)]
  } else {
    [(0, length)]
  }

  stretches
    .filter(((from, to)) => from < to)
    .map(along => box_by(design, side, along, (0, 0), (0, design.height)))
}

fn cover_of(design: Design) -> Thing {
  side = design.cover_side
  most = if side is :front | :back { design.depth } else { design.width }
  reach = min(max(design.cover_reach, 50), most)
  box_by(design, side, (0, side_length(design, side)), (-reach, 0), (design.height, design.height))
}

// It's a box with two slopes cut off it, which go from the eaves to a ridge along its length. Its
// legs lift all of it, and have nothing between them.
fn house_of(design: Design) -> Thing {
  house = design.house
  (across, deep) = if design.is_house_turned {
    (house.width, house.length)
  } else {
    (house.length, house.width)
  }

  left = min(design.house_left, design.width - across)
  front = min(design.house_front, design.depth - deep)
  (rise, run) = (house.height - house.eaves, house.width / 2)
  (x, y, start) = if design.is_house_turned { (rise, 0, left) } else { (0, rise, front) }
  legs: Int = design.leg_length
  slopes: List<Face> = [
    face(-x, -y, run, run * (legs + house.eaves) - rise * start),
    face(x, y, run, run * (legs + house.eaves) + rise * (start + house.width)),
  ]
  body = box((left, left + across), (front, front + deep), (legs, legs + house.height))
  Thing { faces: body.faces + slopes }
}

// The sun may get to this ground, but the dog can't.
pub fn is_between_legs(design: Design, x: F64, y: F64) -> Bool {
  design.house != :no_house
    and design.leg_length > 0
    and house_of(design).hides(x, y, 0, Vector { x: 0.0, y: 0.0, z: 1.0 }, 0.0)
}

pub fn things_in(design: Design) -> List<Thing> {
  var things = design.walls.map(wall => wall_of(design, wall))
  styles = design.styles
  for (side, style) in [
    (Side.front, styles.front),
    (Side.right, styles.right),
    (Side.back, styles.back),
    (Side.left, styles.left),
  ] {
    if style == :solid { things.append(boards_of(design, side)) }
  }

  if design.cover is :dense_cloth | :solid_roof { things.push(cover_of(design)) }
  if design.house != :no_house { things.push(house_of(design)) }
  things
}

// Whether the thing, made larger by `slack`, is between a point and the sun.
pub fn Thing.hides(self, x: F64, y: F64, z: Int, toward: Vector, slack: F64) -> Bool {
  var enters = 0.0, leaves = F64.infinity()
  for side in @faces {
    outward = side.outward
    room = side.limit + slack - outward.x * x - outward.y * y - outward.z * F64(z)
    speed = outward.x * toward.x + outward.y * toward.y + outward.z * toward.z
    if speed > 0.0 {
      leaves = min(leaves, room / speed)
    } else if speed < 0.0 {
      enters = max(enters, room / speed)
    } else if room < 0.0 {
      return false
    }
  }

  enters <= leaves
}

// Whether any sun falls on an upright line, from the ground to `height`.
pub fn is_lit(things: [Thing], x: F64, y: F64, height: Int, toward: Vector) -> Bool {
  slack = 1e-5

  // Each thing is convex, so one that hides both ends hides all that's between them.
  if things.any(thing => [0, height].all(z => thing.hides(x, y, z, toward, slack))) { return false }
  for z in 0..=height {
    if not things.any(thing => thing.hides(x, y, z, toward, slack)) { return true }
  }

  false
}
