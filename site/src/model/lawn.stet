// Draws the yard, as a disc of turf with a compass round its rim.
import ../rules/design { Design }
import ../rules/geometry { Point, Side }
import ../rules/shadows { raised }
import ../rules/sun { Vector }
import ./camera { Lens }

const turf_depth = 22
const guard_width = 50

// `children` are drawn on the ground, in centimeters.
pub view Lawn(design: Design, lens: Lens, children: view()) {
  (x, y) = (lens.middle.x, lens.middle.y)

  <circle class="soil" transform={lens.level(-turf_depth)} cx={x} cy={y} r={lens.radius}/>
  <g transform={lens.level(0)}>
    <clipPath id="yard"><circle cx={x} cy={y} r={lens.radius}/></clipPath>
    <circle class="grass" cx={x} cy={y} r={lens.radius}/>
    <rect class="floor" width={design.width} height={design.depth}/>
    <DigGuard design={design}/>
    <g class="clipped">children()</g>
  </g>
}

view DigGuard(design: Design) {
  if design.dig_guard == :unguarded { return }

  inset = if design.dig_guard == :skirt { 0 } else { guard_width / 2 }

  <rect
    class="guard {design.dig_guard.name}"
    x={inset}
    y={inset}
    width={design.width - 2 * inset}
    height={design.depth - 2 * inset}
  />
}

pub view Compass(design: Design, lens: Lens) {
  for (letter, east, north) in [
    ("N", 0.0, 1.0), ("E", 1.0, 0.0), ("S", 0.0, -1.0), ("W", -1.0, 0.0),
  ]
      key letter {
    toward = sun.from_compass(design.facing, east, north, 0.0)
    (x, y) = lens.project(on_dome(lens, toward))
    <g
      class="compass-point"
      class.north={letter == "N"}
      transform="translate({camera.pair((x, y))})"
    >
      <circle r="11"/>
      <text>{letter}</text>
    </g>
  }
}

// The sides' names, so that they can be matched with the controls. Draw these last, or the sun and
// the walls can hide them.
pub view SideNames(design: Design, lens: Lens) {
  for side in named_sides(lens) key side.name {
    place = name_place(design, lens, side)
    <text class="side-name" transform="translate({camera.pair(place)})">{side.label}</text>
  }
}

pub fn named_sides(lens: Lens) -> List<Side> {
  Side.all.filter(side => lens.sees(side) or lens.is_steep())
}

// A name is on the grass beside its side, clear of the gate.
pub fn name_place(design: Design, lens: Lens, side: Side) -> (F64, F64) {
  outline = design.outline()
  length = outline.length_of(side)
  is_gate_on_left = design.gate_place() < length / 2
  along = if side != design.gate_side {
    length / 2
  } else if is_gate_on_left {
    length * 3 / 4
  } else {
    length / 4
  }

  lens.project(raised(outline.beside(side, along, 60), 0))
}

// The place on the dome over the yard that's in a given direction from its middle.
pub fn on_dome(lens: Lens, toward: Vector) -> Vector {
  Vector {
    x: F64(lens.middle.x) + toward.x * lens.radius,
    y: F64(lens.middle.y) + toward.y * lens.radius,
    z: toward.z * lens.radius,
  }
}
