// Draws the walls and the doghouse.
import ../rules/design { Design }
import ../rules/geometry { Point, Rect, Side }
import ../rules/shadows { raised }
import ../rules/sun { Sun, Vector }
import ./camera { Lens }

// A leg is drawn this many centimeters thick. No answer depends on it.
const leg_thickness = 10

// The walls that are on the viewer's side of the run, or else those on the far side.
pub view Walls(design: Design, lens: Lens, sun: Sun, is_near: Bool) {
  live walls = design.walls
    .filter(wall => lens.sees(wall.side) == is_near)
    .sorted_by(wall => -lens.depth_of(raised(design.wall_base(wall).middle(), 0)))

  for i, wall in @walls key i {
    base = design.wall_base(wall)
    <g class="wall" class.near={is_near}>
      <Faces base={base} bottom={0} top={wall.height} lens={lens} sun={sun}/>
      <polygon
        class="top"
        points={lens.points(base.corners().map(corner => raised(corner, wall.height)))}
      />
    </g>
  }
}

// The upright faces of a block that the viewer can see.
view Faces(base: Rect, bottom: Int, top: Int, lens: Lens, sun: Sun) {
  for side in Side.all if lens.sees(side) key side.name {
    (from, to) = ends_of(base, side)
    <polygon
      class="face"
      class.lit={is_lit(side, sun)}
      points={lens.points([
        raised(from, bottom),
        raised(to, bottom),
        raised(to, top),
        raised(from, top),
      ])}
    />
  }
}

fn ends_of(base: Rect, side: Side) -> (Point, Point) {
  corners = base.corners()
  (corners[Int(side)], corners[(Int(side) + 1) % 4])
}

fn is_lit(side: Side, sun: Sun) -> Bool {
  (x, y) = camera.outward(side)
  sun.is_up() and x * sun.toward.x + y * sun.toward.y > 0.0
}

pub view Doghouse(design: Design, lens: Lens, sun: Sun, ...g) {
  base = design.house_base() else return
  (lift, eaves, ridge) = (design.house_lift(), design.house_eaves(), shadows.ridge(design, base))
  ends: List<Side> = if design.is_house_turned { [:front, :back] } else { [:left, :right] }
  slopes = Side.all.filter(side => not ends.has(side)).sorted_by(side => lens.sees(side))
  <g class="doghouse" ...>
    for i, corner in design.legs() key i {
      <g class="leg">
        <Faces base={leg_base(base, corner)} bottom={0} top={lift} lens={lens} sun={sun}/>
      </g>
    }
    <Faces base={base} bottom={lift} top={eaves} lens={lens} sun={sun}/>
    for i, side in ends if lens.sees(side) key side.name {
      <End base={base} side={side} lift={lift} eaves={eaves} peak={ridge[i]} lens={lens} sun={sun}/>
    }
    for side in slopes key side.name {
      edge = base.edge(side)
      first = raised(Point { x: edge.left, y: edge.front }, eaves)
      second = raised(Point { x: edge.right, y: edge.back }, eaves)
      <polygon
        class="roof"
        class.lit={is_lit(side, sun) or design.house.eaves == design.house.height}
        points={lens.points([first, second, ridge[1], ridge[0]])}
      />
    }
  </g>
}

// A leg is flush with both walls at its corner.
fn leg_base(base: Rect, corner: Point) -> Rect {
  Rect.between(corner, Point {
    x: corner.x + if corner.x == base.left { leg_thickness } else { -leg_thickness },
    y: corner.y + if corner.y == base.front { leg_thickness } else { -leg_thickness },
  })
}

// A gable and a doorway. Nothing depends on which end has the door, so it's the one that's in view.
view End(base: Rect, side: Side, lift: Int, eaves: Int, peak: Vector, lens: Lens, sun: Sun) {
  (from, to) = ends_of(base, side)
  middle = (if side.is_across() { base.width() } else { base.depth() }) / 2

  <polygon
    class="face"
    class.lit={is_lit(side, sun)}
    points={lens.points([raised(from, eaves), raised(to, eaves), peak])}
  />
  <path
    class="door"
    transform={lens.upright(from, to)}
    d="M{middle - 19} {lift + 6}v34a19 19 0 0 0 38 0v-34z"
  />
}
