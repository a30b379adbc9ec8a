// Puts the dog in the model: on its bed if there's shade, and otherwise in the open.
import ../rules/bed { Bed }
import ../rules/design { Design }
import ../rules/geometry { Point }
import ../rules/reach { Ground }
import ../rules/shadows { raised }
import ./camera { Lens }
import ./husky

const drawn_length = 110.0

pub fn place_of(design: Design, bed: Bed?) -> Point {
  if bed is some(found) { return found.area.middle() }
  lanes = Ground(design).ways().map(way => way.lane)
  widest = lanes.max_by(lane => min(lane.width(), lane.depth())) else return design.by_gate(50, 75)
  widest.middle()
}

pub view Dog(design: Design, lens: Lens, bed: Bed?, is_night: Bool) {
  place = camera.pair(lens.project(raised(place_of(design, bed), 0)))
  size = lens.scale * F64(design.dog.length) / drawn_length
  is_lying = is_night or bed is not none

  <g
    class="dog"
    class.lying={is_lying}
    transform="translate({place}) scale({size.to_fixed(3)}) translate(0 10)"
  >
    if is_lying { <husky.Lying is_asleep={is_night}/> } else { <husky.Sitting/> }
  </g>
}

// The ground that the dog covers, and how it gets there from the gate. These go on the lawn.
pub view BedMarks(design: Design, bed: Bed) {
  area = bed.area

  <polyline
    class="trail"
    points={trail(design, bed).map(point => "{point.x},{point.y}").join(" ")}
  />
  <rect class="bed" x={area.left} y={area.front} width={area.width()} height={area.depth()} rx="6"/>
}

fn trail(design: Design, bed: Bed) -> List<Point> {
  var points = List<Point>(), last = Ground(design).doorway
  for step in bed.way.steps {
    points.push(last.shared_with(step).middle())
    last = step
  }

  points + [bed.area.middle()]
}
