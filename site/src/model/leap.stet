// Draws the leap from the doghouse's roof and out of the run.
import ../rules/design { Design }
import ../rules/shadows { raised }
import ../rules/step
import ../rules/sun { Vector }
import ./camera { Lens, pair }

const overshoot = 75.0

pub view Leap(design: Design, lens: Lens) {
  found = step.find(design) else return
  roof = design.house_base() else return
  (out_x, out_y) = camera.outward(found.side)
  start = raised(roof.middle(), design.house_top())
  top = raised(found.to, design.height)
  end = Vector { x: top.x + out_x * overshoot, y: top.y + out_y * overshoot, z: top.z }
  bends = [Vector { ..start, z: top.z + 70.0 }, Vector { ..end, z: top.z + 80.0 }]

  <g class="leap">
    <marker
      id="arrow"
      viewBox="0 0 10 10"
      refX="4"
      refY="5"
      markerWidth="4"
      markerHeight="4"
      orient="auto"
    >
      <path d="M0 0L10 5L0 10Z"/>
    </marker>
    <path class="arc" d="M{pair(lens.project(start))}C{lens.points(bends + [end])}"/>
  </g>
}
