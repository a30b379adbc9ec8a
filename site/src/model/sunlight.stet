// Draws the sun, its path over the yard and the shadows that it casts.
import ../rules/design { Design }
import ../rules/shadows
import ../rules/sun { Sun, minutes_in_day }
import ./camera { Lens }
import ./lawn { name_place, named_sides, on_dome }

const minutes_a_dot = 10

// These are the same shadows that the dog's shade is worked out from. They go on the lawn.
pub view Shadows(design: Design, sun: Sun) {
  live solids = shadows.solids(design)

  if not sun.is_up() { return }
  <g class="shadows">
    for i, solid in @solids key i {
      corners = solid.shadow(sun).corners
      <polygon points={corners.map(spot => camera.pair((spot.x, spot.y))).join(" ")}/>
    }
  </g>
}

// The half of the sky that's on the viewer's side, or else the far half.
pub view Sky(design: Design, lens: Lens, sun: Sun, is_near: Bool) {
  <SunPath design={design} lens={lens} sun={sun} is_near={is_near}/>
  if is_in_half(sun, lens, is_near) {
    <g class="sun" transform="translate({camera.pair(lens.project(on_dome(lens, sun.toward)))})">
      <circle r="34" opacity="0.16"/>
      <circle r="24" opacity="0.3"/>
      <circle class="disc" r="15"/>
    </g>
  }
}

view SunPath(design: Design, lens: Lens, sun: Sun, is_near: Bool) {
  <g class="sun-path">
    for minute in 0..minutes_in_day by minutes_a_dot {
      passing = Sun(design, minute)
      if not is_in_half(passing, lens, is_near) { continue }
      (x, y) = lens.project(on_dome(lens, passing.toward))
      <circle cx={x} cy={y} r={if minute % 60 == 0 { 3.5 } else { 1.6 }}/>
      if minute % 180 == 0 and passing != sun {
        <text x={x} y={clear_of_names(design, lens, x, y - 10.0)}>"{minute / 60}:00"</text>
      }
    }
  </g>
}

// An hour that would be written under a side's name goes above or below it, whichever is nearer.
// The room that's left is for a phone's larger letters.
fn clear_of_names(design: Design, lens: Lens, x: F64, y: F64) -> F64 {
  for side in named_sides(lens) {
    (name_x, name_y) = name_place(design, lens, side)
    (above, below) = (name_y - 20.0, name_y + 34.0)
    if (x - name_x).abs() < 65.0 and above < y < below {
      return if y - above < below - y { above } else { below }
    }
  }

  y
}

fn is_in_half(sun: Sun, lens: Lens, is_near: Bool) -> Bool {
  sun.is_up() and lens.is_near(on_dome(lens, sun.toward)) == is_near
}
