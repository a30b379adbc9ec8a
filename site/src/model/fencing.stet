// Draws the fence, the porch and the cover.
import ../rules/design { Design }
import ../rules/geometry { Point }
import ../rules/sections { Section }
import ../rules/shadows { raised }
import ./camera { Lens }

pub view Patterns() {
  <defs>
    <pattern id="mesh" width="12.5" height="15" patternUnits="userSpaceOnUse">
      <path class="wire" d="M6 0v15M0 7.5h12.5"/>
    </pattern>
    <pattern id="chain_link" width="14" height="14" patternUnits="userSpaceOnUse">
      <path class="wire" d="M0 0l14 14M14 0l-14 14"/>
    </pattern>
    <pattern id="solid" width="12.5" height="300" patternUnits="userSpaceOnUse">
      <rect width="12.5" height="300" fill="#cf9f68"/>
      <path d="M6 0v300" stroke="#a87844"/>
    </pattern>
    <pattern id="ribs" width="20" height="20" patternUnits="userSpaceOnUse">
      <rect width="20" height="20" fill="#b9c6cf"/>
      <path d="M10 0v20" stroke="#7d8f9c" stroke-width="4"/>
    </pattern>
  </defs>
}

// The sections that are on the viewer's side of the run, or else those on the far side. Each brings
// the post at its start.
pub view Fencing(design: Design, lens: Lens, is_near: Bool) {
  live run = sections.round_run(design).filter(section => lens.sees(section.side) == is_near)

  <g class="fencing" class.near={is_near}>
    if not is_near and not lens.sees(design.gate_side) { <Porch design={design} lens={lens}/> }
    for i, section in @run key i {
      <Panel section={section} height={design.height} lens={lens}/>
    }
    for i, section in @run key i {
      <Post at={section.from} height={design.height} lens={lens}/>
    }
    if is_near and lens.sees(design.gate_side) { <Porch design={design} lens={lens}/> }
  </g>
}

view Porch(design: Design, lens: Lens) {
  for i, section in sections.round_porch(design) key i {
    <Panel section={section} height={design.height} lens={lens}/>
  }
  for i, post in sections.porch_posts(design) key i {
    <Post at={post} height={design.height} lens={lens}/>
  }
}

view Panel(section: Section, height: Int, lens: Lens) {
  width = section.width()

  <g
    class={if section.is_gate { "gate" } else { "panel" }}
    transform={lens.upright(section.from, section.to)}
  >
    <rect class="infill {section.style.name}" width={width} height={height}/>
    if section.is_gate {
      <path class="frame" d="M7 5H{width - 7}V{height - 4}H7ZM7 {height / 2}H{width - 7}L7 5"/>
    }
  </g>
  <polyline
    class="rail"
    class.over-gate={section.is_gate}
    points={lens.points([raised(section.from, height), raised(section.to, height)])}
  />
}

view Post(at: Point, height: Int, lens: Lens) {
  <polyline class="post" points={lens.points([raised(at, 0), raised(at, height + 6)])}/>
}

pub view Cover(design: Design, lens: Lens) {
  area = design.covered_area() else return

  <rect
    class="cover {design.cover.name}"
    transform={lens.level(design.height)}
    x={area.left}
    y={area.front}
    width={area.width()}
    height={area.depth()}
  />
}
