// A plan of the fence from above, which shows where each panel and post of the kit goes.
import ../rules/design { Design }
import ../rules/geometry { Point }
import ../rules/sections { Section }

pub view Layout(design: Design) {
  everything = sections.all(design)
  posts = design.fence().posts() + sections.porch_posts(design)
  (xs, ys) = (posts.map(post => post.x), posts.map(post => post.y))
  (left, right) = (xs.min() else 0, xs.max() else 0)
  (front, back) = (ys.min() else 0, ys.max() else 0)

  // Text and posts are sized in these, so that they look the same on a run of any size.
  unit = max(right - left, back - front) / 30 + 4
  margin = 2 * unit

  <svg
    class="layout"
    role="img"
    aria-label="Where each panel goes, from above"
    viewBox="{left - margin} {-back - margin} {right - left + 2 * margin} {back - front + 2 * margin}"
    font-size={unit}
  >
    <rect class="inside" y={-design.depth} width={design.width} height={design.depth}/>
    <text class="front" x={design.width / 2} y={-3 * unit}>"Front"</text>
    for i, section in everything key i { <Piece section={section} unit={unit}/> }
    for i, post in posts key i {
      <circle
        class.corner={design.floor().corners().has(post)}
        cx={post.x}
        cy={-post.y}
        r={F64(unit) * 0.3}
      />
    }
  </svg>
}

// Its label goes outside the fence, apart from a gate's, which has the porch there.
view Piece(section: Section, unit: Int) {
  (from, to) = (section.from, section.to)
  out = if section.is_gate { -unit } else { unit }
  label = Point {
    x: (from.x + to.x) / 2 + (to.y - from.y).clamp(-1, 1) * out * 5 / 4,
    y: (from.y + to.y) / 2 - (to.x - from.x).clamp(-1, 1) * out,
  }

  <line
    class={if section.is_gate { "opening" } else { section.style.name }}
    x1={from.x}
    y1={-from.y}
    x2={to.x}
    y2={-to.y}
  />
  <text class="width" x={label.x} y={-label.y}>
    if section.is_gate { "gate" } else { "{F64(section.width()) / 100.0}" }
  </text>
}
