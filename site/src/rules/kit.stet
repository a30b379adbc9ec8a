// Counts what has to be bought to build a design.
import ./design { Design }
import ./fence { gate_width }
import ./geometry { Point }
import ./parts { Style }
import ./sections { Section, porch_depth }

pub data Stack { style: Style, width: Int, count: Int }

// `gate` counts the posts that the run's gate hangs between, other than one at a corner.
pub data Posts { corner: Int, gate: Int, line: Int, porch: Int }

pub data Kit { panels: List<Stack>, gates: Int, posts: Posts }

pub fn Kit.new(design: Design) -> Kit {
  // What's bought is exactly as long as the fence is, porch and all.
  claim length_of(result.panels) + result.gates * gate_width
    == 2 * (design.width + design.depth)
      + if design.has_double_gate { 2 * porch_depth + gate_width } else { 0 }
  claim result.gates == if design.has_double_gate { 2 } else { 1 }

  everything = sections.all(design)
  Kit {
    panels: stack_panels(everything),
    gates: everything.count(section => section.is_gate),
    posts: count_posts(design),
  }
}

fn count_posts(design: Design) -> Posts {
  // There's one post to each joint, and the four at the corners are counted once.
  claim result.corner == 4
  claim result.corner + result.gate + result.line == sections.round_run(design).size

  corners = design.floor().corners()
  hinges = [design.by_gate(0, 0), design.by_gate(gate_width, 0)]
  posts = design.fence().posts()
  var counts = Posts { corner: 0, gate: 0, line: 0, porch: sections.porch_posts(design).size }
  for at, post in posts {
    invariant counts.corner + counts.gate + counts.line == at
    invariant counts.corner
      == times(posts[..at], corners[0])
        + times(posts[..at], corners[1])
        + times(posts[..at], corners[2])
        + times(posts[..at], corners[3])

    if corners.has(post) {
      counts.corner += 1
    } else if hinges.has(post) {
      counts.gate += 1
    } else {
      counts.line += 1
    }
  }

  counts
}

spec fn times(posts: [Point], place: Point) -> Int { posts.count(post => post == place) }

spec fn length_of(stacks: [Stack]) -> Int { stacks.sum(stack => stack.width * stack.count) }

// Puts panels of the same style and width together, with the widest first.
fn stack_panels(everything: [Section]) -> List<Stack> {
  proved require every section in everything {
    not section.is_gate or section.width() == gate_width
  }

  claim length_of(result) + everything.count(section => section.is_gate) * gate_width
    == everything.sum(section => section.width())

  var stacks = List<Stack>()
  for section in everything {
    if section.is_gate { continue }
    (style, width) = (section.style, section.width())
    if stacks.find_where(stack => stack.style == style and stack.width == width) is some(at) {
      stacks[at].count += 1
    } else {
      stacks.push(Stack { style, width, count: 1 })
    }
  }

  stacks.sort_by(stack => (Int(stack.style), -stack.width))
  stacks
}
