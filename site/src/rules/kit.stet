// Counts what has to be bought to build a design.
import ./design { Design }
import ./fence { gate_width }
import ./geometry { Point }
import ./parts { Style }
import ./sections { Section, porch_depth }

pub data Stack { style: Style, width: Int, count: Int }

// `gate` counts the posts that the run's gate hangs between, other than one at a corner.
pub data Posts { corner: Int, gate: Int, line: Int, porch: Int }

pub data Kit { panels: List<Stack>, gates: Int, posts: Posts }

// How many of the sections are panels of this style and width.
pub spec fn panels_like(everything: [Section], style: Style, width: Int) -> Int {
  everything.count(
    section => not section.is_gate and section.style == style and section.width() == width
  )
}

// Whether each kind of panel that's built has one stack, of just as many, and there's no other.
pub spec fn are_stacks_of(stacks: [Stack], everything: [Section]) -> Bool {
  (every stack in stacks {
    0 < stack.count == panels_like(everything, stack.style, stack.width)
  })
    and (every section in everything {
      section.is_gate or any stack in stacks {
        stack.style == section.style and stack.width == section.width()
      }
    })
    and (every j in 0..stacks.size {
      every i in 0..j {
        stacks[i].style != stacks[j].style or stacks[i].width != stacks[j].width
      }
    })
    and stacks.sum(stack => stack.count) == everything.count(section => not section.is_gate)
}

// There's one post to each joint, and the four at the corners are counted once.
pub spec fn are_posts_of(posts: Posts, design: Design) -> Bool {
  posts.corner == 4
    and posts.gate >= 0
    and posts.line >= 0
    and posts.corner + posts.gate + posts.line == sections.round_run(design).size
    and posts.porch == if design.has_double_gate { 2 } else { 0 }
}

pub fn Kit.new(design: Design) -> Kit {
  // What's bought is exactly as long as the fence is, porch and all.
  claim length_of(result.panels) + result.gates * gate_width
    == 2 * (design.width + design.depth)
      + if design.has_double_gate { 2 * porch_depth + gate_width } else { 0 }
  claim result.gates == if design.has_double_gate { 2 } else { 1 }
  claim are_stacks_of(result.panels, sections.all(design))
  claim are_posts_of(result.posts, design)

  everything = sections.all(design)
  Kit {
    panels: stack_panels(everything),
    gates: everything.count(section => section.is_gate),
    posts: count_posts(design),
  }
}

fn count_posts(design: Design) -> Posts {
  claim are_posts_of(result, design)

  corners = design.floor().corners()
  hinges = [design.by_gate(0, 0), design.by_gate(gate_width, 0)]
  posts = design.fence().posts()
  var counts = Posts { corner: 0, gate: 0, line: 0, porch: sections.porch_posts(design).size }
  for at, post in posts {
    invariant counts.corner + counts.gate + counts.line == at
    invariant counts.corner
      == times(posts[..at], corners[0])
        + times(posts[..at], corners[1])
        + times(posts[..at], corners[2])
        + times(posts[..at], corners[3])

    if corners.has(post) {
      counts.corner += 1
    } else if hinges.has(post) {
      counts.gate += 1
    } else {
      counts.line += 1
    }
  }

  counts
}

spec fn times(posts: [Point], place: Point) -> Int { posts.count(post => post == place) }

spec fn length_of(stacks: [Stack]) -> Int { stacks.sum(stack => stack.width * stack.count) }

// Puts panels of the same style and width together, with the widest first.
fn stack_panels(everything: [Section]) -> List<Stack> {
  proved require every section in everything {
    not section.is_gate or section.width() == gate_width
  }

  claim length_of(result) + everything.count(section => section.is_gate) * gate_width
    == everything.sum(section => section.width())
  claim are_stacks_of(result, everything)

  var stacks = List<Stack>()
  for done, section in everything {
    invariant are_stacks_of(stacks, everything[..done])

    if section.is_gate { continue }
    (style, width) = (section.style, section.width())
    if stacks.find_where(stack => stack.style == style and stack.width == width) is some(at) {
      stacks[at].count += 1
    } else {
      stacks.push(Stack { style, width, count: 1 })
    }
  }

  stacks.sort_by(stack => (Int(stack.style), -stack.width))
  stacks
}
