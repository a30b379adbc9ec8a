import ./design { Styles }

test "a 6 by 4 m run with a double gate and a solid back" {
  // The front is 1 m, the gate and two of 2 m. The back has three panels, and each end has two.
  expect Kit(Design { styles: Styles { back: :solid } }) == Kit {
    panels: [
      Stack { style: :mesh, width: 200, count: 6 },
      Stack { style: :mesh, width: 150, count: 2 },
      Stack { style: :mesh, width: 100, count: 1 },
      Stack { style: :solid, width: 200, count: 3 },
    ],
    gates: 2,
    posts: Posts { corner: 4, gate: 2, line: 5, porch: 2 },
  }
}

test "a corner post that holds the gate is still one post" {
  for gate_at in [0, 100] {
    kit = Kit(Design { width: 200, depth: 200, gate_at, has_double_gate: false })
    expect kit.posts == Posts { corner: 4, gate: 1, line: 0, porch: 0 }
  }
}

test "there's a post for each different place where a section ends" (design: Design) {
  var ends = Set<Point>()
  for section in sections.all(design) {
    ends.add(section.from)
    ends.add(section.to)
  }

  posts = Kit(design).posts
  expect posts.corner + posts.gate + posts.line + posts.porch == ends.size
}
