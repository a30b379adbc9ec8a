// Why the zones are just the places where a doghouse is no step.
part of step

// Whether each edge is more than a leap from the roof along one of the axes.
spec fn is_far(roof: Rect, open: Rect, leap: Int) -> Bool {
  min(
    min(roof.left - open.left, open.right - roof.right),
    min(roof.front - open.front, open.back - roof.back),
  ) > leap
    or max(
      max(open.left - roof.right, roof.left - open.right),
      max(open.front - roof.back, roof.front - open.back),
    ) > leap
}

proof fn is_no_step_if_far(design: Design, roof: Rect, open: Rect) {
  require design.house_base() == some(roof) and design.unroofed_area() == some(open)
  claim if is_far(roof, open, design.dog.leap) { not is_step(design) }

  if not is_far(roof, open, design.dog.leap) { return }
  prove every from: Point {
    every to: Point { not is_way_out(design, from, to) }
  } by {
    if (from.x - to.x).abs() > design.dog.leap {
      squares_keep_order(design.dog.leap + 1, from.x - to.x)
    }

    if (from.y - to.y).abs() > design.dog.leap {
      squares_keep_order(design.dog.leap + 1, from.y - to.y)
    }
  }
}

// The unroofed area spans the run, so the shortest leap is never a slanted one.
proof fn is_step_if_near(design: Design, roof: Rect, open: Rect) {
  require design.house_base() == some(roof) and design.unroofed_area() == some(open)
  require design.house.height + design.dog.jump >= design.height
  claim if not is_far(roof, open, design.dog.leap) { is_step(design) }

  (x, y) = (roof.left, roof.front)
  leaps_straight(design, roof, open, Point { x: open.left, y })
  leaps_straight(design, roof, open, Point { x: open.right, y })
  leaps_straight(design, roof, open, Point { x, y: open.front })
  leaps_straight(design, roof, open, Point { x, y: open.back })
}

proof fn leaps_straight(design: Design, roof: Rect, open: Rect, to: Point) {
  require design.house_base() == some(roof) and design.unroofed_area() == some(open)
  require design.house.height + design.dog.jump >= design.height
  require to.x == open.left or to.x == open.right or to.y == open.front or to.y == open.back

  spec from = roof.nearest_to(to)
  spec distance = (from.x - to.x).abs() + (from.y - to.y).abs()
  claim if is_on(to, open) and (from.x == to.x or from.y == to.y) and distance <= design.dog.leap {
    is_step(design)
  }

  if is_on(to, open) and (from.x == to.x or from.y == to.y) and distance <= design.dog.leap {
    squares_keep_order(distance, design.dog.leap)
  }
}
