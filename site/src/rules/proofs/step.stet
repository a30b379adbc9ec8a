// Why the zones are just the places where a doghouse is no step, and its clearance is the shortest
// leap.
part of step

spec fn is_far(roof: Rect, open: Rect, leap: Int) -> Bool { clearance(roof, open) > leap }

proof fn is_no_step_if_far(design: Design, roof: Rect, open: Rect) {
  require design.house_base() == some(roof) and design.unroofed_area() == some(open)
  claim if is_far(roof, open, design.dog.leap) { not is_step(design) }

  if not is_far(roof, open, design.dog.leap) { return }
  prove every from: Point {
    every to: Point { not is_way_out(design, from, to) }
  } by {
    if (from.x - to.x).abs() > design.dog.leap {
      squares_keep_order(design.dog.leap + 1, from.x - to.x)
    }

    if (from.y - to.y).abs() > design.dog.leap {
      squares_keep_order(design.dog.leap + 1, from.y - to.y)
    }
  }
}

// The unroofed area spans the run, so the shortest leap is never a slanted one.
proof fn is_step_if_near(design: Design, roof: Rect, open: Rect) {
  require design.house_base() == some(roof) and design.unroofed_area() == some(open)
  require is_within_jump(design)
  claim if not is_far(roof, open, design.dog.leap) { is_step(design) }

  (x, y) = (roof.left, roof.front)
  leaps_straight(design, roof, open, Point { x: open.left, y }, design.dog.leap)
  leaps_straight(design, roof, open, Point { x: open.right, y }, design.dog.leap)
  leaps_straight(design, roof, open, Point { x, y: open.front }, design.dog.leap)
  leaps_straight(design, roof, open, Point { x, y: open.back }, design.dog.leap)
}

proof fn clearance_is_shortest(design: Design, roof: Rect, open: Rect) {
  require design.house_base() == some(roof) and design.unroofed_area() == some(open)
  require is_within_jump(design) and clearance(roof, open) > 0
  claim is_shortest_route(design, clearance(roof, open))

  length = clearance(roof, open)
  prove every from: Point {
    every to: Point {
      if is_route(design, from, to) {
        (from.x - to.x) * (from.x - to.x) + (from.y - to.y) * (from.y - to.y) >= length * length
      }
    }
  } by {
    if (from.x - to.x).abs() >= length { squares_keep_order(length, from.x - to.x) }
    if (from.y - to.y).abs() >= length { squares_keep_order(length, from.y - to.y) }
  }

  (x, y) = (roof.left, roof.front)
  leaps_straight(design, roof, open, Point { x: open.left, y }, length)
  leaps_straight(design, roof, open, Point { x: open.right, y }, length)
  leaps_straight(design, roof, open, Point { x, y: open.front }, length)
  leaps_straight(design, roof, open, Point { x, y: open.back }, length)
}

proof fn leaps_straight(design: Design, roof: Rect, open: Rect, to: Point, length: Int) {
  require design.house_base() == some(roof) and design.unroofed_area() == some(open)
  require is_within_jump(design)
  require to.x == open.left or to.x == open.right or to.y == open.front or to.y == open.back

  spec from = roof.nearest_to(to)
  spec distance = (from.x - to.x).abs() + (from.y - to.y).abs()
  claim if is_on(to, open) and (from.x == to.x or from.y == to.y) and distance <= length {
    is_route(design, from, to) and are_within(from, to, length)
  }

  if is_on(to, open) and (from.x == to.x or from.y == to.y) and distance <= length {
    squares_keep_order(distance, length)
  }
}
