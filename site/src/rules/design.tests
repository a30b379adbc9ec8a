fn rect(left: Int, front: Int, right: Int, back: Int) -> Rect { Rect { left, front, right, back } }

test "the doghouse, the gate and the cover stay in a run that shrinks" {
  small = Design {
    width: 200,
    depth: 200,
    gate_at: 400,
    house: :lodge,
    cover: :solid_roof,
    cover_reach: 500,
  }

  expect small.house_base() == rect(50, 90, 200, 200)
  expect small.gate_place() == 100
  expect small.covered_area() == small.floor()
  expect small.unroofed_area() is none
}

test "a cover reaches in from its side, and only a solid one roofs the run" {
  cloth = Design { cover: :dense_cloth, cover_side: :back, cover_reach: 150 }
  expect cloth.covered_area() == rect(0, 250, 600, 400)
  expect cloth.unroofed_area() == cloth.floor()

  roof = Design { ..cloth, cover: :solid_roof, cover_side: :right }
  expect roof.covered_area() == rect(450, 0, 600, 400)
  expect roof.unroofed_area() == rect(0, 0, 450, 400)
}

test "a wall shifts to the right, as seen from outside" {
  design = Design {}
  expect design.wall_base(Wall { side: :front, shift: 100 }) == rect(150, -130, 650, -100)
  expect design.wall_base(Wall { side: :back, shift: 100 }) == rect(-50, 500, 450, 530)
  expect design.wall_base(Wall { side: :left, gap: 0, length: 200 }) == rect(-30, 100, 0, 300)
}

test "no wall stands in the run" (design: Design, wall: Wall) {
  expect not design.wall_base(wall).overlaps(design.floor())
}
