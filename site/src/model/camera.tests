test "from overhead, the run's right is to the right and its back is at the top" {
  lens = Lens(Camera { turn: 0.0, tilt: overhead }, Design {})
  (x, y) = lens.project(raised(Point { x: 600, y: 400 }, 0))
  expect x.is_near(300.0 * lens.scale, 0.001) and y.is_near(-200.0 * lens.scale, 0.001)
}

test "the first view is from outside the front and the right" {
  lens = Lens(Camera {}, Design {})
  expect Side.all.filter(side => lens.sees(side)) == [:front, :right]
}

test "a move in the picture is undone by the move that it makes on the ground" (
  turn: u8,
  tilt: u8,
) {
  var camera = Camera {}
  camera.orbit(F64(turn) * 7.0, F64(tilt) - 40.0)
  lens = Lens(camera, Design {})
  (x, y) = lens.ground_move(30.0, -12.0)
  before = lens.project(Vector { x: 0.0, y: 0.0, z: 0.0 })
  after = lens.project(Vector { x, y, z: 0.0 })
  expect (after.0 - before.0).is_near(30.0, 0.001) and (after.1 - before.1).is_near(-12.0, 0.001)
}

test "no wall, post or porch is cut off" (design: Design, turn: u8, tilt: u8) {
  var camera = Camera {}
  camera.orbit(F64(turn) * 7.0, F64(tilt) - 40.0)
  lens = Lens(camera, design)
  var tops = sections.all(design).map(section => raised(section.from, design.height))
  for wall in design.walls {
    tops.append(design.wall_base(wall).corners().map(corner => raised(corner, wall.height)))
  }

  for top in tops {
    (x, y) = lens.project(top)
    expect x.abs() < frame_width / 2.0 and y.abs() < frame_height / 2.0
  }
}
