import ./design { Styles, Wall }

// A sun that's 45° high and straight in front, so that each shadow is as long as its thing is tall.
const from_front = Sun {
  toward: Vector { x: 0.0, y: -0.5, z: 0.5 },
  altitude: 45.0,
  bearing: 180.0,
}

fn rect(left: Int, front: Int, right: Int, back: Int) -> Rect { Rect { left, front, right, back } }

fn lit_by(design: Design, sun: Sun) -> List<Rect> { sunlit(design.floor(), solids(design), sun) }

fn area_of(patches: [Rect]) -> Int { patches.sum(patch => patch.width() * patch.depth()) }

test "mesh, chain link and light cloth cast nothing that counts" {
  design = Design { styles: Styles { front: :chain_link }, cover: :light_cloth }
  expect lit_by(design, from_front) == [design.floor()]
}

test "a solid side casts a shadow, but the sun comes through its gate" {
  patches = lit_by(Design { styles: Styles { front: :solid } }, from_front)
  expect area_of(patches) == 600 * (400 - 180) + 100 * 180
}

test "a cover's shadow meets its fence's with no crack between them" {
  design = Design {
    styles: Styles { front: :solid },
    gate_side: :back,
    cover: :dense_cloth,
    cover_side: :front,
    cover_reach: 100,
  }

  expect lit_by(design, from_front) == [rect(0, 280, 600, 400)]
}

test "a thin line of sun between a wall's shadow and a cover's is found" {
  design = Design {
    walls: [Wall { side: :front, gap: 2, height: 180, length: 600 }],
    cover: :solid_roof,
    cover_side: :front,
    cover_reach: 400,
  }

  expect lit_by(design, from_front) == [rect(0, 178, 600, 180)]
}

test "a gable's shadow ends where its ridge's does" {
  design = Design { house: :gabled, is_house_turned: true, house_left: 100, house_front: 100 }
  shadow = solids(design)[0].shadow(from_front)
  expect shadow.corners.map(spot => (spot.x, spot.y))
    == [(100.0, 100.0), (190.0, 100.0), (190.0, 290.0), (145.0, 320.0), (100.0, 290.0)]
}

// A slow model with no polygons in it, which follows a ray from the ground toward the sun. Each
// thing is made larger by `slack`.
fn is_hidden(design: Design, x: F64, y: F64, sun: Sun, slack: F64) -> Bool {
  var boxes = design.walls.map(wall => (design.wall_base(wall), 0, Int(wall.height)))
  for section in sections.all(design) {
    if section.style == :solid {
      boxes.push((Rect.between(section.from, section.to), 0, design.height))
    }
  }

  if design.cover is :dense_cloth | :solid_roof and design.covered_area() is some(area) {
    boxes.push((area, design.height, design.height))
  }

  if design.house_base() is some(base) { boxes.push((base, 0, design.house.height)) }
  boxes.any(((base, bottom, top)) => {
    var enters = 0.0, leaves = F64.infinity()
    for (start, step, low, high) in [
      (x, sun.toward.x, base.left, base.right),
      (y, sun.toward.y, base.front, base.back),
      (0.0, sun.toward.z, bottom, top),
    ] {
      (a, b) = ((F64(low) - slack - start) / step, (F64(high) + slack - start) / step)
      (enters, leaves) = (max(enters, min(a, b)), min(leaves, max(a, b)))
    }

    enters <= leaves
  })
}

type Minute = Int where 0 <= it <= 1440

test "ground that a ray of sun reaches is never taken for shade" (design: Design, minute: Minute) {
  // Generated times lean toward 0, and the sun is usually up at noon.
  sun = Sun(design, (minute + 720) % 1440)
  if not sun.is_up() { return }
  patches = lit_by(design, sun)
  for x in 3..design.width by 23 {
    for y in 3..design.depth by 23 {
      if is_hidden(design, F64(x) + 0.5, F64(y) + 0.5, sun, 0.05) { continue }
      expect patches.any(patch => patch.holds(rect(x, y, x + 1, y + 1)))
    }
  }
}
