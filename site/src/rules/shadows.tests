import ./design { Styles, Wall }
import ./parts { Doghouse }
import ./rays
import ./samples { rect }

// A sun that's 45° high and straight in front, so that each shadow is as long as its thing is tall.
// On the back of a dog that's 30 cm high, it falls 30 cm nearer the front.
const from_front = Sun {
  toward: Vector { x: 0.0, y: -0.5, z: 0.5 },
  altitude: 45.0,
  bearing: 180.0,
}

fn lit_by(design: Design, sun: Sun) -> List<Rect> {
  sunlit(Ground(design), solids(design), sun, design.dog.height)
}

// Patches may overlap, so this counts square centimeters.
fn area_of(patches: [Rect]) -> Int {
  var area = 0
  for x in 0..600 {
    for y in 0..400 {
      if patches.any(patch => patch.holds(rect(x, y, x + 1, y + 1))) { area += 1 }
    }
  }

  area
}

test "mesh, chain link and light cloth cast nothing that counts" {
  design = Design { styles: Styles { front: :chain_link }, cover: :light_cloth }
  expect lit_by(design, from_front) == [design.floor()]
}

test "a solid side casts a shadow, but the sun comes through its gate" {
  patches = lit_by(Design { styles: Styles { front: :solid } }, from_front)
  expect area_of(patches) == 600 * (400 - 150) + 100 * 150
}

test "a cover's shadow meets its fence's with no crack between them" {
  design = Design {
    styles: Styles { front: :solid },
    gate_side: :back,
    cover: :dense_cloth,
    cover_side: :front,
    cover_reach: 100,
  }

  expect lit_by(design, from_front) == [rect(0, 250, 600, 400)]
}

test "a thin line of sun between a wall's shadow and a cover's is found" {
  design = Design {
    walls: [Wall { side: :front, gap: 2, height: 180, length: 600 }],
    cover: :solid_roof,
    cover_side: :front,
    cover_reach: 400,
  }

  expect lit_by(design, from_front) == [rect(0, 148, 600, 180)]
}

test "a thing that's behind the dog doesn't shade it" {
  // The cloth shades the ground right up to the back fence. The sun that passes over its edge lands
  // on that fence, or on the doghouse, unless it meets the dog first.
  design = Design {
    styles: Styles { front: :solid, back: :solid },
    gate_side: :left,
    cover: :dense_cloth,
    cover_side: :front,
    cover_reach: 100,
    depth: 250,
    height: 150,
  }

  expect area_of(lit_by(design, from_front)) == 600 * 30
  housed = Design { ..design, depth: 400, house: :lodge, house_left: 100, house_front: 250 }
  expect lit_by(housed, from_front).has(rect(100, 220, 250, 250))
}

test "a gable's shadow ends where its ridge's does" {
  design = Design { house: :gabled, is_house_turned: true, house_left: 100, house_front: 100 }
  shadow = solids(design)[0].shadow(from_front)
  expect shadow.corners.map(spot => (spot.x, spot.y))
    == [(100.0, 100.0), (190.0, 100.0), (190.0, 290.0), (145.0, 320.0), (100.0, 290.0)]
}

test "a gable that isn't turned has its ridge from left to right" {
  // The back eaves are 70 cm high at y = 190, and hide more than the ridge does, at 100 cm and 145.
  design = Design { house: :gabled, house_left: 100, house_front: 100 }
  expect solids(design)[0].shadow(from_front) == Polygon.of(rect(100, 100, 220, 260))

  from_left = Sun { ..from_front, toward: Vector { x: -0.5, y: 0.0, z: 0.5 } }
  expect solids(design)[0].shadow(from_left).corners.map(spot => (spot.x, spot.y))
    == [(100.0, 100.0), (290.0, 100.0), (320.0, 145.0), (290.0, 190.0), (100.0, 190.0)]
}

test "a doghouse on legs throws its shadow further, and the sun shines under it" {
  // The box's back is at y = 180. On the ground, it shades the dog's back for 70 - 30 cm behind it.
  low = Design { house: :sled_box, house_left: 100, house_front: 100 }
  lifted = Design { ..low, leg_length: 20 }
  expect solids(lifted)[0].shadow(from_front) == Polygon.of(rect(100, 120, 210, 270))
  expect area_of(lit_by(low, from_front)) == 600 * 400 - 110 * (80 + 40)
  expect area_of(lit_by(lifted, from_front)) == 600 * 400 - 110 * (80 + 60)

  // A ray that falls 1 cm in 8 passes under its front, and lands 160 cm on, which is 80 behind it.
  evening = Sun { ..from_front, toward: Vector { x: 0.0, y: -0.8, z: 0.1 } }
  expect area_of(lit_by(low, evening)) == 600 * 400 - 110 * 300
  expect area_of(lit_by(lifted, evening)) == 600 * 400 - 110 * (300 - 80)
}

test "a shadow that's a hair short isn't rounded up" {
  // It's 69.995 cm deep at the dog's height, which is 150 cm below the top of the fence.
  sun = Sun { ..from_front, toward: Vector { x: 0.0, y: -0.5 * 69.995 / 150.0, z: 0.5 } }
  design = Design { styles: Styles { front: :solid }, gate_side: :back }
  expect area_of(lit_by(design, sun)) == 600 * (400 - 69)
}

// The first square centimeter, of those that are `spacing` apart, where the rays disagree.
fn first_mistake(design: Design, sun: Sun, spacing: Int) -> Text? {
  (patches, things) = (lit_by(design, sun), rays.things_in(design))
  height: Int = design.dog.height
  for column in 3..design.width by spacing {
    for row in 3..design.depth by spacing {
      (x, y) = (F64(column) + 0.5, F64(row) + 0.5)
      if patches.any(
        patch => patch.left <= column < patch.right and patch.front <= row < patch.back
      ) {
        // Sunlight may be rounded outward, by 1 cm sideways and by 10 cm to the front or back.
        around = [(-1.1, -10.1), (1.1, -10.1), (1.1, 10.1), (-1.1, 10.1)]
        if things.any(
          thing => around.all(
            ((dx, dy)) => [0, height].all(z => thing.hides(x + dx, y + dy, z, sun.toward, 1e-6))
          )
        ) {
          return "shade is missed at {column}, {row}"
        }
      } else if rays.is_lit(things, x, y, height, sun.toward)
          and not rays.is_between_legs(design, x, y) {
        return "sun is taken for shade at {column}, {row}"
      }
    }
  }

  none
}

type Minute = Int where 0 <= it <= 1440

test "a place is sunlit just where a ray of sun would reach some part of the dog" (
  design: Design,
  minute: Minute,
) {
  // Generated times lean toward 0, and the sun is usually up at noon.
  sun = Sun(design, (minute + 720) % 1440)
  if not sun.is_up() { return }
  expect first_mistake(design, sun, 23) is none
}

test "the rays agree through the day, in ordinary yards" {
  for seed in 0..120 {
    design = samples.design_from(seed)
    for minute in seed..1440 by 120 {
      sun = Sun(design, minute)
      if sun.is_up() {
        expect (seed, minute, first_mistake(design, sun, 19)) == (seed, minute, none)
      }
    }
  }
}

test "the rays agree for each doghouse, either way round, with the sun on every side" {
  for house in Doghouse.all {
    for is_house_turned in [false, true] {
      design = Design { width: 400, house, is_house_turned, house_left: 140, house_front: 140 }
      for facing in 0..360 by 30 {
        // The noon sun is 21° high on the first of these days, and 45° on the second.
        for day in [355, 80] {
          expect first_mistake(design, Sun(Design { facing, day }, 720), 7) is none
        }
      }
    }
  }
}

test "the rays agree for each doghouse on legs, under a sun that's low enough to shine beneath it" {
  set_time_limit(2m)
  for house in [Doghouse.sled_box, Doghouse.gabled, Doghouse.lodge] {
    for (leg_length, is_house_turned) in [(10, false), (20, true), (30, false), (30, true)] {
      design = Design { width: 400, house, is_house_turned, house_left: 140, leg_length }
      for facing in 0..360 by 30 {
        // The noon sun is 3°, 10° and 45° high at these places.
        for latitude in [87.0, 80.0, 45.0] {
          expect first_mistake(design, Sun(Design { facing, latitude, day: 80 }, 720), 7) is none
        }
      }
    }
  }
}
