import ./design { Dog }
import ./samples { boxed }

test "a better place is the nearest one, and a narrow run has none" {
  expect better_place(Design { ..boxed, house_left: 490, house_front: 320 })
    == Design { ..boxed, house_left: 360, house_front: 190 }
  expect better_place(Design { ..boxed, depth: 300 }) is none
}

test "a place that lies between two nudges is found" {
  // Its front has to be from 131 to 139 cm, to leave more than 130 cm on each side.
  narrow = Design { ..boxed, depth: 350, dog: Dog { leap: 130 } }
  expect better_place(narrow)?.house_front == 139
}

test "the doghouse is turned if it fits no other way" {
  turned = Design { ..boxed, depth: 350, is_house_turned: true }
  expect better_place(turned) == Design { ..turned, is_house_turned: false, house_front: 140 }
}

test "the nearest place that's no step is passed over if it would block the gate" {
  // Only x < 130 is out of range of the roof's edge, and the doorway is at y = 150 to 250.
  design = Design {
    ..boxed,
    house_front: 170,
    cover: :solid_roof,
    cover_reach: 250,
    gate_side: :left,
    gate_at: 150,
  }

  expect better_place(design) == Design { ..design, house_left: 10, house_front: 190 }
}

test "the nearest place is passed over if the dog couldn't get past it" {
  // The lodge takes 150 cm of the run's 200. Straight to the left, it would leave 20 and 30 cm, and
  // shut the dog in the 60 cm by the gate.
  design = Design {
    depth: 200,
    cover: :solid_roof,
    cover_reach: 300,
    gate_side: :left,
    house: :lodge,
    house_left: 400,
    house_front: 20,
    is_house_turned: true,
  }

  expect better_place(design).map(moved => (moved.house_left, moved.house_front)) == some((60, 10))
}

test "a doghouse that's a step only on its legs keeps them, and is moved out of range" {
  // It fits only between two nudges, so it goes to the nearer end of the zone that's out of range.
  design = Design { ..boxed, depth: 350, height: 240, leg_length: 20, dog: Dog { leap: 130 } }
  expect better_place(design) == Design { ..design, house_left: 359, house_front: 139 }
}
