// The box is 110 by 80 cm and 70 cm high. The fence is 180 cm, and the dog jumps 150 and leaps 120.
const boxed = Design { house: :sled_box, house_left: 250, house_front: 160 }

test "a roof is a step up to the very end of the dog's leap" {
  expect find(Design { ..boxed, house_front: 199 }) is none
  expect find(Design { ..boxed, house_front: 200 })
    == Step { from: Point { x: 305, y: 280 }, to: Point { x: 305, y: 400 }, side: :back, rise: 110 }
}

test "a roof is a step up to the very top of the dog's jump" {
  expect find(Design { ..boxed, house_left: 0, height: 220 })?.side == :left
  expect find(Design { ..boxed, house_left: 0, height: 221 }) is none
  expect find(Design { ..boxed, house_left: 0, height: 240, house: :gabled })?.rise == 140
}

test "cloth doesn't stop a dog, and a solid roof does until its edge is in reach" {
  covered = Design { ..boxed, house_left: 0, cover: :dense_cloth, cover_reach: 250 }
  expect find(covered) is not none
  expect find(Design { ..covered, cover: :solid_roof }) is none
  expect find(Design { ..covered, cover: :solid_roof, cover_reach: 200 })?.distance() == 90
  expect find(Design { ..boxed, cover: :solid_roof, cover_reach: 600 }) is none
}
