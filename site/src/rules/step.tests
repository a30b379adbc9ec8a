import ./samples { boxed }

test "a roof is a step up to the very end of the dog's leap" {
  expect find(Design { ..boxed, house_front: 199 }) is none
  expect find(Design { ..boxed, house_front: 200 })
    == Step { from: Point { x: 305, y: 280 }, to: Point { x: 305, y: 400 }, side: :back, rise: 110 }
}

test "a roof is a step up to the very top of the dog's jump" {
  expect find(Design { ..boxed, house_left: 0, height: 220 })?.side == :left
  expect find(Design { ..boxed, house_left: 0, height: 221 }) is none
  expect find(Design { ..boxed, house_left: 0, height: 240, house: :gabled })?.rise == 140
}

test "legs raise the roof, and can make it a step" {
  // On the ground, the box's roof is 170 cm below the top of this fence.
  tall = Design { ..boxed, house_left: 0, height: 240 }
  rises = [0, 10, 20, 30].map(leg_length => find(Design { ..tall, leg_length })?.rise)
  expect rises == [none, none, some(150), some(140)]
  expect find(Design { ..tall, house: :no_house, height: 150, leg_length: 30 }) is none

  // The tallest roof on the longest legs is level with the lowest fence.
  expect find(Design { ..tall, house: :lodge, height: 150, leg_length: 30 })?.rise == 0
}

test "there's room to spare once legs bring the roof within the dog's jump" {
  expect room_to_spare(Design { ..boxed, height: 240, leg_length: 10 }) is none
  expect room_to_spare(Design { ..boxed, height: 240, leg_length: 20 }) == 40
}

test "cloth doesn't stop a dog, and a solid roof does until its edge is in reach" {
  covered = Design { ..boxed, house_left: 0, cover: :dense_cloth, cover_reach: 250 }
  expect find(covered) is not none
  expect find(Design { ..covered, cover: :solid_roof }) is none
  expect find(Design { ..covered, cover: :solid_roof, cover_reach: 200 })?.distance() == 90
  expect find(Design { ..boxed, cover: :solid_roof, cover_reach: 600 }) is none
}

test "room to spare is measured to the nearest way out, which may be a solid roof's edge" {
  expect room_to_spare(Design { ..boxed, house_front: 199 }) == 1
  roofed = Design { ..boxed, cover: :solid_roof }
  expect room_to_spare(Design { ..roofed, cover_reach: 100 }) == 150 - 120
  expect room_to_spare(Design { ..roofed, cover_reach: 550, house_front: 0 }) == 190 - 120
}

test "there's no room to spare for a step, a low roof, a run that's all roofed or no doghouse" {
  expect room_to_spare(Design { ..boxed, house_front: 200 }) is none
  expect room_to_spare(Design { ..boxed, height: 220 }) == 40
  expect room_to_spare(Design { ..boxed, height: 221 }) is none
  expect room_to_spare(Design { ..boxed, cover: :solid_roof, cover_reach: 600 }) is none
  expect room_to_spare(Design { height: 150 }) is none
}
