test "a roof isn't moved off a doghouse that it keeps from being a step" {
  design = Design {
    cover: :solid_roof,
    cover_reach: 250,
    house: :sled_box,
    house_left: 0,
    house_front: 160,
  }

  expect worth_trying(design).map(remedy => remedy.label) == [
    "Lengthen the roof to 3.5 m",
    "Lengthen the roof to 4.5 m",
    "Make the front side solid",
    "Make the right side solid",
    "Make the back side solid",
    "Make the left side solid",
  ]
}
