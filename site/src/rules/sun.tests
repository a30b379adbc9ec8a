const june_21 = 172
const december_21 = 355

test "at a solstice, the noon sun is 23.4° from where it is at an equinox" {
  summer = Sun(Design { latitude: 45.0, day: june_21 }, noon)
  expect summer.altitude.is_near(68.44, 0.1) and summer.bearing.is_near(180.0, 0.01)
  expect Sun(Design { latitude: 45.0, day: december_21 }, noon).altitude.is_near(21.56, 0.1)
}

test "in the south, the noon sun is to the north" {
  sun = Sun(Design { latitude: -43.0, day: december_21 }, noon + 1)
  expect sun.altitude.is_near(70.44, 0.1) and sun.bearing > 359.0
}

test "at 45° north in June, the sun's middle rises at 4:17, at a bearing of 56°" {
  design = Design { latitude: 45.0, day: june_21 }
  expect not Sun(design, 4 * 60 + 16).is_up() and Sun(design, 4 * 60 + 18).is_up()
  expect Sun(design, 4 * 60 + 17).bearing.is_near(55.8, 0.3)
}

test "Tromsø has a midnight sun and a polar night" {
  expect Sun(Design { latitude: 69.6, day: june_21 }, 0).is_up()
  expect not Sun(Design { latitude: 69.6, day: december_21 }, noon).is_up()
}

test "a run that faces east has the morning sun in front, and the noon sun on its left" {
  design = Design { latitude: 45.0, day: 80, facing: 90 }
  expect Sun(design, 6 * 60).toward.y.is_near(-1.0, 0.01)
  expect Sun(design, noon).toward.x.is_near(-0.707, 0.01)
}
