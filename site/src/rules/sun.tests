const june_21 = 172
const december_21 = 355

test "at a solstice, the noon sun is 23.4° from where it is at an equinox" {
  summer = Sun(Design { latitude: 45.0, day: june_21 }, noon)
  expect summer.altitude.is_near(68.44, 0.1) and summer.bearing.is_near(180.0, 0.01)
  expect Sun(Design { latitude: 45.0, day: december_21 }, noon).altitude.is_near(21.56, 0.1)
}

test "in the south, the noon sun is to the north" {
  sun = Sun(Design { latitude: -43.0, day: december_21 }, noon + 1)
  expect sun.altitude.is_near(70.44, 0.1) and sun.bearing > 359.0
}

test "at 45° north in June, the sun's middle rises at 4:17, at a bearing of 56°" {
  design = Design { latitude: 45.0, day: june_21 }
  expect not Sun(design, 4 * 60 + 16).is_up() and Sun(design, 4 * 60 + 18).is_up()
  expect Sun(design, 4 * 60 + 17).bearing.is_near(55.8, 0.3)
}

test "Tromsø has a midnight sun and a polar night" {
  expect Sun(Design { latitude: 69.6, day: june_21 }, 0).is_up()
  expect not Sun(Design { latitude: 69.6, day: december_21 }, noon).is_up()
}

test "a run that faces east has the morning sun in front, and the noon sun on its left" {
  design = Design { latitude: 45.0, day: 80, facing: 90 }
  expect Sun(design, 6 * 60).toward.y.is_near(-1.0, 0.01)
  expect Sun(design, noon).toward.x.is_near(-0.707, 0.01)
}

// An almanac's way to the declination, in radians, from how far round its orbit the earth is.
fn almanac_declination(day: Int) -> F64 {
  anomaly = (357.0 + 0.9856 * F64(day - 1)).to_radians()
  longitude = (279.9 + 0.9856 * F64(day - 1) + 1.915 * anomaly.sin()).to_radians()
  (23.44.to_radians().sin() * longitude.sin()).asin()
}

test "the sun is where an almanac puts it, at any latitude, date and time" {
  for degrees in -90..=90 by 15 {
    for day in 1..=365 by 7 {
      for minute in 0..=1440 by 50 {
        sun = Sun(Design { latitude: F64(degrees), day }, minute)
        (latitude, tilt) = (F64(degrees).to_radians(), almanac_declination(day))
        (altitude, bearing) = (sun.altitude.to_radians(), sun.bearing.to_radians())

        // This goes backward, from the sky to the sun's declination and its hour.
        hour = (F64(minute) / 4.0 - 180.0).to_radians()
        poleward = latitude.sin() * altitude.sin() + latitude.cos() * altitude.cos() * bearing.cos()
        noonward = latitude.cos() * altitude.sin() - latitude.sin() * altitude.cos() * bearing.cos()
        westward = -altitude.cos() * bearing.sin()
        expect poleward.asin().to_degrees().is_near(tilt.to_degrees(), 0.2)
        expect (westward.atan2(noonward) - hour).cos().is_near(1.0, 1e-9)
      }
    }
  }
}

test "the shadows' sun is the one in the sky, whichever way the run faces" {
  for facing in 0..360 {
    sun = Sun(Design { facing }, facing * 7 % 1440)

    // Someone in the run who looks out of its front has the run's left side on their right.
    (clockwise, altitude) = ((sun.bearing - F64(facing)).to_radians(), sun.altitude.to_radians())
    expect sun.toward.y.is_near(-altitude.cos() * clockwise.cos(), 1e-9)
    expect sun.toward.x.is_near(-altitude.cos() * clockwise.sin(), 1e-9)
    expect sun.toward.z.is_near(altitude.sin(), 1e-9)
    expect sun.is_up() == (sun.toward.z > 0.0)
  }
}
