// Where the sun is. Times are in minutes, by the design's clock if that's on. Otherwise they're sun
// time, in which the sun is highest at 12:00.
import math { tau }
import ./design { Design }

pub const noon = 720
pub const minutes_in_day = 1440

// A direction or a place in the air. x and y are as on the ground, and z is up.
pub data Vector { x: F64, y: F64, z: F64 }

// `toward` has length 1. The angles are in degrees, above the horizon and clockwise from north.
pub data Sun { toward: Vector, altitude: F64, bearing: F64 }

pub fn Sun.is_up(self) -> Bool { @altitude > 0.0 }

// What the clock shifts off one end of the date comes in at the other.
pub fn Sun.new(design: Design, minute: Int) -> Sun {
  Sun.at_sun_time(design, minute - design.clock.lead(design.day))
}

pub fn Sun.at_sun_time(design: Design, minute: Int) -> Sun {
  latitude = design.latitude.to_radians()
  tilt = declination(design.day)
  hour_angle = F64(minute.floor_mod(minutes_in_day) - noon) / F64(minutes_in_day) * tau
  east = -tilt.cos() * hour_angle.sin()
  north = latitude.cos() * tilt.sin() - latitude.sin() * tilt.cos() * hour_angle.cos()
  up = latitude.sin() * tilt.sin() + latitude.cos() * tilt.cos() * hour_angle.cos()
  Sun {
    toward: from_compass(design.facing, east, north, up),
    altitude: up.clamp(-1.0, 1.0).asin().to_degrees(),
    bearing: east.atan2(north).to_degrees().floor_mod(360.0),
  }
}

// A run that faces south has east on its right and north at its back. Any other is turned from
// that.
pub fn from_compass(facing: Int, east: F64, north: F64, up: F64) -> Vector {
  turn = F64(facing - 180).to_radians()
  Vector {
    x: east * turn.cos() - north * turn.sin(),
    y: east * turn.sin() + north * turn.cos(),
    z: up,
  }
}

// How far north of the equator the sun is, in radians. This is Spencer's series, of 1971.
fn declination(day: Int) -> F64 {
  angle = F64(day - 1) / 365.0 * tau
  0.006918
    - 0.399912 * angle.cos()
    + 0.070257 * angle.sin()
    - 0.006758 * (2.0 * angle).cos()
    + 0.000907 * (2.0 * angle).sin()
    - 0.002697 * (3.0 * angle).cos()
    + 0.00148 * (3.0 * angle).sin()
}
