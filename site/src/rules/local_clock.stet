// A person's own clock, and how far it is from sun time.
import json { Json }
import ./calendar { Month }
import ./design { DayOfYear }
import ./sun { minutes_in_day, noon }

pub const quarter_hour = 15
pub const first_zone = -12 * 60
pub const last_zone = 14 * 60

pub type Longitude = F64 where -180.0 <= it <= 180.0, "Give a longitude from -180 to 180."

// This is in minutes ahead of UTC, without summer time.
pub type Zone = Int where first_zone <= it <= last_zone and it % quarter_hour == 0

pub table SummerTime | label: Str {
  no_summer_time     | "None"
  north_american     | "North American"
  european           | "European"
  australian         | "Australian"
  new_zealand        | "New Zealand's"
}

// The settings are kept while it's off.
pub data LocalClock {
  is_on: Bool = false,
  longitude: Longitude = 0.0,
  zone: Zone = 0,
  summer_time: SummerTime = :no_summer_time,
}

pub SummerTime is Json
pub LocalClock is Json

// The first and the last day on which it's an hour ahead. The real ones vary by year.
pub table dates_of(summer_time: SummerTime) -> (DayOfYear, DayOfYear)? {
  :no_summer_time => none
  :north_american => (Month.march.day(11), Month.november.day(3))
  :european       => (Month.march.day(28), Month.october.day(27))
  :australian     => (Month.october.day(4), Month.april.day(3))
  :new_zealand    => (Month.september.day(27), Month.april.day(3))
}

fn SummerTime.is_kept_on(self, day: DayOfYear) -> Bool {
  (first, last) = dates_of(self) else return false
  if first <= last { first <= day <= last } else { day >= first or day <= last }
}

// How many minutes the clock is ahead of sun time on a date. It has no use for whole days, so one
// that's a minute behind is 1,439 ahead.
pub fn LocalClock.lead(self, day: DayOfYear) -> Int {
  claim 0 <= result < minutes_in_day
  claim @is_on or result == 0

  if not @is_on { return 0 }
  summer = if @summer_time.is_kept_on(day) { 60 } else { 0 }

  // The earth takes 4 minutes to turn by a degree.
  sun_ahead_of_utc = 4.0 * @longitude + equation_of_time(day)
  (F64(@zone + summer) - sun_ahead_of_utc).round().to_int_clamped().floor_mod(minutes_in_day)
}

// The minute at which the sun is highest.
pub fn LocalClock.midday(self, day: DayOfYear) -> Int { (noon + @lead(day)) % minutes_in_day }

// Whether the clock is in use with the longitude that it starts with. The page can't tell that from
// someone who lives on the Greenwich meridian.
pub fn LocalClock.is_longitude_unset(self) -> Bool { @is_on and @longitude == 0.0 }

// Whether the sun is highest at an hour that suggests a mistake in the settings.
pub fn LocalClock.has_odd_midday(self, day: DayOfYear) -> Bool {
  not (10 * 60 <= @midday(day) <= 16 * 60)
}

// How many minutes a sundial is ahead of a steady clock. This is the Astronomical Almanac's short
// formula, for 2026, which is midway between leap years.
fn equation_of_time(day: DayOfYear) -> F64 {
  anomaly = (357.774 + 0.9856003 * F64(day - 1)).to_radians()
  for_orbit = 1.915 * anomaly.sin() + 0.020 * (2.0 * anomaly).sin()
  round_ecliptic = (281.153 + 0.9856474 * F64(day - 1) + for_orbit).to_radians()
  for_tilt = 2.466 * (2.0 * round_ecliptic).sin() - 0.053 * (4.0 * round_ecliptic).sin()
  4.0 * (for_tilt - for_orbit)
}
