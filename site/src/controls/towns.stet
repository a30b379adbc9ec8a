// Places that a person can pick, to save looking up their own numbers.
import ../rules/design { Latitude }
import ../rules/local_clock { LocalClock, Longitude, SummerTime }

pub table Town | label: Str    | latitude: Latitude {
  tromso       | "Tromsø"      | 69.6
  fairbanks    | "Fairbanks"   | 64.8
  edinburgh    | "Edinburgh"   | 56.0
  calgary      | "Calgary"     | 51.0
  munich       | "Munich"      | 48.1
  minneapolis  | "Minneapolis" | 45.0
  denver       | "Denver"      | 39.7
  austin       | "Austin"      | 30.3
  melbourne    | "Melbourne"   | -37.8
  queenstown   | "Queenstown"  | -45.0
}

// The zone is in hours ahead of UTC.
table settings_for(town: Town) -> (Longitude, Int, SummerTime) {
  :tromso      => (19.0, 1, :european)
  :fairbanks   => (-147.7, -9, :north_american)
  :edinburgh   => (-3.2, 0, :european)
  :calgary     => (-114.1, -7, :north_american)
  :munich      => (11.6, 1, :european)
  :minneapolis => (-93.3, -6, :north_american)
  :denver      => (-105.0, -7, :north_american)
  :austin      => (-97.7, -6, :north_american)
  :melbourne   => (145.0, 10, :australian)
  :queenstown  => (168.7, 12, :new_zealand)
}

pub fn Town.clock(self) -> LocalClock {
  (longitude, hours, summer_time) = settings_for(self)
  LocalClock { is_on: true, longitude, zone: hours * 60, summer_time }
}
