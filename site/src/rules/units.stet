// How lengths, times and directions are written.

pub fn meters(centimeters: Int) -> Text { "{F64(centimeters) / 100.0} m" }

expect meters(150) == "1.5 m"
expect meters(200) == "2 m"
expect meters(35) == "0.35 m"

pub fn by(first: Int, second: Int) -> Text { "{F64(first) / 100.0} × {meters(second)}" }

expect by(110, 70) == "1.1 × 0.7 m"

pub fn time_of_day(minute: Int) -> Text { "{minute / 60}:{(minute % 60).zero_pad(2)}" }

expect time_of_day(545) == "9:05"
expect time_of_day(1440) == "24:00"

pub fn zone(minutes_ahead: Int) -> Text {
  sign = if minutes_ahead < 0 { "-" } else { "+" }
  minutes = minutes_ahead.abs()
  if minutes % 60 == 0 { "UTC{sign}{minutes / 60}" } else { "UTC{sign}{time_of_day(minutes)}" }
}

expect [zone(-360), zone(-15), zone(0), zone(345)] == ["UTC-6", "UTC-0:15", "UTC+0", "UTC+5:45"]

pub fn duration(minutes: Int) -> Text {
  claim if minutes >= 0 { result.size > 0 and result[0].is_digit() }

  match (minutes / 60, minutes % 60) {
    (0, rest) => "{rest} min"
    (hours, 0) => "{hours} h"
    (hours, rest) => "{hours} h {rest} min"
  }
}

expect [duration(0), duration(120), duration(125)] == ["0 min", "2 h", "2 h 5 min"]

const compass_points: List<Text> = [
  "north", "northeast", "east", "southeast", "south", "southwest", "west", "northwest",
]

pub fn direction(bearing: F64) -> Text {
  compass_points[(bearing / 45.0).round().to_int_clamped().floor_mod(8)]
}

expect [direction(22.0), direction(23.0), direction(350.0)] == ["north", "northeast", "north"]
