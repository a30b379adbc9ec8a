import ./samples { minneapolis }
import ./units

fn highest(clock: LocalClock, month: Month, number: Int) -> Text {
  units.time_of_day(clock.midday(month.day(number)))
}

test "the sun is highest when an almanac says" {
  expect highest(minneapolis, :july, 21) == "13:20"
  expect [highest(minneapolis, :march, 10), highest(minneapolis, :march, 11)] == ["12:23", "13:23"]
  expect [highest(minneapolis, :november, 3), highest(minneapolis, :november, 4)]
    == ["12:57", "11:57"]

  melbourne = LocalClock { is_on: true, longitude: 145.0, zone: 10 * 60, summer_time: :australian }
  expect [highest(melbourne, :january, 21), highest(melbourne, :july, 21)] == ["13:31", "12:26"]
  expect highest(LocalClock { ..melbourne, is_on: false }, :january, 21) == "12:00"
}

test "a zone across the date line is no mistake, but a longitude with the wrong sign is" {
  kiritimati = LocalClock { is_on: true, longitude: -157.4, zone: 14 * 60 }
  expect highest(kiritimati, :july, 21) == "12:36" and not kiritimati.has_odd_midday(202)

  slip = LocalClock { ..minneapolis, longitude: 105.0, zone: -7 * 60 }
  expect highest(slip, :july, 21) == "23:06" and slip.has_odd_midday(202)
}

test "10:00 and 16:00 themselves aren't doubted" {
  for (longitude, time, is_odd) in [
    (31.75, "9:59", true), (31.5, "10:00", false), (-58.5, "16:00", false), (-58.75, "16:01", true),
  ] {
    clock = LocalClock { is_on: true, longitude }
    expect (highest(clock, :july, 21), clock.has_odd_midday(202)) == (time, is_odd)
  }
}

test "each summer time is an hour ahead on just its own dates" {
  standard = LocalClock { is_on: true }
  cases: List<(SummerTime, List<Text>)> = [
    (:no_summer_time, []),
    (:north_american, ["60 from March 11", "0 from November 4"]),
    (:european, ["60 from March 28", "0 from October 28"]),
    (:australian, ["60 from January 1", "0 from April 4", "60 from October 4"]),
    (:new_zealand, ["60 from January 1", "0 from April 4", "60 from September 27"]),
  ]
  for (summer_time, expected) in cases {
    var changes = List<Text>(), before = 0
    for day in 1..=365 {
      ahead = LocalClock { ..standard, summer_time }.midday(day) - standard.midday(day)
      if ahead != before { changes.push("{ahead} from {calendar.date(day)}") }
      before = ahead
    }

    expect changes == expected
  }
}

test "the equation of time is within a minute of Spencer's series, all year" {
  for day in 1..=365 {
    angle = (F64(day - 1) * 360.0 / 365.0).to_radians()
    series = 0.000075
      + 0.001868 * angle.cos()
      - 0.032077 * angle.sin()
      - 0.014615 * (2.0 * angle).cos()
      - 0.040849 * (2.0 * angle).sin()
    expect equation_of_time(day).is_near(229.18 * series, 1.0)
  }
}

test "a longitude or a zone that's out of range isn't read" {
  for text in [`{"longitude":180.1}`, `{"zone":-735}`, `{"zone":855}`, `{"zone":10}`] {
    expect json.try_decode<LocalClock>(text) is none
  }

  expect json.try_decode<LocalClock>(
    `{"is_on":true,"longitude":-180,"zone":345,"summer_time":"european"}`
  ) == LocalClock { is_on: true, longitude: -180.0, zone: 5 * 60 + 45, summer_time: :european }
}
