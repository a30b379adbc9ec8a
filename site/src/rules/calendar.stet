// Days of the year. A leap day moves the sun too little to matter, so there's none.
import ./design { DayOfYear }

pub table Month | label: Str  | days: Int {
  january       | "January"   | 31
  february      | "February"  | 28
  march         | "March"     | 31
  april         | "April"     | 30
  may           | "May"       | 31
  june          | "June"      | 30
  july          | "July"      | 31
  august        | "August"    | 31
  september     | "September" | 30
  october       | "October"   | 31
  november      | "November"  | 30
  december      | "December"  | 31
}

pub fn Month.day(self, number: Int) -> DayOfYear {
  Month.all[..Int(self)].sum(month => month.days) + number
}

pub fn month_of(day: DayOfYear) -> Month {
  Month.all.last_where(month => month.day(1) <= day) else panic("January starts the year")
}

pub fn date(day: DayOfYear) -> Text {
  month = month_of(day)
  "{month.label} {day - month.day(1) + 1}"
}

expect [date(1), date(59), date(60), date(202), date(365)]
  == ["January 1", "February 28", "March 1", "July 21", "December 31"]

pub fn half_a_year_from(day: DayOfYear) -> DayOfYear {
  month = month_of(day)
  opposite = Month.all[(Int(month) + 6) % 12]
  opposite.day(min(day - month.day(1) + 1, opposite.days))
}

expect [202, 21, 243].map(day => date(half_a_year_from(day)))
  == ["January 21", "July 21", "February 28"]
