import time

test "every day has the date that it has in 2027" {
  new_year = time.Date.parse("2027-01-01") else panic("that's a date")
  for day in 1..=365 {
    known = new_year.plus_days(day - 1) else panic("that's in the year")
    expect date(day) == "{Month.all[known.month - 1].label} {known.day}"
  }
}
