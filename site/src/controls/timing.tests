import test_tabs { BrowserTab, css, open_tab }
import ../helpers { download, example_with_clock, open_with, saved_design }
import ../rules/design { Design }
import ../rules/samples { minneapolis, out }

with test_tabs

fn open_clock(design: Design) -> BrowserTab {
  tab = open_with(design)
  tab.click("Clock")
  tab
}

test "each of the clock's controls sets what it says, and is undone" {
  tab = open_clock(Design {})
  tab.click("Use my clock")
  tab.type("Longitude", "85.3")
  tab.press("enter")
  tab.type("Zone in winter", "UTC+5:45")
  tab.type("Summer time", "European")
  clock = LocalClock { is_on: true, longitude: 85.3, zone: 345, summer_time: :european }
  expect saved_design(tab) == Design { clock }
  expect tab.has_text(css(".controls"), "an hour ahead from March 28 to October 27.")
  tab.click("Undo")
  expect tab.value("Summer time") == "no_summer_time" and tab.value("Zone in winter") == "345"
}

test "the zones go from UTC-12 to UTC+14, in quarter hours" {
  zones = open_clock(Design { clock: minneapolis })
    .texts(css("option"))
    .filter(option => option.starts_with("UTC"))
  expect zones.size == 26 * 4 + 1
  expect [zones[0], zones[1], zones[104]] == ["UTC-12", "UTC-11:45", "UTC+14"]
}

test "a town fills in the whole clock and no latitude, and Or level with does the opposite" {
  tab = open_clock(Design { latitude: 20.0 })
  tab.click("Use my clock")
  tab.type("Or fill in from", "Minneapolis")
  expect saved_design(tab) == Design { latitude: 20.0, clock: minneapolis }
  tab.click("Yard")
  tab.type("Or level with", "Munich")
  expect saved_design(tab) == Design { latitude: 48.1, clock: minneapolis }
}

test "each list names a town for just as long as its own settings are that town's" {
  tab = open_clock(plan.example)
  tab.click("Use my clock")
  tab.type("Or fill in from", "Queenstown")
  expect ["Or fill in from", "Longitude", "Zone in winter", "Summer time"].map(
    field => tab.value(field)
  ) == ["queenstown", "168.7", "720", "new_zealand"]
  expect tab.has_text(css(".midday"), "the sun is highest at 12:52.")
  tab.type("Summer time", "None")
  expect tab.value("Or fill in from") == ""

  tab.click("Yard")
  expect tab.value("Or level with") == "minneapolis"
  tab.type("Latitude", "45.1")
  tab.press("enter")
  expect tab.value("Or level with") == ""
}

test "by each town's clock, the midsummer sun is highest when an almanac says" {
  highest = Town.all.map(
    town => units.time_of_day(town.clock().midday(if town.latitude > 0.0 { 172 } else { 355 }))
  )
  expect highest
    == ["12:46", "13:53", "13:15", "13:38", "13:15", "13:15", "13:02", "13:33", "13:18", "13:43"]
}

test "a longitude that's out of range is refused, with the range" {
  for entry in ["200", "-180.1"] {
    tab = open_clock(Design { clock: minneapolis })
    tab.type("Longitude", entry)
    tab.press("enter")
    expect tab.has_text(css("body"), "Give a longitude from -180 to 180.")
    expect saved_design(tab).clock == minneapolis and tab.value("Longitude") == "-93.3"
    tab.close()
  }
}

test "Minneapolis's clock moves the example's gap, and turning it off moves it back" {
  tab = open_tab("/")
  tab.click("Clock")
  tab.click("Use my clock")
  tab.type("Or fill in from", "Minneapolis")
  expect tab.texts(css(".verdict h2")) == ["3 h 11 min with no shade on July 21"]
  expect tab.texts(css(".gaps li")) == ["15:28–18:39"]
  tab.click("Use my clock")
  expect tab.texts(css(".gaps li")) == ["14:08–17:19"]
  tab.click("Use my clock")
  expect saved_design(tab).clock == minneapolis
}

fn set_period(tab: BrowserTab, number: Int, from: Str, to: Str) {
  tab.type(css("[aria-label='Period {number}'] label:first-child select"), from)
  tab.type(css("[aria-label='Period {number}'] label + label select"), to)
}

test "up to three periods are added, and the right one is changed, removed and brought back" {
  tab = open_clock(Design { clock: minneapolis })
  for _ in 0..3 { tab.click("Add a period") }
  expect tab.is_disabled("Add a period")
  set_period(tab, 1, "0:00", "6:15")
  set_period(tab, 3, "23:45", "24:00")
  all_three = [out(0.0, 6.25), out(9.0, 17.0), out(23.75, 0.0)]
  expect saved_design(tab).periods == all_three
  expect download(tab).has("The dog is out 0:00–6:15, 9:00–17:00, 23:45–24:00 clock time.")
  tab.click("Remove period 2")
  expect saved_design(tab).periods == [all_three[0], all_three[2]]
  expect tab.value(css("[aria-label='Period 2'] label:first-child select")) == "1425"
  tab.click("Undo")
  expect saved_design(tab).periods == all_three and tab.count(css(".period")) == 3
}

test "with the clock off the whole day is judged, and its settings and the periods are kept" {
  design = Design { ..example_with_clock, periods: [out(16.0, 18.0)] }
  tab = open_clock(design)
  tab.click("Use my clock")
  tab.reload()
  expect tab.texts(css(".verdict h2, .gaps li"))
    == ["3 h 11 min with no shade on July 21", "14:08–17:19"]
  tab.click("Clock")
  tab.click("Use my clock")
  expect saved_design(tab) == design
  expect tab.is_visible("2 h with no shade while the dog is out on July 21")
}

test "on a phone, the clock's controls stay clear of the model and the timeline's key" {
  set_time_limit(2m)
  periods = [out(22.0, 6.0), out(8.0, 12.0), out(16.0, 18.0)]
  tab = open_clock(Design { clock: minneapolis, periods })
  tab.resize(360, 740)
  tab.focus("Remove period 3")

  // Each period has three controls, and the clock has five.
  for _ in 1..3 * 3 + 5 {
    tab.press("shift+tab")
    expect not tab.bounding_box(css(".viewer")).overlaps(tab.bounding_box(css(":focus")))
  }

  expect tab.is_focused("Use my clock")
}
