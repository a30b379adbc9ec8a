import test_tabs { css, wait }
import ../helpers { example_with_clock, open_with }
import ../rules/samples { minneapolis, out }

with test_tabs

test "a bare run in the Arctic has no shade for as long as the sun is up" {
  tab = open_with(Design { latitude: 70.0 })
  wait(1s)

  // On March 21 the sun is still 0.07° south of the equator, so it rises just after 6:00.
  totals = tab.texts(css(".month .total"))
  expect [totals[2], totals[5], totals[11]] == ["12 h", "24 h", "No sun"]
  expect tab.attribute(css(".month:nth-of-type(3) .exposed"), "title") == "6:00–18:00"
  expect (tab.attribute(css(".month:nth-of-type(3) .exposed"), "style") else "").contains(
    "width: 50%"
  )

  tab.click("June 21: 24 h")
  expect tab.is_visible("24 h with no shade on June 21")
}

test "no total is shown for a design that has since changed" {
  tab = open_with(Design { latitude: 0.0, cover: :dense_cloth })
  wait(1s)
  expect tab.is_visible("March 21: 4 h 55 min")
  tab.click("Fence")
  tab.type("Left panels", "Solid board")
  expect tab.is_visible("March 21: …")

  // This comes while the last change is being worked out.
  wait(255ms)
  tab.type("Right panels", "Solid board")
  wait(1s)
  expect tab.is_visible("March 21: No gaps")
}

test "each month is shifted by its own date's difference from sun time" {
  // On the equator the gap is 5:59 to 18:01 in sun time. The clock is 27 minutes ahead of that in
  // February, 80 in July and 1 behind in November.
  tab = open_with(Design { latitude: 0.0, clock: minneapolis })
  wait(1s)
  expect [2, 7, 11].map(
    row => tab.attribute(css(".month:nth-of-type({row}) .exposed"), "title") else ""
  ) == ["6:26–18:28", "7:19–19:21", "5:58–18:00"]
}

test "each month marks the hours out, and gives both totals" {
  tab = open_with(Design { ..example_with_clock, periods: [out(8.0, 12.0), out(16.0, 18.0)] })

  wait(1s)
  expect tab.texts(css(".month[aria-label^=March] .totals > span")) == ["1 h 8 min", "1 h 46 min"]
  expect tab.is_visible("July 21: 2 h while the dog is out, 3 h 11 min in the whole day")
  expect tab.count(css(".month[aria-label^=July] .out")) == 2
  expect ["shaded", "exposed"].map(
    light => tab.attribute(css(".month[aria-label^=July] .out.{light}"), "title") else ""
  ) == ["8:00–12:00", "16:00–18:00"]

  tab.click("Clock")
  tab.click("Remove period 2")
  expect tab.is_visible("July 21: … while the dog is out, … in the whole day")
  wait(1s)
  expect tab.is_visible("July 21: No gaps while the dog is out, 3 h 11 min in the whole day")
  tab.click("Use my clock")
  wait(1s)
  expect tab.is_visible("July 21: 3 h 11 min") and tab.count(css(".out")) == 0
}

test "a month in which the dog is out only in the dark says so" {
  tab = open_with(Design { ..example_with_clock, periods: [out(18.0, 7.0)] })
  wait(1s)
  expect tab.is_visible("December 21: No sun while the dog is out, No gaps in the whole day")
  expect tab.is_visible("July 21: 39 min while the dog is out, 3 h 11 min in the whole day")
}
