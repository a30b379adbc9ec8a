import test_tabs { css, wait }
import ../helpers { open_with }
import ../rules/samples { minneapolis }

with test_tabs

test "a bare run in the Arctic has no shade for as long as the sun is up" {
  tab = open_with(Design { latitude: 70.0 })
  wait(1s)

  // On March 21 the sun is still 0.07° south of the equator, so it rises just after 6:00.
  totals = tab.texts(css(".month .total"))
  expect [totals[2], totals[5], totals[11]] == ["12 h", "24 h", "No sun"]
  expect tab.attribute(css(".month:nth-of-type(3) .exposed"), "title") == "6:00–18:00"
  expect (tab.attribute(css(".month:nth-of-type(3) .exposed"), "style") else "").contains(
    "width: 50%"
  )

  tab.click("June 21: 24 h")
  expect tab.is_visible("24 h with no shade on June 21")
}

test "no total is shown for a design that has since changed" {
  tab = open_with(Design { latitude: 0.0, cover: :dense_cloth })
  wait(1s)
  expect tab.is_visible("March 21: 4 h 55 min")
  tab.click("Fence")
  tab.type("Left panels", "Solid board")
  expect tab.is_visible("March 21: …")

  // This comes while the last change is being worked out.
  wait(255ms)
  tab.type("Right panels", "Solid board")
  wait(1s)
  expect tab.is_visible("March 21: No gaps")
}

test "each month is shifted by its own date's difference from sun time" {
  // On the equator the gap is 5:59 to 18:01 in sun time. The clock is 27 minutes ahead of that in
  // February, 80 in July and 1 behind in November.
  tab = open_with(Design { latitude: 0.0, clock: minneapolis })
  wait(1s)
  expect [2, 7, 11].map(
    row => tab.attribute(css(".month:nth-of-type({row}) .exposed"), "title") else ""
  ) == ["6:26–18:28", "7:19–19:21", "5:58–18:00"]
}
