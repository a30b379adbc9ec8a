import test_tabs { css, wait }
import ../helpers { open_with }

with test_tabs

test "following the suggestions closes the gaps, as each one says it will" {
  // The gaps are 5:59 to 9:37 and 16:44 to 18:01. A solid right side, to the east, ends the first.
  tab = open_with(Design { latitude: 0.0, day: 80, cover: :dense_cloth })
  wait(1s)
  expect tab.has_text(css(".suggestion"), "leaves 1 h 17 min")
  tab.click("Make the right side solid")
  expect tab.is_visible("1 h 17 min with no shade on March 21")

  // The old suggestion can't be followed twice.
  expect tab.count(css(".suggestion button")) == 0
  wait(1s)
  expect tab.has_text(css(".suggestion"), "closes every gap")
  tab.click("Make the left side solid")
  expect tab.is_visible("Shade to lie in all day on March 21")
    and tab.count(css(".suggestion")) == 0
}

test "nothing is suggested if nothing helps" {
  tab = open_with(Design { house: :lodge, house_left: 80, house_front: 0 })
  wait(1s)
  expect tab.has_text(css(".suggestion"), "None of the usual changes helps")
}
