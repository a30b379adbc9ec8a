import test_tabs { css, open_tab, wait }
import ../helpers { example_with_clock, link_with, open_with }
import ../rules/samples { minneapolis, on_equator, out }

with test_tabs

test "following the suggestions closes the gaps, as each one says it will" {
  // The gaps are 5:59 to 9:37 and 16:44 to 18:01. A solid right side, to the east, ends the first.
  tab = open_with(Design { ..on_equator, cover: :dense_cloth })
  wait(1s)
  expect tab.has_text(css(".suggestion"), "leaves 1 h 17 min")
  tab.click("Make the right side solid")
  expect tab.is_visible("1 h 17 min with no shade on March 21")

  // The old suggestion can't be followed twice.
  expect tab.count(css(".suggestion button")) == 0
  wait(1s)
  expect tab.has_text(css(".suggestion"), "closes every gap")
  tab.click("Make the left side solid")
  expect tab.is_visible("Shade to lie in all day on March 21")
    and tab.count(css(".suggestion")) == 0
}

test "a run under open sky is offered cloth, and then a solid side" {
  tab = open_tab(link_with(`{"cover":"open"}`))
  wait(1s)
  expect tab.texts(css(".verdict h2, .suggestion")) == [
    "14 h 58 min with no shade on July 21",
    "Put 2 m of 90% cloth at the back leaves 3 h 46 min",
  ]
  tab.click("Put 2 m of 90% cloth at the back")
  wait(1s)
  expect tab.texts(css(".gaps li, .suggestion"))
    == ["4:31–6:24", "17:36–19:29", "Make the back side solid closes every gap"]
}

test "nothing is suggested if nothing helps" {
  tab = open_with(Design { house: :lodge, house_left: 80, house_front: 0 })
  wait(1s)
  expect tab.has_text(css(".suggestion"), "None of the usual changes helps")
}

const under_cloth = Design { cover: :dense_cloth, clock: minneapolis }

fn suggestion_for(design: Design) -> List<Text> {
  tab = open_with(design)
  wait(1s)
  said = tab.texts(css(".suggestion"))
  tab.close()
  said
}

test "with a clock and no periods, the change that leaves least of the whole day is suggested" {
  expect suggestion_for(under_cloth) == ["Make the right side solid leaves 1 h 53 min"]
}

test "of two changes that leave nothing while the dog is out, the whole day decides" {
  // A solid left side leaves none then too, but 5 h 2 min in the whole day.
  tab = open_with(Design { ..under_cloth, periods: [out(16.0, 20.0)] })
  wait(1s)
  expect tab.is_visible("1 h 4 min with no shade while the dog is out on July 21")
  expect tab.texts(css(".suggestion"))
    == ["Make the back side solid leaves none while the dog is out, and 3 h 2 min in the whole day"]
  tab.click("Make the back side solid")
  wait(1s)
  expect tab.is_visible("Shade to lie in while the dog is out on July 21")
  expect tab.is_visible("The whole day has 3 h 2 min with no shade.")
  expect tab.count(css(".suggestion")) == 0
}

test "a suggestion says what it leaves of both totals" {
  expect suggestion_for(Design { ..under_cloth, periods: [out(6.0, 20.0)] }) == [
    "Make the right side solid leaves 1 h 4 min while the dog is out, and 1 h 53 min in the whole day",
  ]
  expect suggestion_for(Design { ..example_with_clock, periods: [out(16.0, 18.0)] })
    == ["Start the roof from the back closes every gap, while the dog is out and at other hours"]
}

test "nothing is suggested for a gap at other hours" {
  expect suggestion_for(Design { ..example_with_clock, periods: [out(8.0, 15.0)] }).is_empty()
}
