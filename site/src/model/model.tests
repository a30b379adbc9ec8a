import test_tabs { css, open_tab }
import ../helpers { open_with }
import ../rules/design { Wall }

with test_tabs

test "the model has each panel, gate and post once, from any side" {
  tab = open_tab("/")
  for _ in 0..12 {
    expect (tab.count(css(".panel")), tab.count(css(".gate")), tab.count(css(".post")))
      == (12, 2, 13)
    for _ in 0..3 { tab.press_in(css(".stage > svg"), "left") }
  }
}

test "a wall is drawn faintly when it's between the viewer and the run" {
  tab = open_with(Design { walls: [Wall { side: :left }, Wall { side: :back }] })
  expect (tab.count(css(".wall")), tab.count(css(".wall.near"))) == (2, 0)
  for _ in 0..18 { tab.press_in(css(".stage > svg"), "left") }
  expect (tab.count(css(".wall")), tab.count(css(".wall.near"))) == (2, 2)
  expect tab.count(css(".doghouse")) == 0
}
