import test_tabs { css, open_tab }

with test_tabs

test "the model has each panel, gate and post once, from any side" {
  tab = open_tab("/")
  for _ in 0..12 {
    expect (tab.count(css(".panel")), tab.count(css(".gate")), tab.count(css(".post")))
      == (12, 2, 13)
    for _ in 0..3 { tab.press_in(css(".stage > svg"), "left") }
  }
}
