import test_tabs { BrowserTab, css }
import ../helpers { open_on_phone, saved_design, swipe }
import ../rules/design { Design }

with test_tabs

const example_headline = "3 h 11 min with no shade on July 21"

fn scroll_from(tab: BrowserTab, slider: Str) {
  tab.focus(slider)
  top = tab.bounding_box(slider).y
  swipe(tab, slider, 30.0, up: 150.0)
  tab.finger_up()
  expect tab.bounding_box(slider).y < top - 50.0
}

test "a swipe up from the leap's track scrolls, and leaves the weak spot" {
  link = `{"house":"gabled","house_left":100,"cover":"dense_cloth"}`
  tab = open_on_phone("/?plan={link.percent_encode()}")
  tab.tap("Dog")
  scroll_from(tab, "Leaps across")
  for _ in 0..2 {
    expect tab.attribute("Leaps across", "aria-valuetext") == "1.2 m"
    expect tab.value("Leaps across") == "120" and tab.is_visible("1 weak spot")
    tab.reload()
    tab.tap("Dog")
  }
}

test "a swipe up from Date changes nothing, and a sideways drag is one step" {
  tab = open_on_phone("/")
  scroll_from(tab, "Date")
  expect tab.is_visible(example_headline) and tab.is_disabled("Undo")

  swipe(tab, "Date", 185.0, right: -185.0)
  tab.finger_up()
  expect tab.is_visible("January 1") and saved_design(tab) == Design { ..plan.example, day: 1 }
  tab.tap("Undo")
  expect tab.is_visible(example_headline) and tab.is_disabled("Undo")
}
