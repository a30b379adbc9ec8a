import test_tabs { BrowserTab, css, wait }
import ../helpers { open_on_phone, saved_design, swipe }

with test_tabs

fn type_by_touch(tab: BrowserTab, field: Str, entry: Str) {
  tab.tap(field)
  tab.type(field, entry)
}

fn scroll(tab: BrowserTab) {
  swipe(tab, css(".pair + small"), 30.0, up: 100.0)
  tab.finger_up()
}

test "a latitude that's typed with no Enter is used, or refused, at a scroll" {
  tab = open_on_phone("/")
  wait(1s)
  tab.tap("Start the roof from the back")
  type_by_touch(tab, "Latitude", "95")
  scroll(tab)
  expect tab.is_visible("Give a latitude from -90 to 90.") and tab.value("Latitude") == "45"

  type_by_touch(tab, "Latitude", "64.8")
  expect tab.is_visible("Shade to lie in all day on July 21")
  scroll(tab)
  expect tab.is_visible("1 h 30 min with no shade on July 21")
  tab.reload()
  expect tab.value("Latitude") == "64.8"
}

test "a longitude that's typed with no Enter is used at a drag along the timeline" {
  tab = open_on_phone("/")
  tab.tap("Clock")
  tab.tap("Use my clock")
  tab.type("Or fill in from", "Minneapolis")
  type_by_touch(tab, "Longitude", "-90")
  expect tab.has_text(css(".midday"), "the sun is highest at 13:20.")
  swipe(tab, "Clock time", 60.0, right: 100.0)
  tab.finger_up()
  expect tab.has_text(css(".midday"), "the sun is highest at 13:06.")
  expect saved_design(tab).clock.longitude == -90.0
}
