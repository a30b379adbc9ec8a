// What the page's tests share. The rules' tests have theirs in rules/samples.tests.
import json
import test_tabs { BrowserTab, open_blank_tab }
import ./plan
import ./rules/design { Design }
import ./rules/samples { minneapolis }

// Its gap is from 15:28 to 18:39.
pub const example_with_clock = Design { ..plan.example, clock: minneapolis }

// Opens the page as it would be for someone who had saved this design.
pub fn open_with(design: Design) -> BrowserTab {
  tab = open_blank_tab()
  tab.store(:local, "design", json.encode(design))
  tab.visit("/")
  tab
}

// The address that opens a design. Its JSON may leave fields out, or be damaged.
pub fn link_with(plan_json: Str) -> Text { "/?plan={plan_json.percent_encode()}" }

pub fn download(tab: BrowserTab) -> List<Text> {
  earlier = tab.downloads().size
  tab.click("Download")
  file = tab.downloads().get(earlier) else panic("nothing was downloaded")
  file.text().lines().map(line => "{line}")
}

pub fn saved_design(tab: BrowserTab) -> Design {
  json.decode<Design>(tab.stored(:local, "design") else panic("nothing is saved"))
}

pub fn open_on_phone(address: Str) -> BrowserTab {
  tab = open_blank_tab()
  tab.add_touch_screen()
  tab.resize(390, 844)
  tab.visit(address)
  tab
}

// Puts a finger on the target, `x` pixels from its left end, and moves it without lifting it.
pub fn swipe(tab: BrowserTab, target: Str, x: F64, right: F64 = 0.0, up: F64 = 0.0) {
  y = tab.bounding_box(target).height / 2.0
  tab.finger_down(target, x, y)
  tab.finger_move(target, x + right, y - up)
}
