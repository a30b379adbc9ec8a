// What the page's tests share. The rules' tests have theirs in rules/samples.tests.
import json
import test_tabs { BrowserTab, css, open_blank_tab }
import ./plan
import ./rules/design { Design }
import ./rules/samples { minneapolis }

// Its gap is from 15:28 to 18:39.
pub const example_with_clock = Design { ..plan.example, clock: minneapolis }

// Opens the page as it would be for someone who had saved this design.
pub fn open_with(design: Design) -> BrowserTab {
  tab = open_blank_tab()
  tab.store(:local, "design", json.encode(design))
  tab.visit("/")
  tab
}

// The address that opens a design. Its JSON may leave fields out, or be damaged.
pub fn link_with(plan_json: Str) -> Text { "/?plan={plan_json.percent_encode()}" }

pub fn link_to(design: Design) -> Text { link_with(json.encode(design)) }

// Presses Share, and gives the address that the page copied.
pub fn share(tab: BrowserTab) -> Text {
  tab.click("Share")
  link = tab.copied() else panic("nothing was copied")
  "/?{link.cut('?').1 else ""}"
}

// Each row of the kit list, as "item | size | count".
pub fn kit_rows(tab: BrowserTab) -> List<Text> {
  tab.texts(css(".kit tbody :is(td, th)")).chunks(3).map(row => row.join(" | "))
}

// Presses Download, and gives the file's lines.
pub fn download(tab: BrowserTab) -> List<Text> {
  earlier = tab.downloads().size
  tab.click("Download")
  file = tab.downloads().get(earlier) else panic("nothing was downloaded")
  file.text().lines().map(line => "{line}")
}

pub fn saved_design(tab: BrowserTab) -> Design {
  json.decode<Design>(tab.stored(:local, "design") else panic("nothing is saved"))
}

pub fn open_on_phone(address: Str) -> BrowserTab {
  tab = open_blank_tab()
  tab.add_touch_screen()
  tab.resize(390, 844)
  tab.visit(address)
  tab
}

// Puts a finger on the target, `x` pixels from its left end, and moves it without lifting it.
pub fn swipe(tab: BrowserTab, target: Str, x: F64, right: F64 = 0.0, up: F64 = 0.0) {
  y = tab.bounding_box(target).height / 2.0
  tab.finger_down(target, x, y)
  tab.finger_move(target, x + right, y - up)
}

pub const stage = css(".stage")

// Looks from above at a run that's 6 m wide. It gives the middle of the doghouse, in the stage, and
// the pixels to a centimeter.
pub fn find_house(tab: BrowserTab) -> (F64, F64, F64) {
  tab.click("From above")
  (frame, house) = (tab.bounding_box(stage), tab.bounding_box(css(".doghouse")))
  scale = tab.bounding_box(css(".floor")).width / 600.0
  (house.x + house.width / 2.0 - frame.x, house.y + house.height / 2.0 - frame.y, scale)
}
