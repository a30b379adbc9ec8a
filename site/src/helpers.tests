import json
import test_tabs { BrowserTab, open_blank_tab }
import ./rules/design { Design }

// Opens the page as it would be for someone who had saved this design.
pub fn open_with(design: Design) -> BrowserTab {
  tab = open_blank_tab()
  tab.store(:local, "design", json.encode(design))
  tab.visit("/")
  tab
}

pub fn download(tab: BrowserTab) -> List<Text> {
  earlier = tab.downloads().size
  tab.click("Download")
  file = tab.downloads().get(earlier) else panic("nothing was downloaded")
  file.text().lines().map(line => "{line}")
}

pub fn saved_design(tab: BrowserTab) -> Design {
  json.decode<Design>(tab.stored(:local, "design") else panic("nothing is saved"))
}
