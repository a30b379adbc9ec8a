import test_tabs { BrowserTab, css, open_tab, wait }
import ../helpers { download, kit_rows, open_with, saved_design, share }
import ../rules/design { Design }
import ../rules/samples { boarded }

with test_tabs

const options = css("[aria-label='Legs'] button")

fn chosen(tab: BrowserTab) -> List<Text> {
  tab.texts(css("[aria-label='Legs'] [aria-pressed=true]"))
}

// How many legs the model has, and the lines for them in the kit list and in the download.
fn legs_shown(tab: BrowserTab) -> (Int, List<Text>, List<Text>) {
  (
    tab.count(css(".leg")),
    kit_rows(tab).filter(row => row.contains("Doghouse leg")),
    download(tab).filter(line => line.contains("Doghouse leg")),
  )
}

fn expect_legs(tab: BrowserTab, size: Str) {
  expect legs_shown(tab) == (4, ["Doghouse leg | {size} | 4"], ["  4 × Doghouse leg, {size}"])
}

fn expect_no_legs(tab: BrowserTab) { expect legs_shown(tab) == (0, [], []) }

test "any doghouse can have legs of each length, and keeps them when another is picked" {
  set_time_limit(2m)
  tab = open_with(boarded)
  tab.click("Shelter")
  expect tab.texts(options) == ["No legs", "10 cm", "20 cm", "30 cm"] and chosen(tab) == ["No legs"]
  expect_no_legs(tab)
  tab.click("20 cm")
  for house in ["Sled-dog box", "Large lodge", "Gabled house"] {
    tab.click(house)
    expect chosen(tab) == ["20 cm"]
    expect tab.texts(css(".kit tbody tr:nth-last-child(-n + 2) > :first-child"))
      == [house, "Doghouse leg"]
    for (length, size) in [("10 cm", "0.1 m"), ("30 cm", "0.3 m"), ("20 cm", "0.2 m")] {
      tab.click(length)
      expect_legs(tab, size)
    }
  }

  // A browser drops a download that comes straight after ten others.
  wait(2s)
  tab.click("No legs")
  expect_no_legs(tab)
  expect saved_design(tab) == boarded
}

test "with no doghouse there are no legs, and they come back with one" {
  tab = open_with(Design { ..boarded, leg_length: 30 })
  tab.click("Shelter")
  tab.click("No doghouse")
  expect tab.count(options) == 0
  expect_no_legs(tab)
  tab.reload()
  tab.click("Shelter")
  tab.click("Gabled house")
  expect chosen(tab) == ["30 cm"]
  expect_legs(tab, "0.3 m")
}

test "legs are undone, redone, saved and shared" {
  tab = open_with(boarded)
  tab.click("Shelter")
  tab.click("10 cm")
  tab.click("30 cm")
  tab.click("Undo")
  expect_legs(tab, "0.1 m")
  tab.click("Undo")
  expect_no_legs(tab)
  tab.click("Redo")
  tab.reload()
  for opened in [tab, open_tab(share(tab), browser: "friend")] {
    opened.click("Shelter")
    expect chosen(opened) == ["10 cm"]
    expect_legs(opened, "0.1 m")
  }
}

test "the example's gaps and its roof's height follow its legs" {
  tab = open_tab("/")
  tab.click("Shelter")
  expect not tab.has_text(css(".controls"), "Legs raise")
  tab.click("30 cm")
  expect tab.has_text(css(".controls"), "and 1 m high. Legs raise its roof to 1.3 m,")
  expect tab.has_text(css(".hazard p"), "the top of the back side is 0.5 m up and 0.3 m away")

  // Its taller shadow ends the afternoon's gap sooner, but the evening sun gets under it.
  expect tab.texts(css(".gaps li")) == ["14:08–16:21", "19:01–19:29"]
}

test "50% cloth gives no more shade than open sky, but is bought with its rails and ties" {
  tab = open_tab("/")
  tab.click("Shelter")
  for cover in ["Open sky", "50% shade cloth"] {
    tab.click(cover)
    expect tab.texts(css(".verdict h2, .gaps li"))
      == ["6 h 46 min with no shade on July 21", "10:33–17:19"]
  }

  lines = download(tab)
  for line in ["  1 × 50% shade cloth, 4 × 1.5 m", "  3 × Roof rail, 4 m", "  44 × Cloth tie"] {
    expect lines.has(line)
  }
}
