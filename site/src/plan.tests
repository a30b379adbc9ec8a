import test_tabs { open_tab }
import ./helpers { saved_design }

with test_tabs

test "changes are undone and redone one at a time" {
  tab = open_tab("/")
  expect tab.is_disabled("Undo") and tab.is_disabled("Redo")
  tab.type("Date", "100")
  tab.click("Remove wall 1")
  tab.click("Undo")
  expect saved_design(tab) == Design { ..example, day: 100 }
  tab.click("Undo")
  expect saved_design(tab) == example and tab.is_disabled("Undo")
  tab.click("Redo")
  expect tab.value("Date") == "100"
}

test "the dog's height is saved and undone" {
  tab = open_tab("/")
  tab.click("Dog")
  expect ["min", "max", "step"].map(name => tab.attribute("Height lying down", name) else "")
    == ["20", "40", "5"]
  tab.type("Height lying down", "25")
  expect saved_design(tab).dog.height == 25
  tab.click("Undo")
  expect tab.value("Height lying down") == "30"
  tab.click("Redo")
  tab.reload()
  tab.click("Dog")
  expect tab.value("Height lying down") == "25"
}

test "a slider's whole drag is one step" {
  tab = open_tab("/")
  middle = tab.bounding_box("Date").height / 2.0
  tab.point_at("Date", 150.0, middle)
  tab.pointer_down()
  for x in [100.0, 50.0, -20.0] { tab.point_at("Date", x, middle) }
  expect tab.is_visible("January 1") and tab.stored(:local, "design") is none
  tab.pointer_up()
  expect saved_design(tab).day == 1
  tab.click("Undo")
  expect tab.value("Date") == "202" and tab.is_disabled("Undo")
}

test "two tabs share a design, and neither can undo the other's work" {
  (first, second) = (open_tab("/"), open_tab("/"))
  first.type("Date", "100")
  second.type("Front faces", "90")
  expect saved_design(first) == Design { ..example, day: 100, facing: 90 }
  expect first.value("Front faces") == "90" and first.is_disabled("Undo")
}

test "a damaged save gives the example, and a full disk doesn't stop the work" {
  tab = open_tab("/")
  tab.store(:local, "design", `{"width":123}`)
  tab.reload()
  expect tab.value("Front faces") == "20"
  tab.set_storage_full(true)
  tab.type("Date", "100")
  expect tab.is_visible("April 10")
}

test "starting over brings back the example, and can be undone" {
  tab = open_tab("/")
  expect tab.is_disabled("Start over")
  tab.type("Date", "100")
  tab.click("Start over")
  expect saved_design(tab) == example
  tab.click("Undo")
  expect saved_design(tab).day == 100
}
