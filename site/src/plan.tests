import test_tabs { BrowserTab, css, open_tab }
import ./helpers { link_with, saved_design }

with test_tabs

test "changes are undone and redone one at a time" {
  tab = open_tab("/")
  expect tab.is_disabled("Undo") and tab.is_disabled("Redo")
  tab.type("Date", "100")
  tab.click("Remove wall 1")
  tab.click("Undo")
  expect saved_design(tab) == Design { ..example, day: 100 }
  tab.click("Undo")
  expect saved_design(tab) == example and tab.is_disabled("Undo")
  tab.click("Redo")
  expect tab.value("Date") == "100"
}

test "the dog's height is saved and undone" {
  tab = open_tab("/")
  tab.click("Dog")
  expect ["min", "max", "step"].map(name => tab.attribute("Height lying down", name) else "")
    == ["20", "40", "5"]
  tab.type("Height lying down", "25")
  expect saved_design(tab).dog.height == 25
  tab.click("Undo")
  expect tab.value("Height lying down") == "30"
  tab.click("Redo")
  tab.reload()
  tab.click("Dog")
  expect tab.value("Height lying down") == "25"
}

test "the example opens from a save or a link that has no clock, no legs and no height for the dog" {
  older = """
    \{"latitude":45,"facing":20,"day":202,
    "walls":[\{"side":"left","gap":60,"height":280,"length":450,"shift":0}],
    "width":600,"depth":400,"height":180,"longest_panel":200,
    "styles":\{"front":"mesh","right":"mesh","back":"mesh","left":"mesh"},
    "gate_side":"front","gate_at":400,"has_double_gate":true,"dig_guard":"apron",
    "cover":"dense_cloth","cover_side":"left","cover_reach":150,
    "house":"gabled","house_left":400,"house_front":280,"is_house_turned":false,
    "dog":\{"length":110,"width":70,"jump":150,"leap":120}}
    """
  from_save = open_tab("/")
  from_save.store(:local, "design", older)
  from_save.reload()
  for tab in [from_save, open_tab(link_with(older), browser: "friend")] {
    // Exact shadows end the gap at 17:14, and rounding may add up to 15 minutes.
    expect tab.texts(css(".gaps li")) == ["14:08–17:19"]
    expect not tab.has_text(css("body"), "couldn't be read")
      and not tab.has_text(css("body"), "damaged")
    tab.click("Shelter")
    expect tab.attribute("No legs", "aria-pressed") == "true" and tab.count(css(".leg")) == 0
    expect tab.is_visible("3 h 11 min with no shade on July 21")
    tab.click("Dog")
    expect tab.value("Height lying down") == "30"
    tab.click("Clock")
    expect not tab.is_checked("Use my clock") and tab.is_disabled("Start over")
  }
}

test "two tabs share a design, and neither can undo the other's work" {
  (first, second) = (open_tab("/"), open_tab("/"))
  first.type("Date", "100")
  second.type("Front faces", "90")
  expect saved_design(first) == Design { ..example, day: 100, facing: 90 }
  expect first.value("Front faces") == "90" and first.is_disabled("Undo")
}

test "a damaged save gives the example, and a full disk doesn't stop the work" {
  tab = open_tab("/")
  tab.store(:local, "design", `{"width":123}`)
  tab.reload()
  expect tab.value("Front faces") == "20"
  tab.set_storage_full(true)
  tab.type("Date", "100")
  expect tab.is_visible("April 10")
}

test "the page says when a save can't be read, for as long as it shows the example instead" {
  set_time_limit(2m)
  notice = "Your saved design couldn't be read, so the page is showing the example."
  tab = open_tab("/")
  expect not tab.is_visible(notice)
  for damaged in [
    `{"width":123}`,
    `{"dog":{"height":41}}`,
    `{"leg_length":25}`,
    `{"leg_length":40}`,
    `{"width":6`,
    "null",
    "",
  ] {
    tab.store(:local, "design", damaged)
    tab.reload()
    expect tab.is_visible(notice) and tab.value("Front faces") == "20"
  }

  tab.type("Date", "100")
  expect not tab.is_visible(notice)
  tab.reload()
  expect not tab.is_visible(notice)

  tab.store(:local, "design", "?")
  tab.reload()
  tab.set_storage_full(true)
  tab.type("Date", "100")
  expect tab.is_visible("April 10") and not tab.is_visible(notice)
}

test "starting over asks first, brings back the example, and can be undone" {
  tab = open_tab("/")
  expect tab.is_disabled("Start over")
  tab.type("Latitude", "51")
  tab.press("enter")
  mine = Design { ..example, latitude: 51.0 }

  tab.click("Start over")
  tab.click("Keep mine")
  tab.click("Start over")
  tab.press("escape")
  expect tab.value("Latitude") == "51" and saved_design(tab) == mine
  tab.reload()
  expect tab.value("Latitude") == "51"

  tab.click("Start over")
  tab.click("Use the example")
  expect tab.value("Latitude") == "45" and saved_design(tab) == example
  tab.click("Undo")
  expect tab.value("Latitude") == "51" and saved_design(tab) == mine
}

fn start_over_from_latitude_51() -> BrowserTab {
  tab = open_tab("/")
  tab.type("Latitude", "51")
  tab.press("enter")
  tab.click("Start over")
  tab.click("Use the example")
  tab
}

test "Undo gets back to what Start over replaced, after a key has gone through the whole year" {
  set_time_limit(6m)
  tab = start_over_from_latitude_51()
  tab.focus("Date")
  for _ in 0..201 { tab.press("left") }
  expect tab.is_visible("January 1")
  for _ in 0..364 { tab.press("right") }
  expect tab.is_visible("December 31")

  for _ in 0..201 + 364 + 1 { tab.click("Undo") }
  expect saved_design(tab) == Design { ..example, latitude: 51.0 }
  tab.click("Undo")
  expect saved_design(tab) == example and tab.is_disabled("Undo")
}

test "Start over names both things that end its Undo" {
  tab = start_over_from_latitude_51()
  _ = open_tab("/")
  expect tab.is_enabled("Undo")
  _ = open_tab(link_with(`{"latitude":30}`))
  expect tab.is_disabled("Undo")
  tab.click("Start over")
  expect tab.is_visible(
    "The example replaces your design. Undo brings it back, until the page is reloaded or the design is changed in another tab."
  )
}

// The most is nearly an hour of a held key.
test "every change is undone, in order, however many there are" {
  count = each(1, 1000, 100_000)
  var steps = empty_history(), design = copy example
  for step in 0..count { steps.change(edit design, it => it.day = 1 + step % 365) }
  for step in reverse 0..count {
    expect design.day == 1 + step % 365
    steps.undo(edit design)
  }

  expect design == example and not steps.can_undo()
}
