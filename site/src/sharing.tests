import test_tabs { css, open_tab }
import ./helpers { example_with_clock, link_with, open_with, saved_design, share }
import ./rules/design { Dog }
import ./rules/samples { minneapolis, out }

with test_tabs

const theirs = Design {
  latitude: -37.8,
  day: 21,
  width: 850,
  cover: :solid_roof,
  dog: Dog { height: 40 },
}

// The page makes this link itself, unlike one from `link_to`.
fn shared_link_to(design: Design) -> Text {
  tab = open_with(design)
  link = share(tab)
  tab.close()
  link
}

test "a link opens the same design in another browser, and a reload keeps later changes" {
  tab = open_tab(shared_link_to(theirs), browser: "friend")
  expect saved_design(tab) == theirs and tab.address() == "/"
  tab.type("Date", "30")
  tab.reload()
  expect tab.value("Date") == "30"
}

test "a link and a reload keep the clock and the hours out" {
  timed = Design { ..example_with_clock, periods: [out(8.0, 12.0), out(16.0, 18.0)] }
  tab = open_tab(shared_link_to(timed), browser: "friend")
  for _ in 0..2 {
    expect tab.is_visible("2 h with no shade while the dog is out on July 21")
    expect tab.texts(css(".gaps li")) == ["16:00–18:00", "15:28–16:00", "18:00–18:39"]
    tab.reload()
  }

  expect saved_design(tab) == timed
}

test "a link asks before it replaces someone's own design" {
  link = shared_link_to(theirs)
  mine = Design { day: 100 }
  tab = open_with(mine)
  tab.visit(link)
  tab.click("Keep mine")
  expect saved_design(tab) == mine
  tab.visit(link)
  tab.click("Open it")
  expect saved_design(tab) == theirs
  tab.click("Undo")
  expect saved_design(tab) == mine
}

test "a link to a run that can't be built is refused" {
  tab = open_tab(link_with(`{"width":625}`))
  expect tab.is_visible("That link is damaged, so it wasn't opened.")
  expect tab.stored(:local, "design") is none
}

test "a link doesn't hide that the saved design couldn't be read" {
  link = shared_link_to(theirs)
  tab = open_tab("/")
  tab.store(:local, "design", `{"width":123}`)
  tab.visit(link)
  expect tab.is_visible("Your saved design couldn't be read. This is the shared one.")
  expect saved_design(tab) == theirs and not tab.has_text(css("body"), "showing the example")
}

test "a link with legs of any other length is refused" {
  for length in [25, 40] {
    tab = open_tab(link_with("\{\"house\":\"gabled\",\"leg_length\":{length}}"))
    expect tab.is_visible("That link is damaged, so it wasn't opened.")
    expect tab.stored(:local, "design") is none
    tab.close()
  }
}
