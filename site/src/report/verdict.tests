import test_tabs { css, wait }
import ../helpers { open_with }
import ../rules/design { Design, Styles }

with test_tabs

const on_equator = Design { latitude: 0.0, day: 80 }

test "each gap is listed, and pressing one shows it in the model" {
  // The cover's shadow has room for the dog from 9:37 to 16:44. The sun is up from 6:00 to 18:00.
  tab = open_with(Design { ..on_equator, cover: :dense_cloth })
  expect tab.texts(css(".verdict h2")) == ["4 h 55 min with no shade on March 21"]
  expect tab.texts(css(".gaps li")) == ["5:59–9:37", "16:44–18:01"]
  tab.click("5:59–9:37")
  expect tab.is_visible("7:48 sun time") and tab.is_visible("No shade to lie in")
}

test "a gap that has an instant of shade in its middle is shown at a time with none" {
  // The doghouse's shadow is just as wide as the dog, which fits only when it falls square, at
  // noon.
  tab = open_with(Design {
    latitude: 35.0,
    day: 319,
    depth: 600,
    height: 150,
    styles: Styles { left: :solid, right: :solid },
    house: :lodge,
    house_left: 120,
    house_front: 370,
    is_house_turned: true,
  })

  tab.type("Sun time", "720")
  expect tab.texts(css(".now .finding")) == ["Shade for a 1.1 × 0.7 m dog"]
  tab.click("11:39–12:21")
  expect tab.texts(css(".now .finding")) == ["No shade to lie in"]
}

test "one check with no shade is enough to be a gap, in the headline and in the year" {
  // On the Arctic Circle at midwinter, the sun is up at noon and at no other check.
  tab = open_with(Design { latitude: 66.58, day: 355 })
  expect tab.texts(css(".verdict h2")) == ["2 min with no shade on December 21"]
  expect tab.texts(css(".gaps li")) == ["11:59–12:01"]
  wait(1s)
  expect tab.is_visible("December 21: 2 min")
}

test "whatever is found, the page warns of heat and promises no safety" {
  shady = Design {
    ..on_equator,
    cover: :dense_cloth,
    styles: Styles { left: :solid, right: :solid },
  }

  for (design, headline) in [
    (shady, "Shade to lie in all day on March 21"),
    (on_equator, "12 h 2 min with no shade on March 21"),
    (Design { latitude: 80.0, day: 355 }, "The sun doesn't rise on December 21"),
  ] {
    tab = open_with(design)
    expect tab.texts(css(".verdict h2")) == [headline]
    expect tab.has_text(css(".verdict"), "Shade is not proof of a safe temperature.")
    rest = tab.screen().replace("not proof of a safe temperature", "").lower_ascii()
    expect not ["safe", "cool", "comfort"].any(word => rest.contains(word))
    tab.close()
  }
}
