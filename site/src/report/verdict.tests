import test_tabs { BrowserTab, css, open_tab, wait }
import ../helpers { download, example_with_clock, open_with }
import ../rules/design { Design, Styles }
import ../rules/local_clock { LocalClock, Longitude }
import ../rules/samples { minneapolis, on_equator, out }

with test_tabs

test "each gap is listed, and pressing one shows it in the model" {
  // The cover's shadow has room for the dog from 9:37 to 16:44. The sun is up from 6:00 to 18:00.
  tab = open_with(Design { ..on_equator, cover: :dense_cloth })
  expect tab.texts(css(".verdict h2")) == ["4 h 55 min with no shade on March 21"]
  expect tab.texts(css(".gaps li")) == ["5:59–9:37", "16:44–18:01"]
  tab.click("5:59–9:37")
  expect tab.is_visible("7:48 sun time") and tab.is_visible("No shade to lie in")
}

test "a gap that has an instant of shade in its middle is shown at a time with none" {
  // The doghouse's shadow is just as wide as the dog, which fits only when it falls square, at
  // noon.
  tab = open_with(Design {
    latitude: 35.0,
    day: 319,
    depth: 600,
    height: 150,
    styles: Styles { left: :solid, right: :solid },
    house: :lodge,
    house_left: 120,
    house_front: 370,
    is_house_turned: true,
  })

  tab.type("Sun time", "720")
  expect tab.texts(css(".now .finding")) == ["Shade for a 1.1 × 0.7 m dog"]
  tab.click("11:39–12:21")
  expect tab.texts(css(".now .finding")) == ["No shade to lie in"]
}

test "one check with no shade is enough to be a gap, in the headline and in the year" {
  // On the Arctic Circle at midwinter, the sun is up at noon and at no other check.
  tab = open_with(Design { latitude: 66.58, day: 355 })
  expect tab.texts(css(".verdict h2")) == ["2 min with no shade on December 21"]
  expect tab.texts(css(".gaps li")) == ["11:59–12:01"]
  wait(1s)
  expect tab.is_visible("December 21: 2 min")
}

test "whatever is found, the page warns of heat and promises no safety" {
  shady = Design {
    ..on_equator,
    cover: :dense_cloth,
    styles: Styles { left: :solid, right: :solid },
  }

  for (design, headline) in [
    (shady, "Shade to lie in all day on March 21"),
    (on_equator, "12 h 2 min with no shade on March 21"),
    (Design { latitude: 80.0, day: 355 }, "The sun doesn't rise on December 21"),
  ] {
    tab = open_with(design)
    expect tab.texts(css(".verdict h2")) == [headline]
    expect tab.has_text(css(".verdict"), "Shade is not proof of a safe temperature.")
    rest = tab.screen().replace("not proof of a safe temperature", "").lower_ascii()
    expect not ["safe", "cool", "comfort"].any(word => rest.contains(word))
    tab.close()
  }
}

test "while the clock is off, the findings point to it" {
  tab = open_tab("/")
  expect tab.has_text(css(".midday"), "Times are sun time, and the sun is highest at 12:00.")
  expect not tab.has_text(css("body"), "lock time")
  tab.click("Set your clock")
  expect tab.is_focused("Use my clock")
  tab.click("Use my clock")
  expect not tab.is_visible("Set your clock")
}

test "with the clock on, every time is clock time, and is called that" {
  tab = open_with(example_with_clock)
  wait(1s)
  expect tab.texts(css(".midday")) == ["Times are clock time, and the sun is highest at 13:20."]
  expect not tab.screen().lower_ascii().contains("sun time")
  expect tab.is_visible("Clock time, here and on the sun's path")
  expect tab.has_text(css(".year"), "Each is in its own date's clock time.")
  expect (tab.attribute(css(".spell.exposed"), "points") else "").starts_with("928,0 ")

  // The sun rises at 5:52 and sets at 20:48, so the path is marked at 6:00 and not at 21:00.
  expect tab.texts(css(".sun-path text")).sorted() == ["12:00", "15:00", "18:00", "6:00", "9:00"]
  tab.type("Clock time", "800")
  expect tab.is_visible("13:20 clock time") and tab.is_visible("Sun 66° high, in the south")
  tab.click("15:28–18:39")
  expect tab.is_visible("17:03 clock time") and tab.is_visible("No shade to lie in")

  lines = download(tab)
  expect lines[lines.size - 7..lines.size - 2] == [
    "Clock: longitude -93.3°, on UTC-6 with North American summer time",
    "Times are clock time, and the sun is highest at 13:20.",
    "",
    "3 h 11 min with no shade on July 21",
    "  15:28–18:39 clock time",
  ]
}

const denver = Design {
  latitude: 39.7,
  width: 300,
  depth: 300,
  cover: :solid_roof,
  cover_reach: 300,
  clock: LocalClock { ..minneapolis, longitude: -105.0, zone: -7 * 60 },
}

test "the findings and the download ask for a check of a longitude that has the wrong sign" {
  request = "Check the longitude's sign and the zone."
  tab = open_with(denver)
  expect tab.texts(css(".gaps li")) == ["5:53–9:18", "16:54–20:19"]
  expect not tab.has_text(css(".verdict"), request) and not download(tab).join("").contains(request)
  tab.click("Clock")
  tab.type("Longitude", "105")
  tab.press("enter")
  expect tab.has_text(css(".midday"), "the sun is highest at 23:06.")
  expect tab.has_text(css(".verdict"), request) and download(tab).join("").contains(request)
  tab.click("Use my clock")
  expect not tab.has_text(css(".verdict"), request) and not download(tab).join("").contains(request)
}

// The headline, the gaps while the dog is out, and all that's said of other hours.
fn findings(tab: BrowserTab) -> List<Text> {
  expect tab.has_text(css(".verdict"), "Shade is not proof of a safe temperature.")
  tab.texts(css(".verdict h2, .gaps li, .other-hours h3, .other-hours p"))
}

test "a gap is cut where the dog goes out and comes in, on the page and in the download" {
  tab = open_with(Design { ..example_with_clock, periods: [out(8.0, 12.0), out(16.0, 18.0)] })
  expect findings(tab) == [
    "2 h with no shade while the dog is out on July 21",
    "16:00–18:00",
    "At other hours",
    "15:28–16:00",
    "18:00–18:39",
    "The whole day has 3 h 11 min with no shade.",
  ]

  for (gap, moment) in [
    ("16:00–18:00", "17:00"), ("15:28–16:00", "15:44"), ("18:00–18:39", "18:19"),
  ] {
    tab.click(gap)
    expect tab.is_visible("{moment} clock time") and tab.is_visible("No shade to lie in")
  }

  lines = download(tab)
  expect lines[lines.size - 12..lines.size - 2] == [
    "Clock: longitude -93.3°, on UTC-6 with North American summer time",
    "Times are clock time, and the sun is highest at 13:20.",
    "The dog is out 8:00–12:00, 16:00–18:00 clock time.",
    "",
    "2 h with no shade while the dog is out on July 21",
    "  16:00–18:00 clock time",
    "At other hours",
    "  15:28–16:00 clock time",
    "  18:00–18:39 clock time",
    "The whole day has 3 h 11 min with no shade.",
  ]
}

test "the headline is about the hours out alone, and the whole day's total is still given" {
  whole_day = "The whole day has 3 h 11 min with no shade."
  elsewhere: List<Text> = ["At other hours", "15:28–18:39", whole_day]
  cases: List<(F64, F64, List<Text>)> = [
    (8.0, 15.0, ["Shade to lie in while the dog is out on July 21"] + elsewhere),
    (23.0, 4.0, ["The sun isn't up while the dog is out on July 21"] + elsewhere),
    (
      9.0,
      9.0,
      ["3 h 11 min with no shade while the dog is out on July 21", "15:28–18:39", whole_day],
    ),
  ]
  for (from, to, expected) in cases {
    tab = open_with(Design { ..example_with_clock, periods: [out(from, to)] })
    expect findings(tab) == expected and not tab.has_text(css(".verdict"), "all day")
    tab.close()
  }
}

test "under a roof in Denver, a dog that's out from 9:30 to 16:30 always has shade" {
  for (period, headline) in [
    (out(9.5, 16.5), "Shade to lie in while the dog is out on July 21"),
    (out(8.0, 17.0), "1 h 24 min with no shade while the dog is out on July 21"),
  ] {
    tab = open_with(Design { ..denver, periods: [period] })
    expect findings(tab)[0] == headline
    tab.close()
  }
}

test "no shade is promised if there's none at the very moment when the dog comes in" {
  // This clock is a minute further ahead, so the last check that finds shade is at 15:29.
  clock = LocalClock { ..minneapolis, longitude: -93.55 }
  tab = open_with(Design { ..plan.example, clock, periods: [out(8.0, 15.5)] })
  expect findings(tab)[..2]
    == ["1 min with no shade while the dog is out on July 21", "15:29–15:30"]
  tab.click("15:29–15:30")
  expect tab.is_visible("15:30 clock time") and tab.is_visible("No shade to lie in")
}

test "a day with no gap at all lists no other hours" {
  tab = open_with(Design { ..example_with_clock, day: 21, periods: [out(8.0, 15.0)] })
  expect findings(tab)
    == ["Shade to lie in while the dog is out on January 21", "The whole day has no gaps."]
}

const longitude_notice = "Your longitude is still 0, so these times may be wrong. Give yours under Clock, or pick a town there."

const odd_hour =
  "That's an odd hour for the sun to be highest. Check the longitude's sign and the zone."

// Whether the findings show it as a warning, and whether the download has it.
fn says(tab: BrowserTab, notice: Str) -> (Bool, Bool) {
  (tab.texts(css(".verdict .warning[role=alert]")).has(notice), download(tab).has(notice))
}

test "a clock that was never set says so, until a town is picked" {
  tab = open_with(Design { ..plan.example, periods: [out(17.5, 20.0)] })
  expect says(tab, longitude_notice) == (false, false)
  tab.click("Clock")
  tab.click("Use my clock")
  expect findings(tab)[0] == "Shade to lie in while the dog is out on July 21"
  expect says(tab, longitude_notice) == (true, true)

  tab.type("Or fill in from", "Minneapolis")
  expect findings(tab)[0] == "1 h 9 min with no shade while the dog is out on July 21"
  expect says(tab, longitude_notice) == (false, false)

  tab.type("Zone in winter", "UTC+0")
  for (longitude, is_said) in [("-0.2", false), ("-0", true)] {
    tab.type("Longitude", longitude)
    tab.press("enter")
    expect says(tab, longitude_notice) == (is_said, is_said)
  }
}

test "the notice about the longitude comes before the request about an odd hour" {
  tab = open_tab("/")
  tab.click("Clock")
  tab.click("Use my clock")
  tab.type("Zone in winter", "UTC-6")
  expect tab.texts(css(".gaps li, .doubt")) == ["8:14–11:25", longitude_notice, odd_hour]
  lines = download(tab)
  expect lines[lines.size - 9..lines.size - 5] == [
    "Clock: longitude 0°, on UTC-6 with no summer time",
    "Times are clock time, and the sun is highest at 6:06.",
    longitude_notice,
    odd_hour,
  ]
}

test "the findings and the download ask about every clock that needs it, and no other" {
  set_time_limit(2m)
  for seed in 0..24 {
    drawn = samples.timed_design_from(seed)
    longitude: Longitude = [0.0, drawn.clock.longitude, 0.001][seed % 3]
    clock = LocalClock { ..drawn.clock, is_on: seed % 4 != 0, longitude }
    tab = open_with(Design { ..drawn, clock })
    is_unset = clock.is_on and seed % 3 == 0
    is_odd = not (10 * 60 <= clock.midday(drawn.day) <= 16 * 60)
    expect says(tab, longitude_notice) == (is_unset, is_unset)
    expect says(tab, odd_hour) == (is_odd, is_odd)
    tab.close()
  }
}
