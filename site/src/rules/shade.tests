import ./design { Dog, Styles, Wall }
import ./local_clock { LocalClock }
import ./rays
import ./samples { on_equator, out }

fn times_of(spells: [Spell]) -> List<(Int, Int)> { spells.map(spell => (spell.from, spell.to)) }

test "a gap runs from the last check that found shade to the next" {
  spells = spells_from([:night, :night, :shaded, :shaded, :exposed, :shaded, :night], [])
  expect times_of(spells) == [(0, 1), (1, 3), (3, 5), (5, 6)]
  expect spells.map(spell => spell.light) == [:night, :shaded, :exposed, :shaded]
}

test "a bare mesh run has no shade from sunrise to sunset" {
  // The sun is up from 4:17 to 19:43.
  expect times_of(Day(Design { day: 172 }).gaps()) == [(4 * 60 + 17, 19 * 60 + 43)]
}

test "solid ends shade the morning and the evening, until their shadows are narrower than the dog" {
  // The fence is 150 cm higher than the dog. That shades 70 cm with the sun 25.02° from overhead,
  // or just over 100 minutes from noon.
  design = Design { ..on_equator, styles: Styles { left: :solid, right: :solid } }
  expect times_of(Day(design).gaps()) == [(720 - 101, 720 + 101)]
  expect Day(Design { ..design, cover: :dense_cloth }).gaps().is_empty()
}

test "a cover's shadow counts only while it falls in the run" {
  // The cover is on the west 2 m. The last 70 cm of its shadow leave the run when the sun is
  // atan(130 / 180) = 35.8° to the east, or atan(530 / 180) = 71.2° to the west.
  day = Day(Design { ..on_equator, cover: :dense_cloth })
  shaded = day.spells.filter(spell => spell.light == :shaded)
  expect times_of(shaded) == [(720 - 143, 720 + 284)]
}

test "a wall to the east shades the morning alone" {
  // At the dog's height, the shadow is 170 cm long with the sun atan(170 / 270) = 32.2° from
  // overhead.
  day = Day(Design { ..on_equator, walls: [Wall { side: :right, gap: 100, height: 300 }] })
  expect day.gaps().first()?.from == 720 - 129
  expect day.gaps().size == 1
}

test "a gap of a few minutes, between one shadow and the next, is found" {
  // The wall's shadow is too narrow once the sun is atan(130 / 280) = 24.9° from overhead, just
  // after 10:20. The cover's isn't wide enough until atan(80 / 180) = 24.0°, just after 10:24.
  design = Design {
    ..on_equator,
    walls: [Wall { side: :right, gap: 60, height: 310 }],
    styles: Styles { left: :solid },
    cover: :dense_cloth,
    cover_reach: 150,
  }

  expect times_of(Day(design).gaps()) == [(10 * 60 + 20, 10 * 60 + 25)]
}

test "a polar night has no gaps, and a midnight sun can be one long gap" {
  night = Day(Design { latitude: 80.0, day: 355 })
  expect not night.has_sun() and night.exposed_minutes() == 0
  expect Day(Design { latitude: -90.0, day: 355 }).exposed_minutes() == 24 * 60
}

// The times come from exact shadows. Rounding may make a gap up to 15 minutes longer at either end,
// and a minute shorter at most.
fn expect_gaps(design: Design, exact: [(Int, Int)]) {
  gaps = Day(design).gaps()
  expect gaps.size == exact.size
  for i, (from, to) in exact {
    expect from - 15 <= gaps[i].from <= from + 1 and to - 1 <= gaps[i].to <= to + 15
  }
}

test "a low doghouse that shades the ground, and not the dog's back, leaves a gap" {
  design = Design {
    styles: Styles { left: :solid },
    cover: :dense_cloth,
    cover_side: :front,
    cover_reach: 100,
    house: :sled_box,
  }

  expect_gaps(design, [(6 * 60 + 30, 7 * 60 + 3)])
}

test "legs let a low sun in under the doghouse, and keep a higher one off for longer" {
  // The lodge stands from x = 250 to 360. On the ground, it shades the dog from sunrise until the
  // sun is atan((85 - 30) / 70) = 38.2° high. On legs, that's atan(85 / 70) = 50.5°, but the sun
  // gets under it to a dog by the left fence until it's atan(30 / 290) = 5.9° high.
  lodged = Design { ..on_equator, house: :lodge, is_house_turned: true }
  expect times_of(Day(lodged).gaps()) == [(360 + 152, 1080 - 152)]
  expect times_of(Day(Design { ..lodged, leg_length: 30 }).gaps())
    == [(359, 360 + 24), (360 + 202, 1080 - 202), (1080 - 25, 1081)]
}

test "the higher the dog, the sooner a slanting sun gets under narrow cloth" {
  for (height, start) in [(20, 15 * 60 + 42), (30, 14 * 60 + 58), (40, 14 * 60 + 25)] {
    design = Design { ..on_equator, cover: :dense_cloth, cover_reach: 100, dog: Dog { height } }
    expect_gaps(design, [(5 * 60 + 59, 11 * 60 + 23), (start, 18 * 60 + 1)])
  }
}

test "cloth over the whole run and a large lodge shade all of the dog, all day" {
  day = Day(Design { cover: :dense_cloth, cover_reach: 600, house: :lodge })
  expect day.has_sun() and day.gaps().is_empty()
}

const tromso = Design {
  latitude: 69.6,
  day: 172,
  cover: :dense_cloth,
  cover_reach: 600,
  clock: LocalClock { is_on: true, longitude: 19.0, zone: 60, summer_time: :european },
}

test "under a midnight sun, the clock moves the end of one gap to the start of the other" {
  expect times_of(Day(Design { ..tromso, clock: LocalClock {} }).gaps())
    == [(0, 5 * 60 + 11), (18 * 60 + 49, 24 * 60)]
  expect times_of(Day(tromso).gaps()) == [(0, 5 * 60 + 57), (19 * 60 + 35, 24 * 60)]
}

test "a period past midnight covers both ends of the date, and an overlap counts once" {
  day = Day(Design { ..tromso, periods: [out(22.0, 6.0), out(5.0, 7.0)] })
  expect times_of(day.gaps_while_out()) == [(0, 5 * 60 + 57), (22 * 60, 24 * 60)]
  expect times_of(day.gaps_at_other_hours()) == [(19 * 60 + 35, 22 * 60)]
  expect (day.exposed_minutes_while_out(), day.exposed_minutes()) == (7 * 60 + 57, 10 * 60 + 22)
}

test "a gap isn't cut where periods meet, or where one that's the whole day starts" {
  meeting = Day(Design { ..tromso, periods: [out(2.0, 3.0), out(1.0, 2.0), out(23.0, 0.0)] })
  expect times_of(meeting.gaps_while_out()) == [(60, 3 * 60), (23 * 60, 24 * 60)]
  whole = Day(Design { ..tromso, periods: [out(2.0, 2.0)] })
  expect whole.gaps_while_out() == Day(tromso).gaps() and whole.gaps_at_other_hours().is_empty()
}

test "the periods count for nothing while the clock is off" {
  design = Design { ..tromso, clock: LocalClock { ..tromso.clock, is_on: false } }
  expect Day(Design { ..design, periods: [out(1.0, 2.0)] }).spells == Day(design).spells
}

fn minutes_in(spells: [Spell]) -> List<Int> {
  var minutes = List<Int>()
  for spell in spells {
    for minute in spell.from..spell.to { minutes.push(minute) }
  }

  minutes
}

// This walks each period a minute at a time, until it comes to its end.
fn minutes_out(design: Design) -> Set<Int> {
  var minutes = Set<Int>()
  for period in if design.periods.is_empty() { [out(0.0, 0.0)] } else { design.periods } {
    var minute: Int = period.from
    loop {
      minutes.add(minute)
      minute = (minute + 1) % 1440
      if minute == period.to { break }
    }
  }

  minutes
}

test "each minute of a gap moves as far as noon does, and is listed once, in the right list" {
  for seed in 0..40 {
    design = samples.timed_design_from(seed)
    shift = design.clock.midday(design.day) - 720
    in_sun_time = minutes_in(Day(samples.design_from(seed)).gaps())
    moved = in_sun_time.map(minute => (minute + shift + 1440) % 1440).sorted()
    (day, inside) = (Day(design), minutes_out(design))
    expect minutes_in(day.gaps_while_out()) == moved.filter(minute => inside.has(minute))
    expect minutes_in(day.gaps_at_other_hours()) == moved.filter(minute => not inside.has(minute))
  }
}

test "no ray of sun reaches any part of a dog that's said to have shade" {
  var beds = 0
  for seed in 0..120 {
    design = samples.design_from(seed)
    (survey, things) = (Survey(design), rays.things_in(design))
    for minute in seed % 40..1440 by 40 {
      sun = Sun(design, minute)
      if not sun.is_up() { continue }

      // It's the one in a corner of the shade, where a mistake would show first.
      area = bed.find(survey.ground, survey.sunlit(sun), design.dog)?.area else continue
      beds += 1
      for across in 0..=8 {
        for along in 0..=8 {
          x = F64(area.left) + 0.001 + (F64(area.width()) - 0.002) * F64(across) / 8.0
          y = F64(area.front) + 0.001 + (F64(area.depth()) - 0.002) * F64(along) / 8.0
          is_lit = rays.is_lit(things, x, y, design.dog.height, sun.toward)
          expect (seed, minute, is_lit) == (seed, minute, false)
        }
      }
    }
  }

  expect beds > 1000
}
