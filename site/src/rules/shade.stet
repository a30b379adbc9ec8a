// Whether the dog has shade, at one moment and through a day.
import ./bed { Bed, counts_as_shade }
import ./design { Design, has_legs, in_sun_time, without_legs }
import ./geometry { Rect }
import ./periods { Period, is_during, is_out }
import ./reach { Ground }
import ./shadows { Solid }
import ./sun { Sun, minutes_in_day }

part proofs/clock
part proofs/hours_out
part proofs/legs

// There's a check at each minute from 0:00 to 24:00, so a minute is also the index of its check.
const check_count = minutes_in_day + 1

pub type Light = night | shaded | exposed

// Whether any patch of this design's ground counts as shade for its dog, under this sun.
pub spec fn has_shade(design: Design, sun: Sun) -> Bool {
  any found: Bed { is_bed_in(design, sun, found) }
}

spec fn is_bed_in(design: Design, sun: Sun, found: Bed) -> Bool {
  sunlit = shadows.sunlit(Ground(design), shadows.solids(design), sun, design.dog.height)
  counts_as_shade(found, Ground(design), sunlit, design.dog)
}

// What a check of this design at this minute has to find.
pub spec fn true_light(design: Design, minute: Int) -> Light {
  opaque

  sun = Sun(design, minute)
  if not sun.is_up() { :night } else if has_shade(design, sun) { :shaded } else { :exposed }
}

// Whether there's a minute of the day with this light.
pub spec fn is_ever(design: Design, light: Light) -> Bool {
  any minute in 0..=24 * 60 { true_light(design, minute) == light }
}

// Whether there's a minute of the hours out, or of the whole day if there are none, with this
// light.
pub spec fn is_ever_while_out(design: Design, light: Light) -> Bool {
  any minute in 0..=24 * 60 {
    is_during(design.hours_out(), minute) and true_light(design, minute) == light
  }
}

// What's worked out once for a design, and then used at each time of its day.
pub type Survey {
  pub readonly design: Design,
  pub readonly ground: Ground,
  pub readonly solids: List<Solid>,
}
  claim @ground == Ground(@design) and identical(@solids, shadows.solids(@design))

pub fn Survey.new(design: Design) -> Survey {
  claim identical(result.design, design)

  Survey { design, ground: Ground(design), solids: shadows.solids(design) }
}

pub fn Survey.bed_in(self, sun: Sun) -> Bed? {
  claim if result is some(found) { is_bed_in(@design, sun, found) }
  claim if result is none { not has_shade(@design, sun) }

  sunlit = @sunlit(sun)
  found = try bed.find(@ground, sunlit, @design.dog)
  found.centered(@ground, sunlit, @design.dog)
}

fn Survey.sunlit(self, sun: Sun) -> List<Rect> {
  shadows.sunlit(@ground, @solids, sun, @design.dog.height)
}

pub fn Survey.light_at(self, minute: Int) -> Light {
  claim result == true_light(@design, minute)

  sun = Sun(@design, minute)
  if not sun.is_up() { return :night }
  if bed.find(@ground, @sunlit(sun), @design.dog) is none { :exposed } else { :shaded }
}

// A stretch of the day, in minutes. The dog is out for all of it, or for none.
pub data Spell { from: Int, to: Int, light: Light, is_out: Bool }

pub fn Spell.length(self) -> Int { @to - @from }

// How many minutes have a check with no shade at one end or both.
pub spec fn minutes_in_sun(checks: [Light]) -> Int {
  range_list(1, checks.size).count(i => checks[i - 1] == :exposed or checks[i] == :exposed)
}

// Those of them in which the dog is out.
pub spec fn minutes_out_in_sun(checks: [Light], hours_out: [Period]) -> Int {
  range_list(1, checks.size)
    .count(i => (checks[i - 1] == :exposed or checks[i] == :exposed) and is_out(hours_out, i - 1))
}

// Whether the spells fill the time from the first check to the last, in order.
spec fn fill_day(spells: [Spell], checks: [Light]) -> Bool {
  spells.size > 0
    and spells[0].from == 0
    and spells[spells.size - 1].to == checks.size - 1
    and (every i in 1..spells.size {
      spells[i].from == spells[i - 1].to
        and (spells[i].light != spells[i - 1].light or spells[i].is_out != spells[i - 1].is_out)
    })
    and every spell in spells { 0 <= spell.from < spell.to <= checks.size - 1 }
}

// Whether a spell says what was found at the ends of each of its minutes, and whether the dog is
// out then.
spec fn is_true_to(spell: Spell, checks: [Light], hours_out: [Period]) -> Bool {
  every i in 1..checks.size {
    if spell.from < i <= spell.to {
      (spell.light == :exposed) == (checks[i - 1] == :exposed or checks[i] == :exposed)
        and (spell.light == :night) == (checks[i - 1] == :night and checks[i] == :night)
        and spell.is_out == is_out(hours_out, i - 1)
    }
  }
}

spec fn tell_of(spells: [Spell], checks: [Light], hours_out: [Period]) -> Bool {
  fill_day(spells, checks)
    and (every spell in spells { is_true_to(spell, checks, hours_out) })
    and (every i in 1..checks.size {
      any spell in spells { spell.from < i <= spell.to }
    })
    and spells.sum(spell => if spell.light == :exposed { spell.to - spell.from } else { 0 })
      == minutes_in_sun(checks)
    and spells.sum(spell => if spell.light == :exposed and spell.is_out {
      spell.to - spell.from
    } else {
      0
    }) == minutes_out_in_sun(checks, hours_out)
}

// The time between two checks takes the worse of them, so that a gap is never reported short.
table between(before: Light, after: Light) -> Light {
  :exposed | _        => :exposed
  _        | :exposed => :exposed
  :night   | :night   => :night
  _        | _        => :shaded
}

fn spells_from(checks: [Light], hours_out: [Period]) -> List<Spell> {
  require checks.size >= 2

  claim tell_of(result, checks, hours_out)

  // No spell but a gap so much as touches a check that found no shade.
  claim every spell in result {
    every i in 0..checks.size {
      if spell.from <= i <= spell.to and checks[i] == :exposed { spell.light == :exposed }
    }
  }

  var spells = List<Spell>()
  for i in 1..checks.size {
    invariant if i == 1 { spells.is_empty() } else { fill_day(spells, checks[..i]) }
    invariant every spell in spells { is_true_to(spell, checks, hours_out) }

    // No minute so far has been left out.
    invariant every j in 1..i {
      any spell in spells { spell.from < j <= spell.to }
    }

    light = between(checks[i - 1], checks[i])
    is_dog_out = is_out(hours_out, i - 1)
    if spells.last() is some(last) and last.light == light and last.is_out == is_dog_out {
      spells[spells.size - 1].to = i
    } else {
      spells.push(Spell { from: i - 1, to: i, light, is_out: is_dog_out })
    }
  }

  spells
}

// A day can only be made here, and keeps its design, so it can't be taken for another design's.
pub type Day {
  pub readonly design: Design,
  pub readonly checks: List<Light>,
  pub readonly spells: List<Spell>,
}
  // Every minute from 0:00 to 24:00 is judged, and the spells say what was found.
  claim @checks.size == 24 * 60 + 1
  claim every minute in 0..=24 * 60 { @checks[minute] == true_light(@design, minute) }
  claim tell_of(@spells, @checks, @design.hours_out())

pub fn Day.new(design: Design) -> Day {
  claim identical(result.design, design)

  survey = Survey(design)
  checks = List.filled_by(check_count, minute => survey.light_at(minute))
  Day { design, spells: spells_from(checks, design.hours_out()), checks }
}

// The whole day.

pub fn Day.has_sun(self) -> Bool {
  claim result == any light in @checks { light != :night }

  prove every spell in @spells {
    if spell.light != :night {
      @checks[spell.to - 1] != :night or @checks[spell.to] != :night
    }
  }

  @spells.any(spell => spell.light != :night)
}

// These are the hours that the page and the download list, cut where the dog goes out or comes in.
pub fn Day.gaps(self) -> List<Spell> {
  claim result.is_empty() == not @checks.has(:exposed)

  // No minute of the day at which the dog has no shade is left out of them.
  claim every minute in 0..=24 * 60 {
    if true_light(@design, minute) == :exposed {
      any gap in result { gap.from <= minute <= gap.to }
    }
  }

  // Every minute in them has a check with no shade at one end.
  claim every gap in result {
    gap.light == :exposed and is_true_to(gap, @checks, @design.hours_out())
  }

  claim result.sum(gap => gap.to - gap.from) == minutes_in_sun(@checks)

  @spells.filter(spell => spell.light == :exposed)
}

pub fn Day.exposed_minutes(self) -> Int {
  claim result == minutes_in_sun(@checks)
  claim (result > 0) == @checks.has(:exposed)

  @gaps().sum(gap => gap.length())
}

// The minute at which to show a gap in the model.
pub fn Day.minute_to_show(self, gap: Spell) -> Int {
  require @gaps().has(gap)
  claim gap.from <= result <= gap.to and true_light(@design, result) == :exposed

  // A gap may hold a lone check that found shade, but never two in a row.
  middle = (gap.from + gap.to) / 2
  if @checks[middle] == :exposed { middle } else { middle + 1 }
}

// The hours when the dog is out, which are the whole day if none are given.

pub fn Day.has_sun_while_out(self) -> Bool {
  claim result == (is_ever_while_out(@design, :exposed) or is_ever_while_out(@design, :shaded))

  proof checks_cover_hours_out(self, :exposed)
  proof checks_cover_hours_out(self, :shaded)
  prove every spell in @spells {
    if spell.is_out and spell.light != :night {
      is_out(@design.hours_out(), spell.to - 1)
        and (@checks[spell.to - 1] != :night or @checks[spell.to] != :night)
    }
  }

  @spells.any(spell => spell.is_out and spell.light != :night)
}

pub fn Day.gaps_while_out(self) -> List<Spell> {
  claim every gap in result { @gaps().has(gap) and gap.is_out }
  claim every gap in @gaps() { result.has(gap) or not gap.is_out }
  claim result.sum(gap => gap.to - gap.from) == minutes_out_in_sun(@checks, @design.hours_out())

  @spells.filter(spell => spell.light == :exposed and spell.is_out)
}

pub fn Day.exposed_minutes_while_out(self) -> Int {
  claim result == minutes_out_in_sun(@checks, @design.hours_out())
  claim (result > 0) == is_ever_while_out(@design, :exposed)

  proof checks_cover_hours_out(self, :exposed)
  prove (minutes_out_in_sun(@checks, @design.hours_out()) > 0)
    == is_found_while_out(@checks, @design.hours_out(), :exposed)

  @gaps_while_out().sum(gap => gap.length())
}

pub fn Day.gaps_at_other_hours(self) -> List<Spell> {
  claim every gap in result { @gaps().has(gap) and not gap.is_out }
  claim every gap in @gaps() { result.has(gap) or gap.is_out }
  claim result.sum(gap => gap.to - gap.from)
    == minutes_in_sun(@checks) - minutes_out_in_sun(@checks, @design.hours_out())

  @spells.filter(spell => spell.light == :exposed and not spell.is_out)
}
