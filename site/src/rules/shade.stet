// Whether the dog has shade, at one moment and through a day.
import ./bed { Bed, counts_as_shade }
import ./design { Design }
import ./geometry { Rect }
import ./reach { Ground }
import ./shadows { Solid }
import ./sun { Sun, minutes_in_day }

// The day is checked this often, in minutes.
pub const interval = 5

pub type Light = night | shaded | exposed

// What's worked out once for a design, and then used at each time of its day.
pub type Survey {
  pub readonly design: Design,
  pub readonly ground: Ground,
  pub readonly solids: List<Solid>,
}

pub fn Survey.new(design: Design) -> Survey {
  Survey { design, ground: Ground(design), solids: shadows.solids(design) }
}

pub fn Survey.bed_in(self, sun: Sun) -> Bed? {
  claim if result is some(found) { counts_as_shade(found, @ground, @sunlit(sun), @design.dog) }

  sunlit = @sunlit(sun)
  found = try bed.find(@ground, sunlit, @design.dog)
  found.centered(@ground, sunlit, @design.dog)
}

fn Survey.sunlit(self, sun: Sun) -> List<Rect> { shadows.sunlit(@ground.floor, @solids, sun) }

pub fn Survey.light_at(self, minute: Int) -> Light {
  spec sunlit = @sunlit(Sun(@design, minute))
  claim (result == :night) == not Sun(@design, minute).is_up()
  claim if result == :shaded {
    any found: Bed { counts_as_shade(found, @ground, sunlit, @design.dog) }
  }

  sun = Sun(@design, minute)
  if not sun.is_up() { return :night }
  if bed.find(@ground, @sunlit(sun), @design.dog) is none { :exposed } else { :shaded }
}

// A stretch of the day, in minutes.
pub data Spell { from: Int, to: Int, light: Light }

pub fn Spell.length(self) -> Int { @to - @from }

pub data Day { spells: List<Spell> }

pub fn Day.new(design: Design) -> Day {
  survey = Survey(design)
  checks = List.filled_by(minutes_in_day / interval + 1, i => survey.light_at(i * interval))
  Day { spells: spells_from(checks) }
}

pub fn Day.gaps(self) -> List<Spell> { @spells.filter(spell => spell.light == :exposed) }

pub fn Day.exposed_minutes(self) -> Int { @gaps().sum(gap => gap.length()) }

pub fn Day.has_sun(self) -> Bool { @spells.any(spell => spell.light != :night) }

// The time between two checks takes the worse of them, so that a gap is never reported short.
table between(before: Light, after: Light) -> Light {
  :exposed | _        => :exposed
  _        | :exposed => :exposed
  :night   | :night   => :night
  _        | _        => :shaded
}

fn spells_from(checks: [Light]) -> List<Spell> {
  require checks.size >= 2

  // The spells fill the day, in order.
  claim result.size > 0
    and result[0].from == 0
    and result[result.size - 1].to == (checks.size - 1) * interval
  claim every i in 1..result.size {
    result[i].from == result[i - 1].to and result[i].light != result[i - 1].light
  }

  // No spell but a gap so much as touches a check that found no shade.
  claim every spell in result {
    every i in 0..checks.size {
      if spell.from <= i * interval <= spell.to and checks[i] == :exposed {
        spell.light == :exposed
      }
    }
  }

  // The gaps add up to just the intervals that have such a check at one end or both.
  claim result.sum(spell => if spell.light == :exposed { spell.to - spell.from } else { 0 })
    == interval
      * range_list(1, checks.size).count(i => checks[i - 1] == :exposed or checks[i] == :exposed)

  var spells = List<Spell>()
  for i in 1..checks.size {
    light = between(checks[i - 1], checks[i])
    if spells.last() is some(last) and last.light == light {
      spells[spells.size - 1].to = i * interval
    } else {
      spells.push(Spell { from: (i - 1) * interval, to: i * interval, light })
    }
  }

  spells
}
