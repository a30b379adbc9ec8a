// What's said about the shade. It's spoken of as shade alone, and never as how hot the dog will be.
import ./calendar
import ./periods { is_during }
import ./remedies { Advice }
import ./shade { Day, Spell, has_shade, is_ever, is_ever_while_out }
import ./sun { Sun }
import ./units

pub const heat_warning = "Shade is not proof of a safe temperature. A thick-coated dog can overheat in full shade, so give it water, watch it, and bring it indoors on hot or humid days."

// What the whole day, or its hours out, come to. Every headline and total puts one into words.
type Tally = no_sun | no_gaps | gaps(minutes: Int)

fn Tally.new(has_sun: Bool, exposed_minutes: Int) -> Tally {
  if not has_sun {
    :no_sun
  } else if exposed_minutes == 0 {
    :no_gaps
  } else {
    :gaps(exposed_minutes)
  }
}

fn Tally.all_day(day: Day) -> Tally { Tally(day.has_sun(), day.exposed_minutes()) }

fn Tally.while_out(day: Day) -> Tally {
  Tally(day.has_sun_while_out(), day.exposed_minutes_while_out())
}

// A finding can only be made here, so there's none that comes without the warning.
pub type Finding { pub readonly headline: Text, pub readonly warning: Text }
  claim @warning == heat_warning

pub fn Finding.new(day: Day) -> Finding {
  spec on = calendar.date(day.design.day)
  claim if not day.design.has_hours_out() {
    result.headline
      == if is_ever(day.design, :exposed) {
        "{units.duration(day.exposed_minutes())} with no shade on {on}"
      } else if is_ever(day.design, :shaded) {
        "Shade to lie in all day on {on}"
      } else {
        "The sun doesn't rise on {on}"
      }
  }

  claim if day.design.has_hours_out() {
    result.headline
      == if is_ever_while_out(day.design, :exposed) {
        "{units.duration(day.exposed_minutes_while_out())} with no shade while the dog is out on {on}"
      } else if is_ever_while_out(day.design, :shaded) {
        "Shade to lie in while the dog is out on {on}"
      } else {
        "The sun isn't up while the dog is out on {on}"
      }
  }

  // It never promises shade to a dog that has none at some minute when it's out. With no hours
  // out, that's any minute of the day.
  claim if result.headline.starts_with("Shade") {
    every minute in 0..=24 * 60 {
      sun = Sun(day.design, minute)
      not is_during(day.design.hours_out(), minute) or not sun.is_up() or has_shade(day.design, sun)
    }
  }

  headline = headline_for(day)
  prove if headline.starts_with("Shade") {
    headline[0] == 'S' and not is_ever_while_out(day.design, :exposed)
  }

  Finding { headline, warning: heat_warning }
}

// With no hours out, the dog is out for the whole day.
fn headline_for(day: Day) -> Text {
  on = calendar.date(day.design.day)
  match (day.design.has_hours_out(), Tally.while_out(day)) {
    (false, :no_sun) => "The sun doesn't rise on {on}"
    (false, :no_gaps) => "Shade to lie in all day on {on}"
    (false, :gaps(minutes)) => "{units.duration(minutes)} with no shade on {on}"
    (true, :no_sun) => "The sun isn't up while the dog is out on {on}"
    (true, :no_gaps) => "Shade to lie in while the dog is out on {on}"
    (true, :gaps(minutes)) => "{units.duration(minutes)} with no shade while the dog is out on {on}"
  }
}

// This goes under the gaps at other hours.
pub fn whole_day(day: Day) -> Text {
  match Tally.all_day(day) {
    :no_sun | :no_gaps => "The whole day has no gaps."
    :gaps(minutes) => "The whole day has {units.duration(minutes)} with no shade."
  }
}

// The headline in brief, for a row of the year's chart.
pub fn total(day: Day) -> Text {
  claim result
    == if is_ever(day.design, :exposed) {
      units.duration(day.exposed_minutes())
    } else if is_ever(day.design, :shaded) {
      "No gaps"
    } else {
      "No sun"
    }

  in_brief(Tally.all_day(day))
}

pub fn total_while_out(day: Day) -> Text {
  claim result
    == if is_ever_while_out(day.design, :exposed) {
      units.duration(day.exposed_minutes_while_out())
    } else if is_ever_while_out(day.design, :shaded) {
      "No gaps"
    } else {
      "No sun"
    }

  in_brief(Tally.while_out(day))
}

fn in_brief(tally: Tally) -> Text {
  match tally {
    :no_sun => "No sun"
    :no_gaps => "No gaps"
    :gaps(minutes) => units.duration(minutes)
  }
}

// What comes of following a suggestion.
pub fn outcome(advice: Advice) -> Text {
  claim result.starts_with("closes every gap") == (advice.minutes_in_all == 0)
  claim if result.starts_with("leaves none")
      and 0 <= advice.minutes_while_out <= advice.minutes_in_all {
    advice.minutes_while_out == 0
  }

  in_all = units.duration(advice.minutes_in_all)
  match (advice.remedy.design.has_hours_out(), advice.minutes_while_out, advice.minutes_in_all) {
    (false, _, 0) => "closes every gap"
    (false, _, _) => "leaves {in_all}"
    (true, _, 0) => "closes every gap, while the dog is out and at other hours"
    (true, 0, _) => "leaves none while the dog is out, and {in_all} in the whole day"
    (true, minutes, _) =>
      "leaves {units.duration(minutes)} while the dog is out, and {in_all} in the whole day"
  }
}

pub fn hours(spell: Spell) -> Text {
  "{units.time_of_day(spell.from)}–{units.time_of_day(spell.to)}"
}
