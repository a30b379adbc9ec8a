// What's said about a design. Shade is spoken of as shade alone, and never as how hot the dog will
// be.
import ./calendar
import ./design { Design, Wall }
import ./geometry { Side }
import ./hazards { Hazard }
import ./periods { is_during }
import ./remedies { Advice }
import ./shade {
  Day, Light, Spell, check_count, has_shade, interval, is_ever_while_out, true_light,
}
import ./step { Step }
import ./sun { Sun }
import ./units

pub const heat_warning = "Shade is not proof of a safe temperature. A thick-coated dog can overheat in full shade, so give it water, watch it, and bring it indoors on hot or humid days."

// A finding can only be made here, so there's none that comes without the warning.
pub type Finding { pub readonly headline: Text, pub readonly warning: Text }
  claim @warning == heat_warning

spec fn is_ever(design: Design, light: Light) -> Bool {
  any i in 0..check_count { true_light(design, i * interval) == light }
}

pub fn Finding.new(day: Day) -> Finding {
  spec on = calendar.date(day.design.day)
  claim if not day.design.has_hours_out() {
    result.headline
      == if is_ever(day.design, :exposed) {
        "{units.duration(day.exposed_minutes())} with no shade on {on}"
      } else if is_ever(day.design, :shaded) {
        "Shade to lie in all day on {on}"
      } else {
        "The sun doesn't rise on {on}"
      }
  }

  claim if day.design.has_hours_out() {
    result.headline
      == if is_ever_while_out(day.design, :exposed) {
        "{units.duration(day.exposed_minutes_while_out())} with no shade while the dog is out on {on}"
      } else if is_ever_while_out(day.design, :shaded) {
        "Shade to lie in while the dog is out on {on}"
      } else {
        "The sun isn't up while the dog is out on {on}"
      }
  }

  // It never promises shade to a dog that has none at some minute when it's out. With no hours
  // out, that's any minute of the day.
  claim if result.headline.starts_with("Shade") {
    every minute in 0..=24 * 60 {
      sun = Sun(day.design, minute)
      not is_during(day.design.hours_out(), minute) or not sun.is_up() or has_shade(day.design, sun)
    }
  }

  headline = if day.design.has_hours_out() {
    headline_while_out(day)
  } else {
    headline_all_day(day)
  }

  prove if headline.starts_with("Shade") {
    headline[0] == 'S' and not is_ever_while_out(day.design, :exposed)
  }

  Finding { headline, warning: heat_warning }
}

fn headline_all_day(day: Day) -> Text {
  date = calendar.date(day.design.day)
  if not day.has_sun() {
    "The sun doesn't rise on {date}"
  } else if day.gaps().is_empty() {
    "Shade to lie in all day on {date}"
  } else {
    "{units.duration(day.exposed_minutes())} with no shade on {date}"
  }
}

fn headline_while_out(day: Day) -> Text {
  (date, minutes) = (calendar.date(day.design.day), day.exposed_minutes_while_out())
  if not day.has_sun_while_out() {
    "The sun isn't up while the dog is out on {date}"
  } else if minutes == 0 {
    "Shade to lie in while the dog is out on {date}"
  } else {
    "{units.duration(minutes)} with no shade while the dog is out on {date}"
  }
}

// This goes under the gaps at other hours.
pub fn whole_day(day: Day) -> Text {
  minutes = day.exposed_minutes()
  if minutes == 0 {
    "The whole day has no gaps."
  } else {
    "The whole day has {units.duration(minutes)} with no shade."
  }
}

// The headline in brief, for a row of the year's chart.
pub fn total(day: Day) -> Text {
  claim result
    == if is_ever(day.design, :exposed) {
      units.duration(day.exposed_minutes())
    } else if is_ever(day.design, :shaded) {
      "No gaps"
    } else {
      "No sun"
    }

  if not day.has_sun() {
    "No sun"
  } else if day.gaps().is_empty() {
    "No gaps"
  } else {
    units.duration(day.exposed_minutes())
  }
}

pub fn total_while_out(day: Day) -> Text {
  claim result
    == if is_ever_while_out(day.design, :exposed) {
      units.duration(day.exposed_minutes_while_out())
    } else if is_ever_while_out(day.design, :shaded) {
      "No gaps"
    } else {
      "No sun"
    }

  minutes = day.exposed_minutes_while_out()
  if not day.has_sun_while_out() {
    "No sun"
  } else if minutes == 0 {
    "No gaps"
  } else {
    units.duration(minutes)
  }
}

// What comes of following a suggestion.
pub fn outcome(advice: Advice) -> Text {
  claim result.starts_with("closes every gap") == (advice.minutes_in_all == 0)
  claim if result.starts_with("leaves none")
      and 0 <= advice.minutes_while_out <= advice.minutes_in_all {
    advice.minutes_while_out == 0
  }

  in_all = units.duration(advice.minutes_in_all)
  match (advice.remedy.design.has_hours_out(), advice.minutes_while_out, advice.minutes_in_all) {
    (false, _, 0) => "closes every gap"
    (false, _, _) => "leaves {in_all}"
    (true, _, 0) => "closes every gap, while the dog is out and at other hours"
    (true, 0, _) => "leaves none while the dog is out, and {in_all} in the whole day"
    (true, minutes, _) =>
      "leaves {units.duration(minutes)} while the dog is out, and {in_all} in the whole day"
  }
}

pub fn hours(spell: Spell) -> Text {
  "{units.time_of_day(spell.from)}–{units.time_of_day(spell.to)}"
}

pub fn hours_out(design: Design) -> Text {
  design.hours_out()
    .map(period => "{units.time_of_day(period.from)}–{units.time_of_day(period.end())}")
    .join(", ")
}

pub fn kind_of_time(design: Design) -> Str {
  if design.clock.is_on { "clock time" } else { "sun time" }
}

pub fn midday(design: Design) -> Text {
  time = units.time_of_day(design.clock.midday(design.day))
  "Times are {kind_of_time(design)}, and the sun is highest at {time}."
}

const unset_longitude = "Your longitude is still 0, so these times may be wrong. Give yours under Clock, or pick a town there."

const odd_hour =
  "That's an odd hour for the sun to be highest. Check the longitude's sign and the zone."

pub fn clock_doubts(design: Design) -> List<Text> {
  claim result.has(unset_longitude) == (design.clock.is_on and design.clock.longitude == 0.0)

  clock = design.clock
  var doubts = List<Text>()
  if clock.is_on and clock.longitude == 0.0 { doubts.push(unset_longitude) }
  if clock.is_doubtful(design.day) { doubts.push(odd_hour) }
  doubts
}

pub fn off_center(wall: Wall) -> Text {
  if wall.shift == 0 { return units.meters(0) }
  toward = if wall.shift > 0 { wall.side.next() } else { wall.side.previous() }
  "{units.meters(wall.shift.abs())} toward the {toward.name}"
}

// The corner that places along a side are measured from.
pub table first_corner(side: Side) -> Str {
  :front => "front left"
  :right => "front right"
  :back  => "back right"
  :left  => "back left"
}

// This isn't a weak spot.
pub fn room_to_spare(design: Design) -> Text? {
  spare = try step.room_to_spare(design)
  "The doghouse is out of range, with {spare} cm to spare: the nearest way out is that far beyond the dog's leap."
}

// A title, and then the details.
pub fn explain(hazard: Hazard, design: Design) -> (Text, Text) {
  match hazard {
    :step(found) => ("The doghouse is a step over the fence.", explain_step(found, design))
    :low_fence => (
      "The fence is too low.",
      "This dog scrambles up {units.meters(design.dog.jump)} from the ground.",
    )
    :climbable(sides) => ("Chain link is a ladder.", explain_ladder(sides, design))
    :digging => ("Nothing stops digging.", "Add a guard along the foot of the fence.")
    :single_gate => ("There's only one gate.", "A dog can slip past you as you open it.")
    :house_at_gate => ("The doghouse blocks the gate.", "The dog can't get in, so no shade counts.")
    :wall_at_gate => ("A wall is in the gate's way.", "The outermost gate needs 1 m to swing open.")
  }
}

fn explain_step(step: Step, design: Design) -> Text {
  is_fence = hazards.is_unroofed(design, step.side)
  goal = if is_fence { "the top of the {step.side.name} side" } else { "the solid roof's edge" }
  distance = if step.distance() == 0 {
    "right overhead"
  } else {
    "{units.meters(step.distance())} away"
  }

  "From its roof, {goal} is {units.meters(step.rise)} up and {distance}."
}

fn explain_ladder(sides: [Side], design: Design) -> Text {
  footholds = "A paw fits in it, on the {sides.map(side => side.name).join(" and ")}."
  roofed = sides.first_where(side => not hazards.is_unroofed(design, side)) else return footholds
  "{footholds} From the top of the {roofed.name} side, the solid roof's edge is within the dog's leap."
}
