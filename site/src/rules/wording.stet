// What's said about a design. Shade is spoken of as shade alone, and never as how hot the dog will
// be.
import ./calendar
import ./design { Design }
import ./hazards { Hazard }
import ./shade { Day, Spell }
import ./step { Step }
import ./units

pub const heat_warning = "Shade is not proof of a safe temperature. A thick-coated dog can overheat in full shade, so give it water, watch it, and bring it indoors on hot or humid days."

// A finding can only be made here, so there's none that comes without the warning.
pub type Finding { pub readonly headline: Text, pub readonly warning: Text }
  claim @warning == heat_warning

pub fn Finding.new(design: Design, day: Day) -> Finding {
  date = calendar.date(design.day)
  headline = if not day.has_sun() {
    "The sun doesn't rise on {date}"
  } else if day.gaps().is_empty() {
    "Shade to lie in all day on {date}"
  } else {
    "{units.duration(day.exposed_minutes())} with no shade on {date}"
  }

  Finding { headline, warning: heat_warning }
}

pub fn hours(spell: Spell) -> Text {
  "{units.time_of_day(spell.from)}–{units.time_of_day(spell.to)}"
}

// A title, and then the details.
pub fn explain(hazard: Hazard, design: Design) -> (Text, Text) {
  match hazard {
    :step(found) => ("The doghouse is a step over the fence.", explain_step(found, design))
    :low_fence => (
      "The fence is too low.",
      "This dog scrambles up {units.meters(design.dog.jump)} from the ground.",
    )
    :climbable(sides) => (
      "Chain link is a ladder.",
      "A paw fits in it, on the {sides.map(side => side.name).join(" and ")}.",
    )
    :digging => ("Nothing stops digging.", "Add a guard along the foot of the fence.")
    :single_gate => ("There's only one gate.", "A dog can slip past you as you open it.")
    :house_at_gate => ("The doghouse blocks the gate.", "The dog can't get in, so no shade counts.")
    :wall_at_gate => ("A wall is in the gate's way.", "The outermost gate needs 1 m to swing open.")
  }
}

fn explain_step(step: Step, design: Design) -> Text {
  is_fence = hazards.is_unroofed(design, step.side)
  goal = if is_fence { "the top of the {step.side.name} side" } else { "the solid roof's edge" }
  distance = if step.distance() == 0 {
    "right overhead"
  } else {
    "{units.meters(step.distance())} away"
  }

  "From its roof, {goal} is {units.meters(step.rise)} up and {distance}."
}
