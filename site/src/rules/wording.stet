// What's said about a day's shade. It's said of shade alone, and never of how hot the dog will be.
import ./calendar
import ./design { Design }
import ./shade { Day, Spell }
import ./units

pub const heat_warning = "Shade is not proof of a safe temperature. A thick-coated dog can overheat in full shade, so give it water, watch it, and bring it indoors on hot or humid days."

// A finding can only be made here, so there's none that comes without the warning.
pub type Finding { pub readonly headline: Text, pub readonly warning: Text }
  claim @warning == heat_warning

pub fn Finding.new(design: Design, day: Day) -> Finding {
  date = calendar.date(design.day)
  headline = if not day.has_sun() {
    "The sun doesn't rise on {date}"
  } else if day.gaps().is_empty() {
    "Shade to lie in all day on {date}"
  } else {
    "{units.duration(day.exposed_minutes())} with no shade on {date}"
  }

  Finding { headline, warning: heat_warning }
}

pub fn hours(spell: Spell) -> Text {
  "{units.time_of_day(spell.from)}–{units.time_of_day(spell.to)}"
}
