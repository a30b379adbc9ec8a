// What's said about the clock, and the hours when the dog is out.
import ./design { Design }
import ./units

pub fn hours_out(design: Design) -> Text {
  design.hours_out()
    .map(period => "{units.time_of_day(period.from)}–{units.time_of_day(period.end())}")
    .join(", ")
}

pub fn kind_of_time(design: Design) -> Str {
  if design.clock.is_on { "clock time" } else { "sun time" }
}

pub fn midday(design: Design) -> Text {
  time = units.time_of_day(design.clock.midday(design.day))
  "Times are {kind_of_time(design)}, and the sun is highest at {time}."
}

const unset_longitude = "Your longitude is still 0, so these times may be wrong. Give yours under Clock, or pick a town there."

const odd_hour =
  "That's an odd hour for the sun to be highest. Check the longitude's sign and the zone."

pub fn doubts(design: Design) -> List<Text> {
  claim result.has(unset_longitude) == (design.clock.is_on and design.clock.longitude == 0.0)

  clock = design.clock
  var found = List<Text>()
  if clock.is_longitude_unset() { found.push(unset_longitude) }
  if clock.has_odd_midday(design.day) { found.push(odd_hour) }
  found
}
