// The plan as plain text, to take to a shop or a builder.
import ./clock_wording
import ./design { Design }
import ./hazard_wording
import ./hazards
import ./shade { Day, Spell }
import ./shade_wording { Finding, heat_warning }
import ./shopping
import ./units

pub fn text(design: Design) -> Text {
  claim result.ends_with("{heat_warning}\n")

  day = Day(design)
  finding = Finding(day)
  var lines: List<Text> = [
    "Shady Run: {units.by(design.width, design.depth)}, at latitude {design.latitude}°, facing {units.direction(F64(design.facing))}",
    "",
    "Kit list",
  ]
  for line in shopping.list(design) {
    lines.push(
      if line.size.is_empty() {
        "  {line.count} × {line.item}"
      } else {
        "  {line.count} × {line.item}, {line.size}"
      }
    )
  }

  for note in shopping.notes(design) { lines.extend(["", note]) }
  for hazard in hazards.find(design) {
    (title, detail) = hazard_wording.explain(hazard, design)
    lines.extend(["", "Weak spot: {title} {detail}"])
  }

  if hazard_wording.room_to_spare(design) is some(note) { lines.extend(["", note]) }
  if design.clock.is_on { lines.append(clock_lines(design)) }
  lines.extend(["", finding.headline])
  lines.append(gap_lines(day.gaps_while_out(), design))
  if design.has_hours_out() {
    others = day.gaps_at_other_hours()
    if not others.is_empty() { lines.extend(["At other hours"] + gap_lines(others, design)) }
    lines.push(shade_wording.whole_day(day))
  }

  "{lines.join("\n")}\n\n{finding.warning}\n"
}

fn gap_lines(gaps: [Spell], design: Design) -> List<Text> {
  gaps.map(gap => "  {shade_wording.hours(gap)} {clock_wording.kind_of_time(design)}")
}

fn clock_lines(design: Design) -> List<Text> {
  clock = design.clock
  summer = if clock.summer_time == :no_summer_time { "no" } else { clock.summer_time.label }
  var lines: List<Text> = [
    "",
    "Clock: longitude {clock.longitude}°, on {units.zone(clock.zone)} with {summer} summer time",
    clock_wording.midday(design),
  ]
  lines.append(clock_wording.doubts(design))
  if design.has_hours_out() {
    lines.push("The dog is out {clock_wording.hours_out(design)} clock time.")
  }

  lines
}
