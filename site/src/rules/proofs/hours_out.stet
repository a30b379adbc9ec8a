// Why the minutes in which the dog is out take in every moment of its hours, and no other.
part of shade

// Whether a minute in which the dog is out has a check with this light at one end.
spec fn is_found_while_out(checks: [Light], hours_out: [Period], light: Light) -> Bool {
  any i in 1..checks.size {
    is_out(hours_out, i - 1) and (checks[i - 1] == light or checks[i] == light)
  }
}

proof fn checks_cover_hours_out(day: Day, light: Light) {
  spec hours = day.design.hours_out()
  claim is_found_while_out(day.checks, hours, light) == is_ever_while_out(day.design, light)

  ends_meet(day.design)

  prove every minute in 0..=minutes_in_day {
    if is_during(hours, minute) and true_light(day.design, minute) == light {
      is_found_while_out(day.checks, hours, light)
    }
  } by {
    // A moment ends one minute and starts another, and the dog is out for at least one of them.
    spec (before, after) = (
      if minute == 0 { minutes_in_day } else { minute },
      if minute == minutes_in_day { 1 } else { minute + 1 },
    )
    prove day.checks[before] == light and day.checks[after - 1] == light
  }
}

// The two ends of the date have the same sun.
proof fn ends_meet(design: Design) {
  claim true_light(design, 0) == true_light(design, minutes_in_day)
}
