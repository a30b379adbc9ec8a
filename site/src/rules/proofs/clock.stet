// Why a clock only turns the day round, and so keeps its total.
part of shade

// The clock and the hours out never hide, lengthen or shorten a gap.
pub proof fn gaps_are_kept(timed: Day, plain: Day) {
  require identical(plain.design, in_sun_time(timed.design))

  // Every check is moved by the same number of minutes.
  spec lead = timed.design.clock.lead(timed.design.day)
  claim every i in 0..check_count {
    timed.checks[i] == plain.checks[(i - lead).floor_mod(minutes_in_day)]
  }

  claim timed.gaps_while_out().sum(gap => gap.to - gap.from)
      + timed.gaps_at_other_hours().sum(gap => gap.to - gap.from)
    == plain.exposed_minutes()
  claim timed.exposed_minutes() == plain.exposed_minutes()

  prove every i in 0..check_count {
    timed.checks[i] == plain.checks[(i - lead).floor_mod(minutes_in_day)]
  } by {
    light_follows_the_sun(timed.design, i)
  }

  ends_meet(plain.design)
  turning_keeps_total(timed.checks, plain.checks, lead)
}

spec fn gap_marks(checks: [Light]) -> [Bool] {
  range_list(1, checks.size).map(i => checks[i - 1] == :exposed or checks[i] == :exposed)
}

proof fn turning_keeps_total(turned: [Light], checks: [Light], lead: Int) {
  require turned.size == check_count and checks.size == check_count and 0 <= lead < minutes_in_day
  require checks[0] == checks[minutes_in_day]
  require every i in 0..check_count { turned[i] == checks[(i - lead).floor_mod(minutes_in_day)] }
  claim minutes_in_sun(turned) == minutes_in_sun(checks)

  // The day is cut in two, and its parts change places.
  spec (marks, cut) = (gap_marks(checks), minutes_in_day - lead)
  prove gap_marks(turned) == marks[cut..] + marks[..cut]
  count_join(marks[cut..], marks[..cut], mark => mark)
}

proof fn light_follows_the_sun(design: Design, minute: Int) {
  require 0 <= minute <= minutes_in_day
  claim true_light(design, minute) == true_light(
    in_sun_time(design),
    (minute - design.clock.lead(design.day)).floor_mod(minutes_in_day),
  )

  spec plain = in_sun_time(design)
  spec sun = Sun(design, minute)
  prove identical(
    sun,
    Sun(plain, (minute - design.clock.lead(design.day)).floor_mod(minutes_in_day)),
  )
  prove Ground(plain) == Ground(design) and identical(shadows.solids(plain), shadows.solids(design))
  prove every found: Bed {
    is_bed_in(plain, sun, found) == is_bed_in(design, sun, found)
  }
}
