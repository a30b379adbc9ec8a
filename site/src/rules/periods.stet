// The hours when the dog is out, in minutes by the clock.
import json { Json }
import ./local_clock { quarter_hour }
import ./sun { minutes_in_day }

pub const max_periods = 3

pub type Quarter = Int where 0 <= it < minutes_in_day and it % quarter_hour == 0

// One that runs past midnight covers both ends of the date, and one that ends when it starts is the
// whole day.
pub data Period { from: Quarter, to: Quarter }

pub Period is Json

pub type Periods = List<Period> where it.size <= max_periods

// Whether a moment is in the hours out, counting both ends of each period.
pub spec fn is_during(periods: [Period], minute: Int) -> Bool {
  periods.is_empty() or any period in periods {
    period.from == period.to
      or (minute - period.from).floor_mod(24 * 60) <= (period.to - period.from).floor_mod(24 * 60)
  }
}

// Whether the dog is out for the minute that starts at this time. With no periods, it always is.
pub fn is_out(periods: [Period], minute: Int) -> Bool {
  periods.is_empty() or periods.any(period => period.covers(minute))
}

fn Period.covers(self, minute: Int) -> Bool {
  if @from < @to { @from <= minute < @to } else { minute >= @from or minute < @to }
}

// Midnight is 24:00 at the end of a period.
pub fn Period.end(self) -> Int {
  if @to == 0 { minutes_in_day } else { @to }
}
