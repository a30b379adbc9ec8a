// The same check on one day of each month.
import ../plan
import ../rules/calendar { Month }
import ../rules/design { Design }
import ../rules/shade { Day }
import ../rules/shade_wording
import ../rules/sun { minutes_in_day }
import ./timeline { Hours, Legend }

// The solstices fall on about this day.
const day_of_month = 21

// The year doesn't depend on which date is being shown.
live wanted = Design { ..plan.current, day: 1 }

var surveyed: Design? = none
var days: List<Day> = []

// This waits for a pause in the editing, and lets the page draw between one month and the next.
task survey_year {
  restart on @wanted

  design = copy @wanted
  await sleep(250ms)
  var found = List<Day>()
  for month in Month.all {
    found.push(Day(Design { ..design, day: month.day(day_of_month) }))
    await sleep(1ms)
  }

  (@surveyed, @days) = (design, found)
}

// This is a chart whose rows are buttons, so it isn't an extra/data_table.
pub view Year() {
  live is_stale = @surveyed != @wanted

  <section class="sheet year" aria-label="Through the year">
    <header><h2>"Through the year"</h2><Legend/></header>
    <p class="note">
      "Time with no shade on the {day_of_month}st of each month. "
      if plan.current.clock.is_on { "Each is in its own date's clock time. " }
      "Pick one to see it in the model."
    </p>
    <div class="months" class.stale={@is_stale} class.both={plan.current.has_hours_out()}>
      if plan.current.has_hours_out() {
        <div class="scale" aria-hidden="true">
          <span class="totals"><span>"While out"</span><span class="total">"Whole day"</span></span>
        </div>
      }
      for index, month in Month.all key index {
        <MonthRow month={month} day={@days.get(index)} is_stale={@is_stale}/>
      }
      <div class="scale"><Hours/></div>
    </div>
  </section>
}

fn show(month: Month) {
  plan.change(it => it.day = month.day(day_of_month))
  Window.scroll_into_view("viewer")
}

view MonthRow(month: Month, day: Day?, is_stale: Bool) {
  (while_out, total) = if not is_stale and day is some(known) {
    (shade_wording.total_while_out(known), shade_wording.total(known))
  } else {
    ("…", "…")
  }

  has_both = plan.current.has_hours_out()
  totals = if has_both {
    "{while_out} while the dog is out, {total} in the whole day"
  } else {
    total
  }

  <button
    class="plain month"
    aria-label="{month.label} {day_of_month}: {totals}"
    aria-current={plan.current.day == month.day(day_of_month)}
    on.click={show(month)}
  >
    <span>{month.label.first_bytes(3)}</span>
    <span class="bar">
      for spell in day?.spells else [] key spell.from {
        <span
          class={spell.light.name}
          class.out={day?.design.has_hours_out() == true and spell.is_out}
          title={shade_wording.hours(spell)}
          style.width="{100.0 * F64(spell.length()) / F64(minutes_in_day)}%"
        ></span>
      }
    </span>
    <span class="totals">
      if has_both { <span class="while-out">{while_out}</span> }
      <span class="total">{total}</span>
    </span>
  </button>
}
