// The clock that times are given by, and the hours when the dog is out.
import icons { Icon }
import ../plan
import ../rules/calendar
import ../rules/local_clock {
  LocalClock, Longitude, SummerTime, first_zone, last_zone, quarter_hour,
}
import ../rules/periods { Period, max_periods }
import ../rules/sun { minutes_in_day }
import ../rules/units
import ./fields { Group, Switch }
import ./number_field { NumberField, accept }
import ./towns { Town, TownList }

pub view Timing() {
  clock = plan.current.clock

  <Group title="Your clock">
    <Switch
      label="Use my clock"
      id="use-clock"
      is_on={clock.is_on}
      on.flip={plan.change(it => it.clock.is_on = value)}
    />
    if clock.is_on {
      <Settings clock={clock}/>
    } else {
      <small>"While it's off, times are sun time, and the whole day is judged."</small>
    }
  </Group>
  if clock.is_on { <HoursOut periods={plan.current.periods}/> }
}

view Settings(clock: LocalClock) {
  live town = Town.all.first_where(town => town.clock() == clock)

  <div class="pair">
    <NumberField
      label="Longitude"
      number={clock.longitude}
      on.enter={
        if accept<Longitude>(value) is some(longitude) {
          plan.change(it => it.clock.longitude = longitude)
        }
      }
    />
    <TownList
      label="Or fill in from"
      matching={@town}
      on.pick={plan.change(it => it.clock = value.clock())}
    />
  </div>
  <small>"West of Greenwich, as in the Americas, put a minus before it."</small>
  <div class="pair">
    <label>
      "Zone in winter"
      <select value={clock.zone} on.change={plan.change(it => it.clock.zone = value)}>
        for zone in first_zone..=last_zone by quarter_hour {
          <option value="{zone}">{units.zone(zone)}</option>
        }
      </select>
    </label>
    <label>
      "Summer time"
      <select value={clock.summer_time} on.change={plan.change(it => it.clock.summer_time = value)}>
        for choice in SummerTime.all { <option value={choice.name}>{choice.label}</option> }
      </select>
    </label>
  </div>
  if local_clock.dates_of(clock.summer_time) is some((first, last)) {
    <small>
      "It's taken to be an hour ahead from {calendar.date(first)} to {calendar.date(last)}. The real dates vary by year."
    </small>
  }
}

view HoursOut(periods: [Period]) {
  <Group title="Hours out">
    <small>
      if periods.is_empty() {
        "The whole day is judged, until you say when the dog is out."
      } else {
        "A period may run past midnight. One that ends when it starts is the whole day."
      }
    </small>
    for index, period in periods key index { <PeriodFields index={index} period={period}/> }
    <button id="add-period" disabled={periods.size == max_periods} on.click={add_period()}>
      <Icon name={icons.plus}/>"Add a period"
    </button>
  </Group>
}

fn add_period() {
  if plan.current.periods.size == max_periods { return }
  plan.change(it => it.periods.push(Period { from: 9 * 60, to: 17 * 60 }))
}

fn remove_period(index: Int) {
  plan.change(it => _ = it.periods.remove(index))
  Window.focus("add-period")
}

// This isn't a slider with two thumbs, since a period may end before it starts.
view PeriodFields(index: Int, period: Period) {
  <div class="period" role="group" aria-label="Period {index + 1}">
    <label>
      "Out from"
      <select value={period.from} on.change={plan.change(it => it.periods[index].from = value)}>
        for minute in 0..minutes_in_day by quarter_hour {
          <option value="{minute}">{units.time_of_day(minute)}</option>
        }
      </select>
    </label>
    <label>
      "Until"
      <select value={period.to} on.change={plan.change(it => it.periods[index].to = value)}>
        for minute in quarter_hour..=minutes_in_day by quarter_hour {
          <option value="{minute % minutes_in_day}">{units.time_of_day(minute)}</option>
        }
      </select>
    </label>
    <button
      class="ghost icon"
      aria-label="Remove period {index + 1}"
      on.click={remove_period(index)}
    >
      <Icon name={icons.trash_2}/>
    </button>
  </div>
}
