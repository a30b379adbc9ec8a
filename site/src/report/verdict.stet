// The hours that have no dog-sized patch of shade.
import icons { Icon }
import ../controls/controls
import ../plan
import ../playback
import ../rules/clock_wording
import ../rules/shade { Spell }
import ../rules/shade_wording { Finding }
import ./suggestion { Suggestion }

pub view Verdict() {
  live finding = Finding(plan.day)

  <section class="sheet verdict" aria-label="Shade" id="verdict" tabindex="-1">
    <h2>{@finding.headline}</h2>
    <Gaps label="Hours with no shade" gaps={plan.day.gaps_while_out()}/>
    if plan.current.has_hours_out() { <OtherHours/> }
    <p class="heat"><Icon name={icons.thermometer_sun}/><span>{@finding.warning}</span></p>
    <ClockNote/>
    if plan.day.exposed_minutes_while_out() > 0 { <Suggestion/> }
  </section>
}

view Gaps(label: Str, gaps: [Spell]) {
  if gaps.is_empty() { return }

  <ul class="gaps" aria-label={label}>
    for gap in gaps key gap.from {
      <li>
        <button class="small" title="Show this in the model" on.click={show(gap)}>
          <Icon name={icons.sun}/>{shade_wording.hours(gap)}
        </button>
      </li>
    }
  </ul>
}

view OtherHours() {
  gaps = plan.day.gaps_at_other_hours()

  <div class="other-hours">
    if not gaps.is_empty() { <h3>"At other hours"</h3> }
    <Gaps label="No shade at other hours" gaps={gaps}/>
    <p class="note">{shade_wording.whole_day(plan.day)}</p>
  </div>
}

view ClockNote() {
  <p class="note midday">
    {clock_wording.midday(plan.current)}
    if not plan.current.clock.is_on {
      " "
      <button class="link" on.click={controls.show_clock()}>"Set your clock"</button>
      " to judge just the hours when the dog is out."
    }
  </p>
  for doubt in clock_wording.doubts(plan.current) {
    <p class="alert warning doubt" role="alert">{doubt}</p>
  }
}

fn show(gap: Spell) { playback.go_to(plan.day.minute_to_show(gap)) }
