// The hours that have no dog-sized patch of shade.
import icons { Icon }
import ../controls/controls
import ../plan
import ../playback
import ../rules/shade { Spell }
import ../rules/wording { Finding }
import ./suggestion { Suggestion }

pub view Verdict() {
  live finding = Finding(plan.day)

  <section class="sheet verdict" aria-label="Shade" id="verdict" tabindex="-1">
    <h2>{@finding.headline}</h2>
    if not plan.day.gaps().is_empty() {
      <ul class="gaps" aria-label="Hours with no shade">
        for gap in plan.day.gaps() key gap.from {
          <li>
            <button class="small" title="Show this in the model" on.click={show(gap)}>
              <Icon name={icons.sun}/>{wording.hours(gap)}
            </button>
          </li>
        }
      </ul>
    }
    <ClockNote/>
    <p class="heat"><Icon name={icons.thermometer_sun}/><span>{@finding.warning}</span></p>
    if not plan.day.gaps().is_empty() { <Suggestion/> }
  </section>
}

view ClockNote() {
  <p class="note midday">
    {wording.midday(plan.current)}
    if not plan.current.clock.is_on {
      " "
      <button class="link" on.click={controls.show_clock()}>"Set your clock"</button>
      " to judge just the hours when the dog is out."
    }
  </p>
  if wording.clock_doubt(plan.current) is some(doubt) {
    <p class="alert warning doubt" role="alert">{doubt}</p>
  }
}

fn show(gap: Spell) { playback.go_to(plan.day.minute_to_show(gap)) }
