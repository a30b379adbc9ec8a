// The day as a hill that's as high as the sun, colored by whether there's shade. It's also the
// slider that sets the time.
import icons { Icon }
import ../controls/track { Track }
import ../plan
import ../playback { minutes_a_step }
import ../rules/design { Design }
import ../rules/shade { Spell }
import ../rules/sun { Sun, minutes_in_day }
import ../rules/units

pub view Timeline() {
  <div class="timeline">
    <button
      class="primary play"
      aria-label={if playback.is_playing { "Pause" } else { "Play the day" }}
      on.click={playback.toggle()}
    >
      <Icon name={if playback.is_playing { icons.pause } else { icons.play }}/>
    </button>
    <div class="chart">
      <svg viewBox="0 -100 {minutes_in_day} 100" preserveAspectRatio="none" aria-hidden="true">
        for spell in plan.day.spells key spell.from {
          if plan.current.has_hours_out() and spell.is_out {
            <rect class="out" x={spell.from} y="-100" width={spell.length()} height="100"/>
          }
          <polygon class="spell {spell.light.name}" points={hill(plan.current, spell)}/>
        }
      </svg>
      <Track
        class="minute"
        aria-label={if plan.current.clock.is_on { "Clock time" } else { "Sun time" }}
        aria-valuetext={units.time_of_day(playback.minute)}
        min="0"
        max={minutes_in_day}
        step={minutes_a_step}
        amount={playback.minute}
        on.slide={playback.go_to(value)}
        on.go_back={playback.go_to(value)}
      />
      <Hours/>
    </div>
    if plan.current.clock.is_on {
      <div class="key">
        <p>"Clock time, here and on the sun's path"</p>
        if plan.current.has_hours_out() {
          <ul class="legend"><li class="out">"Dog is out"</li></ul>
        }
      </div>
    }
  </div>
}

pub view Hours() {
  <div class="hours" aria-hidden="true">
    for hour in 0..=24 by 3 { <span>"{hour}"</span> }
  </div>
}

pub view Legend() {
  <ul class="legend">
    <li class="shaded">"Shade to lie in"</li>
    <li class="exposed">"None"</li>
    <li class="night">"Night"</li>
    if plan.current.has_hours_out() { <li class="out">"Dog is out"</li> }
  </ul>
}

// The hill stands on a band 10 high, so that a spell at dawn can be seen.
fn hill(design: Design, spell: Spell) -> Text {
  var points = "{spell.from},0"
  for step in spell.from..spell.to + minutes_a_step by minutes_a_step {
    minute = min(step, spell.to)
    height = 10.0 + max(Sun(design, minute).altitude, 0.0)
    points.add(" {minute},-{height.to_fixed(1)}")
  }

  points + " {spell.to},0"
}
