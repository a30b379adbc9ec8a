// A caption for the model, which says what it shows at this moment.
import ../plan
import ../playback
import ../rules/clock_wording
import ../rules/units

pub view Now() {
  (sun, dog) = (playback.sun, plan.current.dog)

  <div class="now">
    <p class="time">
      <strong>{units.time_of_day(playback.minute)}</strong>
      " {clock_wording.kind_of_time(plan.current)}"
    </p>
    if sun.is_up() {
      <p class="finding" class.exposed={playback.bed is none}>
        if playback.bed is none {
          "No shade to lie in"
        } else {
          "Shade for a {units.by(dog.length, dog.width)} dog"
        }
      </p>
      <p class="position">
        "Sun {sun.altitude.to_fixed(0)}° high, in the {units.direction(sun.bearing)}"
      </p>
    } else {
      <p class="finding night">"The sun is down"</p>
    }
  </div>
}
