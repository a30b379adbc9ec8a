// What the findings rest on.
import ../plan
import ../rules/clock_wording
import ../rules/reach { passage }

pub view Method() {
  <section class="sheet" aria-label="How shade is counted">
    <h2>"How shade is counted"</h2>
    <dl>
      <div>
        <dt>"All of the dog"</dt>
        <dd>
          "The dog is a block of its length, width and height lying down, parallel to the fence. A patch counts only if no sun falls on its top, its sides or the ground under it. Rounding may lose a patch that only just fits."
        </dd>
      </div>
      <div>
        <dt>"Within its reach"</dt>
        <dd>
          "It has to walk there from the gate, by gaps of {passage} cm or more. The porch and the inside of the doghouse never count."
        </dd>
      </div>
      <div>
        <dt>"In {clock_wording.kind_of_time(plan.current)}"</dt>
        <dd>
          if plan.current.clock.is_on {
            "Your longitude, zone and summer time say how far your clock is from the sun on each date. "
          } else {
            "The sun is highest at 12:00, which in summer is often 13:00 or later by your clock. "
          }
          "Shade is checked every minute."
        </dd>
      </div>
      <div>
        <dt>"Shadows alone"</dt>
        <dd>
          "The ground is level, the sky is clear and there are no trees. Nothing here measures air, humidity or hot ground."
        </dd>
      </div>
    </dl>
  </section>
}
