// What the findings rest on.
import ../rules/reach { passage }

pub view Method() {
  <section class="sheet" aria-label="How shade is counted">
    <h2>"How shade is counted"</h2>
    <dl>
      <div>
        <dt>"All of the dog"</dt>
        <dd>
          "A patch counts if the dog can lie in it at full length, parallel to the fence, with no sun on the ground under it. Its height isn't allowed for, so a slanting sun may still reach its back."
        </dd>
      </div>
      <div>
        <dt>"Within its reach"</dt>
        <dd>
          "It has to walk there from the gate, by gaps of {passage} cm or more. The porch and the inside of the doghouse never count."
        </dd>
      </div>
      <div>
        <dt>"In sun time"</dt>
        <dd>
          "The sun is highest at 12:00, which in summer is often 13:00 or later by your clock. Shade is checked every minute."
        </dd>
      </div>
      <div>
        <dt>"Shadows alone"</dt>
        <dd>
          "The ground is level, the sky is clear and there are no trees. Nothing here measures air, humidity or hot ground."
        </dd>
      </div>
    </dl>
  </section>
}
