// The ways out of the run, each with what to do about it.
import icons { Icon }
import ../plan
import ../rules/hazard_wording
import ../rules/hazards { Hazard }
import ../rules/placing

pub view Escapes() {
  live found = hazards.find(plan.current)

  <section class="sheet escapes" aria-label="Escapes" id="escapes" tabindex="-1">
    <h2>
      if @found.is_empty() {
        "No weak spots found"
      } else {
        {@found.size.with_noun("weak spot", "weak spots")}
      }
    </h2>
    if @found.is_empty() {
      <p class="muted">
        "That's after checking the doghouse's roof, the fence's height and footholds, the gate and digging. A husky may still think of something else."
      </p>
    }
    for i, hazard in @found key i {
      (title, detail) = hazard_wording.explain(hazard, plan.current)
      <div class="hazard">
        <Icon name={icons.triangle_alert}/>
        <p><strong>{title}</strong>" {detail}"</p>
        if hazard is :step(_) { <StepCure/> }
      </div>
    }
    if hazard_wording.room_to_spare(plan.current) is some(note) { <p class="spare">{note}</p> }
  </section>
}

view StepCure() {
  live better = placing.better_place(plan.current)

  if @better is some(moved) {
    <button
      class="small"
      on.click={
        plan.change(it => it = moved)
        Window.focus("escapes")
      }
    >
      if moved.is_house_turned == plan.current.is_house_turned {
        "Move it out of range"
      } else {
        "Turn it and move it out of range"
      }
    </button>
  } else {
    roof = if plan.current.cover == :solid_roof { "a longer solid roof" } else { "a solid roof" }
    <p class="cure">
      "There's nowhere better for it. Try a taller fence, a lower house, a larger run or {roof}."
    </p>
  }
}
