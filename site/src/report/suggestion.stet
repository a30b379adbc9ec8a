// Offers the one change that does most to close the gaps in the shade while the dog is out.
import icons { Icon }
import ../plan
import ../rules/design { Design }
import ../rules/remedies { Advice }
import ../rules/shade_wording

var considered: Design? = none
var advice: Advice? = none

// This waits for a pause in the editing, and lets the page draw between one trial and the next.
task consider {
  run while plan.day.exposed_minutes_while_out() > 0
  restart on plan.current

  (design, minutes_while_out) = (copy plan.current, plan.day.exposed_minutes_while_out())
  await sleep(200ms)
  var tried = List<Advice>()
  for remedy in remedies.worth_trying(design) {
    tried.push(remedy.tried())
    await sleep(1ms)
  }

  (@considered, @advice) = (design, remedies.best(tried, minutes_while_out))
}

fn follow(chosen: Advice) {
  plan.change(it => it = chosen.remedy.design)
  Window.focus("verdict")
}

pub view Suggestion() {
  <p class="suggestion">
    if @considered != plan.current {
      "Looking for a change that helps…"
    } else if @advice is some(found) {
      <button class="small" on.click={follow(found)}>
        <Icon name={icons.lightbulb}/>{found.remedy.label}
      </button>
      {shade_wording.outcome(found)}
    } else {
      "None of the usual changes helps by itself. Try two together, or a wall."
    }
  </p>
}
