// Shady Run: plan a dog run, and see whether the dog always has shade in it.
import icons { Icon }
import widgets/toasts
import ./controls/controls { Controls }
import ./model/husky
import ./model/model { Model }
import ./plan
import ./report/escapes { Escapes }
import ./report/kit_list { KitList }
import ./report/now { Now }
import ./report/timeline { Timeline }
import ./report/verdict { Verdict }
import ./report/year { Year }

view Page() {
  <div class="page">
    <Masthead/>
    <main>
      <div class="sheet viewer" id="viewer">
        <Model design={plan.current}><Now/></Model>
        <Timeline/>
      </div>
      <div class="findings">
        <Verdict/>
        <Escapes/>
      </div>
      <Controls/>
      <Year/>
      <KitList/>
    </main>
    <toasts.ToastList/>
  </div>
}

view Masthead() {
  <header class="masthead">
    <svg viewBox="-23 -29 46 48" aria-hidden="true"><husky.Head is_asleep={false}/></svg>
    <hgroup>
      <h1>"Shady Run"</h1>
      <p>"Plan a run for a husky, and see if it always has shade to lie in."</p>
    </hgroup>
    <button
      class="ghost icon"
      aria-label="Undo"
      title="Undo"
      disabled={not plan.can_undo}
      on.click={plan.go_back()}
    >
      <Icon name={icons.undo_2}/>
    </button>
    <button
      class="ghost icon"
      aria-label="Redo"
      title="Redo"
      disabled={not plan.can_redo}
      on.click={plan.go_forward()}
    >
      <Icon name={icons.redo_2}/>
    </button>
  </header>
}
