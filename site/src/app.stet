// Shady Run: plan a dog run, and see whether the dog always has shade in it.
import icons { Icon }
import widgets/dialog
import widgets/toasts
import ./controls/controls { Controls }
import ./model/husky
import ./model/model { Model }
import ./plan
import ./report/escapes { Escapes }
import ./report/kit_list { KitList }
import ./report/method { Method }
import ./report/now { Now }
import ./report/timeline { Timeline }
import ./report/verdict { Verdict }
import ./report/year { Year }
import ./sharing

view Page() {
  task open_shared_design { sharing.open_link() }

  <div class="page">
    <Masthead/>
    if plan.is_save_unreadable {
      <p class="alert warning unread" role="alert">
        "Your saved design couldn't be read, so the page is showing the example."
      </p>
    }
    <main>
      // This isn't extra/panes, since the two columns need no resizing, and become one on a phone.
      <div class="workbench">
        <div class="sheet viewer" id="viewer">
          <Model design={plan.current}><Now/></Model>
          <Timeline/>
        </div>
        <div class="findings">
          <Verdict/>
          <Escapes/>
        </div>
        <Controls/>
      </div>
      <Year/>
      <KitList/>
      <Method/>
    </main>
    <toasts.ToastList/>
    <dialog.ConfirmDialog/>
  </div>
}

view Masthead() {
  <header class="masthead">
    <svg viewBox="-23 -29 46 48" aria-hidden="true"><husky.Head is_asleep={false}/></svg>
    <hgroup>
      <h1>"Shady Run"</h1>
      <p>"Plan a run for a husky, and see if it always has shade to lie in."</p>
    </hgroup>
    <Tool label="Undo" disabled={not plan.can_undo} on.click={plan.go_back()}>
      <Icon name={icons.undo_2}/>
    </Tool>
    <Tool label="Redo" disabled={not plan.can_redo} on.click={plan.go_forward()}>
      <Icon name={icons.redo_2}/>
    </Tool>
    <Tool label="Start over" disabled={plan.current == plan.example} on.click={start_over()}>
      <Icon name={icons.eraser}/>
    </Tool>
    <Tool label="Share" on.click={sharing.copy_link()}><Icon name={icons.link}/></Tool>
  </header>
}

action start_over() {
  skip if running

  if await dialog.confirm(
    "Start over?",
    detail: "The example replaces your design. Undo brings it back, until the page is reloaded or the design is changed in another tab.",
    accept: "Use the example",
    decline: "Keep mine",
    is_destructive: true,
  ) {
    plan.change(it => it = plan.example)
  }
}

view Tool(label: Str, children: view(), ...button) {
  <button class="ghost tool" aria-label={label} ...>children()<span>{label}</span></button>
}
