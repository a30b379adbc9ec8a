// A link that holds a whole design.
import browser
import json
import router
import widgets/dialog
import widgets/toasts
import ./plan
import ./rules/design { Design }

pub action copy_link() {
  skip if running

  link = "{window.location.origin}/?plan={json.encode(plan.current).percent_encode()}"
  if await Clipboard.write(link) {
    toasts.show("A link to this design is copied.", kind: :success)
  } else {
    toasts.show("This browser wouldn't copy the link.", kind: :error)
  }
}

// The design is then taken out of the address, or a reload would undo the changes made since.
pub action open_link() {
  skip if running

  text = router.query("plan") else return
  if json.try_decode<Design>(text) is some(shared) {
    is_nothing_lost = plan.current == plan.example or plan.current == shared
    if is_nothing_lost
        or await dialog.confirm(
          "Open the shared design?",
          detail: "It replaces the one that's saved in this browser.",
          accept: "Open it",
          decline: "Keep mine",
        ) {
      // Opening it takes away the page's own notice, before anyone could read that.
      if plan.is_save_unreadable {
        toasts.show("Your saved design couldn't be read. This is the shared one.")
      }

      plan.change(it => it = shared)
    }
  } else {
    toasts.show("That link is damaged, so it wasn't opened.", kind: :error)
  }

  router.replace("/")
}
