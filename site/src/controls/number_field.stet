// A field whose number is sent on Enter, or as soon as the page is touched or scrolled anywhere
// else. A browser would wait for the focus to leave, which a scroll or a finger's drag doesn't do.
import browser
import json { Json }
import widgets/toasts

// What a finger landed on, and how far down the window that was. The number that it sends changes
// the findings, which can move the page under it.
type Landing { target: Element, top: F64 }

fn Landing.drift(self) -> F64 { @target.get_bounding_client_rect().top - @top }

pub view NumberField(label: Str, number: F64, on.enter: F64) {
  var times_left = 0
  var landing: Landing? = none

  fn watch(field: HTMLElement) {
    document.on_pointerdown(event => hear_press(field, event), capture: true)
    document.on_wheel(_ => if field.matches(":focus") { leave(field, none) }, passive: true)
  }

  fn hear_press(field: HTMLElement, event: browser.PointerEvent) {
    @landing = none
    target = event.target_element else return
    if event.pointer_type != "mouse" and field.matches(":focus") and not field.contains(target) {
      leave(field, Landing { target, top: target.get_bounding_client_rect().top })
    }
  }

  action leave(field: HTMLElement, finger: Landing?) {
    skip if running

    @landing = finger
    field.blur()

    // The field's on.change runs during the first wait, and is drawn during the second.
    await next_draw()
    await next_draw()
    if finger is some(landed) and landed.target.is_connected { window.scroll_by(0, landed.drift()) }

    // This replaces the field, which would otherwise keep any text that isn't a number.
    @times_left += 1
  }

  // Where the page can't be scrolled back under the finger, its tap would press something else.
  task drop_stray_tap {
    restart on @landing

    landed = @landing else return
    landed.target.on_touchend(event => if landed.drift().abs() > 1.0 { event.prevent_default() })
  }

  <label>
    {label}
    <input
      type="number"
      step="any"
      key={@times_left}
      value={number}
      on.change={on.enter(value)}
      on.mount={watch(element)}
    />
  </label>
}

// The field takes any number. Given a type such as Latitude, it would refuse 95 without saying why.
// So pass what it sends through this, which refuses with the message in that type's `where`.
pub fn accept<T: Json + Owned>(number: F64) -> T? {
  // `T.of` doesn't give the message, but a reader such as JSON's does.
  json.decode<T>(json.encode(number)) catch refusal {
    toasts.show(refusal.public_message(), kind: :error)
    return none
  }
}
