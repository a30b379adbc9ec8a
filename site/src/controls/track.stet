// The track of every slider on the page. The browser's own moves as soon as a finger lands on it,
// though that finger may be about to scroll, and it doesn't report the end of every drag.

// A finger that has gone further than this many pixels isn't tapping.
const tap_slack = 16.0

type Hold =
  | free
  // A finger that may yet tap, drag or scroll, with where it landed and the amount that's there.
  | touched(x: F64, y: F64, under: Int?)
  // A drag that hasn't moved the thumb yet.
  | pressed
  | dragged(from: Int, to: Int)
  // A scroll or an interrupted drag, in which the browser may go on moving the thumb.
  | ignored

// `on.slide` is sent each amount of a drag, and `on.finish` when that's let go. A key or a tap is a
// drag of one move. `on.go_back` is sent the amount where the drag began, if it comes back there or
// is interrupted.
pub view Track(amount: Int, on.slide: Int, on.finish, on.go_back: Int, ...input) {
  var hold = Hold.free

  fn press(event: PointerEvent) {
    if event.button != 0 or @hold is :dragged(_, _) { return }
    may_scroll = event.touch or event.pen
    @hold = if may_scroll { :touched(event.client_x, event.client_y, none) } else { :pressed }
  }

  fn follow(event: PointerEvent) {
    :touched(x, y, under) = @hold else return
    (across, down) = ((event.client_x - x).abs(), (event.client_y - y).abs())
    if max(across, down) <= tap_slack { return }
    @hold = if across > down { :pressed } else { :ignored }
    if under is some(to) { hear_thumb(to) }
  }

  fn hear_thumb(to: Int) {
    match @hold {
      :free => {
        drag(to)
        let_go()
      }
      :touched(x, y, none) => @hold = :touched(x, y, to)
      :touched(_, _, some(_)) | :pressed | :dragged(_, _) => drag(to)
      :ignored => {}
    }
  }

  fn drag(to: Int) {
    from = if @hold is :dragged(began, _) { began } else { amount }
    @hold = :dragged(from, to)
    if to == from { on.go_back(from) } else { on.slide(to) }
  }

  fn let_go() {
    if @hold is :touched(_, _, some(to)) | :dragged(_, to) {
      drag(to)
      on.finish()
    }

    @hold = :free
  }

  fn interrupt() {
    if @hold is :dragged(from, _) { on.go_back(from) }
    @hold = :ignored
  }

  fn stop_ignoring() {
    if @hold == :ignored { @hold = :free }
  }

  <input
    type="range"
    value={amount}
    on.pointerdown={press(event)}
    on.pointermove={follow(event)}
    on.input={hear_thumb(value)}
    on.pointerup={let_go()}
    on.pointercancel={interrupt()}
    // Another window or a menu can take a mouse away, with no pointerup or pointercancel.
    on.blur={if @hold is :pressed | :dragged(_, _) { interrupt() }}
    on.contextmenu={if @hold is :pressed | :dragged(_, _) { interrupt() }}
    // Once a scroll has begun, its fingers send only these.
    on.touchstart={if @hold == :free { @hold = :ignored }}
    on.touchend={stop_ignoring()}
    on.touchcancel={stop_ignoring()}
    on.keydown={stop_ignoring()}
    ...
  />
}
