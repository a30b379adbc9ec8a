// What the pointer and the keys do to the model. A drag turns it, unless it began on the doghouse.
import extra/gestures
import ../plan
import ../rules/geometry { Point }
import ../rules/placing { nudge }
import ./camera { Camera, Lens, frame_height, frame_width }

const degrees_a_pixel = 0.4
const degrees_a_press = 10.0

pub var viewpoint = Camera {}
pub live is_overhead = @viewpoint.tilt == camera.overhead

var pointers = gestures.Pointers.new()

// Where the doghouse's front left corner has been dragged to, which may be beyond the fence.
var carried: (F64, F64)? = none

pub fn zoom_by(factor: F64) { @viewpoint.zoom_by(factor) }

pub fn toggle_overhead() {
  @viewpoint = if @is_overhead { Camera {} } else { Camera { turn: 0.0, tilt: camera.overhead } }
}

pub fn pick_up_house(event: PointerEvent) {
  base = plan.current.house_base() else return
  if event.button == 0 { @carried = (F64(base.left), F64(base.front)) }
}

pub fn press(event: PointerEvent) {
  @pointers.press(event)

  // A second finger makes it a pinch.
  if @pointers.count() > 1 { put_house_back() }
}

pub fn follow(event: PointerEvent) {
  motion = @pointers.move(event) else return
  if @carried is some((x, y)) {
    units_a_pixel = max(frame_width / event.width, frame_height / event.height)
    (dx, dy) = Lens(@viewpoint, plan.current)
      .ground_move(motion.dx * units_a_pixel, motion.dy * units_a_pixel)
    @carried = (x + dx, y + dy)
    show_house_at(x + dx, y + dy)
  } else {
    @viewpoint.orbit(-motion.dx * degrees_a_pixel, motion.dy * degrees_a_pixel)
    @viewpoint.zoom_by(motion.scale)
  }
}

// Back where it stood, it keeps the place that was asked for, which may be beyond the fence.
fn show_house_at(x: F64, y: F64) {
  moved = plan.settled.with_house_at(Point { x: snapped(x), y: snapped(y) })
  plan.preview(it => if moved.house_base() != it.house_base() { it = moved })
}

fn snapped(centimeters: F64) -> Int {
  (centimeters / F64(nudge)).round().to_int_clamped(-1000, 1000) * nudge
}

pub fn lift(event: PointerEvent) {
  is_tap = @pointers.lift(event)
  if @carried.take() is some((x, y)) and not is_tap {
    show_house_at(x, y)
    plan.commit()
  }
}

pub fn cancel(event: PointerEvent) {
  @pointers.cancel(event)
  put_house_back()
}

fn put_house_back() {
  if @carried.take() is not none { plan.discard() }
}

pub fn press_key(event: KeyEvent) {
  match event.key {
    "ArrowLeft" => @viewpoint.orbit(degrees_a_press, 0.0)
    "ArrowRight" => @viewpoint.orbit(-degrees_a_press, 0.0)
    "ArrowUp" => @viewpoint.orbit(0.0, -degrees_a_press)
    "ArrowDown" => @viewpoint.orbit(0.0, degrees_a_press)
    "Escape" => put_house_back()
    else => return
  }

  event.prevent_default()
}
