// The model of the run, which can be turned and zoomed.
import icons { Icon }
import extra/gestures
import extra/zoomable/buttons
import ../rules/design { Design }
import ../playback
import ../rules/shadows { raised }
import ./buildings { Doghouse, Walls }
import ./camera { Camera, Lens, frame_height, frame_width }
import ./dog { BedMarks, Dog }
import ./fencing { Cover, Fencing, Patterns }
import ./lawn { Compass, Lawn, SideNames }
import ./sunlight { Shadows, Sky }

const degrees_a_pixel = 0.4
const degrees_a_press = 10.0

var viewpoint = Camera {}
var pointers = gestures.Pointers.new()

fn follow(event: PointerEvent) {
  motion = @pointers.move(event) else return
  @viewpoint.orbit(-motion.dx * degrees_a_pixel, motion.dy * degrees_a_pixel)
  @viewpoint.zoom_by(motion.scale)
}

fn press_key(event: KeyEvent) {
  match event.key {
    "ArrowLeft" => @viewpoint.orbit(degrees_a_press, 0.0)
    "ArrowRight" => @viewpoint.orbit(-degrees_a_press, 0.0)
    "ArrowUp" => @viewpoint.orbit(0.0, -degrees_a_press)
    "ArrowDown" => @viewpoint.orbit(0.0, degrees_a_press)
    else => return
  }

  event.prevent_default()
}

pub view Model(design: Design, children: view()) {
  live lens = Lens(@viewpoint, design)
  live sun = playback.sun
  live is_overhead = @viewpoint.tilt == camera.overhead

  <div class="stage" class.dusk={@sun.altitude < 10.0} class.night={not @sun.is_up()}>
    <svg
      viewBox="{-frame_width / 2.0} {-frame_height / 2.0} {frame_width} {frame_height}"
      role="img"
      aria-label="Model of the run. The arrow keys turn it."
      tabindex="0"
      on.pointerdown={@pointers.press(event)}
      on.pointermove={follow(event)}
      on.pointerup={@pointers.lift(event)}
      on.pointercancel={@pointers.cancel(event)}
      on.keydown={press_key(event)}
    >
      <Patterns/>
      <Lawn design={design} lens={@lens}>
        <Shadows design={design} sun={@sun}/>
        if playback.bed is some(bed) { <BedMarks design={design} bed={bed}/> }
      </Lawn>
      <Sky design={design} lens={@lens} sun={@sun} is_near={false}/>
      <Compass design={design} lens={@lens}/>
      <SideNames design={design} lens={@lens}/>
      <Walls design={design} lens={@lens} sun={@sun} is_near={false}/>
      <Fencing design={design} lens={@lens} is_near={false}/>
      <Inside design={design} lens={@lens}/>
      <Fencing design={design} lens={@lens} is_near={true}/>
      <Cover design={design} lens={@lens}/>
      <Walls design={design} lens={@lens} sun={@sun} is_near={true}/>
      <Sky design={design} lens={@lens} sun={@sun} is_near={true}/>
    </svg>
    children()
    <button
      class="small overhead"
      aria-pressed={@is_overhead}
      on.click={
        @viewpoint = if @is_overhead {
          Camera {}
        } else {
          Camera { turn: 0.0, tilt: camera.overhead }
        }
      }
    >
      <Icon name={icons.map}/>"From above"
    </button>
    <buttons.Buttons
      can_zoom_in={@viewpoint.zoom < camera.most_zoom}
      can_zoom_out={@viewpoint.zoom > camera.least_zoom}
      on.zoom={@viewpoint.zoom_by(value.sqrt())}
    />
  </div>
}

// The dog and its house, with the nearer one in front.
view Inside(design: Design, lens: Lens) {
  dog_depth = lens.depth_of(raised(dog.place_of(design, playback.bed), 0))
  is_dog_behind =
    design.house_base() is some(base) and lens.depth_of(raised(base.middle(), 0)) < dog_depth
  is_night = not playback.sun.is_up()

  if is_dog_behind {
    <Dog design={design} lens={lens} bed={playback.bed} is_night={is_night}/>
  }
  <Doghouse design={design} lens={lens} sun={playback.sun}/>
  if not is_dog_behind {
    <Dog design={design} lens={lens} bed={playback.bed} is_night={is_night}/>
  }
}
