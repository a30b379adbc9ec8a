// The model of the run, which can be turned and zoomed. It has extra/zoomable's buttons but not its
// frame, where a drag pans, since here a drag turns the model or moves the doghouse.
import icons { Icon }
import extra/zoomable/buttons
import ../rules/design { Design }
import ../playback
import ../rules/shadows { raised }
import ./buildings { Doghouse, Walls }
import ./camera { Lens, frame_height, frame_width }
import ./dog { BedMarks, Dog }
import ./fencing { Cover, Fencing, Patterns }
import ./handling
import ./lawn { Compass, Lawn, SideNames }
import ./leap { Leap }
import ./sunlight { Shadows, Sky }

pub view Model(design: Design, children: view()) {
  live lens = Lens(handling.viewpoint, design)
  live sun = playback.sun

  <div class="stage" class.dusk={@sun.altitude < 10.0} class.night={not @sun.is_up()}>
    <svg
      viewBox="{-frame_width / 2.0} {-frame_height / 2.0} {frame_width} {frame_height}"
      role="img"
      aria-label="Model of the run. The arrow keys turn it."
      tabindex="0"
      on.pointerdown={handling.press(event)}
      on.pointermove={handling.follow(event)}
      on.pointerup={handling.lift(event)}
      on.pointercancel={handling.cancel(event)}
      on.keydown={handling.press_key(event)}
    >
      <Patterns/>
      <Lawn design={design} lens={@lens}>
        <Shadows design={design} sun={@sun}/>
        if playback.bed is some(bed) { <BedMarks design={design} bed={bed}/> }
      </Lawn>
      <Sky design={design} lens={@lens} sun={@sun} is_near={false}/>
      <Compass design={design} lens={@lens}/>
      <Walls design={design} lens={@lens} sun={@sun} is_near={false}/>
      <Fencing design={design} lens={@lens} is_near={false}/>
      <Inside design={design} lens={@lens}/>
      <Fencing design={design} lens={@lens} is_near={true}/>
      <Cover design={design} lens={@lens}/>
      <Walls design={design} lens={@lens} sun={@sun} is_near={true}/>
      <Sky design={design} lens={@lens} sun={@sun} is_near={true}/>
      <Leap design={design} lens={@lens}/>
      <SideNames design={design} lens={@lens}/>
    </svg>
    children()
    <p class="hint">
      if design.house == :no_house {
        "Drag to turn the yard."
      } else {
        "Drag to turn the yard, or drag the doghouse."
      }
    </p>
    <button
      class="small overhead"
      aria-pressed={handling.is_overhead}
      on.click={handling.toggle_overhead()}
    >
      <Icon name={icons.map}/>"From above"
    </button>
    <buttons.Buttons
      can_zoom_in={handling.viewpoint.zoom < camera.most_zoom}
      can_zoom_out={handling.viewpoint.zoom > camera.least_zoom}
      on.zoom={handling.zoom_by(value.sqrt())}
    />
  </div>
}

// The dog and its house, with the nearer one in front.
view Inside(design: Design, lens: Lens) {
  dog_depth = lens.depth_of(raised(dog.place_of(design, playback.bed), 0))
  is_dog_behind =
    design.house_base() is some(base) and lens.depth_of(raised(base.middle(), 0)) < dog_depth
  is_night = not playback.sun.is_up()

  if is_dog_behind {
    <Dog design={design} lens={lens} bed={playback.bed} is_night={is_night}/>
  }
  <Doghouse
    design={design}
    lens={lens}
    sun={playback.sun}
    on.pointerdown={handling.pick_up_house(event)}
  />
  if not is_dog_behind {
    <Dog design={design} lens={lens} bed={playback.bed} is_night={is_night}/>
  }
}
