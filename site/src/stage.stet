// The window onto the house.
import icons { Icon }
import extra/gestures
import ./art/scale
import ./art/scenery { Scenery }
import ./camera
import ./crowd { Crowd }

pub view Stage() {
  var pointers = gestures.Pointers.new()

  <section class="stage" aria-label="The house" style.height="{camera.stage_pixels}px">
    <svg
      id="house"
      viewBox="{camera.left.to_fixed(1)} 0 {camera.width.to_fixed(1)} {scale.height}"
      preserveAspectRatio="xMidYMid slice"
      on.pointerdown={if event.button == 0 { @pointers.press(event) }}
      on.pointermove={
        if @pointers.move(event) is some(motion) { camera.slide(camera.to_units(-motion.dx)) }
      }
      on.pointerup={@pointers.lift(event)}
      on.pointercancel={@pointers.cancel(event)}
      on.wheel={scroll_sideways(event)}
    >
      <Scenery/>
      <Crowd/>
    </svg>
    <button
      class="icon slide left"
      aria-label="Slide left"
      disabled={not camera.can_go_left}
      on.click={camera.slide(-scale.room_width)}
    >
      <Icon name={icons.chevron_left}/>
    </button>
    <button
      class="icon slide right"
      aria-label="Slide right"
      disabled={not camera.can_go_right}
      on.click={camera.slide(scale.room_width)}
    >
      <Icon name={icons.chevron_right}/>
    </button>
  </section>
}

// Scrolling up and down is left to the page.
fn scroll_sideways(event: PointerEvent) {
  if event.dx.abs() <= event.dy.abs() { return }
  event.prevent_default()
  camera.slide(camera.to_units(event.dx))
}
