// The window onto the house.
import icons { Icon }
import extra/gestures
import ./art/scale
import ./art/scenery { Scenery }
import ./camera
import ./caption { Caption }
import ./crowd { Crowd, guest_at }
import ./game
import ./playback
import ./swipe { Swipe }

// Steps of the wheel that come closer together than this are parts of one swipe.
const wheel_gap_ms = 250.0

pub view Stage() {
  var pointers = gestures.Pointers.new()
  var swipe = Swipe {}
  var wheel = Swipe {}
  var last_wheel_ms = 0.0

  // A mouse can't scroll the page by dragging, so it needn't wait to see which way it goes.
  fn press(event: PointerEvent) {
    @pointers.press(event)
    if @pointers.count() == 1 {
      @swipe = Swipe { is_sideways: not (event.touch or event.pen) }
    }
  }

  fn drag(event: PointerEvent) {
    motion = @pointers.move(event) else return
    if @swipe.add(motion.dx, motion.dy) is some(pixels) { slide(-pixels) }
  }

  // Scrolling up and down is left to the page.
  fn scroll_sideways(event: PointerEvent) {
    is_across = event.dx.abs() > event.dy.abs()
    if not is_across or event.time_stamp - @last_wheel_ms > wheel_gap_ms { @wheel = Swipe {} }
    @last_wheel_ms = event.time_stamp
    if not is_across { return }

    event.prevent_default()
    if @wheel.add(event.dx, event.dy) is some(pixels) { slide(pixels) }
  }

  <section class="stage" aria-label="The house" style.height="{camera.stage_pixels}px">
    <svg
      id="house"
      viewBox="{camera.left.to_fixed(1)} 0 {camera.width.to_fixed(1)} {scale.height}"
      preserveAspectRatio="xMidYMid slice"
      on.pointerdown={if event.button == 0 { press(event) }}
      on.pointermove={drag(event)}
      on.pointerup={if @pointers.lift(event) { follow_guest_under(event) }}
      on.pointercancel={@pointers.cancel(event)}
      on.wheel={scroll_sideways(event)}
    >
      <Scenery has_candles={game.party.has_candles()}/>
      <Crowd/>
    </svg>
    <button
      class="icon slide left"
      aria-label="Slide left"
      disabled={not camera.can_go_left}
      on.click={slide_rooms(-1)}
    >
      <Icon name={icons.chevron_left}/>
    </button>
    <button
      class="icon slide right"
      aria-label="Slide right"
      disabled={not camera.can_go_right}
      on.click={slide_rooms(1)}
    >
      <Icon name={icons.chevron_right}/>
    </button>
    <Caption/>
  </section>
}

fn slide(pixels: F64) {
  playback.let_go()
  camera.look_at(camera.middle + camera.to_units(pixels))
}

pub fn slide_rooms(rooms: Int) {
  playback.let_go()
  camera.glide_by(F64(rooms) * scale.room_width)
}

fn follow_guest_under(event: PointerEvent) {
  x = camera.middle + camera.to_units(event.x - event.width / 2.0)
  if guest_at(x, camera.to_units(event.y)) is some(who) { playback.follow(who) }
}
