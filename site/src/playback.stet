// What time it is in the house, and what's moving the clock.
import ./art/scale
import ./camera
import ./game
import ./rules/house
import ./rules/planner

const minutes_a_second = 8.0
const last_minute = F64(house.evening)

pub var clock = 0.0
pub var is_playing = false
pub live minute = @clock.floor().to_int_clamped(0, house.evening)

task run_clock {
  run while @is_playing

  var last_frame = await Window.next_frame()
  loop {
    now = await Window.next_frame()

    // A hidden tab gets no frames, so a long gap counts as a short one.
    advance(min(now - last_frame, 100.0) / 1000.0 * minutes_a_second)
    last_frame = now
  }
}

fn advance(minutes: F64) {
  @clock = min(@clock + minutes, last_minute)
  if @clock == last_minute { @is_playing = false }
}

pub fn toggle() {
  if @clock == last_minute { @clock = 0.0 }
  @is_playing = not @is_playing
}

pub fn set_clock(to: F64) {
  @is_playing = false
  @clock = to.clamp(0.0, last_minute)
}

pub fn show_opening_scene() {
  scene = planner.three_aunts(game.party) else panic("every party has such a scene")
  set_clock(F64(scene.minute))
  camera.look_at(scale.x_of(scene.place))
}
