// Which part of the house is in view.
import ./art/scale

var window = Window.size()
var aim = scale.width / 2.0

pub live stage_pixels = stage_height(F64(@window.0), F64(@window.1))
live units_per_pixel = scale.height / @stage_pixels
pub live width = min(F64(@window.0) * @units_per_pixel, scale.width)
pub live left = (@aim - @width / 2.0).clamp(0.0, scale.width - @width)
pub live middle = @left + @width / 2.0
pub live can_go_left = @left > 0.5
pub live can_go_right = @left + @width < scale.width - 0.5

// The stage is as wide as the window, and leaves room for the album below it. It shows at least one
// room on a phone, and never more than the whole house.
fn stage_height(window_width: F64, window_height: F64) -> F64 {
  preferred = (window_height - 470.0).clamp(250.0, 520.0)
  preferred.clamp(window_width * scale.height / scale.width, max(window_width * 0.72, 200.0))
}

task follow_window {
  loop {
    await Window.wait_for(["resize"])
    @window = Window.size()
  }
}

pub fn shows(x: F64) -> Bool { @left <= x <= @left + @width }
pub fn to_units(pixels: F64) -> F64 { pixels * @units_per_pixel }

pub fn look_at(x: F64) {
  glide_by.stop()
  @aim = x
}

// Closes some of the distance, as a camera that's held by hand would.
pub fn drift_toward(x: F64, seconds: F64) { @aim += (x - @aim) * min(seconds * 5.0, 1.0) }

pub action glide_by(units: F64) {
  overlap if running

  // The steps add up to 1, and get shorter toward the end.
  for step in reverse 1..=15 {
    @aim = @middle + units * F64(step) / 120.0
    await sleep(16ms)
  }
}
