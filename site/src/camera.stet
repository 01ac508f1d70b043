// Which part of the house is in view.
import ./art/scale

var window = Window.size()
var aim = scale.width / 2.0

// The stage is as wide as the window, and leaves room for the album below it.
pub live stage_pixels =
  max((F64(@window.1) * 0.44).clamp(280.0, 520.0), F64(@window.0) * scale.height / scale.width)

live units_per_pixel = scale.height / @stage_pixels
pub live width = min(F64(@window.0) * @units_per_pixel, scale.width)
pub live left = (@aim - @width / 2.0).clamp(0.0, scale.width - @width)
pub live middle = @left + @width / 2.0
pub live can_go_left = @left > 0.5
pub live can_go_right = @left + @width < scale.width - 0.5

task follow_window {
  loop {
    await Window.wait_for(["resize"])
    @window = Window.size()
  }
}

pub fn look_at(x: F64) { @aim = x }
pub fn slide(units: F64) { @aim = @middle + units }
pub fn to_units(pixels: F64) -> F64 { pixels * @units_per_pixel }
