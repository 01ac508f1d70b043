// Tells a drag sideways from the drift of a thumb or a trackpad that's scrolling the page.

// A browser has decided whether to scroll by the time that a finger has gone this many pixels.
const slack = 16.0

pub data Swipe { across: F64 = 0.0, down: F64 = 0.0, is_sideways: Bool = false }

// Takes one step of the swipe, and returns how far to move sideways for it. That's none while it
// may yet be a scroll, and the first distance after that makes up for the wait.
pub fn Swipe.add(edit self, dx: F64, dy: F64) -> F64? {
  if @is_sideways { return dx }

  @across += dx
  @down += dy
  @is_sideways = @across.abs() > max(@down.abs(), slack)
  if @is_sideways { @across } else { none }
}
