// A tap can change what's under the finger, so a second one may land on something unseen.
const pause_ms = 1000.0

// Two taps that are no more than this many pixels apart are on the same spot.
const fingertip = 48.0

var last_tap: PointerEvent? = none
var is_overlooked = false

// The tap before the latest press, if there was no pause between them.
var tap_just_before: PointerEvent? = none

// This goes by when the finger lands, however long it then stays down.
pub fn note_press(press: PointerEvent) {
  is_quick = @last_tap is some(tap) and press.time_stamp - tap.time_stamp <= pause_ms
  @tap_just_before = if is_quick { @last_tap } else { none }
}

// The page hears a lift from inside a dialog, where it wouldn't hear the click.
pub fn note_lift(lift: PointerEvent) {
  if not @is_overlooked { @last_tap = lift }
  @is_overlooked = false
}

// Has `note_lift` pass over the lift that's bubbling up to it.
pub fn overlook_lift() { @is_overlooked = true }

// Whether this click is on the same spot as the last tap that was noted, and within a second of it.
// One that comes from the keys has no count, and no spot.
pub fn is_second(click: PointerEvent) -> Bool {
  tap = @tap_just_before else return false
  click.click_count > 0
    and (click.client_x - tap.client_x).hypot(click.client_y - tap.client_y) <= fingertip
}
