// "Check this order", and the rule that a second tap isn't a Check. Any tap may bring the button
// under the finger, where the next would cost a star. So a click is ignored if it comes soon after
// another tap on the same spot, unless that one was on something steady. The keys always count.
import browser

const pause_ms = 1000.0

// Two taps that are no more than this many pixels apart are on the same spot.
const fingertip = 48.0

// The class of whatever can be tapped without moving the button, which is the cards and itself.
pub const steady: Literal = "steady"

// The latest tap that wasn't on something steady.
var last_tap: PointerEvent? = none

// That tap, if the latest press followed it without a pause.
var tap_just_before: PointerEvent? = none

pub view CheckButton(on.check, ...button) {
  <button class="primary {steady}" on.click={if not is_second_tap(event) { on.check() }} ...>
    "Check this order"
  </button>
}

// The page calls this for every press. The pause ends when the finger lands, however long it then
// stays down.
pub fn note_press(press: PointerEvent) {
  is_quick = @last_tap is some(tap) and press.time_stamp - tap.time_stamp <= pause_ms
  @tap_just_before = if is_quick { @last_tap } else { none }
}

// The page calls this for every lift. It hears one inside a dialog, where it wouldn't hear a click.
pub fn note_lift(lift: PointerEvent) {
  if not is_on_something_steady(lift) { @last_tap = lift }
}

fn is_on_something_steady(lift: PointerEvent) -> Bool {
  event = browser.event_of(lift.handle) else panic("the lift is being handled")
  event.composed_path().any(part => part.as<Element>()?.matches(".{steady}") == true)
}

// A click that comes from the keys has no count, and no spot.
fn is_second_tap(click: PointerEvent) -> Bool {
  tap = @tap_just_before else return false
  click.click_count > 0
    and (click.client_x - tap.client_x).hypot(click.client_y - tap.client_y) <= fingertip
}
