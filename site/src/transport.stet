// The controls that move the clock.
import icons { Icon }
import ./playback
import ./rules/house
import ./swipe { Swipe }
import ./words

pub view Transport() {
  <div class="transport">
    <button
      class="icon play"
      aria-label={if playback.is_playing { "Pause" } else { "Play" }}
      on.click={playback.toggle()}
    >
      <Icon name={if playback.is_playing { icons.pause } else { icons.play }}/>
    </button>
    <p class="clock">{words.time(playback.minute)}<small>" pm"</small></p>
    <Evening/>
  </div>
}

// The browser moves a slider to a finger as soon as it lands, even one that goes on to scroll the
// page. So the clock waits until the finger has lifted or gone sideways.
view Evening() {
  var swipe: Swipe? = none
  var minute_under_finger: Int? = none
  var scrolls = 0

  fn obey_finger() {
    @swipe = none
    if @minute_under_finger.take() is some(minute) { playback.set_clock(minute) }
  }

  // A new slider starts at the clock's time again, and hears no more of this finger.
  fn ignore_finger() {
    @swipe = none
    @minute_under_finger = none
    @scrolls += 1
  }

  <div
    class="evening"
    on.pointermove={
      if edit @swipe is some(swipe) and swipe.add(event.dx, event.dy) is not none { obey_finger() }
    }
    on.pointerup={obey_finger()}
    on.pointercancel={ignore_finger()}
  >
    <input
      key={@scrolls}
      type="range"
      aria-label="Time of evening"
      aria-valuetext={words.time(playback.minute)}
      min="0"
      max={house.evening}
      value={playback.minute}
      on.pointerdown={if event.touch or event.pen { @swipe = Swipe {} }}
      on.input={
        if @swipe is none { playback.set_clock(value) } else { @minute_under_finger = value }
      }
    />
    <div class="hours" aria-hidden="true">
      for hour in 0..=house.evening / 60 { <span>{words.time(hour * 60)}</span> }
    </div>
  </div>
}
