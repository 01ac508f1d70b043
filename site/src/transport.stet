// The controls that move the clock.
import icons { Icon }
import ./playback
import ./rules/house
import ./words

pub view Transport() {
  <div class="transport">
    <button
      class="icon play"
      aria-label={if playback.is_playing { "Pause" } else { "Play" }}
      on.click={playback.toggle()}
    >
      <Icon name={if playback.is_playing { icons.pause } else { icons.play }}/>
    </button>
    <p class="clock">{words.time(playback.minute)}<small>" pm"</small></p>
    <div class="evening">
      <input
        type="range"
        aria-label="Time of evening"
        aria-valuetext={words.time(playback.minute)}
        min="0"
        max={house.evening}
        value={playback.minute}
        on.input={playback.set_clock(value)}
      />
      <div class="hours" aria-hidden="true">
        for hour in 0..=house.evening / 60 { <span>{words.time(hour * 60)}</span> }
      </div>
    </div>
  </div>
}
