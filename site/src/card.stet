// One visit in the album. It's drawn from the clue, so it shows nothing that happened in the dark.
import icons { Icon }
import ./art/figure { Figure }
import ./game
import ./playback
import ./rules/clues { Sighting }
import ./rules/visit { Appearance }
import ./words

pub view Card(visit: Int) {
  clue = game.chosen_life.clues.get(visit) else return
  who = Appearance { guest: game.chosen_guest, visit }

  <div class="visit" class.on-stage={playback.subject == who}>
    <header>
      <span class="tag">{game.chosen_life.letter(visit)}</span>
      <button
        class="small"
        aria-label="Watch {words.name(game.chosen_life, visit)}"
        on.click={playback.watch(who)}
      >
        <Icon name={icons.play}/>"Watch"
      </button>
    </header>
    <div class="photos">
      <Photo
        sighting={clue.first}
        caption={if clue.first.is_whole { "Arrives" } else { "First seen" }}
        time={words.time(clue.first.minute)}
      />
      if game.chosen_notes.has_watched(visit) {
        <Photo
          sighting={clue.last}
          caption={if clue.exit == :on_foot { "Goes home" } else { "Jumps" }}
          time={time_of_leaving(clue.last)}
        />
      } else {
        <figure class="photo blank">
          <div>"?"</div><figcaption>"Not seen" <br/> "leaving yet"</figcaption>
        </figure>
      }
    </div>
  </div>
}

// A guest who leaves in the dark does so some time after they were last seen.
fn time_of_leaving(last: Sighting) -> Text {
  if last.is_whole { words.time(last.minute) } else { "after {words.time(last.minute)}" }
}

view Photo(sighting: Sighting, caption: Str, time: Str) {
  <figure class="photo" class.partial={not sighting.is_whole}>
    <div tabindex="0" data-tip={words.describe(sighting.look)}>
      <svg viewBox="-52 -208 104 216" role="img" aria-label={words.describe(sighting.look)}>
        <Figure guest={game.chosen_life.guest} look={sighting.look}/>
      </svg>
    </div>
    <figcaption>"{caption} " <b>{time}</b></figcaption>
  </figure>
}
