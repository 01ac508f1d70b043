// The line of text over the house, while the viewer goes along with a guest.
import icons { Icon }
import ./game
import ./monologue
import ./narration
import ./playback
import ./words

live line: Text? = match playback.mode {
  :roaming => none
  :following(who) => narration.commentary(game.party, who, playback.minute)
  :reliving(who) => "“{monologue.thought(game.party, who, playback.minute)}”"
  :jumping(jump) => "“{monologue.thought_in_flight(game.party, jump)}”"
}

pub view Caption() {
  text = @line else return

  <div class="caption light">
    <p role="status">{text}</p>
    if playback.mode is :reliving(who) {
      life = game.party.lives[who.guest]
      <small>
        <b>{words.duration(life.minutes_lived(who.visit, playback.minute))}</b>
        " into {life.guest.short_name}'s night"
      </small>
    }
    <button class="icon ghost small" aria-label="Stop watching" on.click={playback.stop()}>
      <Icon name={icons.x}/>
    </button>
  </div>
}
