// Choosing a party, and finishing one.
import icons { Icon }
import widgets/dialog
import ./game
import ./playback
import ./rules/planner { Kind, PartyNumber }

fn attend(number: PartyNumber) {
  playback.stop()
  game.open(number)
  playback.show_opening_scene()
}

action start_over() {
  skip if running

  detail = "Its orders, photos and paradoxes will be forgotten."
  if await dialog.confirm(
    "Start party {game.number} over?",
    detail: detail,
    accept: "Forget it",
    is_destructive: true,
  ) {
    game.forget_party()
    attend(game.number)
  }
}

fn paradoxes(count: Int) -> Text {
  if count == 0 { "no paradoxes" } else { count.with_noun("paradox", "paradoxes") }
}

table blurb_of(kind: Kind) -> Str {
  :tea     => "Three guests, and a few jumps."
  :supper  => "More visits, so keep an eye on the hats."
  :soiree  => "The time machines start to blow the fuses."
  :bedlam  => "Up to six visits each, and every room goes dark."
  :reunion => "The guests meet, and photos aren't enough."
}

pub view PartyPicker(on.close) {
  <dialog.Dialog class="paper light" aria-label="Choose a party" on.close={on.close()}>
    <h2>"Choose a party"</h2>
    for kind in Kind.all key kind {
      <div>
        <h3>"{kind.title} " <small>{blurb_of(kind)}</small></h3>
        <div class="parties">
          for number in 1..=planner.party_count {
            if planner.kind_of(number) == kind {
              <PartyButton
                number={number}
                on.choose={
                  attend(number)
                  on.close()
                }
              />
            }
          }
        </div>
      </div>
    }
    <footer>
      <small>"✓ solved, ★ solved with no paradoxes"</small>
      <button
        on.click={
          start_over()
          on.close()
        }
      >
        "Start this party over"
      </button>
      <button on.click={on.close()}>"Close"</button>
    </footer>
  </dialog.Dialog>
}

view PartyButton(number: PartyNumber, on.choose) {
  live score = game.score_of(number)
  live outcome = @score.map(count => ", solved with {paradoxes(count)}") else ""

  <button
    aria-label="Party {number}{@outcome}"
    class.done={@score is not none}
    class.primary={number == game.number}
    autofocus={number == game.number}
    on.click={on.choose()}
  >
    "{number}"
    if @score is some(count) {
      if count == 0 { "★" } else { "✓" }
    }
  </button>
}

pub view Finale() {
  count = game.score_of(game.number) else return

  <div class="finale">
    <p role="status">"Everyone is accounted for, with {paradoxes(count)}."</p>
    if game.next_unsolved(game.number) is some(next) {
      <button class="primary" on.click={attend(next)}>
        "On to party {next}" <Icon name={icons.arrow_right}/>
      </button>
    } else {
      <p>"That was the last party. Time to send the invitations."</p>
    }
  </div>
}

pub view Confetti() {
  <div class="confetti" aria-hidden="true">
    for i in 0..48 {
      <i
        class="flag-{i % 4}"
        style.left="{i * 37 % 100}%"
        style.animation-delay="{i * 53 % 900}ms"
      ></i>
    }
  </div>
}
