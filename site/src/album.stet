// Where the viewer puts each guest's visits in order.
import icons { Icon }
import extra/sortable
import widgets/tabs
import ./art/figure { Figure }
import ./card { Card }
import ./check_button { CheckButton, steady }
import ./diary { Diary }
import ./game
import ./help { Laws }
import ./next_guest { NextGuest }
import ./parties { Finale }
import ./playback
import ./rules/lists { positions }
import ./rules/look { Look }
import ./words

live life = game.chosen_life
live notes = game.chosen_notes
live paradox = @notes.known_paradox(@life)

pub view Album() {
  <section class="album light" aria-label="The album">
    <tabs.Tabs
      id="guests"
      aria-label="Guests"
      items={positions(game.party.lives.size)}
      selected={game.chosen_guest}
      on.select={game.choose_guest(value)}
    >
      view label(guest) { <GuestLabel index={guest}/> }
    </tabs.Tabs>
    <tabs.Panel id="guests">
      <div class="album-page {@life.guest.name}" key={(game.number, game.chosen_guest)}>
        if @notes.is_settled { <Settled/> } else { <Unsettled/> }
        if not game.party.meetings.is_empty() { <Diary/> }
        if @life.visits.size <= 3 { <aside aria-label="Reminders"><Laws/></aside> }
      </div>
    </tabs.Panel>
  </section>
}

view GuestLabel(index: Int) {
  guest = game.party.lives.get(index)?.guest else return

  <svg class="portrait {guest.name}" viewBox="-46 -176 92 92" aria-hidden="true">
    <Figure guest={guest} look={Look {}}/>
  </svg>
  {guest.title}
  if game.all_notes[index].is_settled {
    <span class="tick" role="img" aria-label="solved"><Icon name={icons.check}/></span>
  }
}

view Unsettled() {
  live blamed: Int? = match @paradox {
    some(:jump(jump)) => @notes.order[jump.position]
    some(:memory(memory)) => @notes.order[memory.position]
    none => none
  }

  live cards = sortable.board(
    [@notes.order],
    visit => visit,
    visit => words.name(@life, visit),
    flow: :across,
    on.move: game.rearrange(value),
  )

  // A click puts a lifted card back before its handler runs, so this keeps the card where it shows.
  fn put_down() {
    if @cards.planned is some(move) { game.rearrange(move) }
  }

  <sortable.Column class="visits {steady}" board={@cards} index={0} label="Visits, youngest first">
    view row(visit) {
      <div class.blamed={@blamed == visit} class.bad-jump={@paradox is some(:jump(_))}>
        <Card visit={visit}/>
      </div>
    }
  </sortable.Column>
  <footer>
    <CheckButton on.pointerdown={put_down()} on.check={check()}/>
    <Verdict/>
  </footer>
}

// What's wrong with the order, or else what to do.
view Verdict() {
  <p class="verdict" class.paradox={@paradox is not none} role="status">
    if @paradox is some(found) {
      <b>"Paradox! "</b>
      {words.explain(found, @life, @notes.order)}
    } else {
      "Drag the visits into the order that {@life.guest.short_name} lived them, youngest first. Watch a visit to see how it ends."
      if not game.party.blackouts.is_empty() {
        " A photo with a dark edge may have missed a change."
      }
      if not game.party.meetings.is_empty() {
        " If the photos fit several orders, the meetings decide."
      }
    }
  </p>
}

fn check() {
  game.check_order()
  if @notes.is_settled { Window.focus("relive") }
}

view Settled() {
  <ol class="visits">
    for visit in @notes.order { <li><Card visit={visit}/></li> }
  </ol>
  <footer>
    <button class="primary" id="relive" on.click={playback.relive(game.chosen_guest)}>
      <Icon name={icons.clapperboard}/>
      "Live the night as {@life.guest.short_name}"
    </button>
    <p class="verdict solved" role="status">
      if @life.visits.size == 1 {
        "{@life.guest.title} came just once, so there's nothing to untangle."
      } else {
        <b>"That's it! "</b>
        "{@life.guest.short_name} lived it as {@notes.order.map(visit => @life.letter(visit)).join(" → ")}."
      }
    </p>
    if game.all_notes.find_where(other => not other.is_settled) is some(next) {
      <NextGuest guest={next}/>
    } else {
      <Finale/>
    }
  </footer>
}
