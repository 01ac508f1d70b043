// The party that's open, and the viewer's notes on it.
import json { Json }
import router
import storage
import extra/sortable
import ./rules/life { Guest }
import ./rules/notes { Notes }
import ./rules/planner { PartyNumber }
import ./rules/visit { Appearance }

data Album { pages: Map<Text, Notes> = Map() }
Album is Json

// A page that can't be read is left out, so that it doesn't take the others with it.
fn read_album(text: Str) -> Album? {
  if json.try_decode<Album>(text) is some(whole) { return whole }

  var pages = Map<Text, Notes>()
  saved = json.parse(text) catch _ { return none }
  for page in (saved.at("pages").entries() catch _ { return none }) {
    pages[page.name] = json.try_decode<Notes>(page.value.json()) else continue
  }

  Album { pages }
}

live album = storage.slot("album", Album {}, from_text: read_album)

pub var number: PartyNumber = linked_party() else next_unsolved(0) else 1
pub var chosen_guest = 0

pub live party = planner.plan(@number)
pub live all_notes = @party.lives.map(life => saved_notes(@number, life.guest).mended_for(life))
pub live chosen_life = @party.lives[@chosen_guest]
pub live chosen_notes = @all_notes[@chosen_guest]

fn page_key(party_number: Int, guest: Guest) -> Text { "{party_number}/{guest.name}" }

fn saved_notes(party_number: Int, guest: Guest) -> Notes {
  @album.value.pages.get(page_key(party_number, guest)) else Notes {}
}

fn change_notes(guest: Int, change: pure fn(edit Notes)) {
  life = @party.lives[guest]
  key = page_key(@number, life.guest)

  // This starts from what's saved now, which another tab may have changed unheard.
  @album.change(it => {
    var changed = (it.pages.get(key) else Notes {}).mended_for(life)
    change(edit changed)
    it.pages[key] = changed
  })
}

fn linked_party() -> PartyNumber? {
  text = try router.query("party")
  PartyNumber.of(try text.to_int())
}

// How many paradoxes it took to solve a party, or none if it isn't solved.
pub fn score_of(party_number: PartyNumber) -> Int? {
  visits = planner.kind_of(party_number).visits
  notes.score(Guest.all[..visits.size].map(guest => saved_notes(party_number, guest)), visits)
}

// After the last party, this goes back to any that were skipped.
pub fn next_unsolved(after: Int) -> PartyNumber? {
  for step in 0..planner.party_count {
    candidate = (after + step) % planner.party_count + 1
    if score_of(candidate) is none { return candidate }
  }

  none
}

pub fn open(party_number: PartyNumber) {
  @chosen_guest = 0
  @number = party_number
  router.replace("?party={party_number}")
}

pub fn forget_party() {
  keys = @party.lives.map(life => page_key(@number, life.guest))
  @album.change(it => it.pages.retain((key, _) => not keys.has(key)))
}

pub fn choose_guest(guest: Int) { @chosen_guest = guest }

// The viewer means the cards as this tab shows them, even if another tab has moved them unheard.
fn change_cards(change: pure fn(edit Notes)) {
  shown = @chosen_notes.order
  change_notes(@chosen_guest, it => {
    if it.is_settled { return }
    it.order = shown
    change(edit it)
  })
}

pub fn rearrange(move: sortable.Move<Int>) {
  change_cards(it => move.apply(edit it.order, visit => visit))
}

pub fn note_departure(who: Appearance) { change_notes(who.guest, it => it.watch(who.visit)) }

pub fn is_found(meeting: Int) -> Bool { notes.is_found(meeting, @party, @all_notes) }

// It goes on both guests' pages, so that damage to one doesn't cost the other.
pub fn note_meeting(meeting: Int) {
  for side in [@party.meetings[meeting].left, @party.meetings[meeting].right] {
    change_notes(side.who.guest, it => it.find(meeting))
  }
}

pub fn check_order() {
  life = @chosen_life
  change_cards(it => it.check(life))
}
