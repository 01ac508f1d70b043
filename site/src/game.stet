// The party that's open, and the viewer's notes on it.
import json { Json }
import storage
import extra/sortable
import ./rules/life { Guest }
import ./rules/notes { Notes }
import ./rules/party { Appearance }
import ./rules/planner { PartyNumber }

data Album { pages: Map<Text, Notes> = Map() }
Album is Json

live album = storage.slot("album", Album {})

pub var number: PartyNumber = 1
pub var chosen_guest = 0

pub live party = planner.plan(@number)
pub live all_notes = @party.lives.map(life => saved_notes(@number, life.guest).mended_for(life))
pub live chosen_life = @party.lives[@chosen_guest]
pub live chosen_notes = @all_notes[@chosen_guest]

fn page_key(party_number: Int, guest: Guest) -> Text { "{party_number}/{guest.name}" }

fn saved_notes(party_number: Int, guest: Guest) -> Notes {
  @album.value.pages.get(page_key(party_number, guest)) else Notes {}
}

fn change_notes(guest: Int, change: fn(edit Notes)) {
  key = page_key(@number, @party.lives[guest].guest)
  var changed = copy @all_notes[guest]
  change(edit changed)
  @album.change(it => it.pages[key] = changed)
}

pub fn choose_guest(guest: Int) { @chosen_guest = guest }

pub fn rearrange(move: sortable.Move<Int>) {
  change_notes(@chosen_guest, it => move.apply(edit it.order, visit => visit))
}

pub fn note_departure(who: Appearance) {
  if @all_notes[who.guest].has_watched(who.visit) { return }
  change_notes(who.guest, it => it.watch(who.visit))
}

pub fn check_order() {
  life = @chosen_life
  change_notes(@chosen_guest, it => it.check(life))
}
