// Notices any change to a party's fuses, guests, looks, stops, deeds or meetings.
import codec
import sha256
import ./house { Blackout }
import ./look { Deed, Look, Mark }
import ./meetings { Meeting, Side }
import ./party { Party }
import ./planner { PartyNumber, plan }
import ./visit { Stop, Visit }

// The digest isn't worked out by hand. If it changes, links and saved albums mean other parties.
test "the parties stay the same from one version to the next" {
  set_time_limit(120s)
  expect digest(1, 40) == "4ea38105f70dc1161fdae2f9bdec5667e32d25c8101afc63399172eb5df652dd"
  expect digest(41, 50) == "f31689976f8b2993d060782c0ee7612557cd8677a050e41a092f819e1cb1be6d"
}

fn digest(first: PartyNumber, last: PartyNumber) -> Text {
  var everything = ""
  for number in first..=last {
    everything.add("party {number}\n{spell_party(plan(number))}")
  }

  codec.hex(sha256.sha256(everything))
}

// These take each record apart, so that a new field can't be left out.
fn spell_party(party: Party) -> Text {
  var text = ""
  for blackout in party.blackouts {
    Blackout { room, from, until, cause } = blackout

    // The digests leave out the candles, which have a test of their own in planner.tests.
    if cause == :fuse { text.add("dark {room.name} {from} {until}\n") }
  }

  for life in party.lives {
    for visit in life.visits { text.add("{life.guest.name} {spell_visit(visit)}\n") }
  }

  for meeting in party.meetings {
    Meeting { from, until, left, right } = meeting
    text.add("meeting {from} {until} {spell_side(left)} {spell_side(right)}\n")
  }

  text
}

fn spell_side(side: Side) -> Text {
  Side { who, place, says } = side
  "{who.guest} {who.visit} {place} {says.name}"
}

fn spell_visit(visit: Visit) -> Text {
  Visit { arrives_as: Look { marks, hair, hat }, stops, exit } = visit
  mark_names = Mark.all.filter(mark => marks.has(mark)).map(mark => mark.name)
  var text = "{mark_names.join("+")} {hair.name} {hat?.name else "bare"} {exit.name}"
  for stop in stops {
    Stop { place, from, until, deed } = stop
    text.add(", {house.room_at(place).name} {place} {from} {until}")
    if deed is some(done) { text.add(" {spell_deed(done)} {stop.moment()}") }
  }

  text
}

fn spell_deed(deed: Deed) -> Text {
  match deed {
    :mishap(mark) => "mishap {mark.name}"
    :haircut(hair) => "haircut {hair.name}"
    :borrow(hat) => "borrow {hat.name}"
    :hang_up(hat) => "hang up {hat.name}"
  }
}
