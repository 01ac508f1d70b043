// These check every party that the page offers, against the rules written out plainly.
import codec
import sha256
import ./look { Deed, Hat, Look, Mark }
import ./party { hats_on_peg }
import ./visit { Stop, Visit }

expect [1, 2, 3, 6, 7, 20, 21, 40].map(n => kind_of(n).name)
  == ["tea", "tea", "supper", "supper", "soiree", "soiree", "bedlam", "bedlam"]

test "every party keeps the rules" {
  set_time_limit(120s)
  for number in 1..=party_count {
    party = plan(number)
    expect party.lives.map(life => Int(life.visits.size)) == kind_of(number).visits
    expect_a_believable_house(party)
    for life in party.lives {
      expect_departures_to_pair(life.visits)
      expect_marks_to_last(life.visits)
      expect count_orders(life.visits, party.blackouts, []) == 1
    }
  }
}

fn expect_departures_to_pair(visits: [Visit]) {
  expect visits.count(visit => visit.exit == :on_foot) == 1
  for visit in visits {
    if visit.exit == :on_foot { continue }
    expect visits.count(other => other.look_at(other.start()) == visit.look_at(visit.end())) == 1
  }
}

fn expect_marks_to_last(visits: [Visit]) {
  var before = Look {}
  for visit in visits {
    for minute in visit.start()..=visit.end() {
      expect keeps_marks(before, visit.look_at(minute))
      before = visit.look_at(minute)
    }
  }
}

fn keeps_marks(before: Look, after: Look) -> Bool {
  Int(after.hair) >= Int(before.hair)
    and not Mark.all.any(mark => before.marks.has(mark) and not after.marks.has(mark))
}

// What someone who watched the whole visit would see in each minute, which is none in the dark.
fn film(visit: Visit, blackouts: [Blackout]) -> List<Look?> {
  List.filled_by(visit.end() - visit.start() + 1, i => {
    minute = visit.start() + i
    if visit.is_lit_at(minute, blackouts) { some(visit.look_at(minute)) } else { none }
  })
}

fn could_splice(first: Visit, second: Visit, blackouts: [Blackout]) -> Bool {
  if first.exit == :on_foot { return false }
  (a, b) = (film(first, blackouts), film(second, blackouts))
  if a[a.size - 1] is some(left) and b[0] is some(came) { return left == came }
  frames = (a + b).filter_map(frame => frame)
  for i in 1..frames.size {
    if not keeps_marks(frames[i - 1], frames[i]) { return false }
  }

  true
}

fn count_orders(visits: [Visit], blackouts: [Blackout], used: [Int]) -> Int {
  if used.size == visits.size { return 1 }
  var count = 0
  for next in 0..visits.size {
    if used.has(next) { continue }
    if used.last() is some(last) and not could_splice(visits[last], visits[next], blackouts) {
      continue
    }

    count += count_orders(visits, blackouts, used + [next])
  }

  count
}

// Nobody stands on anyone else, jumps across a room, or takes a hat that isn't there.
fn expect_a_believable_house(party: Party) {
  visits = party.visits()
  for minute in 0..=house.evening {
    places = visits.filter_map(visit => visit.stop_at(minute)?.place) + [house.hosts_place]
    expect Set.of(places).size == places.size
    expect visits.all(visit => (visit.place_at(minute + 1) - visit.place_at(minute)).abs() <= 1)
    expect Hat.all.all(hat => hats_on_peg(visits, hat, minute) >= 0)
  }
}

test "no album starts in the true order, and the house lists whoever is there by their letters" {
  set_time_limit(120s)
  for number in 1..=party_count {
    party = plan(number)
    for life in party.lives {
      expect life.visits.size == 1 or life.paradox_in(life.clock_order()) is not none
    }

    visits = party.visits()
    for minute in 0..=house.evening {
      present = party.present_at(minute)
      names = present.map(who => (who.guest, party.lives[who.guest].letter(who.visit)))
      expect names == names.sorted() and Set.of(names).size == names.size
      expect present.all(who => party.visit(who).is_here_at(minute))
      expect present.size == visits.count(visit => visit.is_here_at(minute))
    }
  }
}

test "where fuses blow, the dark hides some arrival or departure" {
  set_time_limit(120s)
  for number in Kind.soiree.first..=party_count {
    expect plan(number).lives
      .any(life => life.clues.any(clue => not (clue.first.is_whole and clue.last.is_whole)))
  }
}

// The digest isn't worked out by hand. If it changes, links and saved albums mean other parties.
test "the parties stay the same from one version to the next" {
  set_time_limit(120s)
  var everything = ""
  for number in 1..=party_count {
    everything.add("party {number}\n{spell_party(plan(number))}")
  }

  expect codec.hex(sha256.sha256(everything))
    == "4ea38105f70dc1161fdae2f9bdec5667e32d25c8101afc63399172eb5df652dd"
}

// These take each record apart, so that a new field can't be left out.
fn spell_party(party: Party) -> Text {
  var text = ""
  for blackout in party.blackouts {
    Blackout { room, from, until } = blackout
    text.add("dark {room.name} {from} {until}\n")
  }

  for life in party.lives {
    for visit in life.visits { text.add("{life.guest.name} {spell_visit(visit)}\n") }
  }

  text
}

fn spell_visit(visit: Visit) -> Text {
  Visit { arrives_as: Look { marks, hair, hat }, stops, exit } = visit
  mark_names = Mark.all.filter(mark => marks.has(mark)).map(mark => mark.name)
  var text = "{mark_names.join("+")} {hair.name} {hat?.name else "bare"} {exit.name}"
  for stop in stops {
    Stop { place, from, until, deed } = stop
    text.add(", {house.room_at(place).name} {place} {from} {until}")
    if deed is some(done) { text.add(" {spell_deed(done)} {stop.moment()}") }
  }

  text
}

fn spell_deed(deed: Deed) -> Text {
  match deed {
    :mishap(mark) => "mishap {mark.name}"
    :haircut(hair) => "haircut {hair.name}"
    :borrow(hat) => "borrow {hat.name}"
    :hang_up(hat) => "hang up {hat.name}"
  }
}
