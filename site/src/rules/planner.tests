// These check every party that the page offers, against the rules written out plainly.
import codec
import sha256
import ./look { Deed, Hat, Look, Mark }
import ./meetings { Meeting, Side }
import ./party { hats_on_peg }
import ./visit { Stop, Visit }
import ./samples

expect [1, 2, 3, 6, 7, 20, 21, 40, 41, 50].map(n => kind_of(n).name) == [
  "tea", "tea", "supper", "supper", "soiree", "soiree", "bedlam", "bedlam", "reunion", "reunion",
]

test "every party keeps the rules" {
  set_time_limit(120s)
  for number in 1..=party_count {
    party = plan(number)
    expect party.lives.map(life => Int(life.visits.size)) == kind_of(number).visits
    expect_a_believable_house(party)
    for guest, life in party.lives {
      expect_departures_to_pair(life.visits)
      expect_marks_to_last(life.visits)
      expect orders_left(party, guest, party.meetings)
        == [List.filled_by(life.visits.size, i => Int(i))]
    }
  }
}

fn expect_departures_to_pair(visits: [Visit]) {
  expect visits.count(visit => visit.exit == :on_foot) == 1
  for visit in visits {
    if visit.exit == :on_foot { continue }
    expect visits.count(other => other.look_at(other.start()) == visit.look_at(visit.end())) == 1
  }
}

fn expect_marks_to_last(visits: [Visit]) {
  var before = Look {}
  for visit in visits {
    for minute in visit.start()..=visit.end() {
      expect keeps_marks(before, visit.look_at(minute))
      before = visit.look_at(minute)
    }
  }
}

fn keeps_marks(before: Look, after: Look) -> Bool {
  Int(after.hair) >= Int(before.hair)
    and not Mark.all.any(mark => before.marks.has(mark) and not after.marks.has(mark))
}

// What someone who watched the whole visit would see in each minute, which is none in the dark.
fn film(visit: Visit, blackouts: [Blackout]) -> List<Look?> {
  List.filled_by(visit.end() - visit.start() + 1, i => {
    minute = visit.start() + i
    if visit.is_lit_at(minute, blackouts) { some(visit.look_at(minute)) } else { none }
  })
}

fn could_splice(first: Visit, second: Visit, blackouts: [Blackout]) -> Bool {
  if first.exit == :on_foot { return false }
  (a, b) = (film(first, blackouts), film(second, blackouts))
  if a[a.size - 1] is some(left) and b[0] is some(came) { return left == came }
  frames = (a + b).filter_map(frame => frame)
  for i in 1..frames.size {
    if not keeps_marks(frames[i - 1], frames[i]) { return false }
  }

  true
}

fn orders_by_sight(visits: [Visit], blackouts: [Blackout], used: [Int]) -> List<List<Int>> {
  if used.size == visits.size { return [used] }
  var orders = List<List<Int>>()
  for next in 0..visits.size {
    if used.has(next) { continue }
    if used.last() is some(last) and not could_splice(visits[last], visits[next], blackouts) {
      continue
    }

    orders += orders_by_sight(visits, blackouts, used + [next])
  }

  orders
}

fn orders_left(party: Party, guest: Int, heard: [Meeting]) -> List<List<Int>> {
  orders_by_sight(party.lives[guest].visits, party.blackouts, [])
    .filter(order => rings_true(order, guest, heard))
}

// Lives the night in this order, and sees whether the guest would say just what they did.
fn rings_true(order: [Int], guest: Int, heard: [Meeting]) -> Bool {
  var known = List<Int>(), been_to = List<Meeting>()
  for visit in order {
    for meeting in heard.sorted_by(it => it.from) {
      for (me, you) in [(meeting.left, meeting.right), (meeting.right, meeting.left)] {
        if me.who.guest != guest or me.who.visit != visit { continue }
        words = if you.who.guest == guest {
          if been_to.has(meeting) { "I remember this." } else { "Is that me?" }
        } else {
          if known.has(you.who.guest) { "You again!" } else { "Hello!" }
        }

        if me.says.words != words { return false }
        known.push(you.who.guest)
        been_to.push(meeting)
      }
    }
  }

  true
}

test "parties 1 to 40 have no meetings" {
  set_time_limit(120s)
  for number in 1..=40 { expect plan(number).meetings.is_empty() }
}

test "in every Reunion, two guests need their meetings, and each kind of meeting is needed" {
  party = plan(each(41..=50))
  expect party.lives.size == 4 and party.lives.all(life => 3 <= life.visits.size <= 6)
  with_self = party.meetings.filter(it => it.left.who.guest == it.right.who.guest)
  with_others = party.meetings.filter(it => not with_self.has(it))
  expect guests_in_doubt(party, []) >= 2
  expect guests_in_doubt(party, with_self) >= 1 and guests_in_doubt(party, with_others) >= 1
  expect with_others.any(
    it => [it.left.says.words, it.right.says.words].sorted() == ["Hello!", "You again!"]
  )
}

// Only orders with the true first visit count, since that one can be guessed from its fresh look.
fn guests_in_doubt(party: Party, heard: [Meeting]) -> Int {
  [0, 1, 2, 3].count(guest => orders_left(party, guest, heard).count(order => order[0] == 0) > 1)
}

test "at every meeting, two copies stand side by side in the light, unchanged, for twelve minutes" {
  party = plan(each(41..=50))
  var busy = Set<(Int, Int, Int)>()
  for meeting in party.meetings {
    expect meeting.until - meeting.from >= 12
    for minute in meeting.from..meeting.until {
      (left, right) = (party.visit(meeting.left.who), party.visit(meeting.right.who))
      expect right.place_at(minute) == left.place_at(minute) + 3
      expect left.room_at(minute) == right.room_at(minute)
      for who in [meeting.left.who, meeting.right.who] {
        visit = party.visit(who)
        expect visit.stops[0].until <= minute < visit.stops[visit.stops.size - 1].from
        expect visit.stop_at(minute) is not none and visit.is_lit_at(minute, party.blackouts)
        expect visit.look_at(minute) == visit.look_at(minute + 1)
        expect not busy.has((who.guest, who.visit, minute))
        busy.add((who.guest, who.visit, minute))
      }
    }
  }
}

test "of every order of every guest at a Reunion, Check accepts one, and says why not of the rest" {
  set_time_limit(120s)
  party = plan(each(41..=50))
  for guest, life in party.lives {
    by_sight = orders_left(party, guest, [])
    for order in samples.orders_of(life.visits.size) {
      match life.paradox_in(order) {
        none => expect order == order.sorted()
        some(:jump(_)) => expect not by_sight.has(order)
        some(:memory(memory)) => {
          (said, first) = (memory.line, memory.first)
          expect by_sight.has(order) and order[memory.position] == said.speaker.visit
          expect order[memory.position + 1..].has(first.speaker.visit)

          // The meetings that it finds are enough to rule the order out.
          found = party.meetings.filter(
            it => [said, first].any(line => party.meetings[line.meeting] == it)
          )
          expect rings_true(order.sorted(), guest, found) and not rings_true(order, guest, found)
        }
      }
    }
  }
}

test "a Reunion opens without a search, since its first draft is kept" {
  var rng = rng_for(each(41..=50))
  expect draft(edit rng, :reunion) is some(party) and is_worth_attending(party)
}

// Nobody stands on anyone else, jumps across a room, or takes a hat that isn't there.
fn expect_a_believable_house(party: Party) {
  visits = party.visits()
  for minute in 0..=house.evening {
    places = visits.filter_map(visit => visit.stop_at(minute)?.place) + [house.hosts_place]
    expect Set.of(places).size == places.size
    expect visits.all(visit => (visit.place_at(minute + 1) - visit.place_at(minute)).abs() <= 1)
    expect Hat.all.all(hat => hats_on_peg(visits, hat, minute) >= 0)
  }
}

test "no album starts in the true order, and the house lists whoever is there by their letters" {
  set_time_limit(120s)
  for number in 1..=party_count {
    party = plan(number)
    for life in party.lives {
      expect life.visits.size == 1 or life.paradox_in(life.clock_order()) is not none
    }

    visits = party.visits()
    for minute in 0..=house.evening {
      present = party.present_at(minute)
      names = present.map(who => (who.guest, party.lives[who.guest].letter(who.visit)))
      expect names == names.sorted() and Set.of(names).size == names.size
      expect present.all(who => party.visit(who).is_here_at(minute))
      expect present.size == visits.count(visit => visit.is_here_at(minute))
    }
  }
}

test "where fuses blow, the dark hides some arrival or departure" {
  set_time_limit(120s)
  for number in Kind.soiree.first..=party_count {
    expect plan(number).lives
      .any(life => life.clues.any(clue => not (clue.first.is_whole and clue.last.is_whole)))
  }
}

const parties_with_candles = [
  7, 8, 10, 11, 12, 13, 14, 16, 17, 18, 19, 20, 21, 29, 31, 32, 35, 43, 44, 47,
]

test "from party 7 on, there are candles unless a fuse, an order or a meeting is in the way" {
  number = each(1..=party_count)
  party = plan(number)
  wish = Blackout { room: :dining, from: 150, until: 170, cause: :candles }
  (fuses, candles) = (
    party.blackouts.filter(it => it.cause == :fuse),
    party.blackouts.filter(it => it.cause != :fuse),
  )
  expect candles == if parties_with_candles.has(number) { [wish] } else { List<Blackout>() }

  minutes = List.filled_by(20, i => 150 + i)
  is_fuse_out = minutes.any(minute => house.is_dark(fuses, :dining, minute))
  is_in_doubt = party.lives.any(
    life => life.lines.is_empty() and orders_by_sight(life.visits, fuses + [wish], []).size > 1
  )
  is_meeting_on =
    party.meetings.any(it => it.room() == :dining and minutes.any(minute => it.is_on_at(minute)))
  expect party.has_candles() == (number >= 7 and not (is_fuse_out or is_in_doubt or is_meeting_on))
}

test "a party opens on the same scene with its candles as without" {
  party = plan(parties_with_candles[each(0..parties_with_candles.size)])
  fuses = party.blackouts.filter(it => it.cause == :fuse)
  without = Party.of(party.nights(), fuses, party.meetings)
  expect without is some(plain) and opening.scene_of(plain) == opening.scene_of(party)
}

// The digest isn't worked out by hand. If it changes, links and saved albums mean other parties.
test "the parties stay the same from one version to the next" {
  set_time_limit(120s)
  expect digest(1, 40) == "4ea38105f70dc1161fdae2f9bdec5667e32d25c8101afc63399172eb5df652dd"
  expect digest(41, 50) == "f31689976f8b2993d060782c0ee7612557cd8677a050e41a092f819e1cb1be6d"
}

fn digest(first: PartyNumber, last: PartyNumber) -> Text {
  var everything = ""
  for number in first..=last {
    everything.add("party {number}\n{spell_party(plan(number))}")
  }

  codec.hex(sha256.sha256(everything))
}

// These take each record apart, so that a new field can't be left out.
fn spell_party(party: Party) -> Text {
  var text = ""
  for blackout in party.blackouts {
    Blackout { room, from, until, cause } = blackout

    // The digests are from before the candles, which have a test of their own.
    if cause == :fuse { text.add("dark {room.name} {from} {until}\n") }
  }

  for life in party.lives {
    for visit in life.visits { text.add("{life.guest.name} {spell_visit(visit)}\n") }
  }

  for meeting in party.meetings {
    Meeting { from, until, left, right } = meeting
    text.add("meeting {from} {until} {spell_side(left)} {spell_side(right)}\n")
  }

  text
}

fn spell_side(side: Side) -> Text {
  Side { who, place, says } = side
  "{who.guest} {who.visit} {place} {says.name}"
}

fn spell_visit(visit: Visit) -> Text {
  Visit { arrives_as: Look { marks, hair, hat }, stops, exit } = visit
  mark_names = Mark.all.filter(mark => marks.has(mark)).map(mark => mark.name)
  var text = "{mark_names.join("+")} {hair.name} {hat?.name else "bare"} {exit.name}"
  for stop in stops {
    Stop { place, from, until, deed } = stop
    text.add(", {house.room_at(place).name} {place} {from} {until}")
    if deed is some(done) { text.add(" {spell_deed(done)} {stop.moment()}") }
  }

  text
}

fn spell_deed(deed: Deed) -> Text {
  match deed {
    :mishap(mark) => "mishap {mark.name}"
    :haircut(hair) => "haircut {hair.name}"
    :borrow(hat) => "borrow {hat.name}"
    :hang_up(hat) => "hang up {hat.name}"
  }
}
