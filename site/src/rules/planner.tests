// These check every party that the page offers. The plain model of the rules is in model.tests, and
// the digests that keep the parties from changing are in digests.tests.
import ./model
import ./samples

expect [1, 2, 3, 6, 7, 20, 21, 40, 41, 50].map(n => kind_of(n).name) == [
  "tea", "tea", "supper", "supper", "soiree", "soiree", "bedlam", "bedlam", "reunion", "reunion",
]

test "every party keeps the rules" {
  set_time_limit(120s)
  for number in 1..=party_count {
    party = plan(number)
    expect party.lives.map(life => Int(life.visits.size)) == kind_of(number).visits
    model.expect_a_believable_house(party)
    for guest, life in party.lives {
      model.expect_departures_to_pair(life.visits)
      model.expect_marks_to_last(life.visits)
      expect model.orders_left(party, guest, party.meetings) == [model.true_order(life.visits)]
    }
  }
}

test "parties 1 to 40 have no meetings" {
  set_time_limit(120s)
  for number in 1..=40 { expect plan(number).meetings.is_empty() }
}

test "in every Reunion, two guests need their meetings, and each kind of meeting is needed" {
  party = plan(each(41..=50))
  expect party.lives.size == 4 and party.lives.all(life => 3 <= life.visits.size <= 6)
  with_self = party.meetings.filter(it => it.left.who.guest == it.right.who.guest)
  with_others = party.meetings.filter(it => not with_self.has(it))
  expect model.guests_in_doubt(party, []) >= 2
  expect model.guests_in_doubt(party, with_self) >= 1
    and model.guests_in_doubt(party, with_others) >= 1
  expect with_others.any(
    it => [it.left.says.words, it.right.says.words].sorted() == ["Hello!", "You again!"]
  )
}

test "at every meeting, two copies stand side by side in the light, unchanged, for twelve minutes" {
  party = plan(each(41..=50))
  var busy = Set<(Int, Int, Int)>()
  for meeting in party.meetings {
    expect meeting.until - meeting.from >= 12
    for minute in meeting.from..meeting.until {
      (left, right) = (party.visit(meeting.left.who), party.visit(meeting.right.who))
      expect right.place_at(minute) == left.place_at(minute) + 3
      expect left.room_at(minute) == right.room_at(minute)
      for who in [meeting.left.who, meeting.right.who] {
        visit = party.visit(who)
        expect visit.stops[0].until <= minute < visit.stops[visit.stops.size - 1].from
        expect visit.stop_at(minute) is not none and visit.is_lit_at(minute, party.blackouts)
        expect visit.look_at(minute) == visit.look_at(minute + 1)
        expect not busy.has((who.guest, who.visit, minute))
        busy.add((who.guest, who.visit, minute))
      }
    }
  }
}

test "of every order of every guest at a Reunion, Check accepts one, and says why not of the rest" {
  set_time_limit(120s)
  party = plan(each(41..=50))
  for guest, life in party.lives {
    by_sight = model.orders_left(party, guest, [])
    for order in samples.orders_of(life.visits.size) {
      match life.paradox_in(order) {
        none => expect order == order.sorted()
        some(:jump(_)) => expect not by_sight.has(order)
        some(:memory(memory)) => {
          (said, first) = (memory.line, memory.first)
          expect by_sight.has(order) and order[memory.position] == said.speaker.visit
          expect order[memory.position + 1..].has(first.speaker.visit)

          // The meetings that it finds are enough to rule the order out.
          found = party.meetings.filter(
            it => [said, first].any(line => party.meetings[line.meeting] == it)
          )
          expect model.rings_true(order.sorted(), guest, found)
            and not model.rings_true(order, guest, found)
        }
      }
    }
  }
}

test "a Reunion opens without a search, since its first draft is kept" {
  var rng = rng_for(each(41..=50))
  expect draft(edit rng, :reunion) is some(party) and is_worth_attending(party)
}

test "no album starts in the true order, and the house lists whoever is there by their letters" {
  set_time_limit(120s)
  for number in 1..=party_count {
    party = plan(number)
    for life in party.lives {
      expect life.visits.size == 1 or life.paradox_in(life.clock_order()) is not none
    }

    visits = party.visits()
    for minute in 0..=house.evening {
      present = party.present_at(minute)
      names = present.map(who => (who.guest, party.lives[who.guest].letter(who.visit)))
      expect names == names.sorted() and Set.of(names).size == names.size
      expect present.all(who => party.visit(who).is_here_at(minute))
      expect present.size == visits.count(visit => visit.is_here_at(minute))
    }
  }
}

test "where fuses blow, the dark hides some arrival or departure" {
  set_time_limit(120s)
  for number in Kind.soiree.first..=party_count {
    expect plan(number).lives
      .any(life => life.clues.any(clue => not (clue.first.is_whole and clue.last.is_whole)))
  }
}

const parties_with_candles = [
  7, 8, 10, 11, 12, 13, 14, 16, 17, 18, 19, 20, 21, 29, 31, 32, 35, 43, 44, 47,
]

test "from party 7 on, there are candles unless a fuse, an order or a meeting is in the way" {
  number = each(1..=party_count)
  party = plan(number)
  wish = Blackout { room: :dining, from: 150, until: 170, cause: :candles }
  (fuses, candles) = (
    party.blackouts.filter(it => it.cause == :fuse),
    party.blackouts.filter(it => it.cause != :fuse),
  )
  expect candles == if parties_with_candles.has(number) { [wish] } else { List<Blackout>() }

  minutes = List.filled_by(20, i => 150 + i)
  is_fuse_out = minutes.any(minute => house.is_dark(fuses, :dining, minute))
  is_in_doubt = party.lives.any(
    life => life.lines.is_empty()
      and model.orders_by_sight(life.visits, fuses + [wish], []).size > 1
  )
  is_meeting_on =
    party.meetings.any(it => it.room() == :dining and minutes.any(minute => it.is_on_at(minute)))
  expect party.has_candles() == (number >= 7 and not (is_fuse_out or is_in_doubt or is_meeting_on))
}

test "a party opens on the same scene with its candles as without" {
  party = plan(parties_with_candles[each(0..parties_with_candles.size)])
  fuses = party.blackouts.filter(it => it.cause == :fuse)
  without = Party.of(party.nights(), fuses, party.meetings)
  expect without is some(plain) and opening.scene_of(plain) == opening.scene_of(party)
}
