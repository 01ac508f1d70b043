import ./rules/house
import ./rules/planner
import ./rules/playhead { Playhead }
import ./rules/samples { reunion }

// In party 6, the last of Pip C's other selves has left the house by minute 145.
test "a guest doesn't point out a copy who has gone" {
  party = planner.plan(6)
  pip_c = Appearance { guest: 2, visit: party.lives[2].clock_order()[2] }
  expect party.present_at(145).filter(who => who.guest == 2) == [pip_c]
  expect thought(party, pip_c, 145) == "If I keep coming back, I can keep having cake."
}

test "in every minute of every night, a copy who's pointed out is in the house, and of that age" {
  set_time_limit(120s)
  var remarks = (0, 0)
  for number in 1..=planner.party_count {
    party = planner.plan(number)
    for minute in 0..=house.evening {
      present = party.present_at(minute)
      for who in present {
        (line, selves) =
          (thought(party, who, minute), present.filter(other => other.guest == who.guest))
        if line.contains("my younger self") {
          expect selves.any(other => other.visit < who.visit)
          remarks.0 += 1
        }

        if line.contains("Whatever happens to me?") {
          expect selves.any(other => other.visit > who.visit)
          remarks.1 += 1
        }
      }
    }
  }

  expect remarks.0 > 0 and remarks.1 > 0
}

test "Mabel lives her meeting at 8:40 as C, and after her next jump as A" {
  party = reunion()
  var head = Playhead.reliving(0, party), told = List<Text>()
  while not head.is_finished(party) {
    head.play(0.1, party)
    event: Text = match head.mode {
      :jumping(_) => "jump"
      :reliving(who) if head.minute() == 100 and party.meeting_of(who, 100) is not none =>
        "{words.name(party.lives[0], who.visit)}: {thought(party, who, 100)}"
      else => continue
    }

    if told.last() != event { told.push(event) }
  }

  expect told == ["jump", "Mabel C: Is that me?", "jump", "Mabel A: I remember this.", "jump"]
}

fn mabel(party: Party, letter: Int) -> Appearance {
  Appearance { guest: 0, visit: party.lives[0].clock_order()[letter - Int('A')] }
}

fn rooms_of(party: Party, letters: Str, minute: Int) -> List<house.Room> {
  letters.bytes.map(letter => party.visit(mabel(party, letter)).room_at(minute))
}

test "in party 1, Mabel B remarks on her younger self at 7:50, and at 8:10 doesn't say she's there" {
  party = planner.plan(1)
  expect rooms_of(party, "BC", 50) == [:parlor, :parlor]
  expect thought(party, mabel(party, 'B'), 50).contains("my younger self")
  expect rooms_of(party, "BCA", 70) == [:hall, :dining, :kitchen]
  expect thought(party, mabel(party, 'B'), 70) == "I saw my younger self. No idea what's coming."
}

// B was in the kitchen with her from 8:14 to 8:30.
test "in party 49 at 8:43, Mabel D doesn't say that an older copy is there" {
  party = planner.plan(49)
  expect rooms_of(party, "DCB", 103) == [:kitchen, :parlor, :garden]
  expect thought(party, mabel(party, 'D'), 103) == "Was that me I saw? Whatever happens to me?"
}
