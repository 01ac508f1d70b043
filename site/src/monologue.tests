import ./rules/house
import ./rules/planner
import ./rules/playhead { Playhead }
import ./rules/samples { every_visit, reunion }

// In party 6, the last of Pip C's other selves has left the house by minute 145.
test "a guest doesn't joke about a copy who has gone" {
  party = planner.plan(6)
  pip_c = Appearance { guest: 2, visit: party.lives[2].clock_order()[2] }
  expect party.present_at(145).filter(who => who.guest == 2) == [pip_c]
  expect thought(party, pip_c, 145) == "If I keep coming back, I can keep having cake."
}

test "in every minute of every night, a copy who's joked about is in the house, and of that age" {
  set_time_limit(120s)
  var remarks = (0, 0)
  for number in 1..=planner.party_count {
    party = planner.plan(number)
    for minute in 0..=house.evening {
      present = party.present_at(minute)
      for who in present {
        (line, selves) =
          (thought(party, who, minute), present.filter(other => other.guest == who.guest))
        if line.contains("my younger self") {
          expect selves.any(other => other.visit < who.visit)
          remarks.0 += 1
        }

        if line.contains("Whatever happens to me?") {
          expect selves.any(other => other.visit > who.visit)
          remarks.1 += 1
        }
      }
    }
  }

  expect remarks.0 > 0 and remarks.1 > 0
}

test "Mabel lives her meeting at 8:40 as C, and after her next jump as A" {
  party = reunion()
  var head = Playhead.reliving(0, party), told = List<Text>()
  while not head.is_finished(party) {
    head.play(0.1, party)
    event: Text = match head.mode {
      :jumping(_) => "jump"
      :reliving(who) if head.minute() == 100 and party.meeting_of(who, 100) is not none =>
        "{words.name(party.lives[0], who.visit)}: {thought(party, who, 100)}"
      else => continue
    }

    if told.last() != event { told.push(event) }
  }

  expect told == ["jump", "Mabel C: Is that me?", "jump", "Mabel A: I remember this.", "jump"]
}

fn mabel(party: Party, letter: Int) -> Appearance {
  Appearance { guest: 0, visit: party.lives[0].clock_order()[letter - Int('A')] }
}

fn rooms_of(party: Party, letters: Str, minute: Int) -> List<house.Room> {
  letters.bytes.map(letter => party.visit(mabel(party, letter)).room_at(minute))
}

test "in party 1, Mabel B remarks on her younger self at 7:50, and at 8:10 doesn't say she's there" {
  party = planner.plan(1)
  expect rooms_of(party, "BC", 50) == [:parlor, :parlor]
  expect thought(party, mabel(party, 'B'), 50).contains("my younger self")
  expect rooms_of(party, "BCA", 70) == [:hall, :dining, :kitchen]
  expect thought(party, mabel(party, 'B'), 70) == "I saw my younger self. No idea what's coming."
}

// B was in the kitchen with her from 8:14 to 8:30.
test "in party 49 at 8:43, Mabel D doesn't say that an older copy is there" {
  party = planner.plan(49)
  expect rooms_of(party, "DCB", 103) == [:kitchen, :parlor, :garden]
  expect thought(party, mabel(party, 'D'), 103) == "Was that me I saw? Whatever happens to me?"
}

// She mingles in the parlor from 7:38, and B comes in from the hall at 7:46.
test "in party 8, Mabel A keeps her first thought until she sees her younger self" {
  party = planner.plan(8)
  for minute in 22..=70 {
    expect thought(party, mabel(party, 'A'), minute) == match minute {
      22..=45 => "7:22, in the parlor. Act natural."
      46..=69 => "I saw my younger self. No idea what's coming."
      else => "I'll have this hat back before it's missed. Possibly before it's taken."
    }
  }
}

test "in party 3, Mabel jumps on from A at 8:37, and lands in the kitchen" {
  party = planner.plan(3)
  jump = Jump { from: mabel(party, 'A') }
  expect party.visit(jump.from).end() == 97 and thought_in_flight(party, jump) == "On to 8:47!"
  expect thought(party, jump.to(), 107) == "8:47, in the kitchen. Act natural."
}

fn is_joke(line: Str) -> Bool {
  line.contains("my younger self") or line.contains("Whatever happens to me?")
}

// The guest's other copies who are in the same lit room.
fn selves_in_sight(party: Party, who: Appearance, minute: Int) -> List<Appearance> {
  room = party.visit(who).room_at(minute)
  if house.is_dark(party.blackouts, room, minute) { return [] }
  party.present_at(minute).filter(other => {
    other.guest == who.guest and other != who and party.visit(other).room_at(minute) == room
  })
}

test "in every night, a copy who's thought of is in the same lit room, or is said to have been" {
  set_time_limit(120s)
  party = planner.plan(each(1..=planner.party_count))
  for who in every_visit(party) {
    var seen = List<Appearance>()
    for minute in party.visit(who).start()..=party.visit(who).end() {
      (line, in_sight) = (thought(party, who, minute), selves_in_sight(party, who, minute))
      seen += in_sight
      meant = if line.contains("I saw") { seen } else { in_sight }
      if line.contains("younger") { expect meant.any(other => other.visit < who.visit) }
      if line.contains("that me") { expect meant.any(other => other.visit > who.visit) }
    }
  }
}

// The clock takes a second and a half over twelve minutes.
test "in every night, a joke about a copy stays up for twelve minutes, and so does the line before" {
  set_time_limit(120s)
  party = planner.plan(each(1..=planner.party_count))
  for who in every_visit(party) {
    visit = party.visit(who)
    var since = visit.start()
    for minute in visit.start() + 1..=visit.end() {
      (before, line) = (thought(party, who, minute - 1), thought(party, who, minute))
      if line == before { continue }
      if is_joke(before) or is_joke(line) { expect minute - since >= 12 }
      since = minute
    }
  }
}

test "in every night, a guest who mingles in sight of a copy who's staying jokes about it" {
  set_time_limit(120s)
  party = planner.plan(each(1..=planner.party_count))
  for who in every_visit(party) {
    if party.meetings.any(meeting => meeting.has(who)) { continue }
    [_, mingling, first_deed, ..] = party.visit(who).stops else panic("too few stops")
    is_staying = selves_in_sight(party, who, mingling.moment()).any(other => {
      party.visit(other).start() <= mingling.from
        and first_deed.moment() <= party.visit(other).end()
    })

    if is_staying { expect is_joke(thought(party, who, mingling.moment())) }
  }
}
