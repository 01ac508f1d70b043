import ./house { Room }
import ./lines
import ./samples { dark_parlor, mabel_alone, mabels_visits, night_of, reunion, reunion_nights }
import ./visit { Stop }

test "only a sound night joins the party" {
  expect Party.of([mabels_visits(), mabels_visits().reversed()], [], []) is none
  party = mabel_alone([])
  expect party.present_at(230) == [Appearance { guest: 0, visit: 1 }]
  expect party.present_at(231).is_empty()
}

test "a hat that's returned before it's borrowed shares its peg with itself" {
  counts = [14, 15, 114, 115].map(minute => hats_on_peg(mabels_visits(), :fez, minute))
  expect counts == [1, 2, 2, 1]
  expect hats_on_peg(mabels_visits(), :crown, 50) == 1
}

test "a night that the photos leave open is refused, unless a meeting settles it" {
  (nights, held) = (reunion_nights(), reunion().meetings)
  for (guest, is_needed) in [(0, true), (2, true), (3, false)] {
    others = held.filter(meeting => not meeting.has_guest(guest))
    expect (Party.of(nights, [dark_parlor], others) is none) == is_needed
  }
}

// With the lights on, the photos settle everyone, so only the meetings can be at fault.
test "a party is refused if anyone says anything but the truth" {
  var held = reunion().meetings
  edit meeting = held[each(0..4)]
  edit side = if each(true, false) { meeting.left } else { meeting.right }
  phrase = lines.Phrase.all[each(0..4)]
  truth = replace(edit side.says, phrase)
  expect (Party.of(reunion_nights(), [], held) is not none) == (phrase == truth)
}

test "a meeting is refused if it's short, dark, unattended or out of turn, or changes a look" {
  var held = reunion().meetings, nights = reunion_nights(), blackouts = List<Blackout>()
  flaw = each(0..=7)
  match flaw {
    1 => held[0].until = 81
    2 => held[0].until = 92
    3 => blackouts.push(Blackout { room: :dining, from: 89, until: 90 })
    4 => held[3].right.who.visit = 0
    5 => held[3].right.who.guest = 4
    6 => held.swap(0, 1)
    7 => nights[3][1] = with_an_early_deed(nights[3][1])
    else => held[0].until = 82
  }

  expect (Party.of(nights, blackouts, held) is none) == (flaw != 0)
}

// The guest stands just where they did, but their deed now falls in what was their mingling.
fn with_an_early_deed(visit: Visit) -> Visit {
  (was, deed) = (visit.mingling(), visit.first_deed())
  stops = [
    visit.arrival(),
    Stop { ..was, until: was.from + 2 },
    Stop { ..was, from: was.from + 2, deed: deed.deed },
    Stop { ..deed, until: visit.end(), deed: none },
  ]
  Visit { ..visit, stops }
}

test "no copy can be in two meetings at once" {
  for (third, is_sound) in [(100, false), (180, true)] {
    nights = [night_of([(100, 46), (100, 49), (third, 52), (150, 58)])]
    expect (Party.of(nights, [], meetings.find(nights, [])) is not none) == is_sound
  }
}

test "there are no candles if the dining room's fuse is out in any of their twenty minutes" {
  for (room, from, until, has_candles) in [
    (Room.dining, 120, 150, true),
    (Room.dining, 120, 151, false),
    (Room.dining, 160, 161, false),
    (Room.dining, 120, 200, false),
    (Room.dining, 169, 200, false),
    (Room.dining, 170, 200, true),
    (Room.kitchen, 120, 200, true),
  ] {
    party = mabel_alone([Blackout { room, from, until }])
    expect not party.has_candles()
    expect (party.with_candles()?.has_candles() else false) == has_candles
  }
}

// Otto C meets Pip C in the dining room at 9:30.
test "there are no candles if they'd put a meeting in the dark" {
  nights = reunion_nights()
  for (held, has_candles) in [(reunion().meetings, false), (List<Meeting>(), true)] {
    party = Party.of(nights, [], held) else panic("it's sound")
    expect (party.with_candles() is not none) == has_candles
  }
}
