import ./samples { dark_parlor, night_of, reunion_nights }

fn spell(meeting: Meeting) -> Text {
  sides =
    [meeting.left, meeting.right].map(side => "{side.who.guest}.{side.who.visit} {side.says.words}")
  "{meeting.from} to {meeting.until}: {sides.join(" ")}"
}

test "meetings come by the clock, and each side speaks from its own night" {
  found = find(reunion_nights(), [dark_parlor])
  expect found.map(spell) == [
    "70 to 90: 1.2 You again! 2.0 Hello!",
    "100 to 120: 0.2 I remember this. 0.1 Is that me?",
    "150 to 170: 1.1 Hello! 2.1 You again!",
    "195 to 215: 1.3 Hello! 3.1 Hello!",
  ]
  expect [0, 1, 2, 3, 4].map(guest => lines_of(guest, found).map(line => "{line.meeting}").join(""))
    == ["11", "023", "02", "3", ""]
}

test "a meeting takes twelve minutes, side by side, in one room" {
  for (first, second, count) in [
    ((100, 31), (108, 34), 1), ((100, 34), (92, 31), 1), ((100, 31), (109, 34), 0),
    ((100, 31), (100, 37), 0), ((100, 43), (100, 46), 0),
  ] {
    expect find([night_of([first, second, (50, 52), (150, 52)])], []).size == count
  }
}

test "there's no meeting if the room is dark in any minute of it" {
  night = night_of([(100, 31), (100, 34), (50, 52), (150, 52)])
  for (from, count) in [(99, 1), (100, 0), (110, 0), (119, 0), (120, 1)] {
    expect find([night], [Blackout { room: :dining, from, until: from + 1 }]).size == count
  }
}
