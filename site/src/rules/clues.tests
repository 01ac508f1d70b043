import ./look { Marks }
import ./samples { errand }
import ./visit { Stop }

fn marked(marks: [Mark]) -> Look { Look { marks: Marks.of(marks) } }
fn seen(look: Look) -> Sighting { Sighting { minute: 0, look, is_whole: true } }
fn glimpsed(look: Look) -> Sighting { Sighting { minute: 0, look, is_whole: false } }

fn jump(left: Sighting, came: Sighting) -> Objection? {
  objection_to(
    Clue { first: left, last: left, exit: :by_machine },
    Clue { first: came, last: came, exit: :on_foot },
  )
}

test "nothing changes inside a time machine" {
  fresh = seen(Look {})
  expect jump(fresh, fresh) is none
  expect jump(seen(marked([:egg])), fresh) == :mark_vanished(:egg)
  expect jump(fresh, seen(marked([:mud]))) == :mark_appeared(:mud)
  expect jump(seen(Look { hair: :bobbed }), fresh) == :hair_grew
  expect jump(fresh, seen(Look { hair: :bobbed })) == :hair_shrank
  expect jump(seen(Look { hat: :fez }), fresh) == :hat_changed(:fez, none)
}

test "the dark can hide a new mark or a change of hat, but can't take a mark away" {
  expect jump(glimpsed(Look { hat: :fez }), seen(marked([:mud]))) is none
  expect jump(seen(Look { hat: :fez }), glimpsed(marked([:mud]))) is none
  expect jump(glimpsed(marked([:egg])), glimpsed(marked([:mud]))) == :mark_vanished(:egg)
}

test "what happens before a guest reaches the light is not in the clue" {
  visit = Visit {
    arrives_as: Look {},
    stops: [
      Stop { place: 22, from: 0, until: 2 },
      Stop { place: 22, from: 2, until: 4 },
      Stop { place: 22, from: 4, until: 10, deed: :mishap(:soot) },
      Stop { place: 31, from: 19, until: 30 },
    ],
    exit: :by_machine,
  }

  parlor = Blackout { room: :parlor, from: 0, until: 99 }
  expect observe(visit, [])?.first == seen(Look {})
  expect observe(visit, [parlor]) == Clue {
    first: Sighting { minute: 18, look: marked([:soot]), is_whole: false },
    last: Sighting { minute: 30, look: marked([:soot]), is_whole: true },
    exit: :by_machine,
  }

  dining = Blackout { ..parlor, room: :dining }
  expect observe(visit, [dining])?.last
    == Sighting { minute: 17, look: marked([:soot]), is_whole: false }
  expect observe(visit, [parlor, dining]) is none
}

test "a visit that's lit for one minute has it as both of its sightings" {
  visit = errand(100, Look {}, :mishap(:soot))
  minute = each(100, 114, 115, 130)
  blackouts = [
    Blackout { room: :parlor, from: 0, until: minute },
    Blackout { room: :parlor, from: minute + 1, until: 240 },
  ]
  look = if minute < 115 { Look {} } else { marked([:soot]) }
  expect observe(visit, blackouts) == Clue {
    first: Sighting { minute, look, is_whole: minute == 100 },
    last: Sighting { minute, look, is_whole: minute == 130 },
    exit: :by_machine,
  }
}

test "hats settle an order in the light, and leave it open in the dark" {
  (bare, fez, crown) = (Look {}, Look { hat: :fez }, Look { hat: :crown })
  var clues: List<Clue> = [
    Clue { first: seen(bare), last: seen(fez), exit: :by_machine },
    Clue { first: seen(fez), last: seen(crown), exit: :by_machine },
    Clue { first: seen(crown), last: seen(crown), exit: :on_foot },
  ]
  expect rule_out_other_orders(clues)
  expect objection_to(clues[2], clues[2]) == :walked_home
  clues[0].last = glimpsed(fez)
  expect rule_out_other_orders(clues)
  clues[1].last = glimpsed(crown)
  expect not rule_out_other_orders(clues)
}

expect is_order([2, 0, 1], 3) and is_order([], 0)
expect not is_order([0, 0, 1], 3) and not is_order([0, 1], 3) and not is_order([1, 2, 3], 3)
