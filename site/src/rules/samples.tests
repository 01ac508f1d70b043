// Small nights that are written by hand, for other tests to share.
import ./life { Life }
import ./look { Deed, Look, Mark, Marks }
import ./meetings
import ./party { Party }
import ./visit { Appearance, Exit, Stop, Visit }
import ./house { Blackout }

// A visit of 30 minutes that's spent on one spot, and whose deed shows after 15.
pub fn errand(start: Int, arrives_as: Look, deed: Deed, exit: Exit = :by_machine) -> Visit {
  place = house.place_of(deed)
  Visit {
    arrives_as,
    stops: [
      Stop { place, from: start, until: start + 5 },
      Stop { place, from: start + 5, until: start + 10 },
      Stop { place, from: start + 10, until: start + 20, deed },
      Stop { place, from: start + 20, until: start + 30 },
    ],
    exit,
  }
}

// Mabel borrows the fez at minute 115, spills the wine at 215, and hangs the fez up at 15.
pub fn mabels_visits() -> List<Visit> {
  [
    errand(100, Look {}, :borrow(:fez)),
    errand(200, Look { hat: :fez }, :mishap(:wine)),
    errand(0, Look { marks: Marks.of([Mark.wine]), hat: :fez }, :hang_up(:fez), exit: :on_foot),
  ]
}

pub fn mabel() -> Life {
  Life.of(:mabel, mabels_visits(), []) else panic("her night is sound")
}

pub fn mabel_alone(blackouts: [Blackout]) -> Party {
  Party.of([mabels_visits()], blackouts, []) else panic("her night is sound")
}

pub const dark_parlor = Blackout { room: :parlor, from: 0, until: 241 }

// Four visits that are lived as B, C, A, D. Each mingles for twenty minutes, from the minute and at
// the place that it's given, and then does its deed in the parlor. If C only borrows a hat there,
// and the parlor is dark, the photos allow B, A, C, D as well.
pub fn night_of(mingling: [(Int, Int)], deed_of_c: Deed = :borrow(:fez)) -> List<Visit> {
  deeds = [Deed.mishap(:soot), deed_of_c, :borrow(:helmet), :mishap(:wine)]
  var night = List<Visit>()
  for i, start in [20, 30, 10, 40] {
    (from, place) = mingling[i]
    in_parlor = from + 20 + place - 28
    night.push(Visit {
      arrives_as: night.last()?.leaves_as() else Look {},
      stops: [
        Stop { place, from: start, until: from },
        Stop { place, from, until: from + 20 },
        Stop { place: 28, from: in_parlor, until: in_parlor + 8, deed: deeds[i] },
        Stop { place: 28, from: in_parlor + 8, until: in_parlor + 10 },
      ],
      exit: if i == 3 { :on_foot } else { :by_machine },
    })
  }

  night
}

// Mabel C meets Mabel A at 8:40. Otto A meets Pip B at 8:10, Otto C meets Pip C at 9:30, and Otto D
// meets Ida C at 10:15. The photos settle Pip and Ida, but not Mabel or Otto.
pub fn reunion_nights() -> List<List<Visit>> {
  [
    night_of([(50, 46), (100, 34), (100, 31), (150, 46)]),
    night_of([(50, 52), (150, 31), (70, 31), (195, 31)]),
    night_of([(70, 34), (150, 34), (100, 52), (150, 52)], deed_of_c: :mishap(:plaster)),
    night_of([(50, 58), (195, 34), (100, 58), (150, 58)], deed_of_c: :mishap(:plaster)),
  ]
}

pub fn reunion() -> Party {
  nights = reunion_nights()
  Party.of(nights, [dark_parlor], meetings.find(nights, [dark_parlor])) else panic("it's sound")
}

// Reads an order of the visits in `night_of`, such as "BACD".
pub fn cards(letters: Str) -> List<Int> {
  letters.bytes.map(letter => Int("BCAD".bytes.find(letter) else panic("no such visit")))
}

// Every way to order this many visits.
pub fn orders_of(count: Int) -> List<List<Int>> {
  if count == 0 { return [[]] }
  orders_of(count - 1)
    .flat_map(rest => List.filled_by(count, i => rest[..i] + [count - 1] + rest[i..]))
}

pub fn every_visit(party: Party) -> List<Appearance> {
  var all = List<Appearance>()
  for guest, life in party.lives {
    for visit in 0..life.visits.size { all.push(Appearance { guest, visit }) }
  }

  all
}
