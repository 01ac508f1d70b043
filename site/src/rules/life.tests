import ./look { Look, Mark }
import ./samples { cards, errand, mabel, mabels_visits, orders_of, reunion }

test "visits are lettered by the clock" {
  expect mabel().clock_order() == [2, 0, 1]
  expect [0, 1, 2].map(index => mabel().letter(index)) == ["B", "C", "A"]
}

test "visits that begin together are lettered from left to right, whichever is younger" {
  for (first, second, letters) in [(Mark.paint, Mark.mud, "AB"), (:mud, :paint, "BA")] {
    life = Life.of(:mabel, twice_at_once(first, second), []) else panic("her night is sound")
    expect [0, 1].map(index => life.letter(index)).join("") == letters
    expect life.clock_order().map(index => life.letter(index)) == ["A", "B"]
  }
}

test "two arrivals on one spot in one minute are refused" {
  expect Life.of(:mabel, twice_at_once(:mud, :mud), []) is none
}

fn twice_at_once(first: Mark, second: Mark) -> List<Visit> {
  younger = errand(0, Look {}, :mishap(first))
  [younger, errand(0, younger.leaves_as(), :mishap(second), exit: :on_foot)]
}

test "a wrong order is told its first paradox" {
  expect mabel().paradox_in([0, 1, 2]) is none
  expect mabel().paradox_in([2, 0, 1]) == :jump(BadJump { position: 1, objection: :walked_home })
  expect mabel().paradox_in([1, 0, 2])
    == :jump(BadJump { position: 1, objection: :mark_vanished(:wine) })
  expect mabel().paradox_in([1, 2, 0]) == :jump(BadJump { position: 2, objection: :walked_home })
}

test "a departure with no arrival to match is refused" {
  var visits = mabels_visits()
  visits[2].exit = :by_machine
  expect Life.of(:mabel, visits, []) is none

  visits = mabels_visits()
  visits[2].arrives_as.marks.add(:mud)
  expect Life.of(:mabel, visits, [Blackout { room: :parlor, from: 0, until: 5 }]) is none
  expect Life.of(:mabel, [], []) is none
}

test "a departure with two arrivals to match is refused" {
  visits = [
    errand(0, Look {}, :borrow(:fez)),
    errand(50, Look { hat: :fez }, :hang_up(:fez)),
    errand(100, Look {}, :mishap(:wine), exit: :on_foot),
  ]
  expect Life.of(:mabel, visits, []) is none
}

test "a night is refused once the dark hides too much of it" {
  visits = [
    errand(0, Look {}, :borrow(:fez)),
    errand(50, Look { hat: :fez }, :borrow(:helmet)),
    errand(100, Look { hat: :helmet }, :mishap(Mark.wine), exit: :on_foot),
  ]
  early = Blackout { room: :parlor, from: 25, until: 35 }
  late = Blackout { room: :parlor, from: 75, until: 85 }
  expect Life.of(:mabel, visits, [early]) is not none
  expect Life.of(:mabel, visits, [early, late]) is none
}

test "the photos are judged first, and the meetings only where the photos allow the order" {
  life = reunion().lives[each(0, 1)]
  expect orders_of(4).size == 24
  for order in orders_of(4) {
    match life.paradox_in(order) {
      none => expect order == cards("BCAD")
      some(:memory(memory)) => expect order == cards("BACD") and memory.position == 1
      some(:jump(_)) => expect order != cards("BCAD") and order != cards("BACD")
    }
  }
}
