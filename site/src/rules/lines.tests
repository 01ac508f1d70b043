// Guest 0 says this in one of their visits, to a guest and a visit. The minute names the meeting.
fn line(minute: Int, visit: Int, says: Phrase, to: (Int, Int)) -> Line {
  Line {
    meeting: minute,
    minute,
    speaker: Appearance { guest: 0, visit },
    listener: Appearance { guest: to.0, visit: to.1 },
    says,
  }
}

test "a guest can't remember meeting themselves until they've been the younger copy" {
  lines = [line(50, 0, :is_that_me, (0, 2)), line(50, 2, :i_remember, (0, 0))]
  for order in [[0, 1, 2], [0, 2, 1], [1, 0, 2]] { expect first_false_memory(order, lines) is none }
  expect first_false_memory([2, 0, 1], lines) == some((0, lines[1]))
  expect first_false_memory([1, 2, 0], lines) == some((1, lines[1]))
}

test "any copy of the other guest counts as having met them, and no other guest does" {
  lines = [
    line(90, 0, :hello, (1, 0)), line(20, 1, :you_again, (1, 3)), line(10, 2, :hello, (2, 3)),
  ]
  expect first_false_memory([2, 0, 1], lines) is none
  expect first_false_memory([2, 1, 0], lines) == some((1, lines[1]))
  expect lines.map(first => lines[1].recalls(first)) == [true, false, false]
}

test "within one visit, meetings go by the clock, however they're listed" {
  twice = [line(60, 0, :you_again, (1, 0)), line(30, 0, :hello, (1, 1))]
  expect twice.map(said => phrase_after([], said, twice)) == [Phrase.you_again, :hello]

  lines = twice[..] + [line(120, 1, :you_again, (1, 0)), line(100, 1, :you_again, (1, 2))]
  expect first_false_memory([0, 1], lines) is none
  expect first_false_memory([1, 0], lines) == some((0, lines[3]))
}

test "the first false memory goes by the cards, and not by the clock" {
  lines = [
    line(90, 0, :hello, (1, 0)), line(20, 1, :you_again, (1, 1)), line(200, 2, :you_again, (1, 2)),
  ]
  expect first_false_memory([2, 1, 0], lines) == some((0, lines[2]))
  expect first_false_memory([2, 1, 0], []) is none
}
