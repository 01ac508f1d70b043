import ./samples { mabel }

test "whatever was saved, the mended notes have each visit once" (saved: Notes) {
  expect saved.mended_for(mabel()).order.sorted() == [0, 1, 2]
}

test "notes can't be settled on a wrong order" {
  expect not Notes { order: [1, 0, 2], is_settled: true }.mended_for(mabel()).is_settled
  expect Notes { order: [0, 1, 2], is_settled: true }.mended_for(mabel()).is_settled
}

test "a paradox is known only once it's checked, and is counted once" {
  var notes = Notes { order: [1, 0, 2] }
  expect notes.known_paradox(mabel()) is none
  notes.check(mabel())
  notes.check(mabel())
  expect notes == Notes { order: [1, 0, 2], watched: [1], refused: [[1, 0, 2]] }
  expect notes.known_paradox(mabel()) is some(:jump(jump)) and jump.position == 1
}

test "the score counts each wrong order once, and nothing else that was saved as refused" {
  solved = Notes { order: [0, 1], is_settled: true }
  damaged = Notes { ..solved, refused: [[1, 0], [1, 0], [0, 1], [7, 7], []] }
  expect score([solved, Notes {}], [2, 1]) == 0
  expect score([damaged, solved, damaged], [2, 2, 2]) == 2
  expect score([solved, solved], [2, 3]) is none
}
