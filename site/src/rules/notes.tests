import ../words
import ./samples { cards, mabel, reunion }

test "whatever was saved, the mended notes have each visit once" (saved: Notes) {
  expect saved.mended_for(mabel()).order.sorted() == [0, 1, 2]
}

test "notes can't be settled on a wrong order" {
  expect not Notes { order: [1, 0, 2], is_settled: true }.mended_for(mabel()).is_settled
  expect Notes { order: [0, 1, 2], is_settled: true }.mended_for(mabel()).is_settled
}

test "a paradox is known only once it's checked, and is counted once" {
  var notes = Notes { order: [1, 0, 2] }
  expect notes.known_paradox(mabel()) is none
  notes.check(mabel())
  notes.check(mabel())
  expect notes == Notes { order: [1, 0, 2], watched: [1], refused: [[1, 0, 2]] }
  expect notes.known_paradox(mabel()) is some(:jump(jump)) and jump.position == 1
}

test "the score counts each wrong order once, and nothing else that was saved as refused" {
  solved = Notes { order: [0, 1], is_settled: true }
  damaged = Notes { ..solved, refused: [[1, 0], [1, 0], [0, 1], [7, 7], []] }
  expect score([solved, Notes {}], [2, 1]) == 0
  expect score([damaged, solved, damaged], [2, 2, 2]) == 2
  expect score([solved, solved], [2, 3]) is none
}

fn empty_album() -> List<Notes> { reunion().lives.map(life => Notes {}.mended_for(life)) }

fn check_cards(edit pages: List<Notes>, guest: Int, letters: Str) {
  pages[guest].order = cards(letters)
  pages[guest].check(reunion().lives[guest])
}

// For Mabel, Otto, Pip and Ida.
fn diaries(pages: [Notes]) -> List<Text> {
  List.filled_by(4, guest => {
    diary = diary_of(guest, reunion(), pages)
    "[{diary.found.map(meeting => words.time(meeting.from)).join(" ")}] of {diary.total}"
  })
}

test "remembering oneself too soon is one paradox, which finds that meeting and no photo" {
  var pages = empty_album()
  expect diaries(pages) == ["[] of 1", "[] of 3", "[] of 2", "[] of 1"]
  for _ in 0..2 {
    check_cards(edit pages, 0, "BACD")
    expect pages[0] == Notes { order: cards("BACD"), refused: [cards("BACD")], found: [1] }
    expect diaries(pages) == ["[8:40] of 1", "[] of 3", "[] of 2", "[] of 1"]
  }

  check_cards(edit pages, 0, "BCAD")
  expect score(pages[..1], [4]) == 1
}

test "a paradox in the photos finds no meeting, though the order has a false memory too" {
  var pages = empty_album()
  check_cards(edit pages, 0, "ABCD")
  expect pages[0].known_paradox(reunion().lives[0]) is some(:jump(jump))
    and jump.objection == :mark_vanished(:soot)
  expect pages[0].watched == cards("A") and diaries(pages) == diaries(empty_album())
}

test "knowing someone too soon finds two meetings, for both guests, and solving finds the rest" {
  var pages = empty_album()
  check_cards(edit pages, 1, "BACD")
  expect diaries(pages) == ["[] of 1", "[8:10 9:30] of 3", "[8:10 9:30] of 2", "[] of 1"]
  expect pages[1].watched.is_empty()
  check_cards(edit pages, 1, "BCAD")
  expect diaries(pages) == ["[] of 1", "[8:10 9:30 10:15] of 3", "[8:10 9:30] of 2", "[10:15] of 1"]
}

test "a damaged page finds no meeting that isn't its guest's" {
  var pages = empty_album()
  pages[3].found = [-1, 0, 1, 3, 3, 99]
  expect diaries(pages) == ["[] of 1", "[10:15] of 3", "[] of 2", "[10:15] of 1"]
}
