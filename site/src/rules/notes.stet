// What the viewer has worked out about one guest. Visits are named by their position in the life.
import json { Json }
import ./clues { is_as_listed, is_order }
import ./life { Life, Paradox }
import ./meetings { Meeting }
import ./party { Party }

pub data Notes {
  order: List<Int> = [],
  watched: List<Int> = [],        // The visits whose ends have been seen.
  refused: List<List<Int>> = [],  // The wrong orders that have been checked.
  is_settled: Bool = false,
  found: List<Int> = [],  // Meetings, by their positions in the party.
}

Notes is Json

// Whether these notes, which may be damaged, solve a guest who came this many times. The cards and
// the score both go by this. It needs no Life, so parties can be scored without being planned.
pub fn Notes.solve(self, visits: Int) -> Bool {
  visits == 1 or (@is_settled and @order.size == visits and is_as_listed(@order))
}

// Saved notes may be blank or damaged, so this mends whatever doesn't suit the guest.
pub fn Notes.mended_for(self, life: Life) -> Notes {
  claim is_order(result.order, life.visits.size)
  claim if result.is_settled { is_as_listed(result.order) }
  claim result.is_settled == @solve(life.visits.size)

  // Mending neither loses the viewer's work nor does it for them.
  claim if is_order(@order, life.visits.size) { result.order == @order }
  claim result.watched == @watched and result.refused == @refused and result.found == @found
  claim if @is_settled and @order == range_list(0, life.visits.size) { result.is_settled }
  claim if result.is_settled and life.visits.size > 1 { @is_settled and result.order == @order }

  order = if is_order(@order, life.visits.size) { @order } else { life.clock_order() }
  Notes { ..self, order, is_settled: @solve(life.visits.size) }
}

// How many paradoxes it took to solve a party, or none if it isn't solved. `visits` says how many
// times the guest on each page came.
pub fn score(pages: [Notes], visits: [Int]) -> Int? {
  require pages.size == visits.size
  claim (result is not none) == every i in 0..pages.size { pages[i].solve(visits[i]) }

  // A star goes to just those who never checked a wrong order.
  claim if result is some(count) {
    (count == 0) == every i in 0..pages.size { pages[i].is_flawless(visits[i]) }
  }

  var paradoxes = 0
  for i, page in pages {
    if not page.solve(visits[i]) { return none }
    wrong = page.refused.filter(order => is_order(order, visits[i]) and not is_as_listed(order))
    paradoxes += Set.of(wrong).size
  }

  paradoxes
}

spec fn Notes.is_flawless(self, visits: Int) -> Bool {
  every order in @refused {
    if is_order(order, visits) { is_as_listed(order) }
  }
}

pub fn Notes.has_watched(self, visit: Int) -> Bool { @is_settled or @watched.has(visit) }

pub fn Notes.watch(edit self, visit: Int) {
  claim @watched.has(visit) and every other in old @watched { @watched.has(other) }
  claim identical(self, Notes { ..old self, watched: @watched })

  if not @watched.has(visit) { @watched.push(visit) }
}

pub fn Notes.find(edit self, meeting: Int) {
  claim every other: Int {
    @found.has(other) == (other == meeting or old @found.has(other))
  }

  claim identical(self, Notes { ..old self, found: @found })

  if not @found.has(meeting) { @found.push(meeting) }
}

// A meeting counts for both of its guests, once either is solved or has it on their page.
pub fn is_found(meeting: Int, party: Party, pages: [Notes]) -> Bool {
  claim result == any guest, page in pages {
    party.meetings[meeting].has_guest(guest) and (page.is_settled or page.found.has(meeting))
  }

  sides = [party.meetings[meeting].left, party.meetings[meeting].right]
  sides.any(side => pages[side.who.guest].is_settled or pages[side.who.guest].found.has(meeting))
}

// What a guest's page may show of their meetings: those that are found, and how many there are.
pub data Diary { found: List<Meeting>, total: Int }

pub fn diary_of(guest: Int, party: Party, pages: [Notes]) -> Diary {
  claim result.total == party.meetings.count(meeting => meeting.has_guest(guest))
  claim every i, meeting in party.meetings {
    if meeting.has_guest(guest) and is_found(i, party, pages) { result.found.has(meeting) }
  }

  claim every listed in result.found {
    listed.has_guest(guest)
      and any i, meeting in party.meetings { meeting == listed and is_found(i, party, pages) }
  }

  claim every i in 1..result.found.size { result.found[i - 1].from <= result.found[i].from }
  claim if pages.get(guest)?.is_settled == true { result.found.size == result.total }

  var found = List<Meeting>(), total = 0
  for i, meeting in party.meetings {
    if not meeting.has_guest(guest) { continue }
    total += 1
    if is_found(i, party, pages) { found.push(meeting) }
  }

  Diary { found, total }
}

pub fn Notes.check(edit self, life: Life) {
  require is_order(@order, life.visits.size)
  claim @is_settled == is_as_listed(@order) and @order == old @order

  // Each wrong order is counted once, and the right one never.
  claim @refused
    == if @is_settled or old @refused.has(@order) { old @refused } else { old @refused + [@order] }

  // No photo is lost, and the only one that's gained is the one that the paradox rests on.
  claim every visit in old @watched { @watched.has(visit) }
  claim if life.paradox_in(@order) is some(:jump(found)) {
    @watched.has(@order[found.position - 1])
  }

  claim every visit in @watched {
    old @watched.has(visit)
      or (life.paradox_in(@order) is some(:jump(found)) and visit == @order[found.position - 1])
  }

  // The same goes for meetings, of which a false memory rests on one or two.
  claim every meeting: Int {
    @found.has(meeting)
      == (old @found.has(meeting)
        or (life.paradox_in(@order) is some(:memory(memory))
          and (meeting == memory.line.meeting or meeting == memory.first.meeting)))
  }

  paradox = life.paradox_in(@order)
  @is_settled = paradox is none
  if paradox is not none and not @refused.has(@order) { @refused.push(@order) }

  // The objection rests on how this visit ended, so the viewer gets to see that. An order that was
  // refused before there were candles may have had another objection then.
  if paradox is some(:jump(jump)) { @watch(@order[jump.position - 1]) }

  if paradox is some(:memory(memory)) {
    @find(memory.line.meeting)
    @find(memory.first.meeting)
  }
}

// What's wrong with the present order, if it has been checked.
pub fn Notes.known_paradox(self, life: Life) -> Paradox? {
  require is_order(@order, life.visits.size)
  claim (result is not none) == (@refused.has(@order) and not is_as_listed(@order))

  if @refused.has(@order) { life.paradox_in(@order) } else { none }
}
