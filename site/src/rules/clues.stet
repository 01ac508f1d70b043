// What a viewer can see of each visit, and which orders that leaves possible. Nothing here knows
// what happened in the dark.
import ./house { Blackout }
import ./lines { Line, allow, first_false_memory }
import ./look { Hat, Look, Mark }
import ./visit { Exit, Visit, deeds_fall_within_a_visit }

// A guest's first or last moment in the light. `is_whole` says that it's the very arrival or
// departure, so that no change can have been missed.
pub data Sighting { minute: Int, look: Look, is_whole: Bool }

// A time machine glows, so the exit can be seen even in the dark.
pub data Clue { first: Sighting, last: Sighting, exit: Exit }

// Returns none if the whole visit is spent in the dark.
pub fn observe(visit: Visit, blackouts: [Blackout]) -> Clue? {
  claim if result is some(clue) { is_seen_in(clue, visit, blackouts) }
  claim if result is none {
    every minute in visit.start()..=visit.end() { not visit.is_lit_at(minute, blackouts) }
  }

  var first = visit.start(), last = visit.end()
  while first <= last and not visit.is_lit_at(first, blackouts) { first += 1 }
  while first <= last and not visit.is_lit_at(last, blackouts) { last -= 1 }
  if first > last { return none }

  Clue {
    first: Sighting { minute: first, look: visit.look_at(first), is_whole: first == visit.start() },
    last: Sighting { minute: last, look: visit.look_at(last), is_whole: last == visit.end() },
    exit: visit.exit,
  }
}

// The clue says nothing but how the guest looked in the visit's first and last minutes in the
// light, and how they left.
pub spec fn is_seen_in(clue: Clue, visit: Visit, blackouts: [Blackout]) -> Bool {
  is_true_to(clue, visit)
    and visit.is_lit_at(clue.first.minute, blackouts)
    and visit.is_lit_at(clue.last.minute, blackouts)
    and every minute in visit.start()..=visit.end() {
      if visit.is_lit_at(minute, blackouts) { clue.first.minute <= minute <= clue.last.minute }
    }
}

// All that the clue says really happened, however the house was lit.
pub spec fn is_true_to(clue: Clue, visit: Visit) -> Bool {
  clue.exit == visit.exit
    and visit.start() <= clue.first.minute <= clue.last.minute <= visit.end()
    and clue.first.is_whole == (clue.first.minute == visit.start())
    and clue.last.is_whole == (clue.last.minute == visit.end())
    and clue.first.look == visit.look_at(clue.first.minute)
    and clue.last.look == visit.look_at(clue.last.minute)
}

// The dark can only have aged a guest, before their first photo and after their last.
pub proof fn photos_bound_the_visit(clue: Clue, visit: Visit) {
  require is_true_to(clue, visit)
  claim visit.arrives_as.can_age_into(clue.first.look)
  claim clue.last.look.can_age_into(visit.leaves_as())
  claim if clue.first.is_whole { clue.first.look == visit.arrives_as }
  claim if clue.last.is_whole { clue.last.look == visit.leaves_as() }

  deeds_fall_within_a_visit(visit)
}

pub type Objection =
  | walked_home
  | mark_vanished(Mark)
  | hair_grew
  | mark_appeared(Mark)
  | hair_shrank
  | hat_changed(from: Hat?, to: Hat?)

// What each objection tells the viewer, about a guest who left one visit and came to another.
pub spec fn Objection.is_true_of(self, exit: Exit, left: Look, came: Look) -> Bool {
  match self {
    :walked_home => exit == :on_foot
    :mark_vanished(mark) => left.marks.has(mark) and not came.marks.has(mark)
    :hair_grew => came.hair.length > left.hair.length
    :mark_appeared(mark) => came.marks.has(mark) and not left.marks.has(mark)
    :hair_shrank => came.hair.length < left.hair.length
    :hat_changed(from, to) => from == left.hat and to == came.hat and from != to
  }
}

// Why a guest can't have gone straight from one visit to the other, if there's a reason.
pub fn objection_to(before: Clue, after: Clue) -> Objection? {
  claim (result is none) == can_follow(before, after)
  claim if result is some(reason) {
    reason.is_true_of(before.exit, before.last.look, after.first.look)
  }

  (left, came) = (before.last.look, after.first.look)
  if before.exit == :on_foot { return :walked_home }
  if left.mark_missing_from(came) is some(mark) { return :mark_vanished(mark) }
  if came.hair.length > left.hair.length { return :hair_grew }
  if not (before.last.is_whole and after.first.is_whole) { return none }

  if came.mark_missing_from(left) is some(mark) { return :mark_appeared(mark) }
  if came.hair != left.hair { return :hair_shrank }
  if came.hat != left.hat { return :hat_changed(left.hat, came.hat) }
  none
}

pub spec fn can_follow(before: Clue, after: Clue) -> Bool {
  before.exit == :by_machine
    and if before.last.is_whole and after.first.is_whole {
      before.last.look == after.first.look
    } else {
      before.last.look.can_age_into(after.first.look)
    }
}

// An order lists positions in a list of `count` clues, each of them once.
pub fn is_order(order: [Int], count: Int) -> Bool {
  claim result
    == (order.size == count and every i in 0..order.size {
      0 <= order[i] < count and every j in 0..i { order[j] != order[i] }
    })

  for i, index in order {
    if not (0 <= index < count) or order[..i].has(index) { return false }
  }

  order.size == count
}

pub spec fn fits(order: [Int], clues: [Clue]) -> Bool {
  is_order(order, clues.size)
    and every i in 1..order.size { can_follow(clues[order[i - 1]], clues[order[i]]) }
}

pub fn is_as_listed(order: [Int]) -> Bool {
  claim result == every i in 0..order.size { order[i] == i }

  for i, index in order {
    if index != i { return false }
  }

  true
}

// Whether the photos and what the guest says rule out every order but the one that they're listed
// in.
pub fn rule_out_other_orders(clues: [Clue], lines: [Line] = []) -> Bool {
  claim if result {
    every order: List<Int> {
      if fits(order, clues) and allow(order, lines) { is_as_listed(order) }
    }
  }

  not has_other_order(clues, lines, [])
}

// Tries every way to go on from `start`.
fn has_other_order(clues: [Clue], lines: [Line], start: [Int]) -> Bool {
  claim if not result {
    every order: List<Int> {
      if fits(order, clues) and allow(order, lines) and begins_with(order, start) {
        is_as_listed(order)
      }
    }
  }

  if start.size >= clues.size {
    return not is_as_listed(start) and first_false_memory(start, lines) is none
  }

  for next in 0..clues.size {
    invariant every order: List<Int> {
      if fits(order, clues)
          and allow(order, lines)
          and begins_with(order, start)
          and order[start.size] < next {
        is_as_listed(order)
      }
    }

    if start.has(next) { continue }
    if start.last() is some(latest) and objection_to(clues[latest], clues[next]) is not none {
      continue
    }

    if has_other_order(clues, lines, start + [next]) { return true }
  }

  false
}

spec fn begins_with(order: [Int], start: [Int]) -> Bool {
  start.size <= order.size and every i in 0..start.size { order[i] == start[i] }
}
