// One guest's night, in the order in which they lived it. The brief's three rules are proved of
// this type, and `Life.of` is the only way to get one.
import ./clues { Clue, Objection, can_follow, fits, is_as_listed, is_order }
import ./house { Blackout }
import ./lines { Line, allow, first_false_memory, is_first_false_memory }
import ./lists { positions }
import ./visit { Visit }

pub table Guest | title: Str   | short_name: Str {
  mabel         | "Aunt Mabel" | "Mabel"
  otto          | "Uncle Otto" | "Otto"
  pip           | "Cousin Pip" | "Pip"
  ida           | "Granny Ida" | "Ida"
  zed           | "Doctor Zed" | "Zed"
}

pub type Life {
  pub readonly guest: Guest,
  pub readonly visits: List<Visit>,
  pub readonly clues: List<Clue>,
  pub readonly lines: List<Line>,
}
  claim @visits.size >= 1 and @clues.size == @visits.size
  claim every i in 0..@visits.size { clues.is_true_to(@clues[i], @visits[i]) }
  // Every departure by time machine pairs with exactly one arrival in the same condition, which is
  // the guest's next. The last visit ends on foot, since it has no arrival to pair with.
  claim every i in 0..@visits.size { pairs_with_next_only(@visits, i) }
  // The photos and the meetings allow the true order, and between them no other.
  claim every i in 1..@clues.size { can_follow(@clues[i - 1], @clues[i]) }
  claim allow(range_list(0, @visits.size), @lines)
  claim every order: List<Int> {
    if fits(order, @clues) and allow(order, @lines) { is_as_listed(order) }
  }
  // No two arrivals tie, so the true order is never needed to letter them.
  claim every i in 0..@visits.size { arrives_apart(@visits, i) }

// Returns none if these visits, lived in this order, would break a rule.
pub fn Life.of(guest: Guest, visits: [Visit], blackouts: [Blackout], lines: [Line] = []) -> Life? {
  claim if result is some(life) {
    life.guest == guest
      and life.visits == visits
      and life.lines == lines
      and life.is_seen_under(blackouts)
  }

  if visits.is_empty() { return none }
  var seen = List<Clue>()
  for i, visit in visits {
    // Each visit so far is paired, arrives apart from the others, and has its clue.
    invariant every j in 0..i {
      pairs_with_next_only(visits, j)
        and arrives_apart(visits, j)
        and clues.is_seen_in(seen[j], visits[j], blackouts)
    }

    if not (is_paired(visits, i) and arrives_apart(visits, i)) { return none }
    clue = try clues.observe(visit, blackouts)
    if i > 0 and clues.objection_to(seen[i - 1], clue) is not none { return none }
    seen.push(clue)
  }

  if first_false_memory(positions(visits.size), lines) is not none { return none }
  if not clues.rule_out_other_orders(seen, lines: lines) { return none }
  Life { guest, visits, clues: seen, lines }
}

pub spec fn Life.is_seen_under(self, blackouts: [Blackout]) -> Bool {
  every i in 0..@visits.size { clues.is_seen_in(@clues[i], @visits[i], blackouts) }
}

spec fn pairs_with_next_only(visits: [Visit], index: Int) -> Bool {
  if index == visits.size - 1 { return visits[index].exit == :on_foot }
  departure = visits[index].leaves_as()
  visits[index].exit == :by_machine
    and every j in 0..visits.size { (visits[j].arrives_as == departure) == (j == index + 1) }
}

fn is_paired(visits: [Visit], index: Int) -> Bool {
  require 0 <= index < visits.size
  claim result == pairs_with_next_only(visits, index)

  if index == visits.size - 1 { return visits[index].exit == :on_foot }
  departure = visits[index].leaves_as()
  for j, visit in visits {
    if (visit.arrives_as == departure) != (j == index + 1) { return false }
  }

  visits[index].exit == :by_machine
}

// Whether this visit begins at another minute or another place than each of those before it.
fn arrives_apart(visits: [Visit], index: Int) -> Bool {
  require 0 <= index < visits.size

  visit = visits[index]
  visits[..index].all(other => other.arrives_before(visit) or visit.arrives_before(other))
}

// Lasting marks never vanish, and hair never grows, between any two moments of a guest's own night.
pub proof fn marks_last_through_a_life(
  life: Life,
  first: Int,
  earlier: Int,
  second: Int,
  later: Int,
) {
  require 0 <= first <= second < life.visits.size
  require earlier <= life.visits[first].end() and (first < second or earlier <= later)
  claim life.visits[first].look_at(earlier).can_age_into(life.visits[second].look_at(later))

  if first < second { marks_last_until_an_arrival(life, first, earlier, second) }
}

proof fn marks_last_until_an_arrival(life: Life, first: Int, minute: Int, second: Int) {
  require 0 <= first < second < life.visits.size and minute <= life.visits[first].end()
  claim life.visits[first].look_at(minute).can_age_into(life.visits[second].arrives_as)

  // By induction on the jumps, since each arrival matches the departure before it.
  if first < second - 1 { marks_last_until_an_arrival(life, first, minute, second - 1) }
}

pub type Paradox = jump(BadJump) | memory(BadMemory)

// The jump to the visit at `position`, from the one before it, can't have happened.
pub data BadJump { position: Int, objection: Objection }

// The guest says `line` before they've said `first`, which is when the thing that it recalls
// happens.
pub data BadMemory { position: Int, line: Line, first: Line }

// Judges a viewer's order by the photos and then by the meetings, and returns the first thing
// that's wrong with it.
pub fn Life.paradox_in(self, order: [Int]) -> Paradox? {
  require is_order(order, @visits.size)
  claim (result is none) == is_as_listed(order)
  claim (result is some(:jump(_))) == not fits(order, @clues)
  claim if result is some(:jump(jump)) { @bad_jump_in(order) == jump }
  claim if result is some(:memory(memory)) {
    is_first_false_memory(memory.position, memory.line, order, @lines)
      and @lines.has(memory.first)
      and memory.line.recalls(memory.first)
  }

  if @bad_jump_in(order) is some(jump) { return :jump(jump) }
  (position, line) = try first_false_memory(order, @lines)
  first = @lines.first_where(other => line.recalls(other)) else panic("every memory is a true one")
  :memory(BadMemory { position, line, first })
}

fn Life.bad_jump_in(self, order: [Int]) -> BadJump? {
  require is_order(order, @visits.size)
  claim (result is none) == fits(order, @clues)
  claim if result is some(paradox) {
    1 <= paradox.position < order.size
      and not can_follow(@clues[order[paradox.position - 1]], @clues[order[paradox.position]])
  }

  // The reason can be seen in the two photos, and is true of what happened in the dark as well.
  claim if result is some(paradox) {
    @bears_out(paradox.objection, order[paradox.position - 1], order[paradox.position])
  }

  // A jump that the guest really made is never blamed.
  claim if result is some(paradox) { order[paradox.position] != order[paradox.position - 1] + 1 }

  for position in 1..order.size {
    (before, after) = (@clues[order[position - 1]], @clues[order[position]])
    if clues.objection_to(before, after) is some(objection) {
      proof clues.photos_bound_the_visit(before, @visits[order[position - 1]])
      proof clues.photos_bound_the_visit(after, @visits[order[position]])
      prove @bears_out(objection, order[position - 1], order[position])
      return BadJump { position, objection }
    }
  }

  none
}

pub spec fn Life.bears_out(self, reason: Objection, from: Int, to: Int) -> Bool {
  reason.is_true_of(@clues[from].exit, @clues[from].last.look, @clues[to].first.look)
    and reason.is_true_of(@visits[from].exit, @visits[from].leaves_as(), @visits[to].arrives_as)
}

// How long the guest has been at the party, by their own watch.
pub fn Life.minutes_lived(self, index: Int, minute: Int) -> Int {
  @visits[..index].sum(visit => visit.end() - visit.start()) + minute - @visits[index].start()
}

// The visits in the order in which the house saw them begin. Whatever lists an unsolved guest's
// visits goes by this, since it owes nothing to the order in which they were lived.
pub fn Life.clock_order(self) -> List<Int> {
  claim is_order(result, @visits.size)
  claim every later in 0..result.size {
    every earlier in 0..later {
      @visits[result[earlier]].arrives_before(@visits[result[later]])
    }
  }

  positions(@visits.size).sorted_by(i => (@visits[i].start(), @visits[i].arrival().place))
}

// Visits are lettered by the house's clock, so that a letter gives nothing away.
pub fn Life.letter(self, index: Int) -> Text { letter_among(@visits, @visits[index]) }

fn letter_among(visits: [Visit], visit: Visit) -> Text {
  "{Char(u8(65 + rank_among(visits, visit)))}"
}

fn rank_among(visits: [Visit], visit: Visit) -> Int {
  visits.count(other => other.arrives_before(visit))
}

// A visit that begins earlier comes earlier in the alphabet, so no two share a letter.
pub proof fn letters_follow_the_clock(life: Life, first: Int, second: Int) {
  require 0 <= first < life.visits.size and 0 <= second < life.visits.size
  require life.visits[first].arrives_before(life.visits[second])
  claim rank_among(life.visits, life.visits[first]) < rank_among(life.visits, life.visits[second])
}

// Had the same visits been lived in any other order, each would have the same letter.
pub proof fn letters_ignore_the_true_order(life: Life, index: Int, shuffled: [Visit]) {
  require 0 <= index < life.visits.size and is_permutation(shuffled, life.visits)
  claim life.letter(index) == letter_among(shuffled, life.visits[index])
}
