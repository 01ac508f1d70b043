// What the viewer has worked out about one guest. Visits are named by their position in the life.
import json { Json }
import ./clues { is_as_listed, is_order }
import ./life { Life, Paradox }

pub data Notes {
  order: List<Int> = [],
  watched: List<Int> = [],        // The visits whose ends have been seen.
  refused: List<List<Int>> = [],  // The wrong orders that have been checked.
  is_settled: Bool = false,
}

Notes is Json

// Saved notes may be blank or damaged, so this mends whatever doesn't suit the guest.
pub fn Notes.mended_for(self, life: Life) -> Notes {
  claim if result.is_settled { is_as_listed(result.order) }

  order = if is_order(@order, life.visits.size) { @order } else { life.clock_order() }
  is_settled = (@is_settled or life.visits.size == 1) and is_as_listed(order)
  Notes { ..self, order, is_settled }
}

pub fn Notes.has_watched(self, visit: Int) -> Bool { @is_settled or @watched.has(visit) }

pub fn Notes.watch(edit self, visit: Int) {
  if not @watched.has(visit) { @watched.push(visit) }
}

pub fn Notes.check(edit self, life: Life) {
  require is_order(@order, life.visits.size)
  claim @is_settled == is_as_listed(@order) and @order == old @order

  paradox = life.paradox_in(@order)
  @is_settled = paradox is none
  if paradox is some(found) and not @refused.has(@order) {
    @refused.push(@order)

    // The objection rests on how this visit ended, so the viewer gets to see that.
    @watch(@order[found.position - 1])
  }
}

// What's wrong with the present order, if it has been checked.
pub fn Notes.known_paradox(self, life: Life) -> Paradox? {
  if @refused.has(@order) { life.paradox_in(@order) } else { none }
}
