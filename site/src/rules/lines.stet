// What one guest says at their meetings, and which orders of their visits would make it true.
import ./lists { positions }
import ./visit { Appearance }

pub table Phrase | words: Str         | is_memory: Bool {
  is_that_me     | "Is that me?"      | false
  i_remember     | "I remember this." | true
  hello          | "Hello!"           | false
  you_again      | "You again!"       | true
}

// One side of a meeting. `meeting` is its position among the party's, and `minute` is its start.
pub data Line { meeting: Int, minute: Int, speaker: Appearance, listener: Appearance, says: Phrase }

pub fn Line.is_to_oneself(self) -> Bool { @listener.guest == @speaker.guest }

// What the guest would say in place of `line`, had they lived just the visits in `past` before this
// one. Here and below, `lines` are all of that guest's.
pub fn phrase_after(past: [Int], line: Line, lines: [Line]) -> Phrase {
  if line.is_to_oneself() {
    return if past.has(line.listener.visit) { :i_remember } else { :is_that_me }
  }

  has_met = lines.any(other => {
    other.listener.guest == line.listener.guest
      and (past.has(other.speaker.visit)
        or (other.speaker.visit == line.speaker.visit and other.minute < line.minute))
  })

  if has_met { :you_again } else { :hello }
}

// The visits that the speaker really lived before this one.
pub fn lived_before(line: Line) -> List<Int> { positions(line.speaker.visit) }

pub fn is_too_soon(past: [Int], line: Line, lines: [Line]) -> Bool {
  line.says.is_memory and not phrase_after(past, line, lines).is_memory
}

// Living their visits in this order, the guest never remembers what hasn't happened yet.
pub spec fn allow(order: [Int], lines: [Line]) -> Bool { allow_first(order.size, order, lines) }

spec fn allow_first(count: Int, order: [Int], lines: [Line]) -> Bool {
  every i in 0..count {
    every line in lines {
      if line.speaker.visit == order[i] { not is_too_soon(order[..i], line, lines) }
    }
  }
}

pub spec fn is_first_false_memory(position: Int, line: Line, order: [Int], lines: [Line]) -> Bool {
  0 <= position < order.size
    and lines.has(line)
    and line.speaker.visit == order[position]
    and is_too_soon(order[..position], line, lines)
    and allow_first(position, order, lines)
    and every other in lines {
      if other.speaker.visit == order[position] and other.minute < line.minute {
        not is_too_soon(order[..position], other, lines)
      }
    }
}

// The first line that's said too soon, and the position in `order` of the visit that it's said in.
pub fn first_false_memory(order: [Int], lines: [Line]) -> (Int, Line)? {
  claim (result is none) == allow(order, lines)
  claim if result is some(found) { is_first_false_memory(found.0, found.1, order, lines) }

  for position, visit in order {
    too_soon = lines.filter(
      line => line.speaker.visit == visit and is_too_soon(order[..position], line, lines)
    )
    if too_soon.min_by(line => line.minute) is some(line) { return (position, line) }
  }

  none
}

// Whether `first` is said as the thing that this line remembers first happens.
pub fn Line.recalls(self, first: Line) -> Bool {
  match @says {
    :i_remember => first.says == :is_that_me and first.meeting == @meeting
    :you_again => first.says == :hello and first.listener.guest == @listener.guest
    :is_that_me | :hello => false
  }
}
