// A whole party: the guests' nights, the blackouts, the meetings, and the hats that everyone
// shares.
import ./clues { is_order }
import ./house { Blackout, candle_time }
import ./life { Guest, Life }
import ./look { Hat }
import ./meetings { Meeting, are_sound, lines_of }
import ./visit { Appearance, Visit }

pub type Party {
  pub readonly lives: List<Life>,
  pub readonly blackouts: List<Blackout>,
  pub readonly meetings: List<Meeting> = [],
}
  // Each guest's clues are ones that can be seen with the lights as they are at this party.
  claim every life in @lives { life.is_seen_under(@blackouts) }
  // So are their lines, which are just what they say at its meetings.
  claim every guest, life in @lives { life.lines == lines_of(guest, @meetings) }
  claim are_sound(@meetings)
  claim every meeting in @meetings {
    attends(meeting.left, meeting, @lives, @blackouts)
      and attends(meeting.right, meeting, @lives, @blackouts)
  }

// This is the only way to get a party. `nights` has each guest's visits as they were lived. It's
// made all at once, since one guest's words can depend on a later one's visits. Returns none if a
// night or a meeting breaks a rule.
pub fn Party.of(nights: [List<Visit>], blackouts: [Blackout], held: [Meeting]) -> Party? {
  claim if result is some(party) {
    party.meetings == held and party.lives.size == nights.size and every i, life in party.lives {
      Guest.all.get(i) == life.guest and life.visits == nights[i]
    }
  }

  var lives = List<Life>()
  for i, night in nights {
    lives.push(try Life.of(Guest.all[i], night, blackouts, lines: lines_of(i, held)))
  }

  are_attended = held.all(meeting => {
    attends(meeting.left, meeting, lives, blackouts)
      and attends(meeting.right, meeting, lives, blackouts)
  })

  if are_attended and are_sound(held) { Party { lives, blackouts, meetings: held } } else { none }
}

// In the middle of its visit, this copy stands in its place all through the meeting, lit and
// unchanged.
fn attends(side: meetings.Side, meeting: Meeting, lives: [Life], blackouts: [Blackout]) -> Bool {
  life = lives.get(side.who.guest) else return false
  visit = life.visits.get(side.who.visit) else return false
  visit.stands_still(side.place, meeting.from, meeting.until, blackouts)
}

// The same nights and meetings, with the lights out for the candles. Returns none if a fuse is out
// there already, or if the dark would break a rule, as by leaving an order in doubt.
pub fn Party.with_candles(self) -> Party? {
  claim if result is some(festive) {
    festive.blackouts == @blackouts + [candle_time] and festive.has_nights_of(self)
  }

  claim if result is not none {
    every minute in 150..170 { not house.is_dark(@blackouts, :dining, minute) }
  }

  if @blackouts.any(blackout => blackout.overlaps(candle_time)) { return none }
  Party.of(@nights(), @blackouts + [candle_time], @meetings)
}

// Everyone goes to the same places and does the same things, in the same order, and meets the same
// copies. Letters and answers come from nothing else.
pub spec fn Party.has_nights_of(self, other: Party) -> Bool {
  @meetings == other.meetings
    and @lives.size == other.lives.size
    and every i, life in @lives { life.visits == other.lives[i].visits }
}

pub fn Party.has_candles(self) -> Bool { @blackouts.has(candle_time) }

// A paradox never says that something hasn't happened yet, when by the viewer's cards it has.
pub proof fn a_false_memory_comes_before_its_cause(party: Party, guest: Int, order: [Int]) {
  require 0 <= guest < party.lives.size and is_order(order, party.lives[guest].visits.size)
  claim if party.lives[guest].paradox_in(order) is some(:memory(memory)) {
    every i in 0..=memory.position { order[i] != memory.first.speaker.visit }
  }
}

pub fn Party.nights(self) -> List<List<Visit>> { @lives.map(life => life.visits) }
pub fn Party.visits(self) -> List<Visit> { @lives.flat_map(life => life.visits) }

pub fn Party.visit(self, who: Appearance) -> read Visit { @lives[who.guest].visits[who.visit] }

// Each guest's copies come by the clock, or the older would always be drawn in front.
pub fn Party.present_at(self, minute: Int) -> List<Appearance> {
  var present = List<Appearance>()
  for guest, life in @lives {
    for index in life.clock_order() {
      if life.visits[index].is_here_at(minute) { present.push(Appearance { guest, visit: index }) }
    }
  }

  present
}

pub fn Party.meeting_of(self, who: Appearance, minute: Int) -> Meeting? {
  claim every meeting in @meetings {
    (result == meeting) == (meeting.has(who) and meeting.is_on_at(minute))
  }

  @meetings.first_where(meeting => meeting.has(who) and meeting.is_on_at(minute))
}

// A peg starts with one hat. It holds two if that hat is carried back to before it was borrowed.
pub fn hats_on_peg(visits: [Visit], hat: Hat, minute: Int) -> Int {
  var count = 1
  for visit in visits {
    for stop in visit.stops {
      if stop.moment() > minute { continue }
      if stop.deed == :borrow(hat) { count -= 1 }
      if stop.deed == :hang_up(hat) { count += 1 }
    }
  }

  count
}

// Whether this is one of the last few minutes in which a visit can be seen, with nothing left to
// change in them.
pub fn Party.is_about_to_go(self, who: Appearance, minute: Int) -> Bool {
  spec photo = @lives[who.guest].clues[who.visit].last
  claim if minute == photo.minute { result }

  // The photo shows nothing that the viewer can't see for themselves just then.
  claim if result {
    @visit(who).is_lit_at(minute, @blackouts) and @visit(who).look_at(minute) == photo.look
  }

  last = @lives[who.guest].clues[who.visit].last
  last.minute - 10 <= minute <= last.minute
    and @visit(who).is_lit_at(minute, @blackouts)
    and @visit(who).look_at(minute) == last.look
}
