// Where the viewer is in the evening, and whom they're going along with.
import ./ticks { Seconds }
import ./house
import ./meetings { Meeting }
import ./party { Party }
import ./visit { Appearance }

// A jump takes no time for the traveler, but it's shown for as long as this many minutes would be.
const jump_minutes = 16.0

// `progress` goes from 0 to 1.
pub data Jump { from: Appearance, progress: F64 = 0.0 }

pub fn Jump.to(self) -> Appearance { Appearance { ..@from, visit: @from.visit + 1 } }

// Moves from one number to another in step with the jump, gently at each end.
pub fn Jump.blend(self, start: F64, end: F64) -> F64 {
  start + (end - start) * @progress * @progress * (3.0 - 2.0 * @progress)
}

// Following ends with the visit. Reliving goes on by a jump to the guest's next one.
pub type Mode = roaming | following(Appearance) | reliving(Appearance) | jumping(Jump)

pub data Playhead { clock: F64 = 0.0, mode: Mode = :roaming }

pub fn Playhead.watching(who: Appearance, party: Party) -> Playhead {
  Playhead { clock: ticks.start_of(party.visit(who).start()), mode: :following(who) }
}

pub fn Playhead.reliving(guest: Int, party: Party) -> Playhead {
  first = Appearance { guest, visit: 0 }
  Playhead { clock: ticks.start_of(party.visit(first).start()), mode: :reliving(first) }
}

pub fn Playhead.minute(self) -> Int { ticks.minute_of(@clock) }

pub fn Playhead.subject(self) -> Appearance? {
  match @mode {
    :roaming | :jumping(_) => none
    :following(who) | :reliving(who) => who
  }
}

fn Playhead.last_minute(self, party: Party) -> Int {
  @subject().map(who => party.visit(who).end()) else house.evening
}

fn Playhead.next_jump(self, party: Party) -> Jump? {
  :reliving(who) = @mode else return none
  if party.visit(who).exit == :by_machine { Jump { from: who } } else { none }
}

pub fn Playhead.is_finished(self, party: Party) -> Bool {
  @mode is not :jumping(_) and @minute() >= @last_minute(party) and @next_jump(party) is none
}

// Moves on by one frame.
pub fn Playhead.play(edit self, seconds: Seconds, party: Party) {
  // A relived visit plays to its end, and is then left by a jump unless it's the guest's last.
  claim if old @mode is :reliving(who) and (old self).is_during(who, party) {
    @is_during(who, party)
      and old @minute() <= @minute() <= old @minute() + 1
      and if @minute() == party.visit(who).end()
          and who.visit + 1 < party.lives[who.guest].visits.size {
            @mode is :jumping(jump) and jump.from == who
          } else {
            @mode == :reliving(who)
          }
  }

  // A jump lands at the start of the visit that the guest lived next.
  claim if old @mode is :jumping(jump) {
    if @mode is :jumping(further) {
      further.from == jump.from
    } else {
      @mode == :reliving(jump.to()) and @minute() == party.visit(jump.to()).start()
    }
  }

  if @mode is :jumping(jump) {
    @fly(Jump { ..jump, progress: jump.progress + ticks.minutes_in(seconds) / jump_minutes }, party)
    return
  }

  @clock = ticks.after(@clock, seconds, @last_minute(party))
  if @minute() == @last_minute(party) and @next_jump(party) is some(jump) { @mode = :jumping(jump) }
}

spec fn Playhead.is_during(self, who: Appearance, party: Party) -> Bool {
  ticks.shows(@clock, @minute()) and party.visit(who).is_here_at(@minute())
}

fn Playhead.fly(edit self, jump: Jump, party: Party) {
  arrival = ticks.start_of(party.visit(jump.to()).start())
  self = if jump.progress < 1.0 {
    Playhead { clock: jump.blend(F64(party.visit(jump.from).end()), arrival), mode: :jumping(jump) }
  } else {
    Playhead { clock: arrival, mode: :reliving(jump.to()) }
  }
}

// The viewer stays with their subject for as long as that visit is going on.
pub fn Playhead.set_clock(edit self, minute: Int, party: Party) {
  @clock = F64(minute.clamp(0, house.evening))
  stays = @subject() is some(who) and party.visit(who).is_here_at(@minute())
  if not stays { @mode = :roaming }
}

// Nothing calls the next three functions. They're tests that are proved, for every party and
// however long each frame takes.

// Watching a visit to its end passes through a minute in which its second photo is taken.
pub fn watching_earns_the_photo(party: Party, who: Appearance, frames: [Seconds]) -> Bool {
  claim result

  var head = Playhead.watching(who, party)
  var is_earned = party.is_about_to_go(who, head.minute())
  for seconds in frames {
    invariant head.mode == :following(who) and head.is_during(who, party)
    invariant is_earned or head.minute() < party.lives[who.guest].clues[who.visit].last.minute

    head.play(seconds, party)
    if head.mode != :following(who) { return false }
    if party.is_about_to_go(who, head.minute()) { is_earned = true }
  }

  is_earned or not head.is_finished(party)
}

// Watching either visit to its end passes through a minute of the meeting.
pub fn watching_reaches_the_meeting(
  party: Party,
  meeting: Meeting,
  who: Appearance,
  frames: [Seconds],
) -> Bool {
  require party.meetings.has(meeting) and meeting.has(who)
  claim result

  var head = Playhead.watching(who, party), is_reached = false
  for seconds in frames {
    invariant head.mode == :following(who) and head.is_during(who, party)
    invariant is_reached or head.minute() < meeting.from

    head.play(seconds, party)
    if meeting.is_on_at(head.minute()) { is_reached = true }
  }

  is_reached or not head.is_finished(party)
}

// Reliving starts at a guest's first arrival, only ever moves on to the next minute that they
// lived, and isn't finished until the last one.
pub fn reliving_misses_nothing(party: Party, guest: Int, frames: [Seconds]) -> Bool {
  claim result

  visits = party.lives[guest].visits
  var head = Playhead.reliving(guest, party)
  var who = Appearance { guest, visit: 0 }, minute = visits[0].start()
  if not head.relives(who, minute, party) { return false }
  for seconds in frames {
    invariant head.relives(who, minute, party)
    invariant if head.mode is :jumping(_) {
      who.visit + 1 < visits.size
    } else {
      head.is_during(who, party)
    }

    head.play(seconds, party)
    if head.relives(who, minute, party) { continue }
    if minute < visits[who.visit].end() {
      minute += 1
    } else {
      who.visit += 1
      minute = visits.get(who.visit)?.start() else return false
    }

    if not head.relives(who, minute, party) { return false }
  }

  head.is_finished(party) == (who.visit == visits.size - 1 and minute == visits[who.visit].end())
}

// A jump takes no time for the traveler, so it counts as the last minute of the visit that it ends.
fn Playhead.relives(self, who: Appearance, minute: Int, party: Party) -> Bool {
  if @mode is :jumping(jump) { return jump.from == who and minute == party.visit(who).end() }
  @mode == :reliving(who) and @minute() == minute
}
