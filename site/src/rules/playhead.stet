// Where the viewer is in the evening, and whom they're going along with.
import ./house
import ./party { Appearance, Party }

// A jump takes no time for the traveler, but it's shown for as long as this many minutes would be.
const jump_minutes = 16.0

// `progress` goes from 0 to 1.
pub data Jump { from: Appearance, progress: F64 = 0.0 }

pub fn Jump.to(self) -> Appearance { Appearance { ..@from, visit: @from.visit + 1 } }

// Moves from one number to another in step with the jump, gently at each end.
pub fn Jump.blend(self, start: F64, end: F64) -> F64 {
  start + (end - start) * @progress * @progress * (3.0 - 2.0 * @progress)
}

// Following ends with the visit. Reliving goes on by a jump to the guest's next one.
pub type Mode = roaming | following(Appearance) | reliving(Appearance) | jumping(Jump)

pub data Playhead { clock: F64 = 0.0, mode: Mode = :roaming }

pub fn Playhead.minute(self) -> Int { @clock.floor().to_int_clamped(0, house.evening) }

pub fn Playhead.subject(self) -> Appearance? {
  match @mode {
    :roaming | :jumping(_) => none
    :following(who) | :reliving(who) => who
  }
}

fn Playhead.last_minute(self, party: Party) -> F64 {
  F64(@subject().map(who => party.visit(who).end()) else house.evening)
}

fn Playhead.next_jump(self, party: Party) -> Jump? {
  :reliving(who) = @mode else return none
  if party.visit(who).exit == :by_machine { Jump { from: who } } else { none }
}

pub fn Playhead.is_finished(self, party: Party) -> Bool {
  @mode is not :jumping(_) and @clock >= @last_minute(party) and @next_jump(party) is none
}

pub fn Playhead.advance(edit self, minutes: F64, party: Party) {
  if @mode is :jumping(jump) {
    @fly(Jump { ..jump, progress: jump.progress + minutes / jump_minutes }, party)
    return
  }

  @clock = min(@clock + minutes, @last_minute(party))
  if @clock == @last_minute(party) and @next_jump(party) is some(jump) { @mode = :jumping(jump) }
}

fn Playhead.fly(edit self, jump: Jump, party: Party) {
  arrival = F64(party.visit(jump.to()).start())
  self = if jump.progress < 1.0 {
    Playhead { clock: jump.blend(F64(party.visit(jump.from).end()), arrival), mode: :jumping(jump) }
  } else {
    Playhead { clock: arrival, mode: :reliving(jump.to()) }
  }
}

// The viewer stays with their subject for as long as that visit is going on.
pub fn Playhead.set_clock(edit self, minute: Int, party: Party) {
  @clock = F64(minute.clamp(0, house.evening))
  stays = @subject() is some(who) and party.visit(who).is_here_at(@minute())
  if not stays { @mode = :roaming }
}
