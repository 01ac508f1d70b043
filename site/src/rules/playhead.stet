// Where the viewer is in the evening, and whom they're going along with.
import ./house
import ./party { Appearance, Party }

pub type Mode = roaming | following(Appearance)

pub data Playhead { clock: F64 = 0.0, mode: Mode = :roaming }

pub fn Playhead.minute(self) -> Int { @clock.floor().to_int_clamped(0, house.evening) }

pub fn Playhead.subject(self) -> Appearance? {
  match @mode {
    :roaming => none
    :following(who) => who
  }
}

fn Playhead.last_minute(self, party: Party) -> F64 {
  F64(@subject().map(who => party.visit(who).end()) else house.evening)
}

pub fn Playhead.is_finished(self, party: Party) -> Bool { @clock >= @last_minute(party) }

pub fn Playhead.advance(edit self, minutes: F64, party: Party) {
  @clock = min(@clock + minutes, @last_minute(party))
}

// The viewer stays with their subject for as long as that visit is going on.
pub fn Playhead.set_clock(edit self, minute: Int, party: Party) {
  @clock = F64(minute.clamp(0, house.evening))
  if @subject() is some(who) and not party.visit(who).is_here_at(@minute()) { @mode = :roaming }
}
