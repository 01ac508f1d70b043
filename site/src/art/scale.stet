// Where things are in the drawing of the house, in its own units.
import ../rules/house { Room }
import ../rules/meetings { Meeting }
import ../rules/visit { Visit }

pub const pace = 32.0
pub const room_width: F64 = pace * F64(house.paces_per_room)
pub const width: F64 = pace * F64(house.paces)
pub const height = 410.0
pub const floor = 366.0

pub fn x_of(place: Int) -> F64 { (F64(place) + 0.5) * pace }
pub fn left_of(room: Room) -> F64 { F64(Int(room)) * room_width }

pub fn middle_of(meeting: Meeting) -> F64 {
  (x_of(meeting.left.place) + x_of(meeting.right.place)) / 2.0
}

// The rules move a guest once a minute, and this fills in between.
pub fn x_at(visit: Visit, clock: F64) -> F64 {
  minute = clock.floor().to_int_clamped(0, house.evening)
  (here, next) = (x_of(visit.place_at(minute)), x_of(visit.place_at(minute + 1)))
  here + (next - here) * (clock - F64(minute))
}
