// Where things are in the drawing of the house, in its own units.
import ../rules/house { Room }

pub const pace = 32.0
pub const room_width: F64 = pace * F64(house.paces_per_room)
pub const width: F64 = pace * F64(house.paces)
pub const height = 410.0
pub const floor = 366.0

pub fn x_of(place: Int) -> F64 { (F64(place) + 0.5) * pace }
pub fn left_of(room: Room) -> F64 { F64(Int(room)) * room_width }
