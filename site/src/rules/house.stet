// The house is one row of rooms. A place in it is a number of paces from the front door, and a time
// is a number of minutes since the party began.
import ./look { Deed, Hat, Mark }

pub const evening = 240
pub const paces_per_room = 15
pub const paces = 75

pub type Minute = Int where 0 <= it <= evening
pub type Place = Int where 0 <= it < paces

pub const front_door = 1
pub const hosts_place = 37
pub const barbers_place = 55
pub const garden_gate = 73

pub table Room | title: Str    | noun: Str {
  hall         | "Hall"        | "the hall"
  parlor       | "Parlor"      | "the parlor"
  dining       | "Dining room" | "the dining room"
  kitchen      | "Kitchen"     | "the kitchen"
  garden       | "Garden"      | "the garden"
}

pub fn room_at(place: Int) -> Room { Room.all[place.clamp(0, paces - 1) / paces_per_room] }

// People stand three paces apart, so that nobody hides anyone else's marks.
pub const standing_places: List<Int> = List.filled_by(paces / 3, i => 3 * i + 1)

pub table peg_of(hat: Hat) -> Int {
  :topper  => 4
  :stetson => 10
  :fez     => 19
  :helmet  => 28
  :cone    => 31
  :crown   => 43
  :toque   => 52
  :boater  => 64
}

pub table hazard_of(mark: Mark) -> Int {
  :paint   => 13
  :plaster => 16
  :soot    => 22
  :wine    => 34
  :icing   => 40
  :egg     => 49
  :mud     => 67
}

pub fn place_of(deed: Deed) -> Int {
  match deed {
    :mishap(mark) => hazard_of(mark)
    :haircut(_) => barbers_place
    :borrow(hat) | :hang_up(hat) => peg_of(hat)
  }
}

// Time machines blow fuses, and the lights are put out for the birthday candles.
pub type Cause = fuse | candles

// Only people's eyes show in a dark room, whatever the cause.
pub data Blackout { room: Room, from: Int, until: Int, cause: Cause = :fuse }

// From 9:30 until 9:50.
pub const candle_time = Blackout { room: :dining, from: 150, until: 170, cause: :candles }

pub fn Blackout.overlaps(self, other: Blackout) -> Bool {
  @room == other.room and max(@from, other.from) < min(@until, other.until)
}

fn Blackout.covers(self, room: Room, minute: Int) -> Bool {
  @room == room and @from <= minute < @until
}

pub fn is_dark(blackouts: [Blackout], room: Room, minute: Int) -> Bool {
  blackouts.any(blackout => blackout.covers(room, minute))
}

// Why a room is dark, or none if it's lit.
pub fn cause_of_dark(blackouts: [Blackout], room: Room, minute: Int) -> Cause? {
  claim (result is not none) == is_dark(blackouts, room, minute)

  blackouts.first_where(blackout => blackout.covers(room, minute))?.cause
}

// The candles light nothing, and darken nothing but the dining room from 9:30 until 9:50.
pub proof fn candles_hide_just_what_a_fuse_would(
  fuses: [Blackout],
  festive: [Blackout],
  room: Room,
  minute: Int,
) {
  require festive == fuses + [candle_time]
  claim is_dark(festive, room, minute)
    == (is_dark(fuses, room, minute) or (room == :dining and 150 <= minute < 170))
}
