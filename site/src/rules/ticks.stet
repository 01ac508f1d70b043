// The clock runs smoothly, and the rules go by whole minutes. This relates the two, so that other
// proofs needn't think about floats.
import ./house { Minute }

const minutes_a_second = 8.0

// A hidden tab gets no frames, so a long gap counts as this many seconds.
const longest_frame = 0.1

pub type Seconds = F64 where it >= 0.0

pub fn minutes_in(frame: Seconds) -> F64 {
  claim 0.0 <= result <= 0.9

  min(frame, longest_frame) * minutes_a_second
}

pub fn minute_of(clock: F64) -> Minute {
  claim if 0.0 <= clock <= F64(house.evening) { F64(result) <= clock < F64(result) + 1.0 }

  clock.floor().to_int_clamped(0, house.evening)
}

pub fn start_of(minute: Minute) -> F64 {
  claim shows(result, minute)

  F64(minute)
}

// The clock one frame later. It never goes back, skips a minute or passes `until`.
pub fn after(clock: F64, frame: Seconds, until: Minute) -> F64 {
  spec minute = minute_of(clock)
  claim if shows(clock, minute) and minute <= until {
    shows(result, minute) or (minute < until and shows(result, minute + 1))
  }

  later = min(clock + minutes_in(frame), F64(until))
  prove if shows(clock, minute) and minute <= until { F64(minute) <= later <= F64(until) }
  prove if shows(clock, minute) and minute <= until { later <= F64(minute) + 1.95 }
  prove if shows(clock, minute) and minute <= until { 0.0 <= later <= F64(house.evening) }
  prove if shows(clock, minute) and minute <= until { minute <= minute_of(later) }
  prove if shows(clock, minute) and minute <= until { minute_of(later) <= minute + 1 }
  prove if shows(clock, minute) and minute <= until { minute_of(later) <= until }
  later
}

pub spec fn shows(clock: F64, minute: Int) -> Bool {
  clock >= 0.0 and clock <= F64(house.evening) and minute_of(clock) == minute
}
