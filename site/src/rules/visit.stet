// A visit is one appearance of a guest, from an arrival by time machine until they leave.
import ./house { Blackout, Minute, Place, Room }
import ./look { Deed, Hair, Hat, Look, Mark }

// A guest stands at one place for a while, and may do something there.
pub data Stop { place: Place, from: Minute, until: Minute, deed: Deed? = none }

// The minute from which the deed shows.
pub fn Stop.moment(self) -> Int { (@from + @until) / 2 }

// Names one visit, by the guest's position in the party and the visit's in that guest's life.
pub data Appearance { guest: Int, visit: Int }

pub type Exit = by_machine | on_foot

// Between two stops, a guest walks one pace a minute.
pub data Visit { arrives_as: Look, stops: List<Stop>, exit: Exit }
  where has_visit_shape(stops) and is_timetable(stops)

// In every visit the guest arrives, mingles, does one deed or more, and leaves. Each of those has a
// stop of its own.
pub fn has_visit_shape(stops: [Stop]) -> Bool {
  [arrival, mingling, _, .., departure] = stops else return false
  deeds = stops[2..stops.size - 1]
  arrival.deed is none
    and mingling.deed is none
    and deeds.all(stop => stop.deed is not none)
    and departure.deed is none
}

pub fn Visit.arrival(self) -> read Stop { @stops[0] }
pub fn Visit.mingling(self) -> read Stop { @stops[1] }
pub fn Visit.first_deed(self) -> read Stop { @stops[2] }
pub fn Visit.departure(self) -> read Stop { @stops[@stops.size - 1] }

// Whether each stop lasts long enough to have a middle, and the next begins after just the time
// that it takes to walk there.
pub fn is_timetable(stops: [Stop]) -> Bool {
  claim result == every i in 0..stops.size {
    stops[i].from + 2 <= stops[i].until and (i == 0 or is_walk(stops[i - 1], stops[i]))
  }

  for i, stop in stops {
    if stop.until < stop.from + 2 { return false }
    if i > 0 and not is_walk(stops[i - 1], stop) { return false }
  }

  true
}

fn is_walk(from: Stop, to: Stop) -> Bool { to.from - from.until == (to.place - from.place).abs() }

pub fn Visit.start(self) -> Int { @arrival().from }
pub fn Visit.end(self) -> Int { @departure().until }
pub fn Visit.is_here_at(self, minute: Int) -> Bool { @start() <= minute <= @end() }

// Goes by the house's clock, and within a minute from left to right. The chart shows both.
pub fn Visit.arrives_before(self, other: Visit) -> Bool {
  @start() < other.start()
    or (@start() == other.start() and @arrival().place < other.arrival().place)
}

pub fn Visit.stop_at(self, minute: Int) -> Stop? {
  @stops.first_where(stop => stop.from <= minute <= stop.until)
}

pub fn Visit.place_at(self, minute: Int) -> Int {
  latest = @stops.find_last_where(stop => stop.from <= minute) else return @arrival().place
  here = @stops[latest]
  next = @stops.get(latest + 1) else return here.place
  paces = max(minute - here.until, 0)
  next.place.clamp(here.place - paces, here.place + paces)
}

pub fn Visit.room_at(self, minute: Int) -> Room { house.room_at(@place_at(minute)) }

pub fn Visit.is_lit_at(self, minute: Int, blackouts: [Blackout]) -> Bool {
  not house.is_dark(blackouts, @room_at(minute), minute)
}

pub fn Visit.mingles_in_the_light(self, blackouts: [Blackout]) -> Bool {
  @is_lit_at(@mingling().moment(), blackouts)
}

pub fn Visit.stands_still(self, place: Int, from: Int, until: Int, blackouts: [Blackout]) -> Bool {
  claim result
    == (@start() < from and until < @end() and every minute in from..until {
      @place_at(minute) == place
        and @is_lit_at(minute, blackouts)
        and @look_at(minute) == @look_at(from)
    })

  look = @look_at(from)
  for minute in from..until {
    if @place_at(minute) != place or not @is_lit_at(minute, blackouts) or @look_at(minute) != look {
      return false
    }
  }

  @start() < from and until < @end()
}

pub fn Visit.look_at(self, minute: Int) -> Look {
  claim shows_deeds(result, @arrives_as, @stops, minute)
  claim result.hat == hat_worn(@arrives_as.hat, @stops, minute)
  claim never panics
  claim terminates

  var look = @arrives_as
  for stop in @stops {
    if stop.moment() <= minute and stop.deed is some(deed) { look.undergo(deed) }
  }

  look
}

pub fn Visit.leaves_as(self) -> Look { @look_at(@end()) }

// `look` has just the lasting marks of `before`, and of the deeds that are done by this minute.
spec fn shows_deeds(look: Look, before: Look, stops: [Stop], minute: Int) -> Bool {
  (every mark: Mark {
    look.marks.has(mark) == (before.marks.has(mark) or is_done(:mishap(mark), stops, minute))
  })
    and (look.hair == before.hair or is_done(:haircut(look.hair), stops, minute))
    and look.hair.length <= before.hair.length
    and every hair: Hair {
      if is_done(:haircut(hair), stops, minute) { look.hair.length <= hair.length }
    }
}

spec fn is_done(deed: Deed, stops: [Stop], minute: Int) -> Bool {
  any stop in stops { stop.deed == deed and stop.moment() <= minute }
}

// The hat that was borrowed last by this minute, unless it's been hung up since.
spec fn hat_worn(at_first: Hat?, stops: [Stop], minute: Int) -> Hat? {
  last = stops.last() else return at_first
  match last.deed {
    some(:borrow(hat)) if last.moment() <= minute => hat
    some(:hang_up(_)) if last.moment() <= minute => none
    else => hat_worn(at_first, stops[..stops.size - 1], minute)
  }
}

pub proof fn stops_are_in_time_order(visit: Visit, earlier: Int, later: Int) {
  require 0 <= earlier < later < visit.stops.size
  claim visit.stops[earlier].until <= visit.stops[later].from

  if earlier < later - 1 { stops_are_in_time_order(visit, earlier, later - 1) }
}

// A guest is seen just as they arrived, and nothing happens to them after they've left.
pub proof fn deeds_fall_within_a_visit(visit: Visit) {
  claim every stop in visit.stops { visit.start() < stop.moment() < visit.end() }
  claim visit.look_at(visit.start()) == visit.arrives_as
}

pub proof fn marks_last_through_a_visit(visit: Visit, earlier: Int, later: Int) {
  require earlier <= later
  claim visit.arrives_as.can_age_into(visit.look_at(earlier))
  claim visit.look_at(earlier).can_age_into(visit.look_at(later))
}
