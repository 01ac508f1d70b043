// A whole party: the guests' nights, the blackouts, and the hats that everyone shares.
import ./house { Blackout }
import ./life { Life }
import ./look { Hat }
import ./visit { Visit }

pub type Party { pub readonly lives: List<Life>, pub readonly blackouts: List<Blackout> }
  // Each guest's clues are ones that can be seen with the lights as they are at this party.
  claim every life in @lives { life.is_seen_under(@blackouts) }

// Names one visit, by the guest's position in the party and the visit's in that guest's life.
pub data Appearance { guest: Int, visit: Int }

pub fn Party.new(take blackouts: List<Blackout>) -> Party { Party { lives: [], blackouts } }

// Adds a guest, unless their night breaks a rule.
pub fn Party.admit(edit self, guest: life.Guest, visits: [Visit]) -> Bool {
  admitted = Life.of(guest, visits, @blackouts) else return false
  @lives.push(admitted)
  true
}

pub fn Party.visits(self) -> List<Visit> { @lives.flat_map(life => life.visits) }

pub fn Party.visit(self, who: Appearance) -> read Visit { @lives[who.guest].visits[who.visit] }

// Each guest's copies come by the clock, or the older would always be drawn in front.
pub fn Party.present_at(self, minute: Int) -> List<Appearance> {
  var present = List<Appearance>()
  for guest, life in @lives {
    for index in life.clock_order() {
      if life.visits[index].is_here_at(minute) { present.push(Appearance { guest, visit: index }) }
    }
  }

  present
}

// A peg starts with one hat. It holds two if that hat is carried back to before it was borrowed.
pub fn hats_on_peg(visits: [Visit], hat: Hat, minute: Int) -> Int {
  var count = 1
  for visit in visits {
    for stop in visit.stops {
      if stop.moment() > minute { continue }
      if stop.deed == :borrow(hat) { count -= 1 }
      if stop.deed == :hang_up(hat) { count += 1 }
    }
  }

  count
}

// Whether this is one of the last few minutes in which a visit can be seen, with nothing left to
// change in them.
pub fn Party.is_about_to_go(self, who: Appearance, minute: Int) -> Bool {
  spec photo = @lives[who.guest].clues[who.visit].last
  claim if minute == photo.minute { result }

  // The photo shows nothing that the viewer can't see for themselves just then.
  claim if result {
    @visit(who).is_lit_at(minute, @blackouts) and @visit(who).look_at(minute) == photo.look
  }

  last = @lives[who.guest].clues[who.visit].last
  last.minute - 10 <= minute <= last.minute
    and @visit(who).is_lit_at(minute, @blackouts)
    and @visit(who).look_at(minute) == last.look
}
