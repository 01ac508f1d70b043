// The captions that go along with a guest.
import ./rules/look { Deed }
import ./rules/party { Party }
import ./rules/visit { Appearance, Exit, Visit }
import ./words

// The latest thing to have happened in a visit. Its caption stays up while the guest walks on.
pub type Beat = arriving | mingling | doing(Deed) | leaving(Exit)

pub fn beat_at(visit: Visit, minute: Int) -> Beat {
  if minute >= visit.departure().from { return :leaving(visit.exit) }
  latest = visit.stops.last_where(stop => stop.deed is not none and stop.moment() <= minute)
  if latest?.deed is some(deed) { return :doing(deed) }
  if minute >= visit.mingling().from { :mingling } else { :arriving }
}

// What an onlooker would say. It gives away nothing that happened in the dark.
pub fn commentary(party: Party, who: Appearance, minute: Int) -> Text {
  visit = party.visit(who)
  name = words.name(party.lives[who.guest], who.visit)
  if party.meeting_of(who, minute) is some(meeting) {
    other = meeting.sides_for(who).1.who
    return "{name} meets {words.name(party.lives[other.guest], other.visit)}."
  }

  is_lit = visit.is_lit_at(minute, party.blackouts)
  doing: Text = match beat_at(visit, minute) {
    :leaving(:by_machine) => "starts up the time machine"
    :leaving(:on_foot) => "goes home on foot"
    _ if not is_lit => "is somewhere in the dark"
    :arriving => "has just arrived by time machine"
    :mingling => "is mingling"
    :doing(deed) if was_seen(deed, visit, party) => report_of(deed)
    :doing(_) if has_left_the_light(visit, minute, party) => "is back in the light"
    :doing(_) => "is in the light at last"
  }

  "{name} {doing}."
}

fn was_seen(deed: Deed, visit: Visit, party: Party) -> Bool {
  visit.stops.any(stop => stop.deed == deed and visit.is_lit_at(stop.moment(), party.blackouts))
}

// Whether the guest has gone from light to dark, at any time in this visit before now.
fn has_left_the_light(visit: Visit, now: Int, party: Party) -> Bool {
  for minute in visit.start()..now {
    if visit.is_lit_at(minute, party.blackouts)
        and not visit.is_lit_at(minute + 1, party.blackouts) {
      return true
    }
  }

  false
}

fn report_of(deed: Deed) -> Text {
  match deed {
    :mishap(:paint) => "leans on the wet paint"
    :mishap(:plaster) => "strokes the cat, and needs a plaster"
    :mishap(:soot) => "pokes the fire, and gets a sooty cheek"
    :mishap(:wine) => "spills the wine"
    :mishap(:icing) => "gets too close to the cake"
    :mishap(:egg) => "is hit by a fried egg"
    :mishap(:mud) => "steps in the puddle"
    :haircut(hair) => "comes away with {hair.noun}"
    :borrow(hat) => "borrows {hat.noun}"
    :hang_up(hat) => "puts {hat.noun} back"
  }
}
