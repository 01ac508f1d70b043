// Plans the numbered parties. A number always gives the same party, so a link or a saved album can
// refer to one.
import random { Rng }
import ./errands
import ./house { Blackout, Room }
import ./life { Guest, Life }
import ./opening
import ./party { Party }
import ./reunions
import ./visit { Visit }

// With this seed, the first party opens on a stain, a haircut and a hat.
const seed = 2071

// Only about one draft of a Reunion in 2,000 is any good, which is too slow a search for a page. So
// each Reunion has a stream of random numbers whose first draft is. They were found by trying.
const reunion_streams = [72025, 1475, 15286, 53291, 25462, 75743, 18035, 50368, 12372, 17099]

const first_with_candles = 7

pub const party_count = 50
pub type PartyNumber = Int where 1 <= it <= party_count

// `visits` says how many times each guest comes.
pub table Kind | title: Str     | first: Int | visits: [Int]   | blackouts: Int {
  tea          | "Tea party"    | 1          | [3, 3, 2]       | 0
  supper       | "Supper party" | 3          | [4, 4, 3, 1]    | 0
  soiree       | "Soirée"       | 7          | [5, 5, 4, 3]    | 3
  bedlam       | "Bedlam"       | 21         | [6, 6, 5, 1, 5] | 5
  reunion      | "Reunion"      | 41         | [6, 5, 4, 3]    | 5
}

pub fn kind_of(number: PartyNumber) -> Kind {
  Kind.all.last_where(kind => kind.first <= number) else panic("the first kind starts at 1")
}

pub fn plan(number: PartyNumber) -> Party {
  // The score relies on this, since it goes by a party's kind where the cards go by its guests.
  claim result.lives.size == kind_of(number).visits.size and has_guests_of(result, kind_of(number))

  var rng = rng_for(number)
  loop {
    if draft(edit rng, kind_of(number)) is some(party) and is_worth_attending(party) {
      return if number >= first_with_candles { light_candles(party) } else { party }
    }
  }
}

// The candles come after a draft is kept, so that they have no say in who comes or what they do. A
// party that they'd spoil does without.
fn light_candles(party: Party) -> Party {
  claim result.has_nights_of(party)
  claim result.blackouts == party.blackouts
    or result.blackouts == party.blackouts + [house.candle_time]

  if party.with_candles() is some(festive) and is_worth_attending(festive) {
    festive
  } else {
    party
  }
}

fn rng_for(number: PartyNumber) -> Rng {
  if kind_of(number) != :reunion { return random.stream(seed, number) }
  random.stream(seed, reunion_streams[number - Kind.reunion.first])
}

spec fn has_guests_of(party: Party, kind: Kind) -> Bool {
  every i, life in party.lives {
    Guest.all.get(i) == life.guest and kind.visits.get(i) == life.visits.size
  }
}

fn draft(edit rng: Rng, kind: Kind) -> Party? {
  claim if result is some(party) {
    party.lives.size == kind.visits.size and has_guests_of(party, kind)
  }

  blackouts = blow_fuses(edit rng, kind.blackouts)
  if kind == :reunion { return reunions.draft(edit rng, kind.visits, blackouts) }

  // With no meetings, each night stands by itself. So it's tried alone, which is quicker than
  // making the whole party again for each guest.
  var nights = List<List<Visit>>(), everyone = List<Visit>()
  for _ in 0..30 {
    next = nights.size
    night = errands.propose(edit rng, kind.visits[next], everyone) else continue
    if Life.of(Guest.all[next], night, blackouts) is none { continue }
    everyone += night
    nights.push(night)
    if nights.size == kind.visits.size { return Party.of(nights, blackouts, []) }
  }

  none
}

fn blow_fuses(edit rng: Rng, count: Int) -> List<Blackout> {
  var blackouts = List<Blackout>()
  for room in rng.sample(Room.all, count) {
    minutes = rng.between(50, 80)
    from = rng.between(0, house.evening - minutes)
    blackouts.push(Blackout { room, from, until: from + minutes })
  }

  blackouts
}

// The aunt meets two of herself, and nobody who comes twice just follows the house's clock.
fn is_worth_attending(party: Party) -> Bool {
  party.lives.all(life => life.visits.size == 1 or goes_back_in_time(life))
    and opening.scene_of(party) is not none
}

// Whether some visit begins earlier in the evening than the one that was lived before it.
fn goes_back_in_time(life: Life) -> Bool {
  for i in 1..life.visits.size {
    if life.visits[i].start() < life.visits[i - 1].start() { return true }
  }

  false
}
