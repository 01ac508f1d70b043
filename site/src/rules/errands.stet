// Makes up one guest's visits at random. This only proposes, and `Life.of` decides.
import random { Rng }
import ./house { Blackout }
import ./look { Deed, Hair, Hat, Look, Mark }
import ./meetings { side_by_side }
import ./party { hats_on_peg }
import ./visit { Exit, Stop, Visit, is_timetable }

const attempts = 60
const minutes_to_come_or_go = 10
const minutes_for_a_deed = 16
const kept_clear = [house.front_door, house.hosts_place, house.garden_gate]

// A stop that has a length, but no time yet.
type Pause { place: Int, minutes: Int, deed: Deed? = none } where minutes >= 2

// The stops of a visit that's being made up.
type Route { arrival: Pause, mingling: Pause, deeds: List<Pause>, departure: Pause }

fn Route.pauses(self) -> List<Pause> { [@arrival, @mingling] + @deeds + [@departure] }

// Whom a guest tries to mingle beside.
pub type Company = nobody | oneself | others(List<Stop>)

// Two visits in a row, from the one at `first`, whose photos would fit either way around. They
// change nothing but hats, and the dark hides the jumps before, between and after them.
pub data Muddle { first: Int, blackouts: List<Blackout> }

fn Muddle.has(self, index: Int) -> Bool { @first <= index <= @first + 1 }

// The two mingle in the light, so that a meeting can tell them apart.
fn Muddle.allows(self, index: Int, visit: Visit) -> Bool {
  is_jump_hidden = not visit.is_lit_at(visit.end(), @blackouts)
  if not @has(index) { return is_jump_hidden or not @has(index + 1) }
  is_jump_hidden and visit.mingles_in_the_light(@blackouts)
}

// Returns `count` visits in the order that they're lived, which fit in around the others.
pub fn propose(
  edit rng: Rng,
  count: Int,
  others: [Visit],
  company: Company = :nobody,
  muddle: Muddle? = none,
) -> List<Visit>? {
  claim if result is some(night) { night.size == max(count, 0) }

  var night = List<Visit>(), everyone: List<Visit> = others
  for i in 0..count {
    exit: Exit = if i == count - 1 { :on_foot } else { :by_machine }
    visit = try next_visit(edit rng, night, exit, everyone, company, muddle)
    everyone.push(visit)
    night.push(visit)
  }

  night
}

fn next_visit(
  edit rng: Rng,
  night: [Visit],
  exit: Exit,
  others: [Visit],
  company: Company,
  muddle: Muddle?,
) -> Visit? {
  arrives_as = night.last()?.leaves_as() else Look {}
  friends = free_to_meet(company, night, others)
  keeps_clean = muddle?.has(night.size) else false
  for _ in 0..attempts {
    route = choose_route(edit rng, choose_deeds(edit rng, arrives_as, keeps_clean), exit)
    timed = if company is not :nobody {
      seek_company(edit rng, route, friends)
    } else {
      schedule(edit rng, route.pauses())
    }

    stops = timed else continue
    visit = Visit { arrives_as, stops, exit }
    if muddle is some(wanted) and not wanted.allows(night.size, visit) { continue }

    departure = visit.leaves_as()
    is_new_look = departure != arrives_as and not night.any(past => past.arrives_as == departure)
    if is_new_look
        and not others.any(other => collide(visit, other))
        and finds_hats(others + [visit]) {
      return visit
    }
  }

  none
}

fn choose_deeds(edit rng: Rng, look: Look, keeps_clean: Bool) -> List<Deed> {
  var deeds = List<Deed>(), now = copy look
  for _ in 0..rng.between(1, 2) {
    options =
      possible_deeds(now).filter(deed => not keeps_clean or deed is :borrow(_) | :hang_up(_))
    weights = options.map(deed => appeal(deed) * nearness(deeds.last(), deed))
    chosen = rng.weighted(weights) else break
    now.undergo(options[chosen])
    deeds.push(options[chosen])
  }

  deeds
}

// Each of these makes a change that can be seen. Nobody has a haircut with a hat on.
fn possible_deeds(look: Look) -> List<Deed> {
  var deeds = Mark.all.filter(mark => not look.marks.has(mark)).map(mark => Deed.mishap(mark))
  if look.hat is some(hat) { return deeds + [Deed.hang_up(hat)] }
  if Hair.all.get(Int(look.hair) + 1) is some(shorter) { deeds.push(:haircut(shorter)) }
  deeds + Hat.all.map(hat => Deed.borrow(hat))
}

// About half of all deeds are to do with hats, so counting marks seldom solves a whole night.
table appeal(deed: Deed) -> F64 {
  :mishap(_)  => 1.0
  :haircut(_) => 3.0
  :borrow(_)  => 0.9
  :hang_up(_) => 5.0
}

// Guests prefer a short walk, but never undo at once what they've just done.
fn nearness(previous: Deed?, deed: Deed) -> F64 {
  last = previous else return 1.0
  paces = (house.place_of(last) - house.place_of(deed)).abs()
  if paces == 0 { 0.0 } else { 1.0 / F64(paces + 6) }
}

// The deeds have their own places, and the other stops are put near them.
fn choose_route(edit rng: Rng, chosen: [Deed], exit: Exit) -> Route {
  deeds =
    chosen.map(deed => Pause { place: house.place_of(deed), minutes: minutes_for_a_deed, deed })
  mingling = Pause { place: place_near(edit rng, deeds[0].place), minutes: rng.between(8, 24) }
  arrival = Pause { place: place_near(edit rng, mingling.place), minutes: minutes_to_come_or_go }

  last = deeds[deeds.size - 1].place
  place = match exit {
    :by_machine => place_near(edit rng, last)
    :on_foot => if last < house.hosts_place { house.front_door } else { house.garden_gate }
  }

  Route { arrival, mingling, deeds, departure: Pause { place, minutes: minutes_to_come_or_go } }
}

fn place_near(edit rng: Rng, place: Int) -> Int {
  near = house.standing_places.filter(
    other => 0 < (other - place).abs() <= 12 and not kept_clear.has(other)
  )
  near[rng.below(near.size)]
}

fn free_to_meet(company: Company, night: [Visit], everyone: [Visit]) -> List<Stop> {
  wanted = match company {
    :nobody => return []
    :oneself => night.map(visit => visit.mingling())
    :others(stops) => stops
  }

  minglers = everyone.map(visit => visit.mingling())
  wanted.filter(stop => minglers.count(other => are_within(side_by_side, stop, other)) == 1)
}

// Moves the route's mingling beside a friend who's near its first deed, if there is one. It lasts
// long enough to read what they say while the clock runs.
fn seek_company(edit rng: Rng, take route: Route, friends: [Stop]) -> List<Stop>? {
  claim if result is some(stops) { is_timetable(stops) }

  route.mingling.minutes = rng.between(22, 28)
  near = friends.filter(stop => (stop.place - route.deeds[0].place).abs() <= 21)
  friend = rng.choice(near) else return schedule(edit rng, route.pauses())
  place = friend.place + if rng.chance(0.5) { side_by_side } else { -side_by_side }
  if kept_clear.has(place) or house.room_at(place) != house.room_at(friend.place) { return none }
  route.mingling.place = place
  route.arrival.place = place_near(edit rng, place)
  walk = (place - route.arrival.place).abs()
  start = friend.from + rng.between(-3, 3) - walk - route.arrival.minutes
  schedule(edit rng, route.pauses(), start: start)
}

// Without a `start`, any will do. Returns none if they don't fit in the evening.
fn schedule(edit rng: Rng, pauses: [Pause], start: Int? = none) -> List<Stop>? {
  claim if result is some(stops) { is_timetable(stops) }

  walks = List.filled_by(pauses.size, i => (pauses[i].place - pauses[max(i - 1, 0)].place).abs())
  slack = house.evening - walks.sum() - pauses.sum(pause => pause.minutes)
  if slack < 0 { return none }

  var stops = List<Stop>(), minute = start else rng.between(0, slack)
  if not (0 <= minute <= slack) { return none }
  for i, pause in pauses {
    invariant if i > 0 {
      stops[i - 1].until == minute and stops[i - 1].place == pauses[i - 1].place
    }

    from = minute + walks[i]
    minute = from + pause.minutes
    stops.push(Stop { place: pause.place, from, until: minute, deed: pause.deed })
  }

  stops
}

fn collide(visit: Visit, other: Visit) -> Bool {
  visit.stops.any(a => other.stops.any(b => are_within(0, a, b)))
}

// Whether two people are ever standing this close at once.
fn are_within(paces: Int, a: Stop, b: Stop) -> Bool {
  (a.place - b.place).abs() <= paces and a.from <= b.until and b.from <= a.until
}

// Whether everyone who borrows a hat finds one on its peg.
fn finds_hats(visits: [Visit]) -> Bool {
  for visit in visits {
    for stop in visit.stops {
      if stop.deed is some(:borrow(hat)) and hats_on_peg(visits, hat, stop.moment()) < 0 {
        return false
      }
    }
  }

  true
}
