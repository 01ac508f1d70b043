// The rules written out plainly, for planner.tests to check every party against. This takes from
// the game only what happens: where guests are, how they look, what they say, and the state of the
// lights and the pegs. It mustn't use the game's clues or checks, or one slip could change both.
import ./house { Blackout }
import ./look { Hat, Look, Mark }
import ./meetings { Meeting }
import ./party { Party, hats_on_peg }
import ./visit { Visit }

pub fn expect_departures_to_pair(visits: [Visit]) {
  expect visits.count(visit => visit.exit == :on_foot) == 1
  for visit in visits {
    if visit.exit == :on_foot { continue }
    expect visits.count(other => other.look_at(other.start()) == visit.look_at(visit.end())) == 1
  }
}

pub fn expect_marks_to_last(visits: [Visit]) {
  var before = Look {}
  for visit in visits {
    for minute in visit.start()..=visit.end() {
      expect keeps_marks(before, visit.look_at(minute))
      before = visit.look_at(minute)
    }
  }
}

fn keeps_marks(before: Look, after: Look) -> Bool {
  Int(after.hair) >= Int(before.hair)
    and not Mark.all.any(mark => before.marks.has(mark) and not after.marks.has(mark))
}

// Nobody stands on anyone else, jumps across a room, or takes a hat that isn't there.
pub fn expect_a_believable_house(party: Party) {
  visits = party.visits()
  for minute in 0..=house.evening {
    places = visits.filter_map(visit => visit.stop_at(minute)?.place) + [house.hosts_place]
    expect Set.of(places).size == places.size
    expect visits.all(visit => (visit.place_at(minute + 1) - visit.place_at(minute)).abs() <= 1)
    expect Hat.all.all(hat => hats_on_peg(visits, hat, minute) >= 0)
  }
}

// What someone who watched the whole visit would see in each minute, which is none in the dark.
fn film(visit: Visit, blackouts: [Blackout]) -> List<Look?> {
  List.filled_by(visit.end() - visit.start() + 1, i => {
    minute = visit.start() + i
    if visit.is_lit_at(minute, blackouts) { some(visit.look_at(minute)) } else { none }
  })
}

fn could_splice(first: Visit, second: Visit, blackouts: [Blackout]) -> Bool {
  if first.exit == :on_foot { return false }
  (a, b) = (film(first, blackouts), film(second, blackouts))
  if a[a.size - 1] is some(left) and b[0] is some(came) { return left == came }
  frames = (a + b).filter_map(frame => frame)
  for i in 1..frames.size {
    if not keeps_marks(frames[i - 1], frames[i]) { return false }
  }

  true
}

pub fn orders_by_sight(visits: [Visit], blackouts: [Blackout], used: [Int]) -> List<List<Int>> {
  if used.size == visits.size { return [used] }
  var orders = List<List<Int>>()
  for next in 0..visits.size {
    if used.has(next) { continue }
    if used.last() is some(last) and not could_splice(visits[last], visits[next], blackouts) {
      continue
    }

    orders += orders_by_sight(visits, blackouts, used + [next])
  }

  orders
}

// A night lists its visits as they were lived.
pub fn true_order(visits: [Visit]) -> List<Int> { List.filled_by(visits.size, i => Int(i)) }

pub fn orders_left(party: Party, guest: Int, heard: [Meeting]) -> List<List<Int>> {
  orders_by_sight(party.lives[guest].visits, party.blackouts, [])
    .filter(order => rings_true(order, guest, heard))
}

// Lives the night in this order, and sees whether the guest would say just what they did.
pub fn rings_true(order: [Int], guest: Int, heard: [Meeting]) -> Bool {
  var known = List<Int>(), been_to = List<Meeting>()
  for visit in order {
    for meeting in heard.sorted_by(it => it.from) {
      for (me, you) in [(meeting.left, meeting.right), (meeting.right, meeting.left)] {
        if me.who.guest != guest or me.who.visit != visit { continue }
        words = if you.who.guest == guest {
          if been_to.has(meeting) { "I remember this." } else { "Is that me?" }
        } else {
          if known.has(you.who.guest) { "You again!" } else { "Hello!" }
        }

        if me.says.words != words { return false }
        known.push(you.who.guest)
        been_to.push(meeting)
      }
    }
  }

  true
}

// Only orders with the true first visit count, since that one can be guessed from its fresh look.
pub fn guests_in_doubt(party: Party, heard: [Meeting]) -> Int {
  [0, 1, 2, 3].count(guest => orders_left(party, guest, heard).count(order => order[0] == 0) > 1)
}
