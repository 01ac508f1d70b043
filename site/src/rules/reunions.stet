// Drafts a party at which the photos aren't enough.
import random { Rng }
import ./clues
import ./errands
import ./house { Blackout }
import ./meetings { Meeting }
import ./party { Party }
import ./visit { Visit }

// The kind of meeting without which a guest's order couldn't be told.
type Need = nothing | oneself | another

// The two bubbles of a meeting are about this many paces wide.
const bubbles_width = 12

// `visits` says how many times each guest comes. One needs each kind of meeting.
pub fn draft(edit rng: Rng, visits: [Int], blackouts: [Blackout]) -> Party? {
  var needs = List.filled(visits.size - 2, Need.nothing) + [Need.oneself, :another]
  rng.shuffle(edit needs)

  var party = try Party.of([], blackouts, [])
  for guest, count in visits { party = try invite(edit rng, party, count, needs[guest]) }
  is_anyone_left_out = party.lives.any(life => life.lines.is_empty())
  if party.meetings.any(is_one_sided) and not is_anyone_left_out { party } else { none }
}

// A later guest's meetings can only rule out more orders, so whoever is settled stays so.
fn invite(edit rng: Rng, party: Party, count: Int, need: Need) -> Party? {
  // The first guest has nobody else to meet, and a muddle needs a visit on each side of it.
  if (need == :another and party.lives.is_empty()) or (need != :nothing and count < 4) {
    return none
  }

  others = party.visits()
  for _ in 0..100 {
    company = company_for(edit rng, party, need)
    muddle = if need == :nothing { none } else { some(muddle_for(edit rng, party, count)) }
    night = errands.propose(edit rng, count, others, company: company, muddle: muddle) else continue
    nights = party.nights() + [night]
    held = meetings.find(nights, party.blackouts)
    said = meetings.lines_of(party.lives.size, held)
    if said.size < 2 and not party.lives.is_empty() { continue }  // Each newcomer mixes.

    photos = night.filter_map(visit => clues.observe(visit, party.blackouts))
    other_kind = said.filter(line => line.is_to_oneself() != (need == :oneself))
    if need != :nothing and clues.rule_out_other_orders(photos, lines: other_kind) { continue }
    if has_room_to_speak(held) and Party.of(nights, party.blackouts, held) is some(larger) {
      return larger
    }
  }

  none
}

// Everyone first arrives clean and bareheaded, which a viewer will have noticed by now. So the
// doubt has to be about later visits.
fn muddle_for(edit rng: Rng, party: Party, count: Int) -> errands.Muddle {
  errands.Muddle { first: rng.between(1, count - 3), blackouts: copy party.blackouts }
}

// Greetings only tell an order to someone who meets the same guest twice.
fn company_for(edit rng: Rng, party: Party, need: Need) -> errands.Company {
  friends = match need {
    :oneself => return :oneself
    :another => party.lives[rng.below(party.lives.size)].visits
    :nothing => party.visits()
  }

  in_the_light = friends.filter(visit => visit.mingles_in_the_light(party.blackouts))
  :others(in_the_light.map(visit => visit.mingling()))
}

// No bubble runs into another meeting's, or into the buttons at the ends of the house.
fn has_room_to_speak(held: [Meeting]) -> Bool {
  held.all(meeting => {
    crowding = held.count(other => {
      other.from < meeting.until
        and meeting.from < other.until
        and (other.left.place - meeting.left.place).abs() < bubbles_width
    })

    crowding == 1
      and bubbles_width / 2 <= meeting.left.place
      and meeting.right.place < house.paces - bubbles_width / 2
  })
}

// One guest knows the other, who has yet to meet them.
fn is_one_sided(meeting: Meeting) -> Bool {
  meeting.left.who.guest != meeting.right.who.guest and meeting.left.says != meeting.right.says
}
