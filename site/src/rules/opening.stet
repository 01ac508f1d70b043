// The scene that a party opens on. The planner keeps only parties that have one.
import ./house
import ./party { Party }

pub data Scene { minute: Int, place: Int }

// Finds a time when three copies of the aunt stand in the light, close enough to be seen together.
// Nobody may be meeting just then, or opening the party would find that meeting.
pub fn scene_of(party: Party) -> Scene? {
  for minute in 0..house.evening {
    if party.meetings.any(meeting => meeting.is_on_at(minute)) { continue }
    posing = party.lives[0].visits.filter(visit => {
      visit.start() + 4 <= minute <= visit.end() - 4
        and visit.stop_at(minute) is not none
        and visit.is_lit_at(minute, party.blackouts)
    })

    places = posing.map(visit => visit.place_at(minute)).sorted()
    for i in 2..max(places.size, 2) {
      if places[i] - places[i - 2] <= 18 and not is_anyone_hidden(party, minute) {
        return Scene { minute, place: places[i - 1] }
      }
    }
  }

  none
}

// A guest who walks past another hides them for a moment.
fn is_anyone_hidden(party: Party, minute: Int) -> Bool {
  places = party.present_at(minute).map(who => party.visit(who).place_at(minute))
  places.any(place => places.count(other => (other - place).abs() < 3) > 1)
}
