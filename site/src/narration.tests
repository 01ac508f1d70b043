import ./rules/planner
import ./rules/samples { every_visit }

// She arrives in the dark garden, and steps in the puddle there.
test "in party 9, Mabel D isn't back when she's lit for the first time" {
  party = planner.plan(9)
  mabel_d = Appearance { guest: 0, visit: party.lives[0].clock_order()[3] }
  expect commentary(party, mabel_d, 150) == "Mabel D is somewhere in the dark."
  expect commentary(party, mabel_d, 151) == "Mabel D is in the light at last."
}

test "in every visit, a caption is true of the light, and tells of no deed that was done in the dark" {
  set_time_limit(120s)
  party = planner.plan(each(1..=planner.party_count))
  for who in every_visit(party) {
    visit = party.visit(who)
    hidden = visit.stops
      .filter(stop => not visit.is_lit_at(stop.moment(), party.blackouts))
      .filter_map(stop => stop.deed)
    var was_lit = false, was_lit_then_dark = false
    for minute in visit.start()..=visit.end() {
      (line, is_lit) = (commentary(party, who, minute), visit.is_lit_at(minute, party.blackouts))
      if is_lit { was_lit = true } else if was_lit { was_lit_then_dark = true }
      if line.contains("in the dark") { expect not is_lit }
      if line.contains("in the light") {
        expect is_lit and line.contains("back") == was_lit_then_dark
      }

      expect not hidden.any(deed => line.contains(report_of(deed)))
    }
  }
}
