import ./rules/planner

// In party 6, the last of Pip C's other selves has left the house by minute 145.
test "a guest doesn't point out a copy who has gone" {
  party = planner.plan(6)
  pip_c = Appearance { guest: 2, visit: party.lives[2].clock_order()[2] }
  expect party.present_at(145).filter(who => who.guest == 2) == [pip_c]
  expect thought(party, pip_c, 145) == "If I keep coming back, I can keep having cake."
}
