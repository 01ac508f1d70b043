import ./rules/planner

// She arrives in the dark garden, and steps in the puddle there.
test "in party 9, Mabel D isn't back when she's lit for the first time" {
  party = planner.plan(9)
  mabel_d = Appearance { guest: 0, visit: party.lives[0].clock_order()[3] }
  expect commentary(party, mabel_d, 150) == "Mabel D is somewhere in the dark."
  expect commentary(party, mabel_d, 151) == "Mabel D is in the light at last."
}
