expect [0, 14, 15, 44, 45, 74].map(room_at)
  == [Room.hall, :hall, :parlor, :dining, :kitchen, :garden]

test "everything that a guest can do has a standing place of its own" {
  places = Hat.all.map(peg_of)
    + Mark.all.map(hazard_of)
    + [front_door, hosts_place, barbers_place, garden_gate]
  expect Set.of(places).size == places.size
  expect places.all(place => standing_places.has(place))
}

test "a blackout darkens one room, until its last minute is over" {
  blackouts = [Blackout { room: :parlor, from: 10, until: 20 }]
  expect [9, 10, 19, 20].map(minute => is_dark(blackouts, :parlor, minute))
    == [false, true, true, false]
  expect not is_dark(blackouts, :hall, 15)
}
