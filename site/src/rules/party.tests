import ./samples { mabels_visits }

test "only a sound night joins the party" {
  var party = Party([])
  expect not party.admit(:otto, mabels_visits().reversed())
  expect party.admit(:mabel, mabels_visits())
  expect party.present_at(230) == [Appearance { guest: 0, visit: 1 }]
  expect party.present_at(231).is_empty()
}

test "a hat that's returned before it's borrowed shares its peg with itself" {
  counts = [14, 15, 114, 115].map(minute => hats_on_peg(mabels_visits(), :fez, minute))
  expect counts == [1, 2, 2, 1]
  expect hats_on_peg(mabels_visits(), :crown, 50) == 1
}
