import ./samples { mabels_visits }

test "reliving a night shows each of its minutes, in the guest's own order" {
  var party = Party([])
  expect party.admit(:mabel, mabels_visits())
  var head = Playhead { clock: 100.0, mode: :reliving(Appearance { guest: 0, visit: 0 }) }
  var shown = List<Int>()
  while not head.is_finished(party) {
    if head.subject() is not none { shown.push(head.minute()) }
    head.advance(1.0, party)
  }

  expect shown == [100, 200, 0].flat_map(start => List.filled_by(30, i => start + i))
}
