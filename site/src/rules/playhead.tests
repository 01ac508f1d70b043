import ./lists { positions }
import ./planner
import ./samples { mabel_alone }

test "reliving a night shows each of its minutes, in the guest's own order" {
  party = mabel_alone([])
  var head = Playhead { clock: 100.0, mode: :reliving(Appearance { guest: 0, visit: 0 }) }
  var shown = List<Int>()
  while not head.is_finished(party) {
    if head.subject() is not none { shown.push(head.minute()) }
    for _ in 0..2 { head.play(1.0 / 16.0, party) }  // That's a minute.
  }

  expect shown == [100, 200, 0].flat_map(start => List.filled_by(30, i => start + i))
}

// The proofs say nothing of a night that stalls, so this plays each to its end.
test "every guest's night comes to an end, after each of their visits in turn" {
  set_time_limit(120s)
  for number in 1..=planner.party_count {
    party = planner.plan(number)
    for guest, life in party.lives {
      var head = Playhead.reliving(guest, party), shown = List<Int>()
      for _ in 0..2000 {
        if head.subject() is some(who) and shown.last() != who.visit { shown.push(who.visit) }
        head.play(3600.0, party)
      }

      expect head.is_finished(party) and shown == positions(life.visits.size)
    }
  }
}
