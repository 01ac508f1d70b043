import ./look { Marks }

// She appears in the parlor, mingles there, spills the wine in the dining room, and walks back to
// leave.
fn trip_to_the_wine() -> Visit {
  Visit {
    arrives_as: Look { hat: :fez },
    stops: [
      Stop { place: 25, from: 100, until: 105 },
      Stop { place: 25, from: 105, until: 110 },
      Stop { place: 34, from: 119, until: 133, deed: :mishap(:wine) },
      Stop { place: 28, from: 139, until: 149 },
    ],
    exit: :by_machine,
  }
}

test "a guest walks a pace a minute, in either direction" {
  visit = trip_to_the_wine()
  expect [100, 110, 111, 119, 133, 135, 149].map(minute => visit.place_at(minute))
    == [25, 25, 26, 34, 34, 32, 28]
  expect [99, 100, 149, 150].map(minute => visit.is_here_at(minute)) == [false, true, true, false]
  expect visit.stop_at(111) is none and visit.stop_at(119)?.place == 34
}

test "a deed shows from halfway through its stop" {
  visit = trip_to_the_wine()
  stained = Look { marks: Marks.of([Mark.wine]), hat: :fez }
  expect visit.look_at(125) == Look { hat: :fez }
  expect visit.look_at(126) == stained and visit.leaves_as() == stained
}

test "a guest is lit from the minute when they step out of a dark room" {
  blackouts = [Blackout { room: :parlor, from: 0, until: 240 }]
  expect not trip_to_the_wine().is_lit_at(114, blackouts)
  expect trip_to_the_wine().is_lit_at(115, blackouts)
}

test "a timetable can't run backward, hurry a walk, or have a stop with no middle" {
  (stops, mingling) = (trip_to_the_wine().stops, trip_to_the_wine().mingling())
  expect is_timetable(stops) and not is_timetable(stops.reversed())
  for (from, until) in [(118, 133), (120, 133), (119, 120), (119, 100)] {
    expect not is_timetable([mingling, Stop { place: 34, from, until }])
  }
}

test "a visit has an arrival, some mingling, one deed or more and a departure, and nothing else" {
  visit = trip_to_the_wine()
  parts = [visit.arrival(), visit.mingling(), visit.first_deed(), visit.departure()]
  expect parts.map(stop => Int(stop.from)) == [100, 105, 119, 139]

  // A "d" is a stop with a deed.
  shapes = ["", "-", "---", "----", "--d", "-dd-", "d-d-", "--dd", "--d--", "--d-", "--dd-"]
  allowed = shapes.filter(shape => {
    has_visit_shape(shape.bytes.map(c => if c == 'd' {
      visit.first_deed()
    } else {
      visit.arrival()
    }))
  })

  expect allowed == ["--d-", "--dd-"]
}
