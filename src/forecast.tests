import ./samples { at, times }

// Each leg has a minute to spare.
fn leg(departure: Str, arrival: Str) -> Leg {
  scheduled = times(departure, arrival)
  shortest_run = scheduled.arrival - scheduled.departure - 1m
  Leg { train: 0, from: "A", to: "B", scheduled, shortest_stop: 0s, shortest_run }
}

fn after(own: Leg, other: LegId) -> Bounds {
  Bounds { earliest: own.scheduled, waits: [Wait { leg: other, gap: 1m }] }
}

test "a hold spreads, and spare time wears it down to nothing" {
  legs = [leg("10:00", "10:10"), leg("10:12", "10:20"), leg("10:24", "10:30")]
  bounds = [Bounds { earliest: legs[0].scheduled }, after(legs[1], 0), after(legs[2], 1)]
  expect forecast(legs, bounds, [none, none, none]) == legs.map(each_leg => each_leg.scheduled)
  expect forecast(legs, bounds, [at("10:05"), none, none])
    == [times("10:05", "10:14"), times("10:15", "10:22"), times("10:24", "10:30")]
}

test "neither an early train nor an early hold moves a departure forward" {
  early = Bounds { earliest: times("09:50", "09:55") }
  expect forecast([leg("10:00", "10:10")], [early], [at("09:58")]) == [times("10:00", "10:10")]
}

test "an arrival that has happened stands, even if it beat the shortest run" {
  arrived = Bounds { earliest: times("10:08", "10:12"), has_arrived: true }
  expect forecast([leg("10:00", "10:10")], [arrived], [none]) == [times("10:08", "10:12")]
}

test "a leg can wait for one that's scheduled after it" {
  legs = [leg("10:00", "10:10"), leg("10:12", "10:20")]
  bounds = [after(legs[0], 1), Bounds { earliest: times("10:15", "10:15") }]
  expect forecast(legs, bounds, [none, none]) == [times("10:23", "10:32"), times("10:15", "10:22")]
}
