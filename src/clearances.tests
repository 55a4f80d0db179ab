import random
import ./days { Advised, random_day }

test "a time is traced to a clearance just when it would be sooner without those after reported arrivals" {
  set_time_limit(120s)
  var traced_count = 0
  for seed in 0..3000 {
    var rng = random.new(u64(seed))
    var day = random_day(edit rng)
    if seed % 2 == 0 { day.railway.tick = 20s }

    // Clearances are short, so the board is made just as a train comes off a single track.
    exit = rng.choice(day.railway.hops.filter(hop => day.railway.leaves_track(hop))) else continue
    day.now = exit.arrives + day.late[exit.train]
    day.last_seen = List.filled(day.late.size, day.now)
    Advised { table, situation, plan } = day.advise(day.reports())

    var bounds = copy situation.bounds
    for id, leg in table.legs {
      bounds[id].waits.retain(
        wait => situation.progress[wait.leg] is not :done(_)
          or table.legs[wait.leg].train == leg.train
      )
    }

    clearances = Clearances { table, situation, holds: plan.holds, times: plan.times }
    for id, without in forecast.forecast(table.legs, bounds, plan.holds) {
      expect (
        seed,
        clearances.behind_departure(id).is_empty(),
        clearances.behind_arrival(id).is_empty(),
      )
        == (
          seed,
          plan.times[id].departure == without.departure,
          plan.times[id].arrival == without.arrival,
        )
      if plan.times[id] != without { traced_count += 1 }
    }
  }

  expect traced_count > 500
}
