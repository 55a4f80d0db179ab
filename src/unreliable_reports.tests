// On random days, the reports are made stale, lost, false or muddled. Any hold or release that's
// still given has to be right about what really happened.
import random
import ./advice { Advice, Plan }
import ./days {
  Advised, Day, Doubt, Hop, muddled, random_day, random_day_with_branches,
  random_day_with_old_reports, with_some_contradicted,
}
import ./reports { Report }

// Expects each hold and release to be just as in the informed plan, and returns them.
fn expect_as_informed(seed: Int, plan: Plan, informed: Plan) -> List<Advice> {
  given = plan.advice.filter(one => one.verdict is not :confirm)
  for one in given {
    right = informed.advice.first_where(other => other.leg == one.leg) else panic("it had left")
    expect (seed, one) == (seed, right)
  }

  given
}

test "advice that's given despite a stale train is what its true position would have led to" {
  set_time_limit(120s)
  (others_are_older, tick) = (each(false, true), each(1m, 20s))
  var given_count = 0
  for seed in 0..10_000 {
    var rng = random.new(u64(seed))
    var day = random_day(edit rng)
    day.railway.tick = tick
    if others_are_older {
      for edit seen in day.last_seen { seen -= rng.below(4) }
    }

    informed = day.plan(day.reports())
    day.last_seen[rng.below(day.last_seen.size)] -= 4 + rng.below(15)
    given_count += expect_as_informed(seed, day.plan(day.reports()), informed).size
  }

  expect given_count > 1000
}

test "with several trains stale, missing or in conflict, any advice is what the truth would lead to" {
  set_time_limit(120s)
  (has_branches, has_cancellations) = each((false, false), (true, false), (true, true))
  tick = each(1m, 20s)
  var given_despite = Map<Doubt, Int>(), hold_count = 0
  for seed in 0..10_000 {
    var rng = random.new(u64(seed))
    var day = if has_branches { random_day_with_branches(edit rng) } else { random_day(edit rng) }
    day.railway.tick = tick
    for edit seen in day.last_seen { seen -= rng.below(4) }
    if has_cancellations { day.cancel_some(edit rng) }

    informed = day.plan(day.reports())
    (reports, doubts) = day.reports_with_doubts(edit rng)
    Advised { table, situation, plan } = day.advise(muddled(reports, edit rng))
    expect (seed, situation.trains_to_confirm(table).map(train => Int(train)))
      == (seed, doubts.keys())
    for one in expect_as_informed(seed, plan, informed) {
      for _, doubt in doubts { given_despite.increment(doubt) }
      if one.verdict is :hold and doubts.size > 1 { hold_count += 1 }
    }
  }

  expect Doubt.all.all(doubt => given_despite[doubt] > 1000) and hold_count > 100
}

test "a train that's cancelled by mistake, after it has left, changes no hold or release that's given" {
  set_time_limit(120s)
  var given_count = 0
  for seed in 0..5000 {
    var rng = random.new(u64(seed))
    var day = if seed % 2 == 0 { random_day_with_branches(edit rng) } else { random_day(edit rng) }
    reports = day.reports()
    informed = day.plan(reports)
    gone = day.railway.hops.filter(hop => day.has_left(hop) and day.railway.may_cancel_from(hop))
    hop = rng.choice(gone) else continue
    day.cancelled_from = [hop]

    Advised { table, situation, plan } = day.advise(reports)
    expect situation.trains_to_confirm(table).map(train => Int(train)) == [hop.train]
    expect situation.cancellations(table) == []
    expect plan.advice.map(one => one.leg) == informed.advice.map(one => one.leg)
    given_count += expect_as_informed(seed, plan, informed).size
  }

  expect given_count > 1000
}

test "repeated, corrected and shuffled reports lead to the same plan" {
  set_time_limit(120s)
  for seed in 0..3000 {
    var rng = random.new(u64(seed))
    day = random_day(edit rng)
    (reports, _) = day.reports_with_doubts(edit rng)
    (plain, other) = (day.advise(reports), day.advise(muddled(reports, edit rng)))
    expect (seed, other.situation.positions, other.plan.advice, other.plan.times)
      == (seed, plain.situation.positions, plain.plan.advice, plain.plan.times)
  }
}

test "a report that a newer one from further back contradicts changes no hold or release" {
  set_time_limit(120s)
  has_doubts = each(false, true)
  var given_count = 0
  for seed in 0..5000 {
    var rng = random.new(u64(seed))
    day = random_day(edit rng)
    reports = if has_doubts { day.reports_with_doubts(edit rng).0 } else { day.reports() }
    (kept, contradicted) = with_some_contradicted(reports, edit rng)
    if contradicted.is_empty() { continue }

    (informed, plan) = (day.plan(kept), day.plan(kept + contradicted))
    if not has_doubts { expect (seed, plan.advice) == (seed, informed.advice) }
    expect plan.advice.map(one => one.leg) == informed.advice.map(one => one.leg)
    given_count += expect_as_informed(seed, plan, informed).size
  }

  expect given_count > 1000
}

test "no time in the advice is later for the reported arrivals of a train that it doesn't list" {
  set_time_limit(120s)
  var changed_count = 0
  for seed in 0..3000 {
    var rng = random.new(u64(seed))
    day = if seed % 2 == 0 { random_day_with_branches(edit rng) } else { random_day(edit rng) }
    reports = day.reports()
    plan = day.plan(reports)

    // No clearance is longer than a tick, so only these arrivals can still hold a train up.
    for hop in day.railway.hops.filter(hop => hop.arrives + day.late[hop.train] == day.now) {
      sooner = day.plan(
        reports.map(report => if report.train == "T{hop.train}" and report.event is :arrived {
          Report { ..report, actual: report.actual - 1h }
        } else {
          report
        })
      )

      for index, one in plan.advice {
        if one.has_times_of(sooner.advice[index]) { continue }
        expect (seed, one.relies_on.listed.any(train => train == hop.train)) == (seed, true)
        changed_count += 1
      }
    }
  }

  expect changed_count > 500
}

fn Advice.has_times_of(self, other: Advice) -> Bool {
  @departure == other.departure
    and @transfers.all(
      own => other.transfers.any(
        one => (one.connection, one.arrival, one.ready) == (own.connection, own.arrival, own.ready)
          and own.delays.all(delay => one.delays.has(delay))
      )
    )
}

test "whichever reports are old or lost, advice takes a feeder to be in only if it was" {
  set_time_limit(120s)
  var past_count = 0
  for seed in 0..10_000 {
    var rng = random.new(u64(seed))
    day = random_day_with_old_reports(edit rng)
    plan = day.plan(day.reports_with_losses(edit rng), stale_after: 1m * (1 + rng.below(30)))
    for one in plan.advice.filter(one => one.verdict is not :confirm) {
      for transfer in one.transfers {
        if transfer.arrival >= day.moment(day.now) and transfer.ready > day.moment(day.now) {
          continue
        }

        hop = day.railway.hops[transfer.connection.feeder]
        came_in = hop.arrives + day.late[hop.train]
        expect came_in <= day.last_seen[hop.train] and day.moment(came_in) <= transfer.arrival
        past_count += 1
      }
    }
  }

  expect past_count > 1000
}

// Whether a train that has entered this hop's single track, or is due onto it first, may be on it.
fn Day.may_be_taken(self, hop: Hop, reports: [Report]) -> Bool {
  track = @railway.track_of(hop) else return false
  if hop.index > 0 and @railway.is_halt(hop.from) { return false }
  @railway.hops.any(other => {
    if other.train == hop.train or @railway.track_of(other) != track { return false }
    own = reports.filter(report => report.train == "T{other.train}")
    has_entered = own.any(report => match report.event {
      :departed => report.scheduled >= @moment(other.departs)
      :standing | :arrived => report.scheduled > @moment(other.departs)
    })

    is_in = own.any(report => report.scheduled >= @moment(other.arrives))
    is_due_first = other.departs < hop.departs and not @is_cancelled(other)
    not own.is_empty() and (has_entered or is_due_first) and not is_in
  })
}

test "whichever reports are old or lost, no train is sent off at once onto a track that may be taken" {
  set_time_limit(120s)
  has_cancellations = each(false, true)
  var waiting_count = 0
  for seed in 0..10_000 {
    var rng = random.new(u64(seed))
    var day = random_day_with_old_reports(edit rng)
    reports = day.reports_with_losses(edit rng)

    // The reports take no notice of the cancellations, so many of those trains have gone anyway.
    if has_cancellations { day.cancel_some(edit rng) }
    plan = day.plan(reports, stale_after: 1m * (1 + rng.below(30)))
    for one in plan.advice.filter(one => one.verdict is :release) {
      if day.may_be_taken(day.railway.hops[one.leg], reports) {
        expect one.departure > day.moment(day.now)
        waiting_count += 1
      }
    }
  }

  expect waiting_count > 1000
}
