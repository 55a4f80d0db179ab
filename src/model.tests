// Compares the advice with a slow model, which plays out a small railway a tick at a time. The
// model shares no code with the program. A tick is a minute, or 20 s on days that need seconds.
import random
import ./advice { Advice, Outcome }
import ./days {
  Advised, Day, Doubt, Hop, muddled, random_day, random_day_with_branches,
  random_day_with_early_trains, random_day_with_old_reports, with_some_contradicted,
}
import ./reports { Report }

// ## The model

// When each hop leaves and arrives, if every train's position is trusted. One that gets advice
// can't leave before the advice is given. A cancelled hop keeps its schedule, and is in nobody's
// way.
fn Day.play(self, holds: Map<Int, Int>) -> List<(Int, Int)> {
  hops = @railway.hops
  var runs: List<(Int, Int)?> = List.filled(hops.size, none)
  for id, hop in hops {
    (left, arrived) = (hop.departs + @late[hop.train], hop.arrives + @late[hop.train])
    shown = max(left, hop.departs)  // No forecast has a train leaving early, even one that did.
    if @is_cancelled(hop) {
      runs[id] = (hop.departs, hop.arrives)
    } else if arrived <= @last_seen[hop.train] {
      runs[id] = (shown, arrived)
    } else if left <= @last_seen[hop.train] {
      runs[id] = (shown, @unreported_arrival(id, shown))
    }
  }

  var tick = 0
  while runs.any(run => run is none) {
    for id, hop in hops {
      if runs[id] is none
          and tick >= hop.departs
          and tick >= @last_seen[hop.train]
          and (tick >= @now or not @railway.changes.any(change => change.to == id))
          and tick >= (holds.get(id) else 0)
          and @may_go(id, tick, runs) {
        runs[id] = (tick, @unreported_arrival(id, tick))
      }
    }

    tick += 1
  }

  runs.filter_map(run => run)
}

// It comes after the train was last seen. Where passengers change from it, or it leaves a single
// track, it isn't before now.
fn Day.unreported_arrival(self, id: Size, left: Int) -> Int {
  hop = @railway.hops[id]
  is_feeder = @railway.changes.any(change => change.from == id)
  earliest = if is_feeder or @railway.leaves_track(hop) { @now } else { @last_seen[hop.train] }
  max(max(earliest, hop.arrives), left + hop.arrives - hop.departs - hop.spare)
}

// When a transfer or a clearance is over. Until the train is reported in, that's a minute off at
// least.
fn Day.end_of_gap(self, hop: Hop, arrives: Int, gap: Int) -> Int {
  is_reported = hop.arrives + @late[hop.train] <= @last_seen[hop.train]
  if is_reported { arrives + gap } else { max(arrives + gap, @now + @ticks_in_a_minute()) }
}

fn Day.ticks_in_a_minute(self) -> Int { 60 / @railway.tick.seconds() }

// A train that has entered a single track has it until its last hop there is over, halts and all.
fn Day.may_go(self, id: Size, tick: Int, runs: [(Int, Int)?]) -> Bool {
  hops = @railway.hops
  hop = hops[id]
  if hops.find_where(other => other.train == hop.train and other.index == hop.index - 1)
      is some(previous) {
    (_, arrives) = runs[previous] else return false
    if tick < arrives + hop.stop { return false }
    if @railway.is_halt(hop.from) { return true }
  }

  track = @railway.track_of(hop) else return true
  var has_entered = Set<Int>()
  for other_id, other in hops {
    if other.train == hop.train or @railway.track_of(other) != track or @is_cancelled(other) {
      continue
    }

    if runs[other_id] is some((_, arrives)) {
      has_entered.add(other.train)
      if tick < @end_of_gap(other, arrives, track.clearance) { return false }
    } else if has_entered.has(other.train) or other.departs < hop.departs {
      return false
    }
  }

  true
}

// Takes each departure in turn, and holds it for the last passengers that the limits allow, unless
// that would delay a feeder of this departure or an earlier one. The hold runs on to the next whole
// minute, if that's allowed too.
fn Day.holds(self) -> Map<Int, Int> {
  var holds = Map<Int, Int>(), feeders = List<Size>()
  for id, hop in @railway.hops {
    changes = @railway.changes.filter(
      change => change.to == id and not @is_cancelled(@railway.hops[change.from])
    )
    if changes.is_empty() or @has_left(hop) or @is_cancelled(hop) { continue }

    before = @play(holds)
    feeders.append(changes.map(change => change.from))
    ends = changes.map(
      change => @end_of_gap(@railway.hops[change.from], before[change.from].1, change.transfer)
    )
    for until in ends
        .filter(ready => ready > before[id].0)
        .flat_map(ready => @ends_of_hold(ready))
        .sorted() {
      var trial = holds
      trial[id] = until
      after = @play(trial)
      var is_allowed = feeders.all(feeder => after[feeder].1 == before[feeder].1)
      for other_id, (leaves, _) in after {
        other = @railway.hops[other_id]
        if leaves > before[other_id].0 and leaves - other.departs > @railway.limits[other.train] {
          is_allowed = false
        }
      }

      if is_allowed { holds = trial }
    }
  }

  holds
}

fn Day.ends_of_hold(self, ready: Int) -> List<Int> {
  var minute = ready
  while minute % @ticks_in_a_minute() != 0 { minute += 1 }
  if minute == ready { [ready] } else { [ready, minute] }
}

// ## Tests

type Kind =
  | up_to_date
  | old_reports
  | early_trains
  | branches
  | cancellations
  | cancellations_on_branches

test "while every position is trusted, the holds and the forecast are the model's" {
  set_time_limit(120s)
  (kind, tick) = (each(Kind.all), each(1m, 20s))
  var hold_count = 0, halt_count = 0, outcomes = Map<Outcome, Int>()
  var rounded_count = 0, unrounded_count = 0
  for seed in 0..10_000 {
    var rng = random.new(u64(seed))
    var day = match kind {
      :up_to_date | :cancellations => random_day(edit rng)
      :old_reports => random_day_with_old_reports(edit rng)
      :early_trains => random_day_with_early_trains(edit rng)
      :branches | :cancellations_on_branches => random_day_with_branches(edit rng)
    }

    day.railway.tick = tick
    if kind is :cancellations | :cancellations_on_branches { day.cancel_some(edit rng) }

    plan = day.plan(day.reports(), stale_after: if kind is :old_reports { 24h } else { tick * 3 })
    holds = day.holds()
    expect plan.advice.filter(one => one.verdict is :hold).map(one => (Int(one.leg), one.departure))
      == holds.map((id, until) => (id, day.moment(until)))
    played = day.play(holds)
    expect plan.times.size == played.size
    for id, (leaves, arrives) in played {
      if day.is_cancelled(day.railway.hops[id]) { continue }
      expect (plan.times[id].departure, plan.times[id].arrival)
        == (day.moment(leaves), day.moment(arrives))
    }

    for id, hop in day.railway.hops {
      is_open = not day.has_left(hop) and not day.is_cancelled(hop)
      expect plan.advice.any(one => one.leg == id)
        == (is_open and day.railway.changes.any(change => change.to == id))
    }

    expect plan.advice.all(one => one.verdict is not :confirm)
    for one in plan.advice.filter(one => one.verdict is :release) {
      expect one.departure == plan.times[one.leg].departure
    }

    hold_count += holds.size
    halt_count += holds.count((id, _) => day.railway.is_halt(day.railway.hops[id].from))
    for one in plan.advice {
      for transfer in one.transfers { outcomes.increment(transfer.outcome) }
      rounded_count += one.transfers.count(transfer => transfer.until > transfer.ready)
      unrounded_count += one.transfers.count(transfer => not transfer.delays_if_rounded.is_empty())
    }
  }

  // The days are varied enough to mean something.
  expect hold_count > 300 and halt_count > 100
  expect outcomes[:over_limit] > 100 and outcomes[:delays_a_feeder] > 10
  expect tick == 1m or (rounded_count > 300 and unrounded_count > 10)
}

test "advice that's given despite a stale train is what its true position would have led to" {
  set_time_limit(120s)
  (others_are_older, tick) = (each(false, true), each(1m, 20s))
  var given_count = 0
  for seed in 0..10_000 {
    var rng = random.new(u64(seed))
    var day = random_day(edit rng)
    day.railway.tick = tick
    if others_are_older {
      for edit seen in day.last_seen { seen -= rng.below(4) }
    }

    informed = day.plan(day.reports())
    day.last_seen[rng.below(day.last_seen.size)] -= 4 + rng.below(15)
    for one in day.plan(day.reports()).advice {
      if one.verdict is :confirm { continue }
      right = informed.advice.first_where(other => other.leg == one.leg) else panic("it had left")
      expect (seed, one.verdict, one.departure, one.transfers)
        == (seed, right.verdict, right.departure, right.transfers)
      given_count += 1
    }
  }

  expect given_count > 1000
}

test "with several trains stale, missing or in conflict, any advice is what the truth would lead to" {
  set_time_limit(120s)
  (has_branches, has_cancellations) = each((false, false), (true, false), (true, true))
  tick = each(1m, 20s)
  var given_despite = Map<Doubt, Int>(), hold_count = 0
  for seed in 0..10_000 {
    var rng = random.new(u64(seed))
    var day = if has_branches { random_day_with_branches(edit rng) } else { random_day(edit rng) }
    day.railway.tick = tick
    for edit seen in day.last_seen { seen -= rng.below(4) }
    if has_cancellations { day.cancel_some(edit rng) }

    informed = day.plan(day.reports())
    (reports, doubts) = day.reports_with_doubts(edit rng)
    Advised { table, situation, plan } = day.advise(muddled(reports, edit rng))
    expect (seed, situation.trains_to_confirm(table).map(train => Int(train)))
      == (seed, doubts.keys())
    for one in plan.advice.filter(one => one.verdict is not :confirm) {
      right = informed.advice.first_where(other => other.leg == one.leg) else panic("it had left")
      expect (seed, one.verdict, one.departure, one.transfers)
        == (seed, right.verdict, right.departure, right.transfers)
      for _, doubt in doubts { given_despite.increment(doubt) }
      if one.verdict is :hold and doubts.size > 1 { hold_count += 1 }
    }
  }

  expect Doubt.all.all(doubt => given_despite[doubt] > 1000) and hold_count > 100
}

test "a train that's cancelled by mistake, after it has left, changes no hold or release that's given" {
  set_time_limit(120s)
  var given_count = 0
  for seed in 0..5000 {
    var rng = random.new(u64(seed))
    var day = if seed % 2 == 0 { random_day_with_branches(edit rng) } else { random_day(edit rng) }
    reports = day.reports()
    informed = day.plan(reports)
    gone = day.railway.hops.filter(hop => day.has_left(hop) and day.railway.may_cancel_from(hop))
    hop = rng.choice(gone) else continue
    day.cancelled_from = [hop]

    Advised { table, situation, plan } = day.advise(reports)
    expect situation.trains_to_confirm(table).map(train => Int(train)) == [hop.train]
    expect situation.cancellations(table) == []
    expect plan.advice.size == informed.advice.size
    for index, one in plan.advice {
      if one.verdict is :confirm { continue }
      expect (seed, one) == (seed, informed.advice[index])
      given_count += 1
    }
  }

  expect given_count > 1000
}

test "repeated, corrected and shuffled reports lead to the same plan" {
  set_time_limit(120s)
  for seed in 0..3000 {
    var rng = random.new(u64(seed))
    day = random_day(edit rng)
    (reports, _) = day.reports_with_doubts(edit rng)
    (plain, other) = (day.advise(reports), day.advise(muddled(reports, edit rng)))
    expect (seed, other.situation.positions, other.plan.advice, other.plan.times)
      == (seed, plain.situation.positions, plain.plan.advice, plain.plan.times)
  }
}

test "a report that a newer one from further back contradicts changes no hold or release" {
  set_time_limit(120s)
  has_doubts = each(false, true)
  var given_count = 0
  for seed in 0..5000 {
    var rng = random.new(u64(seed))
    day = random_day(edit rng)
    reports = if has_doubts { day.reports_with_doubts(edit rng).0 } else { day.reports() }
    (kept, contradicted) = with_some_contradicted(reports, edit rng)
    if contradicted.is_empty() { continue }

    (informed, plan) = (day.plan(kept), day.plan(kept + contradicted))
    if not has_doubts { expect (seed, plan.advice) == (seed, informed.advice) }
    for index, one in plan.advice {
      if one.verdict is :confirm { continue }
      expect (seed, one) == (seed, informed.advice[index])
      given_count += 1
    }
  }

  expect given_count > 1000
}

test "no time in the advice is later for the reported arrivals of a train that it doesn't list" {
  set_time_limit(120s)
  var changed_count = 0
  for seed in 0..3000 {
    var rng = random.new(u64(seed))
    day = if seed % 2 == 0 { random_day_with_branches(edit rng) } else { random_day(edit rng) }
    reports = day.reports()
    plan = day.plan(reports)

    // No clearance is longer than a tick, so only these arrivals can still hold a train up.
    for hop in day.railway.hops.filter(hop => hop.arrives + day.late[hop.train] == day.now) {
      sooner = day.plan(
        reports.map(report => if report.train == "T{hop.train}" and report.event is :arrived {
          Report { ..report, actual: report.actual - 1h }
        } else {
          report
        })
      )

      for index, one in plan.advice {
        if one.has_times_of(sooner.advice[index]) { continue }
        expect (seed, one.relies_on.listed.any(train => train == hop.train)) == (seed, true)
        changed_count += 1
      }
    }
  }

  expect changed_count > 500
}

fn Advice.has_times_of(self, other: Advice) -> Bool {
  @departure == other.departure
    and @transfers.all(
      own => other.transfers.any(
        one => (one.connection, one.arrival, one.ready) == (own.connection, own.arrival, own.ready)
          and own.delays.all(delay => one.delays.has(delay))
      )
    )
}

test "whichever reports are old or lost, advice takes a feeder to be in only if it was" {
  set_time_limit(120s)
  var past_count = 0
  for seed in 0..10_000 {
    var rng = random.new(u64(seed))
    day = random_day_with_old_reports(edit rng)
    plan = day.plan(day.reports_with_losses(edit rng), stale_after: 1m * (1 + rng.below(30)))
    for one in plan.advice.filter(one => one.verdict is not :confirm) {
      for transfer in one.transfers {
        if transfer.arrival >= day.moment(day.now) and transfer.ready > day.moment(day.now) {
          continue
        }

        hop = day.railway.hops[transfer.connection.feeder]
        came_in = hop.arrives + day.late[hop.train]
        expect came_in <= day.last_seen[hop.train] and day.moment(came_in) <= transfer.arrival
        past_count += 1
      }
    }
  }

  expect past_count > 1000
}

// Whether a train that has entered this hop's single track, or is due onto it first, may be on it.
fn Day.may_be_taken(self, hop: Hop, reports: [Report]) -> Bool {
  track = @railway.track_of(hop) else return false
  if hop.index > 0 and @railway.is_halt(hop.from) { return false }
  @railway.hops.any(other => {
    if other.train == hop.train or @railway.track_of(other) != track { return false }
    own = reports.filter(report => report.train == "T{other.train}")
    has_entered = own.any(report => match report.event {
      :departed => report.scheduled >= @moment(other.departs)
      :standing | :arrived => report.scheduled > @moment(other.departs)
    })

    is_in = own.any(report => report.scheduled >= @moment(other.arrives))
    is_due_first = other.departs < hop.departs and not @is_cancelled(other)
    not own.is_empty() and (has_entered or is_due_first) and not is_in
  })
}

test "whichever reports are old or lost, no train is sent off at once onto a track that may be taken" {
  set_time_limit(120s)
  has_cancellations = each(false, true)
  var waiting_count = 0
  for seed in 0..10_000 {
    var rng = random.new(u64(seed))
    var day = random_day_with_old_reports(edit rng)
    reports = day.reports_with_losses(edit rng)

    // The reports take no notice of the cancellations, so many of those trains have gone anyway.
    if has_cancellations { day.cancel_some(edit rng) }
    plan = day.plan(reports, stale_after: 1m * (1 + rng.below(30)))
    for one in plan.advice.filter(one => one.verdict is :release) {
      if day.may_be_taken(day.railway.hops[one.leg], reports) {
        expect one.departure > day.moment(day.now)
        waiting_count += 1
      }
    }
  }

  expect waiting_count > 1000
}
