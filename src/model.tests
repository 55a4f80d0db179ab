// Compares the advice with a slow model, which plays out a small railway a tick at a time. The
// model shares no code with the program. A tick is a minute, or 20 s on days that need seconds.
import random
import ./advice { Outcome }
import ./days {
  Day, Hop, random_day, random_day_with_branches, random_day_with_early_trains,
  random_day_with_old_reports,
}

// ## The model

// When each hop leaves and arrives, if every train's position is trusted. One that gets advice
// can't leave before the advice is given. A cancelled hop keeps its schedule, and is in nobody's
// way.
fn Day.play(self, holds: Map<Int, Int>) -> List<(Int, Int)> {
  hops = @railway.hops
  var runs: List<(Int, Int)?> = List.filled(hops.size, none)
  for id, hop in hops {
    (left, arrived) = (hop.departs + @late[hop.train], hop.arrives + @late[hop.train])
    shown = max(left, hop.departs)  // No forecast has a train leaving early, even one that did.
    if @is_cancelled(hop) {
      runs[id] = (hop.departs, hop.arrives)
    } else if arrived <= @last_seen[hop.train] {
      runs[id] = (shown, arrived)
    } else if left <= @last_seen[hop.train] {
      runs[id] = (shown, @unreported_arrival(id, shown))
    }
  }

  var tick = 0
  while runs.any(run => run is none) {
    for id, hop in hops {
      if runs[id] is none
          and tick >= hop.departs
          and tick >= @last_seen[hop.train]
          and (tick >= @now or not @railway.changes.any(change => change.to == id))
          and tick >= (holds.get(id) else 0)
          and @may_go(id, tick, runs) {
        runs[id] = (tick, @unreported_arrival(id, tick))
      }
    }

    tick += 1
  }

  runs.filter_map(run => run)
}

// It comes after the train was last seen. Where passengers change from it, or it leaves a single
// track, it isn't before now.
fn Day.unreported_arrival(self, id: Size, left: Int) -> Int {
  hop = @railway.hops[id]
  is_feeder = @railway.changes.any(change => change.from == id)
  earliest = if is_feeder or @railway.leaves_track(hop) { @now } else { @last_seen[hop.train] }
  max(max(earliest, hop.arrives), left + hop.arrives - hop.departs - hop.spare)
}

// When a transfer or a clearance is over. Until the train is reported in, that's a minute off at
// least.
fn Day.end_of_gap(self, hop: Hop, arrives: Int, gap: Int) -> Int {
  is_reported = hop.arrives + @late[hop.train] <= @last_seen[hop.train]
  if is_reported { arrives + gap } else { max(arrives + gap, @now + @ticks_in_a_minute()) }
}

fn Day.ticks_in_a_minute(self) -> Int { 60 / @railway.tick.seconds() }

// A train that has entered a single track has it until its last hop there is over, halts and all.
fn Day.may_go(self, id: Size, tick: Int, runs: [(Int, Int)?]) -> Bool {
  hops = @railway.hops
  hop = hops[id]
  if hops.find_where(other => other.train == hop.train and other.index == hop.index - 1)
      is some(previous) {
    (_, arrives) = runs[previous] else return false
    if tick < arrives + hop.stop { return false }
    if @railway.is_halt(hop.from) { return true }
  }

  track = @railway.track_of(hop) else return true
  var has_entered = Set<Int>()
  for other_id, other in hops {
    if other.train == hop.train or @railway.track_of(other) != track or @is_cancelled(other) {
      continue
    }

    if runs[other_id] is some((_, arrives)) {
      has_entered.add(other.train)
      if tick < @end_of_gap(other, arrives, track.clearance) { return false }
    } else if has_entered.has(other.train) or other.departs < hop.departs {
      return false
    }
  }

  true
}

// Takes each departure in turn, and holds it for the last passengers that the limits allow, unless
// that would delay a feeder of this departure or an earlier one. The hold runs on to the next whole
// minute, if that's allowed too.
fn Day.holds(self) -> Map<Int, Int> {
  var holds = Map<Int, Int>(), feeders = List<Size>()
  for id, hop in @railway.hops {
    changes = @railway.changes.filter(
      change => change.to == id and not @is_cancelled(@railway.hops[change.from])
    )
    if changes.is_empty() or @has_left(hop) or @is_cancelled(hop) { continue }

    before = @play(holds)
    feeders.append(changes.map(change => change.from))
    ends = changes.map(
      change => @end_of_gap(@railway.hops[change.from], before[change.from].1, change.transfer)
    )
    for until in ends
        .filter(ready => ready > before[id].0)
        .flat_map(ready => @ends_of_hold(ready))
        .sorted() {
      var trial = holds
      trial[id] = until
      after = @play(trial)
      var is_allowed = feeders.all(feeder => after[feeder].1 == before[feeder].1)
      for other_id, (leaves, _) in after {
        other = @railway.hops[other_id]
        if leaves > before[other_id].0 and leaves - other.departs > @railway.limits[other.train] {
          is_allowed = false
        }
      }

      if is_allowed { holds = trial }
    }
  }

  holds
}

fn Day.ends_of_hold(self, ready: Int) -> List<Int> {
  var minute = ready
  while minute % @ticks_in_a_minute() != 0 { minute += 1 }
  if minute == ready { [ready] } else { [ready, minute] }
}

// ## The comparison

type Kind =
  | up_to_date
  | old_reports
  | early_trains
  | branches
  | cancellations
  | cancellations_on_branches

test "while every position is trusted, the holds and the forecast are the model's" {
  set_time_limit(120s)
  (kind, tick) = (each(Kind.all), each(1m, 20s))
  var hold_count = 0, halt_count = 0, outcomes = Map<Outcome, Int>()
  var rounded_count = 0, unrounded_count = 0
  for seed in 0..10_000 {
    var rng = random.new(u64(seed))
    var day = match kind {
      :up_to_date | :cancellations => random_day(edit rng)
      :old_reports => random_day_with_old_reports(edit rng)
      :early_trains => random_day_with_early_trains(edit rng)
      :branches | :cancellations_on_branches => random_day_with_branches(edit rng)
    }

    day.railway.tick = tick
    if kind is :cancellations | :cancellations_on_branches { day.cancel_some(edit rng) }

    plan = day.plan(day.reports(), stale_after: if kind is :old_reports { 24h } else { tick * 3 })
    holds = day.holds()
    expect plan.advice.filter(one => one.verdict is :hold).map(one => (Int(one.leg), one.departure))
      == holds.map((id, until) => (id, day.moment(until)))
    played = day.play(holds)
    expect plan.times.size == played.size
    for id, (leaves, arrives) in played {
      if day.is_cancelled(day.railway.hops[id]) { continue }
      expect (plan.times[id].departure, plan.times[id].arrival)
        == (day.moment(leaves), day.moment(arrives))
    }

    for id, hop in day.railway.hops {
      is_open = not day.has_left(hop) and not day.is_cancelled(hop)
      expect plan.advice.any(one => one.leg == id)
        == (is_open and day.railway.changes.any(change => change.to == id))
    }

    expect plan.advice.all(one => one.verdict is not :confirm)
    for one in plan.advice.filter(one => one.verdict is :release) {
      expect one.departure == plan.times[one.leg].departure
    }

    hold_count += holds.size
    halt_count += holds.count((id, _) => day.railway.is_halt(day.railway.hops[id].from))
    for one in plan.advice {
      for transfer in one.transfers { outcomes.increment(transfer.outcome) }
      rounded_count += one.transfers.count(transfer => transfer.until > transfer.ready)
      unrounded_count += one.transfers.count(transfer => not transfer.delays_if_rounded.is_empty())
    }
  }

  // The days are varied enough to mean something.
  expect hold_count > 300 and halt_count > 100
  expect outcomes[:over_limit] > 100 and outcomes[:delays_a_feeder] > 10
  expect tick == 1m or (rounded_count > 300 and unrounded_count > 10)
}
