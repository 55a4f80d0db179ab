// Compares the advice with a slow model, which plays out a small railway a minute at a time. The
// model shares no code with the program.
import random
import ./advice { Plan }
import ./reports { Event, Logbook, Report }
import ./samples { at }
import ./situation { Situation }
import ./timetable { ConnectionEntry, Document, SectionEntry, StopEntry, Timetable, TrainEntry }

// ## A random railway
// Stations 0 to 4 are in a line. All times are in minutes, and a single track takes one to clear.

// A train's run from one station to the next. `index` counts along that train's route.
data Hop {
  train: Int,
  index: Int,
  from: Int,
  to: Int,
  departs: Int,
  arrives: Int,
  spare: Int,
  stop: Int,
}

data Change { from: Size, to: Size, transfer: Int }  // between hops

data Railway { hops: List<Hop>, limits: List<Int>, single: List<Bool>, changes: List<Change> }

fn Hop.track(self) -> Int { min(@from, @to) }

fn random_railway(edit rng: random.Rng) -> Railway {
  var railway = Railway { hops: [], limits: [], single: [], changes: [] }
  for _ in 0..4 { railway.single.push(rng.below(3) > 0) }
  for train in 0..9 {
    railway.limits.push(if rng.below(2) == 0 { rng.below(3) } else { 5 + rng.below(15) })
    step = if rng.below(2) == 0 { 1 } else { -1 }
    var from = rng.below(4) + if step < 0 { 1 } else { 0 }
    var ready = 20 + rng.below(30), stop = 0
    for index in 0..=rng.below(3) {
      if not 0 <= from + step <= 4 { break }
      run = 3 + rng.below(4)
      var hop = Hop {
        train,
        index,
        from,
        to: from + step,
        departs: ready,
        arrives: ready + run,
        spare: rng.below(3),
        stop,
      }

      while railway.single[hop.track()]
          and railway.hops.any(
            other => other.track() == hop.track()
              and other.departs <= hop.arrives
              and hop.departs <= other.arrives
          ) {
        hop.departs += 1
        hop.arrives += 1
      }

      railway.hops.push(hop)
      stop = rng.below(3)
      ready = hop.arrives + stop + rng.below(3)
      from = hop.to
    }
  }

  railway.hops.sort_by(hop => (hop.departs, hop.train))
  for to, leaving in railway.hops {
    for from, coming in railway.hops {
      transfer = rng.below(4)
      if coming.train != leaving.train
          and coming.to == leaving.from
          and 0 <= leaving.departs - coming.arrives - transfer <= 8 {
        railway.changes.push(Change { from, to, transfer })
      }
    }
  }

  railway
}

fn moment(minute: Int) -> Moment { at("10:00") + 1m * minute }

fn Railway.document(self) -> Document {
  var trains = List<TrainEntry>()
  for train, limit in @limits {
    var stops = List<StopEntry>(), arrived = 0
    for hop in @hops.filter(hop => hop.train == train) {
      if hop.index == 0 { stops.push(StopEntry { station: "S{hop.from}" }) }
      stops[hop.index].departure = moment(hop.departs)
      if hop.index > 0 {
        stops[hop.index].spare_standing_seconds = u32((hop.departs - arrived - hop.stop) * 60)
      }

      stops.push(StopEntry {
        station: "S{hop.to}",
        arrival: moment(hop.arrives),
        spare_running_seconds: u32(hop.spare * 60),
      })

      arrived = hop.arrives
    }

    trains.push(TrainEntry { name: "T{train}", waiting_limit_seconds: u32(limit * 60), stops })
  }

  connections = @changes.map(change => ConnectionEntry {
    station: "S{@hops[change.to].from}",
    from: "T{@hops[change.from].train}",
    to: "T{@hops[change.to].train}",
    transfer_seconds: u32(change.transfer * 60),
  })

  var single_track = List<SectionEntry>()
  for track, is_single in @single {
    if is_single and @hops.any(hop => hop.track() == track) {
      single_track.push(SectionEntry {
        stations: ["S{track}", "S{track + 1}"],
        clearance_seconds: 60,
      })
    }
  }

  Document { trains, connections, single_track }
}

// ## A day on it
// Each train has run a fixed number of minutes late so far, with no regard for the others. So
// trains often take a single track out of turn.

data Day {
  railway: Railway,
  now: Int,
  late: List<Int>,       // for each train
  last_seen: List<Int>,  // for each train, or `unseen`
}

// Reports begin at minute 0.
const unseen = -1

fn random_day(edit rng: random.Rng) -> Day {
  railway = random_railway(edit rng)
  var late = List<Int>()
  for _ in railway.limits {
    late.push(if rng.below(2) == 0 { 0 } else { rng.below(20) })
  }

  now = 25 + rng.below(30)
  Day { railway, now, late, last_seen: late.map(_ => now) }
}

// Most trains were last seen a while ago, and some never.
fn random_day_with_old_reports(edit rng: random.Rng) -> Day {
  var day = random_day(edit rng)
  for edit seen in day.last_seen {
    seen = if rng.below(8) == 0 { unseen } else { day.now - rng.below(10) }
  }

  day
}

fn Day.reports(self) -> List<Report> {
  var reports = List<Report>()
  for hop in @railway.hops {
    (late, seen) = (@late[hop.train], @last_seen[hop.train])
    var events: List<(Event, Int, Int, Int)> = [
      (:departed, hop.from, hop.departs, hop.departs + late),
      (:arrived, hop.to, hop.arrives, hop.arrives + late),
    ]
    if hop.index == 0 { events.push((:standing, hop.from, hop.departs, 0)) }
    for (event, station, scheduled, actual) in events {
      if actual > seen { continue }
      reports.push(Report {
        id: "r",
        train: "T{hop.train}",
        station: "S{station}",
        event,
        scheduled: moment(scheduled),
        actual: moment(actual),
        seen_at: moment(seen),
      })
    }
  }

  reports
}

// The program's plan.
fn Day.plan(self, reports: [Report], stale_after: Duration = 3m) -> Plan {
  table = Timetable(@railway.document())
  var book = Logbook()
  for report in reports { book.record(table, report, moment(@now)) }
  Plan(table, Situation(table, book, moment(@now), stale_after), 24h)
}

// ## The model

// When each hop leaves and arrives, if every train's position is trusted.
fn Day.play(self, holds: Map<Int, Int>) -> List<(Int, Int)> {
  hops = @railway.hops
  var runs: List<(Int, Int)?> = List.filled(hops.size, none)
  for id, hop in hops {
    (left, arrived) = (hop.departs + @late[hop.train], hop.arrives + @late[hop.train])
    if arrived <= @last_seen[hop.train] {
      runs[id] = (left, arrived)
    } else if left <= @last_seen[hop.train] {
      runs[id] = (left, @unreported_arrival(id, left))
    }
  }

  var minute = 0
  while runs.any(run => run is none) {
    for id, hop in hops {
      if runs[id] is none
          and minute >= hop.departs
          and minute >= @last_seen[hop.train]
          and minute >= (holds.get(id) else 0)
          and @may_go(id, minute, runs) {
        runs[id] = (minute, @unreported_arrival(id, minute))
      }
    }

    minute += 1
  }

  runs.filter_map(run => run)
}

// It comes after the train was last seen, and where passengers change from it, not before now.
fn Day.unreported_arrival(self, id: Size, left: Int) -> Int {
  hop = @railway.hops[id]
  is_feeder = @railway.changes.any(change => change.from == id)
  earliest = if is_feeder { @now } else { @last_seen[hop.train] }
  max(max(earliest, hop.arrives), left + hop.arrives - hop.departs - hop.spare)
}

fn Day.may_go(self, id: Size, minute: Int, runs: [(Int, Int)?]) -> Bool {
  hop = @railway.hops[id]
  for other_id, other in @railway.hops {
    is_previous = other.train == hop.train and other.index == hop.index - 1
    shares_track = other_id != id and other.track() == hop.track() and @railway.single[hop.track()]
    if runs[other_id] is some((_, arrives)) {
      if is_previous and minute < arrives + hop.stop { return false }
      if shares_track and minute < arrives + 1 { return false }
    } else if is_previous or (shares_track and other.departs < hop.departs) {
      return false
    }
  }

  true
}

// Takes each departure in turn, and holds it for the last passengers that the limits allow.
fn Day.holds(self) -> Map<Int, Int> {
  var holds = Map<Int, Int>()
  for id, hop in @railway.hops {
    changes = @railway.changes.filter(change => change.to == id)
    if changes.is_empty() or hop.departs + @late[hop.train] <= @last_seen[hop.train] { continue }

    before = @play(holds)
    for ready in changes.map(change => before[change.from].1 + change.transfer).sorted() {
      if ready <= max(before[id].0, @now) { continue }
      var trial = holds
      trial[id] = ready
      var is_allowed = true
      for other_id, (leaves, _) in @play(trial) {
        other = @railway.hops[other_id]
        if leaves > before[other_id].0 and leaves - other.departs > @railway.limits[other.train] {
          is_allowed = false
        }
      }

      if is_allowed { holds = trial }
    }
  }

  holds
}

// ## Tests

test "while every position is trusted, the holds and the forecast are the model's" {
  set_time_limit(120s)
  has_old_reports = each(false, true)
  var hold_count = 0, refusal_count = 0
  for seed in 0..10_000 {
    var rng = random.new(u64(seed))
    day = if has_old_reports { random_day_with_old_reports(edit rng) } else { random_day(edit rng) }
    plan = day.plan(day.reports(), stale_after: if has_old_reports { 1h } else { 3m })
    holds = day.holds()
    expect plan.advice.filter(one => one.verdict is :hold).map(one => (Int(one.leg), one.departure))
      == holds.map((id, until) => (id, moment(until)))
    expect plan.times.map(times => (times.departure, times.arrival))
      == day.play(holds).map(((leaves, arrives)) => (moment(leaves), moment(arrives)))
    expect plan.advice.all(one => one.verdict is not :confirm)

    hold_count += holds.size
    refusal_count += plan.advice.count(
      one => one.transfers.any(transfer => transfer.outcome is :over_limit)
    )
  }

  // The days are varied enough to mean something.
  expect hold_count > 300 and refusal_count > 100
}

test "advice that's given despite a stale train is what its true position would have led to" {
  set_time_limit(120s)
  others_are_older = each(false, true)
  var given_count = 0
  for seed in 0..10_000 {
    var rng = random.new(u64(seed))
    var day = random_day(edit rng)
    if others_are_older {
      for edit seen in day.last_seen { seen -= rng.below(4) }
    }

    informed = day.plan(day.reports())
    day.last_seen[rng.below(day.last_seen.size)] -= 4 + rng.below(15)
    for one in day.plan(day.reports()).advice {
      if one.verdict is :confirm { continue }
      right = informed.advice.first_where(other => other.leg == one.leg) else panic("it had left")
      expect (seed, one.verdict, one.departure, one.transfers)
        == (seed, right.verdict, right.departure, right.transfers)
      given_count += 1
    }
  }

  expect given_count > 1000
}

test "whichever reports are old or lost, advice counts from a past arrival only if the train was in" {
  set_time_limit(120s)
  var past_count = 0
  for seed in 0..10_000 {
    var rng = random.new(u64(seed))
    day = random_day_with_old_reports(edit rng)
    var reports = List<Report>()
    for report in day.reports() {
      if rng.below(4) > 0 { reports.push(report) }
    }

    plan = day.plan(reports, stale_after: 1m * (1 + rng.below(30)))
    for one in plan.advice.filter(one => one.verdict is not :confirm) {
      for transfer in one.transfers.filter(transfer => transfer.arrival < moment(day.now)) {
        hop = day.railway.hops[transfer.connection.feeder]
        came_in = hop.arrives + day.late[hop.train]
        expect came_in <= day.last_seen[hop.train] and moment(came_in) <= transfer.arrival
        past_count += 1
      }
    }
  }

  expect past_count > 1000
}
