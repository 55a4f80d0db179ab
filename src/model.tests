// Compares the advice with a slow model, which plays out a small railway a minute at a time. The
// model shares no code with the program.
import random
import ./advice { Outcome, Plan }
import ./reports { Event, Logbook, Report }
import ./samples { at }
import ./situation { Situation }
import ./timetable {
  ConnectionEntry, Document, Name, SectionEntry, StopEntry, Timetable, TrainEntry,
}

// ## A random railway
// Stations 0 to 5 are in a line. All times are in minutes, and a single track takes one to clear.
const last_station = 5

// A train's run from one station to the next. `index` counts along that train's route.
data Hop {
  train: Int,
  index: Int,
  from: Int,
  to: Int,
  departs: Int,
  arrives: Int,
  spare: Int,
  stop: Int,
}

data Change { from: Size, to: Size, transfer: Int }  // between hops

// A single track. The stations between its ends are halts.
data Track { first: Int, last: Int }

data Railway { hops: List<Hop>, limits: List<Int>, tracks: List<Track>, changes: List<Change> }

fn Railway.is_halt(self, station: Int) -> Bool {
  @tracks.any(track => track.first < station < track.last)
}

fn Railway.track_of(self, hop: Hop) -> Track? {
  @tracks.first_where(
    track => track.first <= min(hop.from, hop.to) and max(hop.from, hop.to) <= track.last
  )
}

fn random_tracks(edit rng: random.Rng) -> List<Track> {
  var tracks = List<Track>(), first = 0
  while first < last_station {
    last = min(first + if rng.below(2) == 0 { 1 } else { 2 + rng.below(2) }, last_station)
    if rng.below(3) > 0 { tracks.push(Track { first, last }) }
    first = last
  }

  tracks
}

// A train may start or finish at a halt, and some run through the halts on their way.
fn Railway.add_train(edit self, edit rng: random.Rng) {
  train = @limits.size
  @limits.push(rng.below(if rng.below(3) == 0 { 3 } else { 60 }))
  step = if rng.below(2) == 0 { 1 } else { -1 }
  is_express = rng.below(4) == 0
  var from = rng.below(last_station) + if step < 0 { 1 } else { 0 }
  var ready = 20 + rng.below(20), stop = 0, stretch = List<Hop>()
  last_index = rng.below(4)
  for index in 0..=last_index {
    var to = from + step
    if not 0 <= to <= last_station { break }
    while is_express and @is_halt(to) { to += step }
    arrives = ready + 3 + rng.below(4)
    stretch.push(Hop { train, index, from, to, departs: ready, arrives, spare: rng.below(3), stop })
    delay = if index == last_index or not @is_halt(to) {
      @fit_in(replace(edit stretch, []))
    } else {
      0
    }

    stop = rng.below(3)
    ready = arrives + delay + stop + rng.below(3)
    from = to
  }
}

// Adds a train's hops up to its next passing place, as soon as the line is free for all of them.
// Returns how much later that is.
fn Railway.fit_in(edit self, stretch: [Hop]) -> Int {
  (departs, arrives) = (stretch[0].departs, stretch[stretch.size - 1].arrives)
  track = @track_of(stretch[0])
  taken = @hops
    .filter(hop => track is not none and @track_of(hop) == track)
    .chunks_by(hop => hop.train)
    .map(own => (own[0].departs, own[own.size - 1].arrives))
  var delay = 0
  while taken.any(((from, until)) => from <= arrives + delay and departs + delay <= until) {
    delay += 1
  }

  for hop in stretch {
    @hops.push(Hop { ..hop, departs: hop.departs + delay, arrives: hop.arrives + delay })
  }

  delay
}

fn random_railway(edit rng: random.Rng) -> Railway {
  var railway = Railway { hops: [], limits: [], tracks: random_tracks(edit rng), changes: [] }
  for _ in 0..10 { railway.add_train(edit rng) }

  railway.hops.sort_by(hop => (hop.departs, hop.train))
  for to, leaving in railway.hops {
    // A train gets to a halt long after its feeder, so only a long transfer makes it wait there.
    longest_transfer = if railway.is_halt(leaving.from) { 25 } else { 3 }
    for from, coming in railway.hops {
      transfer = rng.below(longest_transfer + 1)
      if coming.train != leaving.train
          and coming.to == leaving.from
          and 0 <= leaving.departs - coming.arrives - transfer <= 8 {
        railway.changes.push(Change { from, to, transfer })
      }
    }
  }

  railway
}

fn moment(minute: Int) -> Moment { at("10:00") + 1m * minute }

fn Railway.document(self) -> Document {
  var trains = List<TrainEntry>()
  for train, limit in @limits {
    var stops = List<StopEntry>(), arrived = 0
    for hop in @hops.filter(hop => hop.train == train) {
      if hop.index == 0 { stops.push(StopEntry { station: "S{hop.from}" }) }
      stops[hop.index].departure = moment(hop.departs)
      if hop.index > 0 {
        stops[hop.index].spare_standing_seconds = u32((hop.departs - arrived - hop.stop) * 60)
      }

      stops.push(StopEntry {
        station: "S{hop.to}",
        arrival: moment(hop.arrives),
        spare_running_seconds: u32(hop.spare * 60),
      })

      arrived = hop.arrives
    }

    trains.push(TrainEntry { name: "T{train}", waiting_limit_seconds: u32(limit * 60), stops })
  }

  connections = @changes.map(change => ConnectionEntry {
    station: "S{@hops[change.to].from}",
    from: "T{@hops[change.from].train}",
    to: "T{@hops[change.to].train}",
    transfer_seconds: u32(change.transfer * 60),
  })

  // The timetable can't name a station that no train calls at.
  var single_track = List<SectionEntry>()
  for track in @tracks.filter(track => @hops.any(hop => @track_of(hop) == track)) {
    var stations = List<Name>()
    for station in track.first..=track.last {
      if @hops.any(hop => hop.from == station or hop.to == station) { stations.push("S{station}") }
    }

    single_track.push(SectionEntry { stations, clearance_seconds: 60 })
  }

  Document { trains, connections, single_track }
}

// ## A day on it
// Each train has run a fixed number of minutes late so far, with no regard for the others. So
// trains often take a single track out of turn.

data Day {
  railway: Railway,
  now: Int,
  late: List<Int>,       // for each train
  last_seen: List<Int>,  // for each train, or `unseen`
}

// Reports begin at minute 0.
const unseen = -1

fn random_day(edit rng: random.Rng) -> Day {
  railway = random_railway(edit rng)
  var late = List<Int>()
  for _ in railway.limits {
    late.push(if rng.below(2) == 0 { 0 } else { rng.below(30) })
  }

  // Few minutes catch a train on its way to a late connection at a halt, so those are sought out.
  var now = 25 + rng.below(30)
  at_halts = railway.changes.filter(change => railway.is_halt(railway.hops[change.to].from))
  if rng.below(2) == 0 and rng.choice(at_halts) is some(change) {
    hop = railway.hops[change.to]
    late[railway.hops[change.from].train] += rng.below(30)
    late[hop.train] = rng.below(5)
    now = hop.departs + late[hop.train] - 1 - rng.below(4)
  }

  Day { railway, now, late, last_seen: late.map(_ => now) }
}

// Most trains were last seen a while ago, and some never.
fn random_day_with_old_reports(edit rng: random.Rng) -> Day {
  var day = random_day(edit rng)
  for edit seen in day.last_seen {
    seen = if rng.below(8) == 0 { unseen } else { day.now - rng.below(10) }
  }

  day
}

fn Day.reports(self) -> List<Report> {
  var reports = List<Report>()
  for hop in @railway.hops {
    (late, seen) = (@late[hop.train], @last_seen[hop.train])
    var events: List<(Event, Int, Int, Int)> = [
      (:departed, hop.from, hop.departs, hop.departs + late),
      (:arrived, hop.to, hop.arrives, hop.arrives + late),
    ]
    if hop.index == 0 { events.push((:standing, hop.from, hop.departs, 0)) }
    for (event, station, scheduled, actual) in events {
      if actual > seen { continue }
      reports.push(Report {
        id: "r",
        train: "T{hop.train}",
        station: "S{station}",
        event,
        scheduled: moment(scheduled),
        actual: moment(actual),
        seen_at: moment(seen),
      })
    }
  }

  reports
}

// The program's plan.
fn Day.plan(self, reports: [Report], stale_after: Duration = 3m) -> Plan {
  table = Timetable(@railway.document())
  var book = Logbook()
  for report in reports { book.record(table, report, moment(@now)) }
  Plan(table, Situation(table, book, moment(@now), stale_after), 24h)
}

// ## The model

// When each hop leaves and arrives, if every train's position is trusted.
fn Day.play(self, holds: Map<Int, Int>) -> List<(Int, Int)> {
  hops = @railway.hops
  var runs: List<(Int, Int)?> = List.filled(hops.size, none)
  for id, hop in hops {
    (left, arrived) = (hop.departs + @late[hop.train], hop.arrives + @late[hop.train])
    if arrived <= @last_seen[hop.train] {
      runs[id] = (left, arrived)
    } else if left <= @last_seen[hop.train] {
      runs[id] = (left, @unreported_arrival(id, left))
    }
  }

  var minute = 0
  while runs.any(run => run is none) {
    for id, hop in hops {
      if runs[id] is none
          and minute >= hop.departs
          and minute >= @last_seen[hop.train]
          and minute >= (holds.get(id) else 0)
          and @may_go(id, minute, runs) {
        runs[id] = (minute, @unreported_arrival(id, minute))
      }
    }

    minute += 1
  }

  runs.filter_map(run => run)
}

// It comes after the train was last seen, and where passengers change from it, not before now.
fn Day.unreported_arrival(self, id: Size, left: Int) -> Int {
  hop = @railway.hops[id]
  is_feeder = @railway.changes.any(change => change.from == id)
  earliest = if is_feeder { @now } else { @last_seen[hop.train] }
  max(max(earliest, hop.arrives), left + hop.arrives - hop.departs - hop.spare)
}

// A train that has entered a single track has it until its last hop there is over, halts and all.
fn Day.may_go(self, id: Size, minute: Int, runs: [(Int, Int)?]) -> Bool {
  hops = @railway.hops
  hop = hops[id]
  if hops.find_where(other => other.train == hop.train and other.index == hop.index - 1)
      is some(previous) {
    (_, arrives) = runs[previous] else return false
    if minute < arrives + hop.stop { return false }
    if @railway.is_halt(hop.from) { return true }
  }

  track = @railway.track_of(hop) else return true
  var has_entered = Set<Int>()
  for other_id, other in hops {
    if other.train == hop.train or @railway.track_of(other) != track { continue }
    if runs[other_id] is some((_, arrives)) {
      has_entered.add(other.train)
      if minute < arrives + 1 { return false }
    } else if has_entered.has(other.train) or other.departs < hop.departs {
      return false
    }
  }

  true
}

// Takes each departure in turn, and holds it for the last passengers that the limits allow, unless
// that would delay a feeder of this departure or an earlier one.
fn Day.holds(self) -> Map<Int, Int> {
  var holds = Map<Int, Int>(), feeders = List<Size>()
  for id, hop in @railway.hops {
    changes = @railway.changes.filter(change => change.to == id)
    if changes.is_empty() or hop.departs + @late[hop.train] <= @last_seen[hop.train] { continue }

    before = @play(holds)
    feeders.append(changes.map(change => change.from))
    for ready in changes.map(change => before[change.from].1 + change.transfer).sorted() {
      if ready <= max(before[id].0, @now) { continue }
      var trial = holds
      trial[id] = ready
      after = @play(trial)
      var is_allowed = feeders.all(feeder => after[feeder].1 == before[feeder].1)
      for other_id, (leaves, _) in after {
        other = @railway.hops[other_id]
        if leaves > before[other_id].0 and leaves - other.departs > @railway.limits[other.train] {
          is_allowed = false
        }
      }

      if is_allowed { holds = trial }
    }
  }

  holds
}

// ## Tests

test "while every position is trusted, the holds and the forecast are the model's" {
  set_time_limit(120s)
  has_old_reports = each(false, true)
  var hold_count = 0, halt_count = 0, outcomes = Map<Outcome, Int>()
  for seed in 0..10_000 {
    var rng = random.new(u64(seed))
    day = if has_old_reports { random_day_with_old_reports(edit rng) } else { random_day(edit rng) }
    plan = day.plan(day.reports(), stale_after: if has_old_reports { 24h } else { 3m })
    holds = day.holds()
    expect plan.advice.filter(one => one.verdict is :hold).map(one => (Int(one.leg), one.departure))
      == holds.map((id, until) => (id, moment(until)))
    expect plan.times.map(times => (times.departure, times.arrival))
      == day.play(holds).map(((leaves, arrives)) => (moment(leaves), moment(arrives)))
    expect plan.advice.all(one => one.verdict is not :confirm)
    for one in plan.advice.filter(one => one.verdict is :release) {
      expect one.departure == max(plan.times[one.leg].departure, moment(day.now))
    }

    hold_count += holds.size
    halt_count += holds.count((id, _) => day.railway.is_halt(day.railway.hops[id].from))
    for one in plan.advice {
      for transfer in one.transfers { outcomes.increment(transfer.outcome) }
    }
  }

  // The days are varied enough to mean something.
  expect hold_count > 300 and halt_count > 100
  expect outcomes[:over_limit] > 100 and outcomes[:delays_a_feeder] > 10
}

test "advice that's given despite a stale train is what its true position would have led to" {
  set_time_limit(120s)
  others_are_older = each(false, true)
  var given_count = 0
  for seed in 0..10_000 {
    var rng = random.new(u64(seed))
    var day = random_day(edit rng)
    if others_are_older {
      for edit seen in day.last_seen { seen -= rng.below(4) }
    }

    informed = day.plan(day.reports())
    day.last_seen[rng.below(day.last_seen.size)] -= 4 + rng.below(15)
    for one in day.plan(day.reports()).advice {
      if one.verdict is :confirm { continue }
      right = informed.advice.first_where(other => other.leg == one.leg) else panic("it had left")
      expect (seed, one.verdict, one.departure, one.transfers)
        == (seed, right.verdict, right.departure, right.transfers)
      given_count += 1
    }
  }

  expect given_count > 1000
}

test "whichever reports are old or lost, advice counts from a past arrival only if the train was in" {
  set_time_limit(120s)
  var past_count = 0
  for seed in 0..10_000 {
    var rng = random.new(u64(seed))
    day = random_day_with_old_reports(edit rng)
    var reports = List<Report>()
    for report in day.reports() {
      if rng.below(4) > 0 { reports.push(report) }
    }

    plan = day.plan(reports, stale_after: 1m * (1 + rng.below(30)))
    for one in plan.advice.filter(one => one.verdict is not :confirm) {
      for transfer in one.transfers.filter(transfer => transfer.arrival < moment(day.now)) {
        hop = day.railway.hops[transfer.connection.feeder]
        came_in = hop.arrives + day.late[hop.train]
        expect came_in <= day.last_seen[hop.train] and moment(came_in) <= transfer.arrival
        past_count += 1
      }
    }
  }

  expect past_count > 1000
}
