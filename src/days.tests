// Random days on a small railway, for the tests of the advice and of the board.
import random
import ./advice { Plan }
import ./answers
import ./reports { Event, Logbook, Report }
import ./samples { at }
import ./situation { Situation }
import ./timetable {
  ConnectionEntry, Document, Name, SectionEntry, StopEntry, Timetable, TrainEntry, czech_zone,
}

// ## A random railway
// Stations 0 to 5 are in a line, and any others are each at the end of a branch. All times are in
// ticks, and a single track takes at most one to clear.
const last_station = 5

// A train's run from one station to the next. `index` counts along that train's route.
pub data Hop {
  train: Int,
  index: Int,
  from: Int,
  to: Int,
  departs: Int,
  arrives: Int,
  spare: Int,
  stop: Int,
}

pub data Change { from: Size, to: Size, transfer: Int }  // between hops

// A single track. The stations between its ends are halts.
pub data Track { stations: List<Int>, clearance: Int }

pub data Railway {
  hops: List<Hop>,
  limits: List<Int>,
  tracks: List<Track>,
  changes: List<Change>,
  tick: Duration = 1m,  // a minute is a whole number of these
}

pub fn Railway.is_halt(self, station: Int) -> Bool {
  @tracks.any(track => track.stations[1..track.stations.size - 1].has(station))
}

pub fn Railway.may_cancel_from(self, hop: Hop) -> Bool { hop.index == 0 or not @is_halt(hop.from) }

pub fn Railway.track_of(self, hop: Hop) -> Track? {
  @tracks.first_where(track => track.stations.has(hop.from) and track.stations.has(hop.to))
}

// The train comes off a single track with this hop, at a passing place or the end of its run.
pub fn Railway.leaves_track(self, hop: Hop) -> Bool {
  goes_on = @hops.any(next => next.train == hop.train and next.index == hop.index + 1)
  @track_of(hop) is not none and not (@is_halt(hop.to) and goes_on)
}

fn random_tracks(edit rng: random.Rng) -> List<Track> {
  var tracks = List<Track>(), first = 0
  while first < last_station {
    last = min(first + if rng.below(2) == 0 { 1 } else { 2 + rng.below(2) }, last_station)
    if rng.below(3) > 0 {
      stations = List.filled_by(last - first + 1, i => first + i)
      tracks.push(Track { stations, clearance: first % 2 })
    }

    first = last
  }

  tracks
}

// A train may start or finish at a halt, and some run through the halts on their way.
fn Railway.add_train(edit self, edit rng: random.Rng) {
  train = @limits.size
  @limits.push(rng.below(if rng.below(3) == 0 { 3 } else { 60 }))
  step = if rng.below(2) == 0 { 1 } else { -1 }
  is_express = rng.below(4) == 0
  var from = rng.below(last_station) + if step < 0 { 1 } else { 0 }
  var ready = 20 + rng.below(20), stop = 0, stretch = List<Hop>()
  last_index = rng.below(4)
  for index in 0..=last_index {
    var to = from + step
    if not 0 <= to <= last_station { break }
    while is_express and @is_halt(to) { to += step }
    arrives = ready + 3 + rng.below(4)
    stretch.push(Hop { train, index, from, to, departs: ready, arrives, spare: rng.below(3), stop })
    delay = if index == last_index or not @is_halt(to) {
      @fit_in(replace(edit stretch, []))
    } else {
      0
    }

    stop = rng.below(3)
    ready = arrives + delay + stop + rng.below(3)
    from = to
  }
}

// Adds a train's hops up to its next passing place, as soon as the line is free for all of them.
// Returns how much later that is.
fn Railway.fit_in(edit self, stretch: [Hop]) -> Int {
  (departs, arrives) = (stretch[0].departs, stretch[stretch.size - 1].arrives)
  track = @track_of(stretch[0])
  taken = @hops
    .filter(hop => track is not none and @track_of(hop) == track)
    .chunks_by(hop => hop.train)
    .map(own => (own[0].departs, own[own.size - 1].arrives))
  var delay = 0
  while taken.any(((from, until)) => from <= arrives + delay and departs + delay <= until) {
    delay += 1
  }

  for hop in stretch {
    @hops.push(Hop { ..hop, departs: hop.departs + delay, arrives: hop.arrives + delay })
  }

  delay
}

// A train with a branch of its own, which it takes to meet this hop or to go on from it. Only a
// connection ties it to the other trains.
fn Railway.add_branch_train(edit self, edit rng: random.Rng, hop: Hop) {
  train = @limits.size
  @limits.push(rng.below(20))
  (end, run, gap) = (last_station + train, 3 + rng.below(10), rng.below(6))
  (from, to, departs) = if @is_halt(hop.from) {
    (end, hop.from, hop.departs - gap - run)
  } else {
    (hop.to, end, hop.arrives + gap)
  }

  @tracks.push(Track { stations: [from, to], clearance: 1 })
  @hops.push(Hop { train, index: 0, from, to, departs, arrives: departs + run, spare: 0, stop: 0 })
}

fn random_railway(edit rng: random.Rng, has_branches: Bool) -> Railway {
  var railway = Railway { hops: [], limits: [], tracks: random_tracks(edit rng), changes: [] }
  for _ in 0..10 { railway.add_train(edit rng) }

  if has_branches {
    for hop in railway.hops.filter(hop => railway.track_of(hop) is not none) {
      railway.add_branch_train(edit rng, hop)
    }
  }

  railway.hops.sort_by(hop => (hop.departs, hop.train))
  for to, leaving in railway.hops {
    // A train gets to a halt long after its feeder, so only a long transfer makes it wait there.
    longest_transfer = if railway.is_halt(leaving.from) { 25 } else { 3 }
    for from, coming in railway.hops {
      transfer = rng.below(longest_transfer + 1)
      if coming.train != leaving.train
          and coming.to == leaving.from
          and 0 <= leaving.departs - coming.arrives - transfer <= 8 {
        railway.changes.push(Change { from, to, transfer })
      }
    }
  }

  railway
}

pub fn Railway.moment(self, ticks: Int) -> Moment { at("10:00") + @tick * ticks }

fn Railway.seconds(self, ticks: Int) -> u32 { u32((@tick * ticks).seconds()) }

pub fn Railway.document(self) -> Document {
  var trains = List<TrainEntry>()
  for train, limit in @limits {
    var stops = List<StopEntry>(), arrived = 0
    for hop in @hops.filter(hop => hop.train == train) {
      if hop.index == 0 { stops.push(StopEntry { station: "S{hop.from}" }) }
      stops[hop.index].departure = @moment(hop.departs)
      if hop.index > 0 {
        stops[hop.index].spare_standing_seconds = @seconds(hop.departs - arrived - hop.stop)
      }

      stops.push(StopEntry {
        station: "S{hop.to}",
        arrival: @moment(hop.arrives),
        spare_running_seconds: @seconds(hop.spare),
      })

      arrived = hop.arrives
    }

    trains.push(TrainEntry { name: "T{train}", waiting_limit_seconds: @seconds(limit), stops })
  }

  connections = @changes.map(change => ConnectionEntry {
    station: "S{@hops[change.to].from}",
    from: "T{@hops[change.from].train}",
    to: "T{@hops[change.to].train}",
    transfer_seconds: @seconds(change.transfer),
  })

  // The timetable can't name a station that no train calls at.
  var single_track = List<SectionEntry>()
  for track in @tracks.filter(track => @hops.any(hop => @track_of(hop) == track)) {
    var stations = List<Name>()
    for station in track.stations {
      if @hops.any(hop => hop.from == station or hop.to == station) { stations.push("S{station}") }
    }

    single_track.push(SectionEntry { stations, clearance_seconds: @seconds(track.clearance) })
  }

  Document { trains, connections, single_track }
}

// ## A day on it
// Each train has run a fixed number of ticks late so far, with no regard for the others. So
// trains often take a single track out of turn.

pub data Day {
  railway: Railway,
  now: Int,
  late: List<Int>,       // for each train
  last_seen: List<Int>,  // for each train, or `unseen`
  cancelled_from: List<Hop> = [],
}

pub fn Day.moment(self, ticks: Int) -> Moment { @railway.moment(ticks) }

pub fn Day.is_cancelled(self, hop: Hop) -> Bool {
  @cancelled_from.any(first => first.train == hop.train and first.index <= hop.index)
}

pub fn Day.has_left(self, hop: Hop) -> Bool {
  not @is_cancelled(hop) and hop.departs + @late[hop.train] <= @last_seen[hop.train]
}

// Some trains are cancelled, a few of them twice, and some have stopped there already.
pub fn Day.cancel_some(edit self, edit rng: random.Rng) {
  for hop in @railway.hops {
    if @railway.may_cancel_from(hop) and rng.below(10) == 0 { @cancelled_from.push(hop) }
  }

  rng.shuffle(edit @cancelled_from)
}

// Reports begin at tick 0.
pub const unseen = -1

pub fn random_day(edit rng: random.Rng) -> Day {
  railway = random_railway(edit rng, has_branches: false)
  var late = List<Int>()
  for _ in railway.limits {
    late.push(if rng.below(2) == 0 { 0 } else { rng.below(30) })
  }

  // Few ticks catch a train on its way to a late connection at a halt, so those are sought out.
  var now = 25 + rng.below(30)
  at_halts = railway.changes.filter(change => railway.is_halt(railway.hops[change.to].from))
  if rng.below(2) == 0 and rng.choice(at_halts) is some(change) {
    hop = railway.hops[change.to]
    late[railway.hops[change.from].train] += rng.below(30)
    late[hop.train] = rng.below(5)
    now = hop.departs + late[hop.train] - 1 - rng.below(4)
  }

  Day { railway, now, late, last_seen: late.map(_ => now) }
}

// Most trains were last seen a while ago, and some never.
pub fn random_day_with_old_reports(edit rng: random.Rng) -> Day {
  var day = random_day(edit rng)
  for edit seen in day.last_seen {
    seen = if rng.below(8) == 0 { unseen } else { day.now - rng.below(10) }
  }

  day
}

// Some of the trains that would have been on time run early instead.
pub fn random_day_with_early_trains(edit rng: random.Rng) -> Day {
  var day = random_day(edit rng)
  for edit late in day.late {
    if late == 0 { late = -rng.below(20) }
  }

  day
}

// A train is on its way to a late connection at a halt, and the one that was due on that single
// track before it has yet to enter. So a wait there can spread back to earlier departures.
pub fn random_day_with_branches(edit rng: random.Rng) -> Day {
  var railway = random_railway(edit rng, has_branches: true)
  for edit limit in railway.limits { limit += 20 }

  at_halts = railway.changes.filter(change => railway.is_halt(railway.hops[change.to].from))
  change = rng.choice(at_halts) else return random_day(edit rng)
  hop = railway.hops[change.to]
  now = hop.departs - 1 - rng.below(2)

  var late = List<Int>()
  for _ in railway.limits {
    late.push(if rng.below(4) > 0 { 0 } else { rng.below(10) })
  }

  late[hop.train] = 0
  late[railway.hops[change.from].train] = 1 + rng.below(12)
  before = railway.hops[..change.to].last_where(
    other => other.train != hop.train and railway.track_of(other) == railway.track_of(hop)
  )
  if before is some(passed) {
    late[passed.train] = now - passed.departs + 1 + rng.below(10)
  }

  Day { railway, now, late, last_seen: late.map(_ => now) }
}

pub fn Day.reports(self) -> List<Report> {
  var reports = List<Report>()
  for train, seen in @last_seen { reports.append(@reports_of(train, seen)) }
  reports
}

// About a quarter of the reports never come.
pub fn Day.reports_with_losses(self, edit rng: random.Rng) -> List<Report> {
  var reports = List<Report>()
  for report in @reports() {
    if rng.below(4) > 0 { reports.push(report) }
  }

  reports
}

// What the train had done by then, in the order of its route.
fn Day.reports_of(self, train: Int, seen: Int) -> List<Report> {
  var reports = List<Report>()
  late = @late[train]
  for hop in @railway.hops.filter(hop => hop.train == train) {
    var events = List<(Event, Int, Int, Int)>()
    if hop.index == 0 { events.push((:standing, hop.from, hop.departs, 0)) }
    events.push((:departed, hop.from, hop.departs, hop.departs + late))
    events.push((:arrived, hop.to, hop.arrives, hop.arrives + late))
    for (event, station, scheduled, actual) in events {
      if actual > seen or (@is_cancelled(hop) and event is not :standing) { continue }
      reports.push(Report {
        source: :server("r{train}.{reports.size}"),
        train: "T{train}",
        station: "S{station}",
        event,
        scheduled: @moment(scheduled),
        actual: @moment(actual),
        seen_at: @moment(seen),
      })
    }
  }

  reports
}

// The same news in another order, with repeats, and with wrong times that were corrected since.
pub fn muddled(reports: [Report], edit rng: random.Rng) -> List<Report> {
  var sent = List<Report>()
  for report in reports {
    sent.grow_by(1 + rng.below(2), report)
    for _ in 0..rng.below(3) {
      seen_at = report.seen_at - 1m * (1 + rng.below(10))
      sent.push(Report {
        ..report,
        source: :server("wrong"),
        actual: seen_at - 1m * rng.below(10),
        seen_at,
      })
    }
  }

  rng.shuffle(edit sent)
  sent
}

// Takes out some reports from the middle of each train's run. It also returns false ones of those
// events, which are older than the reports from further back.
pub fn with_some_contradicted(
  reports: [Report],
  edit rng: random.Rng,
) -> (List<Report>, List<Report>) {
  var kept = List<Report>(), contradicted = List<Report>()
  for own in reports.chunks_by(report => report.train[..]) {
    for index, report in own {
      if index > 0
          and own.any(other => other.scheduled > report.scheduled)
          and report.source != :server("back")
          and rng.below(2) == 0 {
        seen_at = own[0].seen_at - 1s * (1 + rng.below(600))
        contradicted.push(Report {
          ..report,
          source: :server("false"),
          actual: seen_at - 1m * rng.below(20),
          seen_at,
        })
      } else {
        kept.push(report)
      }
    }
  }

  (kept, contradicted)
}

// Why a train's position is in doubt. The last two are conflicts, with either report the false one.
pub type Doubt = stale | missing | put_back | put_ahead

// Reports that leave some trains in doubt, and which trains those are.
pub fn Day.reports_with_doubts(self, edit rng: random.Rng) -> (List<Report>, Map<Int, Doubt>) {
  var reports = List<Report>(), doubts = Map<Int, Doubt>()
  for train, seen in @last_seen {
    doubt = Doubt.all[rng.below(Doubt.all.size)]
    if rng.below(3) == 0 and @doubtful_reports(train, doubt, edit rng) is some(own) {
      reports.extend(own)
      doubts[train] = doubt
    } else {
      reports.append(@reports_of(train, seen))
    }
  }

  (reports, doubts)
}

// This is none if the train can't be in that kind of doubt now.
fn Day.doubtful_reports(self, train: Int, doubt: Doubt, edit rng: random.Rng) -> List<Report>? {
  seen = @last_seen[train]
  (known, whole_run) = (@reports_of(train, seen), @reports_of(train, 1000))
  match doubt {
    :stale => {
      older = @reports_of(train, seen - 4 - rng.below(10))
      if 0 < older.size < whole_run.size { older } else { none }
    }
    :missing => {
      (start, end) = (whole_run[0].scheduled, whole_run[whole_run.size - 1].scheduled)
      limit = @railway.tick * @railway.limits[train]
      if whole_run.size > 1 and start + @railway.tick * 3 < @moment(@now) <= end + limit {
        List<Report>()
      } else {
        none
      }
    }
    :put_back => {
      behind = try rng.choice(known[..known.size - 1])
      known
        + [Report { ..behind, source: :server("back"), seen_at: @moment(seen) + @railway.tick / 2 }]
    }
    :put_ahead => {
      ahead = try rng.choice(whole_run[known.size..])
      when = @moment(seen - 1 - rng.below(3))
      known + [Report { ..ahead, source: :server("ahead"), actual: when, seen_at: when }]
    }
  }
}

// ## What the program makes of it

pub data Advised { table: Timetable, situation: Situation, plan: Plan }

fn Day.file_of_answers(self) -> Text {
  @cancelled_from
    .map(hop => {
      (learned, due) = (
        czech_zone().format("%F %T", @moment(@now)),
        czech_zone().format("%T", @moment(hop.departs)),
      )
      "{learned}; T{hop.train}; cancelled; S{hop.from}; {due}\n"
    })
    .join("")
}

// A position goes stale after three ticks, unless `stale_after` is given.
pub fn Day.advise(self, reports: [Report], stale_after: Duration? = none) -> Advised {
  table = Timetable(@railway.document())
  var book = Logbook()
  for report in reports { book.record(table, report, @moment(@now)) }
  expect answers.apply(edit book, table, @file_of_answers(), @moment(@now)) == []
  situation = Situation(table, book, @moment(@now), stale_after else (@railway.tick * 3))
  plan = Plan(table, situation, 24h)
  Advised { table, situation, plan }
}

pub fn Day.plan(self, reports: [Report], stale_after: Duration? = none) -> Plan {
  @advise(reports, stale_after).plan
}
