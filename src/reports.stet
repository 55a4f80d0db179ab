// Running reports, and what they say about where each train is.
part reports_rules

import json { Json }
import ./timetable { Leg, LegId, Name, Timetable, Train, is_next_leg }

// What a train does on each leg, in order: it stands at a station, leaves it and reaches the next.
pub type Event = standing | departed | arrived

pub fn Event.station(self, leg: Leg) -> Str {
  if self is :arrived { leg.to } else { leg.from }
}

// A standing train is waiting for its departure.
pub fn Event.scheduled(self, leg: Leg) -> Moment {
  if self is :arrived { leg.scheduled.arrival } else { leg.scheduled.departure }
}

// One event of a train's run.
data Step { leg: LegId, event: Event }

// A train's legs are numbered in the order that it runs them.
fn Step.is_before(self, other: Step) -> Bool {
  claim result == comes_before(@leg, @event, other.leg, other.event)

  (@leg, Int(@event)) < (other.leg, Int(other.event))
}

// A report's id on the server, or an answer's line in the dispatcher's file.
pub type Source = server(id: Name) | answer(line: Int)

// At `seen_at`, the last thing that the train had done was this event.
pub data Report {
  source: Source,
  train: Name,
  station: Name,
  event: Event,
  scheduled: Moment,  // tells apart the runs of different days, and two calls at one station
  actual: Moment,
  seen_at: Moment,
}

// A report as the server sends it.
pub data ReportEntry is Json {
  id: Name,
  train: Name,
  station: Name,
  event: Event,
  scheduled: Moment,
  actual: Moment,
  seen_at: Moment,
}

pub fn Report.new(take entry: ReportEntry) -> Report {
  ReportEntry { id, train, station, event, scheduled, actual, seen_at } = take entry
  Report { source: :server(id), train, station, event, scheduled, actual, seen_at }
}

// How far the reporting server's clock, or the dispatcher's, may be ahead of ours.
pub const clock_tolerance = 1m

// How far apart two sources may put a train's coming in, and still agree.
const arrival_tolerance = 1m

pub table Rejection | reason: Str {
  not_in_timetable  | "matches no stop in the timetable"
  from_the_future   | "is dated in the future"
  seen_too_soon     | "was seen before it happened"
}

// The dispatcher says, on this line of the file, that a train won't start on this leg.
pub data Cancellation { leg: LegId, line: Int }

pub type Logbook {
  reports: Map<Step, Report>,  // the newest report of each event
  cancelling_lines: Map<LegId, Int> = Map(),
}

pub fn Logbook.new() -> Logbook { Logbook { reports: Map() } }

pub fn Logbook.find(self, leg: LegId, event: Event) -> Report? { @reports.get(Step { leg, event }) }

// Reports may come in any order, and any number of times. The server may also report trains that
// aren't in this timetable, which are passed over.
pub fn Logbook.record(edit self, table: Timetable, report: Report, now: Moment) {
  // A report is filed under its own train, stop and event, and nothing else changes.
  claim every id: LegId {
    every event: Event {
      @find(id, event)
        == kept((old self).find(id, event), report, report.is_valid_for(table, id, event, now))
    }
  }

  train = table.find_train(report.train) else return
  leg = table.trains[train].legs.first_where(id => is_about(report, table.legs[id]))
    else fail Rejection.not_in_timetable

  // Such a report would look fresh for too long, and would outrank the true ones.
  if report.seen_at > now + clock_tolerance { fail Rejection.from_the_future }
  if report.seen_at < report.actual { fail Rejection.seen_too_soon }

  if @find(leg, report.event) is some(known) and rank(known) >= rank(report) { return }
  @reports[Step { leg, event: report.event }] = report
}

// The dispatcher's answer sets aside what was known by then of this event and of the train's later
// ones. So answers have to be given in the order that they were learned, and after the reports.
pub fn Logbook.answer(edit self, table: Timetable, leg: LegId, answer: Report) {
  claim every id: LegId {
    every event: Event {
      known = (old self).find(id, event)
      left = if known is some(report) and sets_aside(table, leg, answer, id, event, report) {
        none
      } else {
        known
      }

      @find(id, event)
        == if left is none and id == leg and event == answer.event { some(answer) } else { left }
    }
  }

  answered = Step { leg, event: answer.event }
  route = table.trains[table.legs[leg].train].legs
  for index, id in route {
    invariant every other: LegId {
      every event: Event {
        known = (old self).find(other, event)
        is_gone = route[..index].has(other)
          and known is some(report)
          and sets_aside(table, leg, answer, other, event, report)
        @find(other, event) == if is_gone { none } else { known }
      }
    }

    @set_aside(id, answered, answer.seen_at)
  }

  _ = @reports.get_or_insert(answered, answer)
}

// Drops the leg's reports from the step `first` on, unless they were seen after `until`.
fn Logbook.set_aside(edit self, leg: LegId, first: Step, until: Moment) {
  claim every id: LegId {
    every event: Event {
      known = (old self).find(id, event)
      is_gone = id == leg
        and not comes_before(id, event, first.leg, first.event)
        and known is some(report)
        and report.seen_at <= until
      @find(id, event) == if is_gone { none } else { known }
    }
  }

  for event in Event.all {
    step = Step { leg, event }
    if not step.is_before(first) and @reports.get(step) is some(known) and known.seen_at <= until {
      _ = @reports.swap_remove(step)
    }
  }
}

pub fn Logbook.cancel(edit self, leg: LegId, line: Int) {
  _ = @cancelling_lines.get_or_insert(leg, line)
}

// Only the earliest stop's is considered, whether or not it counts.
fn Logbook.first_cancellation(self, train: Train) -> Cancellation? {
  leg = try train.legs.first_where(id => @cancelling_lines.has(id))
  Cancellation { leg, line: @cancelling_lines[leg] }
}

// The cancellation that counts, which none does while the train is reported gone from that stop.
pub fn Logbook.cancellation(self, train: Train) -> Cancellation? {
  claim result?.leg == @cancelled_from(train)

  first = try @first_cancellation(train)
  if @has_gone(train, first.leg) { none } else { first }
}

// Whether some report has the train gone from the station where this leg starts.
fn Logbook.has_gone(self, train: Train, leg: LegId) -> Bool {
  claim if train.legs.has(leg) { result == @is_gone_from(train, leg) }

  @first_reported_from(train, Step { leg, event: :departed }) is not none
}

// The first of the train's steps that has a report, from `start` on.
fn Logbook.first_reported_from(self, train: Train, start: Step) -> Step? {
  for leg in train.legs {
    for event in Event.all {
      step = Step { leg, event }
      if not step.is_before(start) and @reports.has(step) { return step }
    }
  }

  none
}

// Whether the train is reported in at its last station, or at the one that it's cancelled from.
fn Logbook.has_finished(self, table: Timetable, train: Train) -> Bool {
  claim result == @is_at_end_of_run(table, train)

  if @find(train.legs[train.legs.size - 1], :arrived) is not none { return true }
  Cancellation { leg, .. } = @first_cancellation(train) else return false
  @find(leg, :standing) is not none
    or (table.previous_leg(leg) is some(previous) and @find(previous, :arrived) is not none)
}

fn is_about(report: Report, leg: Leg) -> Bool {
  report.station == report.event.station(leg) and report.scheduled == report.event.scheduled(leg)
}

// Ties are broken by content, so that it doesn't matter which report came first.
fn rank(report: Report) -> (Moment, Moment, Str, Int) {
  match report.source {
    :server(id) => (report.seen_at, report.actual, id, 0)
    :answer(line) => (report.seen_at, report.actual, "", line)
  }
}

// The train's steps whose reports are older than one from further back on its route.
fn Logbook.contradicted_steps(self, train: Train) -> Set<Step> {
  proved require train.is_in_order()
  claim every leg in train.legs {
    every event: Event {
      result.has(Step { leg, event }) == @is_contradicted(train, leg, event)
    }
  }

  var steps = Set<Step>(), newest: Moment? = none
  for leg_index, leg in train.legs {
    for event_index, event in Event.all {
      invariant @is_checked_up_to(train, leg_index, event_index, steps, newest)

      step = Step { leg, event }
      report = @reports.get(step) else continue
      if newest is some(seen_at) and seen_at > report.seen_at {
        steps.add(step)
      } else {
        newest = report.seen_at
      }
    }
  }

  steps
}

// Whether the report of this leg's arrival, or failing that of the next event, is contradicted.
pub fn Logbook.contradicts_arrival(self, train: Train, leg: LegId) -> Bool {
  proved require train.is_in_order()

  step = @first_reported_from(train, Step { leg, event: :arrived }) else return false
  @contradicted_steps(train).has(step)
}

// Those of one train's reports that count.
pub type CountedReports { book: read Logbook, left_out: Set<Step> }

// A contradicted report is as good as none, except of a conflicting train, where it may yet be the
// true one.
pub fn Logbook.counted_reports(self, train: Train, position: Position) -> CountedReports {
  proved require train.is_in_order()

  left_out = if position.is_conflicting() { Set<Step>() } else { @contradicted_steps(train) }
  CountedReports { book: self, left_out }
}

pub fn CountedReports.find(self, leg: LegId, event: Event) -> Report? {
  if @left_out.has(Step { leg, event }) { none } else { @book.find(leg, event) }
}

// Like `find`, except that a report of standing gives way to a newer arrival that agrees with it.
fn Logbook.find_unless_superseded(self, table: Timetable, leg: LegId, event: Event) -> Report? {
  claim result == @unsuperseded_report(table, leg, event)

  report = try @find(leg, event)
  is_superseded = event is :standing
    and table.previous_leg(leg) is some(previous)
    and @find(previous, :arrived) is some(arrival)
    and arrival.seen_at > report.seen_at
    and -arrival_tolerance <= arrival.actual - report.actual <= arrival_tolerance
  if is_superseded { none } else { report }
}

// Where a train has been seen, in the order of its route.
fn Logbook.history(self, table: Timetable, train: Train) -> List<Report> {
  claim every report in result {
    any leg in train.legs { @has_at(leg, report) }
  }

  claim every leg in train.legs {
    every event: Event {
      @unsuperseded_report(table, leg, event) is not some(report) or result.has(report)
    }
  }

  claim if result.last() is some(report) { @is_furthest(table, train, report) }

  train.legs.flat_map(
    leg => Event.all.filter_map(event => @find_unless_superseded(table, leg, event))
  )
}

pub type Position =
  | not_due  // there's no report, but it's too soon to miss one
  | missing
  | fresh(Report)
  | stale(Report)
  | disputed(furthest: Report, newer: Report)  // the newest report has the train further back
  | finished(Report)
  | not_running  // there's no report, and it's cancelled from its first station
  | overrun(furthest: Report, newest: Report, cancellation: Cancellation)  // it's past that stop

pub table Position.needs_confirming(self) -> Bool {
  :not_due or :fresh(_) or :finished(_) or :not_running         => false
  :missing or :stale(_) or :disputed(_, _) or :overrun(_, _, _) => true
}

pub fn Position.is_conflicting(self) -> Bool { self is :disputed(_, _) | :overrun(_, _, _) }

pub fn Position.furthest(self) -> Report? {
  match self {
    :not_due | :missing | :not_running => none
    :fresh(report) | :stale(report) | :finished(report) => report
    :disputed(report, _) | :overrun(report, _, _) => report
  }
}

pub fn Logbook.position(
  self,
  table: Timetable,
  train: Train,
  now: Moment,
  stale_after: Duration,
) -> Position {
  proved require table.trains.has(train)
  claim @gives_position(result, table, train, now, stale_after)

  start = table.legs[train.legs[0]].scheduled.departure
  history = @history(table, train)

  // A report that's left out of the history is older than the arrival that took its place.
  prove every leg in train.legs {
    if @find(leg, :standing) is some(report) {
      any other in history { other.seen_at >= report.seen_at }
    }
  } by {
    if table.previous_leg(leg) is some(previous) {
      prove train.legs.has(previous)
        and @unsuperseded_report(table, previous, :arrived) == @find(previous, :arrived)
    }
  }

  prove every report in history {
    if is_newest_of(history, report) { @is_newest(train, report) }
  }

  position = judge(history, start, @has_finished(table, train), now, stale_after)
  cancellation = @first_cancellation(train) else return position
  furthest = position.furthest()
    else return if cancellation.leg == train.legs[0] { :not_running } else { position }
  if not @has_gone(train, cancellation.leg) { return position }

  newest = if position is :disputed(_, newer) { newer } else { furthest }
  :overrun(furthest, newest, cancellation)
}

fn judge(
  history: [Report],
  start: Moment,
  has_finished: Bool,
  now: Moment,
  stale_after: Duration,
) -> Position {
  // A position is the furthest report, and it's trusted only if it's the newest, and is recent or
  // ends the run.
  claim match result {
    :not_due => history.is_empty() and now - start <= stale_after
    :missing => history.is_empty() and now - start > stale_after
    :fresh(report) => history.last() == report
      and not has_finished
      and is_recent(report, now, stale_after)
      and is_newest_of(history, report)
    :stale(report) => history.last() == report
      and not has_finished
      and not is_recent(report, now, stale_after)
      and is_newest_of(history, report)
    :disputed(furthest, newer) => history.last() == furthest
      and newer.seen_at > furthest.seen_at
      and is_newest_of(history, newer)
    :finished(report) => history.last() == report and has_finished and is_newest_of(history, report)
    :not_running | :overrun(_, _, _) => false
  }

  furthest = history.last() else return if now - start > stale_after { :missing } else { :not_due }
  var newest = furthest
  for report in reverse history {
    if report.seen_at > newest.seen_at { newest = report }
  }

  if newest.seen_at > furthest.seen_at { return :disputed(furthest, newest) }

  if has_finished { return :finished(furthest) }

  // The age can be far below zero if our clock has been set back, and then it says nothing.
  age = now - furthest.seen_at
  if -clock_tolerance <= age <= stale_after { :fresh(furthest) } else { :stale(furthest) }
}
