// What's proved of the reports that are kept, and of the positions that they give.
part of reports

// The position is the one that this train's reports give.
pub spec fn Logbook.gives_position(
  self,
  position: Position,
  table: Timetable,
  train: Train,
  now: Moment,
  stale_after: Duration,
) -> Bool {
  first = train.legs.first() else return false
  if first >= table.legs.size { return false }
  is_overdue = now - table.legs[first].scheduled.departure > stale_after
  is_there = @is_at_end_of_run(table, train)
  cancelled = @first_cancelled_leg(train)
  if (position is :overrun(_, _, _)) != (cancelled is some(leg) and @is_gone_from(train, leg)) {
    return false
  }

  match position {
    :not_due => @has_nothing_on(train) and cancelled != first and not is_overdue
    :missing => @has_nothing_on(train) and cancelled != first and is_overdue
    :not_running => @has_nothing_on(train) and cancelled == first
    :fresh(report) => @is_furthest(table, train, report)
      and @is_newest(train, report)
      and not is_there
      and is_recent(report, now, stale_after)
    :stale(report) => @is_furthest(table, train, report)
      and @is_newest(train, report)
      and not is_there
      and not is_recent(report, now, stale_after)
    :disputed(furthest, newer) => @is_furthest(table, train, furthest)
      and @is_newest(train, newer)
      and newer.seen_at > furthest.seen_at
    :finished(report) =>
      @is_furthest(table, train, report) and @is_newest(train, report) and is_there
    :overrun(furthest, newest, cancellation) => @is_furthest(table, train, furthest)
      and @is_newest(train, newest)
      and cancelled == cancellation.leg
      and @cancelling_lines.get(cancellation.leg) == cancellation.line
  }
}

spec fn Logbook.first_cancelled_leg(self, train: Train) -> LegId? {
  train.legs.first_where(id => @cancelling_lines.has(id))
}

// The leg of the cancellation that counts.
pub spec fn Logbook.cancelled_from(self, train: Train) -> LegId? {
  leg = try @first_cancelled_leg(train)
  if @is_gone_from(train, leg) { none } else { some(leg) }
}

pub spec fn Logbook.strands_no_train(self, table: Timetable) -> Bool {
  every leg, _ in @cancelling_lines { not table.is_inside_passage(leg) }
}

pub spec fn Logbook.is_gone_from(self, train: Train, leg: LegId) -> Bool {
  @find(leg, :departed) is not none
    or @find(leg, :arrived) is not none
    or any later in train.legs { later > leg and not @has_nothing_at(later) }
}

// It's reported in at its last station, or else in or standing where it's cancelled from.
spec fn Logbook.is_at_end_of_run(self, table: Timetable, train: Train) -> Bool {
  (train.legs.last() is some(last) and @find(last, :arrived) is not none)
    or (@first_cancelled_leg(train) is some(leg)
      and (@find(leg, :standing) is not none or any previous in 0..table.legs.size {
        is_next_leg(table.legs, previous, leg) and @find(previous, :arrived) is not none
      }))
}

spec fn is_recent(report: Report, now: Moment, stale_after: Duration) -> Bool {
  -1m <= now - report.seen_at <= stale_after
}

pub spec fn Logbook.has_nothing_on(self, train: Train) -> Bool {
  every leg in train.legs { @has_nothing_at(leg) }
}

pub spec fn Logbook.has_nothing_at(self, leg: LegId) -> Bool {
  @find(leg, :standing) is none and @find(leg, :departed) is none and @find(leg, :arrived) is none
}

pub spec fn Logbook.has_at(self, leg: LegId, report: Report) -> Bool {
  @find(leg, :standing) == report
    or @find(leg, :departed) == report
    or @find(leg, :arrived) == report
}

pub spec fn Logbook.is_furthest(self, table: Timetable, train: Train, report: Report) -> Bool {
  any index, leg in train.legs {
    @furthest_on(table, leg) == report and every later in index + 1..train.legs.size {
      @furthest_on(table, train.legs[later]) is none
    }
  }
}

spec fn Logbook.furthest_on(self, table: Timetable, leg: LegId) -> Report? {
  @find(leg, :arrived) else @find(leg, :departed) else @unsuperseded_report(table, leg, :standing)
}

// The report of this event, unless it's of standing, and the arrival at that call was seen later,
// with a time that's at most a minute off.
spec fn Logbook.unsuperseded_report(self, table: Timetable, leg: LegId, event: Event) -> Report? {
  report = try @find(leg, event)
  agrees = any previous in 0..table.legs.size {
    is_next_leg(table.legs, previous, leg)
      and @find(previous, :arrived) is some(arrival)
      and arrival.seen_at > report.seen_at
      and report.actual - 1m <= arrival.actual <= report.actual + 1m
  }

  if event is :standing and agrees { none } else { some(report) }
}

pub spec fn Logbook.is_newest(self, train: Train, report: Report) -> Bool {
  (any leg in train.legs { @has_at(leg, report) }) and every leg in train.legs {
    every event: Event {
      @find(leg, event) is not some(other) or other.seen_at <= report.seen_at
    }
  }
}

// Of two events of one train, the first is further back on its route.
spec fn comes_before(leg: LegId, event: Event, other_leg: LegId, other_event: Event) -> Bool {
  leg < other_leg or (leg == other_leg and Int(event) < Int(other_event))
}

// A report that was seen after `since` has the train short of this event.
pub spec fn Logbook.was_seen_short_of(
  self,
  train: Train,
  leg: LegId,
  event: Event,
  since: Moment,
) -> Bool {
  any id in train.legs {
    any earlier: Event {
      comes_before(id, earlier, leg, event)
        and @find(id, earlier) is some(report)
        and report.seen_at > since
    }
  }
}

pub spec fn Logbook.is_contradicted(self, train: Train, leg: LegId, event: Event) -> Bool {
  @find(leg, event) is some(report) and @was_seen_short_of(train, leg, event, report.seen_at)
}

// Of the steps that come before these indexes, `steps` has the contradicted ones, and `newest` is
// when the last was seen.
spec fn Logbook.is_checked_up_to(
  self,
  train: Train,
  leg_index: Int,
  event_index: Int,
  steps: Set<Step>,
  newest: Moment?,
) -> Bool {
  (every at, leg in train.legs {
    every event: Event {
      if (at, Int(event)) < (leg_index, event_index) {
        steps.has(Step { leg, event }) == @is_contradicted(train, leg, event)
          and (@find(leg, event) is not some(report)
            or (newest is some(seen_at) and report.seen_at <= seen_at))
      } else {
        not steps.has(Step { leg, event })
      }
    }
  })
    and (newest is none or any at, leg in train.legs {
      any event: Event {
        (at, Int(event)) < (leg_index, event_index) and @find(leg, event)?.seen_at == newest
      }
    })
}

spec fn is_newest_of(history: [Report], report: Report) -> Bool {
  history.has(report) and every other in history { other.seen_at <= report.seen_at }
}

// It's the report of this event on this leg, and its dates are possible.
spec fn Report.is_valid_for(self, table: Timetable, id: LegId, event: Event, now: Moment) -> Bool {
  if id >= table.legs.size { return false }
  leg = table.legs[id]
  names_the_stop = if event is :arrived {
    leg.to == @station[..] and leg.scheduled.arrival == @scheduled
  } else {
    leg.from == @station[..] and leg.scheduled.departure == @scheduled
  }

  table.trains[leg.train].name == @train[..]
    and @event == event
    and names_the_stop
    and @actual <= @seen_at <= now + 1m
}

// The report is of the answer's train, of its event or a later one, and was seen no later.
spec fn sets_aside(
  table: Timetable,
  leg: LegId,
  answer: Report,
  id: LegId,
  event: Event,
  report: Report,
) -> Bool {
  leg <= id < table.legs.size
    and table.legs[id].train == table.legs[leg].train
    and not comes_before(id, event, leg, answer.event)
    and report.seen_at <= answer.seen_at
}

// What's kept for one event, once this report has come.
spec fn kept(known: Report?, report: Report, is_valid: Bool) -> Report? {
  claim if is_valid { result is some(newest) and newest.seen_at >= report.seen_at }
  claim if known is some(before) { result is some(newest) and newest.seen_at >= before.seen_at }

  if not is_valid { return known }
  other = known else return report
  if rank(other) >= rank(report) { other } else { report }
}

// Two reports leave the same thing in the logbook in either order, and a repeat changes nothing.
pub proof fn order_is_ignored(
  table: Timetable,
  id: LegId,
  event: Event,
  now: Moment,
  known: Report?,
  a: Report,
  b: Report,
) {
  spec is_a_valid = a.is_valid_for(table, id, event, now)
  spec is_b_valid = b.is_valid_for(table, id, event, now)
  claim kept(kept(known, a, is_a_valid), b, is_b_valid)
    == kept(kept(known, b, is_b_valid), a, is_a_valid)
  claim kept(kept(known, a, is_a_valid), a, is_a_valid) == kept(known, a, is_a_valid)
}
