// What's proved of a situation.
part of situation

// ## What has happened

spec fn Situation.has_positions_from(
  self,
  table: Timetable,
  book: Logbook,
  stale_after: Duration,
) -> Bool {
  @positions.size == table.trains.size and every id, train in table.trains {
    book.gives_position(@positions[id], table, train, @now, stale_after)
  }
}

spec fn Situation.has_progress_from(self, table: Timetable, book: Logbook) -> Bool {
  @fits(table) and every id in 0..table.legs.size { @follows(table, book, id) }
}

spec fn Situation.follows(self, table: Timetable, book: Logbook, id: LegId) -> Bool {
  @fits(table)
    and id < table.legs.size
    and is_reported(table, book, id, @positions[table.legs[id].train], @progress[id])
    and @is_bounded(table, book, id)
}

// Unless a train is conflicting, no arrival of its is timed by a report that's older than one which
// has it still on its way.
pub spec fn Situation.believes_no_contradicted_arrival(
  self,
  table: Timetable,
  book: Logbook,
) -> Bool {
  @fits(table) and every id, leg in table.legs {
    if @progress[id] is :done(report)
        and book.was_seen_short_of(table.trains[leg.train], id, :arrived, report.seen_at) {
      @positions[leg.train] is :disputed(_, _) | :overrun(_, _, _)
    }
  }
}

// A leg is cancelled just when a cancellation counts from there or from an earlier stop.
pub spec fn Situation.has_cancellations_from(self, table: Timetable, book: Logbook) -> Bool {
  every id in 0..table.legs.size { @is_cancelled(id) == is_called_off(table, book, id) }
}

spec fn is_called_off(table: Timetable, book: Logbook, id: LegId) -> Bool {
  id < table.legs.size
    and book.cancelled_from(table.trains[table.legs[id].train]) is some(first)
    and first <= id
}

pub spec fn Situation.is_cancelled(self, id: LegId) -> Bool {
  id < @progress.size and @progress[id] is :cancelled(_)
}

pub spec fn Situation.has_left(self, id: LegId) -> Bool {
  id < @progress.size and @progress[id] is :under_way | :done(_)
}

spec fn Situation.has_times_of(self, other: Situation) -> Bool {
  @bounds.size == other.bounds.size and every id, bounds in @bounds {
    bounds.earliest == other.bounds[id].earliest
      and bounds.has_arrived == other.bounds[id].has_arrived
  }
}

spec fn Situation.fits(self, table: Timetable) -> Bool {
  @positions.size == table.trains.size
    and @progress.size == table.legs.size
    and @bounds.size == table.legs.size
}

// A leg is done just when its arrival or a later event of its train was reported. Otherwise it's
// under way just when its departure was. The report that it's done by is one that counts.
spec fn is_reported(
  table: Timetable,
  book: Logbook,
  id: LegId,
  position: Position,
  progress: Progress,
) -> Bool {
  if progress is :done(report) {
    if counted(table, book, position, id, :arrived) is some(arrival) { return report == arrival }
    any later in 0..table.legs.size {
      is_later_leg(table, id, later) and counts_at(table, book, position, later, report)
    }
  } else {
    book.find(id, :arrived) is none
      and (progress is :under_way) == (book.find(id, :departed) is not none)
      and every later in 0..table.legs.size {
        if is_later_leg(table, id, later) { book.has_nothing_at(later) }
      }
  }
}

// Unless its train is conflicting, a report doesn't count if one from further back was seen later.
spec fn counted(
  table: Timetable,
  book: Logbook,
  position: Position,
  id: LegId,
  event: Event,
) -> Report? {
  is_contradicted = id < table.legs.size
    and position is not (:disputed(_, _) | :overrun(_, _, _))
    and book.is_contradicted(table.trains[table.legs[id].train], id, event)
  if is_contradicted { none } else { book.find(id, event) }
}

spec fn counts_at(
  table: Timetable,
  book: Logbook,
  position: Position,
  id: LegId,
  report: Report,
) -> Bool {
  counted(table, book, position, id, :standing) == report
    or counted(table, book, position, id, :departed) == report
    or counted(table, book, position, id, :arrived) == report
}

spec fn counts_nothing_at(table: Timetable, book: Logbook, position: Position, id: LegId) -> Bool {
  counted(table, book, position, id, :standing) is none
    and counted(table, book, position, id, :departed) is none
    and counted(table, book, position, id, :arrived) is none
}

// Unless the train is conflicting, its position is both its furthest report and its newest.
spec fn is_latest_unless_conflicting(
  table: Timetable,
  book: Logbook,
  train: TrainId,
  position: Position,
) -> Bool {
  train < table.trains.size
    and if position.furthest() is some(report) and not position.is_conflicting() {
      book.is_furthest(table, table.trains[train], report)
        and book.is_newest(table.trains[train], report)
    }
}

// Leaving out the contradicted reports never puts a train further back.
proof fn furthest_report_counts(
  table: Timetable,
  book: Logbook,
  train: TrainId,
  position: Position,
  id: LegId,
) {
  require is_latest_unless_conflicting(table, book, train, position)
    and position.furthest() is not none
  require table.trains[train].legs.has(id)
  claim if counted(table, book, position, id, :arrived) is none
      and every later in table.trains[train].legs {
        later <= id or counts_nothing_at(table, book, position, later)
      } {
    book.find(id, :arrived) is none
      and counted(table, book, position, id, :departed) == book.find(id, :departed)
      and every later in table.trains[train].legs { later <= id or book.has_nothing_at(later) }
  }
}

spec fn is_later_leg(table: Timetable, id: LegId, later: LegId) -> Bool {
  id < later < table.legs.size and table.legs[later].train == table.legs[id].train
}

// What was reported keeps its time, and what wasn't comes after the train was last seen. Only a
// trusted train's part in a connection, or its exit from a single track, is put off until now.
spec fn Situation.is_bounded(self, table: Timetable, book: Logbook, id: LegId) -> Bool {
  if not (@fits(table) and id < table.legs.size) { return false }
  (leg, bounds) = (table.legs[id], @bounds[id])
  seen_at = @positions[leg.train].furthest()?.seen_at
  has_departure = if counted(table, book, @positions[leg.train], id, :departed) is some(report) {
    bounds.earliest.departure == report.actual
  } else {
    ready = seen_at else leg.scheduled.departure
    @progress[id] is :done(_)
      or bounds.earliest.departure == ready
      or (@may_put_off_departure(table, id) and bounds.earliest.departure == max(ready, @now))
  }

  has_departure
    and if @progress[id] is :done(report) {
      bounds.has_arrived and bounds.earliest.arrival == report.actual
    } else {
      soonest = seen_at else leg.scheduled.arrival
      not bounds.has_arrived
        and (bounds.earliest.arrival == soonest
          or (@may_put_off_arrival(table, id) and bounds.earliest.arrival == max(soonest, @now)))
    }
}

// Passengers change from this leg or it leaves a single track, and its train is trusted not to be
// in.
spec fn Situation.may_put_off_arrival(self, table: Timetable, id: LegId) -> Bool {
  is_feeder = any interchange in table.interchanges {
    any connection in interchange.connections { connection.feeder == id }
  }

  is_exit = any section in table.sections {
    any passage in section.passages { passage.exit == id }
  }

  @is_expected(table, id) and (is_feeder or is_exit)
}

spec fn Situation.only_puts_off_arrivals(self, table: Timetable, other: Situation) -> Bool {
  @bounds.size == other.bounds.size and every id, before in other.bounds {
    after = @bounds[id]
    after.waits == before.waits
      and after.has_arrived == before.has_arrived
      and after.earliest.departure == before.earliest.departure
      and (after.earliest.arrival == before.earliest.arrival
        or (@may_put_off_arrival(table, id)
          and before.earliest.arrival < after.earliest.arrival
          and after.earliest.arrival == @now))
  }
}

// Passengers change to this leg, and its train is trusted not to have left.
spec fn Situation.may_put_off_departure(self, table: Timetable, id: LegId) -> Bool {
  not @has_left(id)
    and is_trusted(table, self, id)
    and any interchange in table.interchanges { interchange.leg == id }
}

// Nothing has been made of the reports yet.
spec fn Situation.is_blank(self, table: Timetable, id: LegId) -> Bool {
  @fits(table)
    and id < table.legs.size
    and @progress[id] is :ahead
    and @bounds[id].earliest == table.legs[id].scheduled
    and not @bounds[id].has_arrived
    and @bounds[id].waits.is_empty()
}

// ## What each leg waits for

// A leg that hasn't left waits for its train's last leg, and for the train in front on a single
// track. Nothing else waits.
spec fn Situation.has_right_waits(self, table: Timetable) -> Bool {
  every id: LegId {
    every wait: Wait {
      @has_wait(id, wait)
        == (@is_stop(table, id, wait)
          or any section in table.sections { @is_meeting(table, section, id, wait) })
    }
  }
}

spec fn Situation.has_wait(self, id: LegId, wait: Wait) -> Bool {
  id < @bounds.size and @bounds[id].waits.has(wait)
}

pub spec fn Situation.is_ahead(self, id: LegId) -> Bool {
  id < @progress.size and @progress[id] is :ahead
}

spec fn Situation.is_stop(self, table: Timetable, id: LegId, wait: Wait) -> Bool {
  @is_ahead(id)
    and is_next_leg(table.legs, wait.leg, id)
    and wait.gap == table.legs[id].shortest_stop
    and wait.soonest_end is none
}

spec fn Situation.is_meeting(
  self,
  table: Timetable,
  section: Section,
  id: LegId,
  wait: Wait,
) -> Bool {
  wait.gap == section.clearance
    and wait.soonest_end == @soonest_end(table, wait.leg)
    and any passage in section.passages {
      passage.entry == id and any front in section.passages {
        front.exit == wait.leg and @is_in_front(table, section, front, passage)
      }
    }
}

// In front of a queuing train is the one before it in the queue or, if it's the first, every train
// that has entered.
spec fn Situation.is_in_front(
  self,
  table: Timetable,
  section: Section,
  front: Passage,
  passage: Passage,
) -> Bool {
  @is_queuing(table, section, passage)
    and (@has_left(front.entry)
      or (@is_queuing(table, section, front) and front.entry < passage.entry))
    and every other in section.passages {
      if other.entry < passage.entry and @is_queuing(table, section, other) {
        @is_ahead(front.entry) and other.entry <= front.entry
      }
    }
}

// A train queues until it has entered, unless it's cancelled, or it's taken to have run before our
// reports began and a later one has entered.
spec fn Situation.is_queuing(self, table: Timetable, section: Section, passage: Passage) -> Bool {
  @is_ahead(passage.entry)
    and passage.entry < table.legs.size
    and not (@ran_unseen(table, table.legs[passage.entry].train)
      and any other in section.passages { other.entry > passage.entry and @has_left(other.entry) })
}

pub spec fn Situation.ran_unseen(self, table: Timetable, train: TrainId) -> Bool {
  train < @positions.size
    and train < table.trains.size
    and @positions[train] is :missing
    and every leg in table.legs {
      if leg.train == train {
        @now - leg.scheduled.arrival > table.trains[train].waiting_limit
      }
    }
}

// Whatever is held, no train is forecast to enter a single track until every train that has entered
// it, and every one before it in the queue, has cleared it.
pub proof fn keeps_track_clear(
  table: Timetable,
  book: Logbook,
  situation: Situation,
  holds: Holds,
  times: [Times],
  section: Section,
  passage: Passage,
  other: Passage,
) {
  require situation.has_progress_from(table, book) and situation.has_right_waits(table)
  require situation.has_cancellations_from(table, book) and book.strands_no_train(table)
  require settles_all(table.legs, situation.bounds, holds, times)
  require table.sections.has(section)
    and section.passages.has(passage)
    and section.passages.has(other)
  require situation.is_queuing(table, section, passage)
  require situation.has_left(other.entry)
    or (situation.is_queuing(table, section, other) and other.entry < passage.entry)
  claim times[passage.entry].departure >= times[other.exit].arrival + section.clearance
  claim if situation.is_expected(table, other.exit) {
    times[passage.entry].departure >= situation.now + 1m
  }

  decreases passage.entry

  before = section.passages.last_where(
    one => one.entry < passage.entry and situation.is_queuing(table, section, one)
  )
  front = before else other
  prove situation.is_in_front(table, section, front, passage)
  soonest_end = situation.soonest_end(table, front.exit)
  prove situation.has_wait(passage.entry, Wait {
    leg: front.exit,
    gap: section.clearance,
    soonest_end,
  })

  if front != other {
    keeps_track_clear(table, book, situation, holds, times, section, front, other)
    cancels_whole_passage(table, book, situation, section, front)
    runs_forward(table, book, situation, holds, times, front.entry, front.exit)
  }
}

pub proof fn cancelled_leg_waits_for_nothing(table: Timetable, situation: Situation, id: LegId) {
  require situation.has_right_waits(table)
    and situation.is_cancelled(id)
    and id < situation.bounds.size
  claim situation.bounds[id].waits.is_empty()

  if situation.bounds[id].waits.first() is some(wait) { prove not situation.has_wait(id, wait) }
}

// A train that enters a single track is never cancelled before it has come off.
pub proof fn cancels_whole_passage(
  table: Timetable,
  book: Logbook,
  situation: Situation,
  section: Section,
  passage: Passage,
) {
  require situation.has_cancellations_from(table, book) and book.strands_no_train(table)
  require table.sections.has(section) and section.passages.has(passage)
  claim situation.is_cancelled(passage.exit) == situation.is_cancelled(passage.entry)
}

// A train that has yet to start on one leg finishes a later one after that.
proof fn runs_forward(
  table: Timetable,
  book: Logbook,
  situation: Situation,
  holds: Holds,
  times: [Times],
  first: LegId,
  last: LegId,
) {
  require situation.has_progress_from(table, book) and situation.has_right_waits(table)
  require settles_all(table.legs, situation.bounds, holds, times)
  require situation.has_cancellations_from(table, book) and not situation.is_cancelled(last)
  require situation.is_ahead(first) and (first == last or is_later_leg(table, first, last))
  claim times[last].arrival >= times[first].departure
  decreases last

  prove situation.follows(table, book, first) and situation.follows(table, book, last)

  if first < last
      and table.legs[..last].find_last_where(leg => leg.train == table.legs[last].train)
        is some(previous) {
    prove situation.has_wait(last, Wait { leg: previous, gap: table.legs[last].shortest_stop })
    runs_forward(table, book, situation, holds, times, first, previous)
  }
}

// Only a wait for a train that has entered a single track can be for a later leg.
proof fn waits_have_no_cycle(table: Timetable, situation: Situation) {
  require situation.fits(table) and situation.has_right_waits(table)
  claim has_no_cycle(situation.bounds)

  prove every index in 0..table.sections.size {
    every passage in table.sections[index].passages {
      if situation.has_left(passage.entry) { looks_back(situation.bounds, passage.exit) }
    }
  } by {
    entered_looks_back(table, situation, index, passage, passage.exit)
  }
}

// What remains of a passage that has begun waits for no other train.
proof fn entered_looks_back(
  table: Timetable,
  situation: Situation,
  index: SectionId,
  passage: Passage,
  id: LegId,
) {
  require situation.fits(table) and situation.has_right_waits(table)
  require index < table.sections.size and table.sections[index].passages.has(passage)
  require situation.has_left(passage.entry) and passage.has(table.legs, id)
  claim looks_back(situation.bounds, id)
  decreases id

  prove every wait in situation.bounds[id].waits {
    wait.leg < id and looks_back(situation.bounds, wait.leg)
  } by {
    // A leg is on one section at most, so no other passage begins inside this one.
    prove every section in table.sections { not situation.is_meeting(table, section, id, wait) }
    entered_looks_back(table, situation, index, passage, wait.leg)
  }
}
