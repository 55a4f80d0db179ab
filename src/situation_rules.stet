// What's proved of a situation.
part of situation

// ## What has happened

spec fn Situation.has_positions_from(
  self,
  table: Timetable,
  book: Logbook,
  stale_after: Duration,
) -> Bool {
  @positions.size == table.trains.size and every id, train in table.trains {
    book.bears_out(@positions[id], table, train, @now, stale_after)
  }
}

spec fn Situation.has_progress_from(self, table: Timetable, book: Logbook) -> Bool {
  @fits(table) and every id in 0..table.legs.size { @follows(table, book, id) }
}

spec fn Situation.follows(self, table: Timetable, book: Logbook, id: LegId) -> Bool {
  @fits(table)
    and id < table.legs.size
    and is_reported(table, book, id, @progress[id])
    and @is_bounded(table, book, id)
}

spec fn Situation.has_times_of(self, other: Situation) -> Bool {
  @bounds.size == other.bounds.size and every id, bounds in @bounds {
    bounds.earliest == other.bounds[id].earliest
      and bounds.has_arrived == other.bounds[id].has_arrived
  }
}

spec fn Situation.fits(self, table: Timetable) -> Bool {
  @positions.size == table.trains.size
    and @progress.size == table.legs.size
    and @bounds.size == table.legs.size
}

// A leg is done just when its arrival or a later event of its train was reported. Otherwise it's
// under way just when its departure was.
spec fn is_reported(table: Timetable, book: Logbook, id: LegId, progress: Progress) -> Bool {
  if progress is :done(report) {
    if book.find(id, :arrived) is some(arrival) { return report == arrival }
    any later in 0..table.legs.size {
      is_later_leg(table, id, later) and book.has_at(later, report)
    }
  } else {
    book.find(id, :arrived) is none
      and (progress is :ahead) == (book.find(id, :departed) is none)
      and every later in 0..table.legs.size {
        if is_later_leg(table, id, later) { book.has_nothing_at(later) }
      }
  }
}

spec fn is_later_leg(table: Timetable, id: LegId, later: LegId) -> Bool {
  id < later < table.legs.size and table.legs[later].train == table.legs[id].train
}

// What was reported keeps its time, and what wasn't comes after the train was last seen.
spec fn Situation.is_bounded(self, table: Timetable, book: Logbook, id: LegId) -> Bool {
  if not (@fits(table) and id < table.legs.size) { return false }
  (leg, bounds) = (table.legs[id], @bounds[id])
  seen_at = @positions[leg.train].furthest()?.seen_at
  has_departure = if book.find(id, :departed) is some(report) {
    bounds.earliest.departure == report.actual
  } else {
    @progress[id] is :done(_) or bounds.earliest.departure == (seen_at else leg.scheduled.departure)
  }

  has_departure
    and if @progress[id] is :done(report) {
      bounds.has_arrived and bounds.earliest.arrival == report.actual
    } else {
      soonest = seen_at else leg.scheduled.arrival
      not bounds.has_arrived and soonest <= bounds.earliest.arrival <= max(soonest, @now)
    }
}

// Nothing has been made of the reports yet.
spec fn Situation.is_blank(self, table: Timetable, id: LegId) -> Bool {
  @fits(table)
    and id < table.legs.size
    and @progress[id] is :ahead
    and @bounds[id].earliest == table.legs[id].scheduled
    and not @bounds[id].has_arrived
}
