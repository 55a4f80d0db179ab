// Joins the reports to the timetable: what has happened so far, and what each leg still waits for.
part situation_rules

import ./forecast { Bounds, Holds, Wait, has_no_cycle, looks_back, settles_all }
import ./reports { Cancellation, Event, Logbook, Position, Report }
import ./timetable {
  Connection, Interchange, LegId, Passage, Section, SectionId, Times, Timetable, TrainId,
  is_next_leg,
}

// A transfer or a clearance lasts at least this much longer while its train isn't reported in.
const shortest_wait = 1m

// `done` has the report of the leg's arrival if one counts, or else of the next event that has one.
// A cancelled leg waits for nothing and nothing waits for it, so its forecast is never used.
pub type Progress = ahead | under_way | done(Report) | cancelled(Cancellation)

pub table Progress.has_left(self) -> Bool {
  :under_way or :done(_)  => true
  :ahead or :cancelled(_) => false
}

// A leg that waits until `gap` after another has arrived.
pub data Follower { leg: LegId, gap: Duration }

pub type Situation {
  pub readonly now: Moment,
  pub readonly positions: List<Position>,        // for each train
  pub readonly progress: List<Progress>,         // for each leg
  pub readonly bounds: List<Bounds>,             // for each leg
  pub readonly followers: List<List<Follower>>,  // for each leg

  // For the first leg in the queue for a single track, the queuing trains that are due in already.
  // Any of them may have gone ahead of it since it was last seen.
  rivals: Map<LegId, List<TrainId>> = Map(),

  // For each single track, the conflicting trains that one report has on it or past it, and a newer
  // one or a cancellation doesn't.
  disputed_users: List<List<TrainId>> = [],
}

pub fn Situation.new(
  table: Timetable,
  book: Logbook,
  now: Moment,
  stale_after: Duration,
) -> Situation {
  proved require book.strands_no_train(table)
  claim result.now == now and result.has_positions_from(table, book, stale_after)
  claim result.has_progress_from(table, book) and result.has_cancellations_from(table, book)
  claim result.believes_no_contradicted_arrival(table, book)
  claim result.puts_off_feeders(table) and result.puts_off_departures(table)
  claim result.puts_off_exits(table)
  claim result.has_right_waits(table)
  claim has_no_cycle(result.bounds)

  var situation = Situation {
    now,
    positions: table.trains.map(train => book.position(table, train, now, stale_after)),
    progress: List.filled(table.legs.size, Progress.ahead),
    bounds: table.legs.map(leg => Bounds { earliest: leg.scheduled }),
    followers: List.filled(table.legs.size, List<Follower>()),
  }

  situation.apply_reports(table, book)
  situation.apply_cancellations(table, book)
  situation.put_off_arrivals(table)
  situation.put_off_departures(table)
  situation.link_legs(table, book)
  proof waits_have_no_cycle(table, situation)
  situation
}

fn Situation.apply_reports(edit self, table: Timetable, book: Logbook) {
  proved require @fits(table) and every id in 0..table.legs.size { @is_blank(table, id) }
  proved require every id, train in table.trains {
    (@positions[id].furthest() is not none or book.has_nothing_on(train))
      and is_latest_unless_conflicting(table, book, id, @positions[id])
  }

  claim @has_progress_from(table, book)
  claim every bounds in @bounds { bounds.waits.is_empty() }
  claim every id in 0..table.legs.size { not @is_cancelled(id) }

  for train in 0..table.trains.size {
    invariant @fits(table) and every id, leg in table.legs {
      if leg.train < train {
        @follows(table, book, id) and @bounds[id].waits.is_empty() and not @is_cancelled(id)
      } else {
        @is_blank(table, id)
      }
    }

    if @positions[train].furthest() is some(furthest) {
      @follow_train(table, book, train, furthest)
    }
  }
}

fn Situation.apply_cancellations(edit self, table: Timetable, book: Logbook) {
  proved require @fits(table) and every id in 0..table.legs.size { not @is_cancelled(id) }
  claim @fits(table) and @has_cancellations_from(table, book)
  claim every id, before in old @progress { @is_cancelled(id) or @progress[id] == before }

  for done, train in table.trains {
    invariant @fits(table) and every id, leg in table.legs {
      if leg.train < done and is_called_off(table, book, id) {
        @is_cancelled(id)
      } else {
        @progress[id] == (old @progress)[id]
      }
    }

    cancellation = book.cancellation(train) else continue
    spec before = @progress
    for index, id in train.legs {
      invariant @fits(table) and every other in 0..table.legs.size {
        if other >= cancellation.leg and train.legs[..index].has(other) {
          @is_cancelled(other)
        } else {
          @progress[other] == before[other]
        }
      }

      if id >= cancellation.leg { @progress[id] = :cancelled(cancellation) }
    }
  }
}

fn Situation.link_legs(edit self, table: Timetable, book: Logbook) {
  proved require @fits(table) and every bounds in @bounds { bounds.waits.is_empty() }
  claim @has_times_of(old self)
  claim @has_right_waits(table)

  @link_stops(table)
  for index, section in table.sections {
    invariant every id: LegId {
      every wait: Wait {
        @has_wait(id, wait)
          == ((old self).is_stop(table, id, wait) or any done in 0..index {
            (old self).is_meeting(table, table.sections[done], id, wait)
          })
      }
    }

    @link_meetings(table, section)
    @disputed_users.push(@disputed_users_of(table, book, section))
  }
}

// No trusted feeder can be forecast to have come in before now, unless a report has it in.
pub spec fn Situation.puts_off_feeders(self, table: Timetable) -> Bool {
  every interchange in table.interchanges {
    every connection in interchange.connections {
      id = connection.feeder
      if is_trusted(table, self, id) {
        (id < @progress.size and @progress[id] is :done(_))
          or (id < @bounds.size and @bounds[id].earliest.arrival >= @now)
      }
    }
  }
}

// No trusted train can be forecast to have come off a single track before now, unless a report has
// it off.
spec fn Situation.puts_off_exits(self, table: Timetable) -> Bool {
  every section in table.sections {
    every passage in section.passages {
      id = passage.exit
      if @is_expected(table, id) { id < @bounds.size and @bounds[id].earliest.arrival >= @now }
    }
  }
}

// The train's position is trusted, and no report has it in at the end of this leg.
pub spec fn Situation.is_expected(self, table: Timetable, id: LegId) -> Bool {
  is_trusted(table, self, id) and not (id < @progress.size and @progress[id] is :done(_))
}

// While a trusted train isn't reported in, no transfer or clearance from it ends within a minute.
pub spec fn Situation.soonest_end(self, table: Timetable, id: LegId) -> Moment? {
  if @is_expected(table, id) { some(@now + 1m) } else { none }
}

// No trusted train can be forecast to have left an interchange before now, unless a report has it
// gone.
pub spec fn Situation.puts_off_departures(self, table: Timetable) -> Bool {
  every interchange in table.interchanges {
    id = interchange.leg
    if is_trusted(table, self, id) and @is_ahead(id) {
      id < @bounds.size and @bounds[id].earliest.departure >= @now
    }
  }
}

pub spec fn is_trusted(table: Timetable, situation: Situation, id: LegId) -> Bool {
  id < table.legs.size
    and table.legs[id].train < situation.positions.size
    and situation.positions[table.legs[id].train] is :not_due
      | :fresh(_)
      | :finished(_)
      | :not_running
}

// Whether the train was never reported, and should have finished by now even if it had waited for
// as long as it may. Most likely it ran before the reports that we have began.
pub fn Situation.is_unseen_and_over(self, table: Timetable, train: TrainId) -> Bool {
  claim result == @ran_unseen(table, train)

  limit = table.trains[train].waiting_limit
  @positions[train] is :missing
    and table.trains[train].legs.all(id => @now - table.legs[id].scheduled.arrival > limit)
}

// Where reports conflict, the one that has the train gone may be false.
pub fn Situation.may_not_have_left(self, table: Timetable, id: LegId) -> Bool {
  if @progress[id] is :cancelled(_) { return false }
  train = table.legs[id].train
  @positions[train].is_conflicting()
    or (@progress[id] is :ahead and not @is_unseen_and_over(table, train))
}

// The wait for a transfer or a clearance that counts from this leg's arrival.
pub fn Situation.wait_for(self, table: Timetable, id: LegId, gap: Duration) -> Wait {
  claim result.leg == id and result.gap == gap and result.soonest_end == @soonest_end(table, id)

  soonest_end: Moment? = if @is_yet_to_arrive(table, id) { @now + shortest_wait } else { none }
  Wait { leg: id, gap, soonest_end }
}

// This is false of a train in doubt, which is left as reported, since it has to be confirmed
// anyway.
fn Situation.is_yet_to_arrive(self, table: Timetable, id: LegId) -> Bool {
  @progress[id] is not :done(_) and not @positions[table.legs[id].train].needs_confirming()
}

// The legs that this one waits for, and that haven't arrived yet.
pub fn Situation.legs_waited_for(self, id: LegId) -> List<LegId> {
  @bounds[id].waits.map(wait => wait.leg).filter(leg => @progress[leg] is not :done(_))
}

// The trains that may be in this leg's way on a single track, or it in theirs, though neither is
// forecast to wait for the other.
pub fn Situation.rivals_of(self, table: Timetable, id: LegId) -> List<TrainId> {
  var trains = copy (@rivals.get(id) else [])
  if @progress[id] is :ahead and table.section_of[id] is some(section) {
    trains.extend(@disputed_users[section])
  }

  trains
}

// Every train whose position is in doubt, whether or not any advice relies on it.
pub fn Situation.trains_to_confirm(self, table: Timetable) -> List<TrainId> {
  claim every train, position in @positions {
    result.has(train)
      == (position is :stale(_) | :disputed(_, _) | :overrun(_, _, _) | :missing
        and not @ran_unseen(table, train))
  }

  var trains = List<TrainId>()
  for train, position in @positions {
    if position.needs_confirming() and not @is_unseen_and_over(table, train) { trains.push(train) }
  }

  trains
}

// The connections whose feeders still get to the interchange.
pub fn Situation.running_connections(self, interchange: Interchange) -> List<Connection> {
  interchange.connections.filter(connection => @progress[connection.feeder] is not :cancelled(_))
}

// Those that count, in the timetable's order of trains.
pub fn Situation.cancellations(self, table: Timetable) -> List<Cancellation> {
  table.trains.filter_map(train => {
    :cancelled(cancellation) = @progress[train.legs[train.legs.size - 1]] else return none
    cancellation
  })
}

// An event that the train has passed with no report that counts is given the time of the next that
// has one. That can only be too late, so it never cuts a transfer short.
fn Situation.follow_train(
  edit self,
  table: Timetable,
  book: Logbook,
  train: TrainId,
  furthest: Report,
) {
  proved require @fits(table)
    and train < table.trains.size
    and @positions[train].furthest() == furthest
  proved require is_latest_unless_conflicting(table, book, train, @positions[train])
  claim @fits(table) and every id, leg in table.legs {
    if leg.train == train {
      @follows(table, book, id) and @bounds[id].waits.is_empty() and not @is_cancelled(id)
    } else {
      @progress[id] == (old @progress)[id] and @bounds[id] == (old @bounds)[id]
    }
  }

  route = table.trains[train].legs
  own = book.counted_reports(table.trains[train], @positions[train])
  var next: Report? = none
  for index, id in reverse route {
    invariant every done in index..route.size {
      @follows(table, book, route[done])
        and @bounds[route[done]].waits.is_empty()
        and not @is_cancelled(route[done])
    }

    invariant every other, leg in table.legs {
      leg.train == train
        or (@progress[other] == (old @progress)[other] and @bounds[other] == (old @bounds)[other])
    }

    invariant match next {
      some(report) => any done in index..route.size {
        counts_at(table, book, @positions[train], route[done], report)
      }
      none => every done in index..route.size {
        counts_nothing_at(table, book, @positions[train], route[done])
      }
    }

    proof furthest_report_counts(table, book, train, @positions[train], id)
    arrival = own.find(id, :arrived) else next
    departure = own.find(id, :departed) else arrival
    @progress[id] = if arrival is some(report) {
      :done(report)
    } else if departure is none {
      :ahead
    } else {
      :under_way
    }

    // What hadn't happened when the train was last seen can't happen before that.
    earliest = Times {
      departure: departure?.actual else furthest.seen_at,
      arrival: arrival?.actual else furthest.seen_at,
    }

    @bounds[id] = Bounds { earliest, has_arrived: arrival is not none }
    next = own.find(id, :standing) else departure
  }
}

// The reports can't say whether a train has come in since it was last seen. So where passengers
// change from it, or it leaves a single track, it's taken to be still on its way.
fn Situation.put_off_arrivals(edit self, table: Timetable) {
  claim @puts_off_feeders(table) and @puts_off_exits(table)
  claim @only_puts_off_arrivals(table, old self)

  for interchange in table.interchanges {
    for connection in interchange.connections { @put_off_arrival(table, connection.feeder) }
  }

  for section in table.sections {
    for passage in section.passages { @put_off_arrival(table, passage.exit) }
  }
}

fn Situation.put_off_arrival(edit self, table: Timetable, id: LegId) {
  if not @is_yet_to_arrive(table, id) { return }
  @bounds[id].earliest.arrival = max(@bounds[id].earliest.arrival, @now)
}

// A departure that gets advice is taken to be still to come, so all that follows it has to be too.
fn Situation.put_off_departures(edit self, table: Timetable) {
  claim @puts_off_departures(table)
  claim @bounds.size == (old @bounds).size and every id, before in old @bounds {
    after = @bounds[id]
    after.waits == before.waits
      and after.has_arrived == before.has_arrived
      and after.earliest.arrival == before.earliest.arrival
      and (after.earliest.departure == before.earliest.departure
        or (@may_put_off_departure(table, id)
          and before.earliest.departure < after.earliest.departure
          and after.earliest.departure == @now))
  }

  for interchange in table.interchanges {
    id = interchange.leg
    if @progress[id] is :ahead and not @positions[table.legs[id].train].needs_confirming() {
      @bounds[id].earliest.departure = max(@bounds[id].earliest.departure, @now)
    }
  }
}

fn Situation.link_stops(edit self, table: Timetable) {
  claim @has_times_of(old self)
  claim every id: LegId {
    every wait: Wait {
      @has_wait(id, wait) == ((old self).has_wait(id, wait) or @is_stop(table, id, wait))
    }
  }

  for id, leg in table.legs {
    invariant every other: LegId {
      every wait: Wait {
        @has_wait(other, wait)
          == ((old self).has_wait(other, wait) or (other < id and @is_stop(table, other, wait)))
      }
    }

    if table.previous_leg(id) is some(previous) {
      @add_wait(id, Wait { leg: previous, gap: leg.shortest_stop })
    }
  }
}

// The passages that are still to enter the section.
fn Situation.queue(self, table: Timetable, section: Section) -> List<Passage> {
  proved require @fits(table) and table.sections.has(section)
  claim every passage: Passage {
    result.has(passage) == (section.passages.has(passage) and @is_queuing(table, section, passage))
  }

  claim every later in 0..result.size {
    every earlier in 0..later { result[earlier].entry < result[later].entry }
  }

  latest = section.passages.last_where(passage => @progress[passage.entry].has_left())
  section.passages.filter(passage => {
    // Otherwise one train that we never heard of would stay at the head of the queue all day.
    was_passed = latest is some(entered) and entered.entry > passage.entry
    is_gone = was_passed and @is_unseen_and_over(table, table.legs[passage.entry].train)
    @progress[passage.entry] is :ahead and not is_gone
  })
}

// Trains take a single track in their scheduled order, after those that have entered it already,
// even out of turn.
fn Situation.link_meetings(edit self, table: Timetable, section: Section) {
  proved require @fits(table) and table.sections.has(section)
  claim @has_times_of(old self)
  claim every id: LegId {
    every wait: Wait {
      @has_wait(id, wait)
        == ((old self).has_wait(id, wait) or (old self).is_meeting(table, section, id, wait))
    }
  }

  queue = @queue(table, section)
  var in_front = section.passages.filter(passage => @progress[passage.entry].has_left())
  for index, passage in queue {
    invariant index == queue.size or every front: Passage {
      in_front.has(front)
        == (section.passages.has(front)
          and (old self).is_in_front(table, section, front, queue[index]))
    }

    invariant every id: LegId {
      every wait: Wait {
        @has_wait(id, wait)
          == ((old self).has_wait(id, wait)
            or ((old self).is_meeting(table, section, id, wait)
              and (index == queue.size or id < queue[index].entry)))
      }
    }

    @queue_behind(table, passage, in_front, section.clearance)
    in_front = [passage]
  }

  first = queue.first() else return
  due = queue.filter(passage => table.legs[passage.entry].scheduled.departure <= @now)
  @rivals[first.entry] = due.map(passage => table.legs[passage.entry].train)
}

fn Situation.queue_behind(
  edit self,
  table: Timetable,
  passage: Passage,
  in_front: [Passage],
  clearance: Duration,
) {
  claim @has_times_of(old self)
  claim every id: LegId {
    every wait: Wait {
      @has_wait(id, wait)
        == ((old self).has_wait(id, wait)
          or (id == passage.entry
            and @is_ahead(id)
            and wait.gap == clearance
            and wait.soonest_end == @soonest_end(table, wait.leg)
            and any front in in_front { front.exit == wait.leg }))
    }
  }

  for front in in_front {
    @add_wait(passage.entry, @wait_for(table, front.exit, clearance))
  }
}

fn Situation.disputed_users_of(
  self,
  table: Timetable,
  book: Logbook,
  section: Section,
) -> List<TrainId> {
  section.passages.filter_map(passage => {
    exit = table.legs[passage.exit]
    furthest_back = match @positions[exit.train] {
      :disputed(_, newer) => newer.scheduled
      :overrun(_, newest, cancellation) =>
        min(newest.scheduled, table.legs[cancellation.leg].scheduled.departure)
      else => return none
    }

    if not @progress[passage.entry].has_left() { return none }

    // It may still be on the track, or have come off it later than was reported.
    is_disputed = furthest_back < exit.scheduled.arrival
      or book.contradicts_arrival(table.trains[exit.train], passage.exit)
    if is_disputed { exit.train } else { none }
  })
}

// A leg that has left, or is cancelled, waits for nothing.
fn Situation.add_wait(edit self, id: LegId, wait: Wait) {
  claim @has_times_of(old self)
  claim every leg: LegId {
    every other: Wait {
      @has_wait(leg, other)
        == ((old self).has_wait(leg, other) or (leg == id and other == wait and @is_ahead(id)))
    }
  }

  if @progress[id] is not :ahead { return }
  @bounds[id].waits.push(wait)
  @followers[wait.leg].push(Follower { leg: id, gap: wait.gap })
}
