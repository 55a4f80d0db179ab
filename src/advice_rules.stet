// What's proved of a plan.
part of advice

spec fn Plan.is_sound(self, table: Timetable, situation: Situation) -> Bool {
  is_forecast(table, situation, @holds, @times) and every one in @advice {
    one.leg < table.legs.size
      and one.is_not_early(table)
      and one.gives_transfer_time(table, situation, @holds, @times)
      and one.confirms_doubts(table, situation)
      and one.asks_only_in_doubt(situation)
      and one.is_followed_in(@times)
      and (one.verdict is :confirm or one.departure >= situation.now)
  }
}

spec fn Plan.soonest(self, situation: Situation, leg: LegId) -> Moment {
  if leg < @times.size { max(@times[leg].departure, situation.now) } else { situation.now }
}

spec fn Plan.holds_as_advised(self) -> Bool {
  every id, hold in @holds {
    hold is not some(until) or any one in @advice {
      one.leg == id and one.verdict is :hold and one.departure == until
    }
  }
}

spec fn Plan.covers(self, situation: Situation, interchange: Interchange) -> Bool {
  any one in @advice {
    one.leg == interchange.leg
      and one.transfers.map(transfer => transfer.connection)
        == running_connections(situation, interchange)
  }
}

spec fn running_connections(situation: Situation, interchange: Interchange) -> [Connection] {
  interchange.connections.filter(connection => not situation.is_cancelled(connection.feeder))
}

spec fn is_coming_up(table: Timetable, situation: Situation, id: LegId, ahead: Duration) -> Bool {
  is_still_there(table, situation, id)
    and table.legs[id].scheduled.departure <= situation.now + ahead
}

spec fn may_be_waiting(table: Timetable, situation: Situation, id: LegId, ahead: Duration) -> Bool {
  situation.is_ahead(id)
    and is_within_limit(table, id, situation.now)
    and table.legs[id].scheduled.departure <= situation.now + ahead
}

spec fn is_still_there(table: Timetable, situation: Situation, id: LegId) -> Bool {
  id < table.legs.size
    and situation.is_ahead(id)
    and not situation.ran_unseen(table, table.legs[id].train)
}

spec fn is_forecast(
  table: Timetable,
  situation: Situation,
  holds: [Moment?],
  times: [Times],
) -> Bool {
  has_no_cycle(situation.bounds) and settles_all(table.legs, situation.bounds, holds, times)
}

// Neither the advice nor any wait that it describes has a train leaving before its time.
spec fn Advice.is_not_early(self, table: Timetable) -> Bool {
  is_on_or_after_schedule(table, @leg, @departure) and every transfer in @transfers {
    every delay in transfer.delays {
      is_on_or_after_schedule(table, delay.leg, delay.times.departure)
    }
  }
}

spec fn is_on_or_after_schedule(table: Timetable, id: LegId, departure: Moment) -> Bool {
  id < table.legs.size and departure >= table.legs[id].scheduled.departure
}

// A hold is the longest of the waits that are allowed, and is part of the forecast. Everyone who is
// said to make the train has their whole transfer time, by the forecast with every hold in it.
spec fn Advice.gives_transfer_time(
  self,
  table: Timetable,
  situation: Situation,
  holds: [Moment?],
  times: [Times],
) -> Bool {
  is_real_hold = @leg < holds.size
    and holds[@leg] is some(until)
    and until >= @departure
    and (any transfer in @transfers {
      transfer.outcome is :can_wait and transfer.until == @departure
    })
    and every transfer in @transfers {
      transfer.outcome is not :can_wait or transfer.until <= @departure
    }

  (@verdict is not :hold or is_real_hold) and every transfer in @transfers {
    transfer.is_true_to(table, situation, times)
      and (@verdict is :confirm
        or transfer.outcome is not (:can_wait | :needs_no_wait)
        or transfer.ready <= @departure)
  }
}

spec fn Transfer.is_true_to(self, table: Timetable, situation: Situation, times: [Times]) -> Bool {
  changed = @arrival + @connection.transfer
  @connection.feeder < times.size
    and @arrival == times[@connection.feeder].arrival
    and @ready == max(changed, situation.soonest_end(table, @connection.feeder) else changed)
    and 0s <= @until - @ready < 1m
}

spec fn Advice.waits_just_long_enough(self) -> Bool {
  @verdict is not :hold
    or ((every transfer in @transfers {
      transfer.outcome is not :can_wait or transfer.ready <= @departure
    })
      and any transfer in @transfers {
        transfer.outcome is :can_wait and @departure - transfer.ready < 1m
      })
}

spec fn Advice.is_followed_in(self, times: [Times]) -> Bool {
  @verdict is :confirm or (@leg < times.size and times[@leg].departure >= @departure)
}

// Advice to hold or release counts transfer time from the past only if a report has the feeder in.
spec fn Advice.assumes_no_past_arrival(self, situation: Situation) -> Bool {
  @verdict is :confirm or every transfer in @transfers {
    feeder = transfer.connection.feeder
    transfer.arrival >= situation.now
      or (feeder < situation.progress.size and situation.progress[feeder] is :done(_))
  }
}

// If passengers are said to make the train, and no report has their feeder in, it stays for at
// least another minute.
spec fn Advice.leaves_nobody_behind(self, situation: Situation) -> Bool {
  @verdict is :confirm or @departure >= situation.now + 1m or every transfer in @transfers {
    feeder = transfer.connection.feeder
    transfer.outcome is not (:can_wait | :needs_no_wait)
      or (feeder < situation.progress.size and situation.progress[feeder] is :done(_))
  }
}

// There's no advice to hold or release while the train, a feeder or a train that a wait would delay
// is in doubt. That includes a wait to the whole minute that was ruled out.
spec fn Advice.confirms_doubts(self, table: Timetable, situation: Situation) -> Bool {
  @verdict is :confirm
    or (is_trusted(table, situation, @leg) and every transfer in @transfers {
      is_trusted(table, situation, transfer.connection.feeder)
        and every delay in transfer.delays + transfer.delays_if_rounded {
          is_trusted(table, situation, delay.leg)
        }
    })
}

// It's a request to confirm just when a train that it lists is in doubt, and then lists at most 20.
spec fn Advice.asks_only_in_doubt(self, situation: Situation) -> Bool {
  (@verdict is :confirm) == has_one_in_doubt(situation, @relies_on.listed)
    and (@verdict is not :confirm or @relies_on.listed.size <= 20)
}

spec fn spares_trains(
  table: Timetable,
  situation: Situation,
  before: [Times],
  after: [Times],
) -> Bool {
  before.size == table.legs.size
    and after.size == table.legs.size
    and every id in 0..table.legs.size {
      if after[id].departure > before[id].departure {
        is_within_limit(table, id, after[id].departure) and is_trusted(table, situation, id)
      }
    }
}

spec fn is_within_limit(table: Timetable, id: LegId, departure: Moment) -> Bool {
  id < table.legs.size
    and table.legs[id].train < table.trains.size
    and departure - table.legs[id].scheduled.departure
      <= table.trains[table.legs[id].train].waiting_limit
}

// No hold or release takes a feeder to be in, on the word of a report that's older than one which
// has it still on its way.
pub proof fn transfer_counts_from_no_contradicted_arrival(
  table: Timetable,
  book: Logbook,
  now: Moment,
  stale_after: Duration,
  ahead: Duration,
  one: Advice,
  transfer: Transfer,
) {
  require book.strands_no_train(table)

  spec situation = Situation(table, book, now, stale_after)
  spec plan = Plan(table, situation, ahead)
  spec feeder = transfer.connection.feeder

  require plan.advice.has(one) and one.verdict is not :confirm and one.transfers.has(transfer)

  claim if situation.progress[feeder] is :done(report) {
    not book.was_seen_short_of(
      table.trains[table.legs[feeder].train],
      feeder,
      :arrived,
      report.seen_at,
    )
  }
}

// No train is released onto a single track on the strength of a guess that another has come off it.
// The other is any trusted train that has entered the track, or is due onto it first.
pub proof fn release_waits_for_track(
  table: Timetable,
  book: Logbook,
  now: Moment,
  stale_after: Duration,
  ahead: Duration,
  section: Section,
  passage: Passage,
  other: Passage,
  one: Advice,
) {
  require book.strands_no_train(table)

  spec situation = Situation(table, book, now, stale_after)
  spec plan = Plan(table, situation, ahead)

  require table.sections.has(section)
    and section.passages.has(passage)
    and section.passages.has(other)
  require situation.is_expected(table, other.exit)
  require situation.has_left(other.entry)
    or (situation.is_ahead(other.entry) and other.entry < passage.entry)
  require plan.advice.has(one) and one.verdict is :release and one.leg == passage.entry

  claim one.departure >= now + max(section.clearance, 1m)

  prove is_still_there(table, situation, passage.entry)
  keeps_track_clear(table, book, situation, plan.holds, plan.times, section, passage, other)
}

// Whatever is cancelled, a release waits for every train that a report or an answer has on the
// track, and at least a minute from now if that train is trusted and isn't reported off it.
pub proof fn cancelling_frees_no_track(
  table: Timetable,
  book: Logbook,
  now: Moment,
  stale_after: Duration,
  ahead: Duration,
  section: Section,
  passage: Passage,
  other: Passage,
  one: Advice,
) {
  require book.strands_no_train(table)

  spec situation = Situation(table, book, now, stale_after)
  spec plan = Plan(table, situation, ahead)

  require table.sections.has(section)
    and section.passages.has(passage)
    and section.passages.has(other)
  require book.is_gone_from(table.trains[table.legs[other.entry].train], other.entry)
  require plan.advice.has(one) and one.verdict is :release and one.leg == passage.entry

  claim not situation.is_cancelled(other.exit)
  claim one.departure >= plan.times[other.exit].arrival + section.clearance
  claim if situation.is_expected(table, other.exit) {
    one.departure >= now + max(section.clearance, 1m)
  }

  prove is_still_there(table, situation, passage.entry)
  cancels_whole_passage(table, book, situation, section, other)
  keeps_track_clear(table, book, situation, plan.holds, plan.times, section, passage, other)
}

// No wait delays a cancelled leg, so none is refused for the sake of its limit.
pub proof fn cancelled_leg_is_not_delayed(
  table: Timetable,
  book: Logbook,
  now: Moment,
  stale_after: Duration,
  ahead: Duration,
  one: Advice,
  transfer: Transfer,
  delay: Delay,
) {
  require book.strands_no_train(table)

  spec situation = Situation(table, book, now, stale_after)
  spec plan = Plan(table, situation, ahead)

  require plan.advice.has(one)
    and one.transfers.has(transfer)
    and (transfer.delays + transfer.delays_if_rounded).has(delay)

  claim not situation.is_cancelled(delay.leg)

  spec holds = held_before(plan.holds, one.leg)
  prove is_still_there(table, situation, one.leg)
  prove are_judged(table, situation, one.leg, one.transfers, holds)
  prove if situation.is_cancelled(delay.leg) { situation.bounds[delay.leg].waits.is_empty() } by {
    cancelled_leg_waits_for_nothing(table, situation, delay.leg)
  }

  // Taking the two lists one at a time keeps the search short.
  prove if transfer.delays.has(delay) { not situation.is_cancelled(delay.leg) }
  prove if transfer.delays_if_rounded.has(delay) { not situation.is_cancelled(delay.leg) }
}

// ## Which connections are kept

// The holds on departures that are scheduled before this one.
spec fn held_before(holds: [Moment?], leg: Int) -> [Moment?] {
  range_list(0, holds.size).map(id => if 0 <= id < min(leg, holds.size) { holds[id] } else { none })
}

spec fn are_judged(
  table: Timetable,
  situation: Situation,
  leg: LegId,
  transfers: [Transfer],
  holds: [Moment?],
) -> Bool {
  any before: List<Times> {
    is_forecast(table, situation, holds, before)
      and every transfer in transfers { transfer.is_judged(table, situation, leg, holds, before) }
  }
}

// The outcome gives the true reason, and the delays are exactly those that the wait would cause. A
// wait is refused only to the second, and is allowed to its whole minute unless that does harm.
spec fn Transfer.is_judged(
  self,
  table: Timetable,
  situation: Situation,
  leg: LegId,
  holds: [Moment?],
  before: [Times],
) -> Bool {
  if leg >= before.size or leg >= holds.size or not @is_true_to(table, situation, before) {
    return false
  }

  if @ready <= max(before[leg].departure, situation.now) {
    return @outcome is :needs_no_wait and @delays.is_empty() and @delays_if_rounded.is_empty()
  }

  if not is_tried(table, situation, leg, holds, before, @until, @outcome, @delays) { return false }
  if @outcome is not :can_wait { return @until == @ready and @delays_if_rounded.is_empty() }

  minute = @ready.round_up(1m)
  if @until == minute { return @delays_if_rounded.is_empty() }
  @until == @ready and any refusal: Outcome {
    refusal is not :can_wait
      and is_tried(table, situation, leg, holds, before, minute, refusal, @delays_if_rounded)
  }
}

// This is what would come of holding the leg until then.
spec fn is_tried(
  table: Timetable,
  situation: Situation,
  leg: LegId,
  holds: [Moment?],
  before: [Times],
  until: Moment,
  outcome: Outcome,
  delays: [Delay],
) -> Bool {
  if not is_within_limit(table, leg, until) {
    return outcome is :over_own_limit and delays.is_empty()
  }

  leg < holds.size and any after: List<Times> {
    is_forecast(table, situation, holds.with_item_at(leg, some(until)), after)
      and lists_changes(delays, before, after)
      and match outcome {
        :can_wait => true
        :over_limit => puts_over_limit(table, before, after)
        :delays_a_feeder => delays_a_feeder(table, situation, leg, before, after)
        :needs_no_wait | :over_own_limit => false
      }
  }
}

spec fn lists_changes(delays: [Delay], before: [Times], after: [Times]) -> Bool {
  after.size <= before.size
    and (every delay in delays {
      delay.leg < after.size
        and delay.times == after[delay.leg]
        and delay.times != before[delay.leg]
    })
    and every id in 0..after.size {
      after[id] == before[id] or any delay in delays { delay.leg == id }
    }
}

spec fn puts_over_limit(table: Timetable, before: [Times], after: [Times]) -> Bool {
  any id in 0..min(before.size, after.size) {
    after[id].departure > before[id].departure
      and not is_within_limit(table, id, after[id].departure)
  }
}

spec fn delays_a_feeder(
  table: Timetable,
  situation: Situation,
  leg: LegId,
  before: [Times],
  after: [Times],
) -> Bool {
  any id in 0..min(before.size, after.size) {
    after[id].arrival > before[id].arrival and is_counted_on(table, situation, leg, id)
  }
}

// It feeds this departure, or an earlier one that's still there.
spec fn is_counted_on(table: Timetable, situation: Situation, leg: LegId, feeder: LegId) -> Bool {
  any interchange in table.interchanges {
    interchange.leg <= leg
      and is_still_there(table, situation, interchange.leg)
      and any connection in interchange.connections { connection.feeder == feeder }
  }
}

// ## What's known while one departure is weighed

spec fn Plan.is_weighed(
  self,
  table: Timetable,
  situation: Situation,
  interchange: Interchange,
  transfers: [Transfer],
  longest: Trial?,
) -> Bool {
  (every transfer in transfers {
    @describes(table, situation, interchange.leg, transfer)
      and (transfer.outcome is not :can_wait
        or (longest is some(trial) and transfer.until <= trial.until))
  })
    and (longest is not some(trial)
      or (@allows(table, situation, interchange, trial)
        and any transfer in transfers { trial.is_for(transfer, @times) }))
}

spec fn Plan.describes(
  self,
  table: Timetable,
  situation: Situation,
  leg: LegId,
  transfer: Transfer,
) -> Bool {
  leg < @times.size
    and transfer.is_true_to(table, situation, @times)
    and (transfer.outcome is :needs_no_wait)
      == (transfer.ready <= max(@times[leg].departure, situation.now))
    and every delay in transfer.delays {
      is_on_or_after_schedule(table, delay.leg, delay.times.departure)
    }
}

// The trial is this transfer's hold, and the transfer lists every leg that it changes.
spec fn Trial.is_for(self, transfer: Transfer, before: [Times]) -> Bool {
  transfer.outcome is :can_wait
    and transfer.until == @until
    and before.size == @times.size
    and every id in 0..@times.size {
      @times[id] == before[id] or any delay in transfer.delays { delay.leg == id }
    }
}

spec fn Plan.allows(
  self,
  table: Timetable,
  situation: Situation,
  interchange: Interchange,
  trial: Trial,
) -> Bool {
  is_forecast(table, situation, trial.holds, trial.times)
    and @times.size == table.legs.size
    and @holds.size == table.legs.size
    and interchange.leg < table.legs.size
    and (every id in 0..table.legs.size {
      trial.holds[id] == (if id == interchange.leg { some(trial.until) } else { @holds[id] })
    })
    and (every id in 0..table.legs.size {
      trial.times[id] == @times[id] or is_within_limit(table, id, trial.times[id].departure)
    })
    and (every id in 0..table.legs.size { is_no_earlier(trial.times[id], @times[id]) })
    and (every connection in interchange.connections {
      connection.feeder < @times.size
        and trial.times[connection.feeder].arrival == @times[connection.feeder].arrival
    })
    and every one in @advice {
      every transfer in one.transfers {
        transfer.connection.feeder < @times.size
          and trial.times[transfer.connection.feeder].arrival == transfer.arrival
      }
    }
}

spec fn Plan.keeps_connections(self, table: Timetable, situation: Situation) -> Bool {
  every one in @advice {
    are_judged(table, situation, one.leg, one.transfers, held_before(@holds, one.leg))
      and every transfer in one.transfers {
        is_counted_on(table, situation, one.leg, transfer.connection.feeder)
      }
  }
}

// A wait is refused for a feeder's sake only if it's one of these.
spec fn Plan.counts_on_feeders(
  self,
  table: Timetable,
  situation: Situation,
  interchange: Interchange,
) -> Bool {
  (every connection in interchange.connections {
    is_counted_on(table, situation, interchange.leg, connection.feeder)
  })
    and every one in @advice {
      every transfer in one.transfers {
        transfer.is_true_to(table, situation, @times)
          and is_counted_on(table, situation, interchange.leg, transfer.connection.feeder)
      }
    }
}

// At most, a release has changed its time or become a request to confirm.
spec fn Plan.has_same_weighing(self, before: [Advice]) -> Bool {
  @advice.size == before.size and every index, one in before {
    now = @advice[index]
    now == one
      or (one.verdict is :release
        and now.verdict is not :hold
        and now.leg == one.leg
        and now.transfers == one.transfers)
  }
}
