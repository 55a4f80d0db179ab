// Decides which departures to hold. They're weighed in scheduled order, and each is weighed on top
// of the holds before it, so that the advice can all be followed together.
part advice_rules

import ./forecast { forecast, has_no_cycle, holds_only_delay, is_no_earlier, settles_all }
import ./reliance { Reliance, has_one_in_doubt }
import ./reports { Logbook }
import ./situation {
  Situation, cancelled_leg_waits_for_nothing, cancels_whole_passage, is_trusted, keeps_track_clear,
}
import ./timetable { Connection, Interchange, LegId, Passage, Section, Times, Timetable, TrainId }

// A leg that a wait would make later, and its times then.
pub data Delay { leg: LegId, times: Times }

pub type Outcome =
  | needs_no_wait
  | can_wait
  | over_own_limit   // the held train would pass its limit right here
  | over_limit       // a train would pass its limit as the wait spreads
  | delays_a_feeder  // the wait would spread to a train whose arrival some advice counts on

// What would become of one feeder's passengers. They're `ready` once they've changed trains.
pub data Transfer {
  connection: Connection,
  arrival: Moment,
  ready: Moment,
  until: Moment,  // `ready`, rounded up to a whole minute if that wait is needed and allowed
  outcome: Outcome,
  delays: List<Delay>,  // empty if no wait is needed, or if it's over the train's own limit

  // If the train can wait only to the second, the delays that ruled out the whole minute.
  delays_if_rounded: List<Delay> = [],
}

pub type Verdict = hold | release | confirm

pub data Advice {
  leg: LegId,
  verdict: Verdict,
  departure: Moment,
  transfers: List<Transfer>,  // for each feeder that isn't cancelled
  relies_on: Reliance,
}

pub type Plan {
  pub readonly advice: List<Advice>,
  pub readonly holds: List<Moment?>,  // for each leg
  pub readonly times: List<Times>,    // the forecast, if all the advice is followed
}

// A hold that has been tried out, and the forecast with it.
data Trial { until: Moment, holds: List<Moment?>, times: List<Times> }

// Advises on each departure that hasn't happened and is scheduled within `ahead` from now.
pub fn Plan.new(table: Timetable, situation: Situation, ahead: Duration) -> Plan {
  proved require situation.puts_off_feeders(table) and situation.puts_off_departures(table)
  proved require has_no_cycle(situation.bounds)
  claim result.is_sound(table, situation)
  claim every one in result.advice { one.assumes_no_past_arrival(situation) }
  claim every one in result.advice { one.leaves_nobody_behind(situation) }

  // No hold ends before its passengers are ready, or as much as a minute after.
  claim every one in result.advice { one.waits_just_long_enough() }

  // No connection is given up unless holding for it, on top of the earlier holds, would do harm.
  // Nor does a wait keep its seconds unless its whole minute would.
  claim every one in result.advice {
    are_judged(table, situation, one.leg, one.transfers, held_before(result.holds, one.leg))
  }

  // A train is held only as advised, and a released train leaves as soon as it can.
  claim result.holds_as_advised()
  claim every one in result.advice {
    one.verdict is not :release or one.departure == result.soonest(situation, one.leg)
  }

  // No advice counts on a train leaving sooner than that train is told to.
  claim every one in result.advice { one.is_followed_in(result.times) }

  // No departure that's coming up is left out, and nor is any of its feeders that runs.
  claim every interchange in table.interchanges {
    if is_coming_up(table, situation, interchange.leg, ahead) {
      result.covers(situation, interchange)
    }
  }

  // Nor is a train forgotten while it could still be waiting within its limit.
  claim every interchange in table.interchanges {
    if may_be_waiting(table, situation, interchange.leg, ahead) {
      result.covers(situation, interchange)
    }
  }

  // There's no advice on a train that has left or is cancelled, or on one that's far off.
  claim every one in result.advice { is_coming_up(table, situation, one.leg, ahead) }

  // With all the holds in place, any train that they make later is within its waiting limit, and
  // its position isn't in doubt.
  claim spares_trains(
    table,
    situation,
    forecast(table.legs, situation.bounds, no_holds(table)),
    result.times,
  )

  holds = no_holds(table)
  var plan = Plan { advice: [], holds, times: forecast(table.legs, situation.bounds, holds) }
  for index, interchange in table.interchanges {
    invariant plan.is_sound(table, situation) and plan.holds_as_advised()
    invariant every one in plan.advice {
      any done in 0..index { table.interchanges[done].leg == one.leg }
    }

    // A later hold leaves the reasons for earlier advice true, and no advice is dropped.
    invariant plan.keeps_connections(table, situation)
    invariant every done in table.interchanges[..index] {
      if is_coming_up(table, situation, done.leg, ahead) { plan.covers(situation, done) }
    }

    if is_open(table, situation, interchange.leg, ahead) {
      plan.advise(table, situation, interchange)
    }
  }

  spec weighed = plan.advice
  for index in 0..plan.advice.size {
    // This pass changes no hold, and no outcome for a feeder's passengers.
    invariant plan.is_sound(table, situation) and plan.has_same_weighing(weighed)

    if plan.advice[index].verdict is :release { plan.settle_release(table, situation, index) }
  }

  plan
}

fn no_holds(table: Timetable) -> List<Moment?> { List.filled(table.legs.size, none) }

fn is_open(table: Timetable, situation: Situation, id: LegId, ahead: Duration) -> Bool {
  claim result == is_coming_up(table, situation, id, ahead)

  leg = table.legs[id]
  situation.progress[id] is :ahead
    and leg.scheduled.departure <= situation.now + ahead
    and not situation.is_unseen_and_over(table, leg.train)
}

fn Plan.advise(edit self, table: Timetable, situation: Situation, interchange: Interchange) {
  proved require @is_sound(table, situation) and @holds_as_advised()
  proved require situation.puts_off_departures(table)
  proved require every one in @advice { one.leg < interchange.leg }
  proved require @keeps_connections(table, situation)
  proved require table.interchanges.has(interchange)
    and is_still_there(table, situation, interchange.leg)
  claim @keeps_connections(table, situation)
  claim @is_sound(table, situation) and @holds_as_advised()
  claim @advice.size == (old @advice).size + 1
    and @advice[..@advice.size - 1] == old @advice
    and @advice[@advice.size - 1].leg == interchange.leg
  claim spares_trains(table, situation, old @times, @times)
  claim @covers(situation, interchange) and every one in old @advice { @advice.has(one) }

  (transfers, longest) = @weigh_all(table, situation, interchange)
  prove held_before(@holds, interchange.leg) == @holds
  leg = interchange.leg
  relies_on = reliance.of_weighing(table, situation, self, leg, transfers)
  verdict = verdict_for(situation, relies_on, has_wait: longest is not none)
  var advice = Advice {
    leg,
    verdict,
    departure: @next_departure(situation, leg),
    transfers,
    relies_on,
  }

  if verdict is :hold and longest is some(trial) {
    advice.departure = trial.until
    @holds = trial.holds
    @times = trial.times
  }

  prove advice.confirms_doubts(table, situation) and advice.asks_only_in_doubt(situation)
  prove advice.is_not_early(table) and advice.gives_transfer_time(table, situation, @holds, @times)
  prove every leg_id in 0..=leg {
    held_before(@holds, leg_id) == held_before(old @holds, leg_id)
  }

  @advice.push(advice)
}

// A released train may be queuing behind one that was weighed, and held, after it. So its time, and
// what that relies on, are known only once every hold is in place.
fn Plan.settle_release(edit self, table: Timetable, situation: Situation, index: Size) {
  proved require @is_sound(table, situation)
  proved require index < @advice.size and @advice[index].verdict is :release
  claim @is_sound(table, situation)
  claim @has_same_weighing(old @advice)
  claim every other, one in old @advice { other == index or @advice[other] == one }
  claim @advice[index].departure == @soonest(situation, @advice[index].leg)

  departure = @next_departure(situation, @advice[index].leg)
  relies_on = reliance.of_release(table, situation, self, index)

  edit advice = @advice[index]
  advice.departure = departure
  advice.verdict = verdict_for(situation, relies_on, has_wait: false)
  advice.relies_on = relies_on
}

fn verdict_for(situation: Situation, relies_on: Reliance, has_wait: Bool) -> Verdict {
  if not relies_on.in_doubt(situation).is_empty() { return :confirm }
  if has_wait { :hold } else { :release }
}

// A train that's still there can't leave in the past.
fn Plan.next_departure(self, situation: Situation, leg: LegId) -> Moment {
  max(@times[leg].departure, situation.now)
}

// Also returns the longest hold that's allowed, which serves the passengers of the shorter ones
// too.
fn Plan.weigh_all(
  self,
  table: Timetable,
  situation: Situation,
  interchange: Interchange,
) -> (List<Transfer>, Trial?) {
  proved require is_forecast(table, situation, @holds, @times)
  proved require @counts_on_feeders(table, situation, interchange)
  claim result.0.map(transfer => transfer.connection) == running_connections(situation, interchange)
  claim every transfer in result.0 {
    transfer.is_judged(table, situation, interchange.leg, @holds, @times)
  }

  claim @is_weighed(table, situation, interchange, result.0, result.1)

  var transfers = List<Transfer>(), longest: Trial? = none
  for connection in situation.running_connections(interchange) {
    (transfer, allowed) = @weigh(table, situation, interchange, connection)
    transfers.push(transfer)
    if allowed is some(trial) and (longest is not some(other) or trial.until > other.until) {
      longest = trial
    }
  }

  (transfers, longest)
}

// Also returns the hold for this connection, if it needs one and may have it.
fn Plan.weigh(
  self,
  table: Timetable,
  situation: Situation,
  interchange: Interchange,
  connection: Connection,
) -> (Transfer, Trial?) {
  proved require is_forecast(table, situation, @holds, @times)
  proved require @counts_on_feeders(table, situation, interchange)
  claim result.0.is_judged(table, situation, interchange.leg, @holds, @times)
  claim result.0.connection == connection
    and @describes(table, situation, interchange.leg, result.0)
  claim (result.0.outcome is :can_wait) == (result.1 is not none)
  claim if result.1 is some(trial) {
    trial.is_for(result.0, @times) and @allows(table, situation, interchange, trial)
  }

  arrival = @times[connection.feeder].arrival
  ready = situation.wait_for(table, connection.feeder, connection.transfer).end(@times)
  transfer = Transfer {
    connection,
    arrival,
    ready,
    until: ready,
    outcome: :needs_no_wait,
    delays: [],
  }

  if ready <= @next_departure(situation, interchange.leg) { return (transfer, none) }

  minute = ready.round_up(1m)
  (rounded, rounded_trial) =
    @try_wait(table, situation, interchange, Transfer { ..transfer, until: minute })
  if rounded_trial is not none or minute == ready { return (rounded, rounded_trial) }

  // Rounding never costs these passengers their train, so the wait is weighed to the second too.
  (exact, exact_trial) = @try_wait(table, situation, interchange, transfer)
  if exact_trial is none { return (exact, none) }
  (Transfer { ..exact, delays_if_rounded: rounded.delays }, exact_trial)
}

// Fills in the outcome and the delays of waiting until the transfer's `until`. Also returns that
// hold, if it's allowed.
fn Plan.try_wait(
  self,
  table: Timetable,
  situation: Situation,
  interchange: Interchange,
  transfer: Transfer,
) -> (Transfer, Trial?) {
  proved require is_forecast(table, situation, @holds, @times)
  proved require @counts_on_feeders(table, situation, interchange)
  proved require interchange.leg < @times.size
    and transfer.until > @times[interchange.leg].departure
  proved require transfer.delays.is_empty()
  claim result.0 == Transfer { ..transfer, outcome: result.0.outcome, delays: result.0.delays }
  claim is_tried(
    table, situation, interchange.leg, @holds, @times, transfer.until, result.0.outcome,
    result.0.delays,
  )
  claim result.0.outcome is not :needs_no_wait
  claim every delay in result.0.delays {
    is_on_or_after_schedule(table, delay.leg, delay.times.departure)
  }

  claim (result.0.outcome is :can_wait) == (result.1 is not none)
  claim if result.1 is some(trial) {
    trial.is_for(result.0, @times) and @allows(table, situation, interchange, trial)
  }

  (leg, until) = (interchange.leg, transfer.until)
  if is_over_limit(table, leg, until) {
    return (Transfer { ..transfer, outcome: :over_own_limit }, none)
  }

  var holds = @holds
  holds[leg] = until
  times = forecast(table.legs, situation.bounds, holds)
  proof holds_only_delay(table.legs, situation.bounds, @holds, @times, holds, times)
  delays = delays_between(@times, times)
  breaks_a_limit = delays.any(delay => is_over_limit(table, delay.leg, delay.times.departure))
  outcome: Outcome = if breaks_a_limit {
    :over_limit
  } else if @moves_a_feeder(interchange, times) {
    :delays_a_feeder
  } else {
    :can_wait
  }

  trial: Trial? = if outcome is :can_wait { Trial { until, holds, times } } else { none }
  (Transfer { ..transfer, outcome, delays }, trial)
}

pub fn is_over_limit(table: Timetable, id: LegId, departure: Moment) -> Bool {
  leg = table.legs[id]
  departure - leg.scheduled.departure > table.trains[leg.train].waiting_limit
}

fn delays_between(before: [Times], after: [Times]) -> List<Delay> {
  claim lists_changes(result, before, after)

  var delays = List<Delay>()
  for leg, times in after {
    if times != before[leg] { delays.push(Delay { leg, times }) }
  }

  delays
}

// A wait normally spreads only to later legs. It can reach a feeder that has been weighed already
// when the held train is on a single track out of turn, and the feeder is queuing for that track.
fn Plan.moves_a_feeder(self, interchange: Interchange, times: [Times]) -> Bool {
  interchange.connections.any(
    connection => times[connection.feeder].arrival != @times[connection.feeder].arrival
  )
    or @advice.any(
      advice => advice.transfers.any(
        transfer => times[transfer.connection.feeder].arrival != transfer.arrival
      )
    )
}
