// Works out which trains' positions a piece of advice relies on.
import graph
import ./advice { Delay, Plan, Transfer }
import ./clearances { Clearances }
import ./situation { Situation }
import ./timetable { LegId, Timetable, TrainId }

// In an outage, a request to confirm may rely on nearly every train of the day.
pub const most_listed = 20

// The train itself, its feeders, the trains that a wait could reach, and every train that any of
// those may have to wait for on the way. If one of them may be held itself, then also whatever
// that decision relies on. And any train for whose passengers a wait may be refused, or whose
// clearance makes one of the advice's times later.
pub fn trains_relied_on(
  table: Timetable,
  situation: Situation,
  plan: Plan,
  leg: LegId,
  transfers: [Transfer],
) -> List<TrainId> {
  claim has_train_of(table, result, leg)
  claim every transfer in transfers {
    has_train_of(table, result, transfer.connection.feeder)
      and every delay in transfer.delays + transfer.delays_if_rounded {
        has_train_of(table, result, delay.leg)
      }
  }

  starts = legs_at_stake(table, situation, leg, transfers)
  at_stake = with_awaited_legs(table, situation, starts)
  legs = at_stake.keys()
  trains = legs.map(id => table.legs[id].train)

  // Without this step and the next, the search for a proof is long, and sometimes misses.
  prove every id in starts { has_train_of(table, trains, id) }
  rivals = legs.flat_map(id => situation.rivals_of(table, id))
  inherited =
    plan.advice.filter(earlier => at_stake.has(earlier.leg)).flat_map(earlier => earlier.relies_on)
  fed = transfers.flat_map(
    transfer => trains_fed_late(table, situation, leg, weighed_delays(transfer))
  )
  cleared = trains_cleared(table, situation, plan, transfers)
  relied_on = Set.of(trains + rivals + inherited + fed + cleared).keys()

  // Dropping the repeats loses no train.
  prove every id in starts { has_train_of(table, relied_on, id) }
  relied_on
}

// The trains that are reported off a single track, and whose clearances make a feeder later. Or
// they make a train so late that a wait doesn't delay it, which may be why the wait is allowed.
fn trains_cleared(
  table: Timetable,
  situation: Situation,
  plan: Plan,
  transfers: [Transfer],
) -> List<TrainId> {
  clearances = Clearances { table, situation, holds: plan.holds, times: plan.times }
  var trains = List<TrainId>()
  for transfer in transfers {
    trains.append(clearances.behind_arrival(transfer.connection.feeder))
    if transfer.outcome is not :can_wait { continue }

    delayed = Set.of(transfer.delays.map(delay => delay.leg))
    for id in legs_within_reach(table, situation, transfer.delays) {
      if not delayed.has(id) { trains.append(clearances.behind_departure(id)) }
    }
  }

  trains
}

// These legs, and all that they may have to wait for. The search ends once it has met a train in
// doubt and too many to list, since nothing more could change the request to confirm.
fn with_awaited_legs(table: Timetable, situation: Situation, starts: [LegId]) -> Set<LegId> {
  var trains = Set<TrainId>(), has_doubt = false
  graph.reachable(starts, id => {
    train = table.legs[id].train
    if trains.size <= most_listed { trains.add(train) }
    if situation.positions[train].needs_confirming() { has_doubt = true }
    if has_doubt and trains.size > most_listed { [] } else { situation.awaited_legs(id) }
  })
}

// If any of the trains is in doubt, this keeps just one more than can be listed, and sees that one
// in doubt is listed.
pub fn shortlist(situation: Situation, take trains: List<TrainId>) -> List<TrainId> {
  first =
    trains.find_where(train => situation.positions[train].needs_confirming()) else return trains
  if first >= most_listed { trains.swap(first, most_listed - 1) }
  copy trains.first_items(most_listed + 1)
}

// The trains that are due out before this leg, and whose feeders its wait would delay. Whether the
// wait is allowed depends on whether they've gone.
fn trains_fed_late(
  table: Timetable,
  situation: Situation,
  leg: LegId,
  delays: [Delay],
) -> List<TrainId> {
  var trains = List<TrainId>()
  for delay in delays.filter(delay => delay.leg < leg) {
    for interchange in table.interchanges {
      if interchange.leg < leg
          and interchange.connections.any(connection => connection.feeder == delay.leg)
          and situation.may_not_have_left(table, interchange.leg) {
        trains.push(table.legs[interchange.leg].train)
      }
    }
  }

  trains
}

fn legs_at_stake(
  table: Timetable,
  situation: Situation,
  leg: LegId,
  transfers: [Transfer],
) -> List<LegId> {
  claim result.has(leg)
  claim every transfer in transfers {
    result.has(transfer.connection.feeder)
      and every delay in transfer.delays + transfer.delays_if_rounded { result.has(delay.leg) }
  }

  feeders = transfers.map(transfer => transfer.connection.feeder)
  delays = transfers.flat_map(transfer => weighed_delays(transfer))
  [leg] + feeders + delays.map(delay => delay.leg) + legs_within_reach(table, situation, delays)
}

// The legs that these delays would hold up if they were on time. The forecast may spare one only
// because it has that train late anyway, and then that train's position matters.
fn legs_within_reach(table: Timetable, situation: Situation, delays: [Delay]) -> List<LegId> {
  var legs = List<LegId>()
  for delay in delays {
    for follower in situation.followers[delay.leg] {
      if delay.times.arrival + follower.gap > table.legs[follower.leg].scheduled.departure {
        legs.push(follower.leg)
      }
    }
  }

  legs
}

// The delays of each wait that the outcome depends on.
fn weighed_delays(transfer: Transfer) -> List<Delay> {
  transfer.delays + transfer.delays_if_rounded
}

spec fn has_train_of(table: Timetable, trains: [TrainId], id: LegId) -> Bool {
  id < table.legs.size and trains.has(table.legs[id].train)
}
