// Works out which trains' positions a piece of advice relies on.
import graph
import ./advice { Advice, Delay, Plan, Transfer }
import ./clearances { Clearances }
import ./situation { Situation }
import ./timetable { LegId, Timetable, TrainId }

// In an outage, a request to confirm may rely on nearly every train of the day.
const most_listed = 20

// The trains whose positions could change some advice, beginning with its own and its feeders.
pub type Reliance {
  pub readonly listed: List<TrainId>,
  pub readonly has_others: Bool,  // there were too many to list
}

// Lists each train once. If any is in doubt, it lists only as many as fit, and that one among them.
fn Reliance.new(situation: Situation, trains: [TrainId], has_others: Bool) -> Reliance {
  claim (every train in trains { result.listed.has(train) })
    or (result.has_others and has_one_in_doubt(situation, result.listed))
  claim if has_one_in_doubt(situation, result.listed) { result.listed.size <= 20 }

  var listed = Set.of(trains).keys()
  doubted = listed.find_where(train => situation.positions[train].needs_confirming())
    else return Reliance { listed, has_others }

  if doubted >= most_listed { listed.swap(doubted, most_listed - 1) }
  Reliance {
    listed: copy listed.first_items(most_listed),
    has_others: has_others or listed.size > most_listed,
  }
}

pub fn Reliance.in_doubt(self, situation: Situation) -> List<TrainId> {
  @listed.filter(train => situation.positions[train].needs_confirming())
}

// The train itself, its feeders, the trains that a wait could reach, and every train that any of
// those may have to wait for on the way. If one of them may be held itself, then also whatever
// that decision relies on. And any train for whose passengers a wait may be refused, or whose
// clearance makes one of the advice's times later.
pub fn of_weighing(
  table: Timetable,
  situation: Situation,
  plan: Plan,
  leg: LegId,
  transfers: [Transfer],
) -> Reliance {
  claim result.accounts_for(table, situation, leg)
  claim every transfer in transfers {
    result.accounts_for(table, situation, transfer.connection.feeder)
      and every delay in transfer.delays + transfer.delays_if_rounded {
        result.accounts_for(table, situation, delay.leg)
      }
  }

  starts = legs_at_stake(table, situation, leg, transfers)
  at_stake = with_legs_waited_for(table, situation, starts)
  legs = at_stake.keys()
  trains = legs.map(id => table.legs[id].train)

  // Without this step and the next, the search for a proof is long, and sometimes misses.
  prove every id in starts { has_train_of(table, trains, id) }
  rivals = legs.flat_map(id => situation.rivals_of(table, id))
  (inherited, has_others) = inherited_from(at_stake, plan.advice)
  fed = transfers.flat_map(
    transfer => trains_fed_late(table, situation, leg, weighed_delays(transfer))
  )
  cleared = trains_cleared(table, situation, plan, transfers)
  reliance = Reliance(situation, trains + rivals + inherited + fed + cleared, has_others)
  prove every id in starts { reliance.accounts_for(table, situation, id) }
  reliance
}

// What the plan's release at `index` relies on already, and what its time does: the later advice on
// any train that it's queuing behind, and the clearances that make it later.
pub fn of_release(table: Timetable, situation: Situation, plan: Plan, index: Size) -> Reliance {
  release = plan.advice[index]
  in_front = graph.reachable([release.leg], id => situation.legs_waited_for(id))
  (inherited, has_others) = inherited_from(in_front, plan.advice[index + 1..])
  clearances = Clearances { table, situation, holds: plan.holds, times: plan.times }
  trains = release.relies_on.listed + inherited + clearances.behind_departure(release.leg)
  Reliance(situation, trains, has_others)
}

// The trains that the advice on these legs lists, and whether any of it relies on others too.
fn inherited_from(legs: Set<LegId>, advice: [Advice]) -> (List<TrainId>, Bool) {
  var trains = List<TrainId>(), has_others = false
  for one in advice {
    if not legs.has(one.leg) { continue }
    trains.extend(one.relies_on.listed)
    if one.relies_on.has_others { has_others = true }
  }

  (trains, has_others)
}

// The trains that are reported off a single track, and whose clearances make a feeder later. Or
// they make a train so late that a wait doesn't delay it, which may be why the wait is allowed.
fn trains_cleared(
  table: Timetable,
  situation: Situation,
  plan: Plan,
  transfers: [Transfer],
) -> List<TrainId> {
  clearances = Clearances { table, situation, holds: plan.holds, times: plan.times }
  var trains = List<TrainId>()
  for transfer in transfers {
    trains.append(clearances.behind_arrival(transfer.connection.feeder))
    if transfer.outcome is not :can_wait { continue }

    delayed = Set.of(transfer.delays.map(delay => delay.leg))
    for id in legs_within_reach(table, situation, transfer.delays) {
      if not delayed.has(id) { trains.append(clearances.behind_departure(id)) }
    }
  }

  trains
}

// These legs, and all that they may have to wait for. The search ends once it has met a train in
// doubt and too many to list, since nothing more could change the request to confirm.
fn with_legs_waited_for(table: Timetable, situation: Situation, starts: [LegId]) -> Set<LegId> {
  var trains = Set<TrainId>(), has_doubt = false
  graph.reachable(starts, id => {
    train = table.legs[id].train
    if trains.size <= most_listed { trains.add(train) }
    if situation.positions[train].needs_confirming() { has_doubt = true }
    if has_doubt and trains.size > most_listed { [] } else { situation.legs_waited_for(id) }
  })
}

// The trains that are due out before this leg, and whose feeders its wait would delay. Whether the
// wait is allowed depends on whether they've gone.
fn trains_fed_late(
  table: Timetable,
  situation: Situation,
  leg: LegId,
  delays: [Delay],
) -> List<TrainId> {
  var trains = List<TrainId>()
  for delay in delays.filter(delay => delay.leg < leg) {
    for interchange in table.interchanges {
      if interchange.leg < leg
          and interchange.connections.any(connection => connection.feeder == delay.leg)
          and situation.may_not_have_left(table, interchange.leg) {
        trains.push(table.legs[interchange.leg].train)
      }
    }
  }

  trains
}

fn legs_at_stake(
  table: Timetable,
  situation: Situation,
  leg: LegId,
  transfers: [Transfer],
) -> List<LegId> {
  claim result.has(leg)
  claim every transfer in transfers {
    result.has(transfer.connection.feeder)
      and every delay in transfer.delays + transfer.delays_if_rounded { result.has(delay.leg) }
  }

  feeders = transfers.map(transfer => transfer.connection.feeder)
  delays = transfers.flat_map(weighed_delays)
  [leg] + feeders + delays.map(delay => delay.leg) + legs_within_reach(table, situation, delays)
}

// The legs that these delays would hold up if they were on time. The forecast may spare one only
// because it has that train late anyway, and then that train's position matters.
fn legs_within_reach(table: Timetable, situation: Situation, delays: [Delay]) -> List<LegId> {
  var legs = List<LegId>()
  for delay in delays {
    for follower in situation.followers[delay.leg] {
      if delay.times.arrival + follower.gap > table.legs[follower.leg].scheduled.departure {
        legs.push(follower.leg)
      }
    }
  }

  legs
}

// The delays of each wait that the outcome depends on.
fn weighed_delays(transfer: Transfer) -> List<Delay> {
  transfer.delays + transfer.delays_if_rounded
}

spec fn has_train_of(table: Timetable, trains: [TrainId], id: LegId) -> Bool {
  id < table.legs.size and trains.has(table.legs[id].train)
}

// The leg's train is listed, unless the list was cut short, which takes a listed train in doubt.
spec fn Reliance.accounts_for(self, table: Timetable, situation: Situation, id: LegId) -> Bool {
  has_train_of(table, @listed, id) or (@has_others and has_one_in_doubt(situation, @listed))
}

pub spec fn has_one_in_doubt(situation: Situation, trains: [TrainId]) -> Bool {
  any train in trains {
    train < situation.positions.size
      and situation.positions[train] is :missing | :stale(_) | :disputed(_, _) | :overrun(_, _, _)
  }
}
