// Works out when each leg leaves and arrives: as early as all that it has to wait for allows.
import ./timetable { Leg, LegId, Times }

// It lasts until `gap` after the leg has arrived, and at least until `soonest_end`.
pub data Wait { leg: LegId, gap: Duration, soonest_end: Moment? = none }

pub fn Wait.end(self, times: [Times]) -> Moment {
  end = times[@leg].arrival + @gap
  if @soonest_end is some(soonest) { max(end, soonest) } else { end }
}

// What limits a leg today, besides its schedule.
pub data Bounds {
  earliest: Times,
  waits: List<Wait> = [],
  has_arrived: Bool = false,  // then the arrival is a fact, however early or fast the train was
}

// For each leg, the time until which it's held, if it is.
pub type Holds = [Moment?]

pub fn forecast(legs: [Leg], bounds: [Bounds], holds: Holds) -> List<Times> {
  require bounds.size == legs.size and holds.size == legs.size
  proved require has_no_cycle(bounds)
  claim terminates
  claim result.size == legs.size

  // No train leaves before its scheduled time.
  claim every id, leg in legs { result[id].departure >= leg.scheduled.departure }

  // An arrival that has happened keeps its time.
  claim every id, own in bounds {
    not own.has_arrived or result[id].arrival == own.earliest.arrival
  }

  // No delay is lost on its way, and none is made up.
  claim every id, leg in legs { is_settled(leg, bounds[id], holds[id], result[id], result) }

  // Nearly every wait is for an earlier leg, so one pass usually settles them all, and the second
  // confirms it. It takes a third where trains have taken a single track out of turn.
  var times = legs.map(leg => leg.scheduled)
  spec var passes = 0
  loop {
    decreases 2 - passes
    invariant every id in 0..legs.size {
      if is_due(bounds, id, passes) {
        is_settled(legs[id], bounds[id], holds[id], times[id], times)
      }
    }

    var has_changed = false
    for id, leg in legs {
      invariant times.size == legs.size and (passes < 2 or not has_changed)
      invariant every other in 0..legs.size {
        if is_due(bounds, other, if other < id { passes + 1 } else { passes }) {
          is_settled(legs[other], bounds[other], holds[other], times[other], times)
        }
      }

      invariant has_changed or every done in 0..id {
        is_settled(legs[done], bounds[done], holds[done], times[done], times)
      }

      next = earliest_times(leg, bounds[id], holds[id], times)

      // A leg that's settled already is left alone, so nothing that waits for it is upset.
      proof settles_one_way(leg, bounds[id], holds[id], times[id], next, times)
      if next != times[id] {
        times[id] = next
        has_changed = true
      }
    }

    if not has_changed { return times }
    spec passes += 1
  }
}

fn earliest_times(leg: Leg, bounds: Bounds, hold: Moment?, times: [Times]) -> Times {
  claim is_settled(leg, bounds, hold, result, times)

  var departure = max(leg.scheduled.departure, bounds.earliest.departure)
  if hold is some(until) { departure = max(departure, until) }
  for wait in bounds.waits { departure = max(departure, wait.end(times)) }

  var arrival = bounds.earliest.arrival
  if not bounds.has_arrived {
    arrival = max(max(arrival, leg.scheduled.arrival), departure + leg.shortest_run)
  }

  Times { departure, arrival }
}

// Each of the leg's `own` times respects every limit on it, and is exactly at one of them.
pub spec fn is_settled(
  leg: Leg,
  bounds: Bounds,
  hold: Moment?,
  own: Times,
  times: [Times],
) -> Bool {
  may_leave = own.departure >= leg.scheduled.departure
    and own.departure >= bounds.earliest.departure
    and (if hold is some(until) { own.departure >= until } else { true })
    and every wait in bounds.waits {
      wait.leg < times.size
        and own.departure >= times[wait.leg].arrival + wait.gap
        and (wait.soonest_end is not some(soonest) or own.departure >= soonest)
    }

  leaves_at_once = own.departure == leg.scheduled.departure
    or own.departure == bounds.earliest.departure
    or own.departure == hold
    or any wait in bounds.waits {
      own.departure == wait.soonest_end
        or (wait.leg < times.size and own.departure == times[wait.leg].arrival + wait.gap)
    }

  if bounds.has_arrived {
    return may_leave and leaves_at_once and own.arrival == bounds.earliest.arrival
  }

  may_arrive = own.arrival >= leg.scheduled.arrival
    and own.arrival >= bounds.earliest.arrival
    and own.arrival >= own.departure + leg.shortest_run
  arrives_at_once = own.arrival == leg.scheduled.arrival
    or own.arrival == bounds.earliest.arrival
    or own.arrival == own.departure + leg.shortest_run

  may_leave and leaves_at_once and may_arrive and arrives_at_once
}

proof fn settles_one_way(
  leg: Leg,
  bounds: Bounds,
  hold: Moment?,
  a: Times,
  b: Times,
  times: [Times],
) {
  claim if is_settled(leg, bounds, hold, a, times) and is_settled(leg, bounds, hold, b, times) {
    a == b
  }
}

// Each wait is for an earlier leg, or else for one that only ever looks back.
pub spec fn has_no_cycle(bounds: [Bounds]) -> Bool {
  every id, own in bounds {
    every wait in own.waits { wait.leg < id or looks_back(bounds, wait.leg) }
  }
}

// The leg waits only for earlier legs, and so do they.
pub spec fn looks_back(bounds: [Bounds], id: LegId) -> Bool {
  decreases id

  id < bounds.size
    and every wait in bounds[id].waits { wait.leg < id and looks_back(bounds, wait.leg) }
}

// Whether the leg is sure to be settled after this many passes.
spec fn is_due(bounds: [Bounds], id: LegId, passes: Int) -> Bool {
  passes >= 2 or (passes == 1 and looks_back(bounds, id))
}

pub spec fn settles_all(legs: [Leg], bounds: [Bounds], holds: Holds, times: [Times]) -> Bool {
  bounds.size == legs.size
    and holds.size == legs.size
    and times.size == legs.size
    and every id, leg in legs { is_settled(leg, bounds[id], holds[id], times[id], times) }
}

pub spec fn is_no_earlier(after: Times, before: Times) -> Bool {
  after.departure >= before.departure and after.arrival >= before.arrival
}

// Each hold of the first forecast is over by the time that its leg leaves in the second.
pub spec fn outlasts(after: [Times], holds: Holds) -> Bool {
  every id, hold in holds {
    hold is not some(until) or (id < after.size and until <= after[id].departure)
  }
}

// Adding or lengthening holds makes nothing earlier. So the same holds have only one forecast.
pub proof fn holds_only_delay(
  legs: [Leg],
  bounds: [Bounds],
  holds: Holds,
  before: [Times],
  longer: Holds,
  after: [Times],
) {
  require has_no_cycle(bounds) and outlasts(after, holds)
  require settles_all(legs, bounds, holds, before) and settles_all(legs, bounds, longer, after)
  claim every id in 0..legs.size { is_no_earlier(after[id], before[id]) } by {
    leg_only_delayed(legs, bounds, holds, before, longer, after, id)
  }
}

proof fn leg_only_delayed(
  legs: [Leg],
  bounds: [Bounds],
  holds: Holds,
  before: [Times],
  longer: Holds,
  after: [Times],
  id: LegId,
) {
  require has_no_cycle(bounds) and outlasts(after, holds) and id < legs.size
  require settles_all(legs, bounds, holds, before) and settles_all(legs, bounds, longer, after)
  claim is_no_earlier(after[id], before[id])
  decreases (if looks_back(bounds, id) { 0 } else { 1 }, id)

  prove every wait in bounds[id].waits {
    wait.leg < legs.size and is_no_earlier(after[wait.leg], before[wait.leg])
  } by {
    leg_only_delayed(legs, bounds, holds, before, longer, after, wait.leg)
  }
}
