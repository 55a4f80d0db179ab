// Traces a time in a forecast back to the reported arrivals whose clearances make it that late.
import graph
import ./forecast { Holds }
import ./situation { Situation }
import ./timetable { LegId, Times, Timetable, TrainId }

pub data Clearances {
  table: read Timetable,
  situation: read Situation,
  holds: Holds,
  times: [Times],
}

// The trains without whose clearances the leg would leave sooner, whether it waits for them itself
// or through other legs.
pub fn Clearances.behind_departure(self, leg: LegId) -> List<TrainId> {
  chain = graph.reachable([leg], id => @deciding_legs(id).filter(other => @passes_delay_on(other)))
  var trains = List<TrainId>()
  for id in chain {
    // If anything else makes one of these legs as late, the clearances make no difference.
    deciding = @deciding_legs(id)
    if deciding.is_empty() { return [] }
    for other in deciding.filter(other => not @passes_delay_on(other)) {
      train = @table.legs[other].train
      if @situation.progress[other] is not :done(_) or train == @table.legs[id].train { return [] }
      trains.push(train)
    }
  }

  trains
}

pub fn Clearances.behind_arrival(self, leg: LegId) -> List<TrainId> {
  if @passes_delay_on(leg) { @behind_departure(leg) } else { [] }
}

// The legs whose arrivals decide when this one leaves. There are none if it couldn't leave sooner
// anyway.
fn Clearances.deciding_legs(self, id: LegId) -> List<LegId> {
  (bounds, departure) = (@situation.bounds[id], @times[id].departure)
  is_fixed = departure == @table.legs[id].scheduled.departure
    or departure == bounds.earliest.departure
    or departure == @holds[id]
    or bounds.waits.any(wait => departure == wait.soonest_end)
  if is_fixed { return [] }
  bounds.waits.filter(wait => wait.end(@times) == departure).map(wait => wait.leg)
}

// Whether the leg would arrive sooner if it left sooner.
fn Clearances.passes_delay_on(self, id: LegId) -> Bool {
  @times[id].arrival
    > max(@table.legs[id].scheduled.arrival, @situation.bounds[id].earliest.arrival)
}
