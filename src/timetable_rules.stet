// What's proved of a timetable.
part of timetable

spec fn Leg.takes_time(self) -> Bool {
  @scheduled.departure < @scheduled.arrival and @shortest_stop >= 0s and @shortest_run > 0s
}

spec fn is_in_time_order(legs: [Leg]) -> Bool {
  every later in 0..legs.size {
    every earlier in 0..later {
      legs[earlier].scheduled.departure <= legs[later].scheduled.departure
    }
  }
}

spec fn runs_one_leg_at_a_time(legs: [Leg]) -> Bool {
  every later in 0..legs.size {
    every earlier in 0..later {
      if legs[earlier].train == legs[later].train {
        legs[earlier].scheduled.arrival <= legs[later].scheduled.departure
          or legs[later].scheduled.arrival <= legs[earlier].scheduled.departure
      }
    }
  }
}

// Each train lists all its own legs in order, and no others.
spec fn lists_routes(trains: [Train], legs: [Leg]) -> Bool {
  (every id, train in trains {
    train.is_in_order() and every leg in train.legs { leg < legs.size and legs[leg].train == id }
  }) and every id, leg in legs { leg.train < trains.size and trains[leg.train].legs.has(id) }
}

pub spec fn Train.is_in_order(self) -> Bool {
  every later in 0..@legs.size {
    every earlier in 0..later { @legs[earlier] < @legs[later] }
  }
}

spec fn has_each_leg_once(interchanges: [Interchange]) -> Bool {
  every later in 0..interchanges.size {
    every earlier in 0..later { interchanges[earlier].leg < interchanges[later].leg }
  }
}

spec fn has_no_repeat(connections: [Connection]) -> Bool {
  every later in 0..connections.size {
    every earlier in 0..later { connections[earlier] != connections[later] }
  }
}

// The same train runs both legs, `id` straight after `previous`.
pub spec fn is_next_leg(legs: [Leg], previous: LegId, id: LegId) -> Bool {
  previous < id < legs.size
    and legs[previous].train == legs[id].train
    and every between in previous + 1..id { legs[between].train != legs[id].train }
}

pub spec fn Passage.has(self, legs: [Leg], id: LegId) -> Bool {
  @entry <= id <= @exit and @exit < legs.size and legs[id].train == legs[@entry].train
}

// The passages follow one another, and their legs are exactly those that are on this section.
pub spec fn Section.is_complete(
  self,
  index: SectionId,
  legs: [Leg],
  section_of: [SectionId?],
) -> Bool {
  @clearance >= 0s
    and @is_one_at_a_time()
    and (every passage in @passages {
      passage.has(legs, passage.exit) and every id in 0..legs.size {
        if passage.has(legs, id) { id < section_of.size and section_of[id] == index }
      }
    })
    and every id, section in section_of {
      if section == index {
        any passage in @passages { passage.has(legs, id) }
      }
    }
}

pub spec fn Section.is_one_at_a_time(self) -> Bool {
  every later in 0..@passages.size {
    every earlier in 0..later { @passages[earlier].exit < @passages[later].entry }
  }
}

spec fn SectionEntry.carries(self, leg: Leg) -> Bool {
  (any station in @stations { leg.from == station[..] })
    and any station in @stations { leg.to == station[..] }
}

spec fn SectionEntry.has_halt(self, station: Str) -> Bool {
  any index in 1..@stations.size - 1 { station == @stations[index][..] }
}

spec fn SectionEntry.has_end(self, station: Str) -> Bool {
  @stations.size > 0
    and (station == @stations[0][..] or station == @stations[@stations.size - 1][..])
}

spec fn lists_halts(halts: Set<Text>, entries: [SectionEntry]) -> Bool {
  every entry in entries {
    every index in 1..entry.stations.size - 1 { halts.has(entry.stations[index]) }
  }
}

// Once a train has entered, each leg of its passage starts from a halt.
pub spec fn Section.stops_only_at(self, halts: Set<Text>, legs: [Leg]) -> Bool {
  every passage in @passages {
    every id in passage.entry + 1..legs.size {
      if passage.has(legs, id) { halts.has(legs[id].from) }
    }
  }
}

// The train would have to stop for good on a single track, to be cancelled from this leg.
pub spec fn Timetable.is_inside_passage(self, id: LegId) -> Bool {
  any section in @sections {
    any passage in section.passages { passage.entry < id and passage.has(@legs, id) }
  }
}

spec fn lists_departures(legs_from: Map<Text, List<LegId>>, legs: [Leg]) -> Bool {
  (every station, ids in legs_from {
    every id in ids { id < legs.size and legs[id].from == station }
  }) and every id, leg in legs { legs_from.get(leg.from) is some(ids) and ids.has(id) }
}
