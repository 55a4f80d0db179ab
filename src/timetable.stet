// The timetable as its server sends it, and the checked form that the rest of the program uses.
import json { Json }

// Names are printed on a dispatcher's terminal, so they can't hold control characters.
pub type Name = Text where is_printable(it), "must be a name on one line"

fn is_printable(text: Str) -> Bool {
  not text.is_blank() and not text.char_list().any(char => char.is_unsafe_to_print())
}

// ## As it's sent

pub data Document is Json { trains: List<TrainEntry> }
pub data TrainEntry { name: Name, waiting_limit_seconds: u32, stops: List<StopEntry> }

pub data StopEntry {
  station: Name,
  arrival: Moment? = none,
  departure: Moment? = none,
  spare_running_seconds: u32 = 0,   // what a late train can make up on its way here
  spare_standing_seconds: u32 = 0,  // what it can make up by a shorter stop here
}

// ## As it's used

// Positions in a Timetable's lists.
pub type TrainId = Size
pub type LegId = Size

pub data Times { departure: Moment, arrival: Moment }

// A train's run from one station to the next.
pub data Leg {
  train: TrainId,
  from: Text,
  to: Text,
  scheduled: Times,
  shortest_stop: Duration,  // at `from`, before this leg
  shortest_run: Duration,
}

pub data Train { name: Text, waiting_limit: Duration, legs: List<LegId> }

pub type Timetable {
  pub readonly trains: List<Train>,
  pub readonly legs: List<Leg>,  // in order of scheduled departure
  train_ids: Map<Text, TrainId>,
}

// The timetable contradicts itself.
pub data Invalid { reason: Text }

pub fn Timetable.new(document: Document) -> Timetable {
  var table = Timetable { trains: [], legs: [], train_ids: Map() }
  for id, entry in document.trains {
    if table.train_ids.has(entry.name) { fail Invalid { reason: "{entry.name} is listed twice" } }
    table.train_ids[entry.name] = id
    waiting_limit = seconds(entry.waiting_limit_seconds)
    table.trains.push(Train { name: entry.name, waiting_limit, legs: [] })
    table.legs.append(legs_of(id, entry))
  }

  // A train's departures are strictly in order, so its legs stay in the order that it runs them.
  table.legs.sort_by(leg => leg.scheduled.departure)
  for id, leg in table.legs { table.trains[leg.train].legs.push(id) }

  table
}

pub fn Timetable.find_train(self, name: Str) -> TrainId? { @train_ids.get(name) }

fn seconds(count: u32) -> Duration { Duration.from_seconds(count) }

fn legs_of(train: TrainId, entry: TrainEntry) -> List<Leg> {
  if entry.stops.size < 2 {
    fail Invalid { reason: "{entry.name} needs at least two stops" }
  }

  var legs = List<Leg>()
  for index in 1..entry.stops.size {
    from = entry.stops[index - 1]
    to = entry.stops[index]
    departure = from.departure else fail bad_stop(entry, from, "has no departure")
    arrival = to.arrival else fail bad_stop(entry, to, "has no arrival")
    if arrival <= departure {
      fail bad_stop(entry, to, "must arrive after its last departure")
    }

    shortest_run = arrival - departure - seconds(to.spare_running_seconds)
    if shortest_run <= 0s { fail bad_stop(entry, to, "has too much spare running time") }

    stop = departure - (from.arrival else departure)
    if stop < 0s { fail bad_stop(entry, from, "leaves before it arrives") }

    shortest_stop = stop - seconds(from.spare_standing_seconds)
    if shortest_stop < 0s {
      fail bad_stop(entry, from, "has too much spare standing time")
    }

    scheduled = Times { departure, arrival }
    legs.push(Leg {
      train,
      from: from.station,
      to: to.station,
      scheduled,
      shortest_stop,
      shortest_run,
    })
  }

  legs
}

fn bad_stop(train: TrainEntry, stop: StopEntry, problem: Str) -> Invalid {
  Invalid { reason: "{train.name} at {stop.station} {problem}" }
}
