// The timetable as its server sends it, and the checked form that the rest of the program uses.
part timetable_rules

import json { Json }
import tzdata
import zone { Zone }

// The dispatcher reads and writes times in this zone.
pub fn czech_zone() -> Zone {
  tzdata.load("Europe/Prague") else panic("the built-in database has Prague")
}

// Names are printed on a dispatcher's terminal, so they can't hold control characters.
pub type Name = Text where is_printable(it), "must be a name on one line"

fn is_printable(text: Str) -> Bool {
  not text.is_blank() and not text.char_list().any(char => char.is_unsafe_to_print())
}

// ## As it's sent

// No list has a default, so that a misspelled name can't pass for an empty list.
pub data Document is Json {
  trains: List<TrainEntry>,
  connections: List<ConnectionEntry>,
  single_track: List<SectionEntry>,
}

pub data TrainEntry { name: Name, waiting_limit_seconds: u32, stops: List<StopEntry> }

pub data StopEntry {
  station: Name,
  arrival: Moment? = none,
  departure: Moment? = none,
  spare_running_seconds: u32 = 0,   // what a late train can make up on its way here
  spare_standing_seconds: u32 = 0,  // what it can make up by a shorter stop here
}

// Passengers change from one train to the other at the station.
pub data ConnectionEntry { station: Name, from: Name, to: Name, transfer_seconds: u32 }

// The stations are in order along the line, and trains can pass only at the first and the last.
pub data SectionEntry { stations: List<Name>, clearance_seconds: u32 }

// ## As it's used

// Positions in a Timetable's lists.
pub type TrainId = Size
pub type LegId = Size
pub type SectionId = Size

pub data Times { departure: Moment, arrival: Moment }

// A train's run from one station to the next.
pub data Leg {
  train: TrainId,
  from: Text,
  to: Text,
  scheduled: Times,
  shortest_stop: Duration,  // at `from`, before this leg
  shortest_run: Duration,
}

pub data Train { name: Text, waiting_limit: Duration, legs: List<LegId> }

// `feeder` is the leg that brings the passengers.
pub data Connection { feeder: LegId, transfer: Duration }

// A departure that passengers change to. It gets one piece of advice, however many trains feed it.
pub data Interchange { leg: LegId, connections: List<Connection> }

// A train's way through a section, from the first of its legs there to the last.
pub data Passage { entry: LegId, exit: LegId }

// A stretch of single track. A train may enter it `clearance` after the last one has left.
pub data Section { clearance: Duration, passages: List<Passage> }  // in scheduled order

pub type Timetable {
  pub readonly trains: List<Train>,
  pub readonly legs: List<Leg>,                  // in order of scheduled departure
  pub readonly interchanges: List<Interchange>,  // in the order of their legs
  pub readonly sections: List<Section>,
  pub readonly section_of: List<SectionId?>,  // for each leg, the single track that it's on
  halts: Set<Text>,                           // the stations between the ends of a single track
  train_ids: Map<Text, TrainId>,
}
  claim is_in_time_order(@legs)
  claim every leg in @legs { leg.takes_time() }
  claim lists_routes(@trains, @legs)
  claim has_each_leg_once(@interchanges)
  claim every interchange in @interchanges { has_no_repeat(interchange.connections) }
  claim runs_one_leg_at_a_time(@legs)
  claim every name, id in @train_ids { id < @trains.size and @trains[id].name == name }
  claim every id, train in @trains { @train_ids.get(train.name) == id }
  claim every index, section in @sections { section.is_complete(index, @legs, @section_of) }
  claim every section in @sections { section.stops_only_at(@halts, @legs) }

// The timetable contradicts itself.
pub data Invalid { reason: Text }

pub fn Timetable.new(document: Document) -> Timetable {
  // A run between two stations of a single track takes part in the meetings there, and so does any
  // run to or from a halt.
  claim if succeeds {
    result.sections.size == document.single_track.size
      and result.section_of.size == result.legs.size
      and every id, leg in result.legs {
        every index, entry in document.single_track {
          entry.carries(leg) == (result.section_of[id] == index)
            and (result.section_of[id] is not none
              or not (entry.has_halt(leg.from) or entry.has_halt(leg.to)))
        }
      }
  }

  var table = Timetable {
    trains: [],
    legs: [],
    interchanges: [],
    sections: [],
    section_of: [],
    halts: halts_of(document.single_track),
    train_ids: Map(),
  }

  for id, entry in document.trains {
    invariant runs_one_leg_at_a_time(table.legs) and every leg in table.legs { leg.train < id }

    if table.train_ids.has(entry.name) { fail Invalid { reason: "{entry.name} is listed twice" } }
    table.train_ids[entry.name] = id
    waiting_limit = seconds(entry.waiting_limit_seconds)
    table.trains.push(Train { name: entry.name, waiting_limit, legs: [] })
    table.legs.append(legs_of(id, entry))
  }

  // A train's departures are strictly in order, so its legs stay in the order that it runs them.
  table.legs.sort_by(leg => leg.scheduled.departure)
  list_routes(edit table.trains, table.legs)

  table.interchanges = interchanges_of(table, document.connections)
  (sections, section_of) = sections_of(table, document.single_track)
  check_ends(table, section_of)
  table.sections = sections
  table.section_of = section_of
  table
}

fn list_routes(edit trains: List<Train>, legs: [Leg]) {
  proved require every train in trains { train.legs.is_empty() }
  claim lists_routes(trains, legs)
  claim trains.size == (old trains).size
    and every id, train in trains { train.name == (old trains)[id].name }

  for id, leg in legs { trains[leg.train].legs.push(id) }
}

pub fn Timetable.find_train(self, name: Str) -> TrainId? { @train_ids.get(name) }

pub fn Timetable.calls_at(self, train: TrainId, station: Str) -> Bool {
  @trains[train].legs.any(id => @legs[id].from == station or @legs[id].to == station)
}

// A train that stopped for good at a halt would block the single track, and not free it.
pub fn Timetable.may_cancel_from(self, id: LegId) -> Bool {
  claim if result { not @is_inside_passage(id) }

  not @halts.has(@legs[id].from) or @previous_leg(id) is none
}

pub fn Timetable.is_over(self, now: Moment) -> Bool {
  @legs.all(leg => leg.scheduled.arrival < now)
}

fn seconds(count: u32) -> Duration { Duration.from_seconds(count) }

fn legs_of(train: TrainId, entry: TrainEntry) -> List<Leg> {
  claim if succeeds {
    runs_one_leg_at_a_time(result)
      and every leg in result { leg.train == train and leg.takes_time() }
  }

  if entry.stops.size < 2 {
    fail Invalid { reason: "{entry.name} needs at least two stops" }
  }

  var legs = List<Leg>()
  for index in 1..entry.stops.size {
    invariant every leg in legs {
      entry.stops[index - 1].arrival is some(arrival) and leg.scheduled.arrival <= arrival
    }

    from = entry.stops[index - 1]
    to = entry.stops[index]
    departure = from.departure else fail bad_stop(entry, from, "has no departure")
    arrival = to.arrival else fail bad_stop(entry, to, "has no arrival")
    if arrival <= departure {
      fail bad_stop(entry, to, "must arrive after its last departure")
    }

    shortest_run = arrival - departure - seconds(to.spare_running_seconds)
    if shortest_run <= 0s { fail bad_stop(entry, to, "has too much spare running time") }

    stop = departure - (from.arrival else departure)
    if stop < 0s { fail bad_stop(entry, from, "leaves before it arrives") }

    shortest_stop = stop - seconds(from.spare_standing_seconds)
    if shortest_stop < 0s {
      fail bad_stop(entry, from, "has too much spare standing time")
    }

    scheduled = Times { departure, arrival }
    legs.push(Leg {
      train,
      from: from.station,
      to: to.station,
      scheduled,
      shortest_stop,
      shortest_run,
    })
  }

  legs
}

fn bad_stop(train: TrainEntry, stop: StopEntry, problem: Str) -> Invalid {
  Invalid { reason: "{train.name} at {stop.station} {problem}" }
}

fn interchanges_of(table: Timetable, entries: [ConnectionEntry]) -> List<Interchange> {
  claim if succeeds { has_each_leg_once(result) }
  claim if succeeds {
    every interchange in result { has_no_repeat(interchange.connections) }
  }

  var by_leg = Map<LegId, List<Connection>>()
  for entry in entries {
    invariant every _, connections in by_leg { has_no_repeat(connections) }

    (leg, connection) = resolve(table, entry)
    by_leg.get_or_insert(leg, []).push_unique(connection)
  }

  by_leg.map((leg, connections) => Interchange { leg, connections }).sorted_by(one => one.leg)
}

// If either train calls at the station twice, this takes the closest pair of calls that works.
fn resolve(table: Timetable, entry: ConnectionEntry) -> (LegId, Connection) {
  from = table.find_train(entry.from) else fail bad_connection(entry, "names an unknown train")
  to = table.find_train(entry.to) else fail bad_connection(entry, "names an unknown train")
  if from == to { fail bad_connection(entry, "needs two trains") }

  var pairs = List<(Duration, LegId, LegId)>()
  for feeder in table.trains[from].legs.filter(id => table.legs[id].to == entry.station) {
    for leg in table.trains[to].legs.filter(id => table.legs[id].from == entry.station) {
      gap = table.legs[leg].scheduled.departure - table.legs[feeder].scheduled.arrival
      pairs.push((gap, feeder, leg))
    }
  }

  if pairs.is_empty() { fail bad_connection(entry, "isn't on both routes") }

  transfer = seconds(entry.transfer_seconds)
  (_, feeder, leg) = pairs.filter(pair => pair.0 >= transfer).min()
    else fail bad_connection(entry, "is too tight even on schedule")
  (leg, Connection { feeder, transfer })
}

fn bad_connection(entry: ConnectionEntry, problem: Str) -> Invalid {
  Invalid { reason: "the connection from {entry.from} to {entry.to} at {entry.station} {problem}" }
}

// Also returns the section that each leg is on.
fn sections_of(table: Timetable, entries: [SectionEntry]) -> (List<Section>, List<SectionId?>) {
  proved require lists_halts(table.halts, entries)
  claim if succeeds {
    (sections, section_of) = result
    sections.size == entries.size
      and section_of.size == table.legs.size
      and (every index, section in sections { section.is_complete(index, table.legs, section_of) })
      and (every section in sections { section.stops_only_at(table.halts, table.legs) })
      and every id, leg in table.legs {
        every index, entry in entries { entry.carries(leg) == (section_of[id] == index) }
      }
  }

  legs_from = legs_by_station(table.legs)
  var sections = List<Section>()
  var section_of: List<SectionId?> = List.filled(table.legs.size, none)
  for index, entry in entries {
    invariant sections.size == index and section_of.size == table.legs.size
    invariant every section in section_of { section is not some(done) or done < index }
    invariant every done, section in sections { section.is_complete(done, table.legs, section_of) }
    invariant every section in sections { section.stops_only_at(table.halts, table.legs) }
    invariant every id, leg in table.legs {
      every done in 0..index { entries[done].carries(leg) == (section_of[id] == done) }
    }

    inside = legs_on(table.legs, legs_from, entry)
    put_on_section(edit section_of, table.legs, inside, index)
    section = Section {
      clearance: seconds(entry.clearance_seconds),
      passages: passages_of(table, entry, inside),
    }

    check_spacing(table, section)
    sections.push(section)
  }

  (sections, section_of)
}

fn put_on_section(
  edit section_of: List<SectionId?>,
  legs: [Leg],
  inside: [LegId],
  index: SectionId,
) {
  claim section_of.size == (old section_of).size
  claim if succeeds {
    every id, before in old section_of {
      if inside.has(id) {
        before is none and section_of[id] == index
      } else {
        section_of[id] == before
      }
    }
  }

  for id in inside {
    if replace(edit section_of[id], index) is not none {
      fail Invalid { reason: "{legs[id].from} to {legs[id].to} is on two single tracks" }
    }
  }
}

// The legs that leave from each station, with an empty list where trains only finish.
fn legs_by_station(legs: [Leg]) -> Map<Text, List<LegId>> {
  claim lists_departures(result, legs)

  var legs_from = Map<Text, List<LegId>>()
  for id, leg in legs {
    invariant lists_departures(legs_from, legs[..id])

    legs_from.get_or_insert(leg.from, []).push(id)
    _ = legs_from.get_or_insert(leg.to, [])
  }

  legs_from
}

fn legs_on(legs: [Leg], legs_from: Map<Text, List<LegId>>, entry: SectionEntry) -> List<LegId> {
  proved require lists_departures(legs_from, legs)
  claim if succeeds {
    every id, leg in legs { result.has(id) == entry.carries(leg) }
  }

  stations = Set.of(entry.stations)
  if stations.size < 2 {
    fail Invalid { reason: "a single track needs at least two stations" }
  }

  prove every leg in legs {
    entry.carries(leg) == (stations.has(leg.from) and stations.has(leg.to))
  }

  var inside = List<LegId>()
  for station in stations {
    invariant every id, leg in legs {
      inside.has(id)
        == (stations.has(leg.from) and not _rest.has(leg.from) and stations.has(leg.to))
    }

    leaving = legs_from.get(station)
      else fail Invalid { reason: "no train calls at {station}, on a single track" }
    inside.append(leaving.filter(id => stations.has(legs[id].to)))
  }

  inside.sorted()
}

fn halts_of(entries: [SectionEntry]) -> Set<Text> {
  claim lists_halts(result, entries)

  var halts = Set<Text>()
  for done, entry in entries {
    invariant every earlier in entries[..done] {
      every index in 1..earlier.stations.size - 1 { halts.has(earlier.stations[index]) }
    }

    if entry.stations.size > 2 { halts.extend(entry.stations[1..entry.stations.size - 1]) }
  }

  halts
}

// Only single track leads to a halt. So a leg that gets there from outside has run past an end, and
// nothing says when, which leaves no way to fit it into the meetings.
fn check_ends(table: Timetable, section_of: [SectionId?]) {
  claim if succeeds {
    every id, leg in table.legs {
      if table.halts.has(leg.from) or table.halts.has(leg.to) {
        id < section_of.size and section_of[id] is not none
      }
    }
  }

  for id, leg in table.legs {
    if section_of[id] is none and (table.halts.has(leg.from) or table.halts.has(leg.to)) {
      name = table.trains[leg.train].name
      fail Invalid {
        reason: "{name} runs from {leg.from} to {leg.to} past an end of a single track that it doesn't list",
      }
    }
  }
}

// A train that stops between the ends of a section keeps the track while it stands there.
fn passages_of(table: Timetable, section: SectionEntry, inside: [LegId]) -> List<Passage> {
  claim every passage in result {
    passage.has(table.legs, passage.exit) and every id in 0..table.legs.size {
      if passage.has(table.legs, id) { inside.has(id) }
    }
  }

  claim every id in inside {
    any passage in result { passage.has(table.legs, id) }
  }

  claim every passage in result {
    every id in passage.entry + 1..table.legs.size {
      if passage.has(table.legs, id) { not section.has_end(table.legs[id].from) }
    }
  }

  var passages = List<Passage>()
  for id in inside {
    leg = table.legs[id]
    is_at_an_end = leg.from == section.stations.first() or leg.from == section.stations.last()
    if not is_at_an_end
        and table.previous_leg(id) is some(previous)
        and edit passages.last_where(passage => passage.exit == previous) is some(passage) {
      passage.exit = id
    } else {
      passages.push(Passage { entry: id, exit: id })
    }
  }

  passages
}

pub fn Timetable.previous_leg(self, id: LegId) -> LegId? {
  claim every other: LegId { (result == other) == is_next_leg(@legs, other, id) }

  @trains[@legs[id].train].legs.last_where(other => other < id)
}

// This also keeps trains from waiting for each other in a cycle, since each then waits only for
// what's scheduled before it.
fn check_spacing(table: Timetable, section: Section) {
  proved require section.clearance >= 0s
  proved require every passage in section.passages { passage.entry <= passage.exit }
  claim if succeeds { section.is_one_at_a_time() }

  for index in 1..section.passages.size {
    leaving = table.legs[section.passages[index - 1].exit]
    entering = table.legs[section.passages[index].entry]
    if entering.scheduled.departure < leaving.scheduled.arrival + section.clearance {
      (first, second) = (table.trains[leaving.train].name, table.trains[entering.train].name)
      fail Invalid {
        reason: "{second} leaves {entering.from} before {first} has cleared the single track",
      }
    }
  }
}
