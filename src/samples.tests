// Short ways to write timetables, reports and boards in tests.
import time
import ./advice { Advice, Plan }
import ./answers { apply }
import ./board { render }
import ./situation { Situation }
import ./reports { Event, Logbook, Report, ReportEntry }
import ./timetable {
  ConnectionEntry, Document, SectionEntry, StopEntry, Times, Timetable, TrainEntry,
}

// A time such as "10:05" or "10:05:30", in Czech winter time on the day that scenes begin.
pub fn at(clock: Str) -> Moment {
  seconds = if clock.size == 5 { ":00" } else { "" }
  time.parse("2027-03-01T{clock}{seconds}+01:00") else panic("not a time of day")
}

// A route looks like "A 10:00, B 10:10-10:12, C 10:20".
pub fn train(name: Str, limit_minutes: u32, route: Str) -> TrainEntry {
  var stops = List<StopEntry>()
  for stop in route.split(',') {
    (station, some(times)) = stop.trim().cut(' ') else panic("a stop needs a time")
    (arrival, departure) = times.cut('-')
    stops.push(StopEntry { station, arrival: at(arrival), departure: at(departure else arrival) })
  }

  stops[0].arrival = none
  stops[stops.size - 1].departure = none
  TrainEntry { name, waiting_limit_seconds: limit_minutes * 60, stops }
}

// A single track looks like "A B C", and takes a minute to clear.
pub fn network(
  trains: List<TrainEntry>,
  single_track: [Str] = [],
  connections: List<ConnectionEntry> = [],
) -> Document {
  sections = single_track.map(line => SectionEntry {
    stations: line.words().map(word => "{word}"),
    clearance_seconds: 60,
  })

  Document { trains, connections, single_track: sections }
}

// The same timetable, with every time later by `shift`.
pub fn shifted(take document: Document, shift: Duration) -> Document {
  for edit entry in document.trains {
    for edit stop in entry.stops {
      stop.arrival = stop.arrival.map(moment => moment + shift)
      stop.departure = stop.departure.map(moment => moment + shift)
    }
  }

  document
}

pub fn change(from: Str, to: Str, station: Str, minutes: u32) -> ConnectionEntry {
  ConnectionEntry { station, from, to, transfer_seconds: minutes * 60 }
}

pub fn times(departure: Str, arrival: Str) -> Times {
  Times { departure: at(departure), arrival: at(arrival) }
}

// A report such as "Os 1, departed B 10:15" or "c: Os 1, arrived C 10:25 10:27". The second time is
// when the train was seen, if that was later. Its id is the letter in front, or else its own text.
pub fn report_entry(table: Timetable, text: Str) -> ReportEntry {
  (id, labeled) = text.cut_text(": ")
  (name, some(rest)) = (labeled else text).cut(',') else panic("a report needs a train")
  words = rest.words().list()
  event = Event.from_name(words[0]) else panic("not an event")
  own = table.find_train(name) else panic("not a train")
  leg = table.legs.first_where(
    leg => leg.train == own and words[1] == if event == :arrived { leg.to } else { leg.from }
  ) else panic("not a stop")
  scheduled = if event == :arrived { leg.scheduled.arrival } else { leg.scheduled.departure }
  seen_at = at(words[words.size - 1])
  ReportEntry {
    id,
    train: name,
    station: words[1],
    event,
    scheduled,
    actual: at(words[2]),
    seen_at,
  }
}

pub fn report(table: Timetable, text: Str) -> Report { Report(report_entry(table, text)) }

pub fn logbook(table: Timetable, texts: [Str]) -> Logbook {
  var book = Logbook()
  for text in texts { book.record(table, report(table, text), at("23:59")) }
  book
}

pub fn advice_at(now: Str, document: Document, texts: [Str]) -> List<Advice> {
  table = Timetable(document)
  Plan(table, Situation(table, logbook(table, texts), at(now), 3m), 1h).advice
}

// `answers` are the lines in the dispatcher's file, and none may be bad.
pub fn board_at(
  now: Str,
  document: Document,
  texts: [Str],
  answers: [Str] = [],
  station: Str? = none,
  stale_after: Duration = 3m,
) -> Text {
  table = Timetable(document)
  var book = logbook(table, texts)
  expect apply(edit book, table, answers.join("\n"), at(now)) == []
  situation = Situation(table, book, at(now), stale_after)
  render(table, situation, Plan(table, situation, 1h), station)
}

pub fn one_train(route: Str = "A 10:00, B 10:10-10:12, C 10:20") -> Timetable {
  Timetable(network([train("Os 1", 5, route)]))
}

// Os 1 has a run of 9 minutes, and may wait at Tábor for longer than that.
pub fn short_run(limit_seconds: u32) -> Document {
  trains = [
    train("R 711", 0, "Olbramovice 09:30, Tábor 09:46"),
    TrainEntry {
      ..train("Os 1", 0, "Tábor 09:50, Slapy 09:59"),
      waiting_limit_seconds: limit_seconds,
    },
  ]
  network(trains, [], [change("R 711", "Os 1", "Tábor", 4)])
}

// Passengers from R 1 have a minute in hand at J. Os 2 then meets Os 3 at B, with two more.
pub fn junction(opposing_limit: u32 = 10) -> Document {
  trains = [
    train("R 1", 0, "X 09:30, J 09:55"),
    train("Os 2", 8, "J 10:00, B 10:10"),
    train("Os 3", opposing_limit, "B 10:13, J 10:23"),
  ]
  network(trains, ["J B"], [change("R 1", "Os 2", "J", 4)])
}

// Os 1 waits at Tábor for passengers from R 711. `express` and `local` are their routes.
pub fn tabor(
  express: Str = "Olbramovice 09:30, Tábor 09:54-09:56, Veselí 10:20",
  local: Str = "Tábor 09:59, Slapy 10:08",
  limit: u32 = 10,
  transfer: u32 = 4,
) -> Document {
  trains = [train("R 711", 0, express), train("Os 1", limit, local)]
  network(trains, [], [change("R 711", "Os 1", "Tábor", transfer)])
}

// On this route, a report that has R 711 in at Tábor never goes stale.
pub const ending_at_tabor = "Olbramovice 09:30, Tábor 09:54"

pub fn with_track_to_slapy(take document: Document, clearance_seconds: u32) -> Document {
  document.single_track.push(SectionEntry { stations: ["Tábor", "Slapy"], clearance_seconds })
  document
}

// Os 1 also shares the single track to Slapy with Os 2, which has this route.
pub fn tabor_with_os_2(route: Str, limit: u32 = 10, clearance_seconds: u32 = 60) -> Document {
  var document = with_track_to_slapy(tabor(), clearance_seconds)
  document.trains.push(train("Os 2", limit, route))
  document
}

// R 711 ends at Tábor, where Os 1 also waits for Os 9 to come off the single track.
pub fn behind_os_9(route: Str = "Slapy 09:48, Tábor 09:57") -> Document {
  var document = with_track_to_slapy(tabor(ending_at_tabor), 120)
  document.trains.insert(1, train("Os 9", 5, route))
  document
}

pub const express_is_in = "a: R 711, arrived Tábor 09:54"
pub const os_1_is_waiting = "b: Os 1, standing Tábor 09:50 10:00"
pub const os_9_is_stale = "c: Os 9, departed Slapy 09:48 09:50"
pub const os_9_is_on_the_track = "c: Os 9, departed Slapy 09:48 09:58"
pub const express_is_7_min_late = "e: R 711, departed Olbramovice 09:37 10:00"
pub const express_is_8_min_late = "e: R 711, departed Olbramovice 09:38 10:00"

// The board's lines at 10:00, from its first advice on, if R 711 left Olbramovice at this time.
pub fn lines_at_tabor(time: Str, document: Document = tabor(), others: [Str] = []) -> List<Text> {
  express = "e: R 711, departed Olbramovice {time} 10:00"
  board = board_at("10:00", document, [os_1_is_waiting, express[..]] + others)
  board.lines()[2..].map(line => "{line}")
}

pub const express_is_cancelled = "2027-03-01 09:20; R 711; cancelled; Olbramovice; 09:30"
pub const os_1_is_cancelled = "2027-03-01 09:55; Os 1; cancelled; Tábor; 09:59"
pub const os_9_is_cancelled = "2027-03-01 09:45; Os 9; cancelled; Slapy; 09:48"

pub const confirm_os_9 =
  "CONFIRM the position of Os 9 before deciding on Os 1 at Tábor (due out at 09:59)"
