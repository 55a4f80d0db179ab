// What the lines in the dispatcher's file mean: answers to the board, and cancellations.
import time { Date, TimeOfDay }
import unicode
import zone { LocalTime, Zone }
import ./reports { Event, Logbook, Report, clock_tolerance }
import ./timetable { LegId, Timetable, czech_zone }

type Kind = answer(Event) | cancellation

// A line as it's written, before it's looked up in the timetable.
data Fields { learned: Moment, train: Str, kind: Kind, station: Str, time: Moment }

// A line, and the leg that it's about. A cancellation's `time` served only to pick that leg.
data Entry { line: Int, learned: Moment, leg: LegId, kind: Kind, time: Moment }

pub data BadLine { line: Int, problem: Problem }

pub table Problem   | reason: Str {
  not_utf8          | "isn't UTF-8"
  wrong_fields      | "doesn't have five fields, with semicolons between them"
  bad_learned       | "doesn't begin with a date and a time, as YYYY-MM-DD HH:MM"
  bad_event         | "has an event other than arrived, departed, standing or cancelled"
  bad_time          | "doesn't end with a time, as HH:MM"
  clock_change      | "has a time that a clock change skips or repeats"
  no_such_train     | "names no train in the timetable"
  no_such_arrival   | "names no arrival of that train"
  no_such_departure | "names no departure of that train"
  far_from_schedule | "has a time over 12 hours from the scheduled one"
  from_the_future   | "was learned in the future"
  learned_too_soon  | "was learned before it happened"
  cancels_at_a_halt | "cancels from a halt inside a single track"
}

const furthest_from_schedule = 12h
const byte_order_mark = "\u{feff}"

// Adds what the file says to the server's reports, and returns the lines that were ignored.
pub fn apply(edit book: Logbook, table: Timetable, contents: [u8], now: Moment) -> List<BadLine> {
  claim if (old book).strands_no_train(table) { book.strands_no_train(table) }

  (entries, bad_lines) = read_entries(table, contents, now)
  for entry in entries {
    if entry.kind is :cancellation { book.cancel(entry.leg, entry.line) }
  }

  for entry in entries.sorted_by(entry => (entry.learned, entry.line)) {
    if entry.kind is :answer(event) { book.answer(table, entry.leg, entry.report(table, event)) }
  }

  bad_lines
}

fn Entry.report(self, table: Timetable, event: Event) -> Report {
  leg = table.legs[@leg]
  Report {
    source: :answer(@line),
    train: table.trains[leg.train].name,
    station: event.station(leg),
    event,
    scheduled: event.scheduled(leg),
    actual: @time,
    seen_at: @learned,
  }
}

// Each line is decoded by itself, so that one in another encoding doesn't lose the rest.
fn read_entries(table: Timetable, contents: [u8], now: Moment) -> (List<Entry>, List<BadLine>) {
  claim every entry in result.0 { entry.is_possible(table, now) }

  prague = czech_zone()
  var entries = List<Entry>(), bad_lines = List<BadLine>()
  for index, bytes in (contents.strip_prefix(byte_order_mark) else contents).split('\n').list() {
    if is_skipped(bytes) { continue }
    line = index + 1
    entry = read_entry(table, prague, bytes, line, now) catch problem {
      bad_lines.push(BadLine { line, problem })
      continue
    }

    entries.push(entry)
  }

  (entries, bad_lines)
}

fn is_skipped(bytes: [u8]) -> Bool {
  text = bytes.utf8_lossy()
  trimmed = unicode.trim(text)
  trimmed.is_empty() or trimmed.starts_with("#")
}

fn read_entry(table: Timetable, prague: Zone, bytes: [u8], line: Int, now: Moment) -> Entry {
  claim if succeeds { result.is_possible(table, now) }

  fields = parse_line(prague, bytes)
  leg = fields.pick_leg(table)
  entry = Entry { line, learned: fields.learned, leg, kind: fields.kind, time: fields.time }
  entry.check_possible(table, now)
  entry
}

fn parse_line(prague: Zone, bytes: [u8]) -> Fields {
  text = bytes.utf8() else fail Problem.not_utf8
  [first, train, word, station, last] =
    text.split(';').map(field => unicode.trim(field)) else fail Problem.wrong_fields
  written = parse_date_and_time(first) else fail Problem.bad_learned
  kind = parse_kind(word) else fail Problem.bad_event
  time_of_day = parse_time(last) else fail Problem.bad_time

  :unique(learned) = prague.to_moment(written) else fail Problem.clock_change
  time = nearest_moment(prague, time_of_day, written.date, learned) else fail Problem.clock_change
  Fields { learned, train, kind, station, time }
}

// Of several calls at the station, this takes the nearest in time, or the earlier on a tie.
fn Fields.pick_leg(self, table: Timetable) -> LegId {
  event: Event = match @kind {
    :answer(reported) => reported
    :cancellation => :departed  // It names the departure that won't happen.
  }

  train = table.find_train(@train) else fail Problem.no_such_train
  calls = table.trains[train].legs.filter(id => event.station(table.legs[id]) == @station)
  leg = calls.min_by(id => distance_from_call(table, id, event, @time))
    else fail if event is :arrived { Problem.no_such_arrival } else { Problem.no_such_departure }

  if calls.all(id => distance(event.scheduled(table.legs[id]), @time) > furthest_from_schedule) {
    fail Problem.far_from_schedule
  }

  leg
}

fn Entry.check_possible(self, table: Timetable, now: Moment) {
  if @learned > now + clock_tolerance { fail Problem.from_the_future }
  match @kind {
    :answer(_) => if @learned < @time { fail Problem.learned_too_soon }
    :cancellation => if not table.may_cancel_from(@leg) { fail Problem.cancels_at_a_halt }
  }
}

// It isn't from the future. An answer had happened by then, and a cancellation leaves no train on a
// single track.
spec fn Entry.is_possible(self, table: Timetable, now: Moment) -> Bool {
  @learned <= now + 1m
    and if @kind is :cancellation { not table.is_inside_passage(@leg) } else { @time <= @learned }
}

fn parse_kind(word: Str) -> Kind? {
  if word == "cancelled" { :cancellation } else { :answer(try Event.from_name(word)) }
}

fn parse_date_and_time(text: Str) -> LocalTime? {
  [date, clock] = text.words().list() else return none
  LocalTime { date: try Date.parse(date), time: try parse_time(clock) }
}

// The library's parser would also take a fraction of a second.
fn parse_time(text: Str) -> TimeOfDay? {
  if text.has('.') { none } else { TimeOfDay.parse(text) }
}

// That time of day, on `date` or a day next to it, whichever is nearest `near`. This is none if a
// clock change skips or repeats it on that day.
fn nearest_moment(prague: Zone, clock: TimeOfDay, date: Date, near: Moment) -> Moment? {
  dates = [-1, 0, 1].filter_map(days => date.plus_days(days))
  choices = dates.map(day => prague.to_moment(LocalTime { date: day, time: clock }))
  nearest = choices.min_by(choice => match choice {
    :unique(moment) => distance(moment, near)
    :ambiguous(one, other) | :skipped(one, other) => min(distance(one, near), distance(other, near))
  })

  if nearest is some(:unique(moment)) { moment } else { none }
}

// A train is scheduled to stand from its arrival to its departure, except at its first station.
fn distance_from_call(table: Timetable, id: LegId, event: Event, time: Moment) -> Duration {
  scheduled = event.scheduled(table.legs[id])
  if event is :standing and time < scheduled and table.previous_leg(id) is some(previous) {
    return max(table.legs[previous].scheduled.arrival - time, 0s)
  }

  distance(scheduled, time)
}

fn distance(one: Moment, other: Moment) -> Duration { max(one - other, other - one) }
