// connections: tells a dispatcher which connections can be held, and how each wait would spread.
import cli
import file_details
import io
import json { RawJson }
import system { unquoted_line }
import tasks
import ./advice { Plan }
import ./answers
import ./board
import ./bypass
import ./reports { Logbook, Report, ReportEntry }
import ./servers { Servers }
import ./situation { Situation }
import ./timetable { Timetable }

// Advises which connections to hold. It reads the timetable from TIMETABLE_URL, and running reports
// from REPORTS_URL.
data Options {
  station: Text?,            // show only this station's departures and trains
  once: Bool,                // poll once, print the advice and stop
  every: Period = 30s,       // how long to wait between polls
  ahead: Period = 1h,        // how far ahead to advise
  stale_after: Period = 3m,  // a position older than this has to be confirmed
  answers: cli.File?,        // the dispatcher's answers and cancellations, read for every board
}

Options is cli.Cli { station as "--station NAME", answers as "--answers FILE" }

type Period = Duration where it >= 1s, "must be at least 1s"

// No rule sees a fraction of a second on the clock.
claim before Situation.new(now: now) { now == now.round_down(1s) }
claim before Logbook.record(now: now) { now == now.round_down(1s) }
claim before answers.apply(now: now) { now == now.round_down(1s) }

fn main() -> u8 {
  options = cli.read<Options>("connections") catch e { return cli.report(e) }
  sources = Servers.from_settings() catch e { return io.report(2, "connections: {e}") }
  written = read_answers(options) catch e {
    return io.report(2, "connections: can't read the answers: {e}")
  }

  document = sources.fetch_timetable() catch e {
    return io.report(1, "connections: can't get the timetable: {e}")
  }

  table = Timetable(document) catch e {
    return io.report(1, "connections: can't use the timetable: {unquoted_line(e.reason)}")
  }

  if options.station is some(name)
      and not table.legs.any(leg => leg.from == name or leg.to == name) {
    return io.report(2, "connections: no train in the timetable calls at {name}")
  }

  for suspect in bypass.find_all(table) {
    Log.line("connections: {unquoted_line(suspect.warning(table))}")
  }

  watch(sources, table, options, written)
}

// Prints a board after each poll, and returns the exit code. `written` is what the file of answers
// held when it was last read.
fn watch(sources: Servers, table: Timetable, options: Options, take written: List<u8>) -> u8 {
  var book = Logbook()
  loop {
    has_polled = poll(sources, table, edit book)
    written = read_answers(options) catch e {
      Log.line("connections: can't read the answers, so those last read still count: {e}")
      written
    }

    // The clock is read after the poll, so that a slow reply can't make a position look fresher.
    now = read_clock()
    situation = if written.is_empty() {
      Situation(table, book, now, options.stale_after)
    } else {
      Situation(table, with_answers(table, copy book, written, now), now, options.stale_after)
    }

    plan = Plan(table, situation, options.ahead)
    Console.print(board.render(table, situation, plan, options.station))
    if plan.advice.is_empty() and table.is_over(situation.now) {
      return io.report(3, "connections: the timetable has run out, so start again with a newer one")
    }

    if options.once {
      return if has_polled { 0 } else { 1 }
    }

    if tasks.sleep(options.every) is not :woke { return 0 }
  }
}

fn read_clock() -> Moment { Clock.now().round_down(1s) }

type IsPipe {}

IsPipe is Shown {
  fn text(self) -> LogLine { "it's a pipe, which can't be read afresh for each board" }
}

// Linux's numbers for /dev/null, which serves as an empty file.
const null_device = (1, 3)

// A pipe or a terminal gives each line only once, and may keep a board waiting.
fn read_answers(options: Options) -> List<u8> {
  file = options.answers else return []
  if file_details.metadata(file.path(), follow: true) is some(found) {
    if found.kind is :pipe { fail IsPipe {} }
    if found.kind is :char_device and (found.major, found.minor) == null_device { return [] }
  }

  file_details.open_regular_file(file.path()).read_all()
}

// The answers go into a copy of the logbook, so that deleting a line brings back what it set aside.
fn with_answers(table: Timetable, take book: Logbook, written: [u8], now: Moment) -> Logbook {
  proved require book.strands_no_train(table)
  claim result.strands_no_train(table)

  for bad in answers.apply(edit book, table, written, now) {
    Log.line(
      "connections: ignored line {bad.line} of the answers: it {unquoted_line(bad.problem.reason)}"
    )
  }

  book
}

// Adds the server's reports to the logbook, and returns whether it got them. If not, the old ones
// stay, and go stale in their time.
fn poll(sources: Servers, table: Timetable, edit book: Logbook) -> Bool {
  sent = sources.fetch_reports() catch e {
    Log.line("connections: can't get the running reports: {e}")
    return false
  }

  now = read_clock()
  problems = sent.filter_map(raw => record(table, edit book, raw, now))
  if problems.first() is some(first) {
    Log.line(
      "connections: ignored {problems.size} of {sent.size} reports. The first: {unquoted_line(first)}"
    )
  }

  true
}

// Returns what's wrong with the report, if anything is.
fn record(table: Timetable, edit book: Logbook, raw: RawJson, now: Moment) -> Text? {
  entry = raw.decode<ReportEntry>() catch e { return "{e}" }
  id = entry.id
  book.record(table, Report(entry), now) catch e { return "{id} {e.reason}" }
  none
}
