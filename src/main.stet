// connections: tells a dispatcher which connections can be held, and how each wait would spread.
import cli
import io
import json { RawJson }
import system { unquoted_line }
import tasks
import ./advice { Plan }
import ./answers
import ./answers_file { AnswersFile }
import ./board
import ./bypass
import ./reports { Logbook, Report, ReportEntry }
import ./servers { Servers }
import ./situation { Situation }
import ./timetable { Timetable }

// Advises which connections to hold. It reads the timetable from TIMETABLE_URL, and running reports
// from REPORTS_URL.
data Options {
  station: Text?,            // show only this station's departures and trains
  once: Bool,                // poll once, print the advice and stop
  every: Period = 30s,       // how long to wait between polls
  ahead: Period = 1h,        // how far ahead to advise
  stale_after: Period = 3m,  // a position older than this has to be confirmed
  answers: cli.File?,        // the dispatcher's answers and cancellations, read for every board
}

Options is cli.Cli { station as "--station NAME", answers as "--answers FILE" }

type Period = Duration where it >= 1s, "must be at least 1s"

// No rule sees a fraction of a second on the clock.
claim before Situation.new(now: now) { now == now.round_down(1s) }
claim before Logbook.record(now: now) { now == now.round_down(1s) }
claim before answers.apply(now: now) { now == now.round_down(1s) }

fn main() -> u8 {
  options = cli.read<Options>("connections") catch e { return cli.report(e) }
  sources = Servers.from_settings() catch e { return io.report(2, "connections: {e}") }
  file = AnswersFile.open(options.answers) catch e {
    return io.report(2, "connections: can't read the answers: {e}")
  }

  document = sources.fetch_timetable() catch e {
    return io.report(1, "connections: can't get the timetable: {e}")
  }

  table = Timetable(document) catch e {
    return io.report(1, "connections: can't use the timetable: {unquoted_line(e.reason)}")
  }

  if options.station is some(name)
      and not table.legs.any(leg => leg.from == name or leg.to == name) {
    return io.report(2, "connections: no train in the timetable calls at {name}")
  }

  for suspect in bypass.find_all(table) {
    Log.line("connections: {unquoted_line(suspect.warning(table))}")
  }

  watch(sources, table, options, file)
}

// Prints a board after each poll, and returns the exit code.
fn watch(sources: Servers, table: Timetable, options: Options, take file: AnswersFile) -> u8 {
  var book = Logbook()
  loop {
    has_polled = poll(sources, table, edit book)
    file.reread() catch e {
      Log.line("connections: can't read the answers, so those last read still count: {e}")
    }

    // The clock is read after the poll, so that a slow reply can't make a position look fresher.
    situation = situation_now(table, book, file.contents, options.stale_after)
    plan = Plan(table, situation, options.ahead)
    Console.print(board.render(table, situation, plan, options.station))
    if plan.advice.is_empty() and table.is_over(situation.now) {
      return io.report(3, "connections: the timetable has run out, so start again with a newer one")
    }

    if options.once {
      return if has_polled { 0 } else { 1 }
    }

    if tasks.sleep(options.every) is not :woke { return 0 }
  }
}

fn read_clock() -> Moment { Clock.now().round_down(1s) }

// The situation by the server's reports and the dispatcher's lines. It names the bad lines.
fn situation_now(
  table: Timetable,
  book: Logbook,
  written: [u8],
  stale_after: Duration,
) -> Situation {
  proved require book.strands_no_train(table)

  now = read_clock()

  // A whole country's logbook is large, so it isn't copied if there's nothing to add.
  if written.is_empty() { return Situation(table, book, now, stale_after) }

  // The answers go into a copy, so that deleting a line brings back what it set aside.
  var answered = copy book
  for bad in answers.apply(edit answered, table, written, now) {
    Log.line(
      "connections: ignored line {bad.line} of the answers: it {unquoted_line(bad.problem.reason)}"
    )
  }

  Situation(table, answered, now, stale_after)
}

// Adds the server's reports to the logbook, and returns whether it got them. If not, the old ones
// stay, and go stale in their time.
fn poll(sources: Servers, table: Timetable, edit book: Logbook) -> Bool {
  sent = sources.fetch_reports() catch e {
    Log.line("connections: can't get the running reports: {e}")
    return false
  }

  now = read_clock()
  problems = sent.filter_map(raw => record(table, edit book, raw, now))
  if problems.first() is some(first) {
    Log.line(
      "connections: ignored {problems.size} of {sent.size} reports. The first: {unquoted_line(first)}"
    )
  }

  true
}

// Returns what's wrong with the report, if anything is.
fn record(table: Timetable, edit book: Logbook, raw: RawJson, now: Moment) -> Text? {
  entry = raw.decode<ReportEntry>() catch e { return "{e}" }
  id = entry.id
  book.record(table, Report(entry), now) catch e { return "{id} {e.reason}" }
  none
}
