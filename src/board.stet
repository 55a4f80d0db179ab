// Puts the advice into words for a dispatcher.
import time
import zone { Zone }
import ./advice { Advice, Delay, Plan, Transfer, is_over_limit }
import ./reports { Cancellation, Event, Report }
import ./situation { Situation }
import ./timetable { Connection, LegId, Timetable, TrainId, czech_zone }

type Board { table: read Timetable, situation: read Situation, zone: Zone }

// With a station, it covers only the departures from there and the trains that call there.
pub fn render(table: Timetable, situation: Situation, plan: Plan, station: Str?) -> Text {
  prague = czech_zone()
  board = Board { table, situation, zone: prague }

  var sections: List<Text> = ["== {prague.format("%F %T %Z", situation.now)} ==\n"]
  shown = plan.advice.filter(one => station is none or table.legs[one.leg].from == station)
  if shown.is_empty() { sections.push("No connections are coming up.\n") }
  for one in shown { sections.push(board.advice(one)) }

  doubtful = situation.trains_to_confirm(table)
    .filter(train => station is not some(name) or table.calls_at(train, name))
  if not doubtful.is_empty() {
    sections.push(
      "CONFIRM these positions\n" + doubtful.map(train => "  {board.position(train)}\n").join("")
    )
  }

  var cancelled = ""
  for cancellation in situation.cancellations(table) {
    train = table.legs[cancellation.leg].train
    if station is not some(name) or table.calls_at(train, name) {
      cancelled.add("  {board.name(train)}: {board.cancellation(cancellation)}\n")
    }
  }

  if not cancelled.is_empty() { sections.push("Cancelled\n{cancelled}") }

  sections.join("\n")
}

fn Board.advice(self, one: Advice) -> Text {
  var text = "{@headline(one)}\n"
  interchange = @table.interchanges.first_where(other => other.leg == one.leg)
    else panic("advice is on an interchange")
  for connection in interchange.connections { text.add(@feeder(one, connection)) }

  text.add("  Relies on:\n")
  for train in one.relies_on.listed { text.add("    {@position(train)}\n") }
  if one.relies_on.has_others { text.add("    and others\n") }
  text
}

fn Board.feeder(self, one: Advice, connection: Connection) -> Text {
  if @situation.progress[connection.feeder] is :cancelled(cancellation) {
    return "  {@name(@table.legs[connection.feeder].train)} is cancelled {@cancellation(cancellation)}.\n"
  }

  transfer = one.transfers.first_where(other => other.connection == connection)
    else panic("advice covers every feeder that runs")

  // An outcome that rests on a doubtful position could be taken for advice, so it's left out.
  if one.verdict is :confirm { return "  {@arrival(transfer)}, if the reports are right.\n" }

  var text = "  {@arrival(transfer)}, and its passengers need until {@clock(transfer.ready)}. "
  text.add("{@outcome(one.leg, transfer)}\n")
  for line in @spread(transfer.delays) { text.add("    {line}\n") }
  text
}

fn Board.headline(self, one: Advice) -> Text {
  leg = @table.legs[one.leg]
  departure = "{@name(leg.train)} at {leg.from}"
  leaving = "{@clock(one.departure)} ({lateness(one.departure - leg.scheduled.departure)})"
  match one.verdict {
    :hold => "HOLD {departure} until {leaving}"
    :release => "RELEASE {departure}, to leave at {leaving}"
    :confirm => {
      names = one.relies_on.in_doubt(@situation).map(train => @name(train)).join(", ")
      "CONFIRM the position of {names} before deciding on {departure} (due out at {@clock(leg.scheduled.departure)})"
    }
  }
}

fn Board.arrival(self, transfer: Transfer) -> Text {
  leg = @table.legs[transfer.connection.feeder]
  (name, time) = (@name(leg.train), @clock(transfer.arrival))
  late = lateness(transfer.arrival - leg.scheduled.arrival)
  if @situation.progress[transfer.connection.feeder] is :done(report) {
    "{name} had arrived by {time} ({late}, {source(report)})"
  } else {
    "{name} arrives at {time} ({late})"
  }
}

fn Board.outcome(self, leg: LegId, transfer: Transfer) -> Text {
  match transfer.outcome {
    :needs_no_wait => "No wait is needed."
    :can_wait => "Wait for them:"
    :over_own_limit => {
      own = @table.legs[leg]
      late = lateness(transfer.ready - own.scheduled.departure)
      "Don't wait: {late} is over the limit of {span(@table.trains[own.train].waiting_limit)}."
    }
    :over_limit => "Don't wait, as it would put a train over its limit:"
    :delays_a_feeder => "Don't wait, as it would delay a train that passengers change from:"
  }
}

// A line for each train, with its delay at each departure that the wait makes later.
fn Board.spread(self, delays: [Delay]) -> List<Text> {
  delays.group_by(delay => @table.legs[delay.leg].train).map((train, own) => {
    var stops = List<Text>()
    for delay in own {
      leg = @table.legs[delay.leg]
      warning = if is_over_limit(@table, delay.leg, delay.times.departure) { " (OVER)" } else { "" }
      stops.push("{leg.from} {lateness(delay.times.departure - leg.scheduled.departure)}{warning}")
    }

    last = own[own.size - 1]
    end = @table.legs[last.leg]
    stops.push("reaches {end.to} {lateness(last.times.arrival - end.scheduled.arrival)}")
    "{@name(train)} (limit {span(@table.trains[train].waiting_limit)}): {stops.join(", ")}"
  })
}

fn Board.position(self, train: TrainId) -> Text {
  details = match @situation.positions[train] {
    :not_due => "no report yet, so taken to be ready at its first station"
    :missing => "NO REPORT, though it should have started"
    :fresh(report) | :finished(report) => @report(report)
    :stale(report) => "STALE, {@report(report)}"
    :disputed(furthest, newer) => "CONFLICTING, {@report(furthest)}, but {@report(newer)}"
    :not_running => "cancelled from its first station"
    :overrun(furthest, _, cancellation) =>
      "CONFLICTING, {@report(furthest)}, but cancelled {@cancellation(cancellation)}"
  }

  "{@name(train)}: {details}"
}

table phrases(event: Event) -> (Str, Str) {
  :standing => ("standing at", "since")
  :departed => ("left", "at")
  :arrived  => ("reached", "at")
}

fn Board.report(self, report: Report) -> Text {
  (verb, preposition) = phrases(report.event)
  "{verb} {report.station} {preposition} {@clock(report.actual)} ({source(report)}, as of {@clock(report.seen_at)})"
}

fn Board.cancellation(self, cancellation: Cancellation) -> Text {
  "from {@table.legs[cancellation.leg].from} (line {cancellation.line})"
}

fn source(report: Report) -> Text {
  match report.source {
    :server(id) => "report {id}"
    :answer(line) => "line {line}"
  }
}

fn Board.name(self, train: TrainId) -> Text { @table.trains[train].name }

// Rounding down could show a hold that ends before the passengers are ready.
fn Board.clock(self, moment: Moment) -> Text {
  rounded = moment.round_up(1s)
  @zone.format(if time.time_of_day(rounded).second == 0 { "%R" } else { "%T" }, rounded)
}

fn lateness(delay: Duration) -> Text {
  if delay <= 0s { "on time" } else { "+{span(delay)}" }
}

fn span(length: Duration) -> Text {
  seconds = length.round_up(1s).seconds()
  if seconds % 60 == 0 { return "{seconds / 60} min" }
  if seconds < 60 { "{seconds} s" } else { "{seconds / 60} min {seconds % 60} s" }
}
