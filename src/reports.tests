import random
import ./answers
import ./situation { Situation }
import ./samples {
  at, behind_os_9, board_at, confirm_os_9, express_is_in, logbook, one_train, os_1_is_waiting,
  os_9_is_cancelled, os_9_is_on_the_track, report, report_entry, tabor,
}

fn position_at(now: Str, texts: [Str]) -> Position {
  table = one_train()
  logbook(table, texts).position(table, table.trains[0], at(now), 3m)
}

fn said(text: Str) -> Report { report(one_train(), text) }

test "a position is fresh up to the limit, and stale after it" {
  text = "Os 1, departed A 10:01 10:04"
  expect position_at("10:07", [text]) == :fresh(said(text))
  expect position_at("10:07:01", [text]) == :stale(said(text))
}

test "a position goes stale if the clock is set back" {
  text = "Os 1, departed A 10:04"
  expect position_at("10:03", [text]) == :fresh(said(text))
  expect position_at("10:02:59", [text]) == :stale(said(text))
}

test "a train with no report is missed once it should have been heard from" {
  expect position_at("10:03", []) == :not_due
  expect position_at("10:03:01", []) == :missing
}

test "a train that has finished stays where it is" {
  text = "Os 1, arrived C 10:20"
  expect position_at("15:00", [text]) == :finished(said(text))
}

test "an old report that comes late doesn't move the train back" {
  expect position_at("10:12", ["Os 1, arrived B 10:11", "Os 1, departed A 10:01"])
    == :fresh(said("Os 1, arrived B 10:11"))
}

test "a newer report corrects the time of the same event" {
  correction = "Os 1, arrived B 10:10 10:12"
  expect position_at("10:12", [correction, "Os 1, arrived B 10:11"]) == :fresh(said(correction))
}

test "a newer report from further back puts the position in doubt" {
  (furthest, newer) = ("Os 1, arrived C 10:11", "Os 1, arrived B 10:12")
  expect position_at("10:12", [furthest, newer]) == :disputed(said(furthest), said(newer))

  newest = "Os 1, departed A 10:01 10:13"
  expect position_at("10:13", [furthest, newer, newest]) == :disputed(said(furthest), said(newest))
}

test "of two reports, a newer one conflicts just when it has the train somewhere earlier, or in at another time" {
  table = one_train("A 10:00, B 10:10-10:12, A 10:20-10:22, B 10:30-10:32, A 10:40")
  (first, second) = (each(0..12), each(0..12))
  for seconds in [-61, -60, 0, 60, 61] {
    older = at_step(table, first, at("10:50"), at("10:55"))
    newer = at_step(table, second, at("10:50") + 1s * seconds, at("11:00"))
    var book = Logbook()
    for one in [older, newer] { book.record(table, one, at("11:00")) }

    // Arriving and then standing are the only two steps that leave a train in the same place.
    is_same_place = newer.event is :arrived and first == second + 1
    for (now, aged) in [("11:03", Position.fresh(newer)), ("11:03:01", :stale(newer))] {
      expected: Position = if second < first and not (is_same_place and seconds.abs() <= 60) {
        :disputed(older, newer)
      } else if second == 11 {
        :finished(newer)
      } else {
        aged
      }

      expect book.position(table, table.trains[0], at(now), 3m) == expected
    }
  }
}

// Each leg has three steps, one for each event.
fn at_step(table: Timetable, step: Int, actual: Moment, seen_at: Moment) -> Report {
  (leg, event) = (table.legs[step / 3], Event.all[step % 3])
  Report {
    source: :server("{step}"),
    train: "Os 1",
    station: event.station(leg),
    event,
    scheduled: event.scheduled(leg),
    actual,
    seen_at,
  }
}

test "a report that can't be right is rejected, and changes nothing" {
  table = one_train()
  good = said("Os 1, arrived B 10:11")
  var book = Logbook()
  now = at("10:11")
  yesterdays = Report { ..good, scheduled: good.scheduled - 24h }
  expect book.record(table, yesterdays, now) fails :not_in_timetable
  expect book.record(table, Report { ..good, station: "C" }, now) fails :not_in_timetable
  expect book.record(table, good, at("10:09:59")) fails :from_the_future
  expect book.record(table, Report { ..good, actual: at("10:12") }, now) fails :seen_too_soon
  book.record(table, Report { ..good, train: "Pn 60000" }, now)
  expect book == Logbook()
}

test "two calls at one station are told apart" {
  table = one_train("A 10:00, B 10:10, C 10:20, B 10:30, D 10:40")
  second_call = Report { ..said("Os 1, arrived B 10:31"), scheduled: at("10:30") }
  var book = Logbook()
  book.record(table, second_call, at("10:31"))
  expect book.find(2, :arrived) == second_call and book.find(0, :arrived) is none
}

// There are few choices, so that reports often tie.
type Few = Int where 0 <= it <= 2

test "neither the order of reports nor repeats matter" (
  drawn: List<(Event, Few, Few, Few)>,
  seed: u64,
) {
  table = one_train()
  sent = drawn.map(((event, late, unseen, id)) => {
    actual = at("10:12") + 1m * late
    Report {
      ..said("Os 1, {event.name} B 10:12"),
      source: :server("{id}"),
      actual,
      seen_at: actual + 1m * unseen,
    }
  })

  var shuffled = sent + sent, rng = random.new(seed)
  rng.shuffle(edit shuffled)

  var first = Logbook(), second = Logbook()
  for one in sent { first.record(table, one, at("11:00")) }
  for one in shuffled { second.record(table, one, at("11:00")) }
  expect first == second
}

test "the server can't pass a report off as the dispatcher's answer" {
  entry = json.encode(report_entry(one_train(), "1: Os 1, arrived B 10:11"))
  forged = json.decode<ReportEntry>(`{"is_answer": true, "source": {"answer": 1},` + entry[1..])
  expect Report(forged) == Report { ..said("Os 1, arrived B 10:11"), source: :server("1") }
}

// ## A cancelled train

fn cancelled_position(legs: [LegId], texts: [Str]) -> Position {
  table = one_train()
  var book = logbook(table, texts)
  for index, leg in legs { book.cancel(leg, index + 1) }
  book.position(table, table.trains[0], at("11:00"), 3m)
}

test "a train that's cancelled from its first station needs no confirming" {
  expect cancelled_position([0], []) == :not_running
  standing = "Os 1, standing A 09:50"
  expect cancelled_position([0], [standing]) == :finished(said(standing))
}

test "a train that's cancelled from a later stop runs as usual, and has finished once it's there" {
  expect cancelled_position([1], []) == :missing
  left = "Os 1, departed A 10:00"
  expect cancelled_position([1], [left]) == :stale(said(left))

  there = each("Os 1, arrived B 10:10", "Os 1, standing B 10:10")
  expect cancelled_position([1], [left, there]) == :finished(said(there))
  newer = "Os 1, departed A 10:00 10:11"
  expect cancelled_position([1], [newer, there]) == :disputed(said(there), said(newer))
}

test "only the earliest stop's cancellation is considered, even if the train has gone from there" {
  gone = each("Os 1, departed A 10:00", "Os 1, standing B 10:10", "Os 1, arrived C 10:20")
  expect cancelled_position([1, 0, 0], [gone])
    == :overrun(said(gone), said(gone), Cancellation { leg: 0, line: 2 })
}

test "a train that's reported gone from where it's cancelled is conflicting" {
  texts: [Str] = [express_is_in, os_1_is_waiting, os_9_is_on_the_track]
  board = board_at("10:00", behind_os_9(), texts, [os_9_is_cancelled]).lines()
  expect board[2] == confirm_os_9
  expect board.last_items(2) == [
    "CONFIRM these positions",
    "  Os 9: CONFLICTING, left Slapy at 09:48 (report c, as of 09:58), but cancelled from Slapy (line 1)",
  ]
}

// ## A report that a newer one contradicts

const false_arrival = "g: R 711, arrived Tábor 09:54"
const still_coming = "e: R 711, departed Olbramovice 09:36 09:59"

test "a contradicted arrival doesn't count once the train is known to be further on" {
  texts: List<Str> = [os_1_is_waiting, false_arrival, still_coming]
  lines: [Str] = ["2027-03-01 10:00; R 711; standing; Tábor; 10:00"]
  expect board_at("10:00", tabor(), texts, lines).lines()[2..4] == [
    "HOLD Os 1 at Tábor until 10:04 (+5 min)",
    "  R 711 had arrived by 10:00 (+6 min, line 1), and its passengers need until 10:04. Wait for them:",
  ]

  for further in ["h: R 711, standing Tábor 10:00", "h: R 711, departed Tábor 10:00"] {
    expect board_at("10:00", tabor(), texts + [further]).lines()[2]
      == "HOLD Os 1 at Tábor until 10:04 (+5 min)"
  }
}

test "a train conflicts while a contradicted arrival is its furthest report, and any other arrival counts" {
  expect board_at("10:00", tabor(), [os_1_is_waiting, false_arrival, still_coming]).lines()[2..4]
    == [
      "CONFIRM the position of R 711 before deciding on Os 1 at Tábor (due out at 09:59)",
      "  R 711 had arrived by 09:54 (on time, report g), if the reports are right.",
    ]

  lines: [Str] = ["2027-03-01 10:00; R 711; standing; Tábor; 10:00"]
  expect board_at("10:00", tabor(), [os_1_is_waiting, false_arrival], lines).lines()[2]
    == "RELEASE Os 1 at Tábor, to leave at 10:00 (+1 min)"
}

test "no clearance counts from a contradicted arrival, even if the train conflicts further on" {
  var document = behind_os_9("Slapy 09:48, Tábor 09:57, Chýnov 10:10")
  texts: List<Str> = [
    express_is_in,
    os_1_is_waiting,
    "c: Os 9, departed Slapy 09:48 09:59",
    "d: Os 9, arrived Tábor 09:57",
    "f: Os 9, standing Tábor 10:00",
  ]
  expect board_at("10:00", document, texts).lines()[2]
    == "RELEASE Os 1 at Tábor, to leave at 10:02 (+3 min)"
  expect board_at("10:00", document, texts + ["h: Os 9, departed Tábor 09:58"]).lines()[2]
    == confirm_os_9
}

// ## A train that's standing

const standing_since_09_58 = "2027-03-01 09:59; R 711; standing; Tábor; 09:58"

test "a newer arrival that agrees with a standing train is its position" {
  texts: List<Str> = [os_1_is_waiting, "g: R 711, arrived Tábor 09:58 10:00"]
  board = board_at("10:00", tabor(), texts, [standing_since_09_58])
  expect board.lines()[2] == "HOLD Os 1 at Tábor until 10:02 (+3 min)"
  expect board.lines().last() == "    R 711: reached Tábor at 09:58 (report g, as of 10:00)"
  expect board_at("10:00", tabor(), texts + ["h: R 711, standing Tábor 09:58 09:59"]) == board
}

test "an arrival and a report of standing agree if their times are at most a minute apart" {
  for (time, headline) in [
    ("09:58:20", "HOLD Os 1 at Tábor until 10:03 (+4 min)"),
    ("09:57", "HOLD Os 1 at Tábor until 10:01 (+2 min)"),
    (
      "09:56:59",
      "CONFIRM the position of R 711 before deciding on Os 1 at Tábor (due out at 09:59)",
    ),
  ] {
    arrival = "g: R 711, arrived Tábor {time} 10:00"
    expect board_at("10:00", tabor(), [os_1_is_waiting, arrival], [standing_since_09_58]).lines()[2]
      == headline
  }
}

test "a train has finished if it's reported standing, and then in, where it's cancelled from" {
  (table, now) = (Timetable(tabor()), at("13:00"))
  var book = logbook(table, ["R 711, arrived Tábor 09:58 10:00"])
  contents = "{standing_since_09_58}\n2027-03-01 09:59; R 711; cancelled; Tábor; 09:56"
  expect answers.apply(edit book, table, contents, now) == []
  expect Situation(table, book, now, 3m).trains_to_confirm(table) == []
}

test "once an arrival supersedes a report of standing, only a report newer than it conflicts" {
  known: List<Str> = [os_1_is_waiting, "s: R 711, standing Tábor 09:58"]
  (left, arrived) = ("e: R 711, departed Olbramovice 09:34", "g: R 711, arrived Tábor 09:58")

  held = board_at("10:00", tabor(), known + ["{left} 09:59", "{arrived} 10:00"])
  expect held.lines()[2] == "HOLD Os 1 at Tábor until 10:02 (+3 min)"
  expect held.lines().last() == "    R 711: reached Tábor at 09:58 (report g, as of 10:00)"
  expect not held.contains("CONFIRM")

  doubted = board_at("10:00", tabor(), known + ["{left} 10:00", "{arrived} 09:59"]).lines()
  expect doubted[2].starts_with("CONFIRM the position of R 711 before")
  expect doubted.last()
    == "  R 711: CONFLICTING, reached Tábor at 09:58 (report g, as of 09:59), "
      + "but left Olbramovice at 09:34 (report e, as of 10:00)"
}
