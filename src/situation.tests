import ./samples {
  at, behind_os_9, board_at, change, confirm_os_9, express_is_7_min_late, express_is_in, logbook,
  network, os_1_is_waiting, os_9_is_cancelled, os_9_is_on_the_track, os_9_is_stale, short_run,
  tabor, tabor_with_os_2, times, train,
}
import ./timetable { Document }

fn forecast_at(now: Str, document: Document, texts: [Str]) -> List<Times> {
  table = Timetable(document)
  situation = Situation(table, logbook(table, texts), at(now), 3m)
  forecast.forecast(table.legs, situation.bounds, table.legs.map(_ => none))
}

// It can make up a minute on the way to B, and two while it stands there.
fn stopping_train() -> Document {
  var entry = train("Os 1", 5, "A 10:00, B 10:10-10:13, C 10:20")
  entry.stops[1].spare_running_seconds = 60
  entry.stops[1].spare_standing_seconds = 120
  network([entry])
}

test "a train with no report runs to schedule" {
  expect forecast_at("09:50", stopping_train(), [])
    == [times("10:00", "10:10"), times("10:13", "10:20")]
}

test "a delay carries to later stops, less the spare time" {
  expect forecast_at("10:05", stopping_train(), ["Os 1, departed A 10:05"])
    == [times("10:05", "10:14"), times("10:15", "10:22")]
}

test "a train that left early is forecast on time" {
  expect forecast_at("09:58", stopping_train(), ["Os 1, departed A 09:57"])
    == [times("10:00", "10:10"), times("10:13", "10:20")]
}

test "a train that's stuck gets later each time it's seen" {
  expect forecast_at("10:04", stopping_train(), ["Os 1, standing A 09:55 10:04"])[0]
    == times("10:04", "10:13")
  expect forecast_at("10:18", stopping_train(), ["Os 1, departed A 10:00 10:18"])
    == [times("10:00", "10:18"), times("10:19", "10:26")]
  expect forecast_at("10:18", stopping_train(), ["Os 1, arrived B 10:10 10:18"])[1]
    == times("10:18", "10:25")
}

test "an arrival keeps its reported time, or else takes that of the next report" {
  left = "Os 1, departed B 10:16"
  expect forecast_at("10:16", stopping_train(), [left, "Os 1, arrived B 10:12"])[0].arrival
    == at("10:12")
  expect forecast_at("10:16", stopping_train(), [left])
    == [times("10:16", "10:16"), times("10:16", "10:23")]
}

// Passengers change from Os 1 at B, but not at C.
fn feeding_train() -> Document {
  trains = stopping_train().trains + [train("Os 2", 5, "B 10:12, D 10:40")]
  network(trains, [], [change("Os 1", "Os 2", "B", 2)])
}

test "a feeder isn't in before now, even if the train that it feeds has gone" {
  texts: [Str] = ["Os 1, departed A 10:00 10:16", "Os 2, departed B 10:12"]
  legs = forecast_at("10:18", feeding_train(), texts)
  expect legs[0] == times("10:00", "10:18") and legs[2] == times("10:19", "10:26")
}

test "a later event bears out a feeder's arrival, and one that feeds nothing may be in the past" {
  expect forecast_at("10:18", feeding_train(), ["Os 1, standing B 10:12 10:16"])[0].arrival
    == at("10:12")
  legs = forecast_at("10:26", feeding_train(), ["Os 1, departed B 10:13 10:24"])
  expect legs[0].arrival == at("10:13") and legs[2].arrival == at("10:24")
}

test "a feeder that's stale, missing or conflicting is forecast by its reports alone" {
  expect forecast_at("10:18", feeding_train(), ["Os 1, departed A 10:00 10:14"])[0].arrival
    == at("10:14")
  expect forecast_at("10:18", feeding_train(), [])[0].arrival == at("10:10")
  conflicting: [Str] = ["Os 1, departed A 10:00 10:16", "Os 1, standing A 09:55 10:17"]
  expect forecast_at("10:18", feeding_train(), conflicting)[0].arrival == at("10:16")
}

// Os 2 meets Os 1 at B and Os 3 at A.
fn branch_line() -> Document {
  trains = [
    train("Os 1", 5, "A 10:00, H 10:05, B 10:10"),
    train("Os 2", 5, "B 10:12, A 10:22"),
    train("Os 3", 5, "A 10:25, B 10:35"),
  ]
  network(trains, ["A H B"])
}

test "a delay passes from train to train on a single track" {
  expect forecast_at("10:06", branch_line(), ["Os 1, departed A 10:06"])[1..]
    == [times("10:11", "10:16"), times("10:17", "10:27"), times("10:28", "10:38")]
}

test "a trusted train comes off a single track no earlier than now, but may be past a halt on it" {
  var document = branch_line()
  document.trains[0] = train("Os 1", 5, "A 10:00, H 10:09, B 10:10")
  expect forecast_at("10:12", document, ["Os 1, departed A 10:00 10:09"])[..3]
    == [times("10:00", "10:09"), times("10:09", "10:12"), times("10:13", "10:23")]
}

test "a train in doubt comes off a single track as its reports alone would have it" {
  conflicting: List<Str> = ["Os 1, departed H 10:05 10:09", "Os 1, arrived H 10:05 10:10"]
  for texts in [conflicting, ["Os 1, departed A 10:00"], []] {
    expect forecast_at("10:12", branch_line(), texts)[1].arrival == at("10:10")
  }
}

test "a train that was passed over waits for the one that went out of turn" {
  texts = ["Os 1, standing A 09:55 10:13", "Os 2, departed B 10:13"]
  expect forecast_at("10:13", branch_line(), texts) == [
    times("10:24", "10:29"),
    times("10:29", "10:34"),
    times("10:13", "10:23"),
    times("10:35", "10:45"),
  ]
}

// ## A feeder that's overdue

const on_its_way = "R 711, departed Olbramovice 09:30 09:58"
const last_seen_long_ago = "R 711, departed Olbramovice 09:30 09:35"

const hold_at_tabor: [Str] = [
  "HOLD Os 1 at Tábor until 10:02 (+3 min)",
  "  R 711 arrives at 10:00 (+6 min), and its passengers need until 10:02. Wait for them:",
  "    Os 1 (limit 10 min): Tábor +3 min, reaches Slapy +3 min",
]

test "a train is held for an express that hasn't come in" {
  expect board_at("10:00", tabor(transfer: 2), [on_its_way, os_1_is_waiting]).lines()[2..5]
    == hold_at_tabor
}

test "an overdue express's whole transfer time is counted from the time of the board" {
  expect board_at("10:00", tabor(transfer: 4), [on_its_way, os_1_is_waiting]).lines()[2]
    == "HOLD Os 1 at Tábor until 10:04 (+5 min)"
}

test "an express that's reported in keeps its reported time" {
  arrived = "R 711, arrived Tábor 09:58 09:59"
  expect board_at("10:00", tabor(transfer: 2), [on_its_way, os_1_is_waiting, arrived]).lines()[2..4]
    == [
      "RELEASE Os 1 at Tábor, to leave at 10:00 (+1 min)",
      "  R 711 had arrived by 09:58 (+4 min, report {arrived}), and its passengers need until 10:00. No wait is needed.",
    ]
}

test "the wait for an overdue express has to be within the limit" {
  refused = board_at("10:00", tabor(limit: 2, transfer: 2), [on_its_way, os_1_is_waiting]).lines()
  expect refused[2] == "RELEASE Os 1 at Tábor, to leave at 10:00 (+1 min)"
  expect refused[3].ends_with("Don't wait: +3 min is over the limit of 2 min.")
  expect board_at("10:00", tabor(limit: 3, transfer: 2), [on_its_way, os_1_is_waiting]).lines()[2]
    == hold_at_tabor[0]
}

test "an overdue express that's stale is to be confirmed, and keeps its forecast" {
  expect board_at("10:00", tabor(transfer: 2), [last_seen_long_ago, os_1_is_waiting]).lines()[2..4]
    == [
      "CONFIRM the position of R 711 before deciding on Os 1 at Tábor (due out at 09:59)",
      "  R 711 arrives at 09:54 (on time), if the reports are right.",
    ]
}

test "trusting an old report, or the lack of one, doesn't make an overdue express on time" {
  expect board_at(
    "10:00",
    tabor(transfer: 2),
    [last_seen_long_ago, os_1_is_waiting],
    stale_after: 30m,
  ).lines()[2..5] == hold_at_tabor
  expect board_at("10:00", tabor(transfer: 2), [os_1_is_waiting], stale_after: 30m).lines()[2..5]
    == hold_at_tabor
}

test "an overdue express is late for its later connections too" {
  var document = tabor("Olbramovice 09:30, Tábor 09:54-09:56, Veselí 10:14", transfer: 2)
  document.trains.push(train("Os 2", 10, "Veselí 10:20, Třeboň 10:45"))
  document.connections.push(change("R 711", "Os 2", "Veselí", 4))
  lines = board_at("10:00", document, [on_its_way, os_1_is_waiting]).lines()
  expect lines[2..5] == hold_at_tabor
  expect lines[9..11] == [
    "HOLD Os 2 at Veselí until 10:24 (+4 min)",
    "  R 711 arrives at 10:20 (+6 min), and its passengers need until 10:24. Wait for them:",
  ]
}

// ## A train that's overdue on a single track

test "a release waits for a train that isn't reported off the track, and cites its report" {
  board = board_at("10:00", behind_os_9(), [express_is_in, os_1_is_waiting, os_9_is_on_the_track])
  expect board.lines()[2] == "RELEASE Os 1 at Tábor, to leave at 10:02 (+3 min)"
  expect board.contains("Os 9: left Slapy at 09:48 (report c, as of 09:58)")
}

test "once a train is reported off the track, the clearance counts from its reported time" {
  texts = [express_is_in, os_1_is_waiting, os_9_is_on_the_track, "Os 9, arrived Tábor 09:58 09:59"]
  expect board_at("10:00", behind_os_9(), texts).lines()[2]
    == "RELEASE Os 1 at Tábor, to leave at 10:00 (+1 min)"
}

test "the wait for the track spreads to the released train's own connections" {
  var document = behind_os_9()
  document.trains.push(train("Os 3", 10, "Slapy 10:12, Libějice 10:20"))
  document.connections.push(change("Os 1", "Os 3", "Slapy", 4))
  lines =
    board_at("10:00", document, [express_is_in, os_1_is_waiting, os_9_is_on_the_track]).lines()
  expect lines[2] == "RELEASE Os 1 at Tábor, to leave at 10:02 (+3 min)"
  expect lines[9..11] == [
    "HOLD Os 3 at Slapy until 10:15 (+3 min)",
    "  Os 1 arrives at 10:11 (+3 min), and its passengers need until 10:15. Wait for them:",
  ]
}

test "a stale train on the track is to be confirmed" {
  texts: [Str] = [express_is_in, os_1_is_waiting, os_9_is_stale]
  expect board_at("10:00", behind_os_9(), texts).lines()[2]
    == "CONFIRM the position of Os 9 before deciding on Os 1 at Tábor (due out at 09:59)"
}

// ## A transfer or a clearance of under a minute

test "with no transfer time, a train still waits a minute for an express that isn't reported in" {
  expect board_at("10:00", tabor(transfer: 0), [on_its_way, os_1_is_waiting]).lines()[2..4] == [
    "HOLD Os 1 at Tábor until 10:01 (+2 min)",
    "  R 711 arrives at 10:00 (+6 min), and its passengers need until 10:01. Wait for them:",
  ]
}

test "a minute's wait for an express that isn't reported in has to be within the limit" {
  expect board_at("10:00", tabor(limit: 1, transfer: 0), [on_its_way, os_1_is_waiting])
      .lines()[2..4]
    == [
      "RELEASE Os 1 at Tábor, to leave at 10:00 (+1 min)",
      "  R 711 arrives at 10:00 (+6 min), and its passengers need until 10:01. "
        + "Don't wait: +2 min is over the limit of 1 min.",
    ]
}

test "the shortest wait counts from the time of the board, and only until the express is reported in" {
  for (express, headline) in [
    ("R 711, departed Olbramovice 09:36:30 10:00", "HOLD Os 1 at Tábor until 10:01 (+2 min)"),
    ("R 711, departed Olbramovice 09:38 10:00", "HOLD Os 1 at Tábor until 10:02 (+3 min)"),
    ("R 711, arrived Tábor 10:00", "RELEASE Os 1 at Tábor, to leave at 10:00 (+1 min)"),
  ] {
    expect board_at("10:00", tabor(transfer: 0), [express, os_1_is_waiting]).lines()[2] == headline
  }
}

test "with a short clearance, a release still waits a minute for a train that isn't reported in" {
  var document = behind_os_9()
  document.single_track[0].clearance_seconds = each(0, 30)
  for (ahead, leaving) in [
    (os_9_is_on_the_track, "10:01 (+2 min)"),
    ("Os 9, departed Slapy 09:51:20 10:00", "10:01 (+2 min)"),
    ("Os 9, arrived Tábor 09:59:30", "10:00 (+1 min)"),
  ] {
    expect board_at("10:00", document, [express_is_in, os_1_is_waiting, ahead]).lines()[2]
      == "RELEASE Os 1 at Tábor, to leave at {leaving}"
  }
}

// ## A train that was never reported

const running_late = "R 711, departed Olbramovice 09:46 10:00"

test "a train that may still be waiting is to be confirmed, though its scheduled run is over" {
  board = board_at("10:00", short_run(each(1200, 60)), [running_late])
  expect board.lines()[2]
    == "CONFIRM the position of Os 1 before deciding on Os 1 at Tábor (due out at 09:50)"
  expect board.ends_with(
    "CONFIRM these positions\n  Os 1: NO REPORT, though it should have started\n"
  )
}

test "an unreported train is taken to have run once its last arrival is over its limit in the past" {
  expect board_at("10:00", short_run(59), [running_late]).lines()[2..]
    == ["No connections are coming up."]
}

test "a train that was never reported loses its turn once its run should be over" {
  expect forecast_at("10:15:01", branch_line(), ["Os 2, departed B 10:13"])[3]
    == times("10:25", "10:35")

  var slow = branch_line()
  slow.trains[0] = train("Os 1", 5, "A 10:00, H 10:05, B 10:10, C 11:00")
  expect forecast_at("10:15:01", slow, ["Os 2, departed B 10:13"])[4] == times("10:35", "10:45")
}

test "an unreported train keeps its turn, and is to be confirmed, until its run and its limit are over" {
  table = Timetable(branch_line())
  texts: [Str] = ["Os 2, departed B 10:13 10:15"]
  expect forecast_at("10:15", branch_line(), texts)[3] == times("10:35", "10:45")
  expect Situation(table, logbook(table, texts), at("10:15"), 3m).trains_to_confirm(table) == [0]
}

test "stale and missing trains are to be confirmed, but not one that ran before our reports" {
  table = Timetable(branch_line())
  expect Situation(table, Logbook(), at("10:03"), 3m).trains_to_confirm(table).is_empty()
  expect Situation(table, Logbook(), at("10:10"), 3m).trains_to_confirm(table) == [0]

  book = logbook(table, ["Os 2, departed B 10:13"])
  expect Situation(table, book, at("10:15:01"), 3m).trains_to_confirm(table).is_empty()
  expect Situation(table, book, at("10:30"), 3m).trains_to_confirm(table) == [1, 2]
  expect Situation(table, book, at("23:00"), 3m).trains_to_confirm(table) == [1]
}

test "a train that's taken to have run still blocks advice on its track, though it isn't listed" {
  document = tabor_with_os_2("Slapy 06:00, Tábor 06:09")
  texts: [Str] = [express_is_7_min_late, os_1_is_waiting]
  board = board_at("10:00", document, texts)
  expect board.lines()[2]
    == "CONFIRM the position of Os 2 before deciding on Os 1 at Tábor (due out at 09:59)"
  expect not board.contains("CONFIRM these positions")

  answered = board_at("10:00", document, texts, ["2027-03-01 10:00; Os 2; arrived; Tábor; 06:09"])
  expect answered.lines()[2] == "HOLD Os 1 at Tábor until 10:05 (+6 min)"
}

// ## Cancellations on a single track

test "a cancelled train takes no turn on a single track, and is listed at the end" {
  board = board_at("10:00", behind_os_9(), [express_is_in, os_1_is_waiting], [os_9_is_cancelled])
  expect board == """
    == 2027-03-01 10:00:00 CET ==

    RELEASE Os 1 at Tábor, to leave at 10:00 (+1 min)
      R 711 had arrived by 09:54 (on time, report a), and its passengers need until 09:58. No wait is needed.
      Relies on:
        Os 1: standing at Tábor since 09:50 (report b, as of 10:00)
        R 711: reached Tábor at 09:54 (report a, as of 09:54)

    Cancelled
      Os 9: from Slapy (line 1)

    """

  // It's the same once a report that has the train gone is set aside.
  texts: [Str] = [express_is_in, os_1_is_waiting, os_9_is_on_the_track]
  lines: [Str] = [os_9_is_cancelled, "2027-03-01 09:59; Os 9; standing; Slapy; 09:40"]
  expect board_at("10:00", behind_os_9(), texts, lines) == board
}

test "cancelling the next train in the queue doesn't free a track that another is on" {
  var document = behind_os_9("Slapy 09:30, Tábor 09:39")
  document.trains.push(train("Os 7", 5, "Tábor 09:45, Slapy 09:54"))
  texts: [Str] = [express_is_in, os_1_is_waiting, "c: Os 9, departed Slapy 09:48 09:59"]
  expect board_at("10:00", document, texts, ["2027-03-01 09:55; Os 7; cancelled; Tábor; 09:45"])
      .lines()[2]
    == "RELEASE Os 1 at Tábor, to leave at 10:02 (+3 min)"
}

test "a conflict with a cancellation is cited over any other, and a track passed since is to be confirmed" {
  arrived = "d: Os 9, arrived Tábor 09:57"
  other = each(os_9_is_stale, "c: Os 9, departed Slapy 09:48 09:59")
  board = board_at(
    "10:00",
    behind_os_9(),
    [express_is_in, os_1_is_waiting, other, arrived],
    [os_9_is_cancelled],
  ).lines()
  expect board[2] == confirm_os_9
  expect board.last()
    == "  Os 9: CONFLICTING, reached Tábor at 09:57 (report d, as of 09:57), but cancelled from Slapy (line 1)"
}

test "a cancellation further on doesn't settle a conflict over a single track" {
  var document = behind_os_9("Slapy 09:48, Tábor 09:57, Chýnov 10:10")
  further = each("d: Os 9, arrived Tábor 09:57", "d: Os 9, departed Tábor 09:57")
  texts: [Str] = [express_is_in, os_1_is_waiting, further, "c: Os 9, departed Slapy 09:48 09:59"]
  expect board_at("10:00", document, texts, ["2027-03-01 09:45; Os 9; cancelled; Tábor; 09:57"])
      .lines()[2]
    == confirm_os_9
}
