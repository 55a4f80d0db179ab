import ./reports { Logbook }
import ./samples {
  at, behind_os_9, board_at, change, express_is_7_min_late, express_is_cancelled, junction,
  os_1_is_cancelled, os_1_is_waiting, os_9_is_cancelled, report, shifted, tabor, train,
}

test "a hold shows how the wait spreads, and the reports that it relies on" {
  expect board_at("09:37", junction(), ["R 1, departed X 09:36"]) == """
    == 2027-03-01 09:37:00 CET ==

    HOLD Os 2 at J until 10:05 (+5 min)
      R 1 arrives at 10:01 (+6 min), and its passengers need until 10:05. Wait for them:
        Os 2 (limit 8 min): J +5 min, reaches B +5 min
        Os 3 (limit 10 min): B +3 min, reaches J +3 min
      Relies on:
        Os 2: no report yet, so taken to be ready at its first station
        R 1: left X at 09:36 (report R 1, departed X 09:36, as of 09:36)
        Os 3: no report yet, so taken to be ready at its first station

    """
}

test "a release says why" {
  on_time = board_at("09:56", junction(), ["R 1, arrived J 09:55"]).lines()
  expect on_time[2] == "RELEASE Os 2 at J, to leave at 10:00 (on time)"
  expect on_time[3]
    == "  R 1 had arrived by 09:55 (on time, report R 1, arrived J 09:55), "
      + "and its passengers need until 09:59. No wait is needed."

  expect board_at("09:40", junction(), ["R 1, departed X 09:39:30"])
    .contains("need until 10:08:30. Don't wait: +8 min 30 s is over the limit of 8 min.\n")

  blocked = board_at("09:37", junction(2), ["R 1, departed X 09:36"]).lines()
  expect blocked[3].ends_with("Don't wait, as it would put a train over its limit:")
  expect blocked[5] == "    Os 3 (limit 2 min): B +3 min (OVER), reaches J +3 min"
}

test "a feeder that came in early keeps its time, and counts as on time" {
  expect board_at("09:56", junction(), ["R 1, arrived J 09:50"]).lines()[3]
    == "  R 1 had arrived by 09:50 (on time, report R 1, arrived J 09:50), "
      + "and its passengers need until 09:54. No wait is needed."
}

test "a request to confirm gives no advice either way" {
  expect board_at("09:40", junction(), ["R 1, departed X 09:36"]) == """
    == 2027-03-01 09:40:00 CET ==

    CONFIRM the position of R 1 before deciding on Os 2 at J (due out at 10:00)
      R 1 arrives at 10:01 (+6 min), if the reports are right.
      Relies on:
        Os 2: no report yet, so taken to be ready at its first station
        R 1: STALE, left X at 09:36 (report R 1, departed X 09:36, as of 09:36)
        Os 3: no report yet, so taken to be ready at its first station

    CONFIRM these positions
      R 1: STALE, left X at 09:36 (report R 1, departed X 09:36, as of 09:36)

    """
}

test "a stale position is shown even where no connection depends on it" {
  texts: [Str] = ["Os 2, departed J 10:00"]
  expect board_at("10:05", junction(), texts, station: "B").lines()[2..5]
    == ["No connections are coming up.", "", "CONFIRM these positions"]
}

test "a station's board leaves out other stations' departures and trains" {
  expect board_at("09:40", junction(), ["R 1, departed X 09:36"], station: "B")
    == "== 2027-03-01 09:40:00 CET ==\n\nNo connections are coming up.\n"
}

test "a fraction of a second is rounded up" {
  expect board_at("09:32", junction(), ["R 1, departed X 09:31:00.001"]).lines()[2..4] == [
    "HOLD Os 2 at J until 10:01 (+1 min)",
    "  R 1 arrives at 09:56:01 (+1 min 1 s), and its passengers need until 10:00:01. Wait for them:",
  ]
}

test "a hold runs on across midnight and both clock changes, in Czech time" {
  for (clock, heading, until) in [
    ("2027-03-01T23:58:00+01:00", "== 2027-03-01 23:58:00 CET ==", "00:03"),
    ("2027-03-28T01:58:00+01:00", "== 2027-03-28 01:58:00 CET ==", "03:03"),
    ("2027-10-31T02:58:00+02:00", "== 2027-10-31 02:58:00 CEST ==", "02:03"),
  ] {
    now = time.parse(clock) else panic("not a timestamp")
    shift = now - at("10:00")
    table = Timetable(shifted(tabor(), shift))
    var book = Logbook()
    for text in [express_is_7_min_late, os_1_is_waiting] {
      var moved = report(Timetable(tabor()), text)
      moved.scheduled += shift
      moved.actual += shift
      moved.seen_at += shift
      book.record(table, moved, now)
    }

    situation = Situation(table, book, now, 3m)
    lines = render(table, situation, Plan(table, situation, 1h), none).lines()
    expect lines[0] == heading and lines[2] == "HOLD Os 1 at Tábor until {until} (+6 min)"
  }
}

// ## Cancellations

test "a cancelled departure gets no advice, and the list is in the timetable's order" {
  expect board_at("10:00", tabor(), [os_1_is_waiting], [express_is_cancelled, os_1_is_cancelled])
      .lines()[2..]
    == [
      "No connections are coming up.",
      "",
      "Cancelled",
      "  R 711: from Olbramovice (line 1)",
      "  Os 1: from Tábor (line 2)",
    ]

  lines: [Str] = [os_1_is_cancelled, os_9_is_cancelled, express_is_cancelled]
  expect board_at("10:00", behind_os_9(), [], lines).lines()[5..] == [
    "  R 711: from Olbramovice (line 3)",
    "  Os 9: from Slapy (line 2)",
    "  Os 1: from Tábor (line 1)",
  ]
  expect board_at("10:00", behind_os_9(), [], lines, station: "Slapy").lines()[5..]
    == ["  Os 9: from Slapy (line 2)", "  Os 1: from Tábor (line 1)"]
  expect not board_at("10:00", behind_os_9(), [], [os_9_is_cancelled], station: "Olbramovice")
    .contains("Cancelled")
}

test "a cancelled feeder keeps its place among the others under any verdict, even if it's stale" {
  var document = tabor("Benešov 09:15, Olbramovice 09:30, Tábor 09:54")
  document.trains.push(train("R 5", 0, "Veselí 09:30, Tábor 09:54"))
  document.connections.push(change("R 5", "Os 1", "Tábor", 4))
  for (other, verdict) in [
    ("f: R 5, departed Veselí 09:38 10:00", "HOLD"),
    ("f: R 5, arrived Tábor 09:54", "RELEASE"),
    ("f: R 5, departed Veselí 09:38", "CONFIRM the position of R 5 before"),
  ] {
    texts: [Str] = ["a: R 711, departed Benešov 09:15", os_1_is_waiting, other]
    board = board_at("10:00", document, texts, [express_is_cancelled]).lines()
    expect board[2].starts_with(verdict)
    expect board[3] == "  R 711 is cancelled from Olbramovice (line 1)."
    expect board[4].starts_with("  R 5 ")
    expect board.has("  R 711: STALE, left Benešov at 09:15 (report a, as of 09:15)")
  }
}
