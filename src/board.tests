import ./answers
import ./samples {
  at, behind_os_9, board_at, change, express_is_in, express_is_late, junction, logbook, network,
  os_1_is_waiting, os_9_is_on_the_track, os_9_is_stale, tabor, tabor_with_os_2, train,
}
import ./timetable { Document }

test "a hold shows how the wait spreads, and the reports that it relies on" {
  expect board_at("09:37", junction(), ["R 1, departed X 09:36"]) == """
    == 2027-03-01 09:37:00 CET ==

    HOLD Os 2 at J until 10:05 (+5 min)
      R 1 arrives at 10:01 (+6 min), and its passengers need until 10:05. Wait for them:
        Os 2 (limit 8 min): J +5 min, reaches B +5 min
        Os 3 (limit 10 min): B +3 min, reaches J +3 min
      Relies on:
        Os 2: no report yet, so taken to be ready at its first station
        R 1: left X at 09:36 (report R 1, departed X 09:36, as of 09:36)
        Os 3: no report yet, so taken to be ready at its first station

    """
}

test "a release says why" {
  on_time = board_at("09:56", junction(), ["R 1, arrived J 09:55"]).lines()
  expect on_time[2] == "RELEASE Os 2 at J, to leave at 10:00 (on time)"
  expect on_time[3]
    == "  R 1 had arrived by 09:55 (on time, report R 1, arrived J 09:55), "
      + "and its passengers need until 09:59. No wait is needed."

  expect board_at("09:40", junction(), ["R 1, departed X 09:39:30"])
    .contains("need until 10:08:30. Don't wait: +8 min 30 s is over the limit of 8 min.\n")

  blocked = board_at("09:37", junction(2), ["R 1, departed X 09:36"]).lines()
  expect blocked[3].ends_with("Don't wait, as it would put a train over its limit:")
  expect blocked[5] == "    Os 3 (limit 2 min): B +3 min (OVER), reaches J +3 min"
}

test "a feeder that came in early keeps its time, and counts as on time" {
  expect board_at("09:56", junction(), ["R 1, arrived J 09:50"]).lines()[3]
    == "  R 1 had arrived by 09:50 (on time, report R 1, arrived J 09:50), "
      + "and its passengers need until 09:54. No wait is needed."
}

test "a request to confirm gives no advice either way" {
  expect board_at("09:40", junction(), ["R 1, departed X 09:36"]) == """
    == 2027-03-01 09:40:00 CET ==

    CONFIRM the position of R 1 before deciding on Os 2 at J (due out at 10:00)
      R 1 arrives at 10:01 (+6 min), if the reports are right.
      Relies on:
        Os 2: no report yet, so taken to be ready at its first station
        R 1: STALE, left X at 09:36 (report R 1, departed X 09:36, as of 09:36)
        Os 3: no report yet, so taken to be ready at its first station

    CONFIRM these positions
      R 1: STALE, left X at 09:36 (report R 1, departed X 09:36, as of 09:36)

    """
}

test "a stale position is shown even where no connection depends on it" {
  texts: [Str] = ["Os 2, departed J 10:00"]
  expect board_at("10:05", junction(), texts, station: "B").lines()[2..5]
    == ["No connections are coming up.", "", "CONFIRM these positions"]
}

test "a station's board leaves out other stations' departures and trains" {
  expect board_at("09:40", junction(), ["R 1, departed X 09:36"], station: "B")
    == "== 2027-03-01 09:40:00 CET ==\n\nNo connections are coming up.\n"
}

test "a fraction of a second is rounded up" {
  expect board_at("09:32", junction(), ["R 1, departed X 09:31:00.001"]).lines()[2..4] == [
    "HOLD Os 2 at J until 10:01 (+1 min)",
    "  R 1 arrives at 09:56:01 (+1 min 1 s), and its passengers need until 10:00:01. Wait for them:",
  ]
}

// ## The dispatcher's answers

const confirm_os_9 =
  "CONFIRM the position of Os 9 before deciding on Os 1 at Tábor (due out at 09:59)"

test "an answer settles a request to confirm" {
  texts: [Str] = [express_is_in, os_1_is_waiting, os_9_is_stale]
  expect board_at("10:00", behind_os_9(), texts).lines()[2] == confirm_os_9

  board = board_at("10:00", behind_os_9(), texts, ["2027-03-01 10:00; Os 9; arrived; Tábor; 09:59"])
  expect board.lines()[2] == "RELEASE Os 1 at Tábor, to leave at 10:01 (+2 min)"
  expect not board.contains("CONFIRM")
}

const still_on_the_track = "2027-03-01 09:59; Os 9; departed; Slapy; 09:48"

test "an answer is cited by its line, and goes stale like a report" {
  texts: [Str] = [express_is_in, os_1_is_waiting, os_9_is_stale]
  fresh = board_at("10:00", behind_os_9(), texts, [still_on_the_track]).lines()
  expect fresh[2] == "RELEASE Os 1 at Tábor, to leave at 10:02 (+3 min)"
  expect fresh.last() == "    Os 9: left Slapy at 09:48 (line 1, as of 09:59)"

  stale = board_at("10:00", behind_os_9(), texts, [
    "2027-03-01 09:56; Os 9; departed; Slapy; 09:48",
  ]).lines()
  expect stale[2] == confirm_os_9
  expect stale.last() == "  Os 9: STALE, left Slapy at 09:48 (line 1, as of 09:56)"

  expect board_at(
    "10:00",
    behind_os_9(),
    [],
    ["", "2027-03-01 09:56; R 711; arrived; Tábor; 09:55"],
  ).contains("R 711 had arrived by 09:55 (+1 min, line 2)")
}

test "an answer sets aside a report from further on, unless that was seen after it" {
  for (seen, leaving) in [
    ("09:57", "10:02 (+3 min)"),
    ("09:59", "10:02 (+3 min)"),
    ("10:00", "10:00 (+1 min)"),
  ] {
    arrived = "d: Os 9, arrived Tábor 09:57 {seen}"
    board = board_at(
      "10:00",
      behind_os_9(),
      [express_is_in, os_1_is_waiting, os_9_is_stale, arrived],
      [still_on_the_track],
    )
    expect board.lines()[2] == "RELEASE Os 1 at Tábor, to leave at {leaving}"
    expect not board.contains("CONFLICTING")
  }
}

test "an answer that takes back a feeder's arrival brings back its hold" {
  texts: [Str] = [os_1_is_waiting, "g: R 711, arrived Tábor 09:54 10:00"]
  lines: [Str] = ["2027-03-01 10:00; R 711; departed; Olbramovice; 09:37"]
  expect board_at("10:00", tabor(), texts, lines).lines()[2]
    == "HOLD Os 1 at Tábor until 10:05 (+6 min)"
}

test "a newer report from further back conflicts with an answer" {
  texts: [Str] = [express_is_in, os_1_is_waiting, "c: Os 9, departed Slapy 09:48 10:00"]
  expect board_at("10:00", behind_os_9(), texts, ["2027-03-01 09:59; Os 9; arrived; Tábor; 09:58"])
      .lines()
      .last()
    == "  Os 9: CONFLICTING, reached Tábor at 09:58 (line 1, as of 09:59), "
      + "but left Slapy at 09:48 (report c, as of 10:00)"
}

// ## Cancellations

const os_9_is_cancelled = "2027-03-01 09:45; Os 9; cancelled; Slapy; 09:48"

test "a cancelled train takes no turn on a single track, and is listed at the end" {
  board = board_at("10:00", behind_os_9(), [express_is_in, os_1_is_waiting], [os_9_is_cancelled])
  expect board == """
    == 2027-03-01 10:00:00 CET ==

    RELEASE Os 1 at Tábor, to leave at 10:00 (+1 min)
      R 711 had arrived by 09:54 (on time, report a), and its passengers need until 09:58. No wait is needed.
      Relies on:
        Os 1: standing at Tábor since 09:50 (report b, as of 10:00)
        R 711: reached Tábor at 09:54 (report a, as of 09:54)

    Cancelled
      Os 9: from Slapy (line 1)

    """

  // It's the same once a report that has the train gone is set aside.
  texts: [Str] = [express_is_in, os_1_is_waiting, os_9_is_on_the_track]
  lines: [Str] = [os_9_is_cancelled, "2027-03-01 09:59; Os 9; standing; Slapy; 09:40"]
  expect board_at("10:00", behind_os_9(), texts, lines) == board
}

const express_is_cancelled = "2027-03-01 09:20; R 711; cancelled; Olbramovice; 09:30"
const os_1_is_cancelled = "2027-03-01 09:55; Os 1; cancelled; Tábor; 09:59"

test "a departure doesn't wait for a cancelled feeder, or rely on it" {
  expect board_at("10:00", tabor(), [os_1_is_waiting], [express_is_cancelled]).lines()[2..] == [
    "RELEASE Os 1 at Tábor, to leave at 10:00 (+1 min)",
    "  R 711 is cancelled from Olbramovice (line 1).",
    "  Relies on:",
    "    Os 1: standing at Tábor since 09:50 (report b, as of 10:00)",
    "",
    "Cancelled",
    "  R 711: from Olbramovice (line 1)",
  ]
}

test "a cancelled departure gets no advice, and the list is in the timetable's order" {
  expect board_at("10:00", tabor(), [os_1_is_waiting], [express_is_cancelled, os_1_is_cancelled])
      .lines()[2..]
    == [
      "No connections are coming up.",
      "",
      "Cancelled",
      "  R 711: from Olbramovice (line 1)",
      "  Os 1: from Tábor (line 2)",
    ]

  lines: [Str] = [os_1_is_cancelled, os_9_is_cancelled, express_is_cancelled]
  expect board_at("10:00", behind_os_9(), [], lines).lines()[5..] == [
    "  R 711: from Olbramovice (line 3)",
    "  Os 9: from Slapy (line 2)",
    "  Os 1: from Tábor (line 1)",
  ]
  expect board_at("10:00", behind_os_9(), [], lines, station: "Slapy").lines()[5..]
    == ["  Os 9: from Slapy (line 2)", "  Os 1: from Tábor (line 1)"]
  expect not board_at("10:00", behind_os_9(), [], [os_9_is_cancelled], station: "Olbramovice")
    .contains("Cancelled")
}

test "a cancelled feeder keeps its place among the others under any verdict, even if it's stale" {
  var document = tabor("Benešov 09:15, Olbramovice 09:30, Tábor 09:54")
  document.trains.push(train("R 5", 0, "Veselí 09:30, Tábor 09:54"))
  document.connections.push(change("R 5", "Os 1", "Tábor", 4))
  for (other, verdict) in [
    ("f: R 5, departed Veselí 09:38 10:00", "HOLD"),
    ("f: R 5, arrived Tábor 09:54", "RELEASE"),
    ("f: R 5, departed Veselí 09:38", "CONFIRM the position of R 5 before"),
  ] {
    texts: [Str] = ["a: R 711, departed Benešov 09:15", os_1_is_waiting, other]
    board = board_at("10:00", document, texts, [express_is_cancelled]).lines()
    expect board[2].starts_with(verdict)
    expect board[3] == "  R 711 is cancelled from Olbramovice (line 1)."
    expect board[4].starts_with("  R 5 ")
    expect board.has("  R 711: STALE, left Benešov at 09:15 (report a, as of 09:15)")
  }
}

test "a train that's cancelled from the connection's station still brings its passengers" {
  lines: [Str] = ["2027-03-01 09:55; R 711; cancelled; Tábor; 09:56"]
  expect board_at("10:00", tabor(), [os_1_is_waiting, express_is_late], lines).lines()[2]
    == "HOLD Os 1 at Tábor until 10:06 (+7 min)"
}

test "a cancelled train has no limit to weigh, or delay to show" {
  document = tabor_with_os_2(
    "Malšice 10:03, Slapy 10:11-10:12, Tábor 10:21",
    limit: 0,
    clearance_seconds: 120,
  )
  refused = board_at("10:00", document, [os_1_is_waiting, express_is_late]).lines()
  expect refused[2] == "RELEASE Os 1 at Tábor, to leave at 10:00 (+1 min)"
  expect refused[5].starts_with("    Os 2 (limit 0 min): Slapy +5 min (OVER)")

  lines: [Str] = ["2027-03-01 09:55; Os 2; cancelled; Slapy; 10:12"]
  expect board_at("10:00", document, [os_1_is_waiting, express_is_late], lines).lines()[2..6] == [
    "HOLD Os 1 at Tábor until 10:06 (+7 min)",
    "  R 711 arrives at 10:02 (+8 min), and its passengers need until 10:06. Wait for them:",
    "    Os 1 (limit 10 min): Tábor +7 min, reaches Slapy +7 min",
    "  Relies on:",
  ]
}

test "cancelling the next train in the queue doesn't free a track that another is on" {
  var document = behind_os_9("Slapy 09:30, Tábor 09:39")
  document.trains.push(train("Os 7", 5, "Tábor 09:45, Slapy 09:54"))
  texts: [Str] = [express_is_in, os_1_is_waiting, "c: Os 9, departed Slapy 09:48 09:59"]
  expect board_at("10:00", document, texts, ["2027-03-01 09:55; Os 7; cancelled; Tábor; 09:45"])
      .lines()[2]
    == "RELEASE Os 1 at Tábor, to leave at 10:02 (+3 min)"
}

test "a train that's reported gone from where it's cancelled is conflicting" {
  texts: [Str] = [express_is_in, os_1_is_waiting, os_9_is_on_the_track]
  board = board_at("10:00", behind_os_9(), texts, [os_9_is_cancelled]).lines()
  expect board[2] == confirm_os_9
  expect board.last_items(2) == [
    "CONFIRM these positions",
    "  Os 9: CONFLICTING, left Slapy at 09:48 (report c, as of 09:58), but cancelled from Slapy (line 1)",
  ]
}

test "a conflict with a cancellation is cited over any other, and a track passed since is to be confirmed" {
  arrived = "d: Os 9, arrived Tábor 09:57"
  other = each(os_9_is_stale, "c: Os 9, departed Slapy 09:48 09:59")
  board = board_at(
    "10:00",
    behind_os_9(),
    [express_is_in, os_1_is_waiting, other, arrived],
    [os_9_is_cancelled],
  ).lines()
  expect board[2] == confirm_os_9
  expect board.last()
    == "  Os 9: CONFLICTING, reached Tábor at 09:57 (report d, as of 09:57), but cancelled from Slapy (line 1)"
}

test "a cancellation further on doesn't settle a conflict over a single track" {
  var document = behind_os_9("Slapy 09:48, Tábor 09:57, Chýnov 10:10")
  further = each("d: Os 9, arrived Tábor 09:57", "d: Os 9, departed Tábor 09:57")
  texts: [Str] = [express_is_in, os_1_is_waiting, further, "c: Os 9, departed Slapy 09:48 09:59"]
  expect board_at("10:00", document, texts, ["2027-03-01 09:45; Os 9; cancelled; Tábor; 09:57"])
      .lines()[2]
    == confirm_os_9
}

// ## A report that a newer one contradicts

const false_arrival = "g: R 711, arrived Tábor 09:54"
const still_coming = "e: R 711, departed Olbramovice 09:36 09:59"

test "a contradicted arrival doesn't count once the train is known to be further on" {
  texts: List<Str> = [os_1_is_waiting, false_arrival, still_coming]
  lines: [Str] = ["2027-03-01 10:00; R 711; standing; Tábor; 10:00"]
  expect board_at("10:00", tabor(), texts, lines).lines()[2..4] == [
    "HOLD Os 1 at Tábor until 10:04 (+5 min)",
    "  R 711 had arrived by 10:00 (+6 min, line 1), and its passengers need until 10:04. Wait for them:",
  ]

  for further in ["h: R 711, standing Tábor 10:00", "h: R 711, departed Tábor 10:00"] {
    expect board_at("10:00", tabor(), texts + [further]).lines()[2]
      == "HOLD Os 1 at Tábor until 10:04 (+5 min)"
  }
}

test "a train conflicts while a contradicted arrival is its furthest report, and any other arrival counts" {
  expect board_at("10:00", tabor(), [os_1_is_waiting, false_arrival, still_coming]).lines()[2..4]
    == [
      "CONFIRM the position of R 711 before deciding on Os 1 at Tábor (due out at 09:59)",
      "  R 711 had arrived by 09:54 (on time, report g), if the reports are right.",
    ]

  lines: [Str] = ["2027-03-01 10:00; R 711; standing; Tábor; 10:00"]
  expect board_at("10:00", tabor(), [os_1_is_waiting, false_arrival], lines).lines()[2]
    == "RELEASE Os 1 at Tábor, to leave at 10:00 (+1 min)"
}

test "no clearance counts from a contradicted arrival, even if the train conflicts further on" {
  var document = behind_os_9("Slapy 09:48, Tábor 09:57, Chýnov 10:10")
  texts: List<Str> = [
    express_is_in,
    os_1_is_waiting,
    "c: Os 9, departed Slapy 09:48 09:59",
    "d: Os 9, arrived Tábor 09:57",
    "f: Os 9, standing Tábor 10:00",
  ]
  expect board_at("10:00", document, texts).lines()[2]
    == "RELEASE Os 1 at Tábor, to leave at 10:02 (+3 min)"
  expect board_at("10:00", document, texts + ["h: Os 9, departed Tábor 09:58"]).lines()[2]
    == confirm_os_9
}

// ## A train that's standing

test "a shuttle that's answered standing is waiting for its next departure" {
  document = tabor(local: "Tábor 09:00, Slapy 09:10-09:12, Tábor 09:22-10:02, Slapy 10:12")
  texts: [Str] = [
    "s: Os 1, departed Tábor 09:00",
    "t: Os 1, arrived Slapy 09:10",
    "u: Os 1, departed Slapy 09:12",
    "v: Os 1, arrived Tábor 09:22",
    "e: R 711, departed Olbramovice 09:37 10:00",
  ]
  for (since, headline) in [
    ("09:22", "HOLD Os 1 at Tábor until 10:05 (+3 min)"),
    ("09:11:01", "HOLD Os 1 at Tábor until 10:05 (+3 min)"),
    ("09:11", "RELEASE Os 1 at Tábor, to leave at 11:02 (+60 min)"),
    ("08:50", "RELEASE Os 1 at Tábor, to leave at 11:02 (+60 min)"),
  ] {
    line = "2027-03-01 10:00; Os 1; standing; Tábor; {since}"
    expect board_at("10:00", document, texts, [line]).lines()[2] == headline
  }
}

const standing_since_09_58 = "2027-03-01 09:59; R 711; standing; Tábor; 09:58"

test "a newer arrival that agrees with a standing train is its position" {
  texts: List<Str> = [os_1_is_waiting, "g: R 711, arrived Tábor 09:58 10:00"]
  board = board_at("10:00", tabor(), texts, [standing_since_09_58])
  expect board.lines()[2] == "HOLD Os 1 at Tábor until 10:02 (+3 min)"
  expect board.lines().last() == "    R 711: reached Tábor at 09:58 (report g, as of 10:00)"
  expect board_at("10:00", tabor(), texts + ["h: R 711, standing Tábor 09:58 09:59"]) == board
}

test "an arrival and a report of standing agree if their times are at most a minute apart" {
  for (time, headline) in [
    ("09:58:20", "HOLD Os 1 at Tábor until 10:03 (+4 min)"),
    ("09:57", "HOLD Os 1 at Tábor until 10:01 (+2 min)"),
    (
      "09:56:59",
      "CONFIRM the position of R 711 before deciding on Os 1 at Tábor (due out at 09:59)",
    ),
  ] {
    arrival = "g: R 711, arrived Tábor {time} 10:00"
    expect board_at("10:00", tabor(), [os_1_is_waiting, arrival], [standing_since_09_58]).lines()[2]
      == headline
  }
}

test "a train has finished if it's reported standing, and then in, where it's cancelled from" {
  (table, now) = (Timetable(tabor()), at("13:00"))
  var book = logbook(table, ["R 711, arrived Tábor 09:58 10:00"])
  contents = "{standing_since_09_58}\n2027-03-01 09:59; R 711; cancelled; Tábor; 09:56"
  expect answers.apply(edit book, table, contents, now) == []
  expect Situation(table, book, now, 3m).trains_to_confirm(table) == []
}

// ## Advice that relies on many trains

// Os 1 has these feeders, and these trains are in front of it on a single track. It feeds Os 2.
fn busy_junction(feeders: [Text], in_front: [Text]) -> Document {
  trains = [train("Os 1", 10, "J 10:50, B 10:51"), train("Os 2", 10, "B 10:55, C 11:00")]
  var document = network(trains, ["J B"], [change("Os 1", "Os 2", "B", 4)])
  for name in feeders {
    document.trains.push(train(name, 0, "X 10:00, J 10:40"))
    document.connections.push(change(name, "Os 1", "J", 4))
  }

  for index, name in in_front {
    (leaves, arrives) = ((2 * index + 2).zero_pad(2), (2 * index + 3).zero_pad(2))
    document.trains.push(train(name, 0, "X 10:00, J 10:{leaves}, B 10:{arrives}"))
  }

  document
}

fn relied_on(advice: Str) -> List<Text> {
  (_, some(list)) = advice.cut_text("  Relies on:\n") else panic("all advice has that list")
  list.lines().map(line => "{line.cut(':').0.trim_prefix("    ")}")
}

test "a request to confirm lists at most 20 trains, with its own, one in doubt and the feeders that fit" {
  feeders = List.filled_by(each(1, 17, 18, 19, 20, 23), i => "F {i}")
  in_front = List.filled_by(each(0, 1, 2, 23), i => "Q {i}")
  (document, others) = (busy_junction(feeders, in_front), feeders + in_front)
  for stale in others.map(name => List.filled(1, name)) + [others] {
    texts = others.map(
      name => "{name}, standing X 09:50 {if stale.has(name) { "09:50" } else { "09:59" }}"
    )
    board = board_at("09:59", document, texts.map(text => text[..]))
    [_, first, second, positions] = board.split_text("\n\n").list() else panic("two departures")
    expect positions.lines().size == 1 + stale.size

    cases: List<(Str, List<Text>, Int)> = [
      (first, ["Os 1"] + feeders, others.size + 1),
      (second, ["Os 2", "Os 1"], others.size + 2),
    ]
    for (advice, own_and_feeders, total) in cases {
      lines = relied_on(advice)
      listed = lines.first_items(20)
      expect Set.of(listed).size == min(total, 20) and listed[0] == own_and_feeders[0]
      expect lines[listed.size..].join("\n") == if total > 20 { "and others" } else { "" }

      named = listed.filter(name => stale.has(name))
      expect not named.is_empty()
      expect advice.starts_with("CONFIRM the position of {named.join(", ")} before")

      room = if own_and_feeders.any(name => stale.has(name)) { 20 } else { 19 }
      expect own_and_feeders.count(name => listed.has(name)) == min(own_and_feeders.size, room)
    }
  }
}

test "a release lists all its trains, however many there are" {
  (feeders, in_front) = (List.filled_by(23, i => "F {i}"), List.filled_by(23, i => "Q {i}"))
  board = board_at("09:59", busy_junction(feeders, in_front), [], station: "J")
  expect Set.of(relied_on(board)) == Set.of(["Os 1"] + feeders + in_front)
}

// ## A clearance after a reported arrival

fn behind_os_2(route: Str = "Slapy 09:45, Tábor 09:54") -> Document {
  tabor_with_os_2(route, clearance_seconds: 180)
}

const express_is_still_in = "g: R 711, arrived Tábor 09:54 10:00"

test "a release lists the train whose clearance makes it later" {
  board = board_at("10:00", behind_os_2(), [
    os_1_is_waiting,
    express_is_still_in,
    "x: Os 2, arrived Tábor 10:00",
  ]).lines()
  expect board[2] == "RELEASE Os 1 at Tábor, to leave at 10:03 (+4 min)"
  expect board.last() == "    Os 2: reached Tábor at 10:00 (report x, as of 10:00)"
}

test "a clearance that makes no time later isn't relied on" {
  (express, arrival, headline) = each(
    (express_is_still_in, "09:56", "RELEASE Os 1 at Tábor, to leave at 10:00 (+1 min)"),
    (express_is_still_in, "09:57", "RELEASE Os 1 at Tábor, to leave at 10:00 (+1 min)"),
    (express_is_late, "10:00", "HOLD Os 1 at Tábor until 10:06 (+7 min)"),
  )
  cleared = "x: Os 2, arrived Tábor {arrival} 10:00"
  board = board_at("10:00", behind_os_2(), [os_1_is_waiting, express, cleared])
  expect board.lines()[2] == headline and not board.contains("Os 2")
}

test "doubt about the train whose clearance a release waits for means a request to confirm" {
  document = behind_os_2("Slapy 09:45, Tábor 09:54, Chýnov 10:10")
  texts: [Str] = [os_1_is_waiting, "R 711, arrived Tábor 09:54 10:00", "Os 2, arrived Tábor 09:58"]
  expect board_at("10:00", document, texts, stale_after: 1m).lines()[2]
    == "CONFIRM the position of Os 2 before deciding on Os 1 at Tábor (due out at 09:59)"
}

test "a clearance that makes the feeder later is relied on, unless spare time makes up for it" {
  trains = [
    train("Os 2", 10, "Tábor 09:45, Planá 09:54"),
    train("R 711", 0, "Planá 10:00, Tábor 10:09"),
    train("Os 1", 10, "Tábor 10:13, Slapy 10:22"),
  ]
  var document = network(trains, ["Tábor Planá"], [change("R 711", "Os 1", "Tábor", 4)])
  texts: [Str] = ["x: Os 2, arrived Planá 10:00"]
  held = board_at("10:00", document, texts).lines()
  expect held[2] == "HOLD Os 1 at Tábor until 10:14 (+1 min)"
  expect held.last() == "    Os 2: reached Planá at 10:00 (report x, as of 10:00)"

  document.trains[1].stops[1].spare_running_seconds = 60
  expect not board_at("10:00", document, texts).contains("Os 2")
}

test "a clearance is relied on if it puts a train over its limit, as the wait otherwise would" {
  trains = tabor().trains + [
    train("Os 2", 0, "Malšice 10:00, Slapy 10:09, Tábor 10:18"),
    train("Os 3", 0, "Slapy 09:45, Malšice 09:54"),
  ]
  document = network(trains, ["Tábor Slapy", "Slapy Malšice"], tabor().connections)
  texts: List<Str> = ["Os 1, standing Tábor 09:50 09:59", "R 711, arrived Tábor 09:56"]
  held = board_at("09:59", document, texts + ["Os 3, arrived Malšice 10:00"])
  expect held.lines()[2] == "HOLD Os 1 at Tábor until 10:00 (+1 min)" and held.contains("Os 3: ")

  released = board_at("09:59", document, texts + ["Os 3, arrived Malšice 09:59"])
  expect released.lines()[2] == "RELEASE Os 1 at Tábor, to leave at 09:59 (on time)"
  expect not released.contains("Os 3")
}
