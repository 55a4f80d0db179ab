import ./samples {
  advice_at, at, board_at, change, ending_at_tabor, express_is_8_min_late, express_is_cancelled,
  junction, lines_at_tabor, network, os_1_is_waiting, tabor, tabor_with_os_2, times, train,
}
import ./timetable { ConnectionEntry, Document }

fn Advice.outcomes(self) -> List<Outcome> { @transfers.map(transfer => transfer.outcome) }

fn when_express_leaves(time: Str, document: Document = junction()) -> Advice {
  [only] = advice_at(time, document, ["R 1, departed X {time}"]) else panic("one departure")
  only
}

test "a connection that's just made needs no hold" {
  advice = when_express_leaves("09:31")
  expect advice.verdict == :release and advice.departure == at("10:00")
  expect advice.outcomes() == [:needs_no_wait]
}

test "a train is held for exactly the transfer time, and the wait spreads" {
  advice = when_express_leaves("09:36")
  expect advice.verdict == :hold and advice.departure == at("10:05")
  expect advice.transfers[0].delays == [
    Delay { leg: 1, times: times("10:05", "10:15") },
    Delay { leg: 2, times: times("10:16", "10:26") },
  ]
}

test "a train may wait up to its own limit, and not a second more" {
  expect when_express_leaves("09:39").verdict == :hold
  advice = when_express_leaves("09:39:01")
  expect advice.verdict == :release and advice.departure == at("10:00")
  expect advice.outcomes() == [:over_own_limit]
}

test "a hold has to be within the limit of a train that the held one meets" {
  expect when_express_leaves("09:36", junction(3)).verdict == :hold
  advice = when_express_leaves("09:36:01", junction(3))
  expect advice.verdict == :release and advice.outcomes() == [:over_limit]
}

test "a train that's past its limit stops only a hold that would add to its delay" {
  var document = junction()
  document.trains[2] = train("Os 3", 1, "C 09:20, B 10:00-10:13, J 10:23")
  for (left, verdict) in [("09:23", Verdict.hold), ("09:22", :release)] {
    texts: [Str] = ["R 1, departed X 09:36", "Os 3, departed C {left} 09:36"]
    expect advice_at("09:36", document, texts)[0].verdict == verdict
  }
}

test "once the passengers are aboard, the hold is over" {
  texts = ["R 1, arrived J 10:01", "Os 2, standing J 09:50 10:04"]
  expect advice_at("10:04:59", junction(), texts)[0].verdict == :hold
  advice = advice_at("10:05", junction(), texts)[0]
  expect advice.verdict == :release and advice.departure == at("10:05")
  expect advice.outcomes() == [:needs_no_wait]
}

test "there's no advice on a departure that's gone or far off" {
  expect advice_at("08:59", junction(), []).is_empty()
  expect advice_at("09:00", junction(), []).size == 1
  expect advice_at("10:01", junction(), ["Os 2, departed J 10:00"]).is_empty()
  expect advice_at("10:18:01", junction(), []).is_empty()
}

test "a departure waits for the latest of its feeders that it may" {
  var document = junction()
  for name in ["R 4", "R 5", "R 6"] {
    document.trains.push(train(name, 0, "Y 09:30, J 09:55"))
    document.connections.push(change(name, "Os 2", "J", 4))
  }

  texts = [
    "R 1, departed X 09:33 09:45",
    "R 4, departed Y 09:37 09:45",
    "R 5, departed Y 09:45",
    "R 6, departed Y 09:35 09:45",
  ]
  advice = advice_at("09:45", document, texts)[0]
  expect advice.verdict == :hold and advice.departure == at("10:06")
  expect advice.outcomes() == [:can_wait, :can_wait, :over_own_limit, :can_wait]
}

test "a held train's own connections are weighed with its delay" {
  var document = junction()
  document.trains.push(train("Os 4", 5, "B 10:13, D 10:30"))
  document.connections.push(change("Os 2", "Os 4", "B", 2))
  advice = advice_at("09:36", document, ["R 1, departed X 09:36"])
  expect advice.map(one => (one.verdict, one.departure))
    == [(:hold, at("10:05")), (:hold, at("10:17"))]
}

test "a train that's released late is as late for its own connections and meetings" {
  var document = junction()
  document.trains.append([
    train("Os 4", 5, "B 10:13, D 10:30"),
    train("R 5", 0, "Y 10:06, B 10:10"),
  ])

  document.connections.append([change("Os 2", "Os 4", "B", 2), change("R 5", "Os 3", "B", 2)])
  texts = ["R 1, arrived J 10:01", "Os 2, standing J 09:50 10:02"]

  // The hold on Os 2 runs out between these two boards, and nothing else changes.
  (now, verdict) = each(("10:04:59", Verdict.hold), ("10:05", Verdict.release))
  expect advice_at(now, document, texts).map(one => (one.verdict, one.departure))
    == [(verdict, at("10:05")), (:release, at("10:16")), (:hold, at("10:17"))]
}

test "a train isn't held for a feeder that it's keeping off the single track" {
  trains = [
    train("Os 1", 60, "A 10:00, H 10:05, B 10:10"),
    train("Os 2", 60, "B 10:12, H 10:17, A 10:22"),
  ]
  document = network(trains, ["A H B"], [change("Os 1", "Os 2", "H", 2)])
  advice =
    advice_at("10:13", document, ["Os 1, standing A 09:55 10:13", "Os 2, departed B 10:12"])[0]
  expect advice.verdict == :release and advice.outcomes() == [:delays_a_feeder]
}

test "a single track is free once an early train has been reported off it" {
  texts = ["R 1, arrived J 09:58", "Os 3, departed B 09:45", "Os 3, arrived J 09:55"]
  advice = advice_at("09:59", junction(), texts)[0]
  expect advice.verdict == :hold and advice.departure == at("10:02")
}

test "a release allows for a hold on the train that went ahead of it, or for doubt about one" {
  trains = [
    train("R 1", 0, "X 09:30, A 09:55"),
    train("Os 2", 60, "A 10:00, H 10:05, B 10:10"),
    train("Os 3", 60, "B 10:12, H 10:17, A 10:22"),
    train("Os 4", 0, "D 10:00, H 10:15"),
  ]
  changes: List<ConnectionEntry> = [change("R 1", "Os 2", "A", 2), change("Os 4", "Os 3", "H", 2)]
  document = network(trains, ["A H B", "H D"], changes)
  texts: List<Str> = [
    "R 1, arrived A 09:55",
    "Os 2, standing A 09:55 10:13",
    "Os 3, departed B 10:12",
  ]

  held = advice_at("10:13", document, texts + ["Os 4, departed D 10:04 10:13"])
  expect held.map(one => (one.verdict, one.departure))
    == [(:release, at("10:27")), (:hold, at("10:21"))]
  expect held[0].relies_on.listed.has(3)

  doubted = advice_at("10:13", document, texts + ["Os 4, departed D 10:04"])
  expect doubted.map(one => one.verdict) == [:confirm, :confirm]
}

// ## Holds in whole minutes

const rounded_hold: List<Text> = [
  "HOLD Os 1 at Tábor until 10:06 (+7 min)",
  "  R 711 arrives at 10:01:20 (+7 min 20 s), and its passengers need until 10:05:20. Wait for them:",
  "    Os 1 (limit 10 min): Tábor +7 min, reaches Slapy +7 min",
]

test "a hold ends on the first whole minute at which its passengers are ready" {
  expect lines_at_tabor("09:37:20")[..3] == rounded_hold
  expect lines_at_tabor("09:37:00")[0] == "HOLD Os 1 at Tábor until 10:05 (+6 min)"
  expect lines_at_tabor("09:37:01")[0] == "HOLD Os 1 at Tábor until 10:06 (+7 min)"
}

fn on_the_half_minute() -> Document { tabor(local: "Tábor 09:59:30, Slapy 10:08:30") }

test "a hold's clock time is rounded, and not its delay" {
  expect lines_at_tabor("09:37:20", on_the_half_minute())[0]
    == "HOLD Os 1 at Tábor until 10:06 (+6 min 30 s)"
}

fn with_os_3(limit: u32) -> Document {
  var document = tabor()
  document.trains.push(train("Os 3", limit, "Slapy 10:12, Libějice 10:20"))
  document.connections.push(change("Os 1", "Os 3", "Slapy", 0))
  document.connections[1].transfer_seconds = 210
  document
}

test "later connections follow from the hold as it's given" {
  lines = lines_at_tabor("09:37:20", with_os_3(limit: 10))
  expect lines[..3] == rounded_hold
  expect lines[7..9] == [
    "HOLD Os 3 at Slapy until 10:19 (+7 min)",
    "  Os 1 arrives at 10:15 (+7 min), and its passengers need until 10:18:30. Wait for them:",
  ]

  // They do even where a hold to the second would have left this one within its limit.
  tight = lines_at_tabor("09:37:20", with_os_3(limit: 6))
  expect tight[..3] == rounded_hold
  expect tight[8].ends_with("Don't wait: +6 min 30 s is over the limit of 6 min.")
}

fn meeting_os_2(limit: u32, route: Str = "Slapy 10:12, Tábor 10:21") -> Document {
  tabor_with_os_2(route, limit, clearance_seconds: 90)
}

test "meetings follow from the hold as it's given, and the other train's delay keeps its seconds" {
  lines = lines_at_tabor("09:37:20", meeting_os_2(limit: 10))
  expect lines[..3] == rounded_hold
  expect lines[3] == "    Os 2 (limit 10 min): Slapy +4 min 30 s, reaches Tábor +4 min 30 s"
}

fn with_os_7(take document: Document) -> Document {
  document.trains.push(train("Os 7", 5, "Planá 09:45, Tábor 09:53"))
  document.connections.push(change("Os 7", "Os 1", "Tábor", 4))
  document
}

const os_7_is_in = "f: Os 7, arrived Tábor 09:58:10 09:59"

test "each feeder's delays are those of its own whole minute, and the hold ends at the latest" {
  lines = lines_at_tabor("09:37:20", with_os_7(tabor()), [os_7_is_in])
  expect lines[..3] == rounded_hold
  expect lines[3].ends_with("need until 10:02:10. Wait for them:")
  expect lines[4] == "    Os 1 (limit 10 min): Tábor +4 min, reaches Slapy +4 min"
}

test "once the passengers are ready the hold turns into a release, even before its minute" {
  texts = ["Os 1, standing Tábor 09:50 10:05", "R 711, arrived Tábor 10:01:20 10:02"]
  expect board_at("10:05:00", tabor(ending_at_tabor), texts).lines()[2] == rounded_hold[0]
  released = board_at("10:05:30", tabor(ending_at_tabor), texts).lines()
  expect released[2] == "RELEASE Os 1 at Tábor, to leave at 10:05:30 (+6 min 30 s)"
  expect released[3].ends_with("No wait is needed.")
}

test "a wait that's too long even to the second is refused with its exact figures" {
  own = lines_at_tabor("09:43:20")
  expect own[0] == "RELEASE Os 1 at Tábor, to leave at 10:00 (+1 min)"
  expect own[1].ends_with(
    "its passengers need until 10:11:20. Don't wait: +12 min 20 s is over the limit of 10 min."
  )

  other = lines_at_tabor("09:37:20", meeting_os_2(limit: 3))
  expect other[0] == own[0]
  expect other[2..4] == [
    "    Os 1 (limit 10 min): Tábor +6 min 20 s, reaches Slapy +6 min 20 s",
    "    Os 2 (limit 3 min): Slapy +3 min 50 s (OVER), reaches Tábor +3 min 50 s",
  ]

  // The whole minute would be over the train's own limit, but that isn't the reason that's given.
  var document = meeting_os_2(limit: 3)
  document.trains[1].waiting_limit_seconds = 400
  expect lines_at_tabor("09:37:20", document)[1] == other[1]
}

test "a hold keeps its seconds if its whole minute would be over the train's own limit" {
  for (left, headline) in [
    ("09:40:50", "HOLD Os 1 at Tábor until 10:09 (+9 min 30 s)"),
    ("09:41:10", "HOLD Os 1 at Tábor until 10:09:10 (+9 min 40 s)"),
    ("09:41:10.001", "HOLD Os 1 at Tábor until 10:09:11 (+9 min 41 s)"),
    ("09:41:30", "HOLD Os 1 at Tábor until 10:09:30 (+10 min)"),
    ("09:41:31", "RELEASE Os 1 at Tábor, to leave at 10:00 (+30 s)"),
  ] {
    expect lines_at_tabor(left, on_the_half_minute())[0] == headline
  }
}

test "only the wait whose whole minute would be over another train's limit keeps its seconds" {
  lines = lines_at_tabor("09:37:20", with_os_7(meeting_os_2(limit: 4)), [os_7_is_in])
  expect lines[..4] == [
    "HOLD Os 1 at Tábor until 10:05:20 (+6 min 20 s)",
    rounded_hold[1],
    "    Os 1 (limit 10 min): Tábor +6 min 20 s, reaches Slapy +6 min 20 s",
    "    Os 2 (limit 4 min): Slapy +3 min 50 s, reaches Tábor +3 min 50 s",
  ]
  expect lines[5] == "    Os 1 (limit 10 min): Tábor +4 min, reaches Slapy +4 min"
}

test "a hold relies on a train that only its whole minute would reach, whether or not that's allowed" {
  (limit, until) = each((u32(1), "10:06 (+7 min)"), (u32(0), "10:05:20 (+6 min 20 s)"))
  document = meeting_os_2(limit, "Slapy 10:16, Tábor 10:25")

  fresh = lines_at_tabor("09:37:20", document, ["h: Os 2, standing Slapy 09:50 10:00"])
  expect fresh[0] == "HOLD Os 1 at Tábor until {until}"
  expect fresh.last() == "    Os 2: standing at Slapy since 09:50 (report h, as of 10:00)"
  expect lines_at_tabor("09:37:20", document, ["h: Os 2, standing Slapy 09:50"])[0]
    == "CONFIRM the position of Os 2 before deciding on Os 1 at Tábor (due out at 09:59)"
}

test "a hold keeps its seconds if its whole minute would delay a feeder of an earlier departure" {
  trains = [
    train("Os 1", 60, "C 09:00, A 09:59-10:00, B 10:10"),
    train("Os 2", 60, "B 10:12, H 10:17, A 10:22"),
    train("Os 3", 0, "B 10:13, Z 10:35"),
    train("Os 4", 0, "D 10:00, H 10:15"),
  ]
  changes: List<ConnectionEntry> = [change("Os 1", "Os 3", "B", 2), change("Os 4", "Os 2", "H", 2)]
  document = network(trains, ["A H B", "H D"], changes)

  // Os 1 can't leave A before 10:26:30 anyway, so Os 2 may stay at H until 10:20:30.
  texts: List<Str> = [
    "Os 1, departed C 09:26:30 10:15",
    "Os 2, departed B 10:12 10:15",
    "Os 4, departed D 10:03:20 10:15",
  ]

  for (own, verdict, departure) in [
    ("Os 3, standing B 10:05 10:15", Verdict.hold, "10:20:20"),
    ("Os 3, departed B 10:13", :hold, "10:21"),
    ("Os 3, standing B 10:05 10:08", :confirm, "10:17"),
  ] {
    advice = advice_at("10:15", document, texts + [own]).last() else panic("Os 2 gets advice")
    expect (advice.verdict, advice.departure) == (verdict, at(departure))
  }
}

// ## Cancelled trains

test "a departure doesn't wait for a cancelled feeder, or rely on it" {
  expect board_at("10:00", tabor(), [os_1_is_waiting], [express_is_cancelled]).lines()[2..] == [
    "RELEASE Os 1 at Tábor, to leave at 10:00 (+1 min)",
    "  R 711 is cancelled from Olbramovice (line 1).",
    "  Relies on:",
    "    Os 1: standing at Tábor since 09:50 (report b, as of 10:00)",
    "",
    "Cancelled",
    "  R 711: from Olbramovice (line 1)",
  ]
}

test "a train that's cancelled from the connection's station still brings its passengers" {
  lines: [Str] = ["2027-03-01 09:55; R 711; cancelled; Tábor; 09:56"]
  expect board_at("10:00", tabor(), [os_1_is_waiting, express_is_8_min_late], lines).lines()[2]
    == "HOLD Os 1 at Tábor until 10:06 (+7 min)"
}

test "a cancelled train has no limit to weigh, or delay to show" {
  document = tabor_with_os_2(
    "Malšice 10:03, Slapy 10:11-10:12, Tábor 10:21",
    limit: 0,
    clearance_seconds: 120,
  )
  refused = board_at("10:00", document, [os_1_is_waiting, express_is_8_min_late]).lines()
  expect refused[2] == "RELEASE Os 1 at Tábor, to leave at 10:00 (+1 min)"
  expect refused[5].starts_with("    Os 2 (limit 0 min): Slapy +5 min (OVER)")

  lines: [Str] = ["2027-03-01 09:55; Os 2; cancelled; Slapy; 10:12"]
  expect board_at("10:00", document, [os_1_is_waiting, express_is_8_min_late], lines).lines()[2..6]
    == [
      "HOLD Os 1 at Tábor until 10:06 (+7 min)",
      "  R 711 arrives at 10:02 (+8 min), and its passengers need until 10:06. Wait for them:",
      "    Os 1 (limit 10 min): Tábor +7 min, reaches Slapy +7 min",
      "  Relies on:",
    ]
}
