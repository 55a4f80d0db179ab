import ./samples { at, change, junction, logbook, network, times, train }
import ./timetable { ConnectionEntry, Document }

fn advice_at(now: Str, document: Document, texts: [Str]) -> List<Advice> {
  table = Timetable(document)
  Plan(table, Situation(table, logbook(table, texts), at(now), 3m), 1h).advice
}

fn Advice.outcomes(self) -> List<Outcome> { @transfers.map(transfer => transfer.outcome) }

fn when_express_leaves(time: Str, document: Document = junction()) -> Advice {
  [only] = advice_at(time, document, ["R 1, departed X {time}"]) else panic("one departure")
  only
}

test "a connection that's just made needs no hold" {
  advice = when_express_leaves("09:31")
  expect advice.verdict == :release and advice.departure == at("10:00")
  expect advice.outcomes() == [:needs_no_wait]
}

test "a train is held for exactly the transfer time, and the wait spreads" {
  advice = when_express_leaves("09:36")
  expect advice.verdict == :hold and advice.departure == at("10:05")
  expect advice.transfers[0].delays == [
    Delay { leg: 1, times: times("10:05", "10:15") },
    Delay { leg: 2, times: times("10:16", "10:26") },
  ]
}

test "a train may wait up to its own limit, and not a second more" {
  expect when_express_leaves("09:39").verdict == :hold
  advice = when_express_leaves("09:39:01")
  expect advice.verdict == :release and advice.departure == at("10:00")
  expect advice.outcomes() == [:over_own_limit]
}

test "a hold has to be within the limit of a train that the held one meets" {
  expect when_express_leaves("09:36", junction(3)).verdict == :hold
  advice = when_express_leaves("09:36:01", junction(3))
  expect advice.verdict == :release and advice.outcomes() == [:over_limit]
}

test "a train that's past its limit stops only a hold that would add to its delay" {
  var document = junction()
  document.trains[2] = train("Os 3", 1, "C 09:20, B 10:00-10:13, J 10:23")
  for (left, verdict) in [("09:23", Verdict.hold), ("09:22", :release)] {
    texts: [Str] = ["R 1, departed X 09:36", "Os 3, departed C {left} 09:36"]
    expect advice_at("09:36", document, texts)[0].verdict == verdict
  }
}

test "once the passengers are aboard, the hold is over" {
  texts = ["R 1, arrived J 10:01", "Os 2, standing J 09:50 10:04"]
  expect advice_at("10:04:59", junction(), texts)[0].verdict == :hold
  advice = advice_at("10:05", junction(), texts)[0]
  expect advice.verdict == :release and advice.departure == at("10:05")
  expect advice.outcomes() == [:needs_no_wait]
}

test "there's no advice on a departure that's gone or far off" {
  expect advice_at("08:59", junction(), []).is_empty()
  expect advice_at("09:00", junction(), []).size == 1
  expect advice_at("10:01", junction(), ["Os 2, departed J 10:00"]).is_empty()
  expect advice_at("10:18:01", junction(), []).is_empty()
}

test "a departure waits for the latest of its feeders that it may" {
  var document = junction()
  for name in ["R 4", "R 5", "R 6"] {
    document.trains.push(train(name, 0, "Y 09:30, J 09:55"))
    document.connections.push(change(name, "Os 2", "J", 4))
  }

  texts = [
    "R 1, departed X 09:33 09:45",
    "R 4, departed Y 09:37 09:45",
    "R 5, departed Y 09:45",
    "R 6, departed Y 09:35 09:45",
  ]
  advice = advice_at("09:45", document, texts)[0]
  expect advice.verdict == :hold and advice.departure == at("10:06")
  expect advice.outcomes() == [:can_wait, :can_wait, :over_own_limit, :can_wait]
}

test "a held train's own connections are weighed with its delay" {
  var document = junction()
  document.trains.push(train("Os 4", 5, "B 10:13, D 10:30"))
  document.connections.push(change("Os 2", "Os 4", "B", 2))
  advice = advice_at("09:36", document, ["R 1, departed X 09:36"])
  expect advice.map(one => (one.verdict, one.departure))
    == [(:hold, at("10:05")), (:hold, at("10:17"))]
}

test "a train that's released late is as late for its own connections and meetings" {
  var document = junction()
  document.trains.append([
    train("Os 4", 5, "B 10:13, D 10:30"),
    train("R 5", 0, "Y 10:06, B 10:10"),
  ])

  document.connections.append([change("Os 2", "Os 4", "B", 2), change("R 5", "Os 3", "B", 2)])
  texts = ["R 1, arrived J 10:01", "Os 2, standing J 09:50 10:02"]

  // The hold on Os 2 runs out between these two boards, and nothing else changes.
  (now, verdict) = each(("10:04:59", Verdict.hold), ("10:05", Verdict.release))
  expect advice_at(now, document, texts).map(one => (one.verdict, one.departure))
    == [(verdict, at("10:05")), (:release, at("10:16")), (:hold, at("10:17"))]
}

test "a train isn't held for a feeder that it's keeping off the single track" {
  trains = [
    train("Os 1", 60, "A 10:00, H 10:05, B 10:10"),
    train("Os 2", 60, "B 10:12, H 10:17, A 10:22"),
  ]
  document = network(trains, ["A H B"], [change("Os 1", "Os 2", "H", 2)])
  advice =
    advice_at("10:13", document, ["Os 1, standing A 09:55 10:13", "Os 2, departed B 10:12"])[0]
  expect advice.verdict == :release and advice.outcomes() == [:delays_a_feeder]
}

test "a single track is free once an early train has been reported off it" {
  texts = ["R 1, arrived J 09:58", "Os 3, departed B 09:45", "Os 3, arrived J 09:55"]
  advice = advice_at("09:59", junction(), texts)[0]
  expect advice.verdict == :hold and advice.departure == at("10:02")
}

test "a release allows for a hold on the train that went ahead of it, or for doubt about one" {
  trains = [
    train("R 1", 0, "X 09:30, A 09:55"),
    train("Os 2", 60, "A 10:00, H 10:05, B 10:10"),
    train("Os 3", 60, "B 10:12, H 10:17, A 10:22"),
    train("Os 4", 0, "D 10:00, H 10:15"),
  ]
  changes: List<ConnectionEntry> = [change("R 1", "Os 2", "A", 2), change("Os 4", "Os 3", "H", 2)]
  document = network(trains, ["A H B", "H D"], changes)
  texts: List<Str> = [
    "R 1, arrived A 09:55",
    "Os 2, standing A 09:55 10:13",
    "Os 3, departed B 10:12",
  ]

  held = advice_at("10:13", document, texts + ["Os 4, departed D 10:04 10:13"])
  expect held.map(one => (one.verdict, one.departure))
    == [(:release, at("10:27")), (:hold, at("10:21"))]
  expect held[0].relies_on.has(3)

  doubted = advice_at("10:13", document, texts + ["Os 4, departed D 10:04"])
  expect doubted.map(one => one.verdict) == [:confirm, :confirm]
}

test "a stale feeder is to be confirmed, whether it looks early, late or hopeless" {
  for left in ["09:30", "09:36", "09:50"] {
    advice = advice_at("09:54", junction(), ["R 1, departed X {left}"])[0]
    expect advice.verdict == :confirm and advice.departure == at("10:00")
  }
}

test "a feeder that was never reported is to be confirmed, and so is a stale connecting train" {
  expect advice_at("09:40", junction(), [])[0].verdict == :confirm
  texts: [Str] = ["R 1, departed X 09:40", "Os 2, standing J 09:36"]
  expect advice_at("09:40", junction(), texts)[0].verdict == :confirm
}

test "a stale train matters once a wait could reach it, even if it was last seen too late to mind" {
  var document = junction()
  document.trains[2] = train("Os 3", 1, "C 09:00, B 10:00-10:13, J 10:23")
  stale = "Os 3, departed C 09:20"
  for (left, verdict) in [("09:33", Verdict.hold), ("09:34", :confirm)] {
    expect advice_at(left, document, ["R 1, departed X {left}", stale])[0].verdict == verdict
  }
}

test "a stale train that the feeder has yet to meet matters, until it has cleared the track" {
  trains = junction().trains + [train("Os 7", 5, "J 09:00, X 09:25, W 10:30")]
  document = network(trains, ["X J"], junction().connections)
  express = "R 1, standing X 09:20 09:33"
  expect advice_at("09:33", document, [express, "Os 7, departed J 09:00"])[0].verdict == :confirm
  expect advice_at("09:33", document, [express, "Os 7, arrived X 09:25"])[0].verdict == :hold
}

test "doubt about a hold passes to the held train's own connections" {
  var document = junction()
  document.trains.push(train("Os 4", 5, "B 10:13, D 10:30"))
  document.connections.push(change("Os 2", "Os 4", "B", 2))
  advice = advice_at("09:40", document, ["R 1, departed X 09:36"])
  expect advice.map(one => one.verdict) == [:confirm, :confirm]
}

test "a stale train that could have taken the feeder's track out of turn matters" {
  trains = [
    train("R 1", 0, "X 09:30, Y 09:35, J 09:55"),
    train("Os 2", 8, "J 10:00, B 10:10"),
    train("Os 7", 5, "Y 09:36, X 09:45"),
  ]
  document = network(trains, ["X Y"], [change("R 1", "Os 2", "J", 4)])
  for (now, verdict) in [("09:35", Verdict.hold), ("09:36", :confirm)] {
    texts: [Str] = ["R 1, standing X 09:25 {now}", "Os 7, standing Y 09:20"]
    expect advice_at(now, document, texts)[0].verdict == verdict
  }
}

test "a train matters if a wait is refused for its feeder's sake, or would be if it's still there" {
  trains = [
    train("Os 1", 60, "A 10:00, B 10:10"),
    train("Os 2", 60, "B 10:12, H 10:17, A 10:22"),
    train("Os 3", 0, "B 10:13, Z 10:35"),
    train("Os 4", 0, "D 10:00, H 10:15"),
  ]
  changes: List<ConnectionEntry> = [change("Os 1", "Os 3", "B", 2), change("Os 4", "Os 2", "H", 2)]
  document = network(trains, ["A H B", "H D"], changes)
  texts: List<Str> = [
    "Os 1, standing A 09:55 10:15",
    "Os 2, departed B 10:12 10:15",
    "Os 4, departed D 10:03 10:15",
  ]

  (gone, there) = ("Os 3, departed B 10:13", "Os 3, standing B 10:05 10:15")
  cases: List<(List<Str>, Verdict)> = [
    ([gone], :hold),
    ([there], :release),
    (["Os 3, standing B 10:05 10:08"], :confirm),
    ([gone, there], :confirm),
    (["Os 3, departed B 10:10"], :hold),  // It's stale, but has left all the same.
  ]
  for (own, verdict) in cases {
    expect advice_at("10:15", document, texts + own).last()?.verdict == verdict
  }
}

test "a hold keeps its seconds if its whole minute would delay a feeder of an earlier departure" {
  trains = [
    train("Os 1", 60, "C 09:00, A 09:59-10:00, B 10:10"),
    train("Os 2", 60, "B 10:12, H 10:17, A 10:22"),
    train("Os 3", 0, "B 10:13, Z 10:35"),
    train("Os 4", 0, "D 10:00, H 10:15"),
  ]
  changes: List<ConnectionEntry> = [change("Os 1", "Os 3", "B", 2), change("Os 4", "Os 2", "H", 2)]
  document = network(trains, ["A H B", "H D"], changes)

  // Os 1 can't leave A before 10:26:30 anyway, so Os 2 may stay at H until 10:20:30.
  texts: List<Str> = [
    "Os 1, departed C 09:26:30 10:15",
    "Os 2, departed B 10:12 10:15",
    "Os 4, departed D 10:03:20 10:15",
  ]

  for (own, verdict, departure) in [
    ("Os 3, standing B 10:05 10:15", Verdict.hold, "10:20:20"),
    ("Os 3, departed B 10:13", :hold, "10:21"),
    ("Os 3, standing B 10:05 10:08", :confirm, "10:17"),
  ] {
    advice = advice_at("10:15", document, texts + [own]).last() else panic("Os 2 gets advice")
    expect (advice.verdict, advice.departure) == (verdict, at(departure))
  }
}

test "a train that one report has past a single track matters, while a newer one has it short of the end" {
  trains = junction().trains + [train("Os 7", 5, "V 08:40, J 08:58-09:00, X 09:25, W 10:30")]
  document = network(trains, ["X J"], junction().connections)
  texts: List<Str> = ["R 1, standing X 09:20 09:33", "Os 7, departed X 09:26"]
  for (newer, verdict) in [
    ("Os 7, arrived J 09:32", Verdict.confirm),
    ("Os 7, departed J 09:32", :confirm),
    ("Os 7, arrived X 09:25 09:32", :hold),
  ] {
    expect advice_at("09:33", document, texts + [newer])[0].verdict == verdict
  }
}
