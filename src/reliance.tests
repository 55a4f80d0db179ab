import ./advice { Verdict }
import ./samples {
  advice_at, at, board_at, change, express_is_8_min_late, junction, network, os_1_is_waiting, tabor,
  tabor_with_os_2, train,
}
import ./timetable { ConnectionEntry, Document }

// ## Which trains in doubt matter

test "a stale feeder is to be confirmed, whether it looks early, late or hopeless" {
  for left in ["09:30", "09:36", "09:50"] {
    advice = advice_at("09:54", junction(), ["R 1, departed X {left}"])[0]
    expect advice.verdict == :confirm and advice.departure == at("10:00")
  }
}

test "a feeder that was never reported is to be confirmed, and so is a stale connecting train" {
  expect advice_at("09:40", junction(), [])[0].verdict == :confirm
  texts: [Str] = ["R 1, departed X 09:40", "Os 2, standing J 09:36"]
  expect advice_at("09:40", junction(), texts)[0].verdict == :confirm
}

test "a stale train matters once a wait could reach it, even if it was last seen too late to mind" {
  var document = junction()
  document.trains[2] = train("Os 3", 1, "C 09:00, B 10:00-10:13, J 10:23")
  stale = "Os 3, departed C 09:20"
  for (left, verdict) in [("09:33", Verdict.hold), ("09:34", :confirm)] {
    expect advice_at(left, document, ["R 1, departed X {left}", stale])[0].verdict == verdict
  }
}

test "a stale train that the feeder has yet to meet matters, until it has cleared the track" {
  trains = junction().trains + [train("Os 7", 5, "J 09:00, X 09:25, W 10:30")]
  document = network(trains, ["X J"], junction().connections)
  express = "R 1, standing X 09:20 09:33"
  expect advice_at("09:33", document, [express, "Os 7, departed J 09:00"])[0].verdict == :confirm
  expect advice_at("09:33", document, [express, "Os 7, arrived X 09:25"])[0].verdict == :hold
}

test "doubt about a hold passes to the held train's own connections" {
  var document = junction()
  document.trains.push(train("Os 4", 5, "B 10:13, D 10:30"))
  document.connections.push(change("Os 2", "Os 4", "B", 2))
  advice = advice_at("09:40", document, ["R 1, departed X 09:36"])
  expect advice.map(one => one.verdict) == [:confirm, :confirm]
}

test "a stale train that could have taken the feeder's track out of turn matters" {
  trains = [
    train("R 1", 0, "X 09:30, Y 09:35, J 09:55"),
    train("Os 2", 8, "J 10:00, B 10:10"),
    train("Os 7", 5, "Y 09:36, X 09:45"),
  ]
  document = network(trains, ["X Y"], [change("R 1", "Os 2", "J", 4)])
  for (now, verdict) in [("09:35", Verdict.hold), ("09:36", :confirm)] {
    texts: [Str] = ["R 1, standing X 09:25 {now}", "Os 7, standing Y 09:20"]
    expect advice_at(now, document, texts)[0].verdict == verdict
  }
}

test "a train matters if a wait is refused for its feeder's sake, or would be if it's still there" {
  trains = [
    train("Os 1", 60, "A 10:00, B 10:10"),
    train("Os 2", 60, "B 10:12, H 10:17, A 10:22"),
    train("Os 3", 0, "B 10:13, Z 10:35"),
    train("Os 4", 0, "D 10:00, H 10:15"),
  ]
  changes: List<ConnectionEntry> = [change("Os 1", "Os 3", "B", 2), change("Os 4", "Os 2", "H", 2)]
  document = network(trains, ["A H B", "H D"], changes)
  texts: List<Str> = [
    "Os 1, standing A 09:55 10:15",
    "Os 2, departed B 10:12 10:15",
    "Os 4, departed D 10:03 10:15",
  ]

  (gone, there) = ("Os 3, departed B 10:13", "Os 3, standing B 10:05 10:15")
  cases: List<(List<Str>, Verdict)> = [
    ([gone], :hold),
    ([there], :release),
    (["Os 3, standing B 10:05 10:08"], :confirm),
    ([gone, there], :confirm),
    (["Os 3, departed B 10:10"], :hold),  // It's stale, but has left all the same.
  ]
  for (own, verdict) in cases {
    expect advice_at("10:15", document, texts + own).last()?.verdict == verdict
  }
}

test "a train that one report has past a single track matters, while a newer one has it short of the end" {
  trains = junction().trains + [train("Os 7", 5, "V 08:40, J 08:58-09:00, X 09:25, W 10:30")]
  document = network(trains, ["X J"], junction().connections)
  texts: List<Str> = ["R 1, standing X 09:20 09:33", "Os 7, departed X 09:26"]
  for (newer, verdict) in [
    ("Os 7, arrived J 09:32", Verdict.confirm),
    ("Os 7, departed J 09:32", :confirm),
    ("Os 7, arrived X 09:25 09:32", :hold),
  ] {
    expect advice_at("09:33", document, texts + [newer])[0].verdict == verdict
  }
}

// ## Advice that relies on many trains

// Os 1 has these feeders, and these trains are in front of it on a single track. It feeds Os 2.
fn busy_junction(feeders: [Text], in_front: [Text]) -> Document {
  trains = [train("Os 1", 10, "J 10:50, B 10:51"), train("Os 2", 10, "B 10:55, C 11:00")]
  var document = network(trains, ["J B"], [change("Os 1", "Os 2", "B", 4)])
  for name in feeders {
    document.trains.push(train(name, 0, "X 10:00, J 10:40"))
    document.connections.push(change(name, "Os 1", "J", 4))
  }

  for index, name in in_front {
    (leaves, arrives) = ((2 * index + 2).zero_pad(2), (2 * index + 3).zero_pad(2))
    document.trains.push(train(name, 0, "X 10:00, J 10:{leaves}, B 10:{arrives}"))
  }

  document
}

fn relied_on(advice: Str) -> List<Text> {
  (_, some(list)) = advice.cut_text("  Relies on:\n") else panic("all advice has that list")
  list.lines().map(line => "{line.cut(':').0.trim_prefix("    ")}")
}

test "a request to confirm lists at most 20 trains, with its own, one in doubt and the feeders that fit" {
  feeders = List.filled_by(each(1, 17, 18, 19, 20, 23), i => "F {i}")
  in_front = List.filled_by(each(0, 1, 2, 23), i => "Q {i}")
  (document, others) = (busy_junction(feeders, in_front), feeders + in_front)
  for stale in others.map(name => List.filled(1, name)) + [others] {
    texts = others.map(
      name => "{name}, standing X 09:50 {if stale.has(name) { "09:50" } else { "09:59" }}"
    )
    board = board_at("09:59", document, texts.map(text => text[..]))
    [_, first, second, positions] = board.split_text("\n\n").list() else panic("two departures")
    expect positions.lines().size == 1 + stale.size

    cases: List<(Str, List<Text>, Int)> = [
      (first, ["Os 1"] + feeders, others.size + 1),
      (second, ["Os 2", "Os 1"], others.size + 2),
    ]
    for (advice, own_and_feeders, total) in cases {
      lines = relied_on(advice)
      listed = lines.first_items(20)
      expect Set.of(listed).size == min(total, 20) and listed[0] == own_and_feeders[0]
      expect lines[listed.size..].join("\n") == if total > 20 { "and others" } else { "" }

      named = listed.filter(name => stale.has(name))
      expect not named.is_empty()
      expect advice.starts_with("CONFIRM the position of {named.join(", ")} before")

      room = if own_and_feeders.any(name => stale.has(name)) { 20 } else { 19 }
      expect own_and_feeders.count(name => listed.has(name)) == min(own_and_feeders.size, room)
    }
  }
}

test "a release lists all its trains, however many there are" {
  (feeders, in_front) = (List.filled_by(23, i => "F {i}"), List.filled_by(23, i => "Q {i}"))
  board = board_at("09:59", busy_junction(feeders, in_front), [], station: "J")
  expect Set.of(relied_on(board)) == Set.of(["Os 1"] + feeders + in_front)
}

// ## A clearance after a reported arrival

fn behind_os_2(route: Str = "Slapy 09:45, Tábor 09:54") -> Document {
  tabor_with_os_2(route, clearance_seconds: 180)
}

const express_is_still_in = "g: R 711, arrived Tábor 09:54 10:00"

test "a release lists the train whose clearance makes it later" {
  board = board_at("10:00", behind_os_2(), [
    os_1_is_waiting,
    express_is_still_in,
    "x: Os 2, arrived Tábor 10:00",
  ]).lines()
  expect board[2] == "RELEASE Os 1 at Tábor, to leave at 10:03 (+4 min)"
  expect board.last() == "    Os 2: reached Tábor at 10:00 (report x, as of 10:00)"
}

test "a clearance that makes no time later isn't relied on" {
  (express, arrival, headline) = each(
    (express_is_still_in, "09:56", "RELEASE Os 1 at Tábor, to leave at 10:00 (+1 min)"),
    (express_is_still_in, "09:57", "RELEASE Os 1 at Tábor, to leave at 10:00 (+1 min)"),
    (express_is_8_min_late, "10:00", "HOLD Os 1 at Tábor until 10:06 (+7 min)"),
  )
  cleared = "x: Os 2, arrived Tábor {arrival} 10:00"
  board = board_at("10:00", behind_os_2(), [os_1_is_waiting, express, cleared])
  expect board.lines()[2] == headline and not board.contains("Os 2")
}

test "doubt about the train whose clearance a release waits for means a request to confirm" {
  document = behind_os_2("Slapy 09:45, Tábor 09:54, Chýnov 10:10")
  texts: [Str] = [os_1_is_waiting, "R 711, arrived Tábor 09:54 10:00", "Os 2, arrived Tábor 09:58"]
  expect board_at("10:00", document, texts, stale_after: 1m).lines()[2]
    == "CONFIRM the position of Os 2 before deciding on Os 1 at Tábor (due out at 09:59)"
}

test "a clearance that makes the feeder later is relied on, unless spare time makes up for it" {
  trains = [
    train("Os 2", 10, "Tábor 09:45, Planá 09:54"),
    train("R 711", 0, "Planá 10:00, Tábor 10:09"),
    train("Os 1", 10, "Tábor 10:13, Slapy 10:22"),
  ]
  var document = network(trains, ["Tábor Planá"], [change("R 711", "Os 1", "Tábor", 4)])
  texts: [Str] = ["x: Os 2, arrived Planá 10:00"]
  held = board_at("10:00", document, texts).lines()
  expect held[2] == "HOLD Os 1 at Tábor until 10:14 (+1 min)"
  expect held.last() == "    Os 2: reached Planá at 10:00 (report x, as of 10:00)"

  document.trains[1].stops[1].spare_running_seconds = 60
  expect not board_at("10:00", document, texts).contains("Os 2")
}

test "a clearance is relied on if it puts a train over its limit, as the wait otherwise would" {
  trains = tabor().trains + [
    train("Os 2", 0, "Malšice 10:00, Slapy 10:09, Tábor 10:18"),
    train("Os 3", 0, "Slapy 09:45, Malšice 09:54"),
  ]
  document = network(trains, ["Tábor Slapy", "Slapy Malšice"], tabor().connections)
  texts: List<Str> = ["Os 1, standing Tábor 09:50 09:59", "R 711, arrived Tábor 09:56"]
  held = board_at("09:59", document, texts + ["Os 3, arrived Malšice 10:00"])
  expect held.lines()[2] == "HOLD Os 1 at Tábor until 10:00 (+1 min)" and held.contains("Os 3: ")

  released = board_at("09:59", document, texts + ["Os 3, arrived Malšice 09:59"])
  expect released.lines()[2] == "RELEASE Os 1 at Tábor, to leave at 09:59 (on time)"
  expect not released.contains("Os 3")
}
