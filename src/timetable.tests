import ./samples { change, lines_at_tabor, network, tabor, train }

fn refusal(document: Document) -> Text {
  _ = Timetable(document) catch e { return e.reason }
  "accepted"
}

fn refusal_of(entry: TrainEntry) -> Text { refusal(network([entry])) }

test "legs are in order of departure, and each train knows its own" {
  table = Timetable(network([
    train("Os 1", 5, "A 10:00, B 10:10-10:12, C 10:20"),
    train("Os 2", 0, "D 10:05, E 10:09"),
  ]))

  expect table.legs.map(leg => leg.from + leg.to) == ["AB", "DE", "BC"]
  expect table.trains[0] == Train { name: "Os 1", waiting_limit: 5m, legs: [0, 2] }
  expect table.find_train("Os 2") == 1 and table.find_train("Os 3") is none
}

test "spare time shortens a run and a stop" {
  var entry = train("Os 1", 5, "A 10:00, B 10:10-10:12, C 10:20")
  entry.stops[1].spare_running_seconds = 60
  entry.stops[1].spare_standing_seconds = 90
  legs = Timetable(network([entry])).legs
  expect legs[0].shortest_run == 9m
  expect legs[1].shortest_stop == 30s and legs[1].shortest_run == 8m
}

test "a train that can't run as written is refused" {
  good = train("Os 1", 5, "A 10:00, B 10:10-10:12, C 10:20")
  expect refusal(network([good, good])) == "Os 1 is listed twice"
  expect refusal_of(train("Os 1", 5, "A 10:00")) == "Os 1 needs at least two stops"
  expect refusal_of(train("Os 1", 5, "A 10:00, B 10:00"))
    == "Os 1 at B must arrive after its last departure"
  expect refusal_of(train("Os 1", 5, "A 10:00, B 10:10-10:09, C 10:20"))
    == "Os 1 at B leaves before it arrives"

  for (stop, problem) in [
    (StopEntry { ..good.stops[1], arrival: none }, "has no arrival"),
    (StopEntry { ..good.stops[1], departure: none }, "has no departure"),
    (StopEntry { ..good.stops[1], spare_running_seconds: 600 }, "has too much spare running time"),
    (
      StopEntry { ..good.stops[1], spare_standing_seconds: 121 },
      "has too much spare standing time",
    ),
  ] {
    var entry = copy good
    entry.stops[1] = stop
    expect refusal_of(entry) == "Os 1 at B {problem}"
  }
}

test "the JSON is checked as it's read" {
  text = `{"connections": [], "single_track": [], "trains": [{"name": "Os 1", "waiting_limit_seconds": 300, "stops": [`
    + `{"station": "Tábor", "departure": "2027-03-01T10:00:00+01:00"},`
    + `{"station": "Slapy", "arrival": "2027-03-01T09:10:00Z"}]}]}`
  expect json.decode<Document>(text).trains == [train("Os 1", 5, "Tábor 10:00, Slapy 10:10")]
  expect json.decode<Document>(text.replace("single_track", "single")) fails json.Error { .. }
  expect json.decode<Document>(text.replace("300", "-1")) fails json.Error { .. }
  expect json.decode<Document>(text.replace("Slapy", `\u001b[2J`)) fails json.Error { .. }
  expect json.decode<Document>(text.replace("Os 1", " ")) fails json.Error { .. }
}

test "a passage covers the halts in a section, and ends where the train turns back" {
  trains = [
    train("Os 1", 5, "X 09:50, A 10:00, H 10:05, B 10:10-10:15, H 10:20, A 10:25"),
    train("Os 2", 5, "A 10:26, B 10:33, Y 10:40"),
  ]
  expect Timetable(network(trains, ["A H B"])).sections[0].passages
    == [Passage { entry: 1, exit: 2 }, Passage { entry: 3, exit: 4 }, Passage { entry: 5, exit: 5 }]
}

test "a single track that can't be worked as written is refused" {
  down = train("Os 1", 5, "A 10:00, H 10:04-10:20, B 10:25")
  expect refusal(network([down], ["A"])) == "a single track needs at least two stations"
  expect refusal(network([down], ["A Z"])) == "no train calls at Z, on a single track"
  expect refusal(network([down], ["A H B", "H B"])) == "H to B is on two single tracks"

  clash = "Os 2 leaves B before Os 1 has cleared the single track"
  expect refusal(network([down, train("Os 2", 5, "B 10:08, A 10:15")], ["A H B"])) == clash
  expect refusal(network([down, train("Os 2", 5, "B 10:25:59, A 10:35")], ["A H B"])) == clash
  expect refusal(network([down, train("Os 2", 5, "B 10:26, A 10:35")], ["A H B"])) == "accepted"
}

test "a train that calls at a halt can't leave out an end of its single track" {
  local = train("Os 1", 5, "A 09:00, H 09:05, B 09:10, K 09:15, C 09:20")
  for (route, run) in [
    ("X 10:00, H 10:10, B 10:20", "X to H"),
    ("A 10:00, H 10:10, Y 10:20", "H to Y"),
    ("X 10:00, H 10:10, Y 10:20", "X to H"),
    ("A 10:00, H 10:10, K 10:20, C 10:30", "H to K"),
    ("A 10:00, K 10:20", "A to K"),
  ] {
    expect refusal(network([local, train("R 2", 5, route)], ["A H B", "B K C"]))
      == "R 2 runs from {run} past an end of a single track that it doesn't list"
  }
}

test "a train may start, finish or turn back at a halt, or leave it by another single track" {
  others = [train("Os 1", 5, "A 09:00, H 09:05, B 09:10"), train("Os 2", 5, "H 09:20, D 09:30")]
  route = each(
    "H 10:00, B 10:10, Y 10:20",
    "X 10:00, A 10:10, H 10:20",
    "A 10:00, H 10:10, A 10:20",
    "A 10:00, H 10:10, D 10:20",
  )
  expect refusal(network(others + [train("R 3", 5, route)], ["A H B", "H D"])) == "accepted"
}

fn two_expresses(connections: List<ConnectionEntry>) -> Document {
  trains = [
    train("R 1", 0, "X 09:00, J 09:30, Y 09:40, J 09:56"),
    train("R 2", 0, "Z 09:10, J 09:55"),
    train("Os 3", 5, "J 10:00, B 10:10"),
  ]
  network(trains, connections: connections)
}

test "connections to one departure are gathered, each from the last call that leaves enough time" {
  for (minutes, feeder) in [(u32(4), 3), (5, 0)] {
    table =
      Timetable(two_expresses([change("R 1", "Os 3", "J", minutes), change("R 2", "Os 3", "J", 5)]))
    connections: List<Connection> = [
      Connection { feeder, transfer: 1m * minutes },
      Connection { feeder: 1, transfer: 5m },
    ]
    expect table.interchanges == [Interchange { leg: 4, connections }]
  }
}

test "a connection that can't be made is refused" {
  for (entry, problem) in [
    (change("R 9", "Os 3", "J", 4), "names an unknown train"),
    (change("R 1", "Os 9", "J", 4), "names an unknown train"),
    (change("R 1", "R 1", "J", 0), "needs two trains"),
    (change("R 1", "Os 3", "Y", 4), "isn't on both routes"),
    (change("R 2", "Os 3", "J", 6), "is too tight even on schedule"),
  ] {
    expect refusal(two_expresses([entry]))
      == "the connection from {entry.from} to {entry.to} at {entry.station} {problem}"
  }
}

test "an exact repeat of a connection counts once, but different transfer times each count" {
  var twice = tabor()
  twice.connections = twice.connections + twice.connections
  lines = lines_at_tabor("09:37", twice)
  expect lines[0] == "HOLD Os 1 at Tábor until 10:05 (+6 min)"
  expect lines == lines_at_tabor("09:37", tabor())

  twice.connections[1].transfer_seconds = 300
  both = lines_at_tabor("09:37", twice)
  expect both[0] == "HOLD Os 1 at Tábor until 10:06 (+7 min)"
  expect both.count(line => line.starts_with("  R 711 arrives")) == 2
}
