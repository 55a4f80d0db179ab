import ./samples { at, train }

fn refusal(document: Document) -> Text {
  _ = Timetable(document) catch e { return e.reason }
  "accepted"
}

fn refusal_of(entry: TrainEntry) -> Text { refusal(Document { trains: [entry] }) }

test "legs are in order of departure, and each train knows its own" {
  table = Timetable(Document {
    trains: [
      train("Os 1", 5, "A 10:00, B 10:10-10:12, C 10:20"),
      train("Os 2", 0, "D 10:05, E 10:09"),
    ],
  })

  expect table.legs.map(leg => leg.from + leg.to) == ["AB", "DE", "BC"]
  expect table.trains[0] == Train { name: "Os 1", waiting_limit: 5m, legs: [0, 2] }
  expect table.find_train("Os 2") == 1 and table.find_train("Os 3") is none
}

test "spare time shortens a run and a stop" {
  var entry = train("Os 1", 5, "A 10:00, B 10:10-10:12, C 10:20")
  entry.stops[1].spare_running_seconds = 60
  entry.stops[1].spare_standing_seconds = 90
  legs = Timetable(Document { trains: [entry] }).legs
  expect legs[0].shortest_run == 9m
  expect legs[1].shortest_stop == 30s and legs[1].shortest_run == 8m
}

test "a train that can't run as written is refused" {
  good = train("Os 1", 5, "A 10:00, B 10:10-10:12, C 10:20")
  expect refusal(Document { trains: [good, good] }) == "Os 1 is listed twice"
  expect refusal_of(train("Os 1", 5, "A 10:00")) == "Os 1 needs at least two stops"
  expect refusal_of(train("Os 1", 5, "A 10:00, B 10:00"))
    == "Os 1 at B must arrive after its last departure"
  expect refusal_of(train("Os 1", 5, "A 10:00, B 10:10-10:09, C 10:20"))
    == "Os 1 at B leaves before it arrives"

  for (stop, problem) in [
    (StopEntry { ..good.stops[1], arrival: none }, "has no arrival"),
    (StopEntry { ..good.stops[1], departure: none }, "has no departure"),
    (StopEntry { ..good.stops[1], spare_running_seconds: 600 }, "has too much spare running time"),
    (
      StopEntry { ..good.stops[1], spare_standing_seconds: 121 },
      "has too much spare standing time",
    ),
  ] {
    var entry = copy good
    entry.stops[1] = stop
    expect refusal_of(entry) == "Os 1 at B {problem}"
  }
}

test "the JSON is checked as it's read" {
  text = `{"trains": [{"name": "Os 1", "waiting_limit_seconds": 300, "stops": [`
    + `{"station": "Tábor", "departure": "2027-03-01T10:00:00+01:00"},`
    + `{"station": "Slapy", "arrival": "2027-03-01T09:10:00Z"}]}]}`
  expect json.decode<Document>(text).trains == [train("Os 1", 5, "Tábor 10:00, Slapy 10:10")]
  expect json.decode<Document>(text.replace("300", "-1")) fails json.Error { .. }
  expect json.decode<Document>(text.replace("Slapy", `\u001b[2J`)) fails json.Error { .. }
  expect json.decode<Document>(text.replace("Os 1", " ")) fails json.Error { .. }
}
