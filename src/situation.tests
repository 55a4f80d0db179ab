import ./samples { at, change, logbook, network, times, train }
import ./timetable { Document }

fn forecast_at(now: Str, document: Document, texts: [Str]) -> List<Times> {
  table = Timetable(document)
  situation = Situation(table, logbook(table, texts), at(now), 3m)
  forecast.forecast(table.legs, situation.bounds, table.legs.map(_ => none))
}

// It can make up a minute on the way to B, and two while it stands there.
fn stopping_train() -> Document {
  var entry = train("Os 1", 5, "A 10:00, B 10:10-10:13, C 10:20")
  entry.stops[1].spare_running_seconds = 60
  entry.stops[1].spare_standing_seconds = 120
  network([entry])
}

test "a train with no report runs to schedule" {
  expect forecast_at("09:50", stopping_train(), [])
    == [times("10:00", "10:10"), times("10:13", "10:20")]
}

test "a delay carries to later stops, less the spare time" {
  expect forecast_at("10:05", stopping_train(), ["Os 1, departed A 10:05"])
    == [times("10:05", "10:14"), times("10:15", "10:22")]
}

test "a train that left early is forecast on time" {
  expect forecast_at("09:58", stopping_train(), ["Os 1, departed A 09:57"])
    == [times("10:00", "10:10"), times("10:13", "10:20")]
}

test "a train that's stuck gets later each time it's seen" {
  expect forecast_at("10:04", stopping_train(), ["Os 1, standing A 09:55 10:04"])[0]
    == times("10:04", "10:13")
  expect forecast_at("10:18", stopping_train(), ["Os 1, departed A 10:00 10:18"])
    == [times("10:00", "10:18"), times("10:19", "10:26")]
  expect forecast_at("10:18", stopping_train(), ["Os 1, arrived B 10:10 10:18"])[1]
    == times("10:18", "10:25")
}

test "an arrival keeps its reported time, or else takes that of the next report" {
  left = "Os 1, departed B 10:16"
  expect forecast_at("10:16", stopping_train(), [left, "Os 1, arrived B 10:12"])[0].arrival
    == at("10:12")
  expect forecast_at("10:16", stopping_train(), [left])
    == [times("10:16", "10:16"), times("10:16", "10:23")]
}

// Passengers change from Os 1 at B, but not at C.
fn feeding_train() -> Document {
  trains = stopping_train().trains + [train("Os 2", 5, "B 10:12, D 10:40")]
  network(trains, [], [change("Os 1", "Os 2", "B", 2)])
}

test "a feeder isn't in before now, even if the train that it feeds has gone" {
  texts: [Str] = ["Os 1, departed A 10:00 10:16", "Os 2, departed B 10:12"]
  legs = forecast_at("10:18", feeding_train(), texts)
  expect legs[0] == times("10:00", "10:18") and legs[2] == times("10:19", "10:26")
}

test "a later event bears out a feeder's arrival, and one that feeds nothing may be in the past" {
  expect forecast_at("10:18", feeding_train(), ["Os 1, standing B 10:12 10:16"])[0].arrival
    == at("10:12")
  legs = forecast_at("10:26", feeding_train(), ["Os 1, departed B 10:13 10:24"])
  expect legs[0].arrival == at("10:13") and legs[2].arrival == at("10:24")
}

test "a feeder that's stale, missing or conflicting is forecast by its reports alone" {
  expect forecast_at("10:18", feeding_train(), ["Os 1, departed A 10:00 10:14"])[0].arrival
    == at("10:14")
  expect forecast_at("10:18", feeding_train(), [])[0].arrival == at("10:10")
  conflicting: [Str] = ["Os 1, departed A 10:00 10:16", "Os 1, standing A 09:55 10:17"]
  expect forecast_at("10:18", feeding_train(), conflicting)[0].arrival == at("10:16")
}

// Os 2 meets Os 1 at B and Os 3 at A.
fn branch_line() -> Document {
  trains = [
    train("Os 1", 5, "A 10:00, H 10:05, B 10:10"),
    train("Os 2", 5, "B 10:12, A 10:22"),
    train("Os 3", 5, "A 10:25, B 10:35"),
  ]
  network(trains, ["A H B"])
}

test "a delay passes from train to train on a single track" {
  expect forecast_at("10:06", branch_line(), ["Os 1, departed A 10:06"])[1..]
    == [times("10:11", "10:16"), times("10:17", "10:27"), times("10:28", "10:38")]
}

test "a trusted train comes off a single track no earlier than now, but may be past a halt on it" {
  var document = branch_line()
  document.trains[0] = train("Os 1", 5, "A 10:00, H 10:09, B 10:10")
  expect forecast_at("10:12", document, ["Os 1, departed A 10:00 10:09"])[..3]
    == [times("10:00", "10:09"), times("10:09", "10:12"), times("10:13", "10:23")]
}

test "a train in doubt comes off a single track as its reports alone would have it" {
  conflicting: List<Str> = ["Os 1, departed H 10:05 10:09", "Os 1, arrived H 10:05 10:10"]
  for texts in [conflicting, ["Os 1, departed A 10:00"], []] {
    expect forecast_at("10:12", branch_line(), texts)[1].arrival == at("10:10")
  }
}

test "a train that was passed over waits for the one that went out of turn" {
  texts = ["Os 1, standing A 09:55 10:13", "Os 2, departed B 10:13"]
  expect forecast_at("10:13", branch_line(), texts) == [
    times("10:24", "10:29"),
    times("10:29", "10:34"),
    times("10:13", "10:23"),
    times("10:35", "10:45"),
  ]
}

test "a train that was never reported loses its turn once its run should be over" {
  expect forecast_at("10:15:01", branch_line(), ["Os 2, departed B 10:13"])[3]
    == times("10:25", "10:35")

  var slow = branch_line()
  slow.trains[0] = train("Os 1", 5, "A 10:00, H 10:05, B 10:10, C 11:00")
  expect forecast_at("10:15:01", slow, ["Os 2, departed B 10:13"])[4] == times("10:35", "10:45")
}

test "an unreported train keeps its turn, and is to be confirmed, until its run and its limit are over" {
  table = Timetable(branch_line())
  texts: [Str] = ["Os 2, departed B 10:13 10:15"]
  expect forecast_at("10:15", branch_line(), texts)[3] == times("10:35", "10:45")
  expect Situation(table, logbook(table, texts), at("10:15"), 3m).trains_to_confirm(table) == [0]
}

test "stale and missing trains are to be confirmed, but not one that ran before our reports" {
  table = Timetable(branch_line())
  expect Situation(table, Logbook(), at("10:03"), 3m).trains_to_confirm(table).is_empty()
  expect Situation(table, Logbook(), at("10:10"), 3m).trains_to_confirm(table) == [0]

  book = logbook(table, ["Os 2, departed B 10:13"])
  expect Situation(table, book, at("10:15:01"), 3m).trains_to_confirm(table).is_empty()
  expect Situation(table, book, at("10:30"), 3m).trains_to_confirm(table) == [1, 2]
  expect Situation(table, book, at("23:00"), 3m).trains_to_confirm(table) == [1]
}
