import ./samples { at, logbook, times, train }
import ./timetable { Document }

fn forecast_at(now: Str, document: Document, texts: [Str]) -> List<Times> {
  table = Timetable(document)
  situation = Situation(table, logbook(table, texts), at(now), 3m)
  forecast.forecast(table.legs, situation.bounds, table.legs.map(_ => none))
}

// It can make up a minute on the way to B, and two while it stands there.
fn stopping_train() -> Document {
  var entry = train("Os 1", 5, "A 10:00, B 10:10-10:13, C 10:20")
  entry.stops[1].spare_running_seconds = 60
  entry.stops[1].spare_standing_seconds = 120
  Document { trains: [entry] }
}

test "a train with no report runs to schedule" {
  expect forecast_at("09:50", stopping_train(), [])
    == [times("10:00", "10:10"), times("10:13", "10:20")]
}

test "a delay carries to later stops, less the spare time" {
  expect forecast_at("10:05", stopping_train(), ["Os 1, departed A 10:05"])
    == [times("10:05", "10:14"), times("10:15", "10:22")]
}

test "a train that left early is forecast on time" {
  expect forecast_at("09:58", stopping_train(), ["Os 1, departed A 09:57"])
    == [times("10:00", "10:10"), times("10:13", "10:20")]
}

test "a train that's stuck gets later each time it's seen" {
  expect forecast_at("10:04", stopping_train(), ["Os 1, standing A 09:55 10:04"])[0]
    == times("10:04", "10:13")
  expect forecast_at("10:18", stopping_train(), ["Os 1, departed A 10:00 10:18"])
    == [times("10:00", "10:18"), times("10:19", "10:26")]
  expect forecast_at("10:18", stopping_train(), ["Os 1, arrived B 10:10 10:18"])[1]
    == times("10:18", "10:25")
}

test "an arrival keeps its reported time, or else takes that of the next report" {
  left = "Os 1, departed B 10:16"
  expect forecast_at("10:16", stopping_train(), [left, "Os 1, arrived B 10:12"])[0].arrival
    == at("10:12")
  expect forecast_at("10:16", stopping_train(), [left])
    == [times("10:16", "10:16"), times("10:16", "10:23")]
}
