import ./samples { network, train }
import ./timetable { TrainEntry }

// Os 1 takes the single track from A to B. Returns the runs of the other trains that are warned of.
fn suspects(routes: [Str], local: Str = "X 09:00, A 09:10, B 09:20, Y 09:30") -> List<Text> {
  var trains: List<TrainEntry> = [train("Os 1", 5, local)]
  for index, route in routes { trains.push(train("R {index}", 0, route)) }
  table = Timetable(network(trains, ["A B"]))
  find_all(table).map(bypass => table.legs[bypass.leg].from + table.legs[bypass.leg].to)
}

test "a run that skips one end of a single track, or both, is found in either direction" {
  expect suspects(["X 10:00, B 10:20, Y 10:30"]) == ["XB"]
  expect suspects(["X 10:00, A 10:10, Y 10:30"]) == ["AY"]
  expect suspects(["X 10:00, Y 10:30"]) == ["XY"]
  expect suspects(["Y 10:00, A 10:20"]) == ["YA"]
}

test "each pair of stations is named once" {
  expect suspects(["Y 11:00, X 11:30", "X 10:00, Y 10:30", "X 10:10, B 10:30"]) == ["XY", "XB"]
}

test "a run that lists both ends, or that skips a station elsewhere, isn't suspected" {
  expect suspects(["Y 10:00, B 10:10, A 10:20, X 10:30", "A 11:00, Z 11:10"]).is_empty()
  expect suspects(["W 10:00, A 10:20"], "W 08:50, X 09:00, A 09:10, B 09:20").is_empty()
}

test "a train that goes up a branch and back says nothing about the line past it" {
  expect suspects(["X 10:00, Y 10:20"], "X 09:00, A 09:10, B 09:20-09:21, A 09:31, Y 09:40")
    .is_empty()
}
