// Short ways to write timetables in tests.
import time
import ./timetable { StopEntry, Times, TrainEntry }

// A time such as "10:05" or "10:05:30", in Czech winter time on the day that scenes begin.
pub fn at(clock: Str) -> Moment {
  seconds = if clock.size == 5 { ":00" } else { "" }
  time.parse("2027-03-01T{clock}{seconds}+01:00") else panic("not a time of day")
}

// A route looks like "A 10:00, B 10:10-10:12, C 10:20".
pub fn train(name: Str, limit_minutes: u32, route: Str) -> TrainEntry {
  var stops = List<StopEntry>()
  for stop in route.split(',') {
    (station, some(times)) = stop.trim().cut(' ') else panic("a stop needs a time")
    (arrival, departure) = times.cut('-')
    stops.push(StopEntry { station, arrival: at(arrival), departure: at(departure else arrival) })
  }

  stops[0].arrival = none
  stops[stops.size - 1].departure = none
  TrainEntry { name, waiting_limit_seconds: limit_minutes * 60, stops }
}

pub fn times(departure: Str, arrival: Str) -> Times {
  Times { departure: at(departure), arrival: at(arrival) }
}
