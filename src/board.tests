import ./samples { at, junction, logbook }
import ./timetable { Document }

fn board_at(now: Str, document: Document, texts: [Str], station: Str? = none) -> Text {
  table = Timetable(document)
  situation = Situation(table, logbook(table, texts), at(now), 3m)
  render(table, situation, Plan(table, situation, 1h), station)
}

test "a hold shows how the wait spreads, and the reports that it relies on" {
  expect board_at("09:37", junction(), ["R 1, departed X 09:36"]) == """
    == 2027-03-01 09:37:00 CET ==

    HOLD Os 2 at J until 10:05 (+5 min)
      R 1 arrives at 10:01 (+6 min), and its passengers need until 10:05. Wait for them:
        Os 2 (limit 8 min): J +5 min, reaches B +5 min
        Os 3 (limit 10 min): B +3 min, reaches J +3 min
      Relies on:
        Os 2: no report yet, so taken to be ready at its first station
        R 1: left X at 09:36 (report R 1, departed X 09:36, as of 09:36)
        Os 3: no report yet, so taken to be ready at its first station

    """
}

test "a release says why" {
  on_time = board_at("09:56", junction(), ["R 1, arrived J 09:55"]).lines()
  expect on_time[2] == "RELEASE Os 2 at J, to leave at 10:00 (on time)"
  expect on_time[3]
    == "  R 1 had arrived by 09:55 (on time, report R 1, arrived J 09:55), "
      + "and its passengers need until 09:59. No wait is needed."

  expect board_at("09:40", junction(), ["R 1, departed X 09:39:30"])
    .contains("need until 10:08:30. Don't wait: +8 min 30 s is over the limit of 8 min.\n")

  blocked = board_at("09:37", junction(2), ["R 1, departed X 09:36"]).lines()
  expect blocked[3].ends_with("Don't wait, as it would put a train over its limit:")
  expect blocked[5] == "    Os 3 (limit 2 min): B +3 min (OVER), reaches J +3 min"
}

test "a request to confirm gives no advice either way" {
  expect board_at("09:40", junction(), ["R 1, departed X 09:36"]) == """
    == 2027-03-01 09:40:00 CET ==

    CONFIRM the position of R 1 before deciding on Os 2 at J (due out at 10:00)
      R 1 arrives at 10:01 (+6 min), if the reports are right.
      Relies on:
        Os 2: no report yet, so taken to be ready at its first station
        R 1: STALE, left X at 09:36 (report R 1, departed X 09:36, as of 09:36)
        Os 3: no report yet, so taken to be ready at its first station

    CONFIRM these positions
      R 1: STALE, left X at 09:36 (report R 1, departed X 09:36, as of 09:36)

    """
}

test "a stale position is shown even where no connection depends on it" {
  texts: [Str] = ["Os 2, departed J 10:00"]
  expect board_at("10:05", junction(), texts, "B").lines()[2..5]
    == ["No connections are coming up.", "", "CONFIRM these positions"]
}

test "a station's board leaves out other stations' departures and trains" {
  expect board_at("09:40", junction(), ["R 1, departed X 09:36"], "B")
    == "== 2027-03-01 09:40:00 CET ==\n\nNo connections are coming up.\n"
}

test "a fraction of a second is rounded up" {
  expect board_at("09:32", junction(), ["R 1, departed X 09:31:00.001"]).lines()[2]
    == "HOLD Os 2 at J until 10:00:01 (+1 s)"
}
