import ./reports { Source }
import ./samples {
  at, behind_os_9, board_at, confirm_os_9, express_is_7_min_late, express_is_cancelled,
  express_is_in, logbook, network, one_train, os_1_is_waiting, os_9_is_stale, shifted, tabor,
  tabor_with_os_2, train,
}

// The same train, with its first departure moved to a time such as "2027-03-28T01:50:00+01:00".
fn leaving_at(start: Str) -> Timetable {
  document = network([train("Os 1", 5, "A 10:00, B 10:10-10:12, C 10:20")])
  Timetable(shifted(document, moment(start) - at("10:00")))
}

fn moment(text: Str) -> Moment { time.parse(text) else panic("not a timestamp") }

fn read_one(text: [u8], table: Timetable = one_train(), now: Moment = at("23:00")) -> Entry {
  read_entry(table, czech_zone(), text, 1, now)
}

test "a line gives when it was learned, and an event on a leg" {
  expect read_one("2027-03-01 10:13; Os 1; arrived; B; 10:11")
    == Entry { line: 1, learned: at("10:13"), leg: 0, kind: :answer(:arrived), time: at("10:11") }
  expect read_one(" 2027-03-01 10:13:20;Os 1 ;\tstanding;B;10:11:05 ") == Entry {
    line: 1,
    learned: at("10:13:20"),
    leg: 1,
    kind: :answer(:standing),
    time: at("10:11:05"),
  }
}

test "comments and blank lines are skipped but counted, and a file from Windows is read" {
  good = "2027-03-01 10:13; Os 1; departed; B; 10:12"
  in_windows_1250: List<u8> = ['T', 0xe1, 'b', 'o', 'r']
  contents = concat([
    "\u{feff}# morning\r\n\r\n{good}\r\n  \n  # ",
    in_windows_1250,
    "\n",
    in_windows_1250,
    "\n{good}",
  ])

  (entries, bad_lines) = read_entries(one_train(), contents, at("10:13"))
  expect entries.map(entry => entry.line) == [3, 7]
  expect bad_lines == [BadLine { line: 6, problem: :not_utf8 }]
}

test "a bad line says what's wrong with it" {
  cases: List<(Str, Problem)> = [
    ("2027-03-01 10:13; Os 1; arrived; B", :wrong_fields),
    ("2027-03-01 10:13; Os 1; arrived; B; 10:11;", :wrong_fields),
    ("10:13; Os 1; arrived; B; 10:11", :bad_learned),
    ("2027-02-29 10:13; Os 1; arrived; B; 10:11", :bad_learned),
    ("2027-03-01 10:13; Os 1; left; B; 10:11", :bad_event),
    ("2027-03-01 10:13; Os 1; arrived; B; 24:00", :bad_time),
    ("2027-03-01 10:13; Os 1; arrived; B; 10:11:60", :bad_time),
    ("2027-03-01 10:13; Os 1; arrived; B; 10:11:00.5", :bad_time),
    ("2027-03-01 10:13; Os 1; arrived; B;", :bad_time),
    ("2027-03-01 10:13; Os 2; arrived; B; 10:11", :no_such_train),
    ("2027-03-01 10:13; Os 1; arrived; A; 10:11", :no_such_arrival),
    ("2027-03-01 10:13; Os 1; departed; D; 10:11", :no_such_departure),
    ("2027-03-01 10:23; Os 1; standing; C; 10:21", :no_such_departure),
    ("2027-03-01 10:10:59; Os 1; arrived; B; 10:11", :learned_too_soon),
    ("2027-02-28 10:13; Os 1; arrived; B; 10:11", :far_from_schedule),
    ("0000-01-01 00:00; Os 1; arrived; B; 23:59", :far_from_schedule),
    ("9999-12-31 23:59; Os 1; arrived; B; 00:00", :far_from_schedule),
  ]
  for (text, problem) in cases {
    expect read_entries(one_train(), text, at("23:00")).1 == [BadLine { line: 1, problem }]
  }
}

test "a line may be a minute ahead of our clock, and 12 hours from the schedule" {
  line = "2027-03-01 10:11; Os 1; arrived; B; 10:11"
  expect read_one(line, now: at("10:10")).learned == at("10:11")
  expect read_one(line, now: at("10:09:59.999")) fails :from_the_future

  expect read_one("2027-03-01 22:11; Os 1; arrived; B; 22:10").time == at("22:10")
  expect read_one("2027-03-01 22:11; Os 1; arrived; B; 22:10:01") fails :far_from_schedule
  expect read_one("2027-02-28 22:11; Os 1; arrived; B; 22:10").time == at("22:10") - 24h
  expect read_one("2027-02-28 22:11; Os 1; arrived; B; 22:09:59") fails :far_from_schedule
}

test "the time takes the nearest date, or the earlier of two" {
  (table, now) = (one_train("A 23:40, B 23:58"), at("12:00") + 24h)
  expect read_one("2027-03-02 00:02; Os 1; arrived; B; 23:59", table, now).time == at("23:59")
  expect read_one("2027-03-02 11:59; Os 1; arrived; B; 23:59", table, now).time == at("23:59")
  expect read_one("2027-03-01 23:59; Os 1; arrived; B; 00:01", table, now) fails :learned_too_soon
}

test "of several calls at a station, the nearest is meant, or the earlier on a tie" {
  table = one_train("A 10:00, B 10:10-10:12, C 10:20, B 10:30-10:32, D 10:40")
  for (event, clock, leg) in [
    ("arrived", "10:20", 0),
    ("arrived", "10:20:01", 2),
    ("departed", "10:22", 1),
    ("standing", "10:22:01", 3),
  ] {
    expect read_one("2027-03-01 11:00; Os 1; {event}; B; {clock}", table).leg == leg
  }
}

type Run = Int where 1 <= it <= 15
type Stay = Int where 0 <= it <= 60

test "a standing train is at the call whose stay has that time or is nearest, or the earlier on a tie" (
  trips: [(Run, Stay); 3],
) {
  // The minutes after 10:00 at which a shuttle is due in and out at A.
  var stays: List<(Int, Int)> = [(0, 0)], route = "A 10:00", leaves = 0
  for (run, stay) in trips {
    arrives = leaves + 2 * run
    route.add(", B {clock(leaves + run)}, A {clock(arrives)}-{clock(arrives + stay)}")
    leaves = arrives + stay
    stays.push((arrives, leaves))
  }

  (table, prague) = (one_train("{route}, B {clock(leaves + 1)}"), czech_zone())
  for minute in -2..=leaves + 2 {
    var margin = 0, call: Int? = none
    while call is none {
      call = stays.find_where(((from, until)) => from - margin <= minute <= until + margin)
      margin += 1
    }

    line = "2027-03-01 16:00; Os 1; standing; A; {clock(minute)}"
    expect call.map(index => 2 * index) == Int(read_entry(table, prague, line, 1, at("16:00")).leg)
  }
}

fn clock(minute: Int) -> Text {
  "{(10 + minute.floor_div(60)).zero_pad(2)}:{minute.floor_mod(60).zero_pad(2)}"
}

test "a standing answer has to be within 12 hours of some departure there, however long the stay" {
  line = "2027-03-01 10:00; Os 1; standing; A; 09:22"
  expect read_one(line, one_train("A 09:00, B 09:10, A 09:22-22:00, B 22:10")).leg == 2
  expect read_one(line, one_train("B 09:10, A 09:22-22:00, B 22:10")) fails :far_from_schedule
}

test "a time that a clock change skips or repeats is refused, and those around it are Czech" {
  (day, before, after) =
    each(("2027-03-28", "+01:00", "+02:00"), ("2027-10-31", "+02:00", "+01:00"))
  (table, now) = (leaving_at("{day}T01:45:00{before}"), moment("{day}T12:00:00Z"))
  expect read_one("{day} 02:30; Os 1; arrived; B; 01:59", table, now) fails :clock_change
  expect read_one("{day} 03:00; Os 1; arrived; B; 02:00", table, now) fails :clock_change

  entry = read_one("{day} 03:00; Os 1; arrived; B; 01:59:59", table, now)
  expect entry.learned == moment("{day}T03:00:00{after}")
  expect entry.time == moment("{day}T01:59:59{before}")
}

test "a clock change on the day before doesn't spoil a time" {
  table = leaving_at("2027-03-29T02:00:00+02:00")
  now = moment("2027-03-29T02:15:00+02:00")
  expect read_one("2027-03-29 02:15; Os 1; arrived; B; 02:11", table, now).time == now - 4m
}

test "a cancellation may be learned before its time, but not in the future" {
  line = "2027-03-01 09:00; Os 1; cancelled; B; 10:12"
  expect read_one(line).kind == :cancellation and read_one(line).leg == 1
  expect read_one(line, now: at("08:58")) fails :from_the_future
  expect read_one("2027-03-01 09:00; Os 1; cancelled; C; 10:20") fails :no_such_departure
}

test "a train can't be cancelled from a halt, unless it starts there" {
  trains = [
    train("Os 2", 0, "Malšice 11:03, Slapy 11:11-11:12, Tábor 11:21, Chýnov 11:30"),
    train("Os 3", 0, "Slapy 12:00, Tábor 12:09-12:11, Slapy 12:20, Malšice 12:30"),
  ]
  table = Timetable(network(trains, ["Tábor Slapy Malšice"]))
  for line in ["Os 2; cancelled; Slapy; 11:12", "Os 3; cancelled; Slapy; 12:20"] {
    expect read_one("2027-03-01 09:55; {line}", table) fails :cancels_at_a_halt
  }

  for line in ["Os 2; cancelled; Tábor; 11:21", "Os 3; cancelled; Slapy; 12:00"] {
    expect read_one("2027-03-01 09:55; {line}", table).kind == :cancellation
  }
}

test "a damaged line doesn't lose the lines after it" (at_byte: u8, junk: List<u8>) {
  good = "2027-03-01 10:13:00; Os 1; arrived; B; 10:11:00"
  cut = at_byte % good.size
  contents = concat([good.bytes[..cut], junk, good.bytes[cut + 1..], "\n{good}\n"])
  (entries, _) = read_entries(one_train(), contents, at("10:13"))
  expect entries.last()?.line == 2 + junk.count(byte => byte == '\n')
}

type LineKind = good | bad | blank | comment

test "every line but the blanks and comments is kept or named as bad" (
  kinds: List<LineKind>,
  has_crlf: Bool,
) {
  lines = kinds.map(kind => match kind {
    :good => "2027-03-01 10:13; Os 1; arrived; B; 10:11"
    :bad => "Os 1 is in # at last"
    :blank => " "
    :comment => "# Os 1 is in"
  })

  (entries, bad_lines) =
    read_entries(one_train(), lines.join(if has_crlf { "\r\n" } else { "\n" }), at("10:13"))
  for index, kind in kinds {
    expect entries.any(entry => entry.line == index + 1) == (kind is :good)
    expect bad_lines.any(bad => bad.line == index + 1) == (kind is :bad)
  }
}

// ## What an answer sets aside

// The events of Os 1, in the order of its route.
const steps: [(LegId, Event, Str); 6] = [
  (0, :standing, "A"),
  (0, :departed, "A"),
  (0, :arrived, "B"),
  (1, :standing, "B"),
  (1, :departed, "B"),
  (1, :arrived, "C"),
]

// There are few choices, so that they often tie.
type Step = Int where 0 <= it <= 5
type Minute = Int where 0 <= it <= 3

// A report or an answer.
data News { source: Source, step: Step, seen: Minute }

// This and `counted` are the rules as the owner put them, with every report kept.
fn News.sets_aside(self, other: News) -> Bool {
  :answer(line) = @source else return false
  other_line = if other.source is :answer(number) { number } else { 0 }
  is_later = @seen > other.seen or (@seen == other.seen and line > other_line)
  is_later and other.step >= @step
}

fn counted(news: [News], step: Int) -> Source? {
  left = news.filter(one => one.step == step and not news.any(other => other.sets_aside(one)))
  left.max_by(one => one.seen)?.source
}

test "of each event, the newest that no answer sets aside counts" (
  reported: List<(Step, Minute)>,
  answered: List<(Step, Minute)>,
) {
  var news = List<News>(), texts = List<Text>(), contents = ""
  for (step, seen) in reported {
    (_, event, station) = steps[step]
    id = "Os 1, {event.name} {station} 10:00 10:0{seen}"
    texts.push(id)
    news.push(News { source: :server(id), step, seen })
  }

  for index, (step, seen) in answered {
    (_, event, station) = steps[step]
    contents.add("2027-03-01 10:0{seen}; Os 1; {event.name}; {station}; 10:00\n")
    news.push(News { source: :answer(index + 1), step, seen })
  }

  table = one_train()
  var book = logbook(table, texts.map(text => text[..]))
  expect apply(edit book, table, contents, at("10:03")) == []
  for step, (leg, event, _) in steps { expect book.find(leg, event)?.source == counted(news, step) }
}

test "an answer leaves other trains' reports alone" {
  table =
    Timetable(network([train("Os 1", 5, "A 10:00, B 10:10"), train("Os 2", 5, "A 10:01, B 10:11")]))
  var book = logbook(table, ["Os 2, departed A 10:01"])
  _ = apply(edit book, table, "2027-03-01 10:05; Os 1; standing; A; 10:00", at("10:05"))
  expect book.find(0, :standing)?.source == :answer(1) and book.find(1, :departed) is not none
}

// ## How an answer changes the board

test "an answer settles a request to confirm" {
  texts: [Str] = [express_is_in, os_1_is_waiting, os_9_is_stale]
  expect board_at("10:00", behind_os_9(), texts).lines()[2] == confirm_os_9

  board = board_at("10:00", behind_os_9(), texts, ["2027-03-01 10:00; Os 9; arrived; Tábor; 09:59"])
  expect board.lines()[2] == "RELEASE Os 1 at Tábor, to leave at 10:01 (+2 min)"
  expect not board.contains("CONFIRM")
}

const still_on_the_track = "2027-03-01 09:59; Os 9; departed; Slapy; 09:48"

test "an answer is cited by its line, and goes stale like a report" {
  texts: [Str] = [express_is_in, os_1_is_waiting, os_9_is_stale]
  fresh = board_at("10:00", behind_os_9(), texts, [still_on_the_track]).lines()
  expect fresh[2] == "RELEASE Os 1 at Tábor, to leave at 10:02 (+3 min)"
  expect fresh.last() == "    Os 9: left Slapy at 09:48 (line 1, as of 09:59)"

  stale = board_at("10:00", behind_os_9(), texts, [
    "2027-03-01 09:56; Os 9; departed; Slapy; 09:48",
  ]).lines()
  expect stale[2] == confirm_os_9
  expect stale.last() == "  Os 9: STALE, left Slapy at 09:48 (line 1, as of 09:56)"

  expect board_at(
    "10:00",
    behind_os_9(),
    [],
    ["", "2027-03-01 09:56; R 711; arrived; Tábor; 09:55"],
  ).contains("R 711 had arrived by 09:55 (+1 min, line 2)")
}

test "an answer sets aside a report from further on, unless that was seen after it" {
  for (seen, leaving) in [
    ("09:57", "10:02 (+3 min)"),
    ("09:59", "10:02 (+3 min)"),
    ("10:00", "10:00 (+1 min)"),
  ] {
    arrived = "d: Os 9, arrived Tábor 09:57 {seen}"
    board = board_at(
      "10:00",
      behind_os_9(),
      [express_is_in, os_1_is_waiting, os_9_is_stale, arrived],
      [still_on_the_track],
    )
    expect board.lines()[2] == "RELEASE Os 1 at Tábor, to leave at {leaving}"
    expect not board.contains("CONFLICTING")
  }
}

test "an answer that takes back a feeder's arrival brings back its hold" {
  texts: [Str] = [os_1_is_waiting, "g: R 711, arrived Tábor 09:54 10:00"]
  lines: [Str] = ["2027-03-01 10:00; R 711; departed; Olbramovice; 09:37"]
  expect board_at("10:00", tabor(), texts, lines).lines()[2]
    == "HOLD Os 1 at Tábor until 10:05 (+6 min)"
}

test "a newer report from further back conflicts with an answer" {
  texts: [Str] = [express_is_in, os_1_is_waiting, "c: Os 9, departed Slapy 09:48 10:00"]
  expect board_at("10:00", behind_os_9(), texts, ["2027-03-01 09:59; Os 9; arrived; Tábor; 09:58"])
      .lines()
      .last()
    == "  Os 9: CONFLICTING, reached Tábor at 09:58 (line 1, as of 09:59), "
      + "but left Slapy at 09:48 (report c, as of 10:00)"
}

test "a shuttle that's answered standing is waiting for its next departure" {
  document = tabor(local: "Tábor 09:00, Slapy 09:10-09:12, Tábor 09:22-10:02, Slapy 10:12")
  texts: [Str] = [
    "s: Os 1, departed Tábor 09:00",
    "t: Os 1, arrived Slapy 09:10",
    "u: Os 1, departed Slapy 09:12",
    "v: Os 1, arrived Tábor 09:22",
    express_is_7_min_late,
  ]
  for (since, headline) in [
    ("09:22", "HOLD Os 1 at Tábor until 10:05 (+3 min)"),
    ("09:11:01", "HOLD Os 1 at Tábor until 10:05 (+3 min)"),
    ("09:11", "RELEASE Os 1 at Tábor, to leave at 11:02 (+60 min)"),
    ("08:50", "RELEASE Os 1 at Tábor, to leave at 11:02 (+60 min)"),
  ] {
    line = "2027-03-01 10:00; Os 1; standing; Tábor; {since}"
    expect board_at("10:00", document, texts, [line]).lines()[2] == headline
  }
}

test "a shuttle that has finished has to be answered arrived, since standing means its first call" {
  document = tabor_with_os_2("Tábor 09:00, Slapy 09:10-09:12, Tábor 09:22")
  texts: [Str] = [os_1_is_waiting, "R 711, arrived Tábor 09:54 10:00"]
  for (event, leaving) in [("arrived", "10:00 (+1 min)"), ("standing", "10:23 (+24 min)")] {
    line = "2027-03-01 10:00; Os 2; {event}; Tábor; 09:22"
    expect board_at("10:00", document, texts, [line]).lines()[2]
      == "RELEASE Os 1 at Tábor, to leave at {leaving}"
  }
}

test "of two cancellations from one stop, the upper is cited, even if its time isn't exact" {
  lines: [Str] = ["2027-03-01 09:58; R 711; cancelled; Olbramovice; 09:45", express_is_cancelled]
  board = board_at("10:00", tabor(), [os_1_is_waiting], lines).lines()
  expect board[2..4] == [
    "RELEASE Os 1 at Tábor, to leave at 10:00 (+1 min)",
    "  R 711 is cancelled from Olbramovice (line 1).",
  ]
  expect board.last_items(2) == ["Cancelled", "  R 711: from Olbramovice (line 1)"]
}

test "a false report that a train has left hides its connection, until it's answered standing" {
  texts: [Str] = [express_is_7_min_late, os_1_is_waiting, "z: Os 1, departed Tábor 09:59"]
  expect board_at("10:00", tabor(), texts).lines()[2..] == [
    "No connections are coming up.",
    "",
    "CONFIRM these positions",
    "  Os 1: CONFLICTING, left Tábor at 09:59 (report z, as of 09:59), "
      + "but standing at Tábor since 09:50 (report b, as of 10:00)",
  ]

  answered = board_at("10:00", tabor(), texts, ["2027-03-01 10:00; Os 1; standing; Tábor; 09:50"])
  expect answered.lines()[2] == "HOLD Os 1 at Tábor until 10:05 (+6 min)"
  expect not answered.contains("CONFIRM")
}
