// These tests run the real main against fake servers. Each begins at 10:00, Czech time.
import server/scenarios {
  Behavior, CommandResult, FakeResponse, HostProcess, PeerRequest, Peers, checkpoint, peer_address,
  read_file, remove_file, run_command, set_peer, set_peer_behavior, start_command, wait, write_file,
}
import ./samples {
  behind_os_9, change, express_is_in, network, os_1_is_waiting, os_9_is_stale, report_entry,
  short_run, tabor, train,
}
import ./timetable { Document }

with scenarios

fn document() -> Document {
  trains = [
    train("R 1", 0, "X 09:50, J 10:25"),
    train("Os 2", 8, "J 10:30, B 10:40"),
    train("Os 3", 10, "B 10:43, J 10:53"),
  ]
  network(trains, ["J B"], [change("R 1", "Os 2", "J", 4)])
}

fn report_json(text: Str) -> Text { json.encode(report_entry(Timetable(document()), text)) }

shared type Railway { reports: List<Text> = [] }

fn Railway.publish(edit self, take reports: List<Text>) { @reports = reports }

Railway is Peers {
  fn respond(edit self, request: PeerRequest) -> FakeResponse {
    match (request.peer, request.route) {
      ("timetable", ["GET", "today.json"]) => FakeResponse { body: json.encode(document()) }
      ("reports", ["GET", "live"]) if request.query.get("area") == "south" => {
        FakeResponse { body: json.object().raw_list("reports", @reports).finish() }
      }
      else => FakeResponse { status: 404 }
    }
  }
}

with Peers = Railway {}

fn with_railway(scene: fn()) {
  variables: [Str] = [
    "TIMETABLE_URL={peer_address("timetable")}/today.json",
    "REPORTS_URL={peer_address("reports")}/live?area=south",
  ]
  scenarios.run(main, autostart: false, settings: variables, () => {
    Peers.publish([report_json("R 1, departed X 09:56 10:00")])
    scene()
  })
}

test "the command fetches the timetable and the reports, and advises" {
  with_railway(() => {
    run = run_command("--once")
    expect run.exit_code == 0 and run.stderr == ""
    expect run.stdout.lines()[2] == "HOLD Os 2 at J until 10:35 (+5 min)"
  })
}

test "the options choose what's shown and what's stale" {
  with_railway(() => {
    Peers.publish([report_json("R 1, departed X 09:56")])
    expect run_command("--once").stdout.lines()[2].starts_with("CONFIRM the position of R 1")
    expect run_command("--once --stale-after 5m --station J").stdout.lines()[2].starts_with("HOLD")
    expect run_command("--once --station B").stdout.lines()[2] == "No connections are coming up."
    expect run_command("--once --ahead 20m").stdout.lines()[2] == "No connections are coming up."
  })
}

test "a mistake in the options or settings exits with 2" {
  with_railway(() => {
    expect run_command("--station Brno") == CommandResult {
      exit_code: 2,
      stderr: "connections: no train in the timetable calls at Brno\n",
    }

    expect run_command("--stale-after 0s").exit_code == 2
    expect run_command("REPORTS_URL=nowhere").exit_code == 2
  })
}

test "a URL that isn't set is named, and the command exits with 2" {
  (given, missing) = each(("REPORTS_URL", "TIMETABLE_URL"), ("TIMETABLE_URL", "REPORTS_URL"))
  variables: [Str] = ["{given}={peer_address("timetable")}"]
  scenarios.run(main, autostart: false, settings: variables, () => {
    expect run_command("--once")
      == CommandResult { exit_code: 2, stderr: "connections: \"{missing}\" isn't set\n" }
  })
}

test "bad reports are named, and the good ones still count" {
  with_railway(() => {
    future = report_json("R 1, arrived J 10:25")
    Peers.publish([future, `{"id": 7}`, "null", report_json("R 1, departed X 09:56 10:00")])
    run = run_command("--once")
    expect run.exit_code == 0 and run.stdout.contains("HOLD Os 2 at J until 10:35")
    expect run.stderr
      == "connections: ignored 3 of 4 reports. "
        + "The first: R 1, arrived J 10:25 is dated in the future\n"
  })
}

test "without reports, the command asks to confirm and exits with 1" {
  with_railway(() => {
    set_peer("reports", :status(503))
    run = run_command("--once")
    expect run.exit_code == 1 and run.stderr.contains("can't get the running reports")
    expect run.stdout.lines()[2].starts_with("CONFIRM the position of R 1")
  })
}

test "without a timetable that it can use, the command gives no advice" {
  with_railway(() => {
    set_peer("timetable", :status(503))
    since = checkpoint()
    down = run_command("--once")
    expect down.exit_code == 1
      and down.stdout == ""
      and down.stderr.contains("can't get the timetable")
    expect since.outgoing_calls("GET /today.json").size == 3

    set_peer_behavior("timetable", Behavior { body: "<html>" })
    expect run_command("--once").exit_code == 1

    twice = Document { ..document(), trains: document().trains + document().trains }
    set_peer_behavior("timetable", Behavior { body: json.encode(twice) })
    expect run_command("--once") == CommandResult {
      exit_code: 1,
      stderr: "connections: can't use the timetable: R 1 is listed twice\n",
    }
  })
}

test "the command warns of a train that seems to skip an end of a single track, and still advises" {
  with_railway(() => {
    var skipping = document()
    skipping.trains[2] = train("Os 3", 10, "B 10:43, J 10:53, X 11:30")
    skipping.trains.push(train("R 4", 0, "X 10:10, B 10:50"))
    set_peer_behavior("timetable", Behavior { body: json.encode(skipping) })
    run = run_command("--once")
    expect run.exit_code == 0 and run.stdout.contains("HOLD Os 2 at J until 10:35")
    expect run.stderr
      == "connections: R 4 meets no trains between X and B, where Os 3 takes a single track. "
        + "If it takes that track too, list both ends as its stops.\n"
  })
}

// The first line of advice on the latest board.
fn headline(process: HostProcess) -> Text {
  boards = process.stdout().split_text("== 2027").list()
  boards[boards.size - 1].lines()[2]
}

test "the advice follows the express, whatever order its reports come in" {
  with_railway(() => {
    process = start_command("--every 1m")
    wait(30s)
    expect headline(process) == "HOLD Os 2 at J until 10:35 (+5 min)"

    Peers.publish([report_json("R 1, standing X 09:45 09:55")])
    wait(1m)
    expect headline(process) == "HOLD Os 2 at J until 10:35 (+5 min)"

    Peers.publish([report_json("R 1, departed X 10:01")])
    wait(1m)
    expect headline(process) == "RELEASE Os 2 at J, to leave at 10:30 (on time)"
    expect process.stdout().count("== 2027") == 3
  })
}

test "until the express is reported in, the hold grows, and then the limit ends it" {
  with_railway(() => {
    Peers.publish([report_json("R 1, departed X 09:50 10:00")])
    process = start_command("--every 2m --stale-after 1h")
    wait(29m)

    for until in ["10:32 (+2 min)", "10:34 (+4 min)", "10:36 (+6 min)", "10:38 (+8 min)"] {
      expect headline(process) == "HOLD Os 2 at J until {until}"
      wait(2m)
    }

    expect headline(process) == "RELEASE Os 2 at J, to leave at 10:36 (+6 min)"
    expect process.stdout().contains("Don't wait: +10 min is over the limit of 8 min.")
  })
}

test "while the reports are down, a hold turns into a request to confirm, and then comes back" {
  with_railway(() => {
    process = start_command("")
    wait(10s)
    set_peer("reports", each(:status(500), :stall, :drop))
    wait(2m)
    expect headline(process).starts_with("HOLD")
    wait(2m)
    expect headline(process).starts_with("CONFIRM the position of R 1")

    set_peer("reports", :ok)
    Peers.publish([report_json("R 1, departed X 09:56 10:04")])
    wait(1m)
    expect headline(process).starts_with("HOLD")
  })
}

test "whatever fails, the advice is the right hold or a request to confirm" {
  with_railway(() => {
    run = simulate(() => run_command("--once"))
    for line in run.stdout.lines() {
      expect not line.starts_with("RELEASE")
      expect not line.starts_with("HOLD") or line == "HOLD Os 2 at J until 10:35 (+5 min)"
    }

    expect run.exit_code != 0 or run.stdout.contains("HOLD")
  })
}

test "the timetable hasn't run out while a train that was never reported may still be waiting" {
  with_railway(() => {
    (limit_seconds, exit_code) = each((u32(1200), 0), (u32(59), 3))
    timetable = short_run(limit_seconds)
    express = report_entry(Timetable(timetable), "R 711, departed Olbramovice 09:46 10:00")
    set_peer_behavior("timetable", Behavior { body: json.encode(timetable) })
    Peers.publish([json.encode(express)])
    expect run_command("--once").exit_code == exit_code
  })
}

test "the command stops when the timetable has run out" {
  with_railway(() => {
    process = start_command("--every 10m")
    wait(55m)
    expect process.exit_code() is none
    expect process.wait_for_exit(10m) == 3 and process.stderr().contains("has run out")
  })
}

// ## The board's time

// Os 1 is waiting, and there's this report of R 711.
fn run_at(past_ten: Duration, express: Str, check: fn(CommandResult)) {
  with_railway(() => {
    set_peer_behavior("timetable", Behavior { body: json.encode(tabor()) })
    texts: [Str] = [os_1_is_waiting, express]
    Peers.publish(texts.map(text => json.encode(report_entry(Timetable(tabor()), text))))
    wait(past_ten)
    check(run_command("--once"))
  })
}

test "a fraction of a second on the clock doesn't lengthen a hold" {
  run_at(400ms, "R 711, departed Olbramovice 09:30 09:59", run => {
    expect run.stdout.lines()[..4] == [
      "== 2027-03-01 10:00:00 CET ==",
      "",
      "HOLD Os 1 at Tábor until 10:04 (+5 min)",
      "  R 711 arrives at 10:00 (+6 min), and its passengers need until 10:04. Wait for them:",
    ]
  })
}

test "a fraction of a second on the clock doesn't make a position stale" {
  run_at(900ms, "R 711, departed Olbramovice 09:30 09:57", run => {
    expect run.stdout.lines()[2] == "HOLD Os 1 at Tábor until 10:04 (+5 min)"
  })
}

// ## The dispatcher's answers

// R 711 is in, and Os 1 is waiting. There's also this report of Os 9.
fn at_tabor(os_9: Str, scene: fn()) {
  with_railway(() => {
    set_peer_behavior("timetable", Behavior { body: json.encode(behind_os_9()) })
    texts: [Str] = [express_is_in, os_1_is_waiting, os_9]
    Peers.publish(texts.map(text => json.encode(report_entry(Timetable(behind_os_9()), text))))
    scene()
  })
}

const came_in = "2027-03-01 10:00; Os 9; arrived; Tábor; 09:59"
const release_at_10_01 = "RELEASE Os 1 at Tábor, to leave at 10:01 (+2 min)"

test "bad lines are named, and the good ones still count" {
  at_tabor(os_9_is_stale, () => {
    contents = """
      # morning shift
      2027-02-28 09:45; Os 1; cancelled; Tábor; 09:59
      2027-03-01 10:00; Os 99; arrived; Tábor; 09:59
      2027-03-01 09:58; Os 1; departed; Tábor; 09:59
      2027-03-01 10:00; Os 9; arrived; Tábor
      2027-03-01 10:00:00;Os 9 ; arrived;Tábor;09:59:00
      """
    write_file("answers.txt", contents)
    run = run_command("--once --answers answers.txt")
    expect run.exit_code == 0 and run.stdout.lines()[2] == release_at_10_01
    expect not run.stdout.contains("CONFIRM")
    expect run.stderr.lines() == [
      "connections: ignored line 2 of the answers: it has a time over 12 hours from the scheduled one",
      "connections: ignored line 3 of the answers: it names no train in the timetable",
      "connections: ignored line 4 of the answers: it was learned before it happened",
      "connections: ignored line 5 of the answers: it doesn't have five fields, with semicolons between them",
    ]

    expect read_file("answers.txt") == contents
  })
}

test "an empty file of answers changes nothing, and a missing one exits with 2" {
  at_tabor(os_9_is_stale, () => {
    missing = run_command("--once --answers answers.txt")
    expect missing.exit_code == 2 and missing.stdout == ""
    expect missing.stderr.starts_with("connections: can't read the answers: ")
    expect read_file("answers.txt") is none

    write_file("answers.txt", "")
    expect run_command("--once --answers answers.txt") == run_command("--once")
  })
}

test "deleting a line brings back a report that the server no longer sends" {
  at_tabor("Os 9, arrived Tábor 09:57", () => {
    write_file("answers.txt", "2027-03-01 09:59; Os 9; departed; Slapy; 09:48")
    process = start_command("--answers answers.txt")
    wait(10s)
    expect headline(process) == "RELEASE Os 1 at Tábor, to leave at 10:02 (+3 min)"

    Peers.publish([])
    write_file("answers.txt", "")
    wait(30s)
    expect headline(process) == "RELEASE Os 1 at Tábor, to leave at 10:00:30 (+1 min 30 s)"
  })
}

test "the file of answers is read even after a failed poll" {
  at_tabor(os_9_is_stale, () => {
    write_file("answers.txt", "")
    process = start_command("--answers answers.txt")
    wait(10s)
    expect headline(process).starts_with("CONFIRM the position of Os 9")

    set_peer("reports", :status(503))
    write_file("answers.txt", came_in)
    wait(30s)
    expect headline(process) == release_at_10_01
  })
}

test "while the answers can't be read, the lines last read count, and are judged at every board" {
  at_tabor(os_9_is_stale, () => {
    write_file("answers.txt", "nonsense\n2027-03-01 10:01:20; Os 9; arrived; Tábor; 09:59")
    process = start_command("--answers answers.txt")
    wait(10s)
    expect headline(process).starts_with("CONFIRM the position of Os 9")

    remove_file("answers.txt")
    wait(30s)
    expect headline(process) == release_at_10_01
    expect process.stderr().count("can't read the answers") == 1
    expect process.stderr().count("ignored line 1") == 2
    expect process.stderr().count("ignored line 2 of the answers: it was learned in the future")
      == 1

    write_file("answers.txt", "")
    wait(30s)
    expect headline(process).starts_with("CONFIRM the position of Os 9")
  })
}

test "cancelling the last train doesn't end the timetable sooner" {
  at_tabor("Os 9, arrived Tábor 09:57", () => {
    write_file("answers.txt", "2027-03-01 09:55; Os 1; cancelled; Tábor; 09:59")
    process = start_command("--answers answers.txt --every 1m")
    wait(8m + 30s)
    expect headline(process) == "No connections are coming up." and process.exit_code() is none
    expect process.wait_for_exit(1m) == 3
  })
}
