#!/usr/bin/env python3
# Runs the built program on a day about as big as the Czech network's: 10,000 trains of 16 stops,
# with every express late, and a report of everything that has happened so far.
import datetime
import re
import tempfile
import zoneinfo

from harness import board, serve

now = datetime.datetime.now(datetime.timezone.utc).replace(microsecond=0)
trains, connections, single_track, reports = [], [], [], []


def at(minute):
    return (now + datetime.timedelta(minutes=minute)).isoformat()


# It takes 90 s from one stop to the next, of which 6 are spare.
def add_train(name, stations, start, late):
    stops = [{"station": station, "arrival": at(start + 1.5 * i), "departure": at(start + 1.5 * i), "spare_running_seconds": 6}
             for i, station in enumerate(stations)]
    trains.append({"name": name, "waiting_limit_seconds": 600, "stops": stops})
    events = [("standing", 0, min(start, 0))] if start < 30 else []
    for i in range(len(stations)):
        actual = start + 1.5 * i + late
        if actual <= 0:
            events += [("arrived", i, actual)] * (i > 0) + [("departed", i, actual)] * (i < len(stations) - 1)
    for index, (event, i, actual) in enumerate(events):
        is_last = index == len(events) - 1
        reports.append({"id": str(len(reports)), "train": name, "station": stations[i], "event": event,
                        "scheduled": stops[i]["departure"], "actual": at(actual), "seen_at": at(0 if is_last else actual)})


for line in range(200):
    branch = [f"B{line}-{i}" for i in range(16)]
    main = [f"M{line}-{i}" for i in range(15)] + branch[:1]
    single_track.append({"stations": branch, "clearance_seconds": 60})
    for hour in range(-8, 9):
        express, down, up = (f"{kind} {line}/{hour}" for kind in ["R", "Down", "Up"])
        add_train(express, main, hour * 60 - 20, 4 + line % 12 if hour == 0 else 0)
        add_train(down, branch, hour * 60 + 7, 0)
        add_train(up, branch[::-1], hour * 60 + 32, 0)
        connections.append({"station": branch[0], "from": express, "to": down, "transfer_seconds": 240})

serve(trains, connections, single_track, reports[::-1])


def verdicts(text):
    return {line.split()[2]: line.split()[0] for line in text.splitlines() if line.startswith(("HOLD", "RELEASE", "CONFIRM"))}


# Its passengers have 30 s in hand and it makes up about a minute, so an express that left up to 11
# minutes late needs a wait within the limit of 10.
expected = {f"{line}/0": "HOLD" if 4 + line % 12 <= 11 else "RELEASE" for line in range(200)}
plain = board(timeout=120)
given = verdicts(plain)
assert given == expected, given

# Each hold ends on a whole minute. Only after 11 minutes can that be over the limit.
for line, until in re.findall(r"^HOLD Down (\d+)/0 at \S+ until (\S+)", plain, re.MULTILINE):
    assert re.fullmatch(r"\d\d:\d\d", until) or 4 + int(line) % 12 == 11, (line, until)


def czech(timestamp):
    return datetime.datetime.fromisoformat(timestamp).astimezone(zoneinfo.ZoneInfo("Europe/Prague"))


def answer(learned, train, event, station, when):
    return f"{czech(learned):%F %T}; {train}; {event}; {station}; {czech(when):%T}\n"


# The dispatcher repeats every report, and cancels every other line's next departure. On the day of
# a clock change, some of those times couldn't be given.
if czech(at(-600)).utcoffset() == czech(at(120)).utcoffset():
    with tempfile.NamedTemporaryFile("w") as file:
        file.writelines(answer(one["seen_at"], one["train"], one["event"], one["station"], one["actual"]) for one in reports)
        file.writelines(answer(at(0), f"Down {line}/0", "cancelled", f"B{line}-0", at(7)) for line in range(0, 200, 2))
        file.flush()
        answered = board("--answers", file.name, timeout=120)
    assert verdicts(answered) == {f"{line}/0": expected[f"{line}/0"] for line in range(1, 200, 2)}, verdicts(answered)
    assert "(report " not in answered and answered.split("\nCancelled\n")[1].count("(line ") == 100
