#!/usr/bin/env python3
# Runs the built program with no reports, 15 hours into a day of 10,000 trains. They share single
# tracks across a whole grid, so each departure depends on thousands of missing trains.
import bisect
import collections
import datetime
import random
import re

from harness import board, serve

side, hours_in = 35, 15
rng = random.Random(1)
dawn = datetime.datetime.now(datetime.timezone.utc).replace(microsecond=0) - datetime.timedelta(hours=hours_in)
trains, starts = [], []
taken = collections.defaultdict(set)  # for each track, the minutes at which no train may enter
arrivals = collections.defaultdict(list)


def at(minute):
    return (dawn + datetime.timedelta(minutes=minute)).isoformat()


def station(place):
    return "S%d-%d" % place


# Each track takes 7 min, and 1 more to clear.
def add_train(name):
    path, minute = [(rng.randrange(side), rng.randrange(side))], rng.randrange(18 * 60)
    stops = [{"station": station(path[0])}]
    while len(path) < 12:
        x, y = path[-1]
        onward = [place for place in [(x - 1, y), (x + 1, y), (x, y - 1), (x, y + 1)]
                  if 0 <= min(place) and max(place) < side and place not in path]
        if not onward:
            break
        path.append(rng.choice(onward))
        track = tuple(sorted(path[-2:]))
        while minute in taken[track]:
            minute += 1
        taken[track].update(range(minute - 7, minute + 8))
        if len(stops) == 1:
            starts.append((name, path[0], minute))
        stops[-1]["departure"] = at(minute)
        stops.append({"station": station(path[-1]), "arrival": at(minute + 7)})
        bisect.insort(arrivals[path[-1]], (minute + 7, name))
        minute += 8
    trains.append({"name": name, "waiting_limit_seconds": 600, "stops": stops})


for number in range(10_000):
    add_train(f"T{number}")

connections, feeder_of, due_soon = [], {}, set()
for name, place, start in starts:
    feeders = [feeder for minute, feeder in arrivals[place] if 4 <= start - minute <= 30]
    if feeders:
        feeder_of[name] = feeders[-1]
        connections.append({"station": station(place), "from": feeders[-1], "to": name, "transfer_seconds": 240})
        if 0 <= start - hours_in * 60 <= 60:
            due_soon.add(name)

single_track = [{"stations": [station(end) for end in track], "clearance_seconds": 60} for track in taken]
serve(trains, connections, single_track, reports=[])


# Checks each request on the board, and returns them by train and station.
def requests(*options):
    found = {}
    for advice in board(*options, timeout=20).strip().split("\n\n")[1:-1]:
        named, train, where = re.match(r"CONFIRM the position of (.+) before deciding on (\S+) at (\S+)", advice).groups()
        lines = advice.split("  Relies on:\n")[1].splitlines()
        assert lines[20:] in ([], ["    and others"]), (train, len(lines))
        listed = dict(line.strip().split(": ") for line in lines[:20])
        assert train in listed and feeder_of[train] in listed, advice
        assert named.split(", ") == [name for name in listed if listed[name].startswith("NO REPORT")], advice
        found[train, where] = advice
    return found


everywhere = requests()
assert 1400 < len(everywhere) < 1800 and due_soon <= {train for train, _ in everywhere}, len(everywhere)
_, last_station = list(everywhere)[-1]
assert {where for _, where in requests("--station", last_station)} == {last_station}
