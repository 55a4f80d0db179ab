#!/usr/bin/env python3
# Usage: tabor.py PROGRAM [OPTION...]
#
# Serves a made-up half hour around Tábor on this machine, and runs the program against it.
import datetime
import http.server
import json
import os
import subprocess
import sys
import threading

start = datetime.datetime.now(datetime.timezone.utc).replace(second=0, microsecond=0)


def at(minute):
    return None if minute is None else (start + datetime.timedelta(minutes=minute)).isoformat()


def train(name, limit, *stops):
    return {
        "name": name,
        "waiting_limit_seconds": limit * 60,
        "stops": [
            {"station": station, "arrival": at(arrival), "departure": at(departure), "spare_running_seconds": spare * 60}
            for station, arrival, departure, spare in stops
        ],
    }


def connection(station, feeder, onward):
    return {"station": station, "from": feeder, "to": onward, "transfer_seconds": 240}


def report(id, name, event, station, scheduled, actual, seen):
    return {"id": id, "train": name, "event": event, "station": station,
            "scheduled": at(scheduled), "actual": at(actual), "seen_at": at(seen)}


timetable = {
    "trains": [
        train("R 711", 0, ("Olbramovice", None, -10, 0), ("Tábor", 8, 10, 1), ("Veselí", 25, None, 0)),
        train("Os 28405", 10, ("Tábor", None, 13, 0), ("Slapy", 22, 23, 1), ("Malšice", 30, 32, 0), ("Bechyně", 58, None, 3)),
        train("Os 28406", 5, ("Bechyně", None, 4, 0), ("Malšice", 30, 33, 0), ("Slapy", 40, 41, 1), ("Tábor", 50, None, 1)),
        train("Os 8407", 10, ("Tábor", None, 14, 0), ("Milevsko", 40, None, 0)),
        train("Os 8408", 2, ("Milevsko", None, 41, 0), ("Tábor", 67, None, 0)),
        train("R 662", 0, ("Kardašova Řečice", None, -9, 0), ("Veselí", 15, None, 0)),
        train("Os 8711", 10, ("Veselí", None, 21, 0), ("Třeboň", 45, None, 0)),
    ],
    "connections": [
        connection("Tábor", "R 711", "Os 28405"),
        connection("Tábor", "R 711", "Os 8407"),
        connection("Veselí", "R 662", "Os 8711"),
    ],
    "single_track": [
        {"stations": stations, "clearance_seconds": 60}
        for stations in [["Tábor", "Slapy", "Malšice"], ["Malšice", "Bechyně"], ["Tábor", "Milevsko"]]
    ],
}
reports = [
    report("a17", "R 711", "departed", "Olbramovice", -10, -2, 0),
    report("a12", "R 711", "standing", "Olbramovice", -10, -12, -4),
    report("b40", "R 662", "departed", "Kardašova Řečice", -9, -7, -7),
]


class Railway(http.server.BaseHTTPRequestHandler):
    def do_GET(self):
        body = json.dumps(timetable if self.path == "/timetable" else {"reports": reports}).encode()
        self.send_response(200)
        self.send_header("Content-Length", str(len(body)))
        self.end_headers()
        self.wfile.write(body)

    def log_message(self, *_):
        pass


server = http.server.HTTPServer(("127.0.0.1", 0), Railway)
threading.Thread(target=server.serve_forever, daemon=True).start()
url = f"http://127.0.0.1:{server.server_port}"
settings = {"TIMETABLE_URL": f"{url}/timetable", "REPORTS_URL": f"{url}/reports"}
sys.exit(subprocess.run(sys.argv[1:], env={**os.environ, **settings}).returncode)
