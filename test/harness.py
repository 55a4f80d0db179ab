# Serves a railway on the loopback address, and runs the built program against it.
import http.server
import json
import os
import subprocess
import threading
import time

port = int(os.environ["PORT"])


# The server stops when the script does.
def serve(trains, connections, single_track, reports):
    bodies = {
        "/timetable": json.dumps({"trains": trains, "connections": connections, "single_track": single_track}).encode(),
        "/reports": json.dumps({"reports": reports}).encode(),
    }

    class Railway(http.server.BaseHTTPRequestHandler):
        def do_GET(self):
            self.send_response(200)
            self.send_header("Content-Length", str(len(bodies[self.path])))
            self.end_headers()
            self.wfile.write(bodies[self.path])

    server = http.server.HTTPServer(("127.0.0.1", port), Railway)
    threading.Thread(target=server.serve_forever, daemon=True).start()


# Returns one board, which has to come in time and with no complaint.
def board(*options, timeout):
    url = f"http://127.0.0.1:{port}"
    env = {**os.environ, "TIMETABLE_URL": f"{url}/timetable", "REPORTS_URL": f"{url}/reports"}
    began = time.monotonic()
    run = subprocess.run([os.environ["PROGRAM"], "--once", *options], env=env, capture_output=True, text=True, timeout=timeout)
    print(f"{len(run.stdout)} characters, with options {options}, took {time.monotonic() - began:.1f} s")
    assert (run.returncode, run.stderr) == (0, ""), run.stderr
    return run.stdout
