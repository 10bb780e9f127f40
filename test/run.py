#!/usr/bin/env python3
# Runs the built watcher, $PROGRAM, against two courts on a real socket.
import contextlib
import datetime
import gzip
import http.server
import json
import os
import subprocess
import threading
import time

FIRST_DAY = datetime.datetime(2099, 3, 2, 14, tzinfo=datetime.timezone.utc)
COVER_HEADER = "court,case,id,date,attorney,covered_by\n"
published = {}  # a court's entity tag and body, by its path. One that isn't here is busy for a day.
visits = []  # the path, time and status of each request


class Courts(http.server.BaseHTTPRequestHandler):
    def do_GET(self):
        if self.path not in published:
            visits.append((self.path, time.monotonic(), 429))
            self.send_response(429)
            self.send_header("Retry-After", "86400")
            self.send_header("Content-Length", "0")
            self.end_headers()
            return

        tag, body = published[self.path]
        status = 304 if self.headers["If-None-Match"] == tag else 200
        visits.append((self.path, time.monotonic(), status))
        self.send_response(status)
        self.send_header("ETag", tag)
        if status == 200:
            self.send_header("Content-Encoding", "gzip")
            self.send_header("Content-Length", str(len(body)))
        self.end_headers()
        if status == 200:
            self.wfile.write(body)

    def log_message(self, *_):
        pass


def publish(court, tag, hearings):
    body = json.dumps({"hearings": hearings}).encode()
    published[f"/{court}"] = (f'"{tag}"', gzip.compress(body, 1))


def hearing(case, minute, building, attorney):
    start = FIRST_DAY + datetime.timedelta(minutes=minute)
    end = start + datetime.timedelta(hours=1)
    times = {"start": start.isoformat(), "end": end.isoformat()}
    return {"case": case, "id": "1", "building": building, "room": "4", "attorneys": [attorney], **times}


def kinds(output):
    return [line.split()[0] for line in output.splitlines()]


server = http.server.ThreadingHTTPServer(("127.0.0.1", int(os.environ["PORT"])), Courts)
threading.Thread(target=server.serve_forever, daemon=True).start()

with open("config.json", "w") as file:
    limit = {"requests": 2, "per_seconds": 1}
    courts = [
        {"name": name, "url": f"http://127.0.0.1:{server.server_port}/{name}", "poll_seconds": 1, "limit": limit}
        for name in ["county", "federal"]
    ]
    attorneys = [{"name": f"Attorney {n}", "bar_numbers": [f"N{n}"]} for n in range(100)]
    json.dump({"attorneys": attorneys, "courts": courts}, file)
with open("travel.csv", "w") as file:
    file.write("from,to,minutes\nMain,Annex,20\n")

command = [os.environ["PROGRAM"], "--config", "config.json", "--travel", "travel.csv", "--state", "state"]
os.environ["TZ"] = "EST5"


def run_once():
    return subprocess.run(command + ["--once"], check=True, stdout=subprocess.PIPE, text=True, timeout=120).stdout


@contextlib.contextmanager
def running_watcher(**options):
    watcher = subprocess.Popen(command, stdout=subprocess.PIPE, text=True, **options)
    watchdog = threading.Timer(60, watcher.kill)
    watchdog.start()
    try:
        yield watcher
    finally:
        watchdog.cancel()
        watcher.kill()
        watcher.wait()


def next_lines(stream, count):
    return "".join(stream.readline() for _ in range(count))


# Passes that follow each other at once revalidate the calendars.
publish("county", 1, [hearing("CV-1", 0, "Main", "N0")])
publish("federal", 1, [hearing("CR-2", 120, "Annex", "N0")])
assert [run_once() for _ in range(4)] == [""] * 4
assert [status for path, _, status in visits if path == "/county"] == [200, 304, 304, 304], visits

# A running watcher's reports reach a pipe as they happen.
with running_watcher() as watcher:
    publish("county", 2, [hearing("CV-1", 50, "Main", "N0")])
    output = next_lines(watcher.stdout, 2)
    assert kinds(output) == ["RESCHEDULED", "CONFLICT"], output
    assert "to (2099-03-02 09:50-10:50 EST, Main room 4)" in output, output

for court in published:
    times = [at for path, at, _ in visits if path == court]
    assert all(third - first > 1 for first, third in zip(times, times[2:])), times

# A very large court: 100,000 hearings, all of them the firm's, and then all of them moved. The kill
# may have left a request pending, which would cost a minute's wait, so this has a new state folder.
command[-1] = "large-state"
for tag, shift in [(3, 0), (4, 50)]:
    publish("county", tag, [hearing(f"L-{n}", n // 100 * 240 + shift, "Main", f"N{n % 100}") for n in range(100_000)])
    output = run_once()
    assert kinds(output) == (["RESCHEDULED"] * 100_000 + ["CONFLICT"] if shift else []), output[-500:]

# All of them are then faulty, and stay as they were stored, conflict and all, until they're replaced.
large = [hearing(f"L-{n}", n // 100 * 240, "Main", f"N{n % 100}") for n in range(100_000)]
publish("county", 5, [{**entry, "room": None} for entry in large])
for status in [200, 304]:
    result = subprocess.run(command + ["--once"], capture_output=True, text=True, timeout=120)
    assert [seen for path, _, seen in visits if path == "/county"][-1] == status
    assert result.returncode == 1 and kinds(result.stdout) == ["CONFLICT"], result.stdout[-500:]
    assert result.stderr.count(" couldn't be read: ") == 100_000, result.stderr[-500:]

publish("county", 6, [{**entry, "id": "2"} for entry in large])
output = run_once()
assert kinds(output) == ["DROPPED"] * 100_000 + ["ADDED"] * 100_000, output[-500:]


def write_cover(step):
    with open("cover.csv", "w") as file:
        file.write(COVER_HEADER)
        for n in range(100_000):
            date = (FIRST_DAY + datetime.timedelta(minutes=n // 100 * 240, hours=-5)).date()
            file.write(f"county,L-{n},2,{date},Attorney {n % 100},Attorney {(n + step(n)) % 100}\n")


# Each of them is then covered by the next attorney along, and changes its room.
command += ["--cover", "cover.csv", "--suggest"]
write_cover(lambda n: 1)
publish("county", 7, [{**entry, "id": "2", "room": "5"} for entry in large])
output = run_once()
assert kinds(output) == ["RESCHEDULED"] * 200_000 + ["COVERING"] * 100_000, output[-500:]

# With two hearings each for half of the attorneys, all are in conflict, and the other half are free.
write_cover(lambda n: 2 + n % 2)
output = run_once()
assert kinds(output) == ["COVERING"] * 100_000 + ["CONFLICT"] * 50_000 + ["FREE"] * 100_000, output[-500:]
idle = ", ".join(sorted(f"Attorney {n}" for n in range(1, 100, 2)))
assert output.endswith(f"FREE for county L-99999 hearing 2: {idle}\n"), output[-500:]

# They all change rooms again. One attorney's pass has just their lines, and the firm's next has the
# other moves.
publish("county", 8, [{**entry, "id": "2", "room": "6"} for entry in large])
command += ["--attorney", "Attorney 2"]
output = run_once()
assert kinds(output) == ["RESCHEDULED"] * 3000 + ["COVERING"] * 3000 + ["CONFLICT"] * 1000 + ["FREE"] * 2000, output[-500:]
assert output.count("RESCHEDULED Attorney 2: ") == 3000, output[:500]

del command[-2:]
output = run_once()
assert kinds(output) == ["RESCHEDULED"] * 197_000 + ["COVERING"] * 100_000 + ["CONFLICT"] * 50_000 + ["FREE"] * 100_000, output[-500:]
assert "RESCHEDULED Attorney 2: " not in output

# Both courts then say to stay away for a day. A running watcher still notices that every row is taken out.
published.clear()
visits.clear()
with running_watcher(stderr=subprocess.PIPE) as watcher:
    assert kinds(next_lines(watcher.stdout, 250_000))[-1] == "FREE"
    assert next_lines(watcher.stderr, 2).count(" 429") == 2
    with open("new-cover.csv", "w") as file:
        file.write(COVER_HEADER)
    os.replace("new-cover.csv", "cover.csv")
    output = next_lines(watcher.stdout, 150_000)
    assert kinds(output) == ["LAPSED"] * 100_000 + ["RESOLVED"] * 50_000, output[-500:]

with running_watcher(stderr=subprocess.PIPE) as watcher:
    assert next_lines(watcher.stderr, 2).count("it's too soon for another request") == 2

assert len(visits) == 2, visits
