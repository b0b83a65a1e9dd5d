#!/usr/bin/env python3
# Runs the built program with its report going to a full disk.
import datetime as dt
import os
import pathlib
import subprocess
import sys

if not os.path.exists("/dev/full"):
    pathlib.Path(os.environ["SKIP_FILE"]).write_text("it needs /dev/full")
    sys.exit(0)

sys.dont_write_bytecode = True
sys.path.insert(0, str(pathlib.Path(__file__).resolve().parent.parent / "demo"))
from servers import Calendars, hour_from

calendars = Calendars(int(os.environ["PORT"]))


def sync(stdout):
    url = f"http://127.0.0.1:{calendars.server_port}"
    settings = {"SERIES_URL": url, "SERIES_TOKEN": "a", "EVENTS_URL": url, "EVENTS_TOKEN": "b"}
    return subprocess.run([os.environ["PROGRAM"]], env={**os.environ, **settings}, stdout=stdout, text=True)


tomorrow = dt.datetime.now(dt.timezone.utc) + dt.timedelta(days=1)
lunch = calendars.put("series", {"id": "lunch", "title": "Lunch", "zone": "UTC", "time": hour_from(tomorrow)})
assert sync(subprocess.PIPE).returncode == 0

[copy] = calendars.items["events"].values()
calendars.put("events", {**copy, "notes": "Mine"})
calendars.put("series", {**lunch, "notes": "Theirs"})
with open("/dev/full", "w") as full:
    run = sync(full)
assert calendars.items["events"][copy["id"]]["notes"] == "Mine", "an edit was lost with no report"
assert run.returncode == 3

run = sync(subprocess.PIPE)
assert run.returncode == 1 and 'events: notes "Mine"' in run.stdout
