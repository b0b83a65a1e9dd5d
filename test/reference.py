#!/usr/bin/env python3
# Runs the built program over real sockets, with random rules and the longest window. What the
# series calendar holds is worked out by python-dateutil, which shares no code with the bridge.
import collections
import datetime as dt
import os
import pathlib
import random
import subprocess
import sys
import time

try:
    from dateutil.rrule import rrulestr
    from zoneinfo import ZoneInfo
    ZONES = [ZoneInfo(name) for name in ["UTC", "Europe/Berlin", "America/New_York", "Australia/Sydney"]]
except (ImportError, KeyError):
    pathlib.Path(os.environ["SKIP_FILE"]).write_text("it needs python-dateutil and time zone data")
    sys.exit(0)

sys.dont_write_bytecode = True
sys.path.insert(0, str(pathlib.Path(__file__).resolve().parent.parent / "demo"))
from servers import Calendars, days_from, hour_from

SERIES = int(os.environ.get("SERIES", 60))
DAYS = 3660
UTC = dt.timezone.utc
NOW = dt.datetime.now(UTC).replace(microsecond=0)
WEEKDAYS = ["MO", "TU", "WE", "TH", "FR", "SA", "SU"]

rng = random.Random(1)
calendars = Calendars(int(os.environ["PORT"]))
series, events = calendars.items["series"], calendars.items["events"]


def random_rule():
    days = ",".join(rng.sample(WEEKDAYS, rng.randint(1, 3)))
    nth = f"{rng.choice([1, 2, 5, -1, -2])}{rng.choice(WEEKDAYS)}"
    kind = rng.choice([
        "DAILY", f"DAILY;BYDAY={days}", "WEEKLY", f"WEEKLY;BYDAY={days};WKST={rng.choice(WEEKDAYS)}",
        "MONTHLY", f"MONTHLY;BYDAY={nth}", f"MONTHLY;BYMONTHDAY={rng.choice([1, 15, 31, -1, -9])}",
        "YEARLY", f"YEARLY;BYMONTH=3,11;BYDAY={nth}", f"YEARLY;BYDAY={nth}",
    ])
    end = rng.choice(["", "", ";COUNT=400", f";UNTIL={NOW.year + 4}0615T120000Z"])
    return f"FREQ={kind};INTERVAL={rng.choice([1, 1, 2, 3])}{end}"


def is_all_day(item):
    return len(item["time"]["start"]) == len("2027-03-08")


# A date is taken as its midnight in UTC.
def moment_of(item, bound):
    found = dt.datetime.fromisoformat(item["time"][bound].replace("Z", "+00:00"))
    return found.replace(tzinfo=UTC) if is_all_day(item) else found


def start_of(item):
    return moment_of(item, "start")


def days_of(item):
    return (moment_of(item, "end") - start_of(item)).days if is_all_day(item) else None


# Leaves out a day at each end of the window, whose exact edges depend on when the program ran.
def agenda(meetings):
    first, last = NOW + dt.timedelta(days=1), NOW + dt.timedelta(days=DAYS - 1)
    found = ((item["title"], start_of(item), days_of(item)) for item in meetings)
    return collections.Counter(meeting for meeting in found if first < meeting[1] < last)


def event_agenda():
    return agenda(event for event in events.values() if not event.get("deleted"))


def meetings_of(one):
    days = days_of(one)
    first = start_of(one).astimezone(UTC if days else ZoneInfo(one["zone"]))
    for start in rrulestr(one.get("rule", "FREQ=DAILY;COUNT=1"), dtstart=first):
        if start > NOW + dt.timedelta(days=DAYS + 30):
            return
        exception = one.get("exceptions", {}).get(start.date().isoformat(), {})
        if not one.get("deleted") and not exception.get("canceled"):
            usual = days_from(start.date(), days) if days else hour_from(start)
            meeting = {"title": one["title"], "time": usual, **exception}
            yield {**meeting, "title": "Busy"} if one.get("private") else meeting


def sync(user_zone="UTC", days=DAYS):
    url = f"http://127.0.0.1:{calendars.server_port}"
    settings = {"SERIES_URL": url, "SERIES_TOKEN": "a", "EVENTS_URL": url, "EVENTS_TOKEN": "b",
                "TZ": user_zone}
    began = time.time()
    run = subprocess.run([os.environ["PROGRAM"], "--days", str(days)], env={**os.environ, **settings},
                         check=True, stdout=subprocess.PIPE, text=True)
    print(f"{run.stdout.splitlines()[-1]} in {time.time() - began:.1f} s, with {len(events)} events")

    expected = agenda(meeting for one in series.values() for meeting in meetings_of(one))
    actual = event_agenda()
    assert actual == expected, (list(actual - expected)[:5], list(expected - actual)[:5])
    return run.stdout


for number in range(SERIES):
    rule, zone = random_rule(), rng.choice(ZONES)
    # dateutil leaves out a first meeting that the rule doesn't pick, so begin on one that it does.
    near = dt.datetime(NOW.year - 3, rng.randint(1, 12), rng.randint(1, 28), rng.choice([2, 9, 23]), 30)
    first = next(iter(rrulestr(rule, dtstart=near.replace(tzinfo=zone))), None)
    if first:
        calendars.put("series", {"id": f"s/{number} é", "title": f"Meeting {number}", "zone": zone.key,
                                 "time": hour_from(first), "rule": rule})

# These are all-day, so a zone makes no difference to them, whether it's their own or the user's.
for number in range(SERIES // 2):
    rule, zone = random_rule(), rng.choice([{}, {"zone": "Mars/Olympus"}, {"zone": "America/New_York"}])
    near = dt.datetime(NOW.year - 3, rng.randint(1, 12), rng.randint(1, 28), tzinfo=UTC)
    first = next(iter(rrulestr(rule, dtstart=near)), None)
    if first:
        calendars.put("series", {"id": f"days-{number}", "title": f"Days {number}", **zone,
                                 "time": days_from(first.date(), rng.choice([1, 3, 10])), "rule": rule})
sync("Pacific/Kiritimati")
assert sync("Pacific/Pago_Pago") == "0 changes, 0 conflicts\n"

# On the event calendar, move the later part of each series, and cancel or rename some meetings.
for one in list(series.values()):
    copies = sorted((event for event in events.values() if event["title"] == one["title"]), key=start_of)
    shift = dt.timedelta(days=rng.choice([0, 0, 1, -2]), hours=rng.choice([3, 5]))
    for event in copies[len(copies) // 2:]:
        if is_all_day(one):
            moved = days_from((start_of(event) + shift).date(), days_of(one) + 1)
        else:
            moved = hour_from(start_of(event).astimezone(ZoneInfo(one["zone"])) + shift)
        calendars.put("events", {**event, "time": moved})
for event in rng.sample(list(events.values()), 200):
    calendars.put("events", {**event, **rng.choice([{"deleted": True}, {"title": "Renamed"}])})
calendars.put("events", {"id": "lunch", "title": "Lunch", "time": hour_from(NOW + dt.timedelta(days=3))})

edited = event_agenda()
report = sync()
assert report.count('series: split "Meeting') > SERIES // 3, report.count("series: split")
assert report.count('series: split "Days') > SERIES // 6, report.count("series: split")

# The user's edits all stand. The only new meetings are those that a split brought in from beyond the
# window. They can come a week early, as when the second Tuesday becomes the second Thursday.
assert not edited - event_agenda()
for title, start, _ in event_agenda() - edited:
    assert start > NOW + dt.timedelta(days=DAYS - 8), (title, start)
    assert all(start > other for name, other, _ in edited if name == title), (title, start)
assert sync() == "0 changes, 0 conflicts\n"

# Make every other series private, and then undo that. Only their copies' titles change.
shown, ids = event_agenda(), set(events)
for private in [True, False]:
    for one in list(series.values())[::2]:
        calendars.put("series", {**one, "private": private})
    assert "series:" not in sync()
    assert any(title == "Busy" for title, _, _ in event_agenda()) == private
    assert sync() == "0 changes, 0 conflicts\n"
assert event_agenda() == shown and set(events) == ids

# A new event calendar is only filled, whatever the series remember of the old one. To save time,
# only every fifth series is kept.
for number, one in enumerate(list(series.values())):
    calendars.put("series", {**one, "deleted": number % 5 != 0})
events.clear()
assert "series:" not in sync()

# On another, the user has entered all ten years by hand. A short window still hides them all.
by_hand = [{"title": event["title"], "time": event["time"]} for event in events.values()]
events.clear()
for number, event in enumerate(by_hand):
    calendars.put("events", {**event, "id": f"own-{number}"})
for one in list(series.values()):
    calendars.put("series", {**one, "private": True})
assert "series:" not in sync(days=21)
assert [event["title"] for event in events.values()] == ["Busy"] * len(by_hand)
