"""Both calendar servers, in memory and on one port, for trying the bridge and for its tests.

python3 demo/servers.py [PORT] serves a weekly meeting, a lunch and a trip, and stops after an hour.
"""
import bisect
import datetime
import http.server
import json
import sys
import threading
import time
import urllib.parse

PAGE_SIZE = 500


class Calendars(http.server.ThreadingHTTPServer):
    def __init__(self, port):
        super().__init__(("127.0.0.1", port), Handler)
        self.items = {"series": {}, "events": {}}
        self.writes = 0
        self.lock = threading.Lock()
        threading.Thread(target=self.serve_forever, daemon=True).start()

    def put(self, kind, item):
        self.writes += 1
        stored = self.items[kind][item["id"]] = {**item, "version": str(self.writes)}
        return stored


class Handler(http.server.BaseHTTPRequestHandler):
    protocol_version = "HTTP/1.1"
    disable_nagle_algorithm = True

    def do_GET(self):
        url = urllib.parse.urlsplit(self.path)
        items = self.server.items.get(url.path[1:])
        if items is None:
            return self.reply(404, {})
        after = urllib.parse.parse_qs(url.query).get("after", [""])[0]
        with self.server.lock:
            ids = sorted(items)
            left = ids[bisect.bisect_right(ids, after):]
            page = {"items": [items[id] for id in left[:PAGE_SIZE]]}
        if len(left) > PAGE_SIZE:
            page["next"] = left[PAGE_SIZE - 1]
        self.reply(200, page)

    def do_PUT(self):
        _, kind, id = map(urllib.parse.unquote, self.path.split("/"))
        item = json.loads(self.rfile.read(int(self.headers["Content-Length"])))
        with self.server.lock:
            old = self.server.items[kind].get(id)
            header, value = ("If-Match", f'"{old["version"]}"') if old else ("If-None-Match", "*")
            if self.headers[header] != value:
                return self.reply(412, {})
            self.reply(200, self.server.put(kind, {**item, "id": id}))

    def reply(self, status, value):
        body = json.dumps(value).encode()
        self.send_response(status)
        self.send_header("Content-Type", "application/json")
        self.send_header("Content-Length", str(len(body)))
        self.end_headers()
        self.wfile.write(body)

    def log_message(self, *_):
        pass


def hour_from(start):
    start = start.astimezone(datetime.timezone.utc)
    return {"start": start.isoformat(), "end": (start + datetime.timedelta(hours=1)).isoformat()}


def days_from(start, days):
    return {"start": start.isoformat(), "end": (start + datetime.timedelta(days=days)).isoformat()}


if __name__ == "__main__":
    calendars = Calendars(int(sys.argv[1]) if sys.argv[1:] else 8080)
    tomorrow = datetime.datetime.now(datetime.timezone.utc) + datetime.timedelta(days=1)
    nine = tomorrow.replace(hour=9, minute=0, second=0, microsecond=0)
    calendars.put("series", {"id": "standup", "title": "Standup", "time": hour_from(nine),
                             "zone": "Europe/London", "rule": "FREQ=WEEKLY"})
    calendars.put("events", {"id": "lunch", "title": "Lunch", "time": hour_from(nine.replace(hour=12))})
    calendars.put("events", {"id": "trip", "title": "Trip", "time": days_from(nine.date(), 3)})
    time.sleep(3600)
