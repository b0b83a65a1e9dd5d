# What the servers have to offer

Both speak JSON, take `Authorization: Bearer TOKEN`, and have the same two routes. KIND is `series`
at SERIES_URL, and `events` at EVENTS_URL. demo/servers.py is a small example.

- `GET /KIND` returns `{"items": […], "next": "CURSOR"}`, and `GET /KIND?after=CURSOR` the next page.
  The last page has no `next`. Editing an item mustn't make a listing miss it, so order them by id.
- `PUT /KIND/ID` stores a whole item, and returns at least its new `version`. It's sent with
  `If-Match: "VERSION"`, or with `If-None-Match: *` for a new id, and gets a 412 if that doesn't hold.

Every item has an `id`, and a `version` that's new at each change. A deleted item stays in the
listing with all its fields and `"deleted": true`, and that's also how the bridge deletes one. The
server keeps the bridge's private note, `bridge`. The bridge keeps the fields that it doesn't know,
also inside a `time`.

## An event

    {"id": "lunch", "version": "7", "title": "Lunch", "location": "Cafe", "notes": "",
     "time": {"start": "2027-03-10T12:00:00Z", "end": "2027-03-10T13:00:00Z"}}

`title`, `location` and `notes` may be left out, and are then blank. In an event or a series, null
in an optional field counts as left out.

## A series

    {"id": "standup", "version": "3", "title": "Standup",
     "time": {"start": "2027-03-01T09:00:00Z", "end": "2027-03-01T09:30:00Z"},
     "zone": "Europe/Berlin", "rule": "FREQ=WEEKLY;BYDAY=MO,WE",
     "exceptions": {"2027-03-08": {"canceled": true}, "2027-03-10": {"location": "Cafe"}}}

- It has an event's fields. `time` is the first meeting's, and the others begin at the same time on
  the clocks of `zone`.
- `rule` is an RRULE of RFC 5545: a FREQ of DAILY, WEEKLY, MONTHLY or YEARLY, with any of INTERVAL,
  COUNT, UNTIL, BYDAY, BYMONTHDAY, BYMONTH and WKST. With no rule, the series is a single meeting.
- An exception's key is the date, in `zone`, that the rule gave the meeting. It may have `canceled`,
  `title`, `location`, `notes` and `time`.
- A series that was split from another has `family`, which is the id of the first in their line.
