# What the servers have to offer

Both speak JSON, take `Authorization: Bearer TOKEN`, and have the same two routes. KIND is `series`
at SERIES_URL, and `events` at EVENTS_URL. demo/servers.py is a small example.

- `GET /KIND` returns `{"items": […], "next": "CURSOR"}`, and `GET /KIND?after=CURSOR` the next page.
  The last page has no `next`. Editing an item mustn't make a listing miss it, so order them by id.
- `PUT /KIND/ID` stores a whole item, and returns at least its new `version`. It's sent with
  `If-Match: "VERSION"`, or with `If-None-Match: *` for a new id, and gets a 412 if that doesn't hold.

Every item has an `id`, and a `version` that's new at each change. A deleted item stays in the
listing with all its fields and `"deleted": true`, and that's also how the bridge deletes one. The
server keeps the bridge's private note, `bridge`. The bridge keeps the fields that it doesn't know,
also inside a `time`.

An event's `bridge` holds the real details of a private meeting, and its id may name its series. So
show neither to the people that the event calendar is shared with.

## An event

    {"id": "lunch", "version": "7", "title": "Lunch", "location": "Cafe", "notes": "",
     "time": {"start": "2027-03-10T12:00:00Z", "end": "2027-03-10T13:00:00Z"}}

`title`, `location` and `notes` may be left out, and are then blank. In an event or a series, null
in an optional field counts as left out.

## An all-day time

    "time": {"start": "2027-03-08", "end": "2027-03-11"}

A `time` is all-day if its start and end are both dates. The end is the day after the last, so this
is three days. An event, a series or an exception may have one, and the bridge writes it as dates
too, so don't turn them into moments. One date with one moment is unreadable, and so is an end date
that isn't after the start.

## A series

    {"id": "standup", "version": "3", "title": "Standup",
     "time": {"start": "2027-03-01T09:00:00Z", "end": "2027-03-01T09:30:00Z"},
     "zone": "Europe/Berlin", "rule": "FREQ=WEEKLY;BYDAY=MO,WE",
     "exceptions": {"2027-03-08": {"canceled": true}, "2027-03-10": {"location": "Cafe"}}}

- It has an event's fields. `time` is the first meeting's, and the others begin at the same time on
  the clocks of `zone`.
- `rule` is an RRULE of RFC 5545: a FREQ of DAILY, WEEKLY, MONTHLY or YEARLY, with any of INTERVAL,
  COUNT, UNTIL, BYDAY, BYMONTHDAY, BYMONTH and WKST. With no rule, the series is a single meeting.
- If `time` is all-day, each date that the rule gives begins a meeting of as many days as the first.
  Of an UNTIL, only the date as written counts, and a meeting may begin on it. `zone` may be left
  out, and any that's there is kept and ignored. A timed series has to have one, so add it when you
  make a series timed.
- An exception's key is the date that the rule gave the meeting, in `zone` if the series is timed.
  It may have `canceled`, `title`, `location`, `notes` and `time`. That may be all-day in a timed
  series, or timed in an all-day one.
- `"private": true` gives each of its events the title "Busy", and a blank location and notes. With
  `false`, null or no such field it isn't private, and any other value makes it unreadable. On an
  event or an exception, `private` is just a field that the bridge doesn't know. When you split a
  private series, put the field in both halves.
- A series that was split from another has `family`, which is the id of the first in their line.
