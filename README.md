# Recurring Calendar Bridge

A command that keeps two calendar servers in step. One stores repeating series with exceptions, and
the other only single events. The bridge copies each meeting of the coming window as an event, and
turns edits of those events back into exceptions. When all later meetings move, it splits the series.

## Running it

`stet build` makes tmp/main. This tries it on two demo servers, which stop after an hour:

    python3 demo/servers.py 8080 &
    export SERIES_URL=http://127.0.0.1:8080 SERIES_TOKEN=demo
    export EVENTS_URL=http://127.0.0.1:8080 EVENTS_TOKEN=demo
    sleep 1; tmp/main --days 14 --dry-run
    tmp/main --days 14

`--days` sets the window, from 1 to 3660 days, and is 90 by default. `--dry-run` saves nothing. The
bridge keeps no files, so it can run from cron, on any machine. It reports in your time zone:

    conflict: "Standup" at Mon 2027-03-08 10:00 UTC was edited on both calendars
      series: notes "Bring slides"
      events: canceled
      kept: canceled
    series: canceled "Standup" at Mon 2027-03-08 10:00 UTC
    series: split "Standup" at Mon 2027-03-15 10:00 UTC, because all later meetings moved
    series: "Standup" now repeats from Tue 2027-03-16 14:00 UTC for 60 min, FREQ=WEEKLY
    3 changes, 1 conflict

| Exit code | Meaning |
|-|-|
| 0 | The calendars are in step. |
| 1 | They're in step, and some meeting was edited on both. |
| 2 | An option or a setting is wrong. |
| 3 | A server failed, or a series was skipped. It's safe to run it again. |

[API.md](API.md) says what the servers have to offer, and [NOTES.md](NOTES.md) has the finer rules.

## What's proved

- When the two versions of a meeting are merged, it's canceled exactly if either calendar has
  canceled it, or it was canceled at the last sync. If it wasn't, and the bridge has its note from
  then, an edit on just one side is taken whole, and none is lost unless both sides count as edited.
- Changing or canceling one meeting of a repeating series leaves its rule and its other meetings as
  they were. The write that takes edits into such a series, even by a split, never deletes it.
- Updating a meeting's copy never restores a deleted event, and only deletes one whose meeting is
  canceled in the series.
- Every event that the bridge plans to write carries its note. That an event with a note isn't
  copied as new is checked on every call.
- A dry run never calls the function that saves.

## What's only tested

- Which event stands for which meeting, and so that each meeting is on each calendar exactly once
  and that a cancellation finds the right one. Random histories of edits and killed runs try this.
- Expanding rules and splitting series, which are also compared with python-dateutil over ten years.
- The report, and recovery from lost replies, failing servers, kills and runs at the same time.

The bridge has only met its own fake and demo servers. With 118,000 events, a run takes about 500 MB.
