# Recurring Calendar Bridge

This command is for someone who keeps two calendars, and wants changes in either to reach the other.

- The *series calendar* stores a repeating meeting as one *series*. That has a rule, such as "every
  Monday", and an *exception* for each meeting that differs from the rule.
- The *event calendar* only stores single *events*, so it needs one for every meeting.

Each run of the bridge is one *sync*. It makes an event, called a *copy*, for each meeting in the
*window*, which is the next 90 days unless you choose otherwise. When you edit or delete a copy, the
next sync turns that into an exception. It reports what it changed, and any meeting that was edited
on both calendars.

## How to sync

The bridge needs each server's address and token. [API.md](API.md) says what the servers have to
offer. To try it on a demo server, which plays both and stops after an hour, run this:

    stet build
    python3 demo/servers.py 8080 &
    export SERIES_URL=http://127.0.0.1:8080 SERIES_TOKEN=demo
    export EVENTS_URL=http://127.0.0.1:8080 EVENTS_TOKEN=demo
    sleep 1
    tmp/main --days 14

The demo has a weekly series and two events, which all begin tomorrow. The report is in your time
zone. On 2027-01-07, in UTC, it was:

    series: added "Lunch" at Fri 2027-01-08 12:00 UTC
    series: added "Trip" on Fri 2027-01-08
    events: added "Standup" at Fri 2027-01-08 09:00 UTC
    events: added "Standup" at Fri 2027-01-15 09:00 UTC
    4 changes, 0 conflicts

Each change begins with the calendar that it was made on. If you run the last command again, it
prints `0 changes, 0 conflicts`.

`--days` sets the window, from 1 to 3660 days. With `--dry-run`, the bridge prints its report and
saves nothing.

| Exit code | Meaning |
|-|-|
| 0 | The calendars are in step. |
| 1 | They're in step, and the report has a conflict for you to read. |
| 2 | An option or a setting is wrong. |
| 3 | A server failed, an item was skipped, or a conflict couldn't be printed. It's safe to run it again. |

The bridge keeps no files, so it can run from cron, on any machine. It remembers the last sync by a
*record* for each event, which says which meeting that stands for and how it looked. The servers
store these records out of sight, in the field `bridge`.

If several machines run the bridge, upgrade all of them. An older version can't read all-day
meetings, and shows the details of private ones again.

## What a sync does

- It syncs each meeting's title, location, notes and time.
- It copies an event of your own to the series calendar, as a series with no rule.
- If a meeting was edited on both calendars, it reports a *conflict*. Where both changed the same
  field, the series calendar wins, and the report gives the value that lost. A cancellation beats
  any edit.
- It doesn't let you restore a canceled meeting. That looks the same as a calendar app that drops a
  series' exceptions, so the bridge cancels it again and says so. Make a new event instead.
- When all later meetings of a series move, it *splits* the series. The *first half* ends before
  them, and a new series, the *second half*, has their new times. It doesn't if they were brought
  forward past the date of the meeting before them.
- You only see the window's meetings. So if its last two or more of a series move to one new
  pattern, that counts as all later meetings, and those beyond the window move too.

The report of a conflict and a split looks like this:

    conflict: "Standup" at Mon 2027-03-08 10:00 UTC was edited on both calendars
      series: notes "Bring slides"
      events: canceled
      kept: canceled
    series: canceled "Standup" at Mon 2027-03-08 10:00 UTC
    series: split "Standup" at Mon 2027-03-15 10:00 UTC, because all later meetings moved
    series: "Standup" now repeats from Tue 2027-03-16 14:00 UTC for 60 min, FREQ=WEEKLY
    3 changes, 1 conflict

[NOTES.md](NOTES.md) has the rules that must always hold, and the finer ones.

## All-day meetings

Holidays, birthdays and trips are synced like other meetings. An all-day meeting is all-day on both
calendars, on the same dates, and those are reported the same in every time zone:

    series: added "Offsite" on Mon 2027-03-08
    series: changed "Client" at Mon 2027-03-01 09:00 UTC to time Mon 2027-03-01 for 1 day

- It's in the window while any of its days is going on somewhere on earth. That's from 14 hours
  before its first day begins in UTC, until 12 hours after its last day ends there.
- You can make one meeting all-day or timed on either calendar. In a series that repeats, that's an
  exception. However many copies you change in that way, the series doesn't split or move.
- To make a whole series all-day or timed, do it on the series calendar. Its copies and
  cancellations follow, as they do when you move a series.
- If all later meetings of an all-day series move or change length together, it's split.
- An all-day meeting is never taken for a timed one, even one from midnight to midnight.

## Private meetings

Give a series `"private": true`, and the event calendar only shows when you're taken. Each of its
copies has its time, the title "Busy", and no location or notes, whatever its exceptions say.

- The next sync changes the copies that it already has, even an event that you made yourself. Set it
  to `false` or remove it, and the same events show their details again. Copies that are deleted, or
  whose meetings are over, are left as they are.
- Your own event with a private meeting's title and time is its copy, however far ahead it is. The
  window only decides which new copies are made.
- The field means nothing on an event or an exception. To hide an event of your own, sync it and
  then make its series private. Until the next sync, clients can see it.
- You can move or cancel a "Busy" copy as any other. If that splits the series, both halves are
  private.
- A title, location or notes that you type into a "Busy" copy replace the meeting's own on the
  series calendar, and the same sync hides them.
- You can hide a private meeting's copy by hand, without waiting for a sync. While it's titled
  "Busy", neither that nor a blank location or notes changes the meeting's real details.
- After a run that exits with 3, some copies may still show their details.

The report is only for you. It words a change to a copy by what that shows, and a change to a series
or a conflict by the real details:

    series: changed "Doctor" at Mon 2027-03-01 09:00 UTC to time Mon 2027-03-01 14:00 UTC for 60 min
    events: added "Busy" at Mon 2027-03-08 09:00 UTC

## Skipped series

The bridge *skips* an event that it can't read, which means that it reports it and leaves it alone.
It skips a series, with its copies, if it can't read that or one of the copies, if it doesn't
understand the series' zone or rule, or if the server no longer lists the series.

You may have your own events of a skipped series' meetings, and copying those would double them. So
a new event waits, and is reported as skipped too, if its title and time could be those of one of
the meetings. Whichever of the two the series can't tell counts as matching. Other new events are
still synced.

If the series can tell neither, as when its title is unreadable and its zone is unknown, the event
doesn't wait. It's copied as a new meeting, and is on both calendars twice once you've corrected the
series. If the series is private, that event's details stay visible.

## Cancellations when a series is rescheduled

The servers can't say which meeting is which. When you *reschedule* a series, by changing its start
or its rule, or split it yourself, each cancellation follows its meeting, unless its week is
unclear.

A week is *unclear* if the change took some dates from it and gave it others, and either their
numbers differ, or a meeting would have to pass one that stays. So it is when Monday and Wednesday
become Friday, or Wednesday and Friday, but not when they become Tuesday and Thursday. For a monthly
or yearly rule, read month for week. If the series only shifted as a whole, onto days that had no
meeting, no week is unclear.

In an unclear week, a cancellation holds only for its own date, so you may have to cancel again.
Unless the week is over, one run reports that, and exits with 1:

    conflict: "Client" on Mon 2027-03-01 was canceled, and its week has changed
      new dates: Fri 2027-03-05
      kept: canceled on Mon 2027-03-01 only

The rule has its limits:

- A long move, of over three weeks or over half the rule's period, isn't always followed. A
  cancellation then goes to the meeting that's now in its week, or else stays on its date, and
  neither is reported. If Mondays become the Thursdays before, it goes to the Thursday after.
- If your calendar app moves a cancellation off a date that stays, both dates end up canceled.
- The bridge compares a series with how it was at the last sync. Dropping a weekday before one sync
  and adding another before the next leaves no week unclear, and moves no cancellation.
- It only knows of the cancellation of a meeting that it had copied.

## Known limits

- An edit is dropped, with no report, if its meeting is over by the next sync.
- Each half of a split has to be made private. Making the first half private doesn't hide the
  second.
- Two event calendars can't share one series calendar. A sync with one can undo an edit that came
  from the other.
- A whole second half can be brought forward beside its first. If its very first meeting moves too,
  it just moves, however early that is.
- A split can be missed once an exception has brought a meeting into the window from beyond it. The
  moved meetings then stay exceptions, and later ones keep their old time.
- A canceled meeting can come back if you move both halves of a split in its week, one on each
  calendar, and the sync is cut short. The next sync reports the week as unclear, so that you can
  cancel again.
- If your own event of a meeting fills in a field that the series left blank, the conflict can say
  `kept: not canceled` instead of what was kept. The calendars themselves are right.
- Editing the event of a series with no rule drops any fields of that series' exception that the
  bridge doesn't know.
- A sync may write nothing, and exit with 3, if a series has several fields that the bridge doesn't
  know, and its server lists them in another order each time.
- Five writes that get a 501 or a 507 stop the run, as if the whole server were down. So five new
  events that a full server won't take hold up other changes on every run.

## What's proved

A test tries some inputs, but a proof, which the compiler checks, covers them all. Each proof is
about one step of a sync, and holds for timed and all-day meetings alike. They all share these gaps:

- They take it as given which event stands for which meeting, and which meetings are in the
  window or over. That's only tested. An event that's matched to the wrong meeting can still cancel
  it, and one that's matched to none isn't hidden.
- A skipped series is left as it is, so its copies may be out of step, or show private details.
- It's only tested that a sync makes each write that it should and no others, and that the steps add
  up to the rules in NOTES.md.

These are proved:

- **Merging.** A meeting is canceled exactly if either calendar has canceled it, or it was canceled
  at the last sync. Otherwise each field has the series' edit, or else the event's. With no record
  of the last sync, the series wins and the event fills in its blanks.
- **Conflicts.** If a coming meeting and its event have both changed since the last sync, that's
  printed before either is overwritten. The conflict holds both versions and the one that's kept.
  Its wording and the exit code are only tested.
- **Unclear weeks.** A cancellation in a week that was found unclear stays on its own date. Unless
  the week is over, it's printed as a conflict. Finding which weeks are unclear is only tested, and
  so is that a later run doesn't report it again.
- **Canceling.** No edit of its events deletes a series that repeats. Unless an event has moved, its
  rule and its unedited meetings stay as they were. A meeting is only canceled if its event is
  deleted, or was canceled at the last sync, or if its old date was found canceled on the series
  calendar. Finding those dates is only tested. If an event has moved, the same goes for the series
  before any split. None of this covers a series with no rule, which is deleted when its one meeting
  is canceled.
- **Splitting.** The first half has just the meetings before the split, unchanged. The second half
  has the later ones in order, and as many of them if the series had an end. Each keeps its
  cancellation, title, location and notes, and any time that you gave it. The second half never
  begins on an earlier date than the rule gives the first half's last meeting. It isn't proved that
  the new rule picks the right days, or that it never runs out of them.
- **All-day meetings.** Whatever its zone is, an all-day series' rule gives all-day meetings. Each
  begins on the rule's date and has as many days as the first, unless it would end after 9999. A
  timed series' rule gives timed ones. Making a copy all-day or timed never by itself splits or
  moves a series that repeats. A split's halves are all-day exactly if the series was. Reading and
  writing the dates, the rule's last date and the zone of a meeting that becomes timed are only
  tested.
- **Private meetings.** When a sync ends with nothing skipped and no failed write, each copy of a
  private meeting is "Busy" and blank, unless it's deleted or over. A new copy is so from the start,
  and has its meeting's time. Moving a "Busy" copy doesn't change the meeting's real title, location
  or notes. Both halves of a private series' split are private. Telling from `private` which
  meetings are private is only tested, and so is moving a copy that has no record. So are hiding a
  copy by hand, and finding your own events of a private meeting.
- **Not coming back.** A sync never restores a meeting's deleted copy, and only deletes its copy if
  the series has canceled it. It never copies a canceled meeting, or reuses an event's id. Nor does
  it copy a date of a series again, even if you've deleted the first copy. One exception is a copy
  that the bridge itself removed because its meeting was gone, and that you hadn't canceled. The
  other is a series' only meeting, if the canceled copy's record says that it's a different one.
  It's only tested that the record is right, that the series has no more meetings, and that a
  cancellation follows its meeting to a new date.
- **Copies.** Every write that brings the event calendar into step carries the event's record. A new
  copy never gets an id that a series holds a record about, as it may from an earlier event
  calendar. The step that picks out new events passes over any that has been copied to the series
  calendar.
- **Unknown fields in a time.** A server may put fields that the bridge doesn't know inside a
  `time`. An edit keeps them in an event, in a series, and in an exception while that has a time.
  Both halves of a split have the series' own. It's only tested that they're read and written back,
  and never reach the other calendar.
- **Skipping.** Each item that was found unreadable is skipped, unless it's deleted. No skipped
  event, and no meeting or copy of a skipped series, is merged or copied. Reading the items is only
  tested, and so is choosing which other series and which new events have to wait for one.
- **Dry runs.** A dry run never calls the function that saves.

The proofs about a series' write also assume that each event was matched to a date that the series
has.

## What's checked at run time

The bridge checks these on every call, and stops if one fails:

- An event that carries its own record isn't copied as new.
- The rule of each half of a split reads back just as it was written.

## What's only tested

- It's only tested which event stands for which meeting, above all once its series has been
  rescheduled. So it's only tested that each meeting is on each calendar exactly once, and that an
  edit or a cancellation finds the right one.
- Random histories of edits and killed runs follow each meeting's location, notes and time. They
  have two series, with daily to yearly rules, ends, changes of the clocks and a window that moves
  on. The series and their meetings change between timed and all-day, and the series become private
  or stop being so.
- Those histories reschedule a series by a few days at most. Moves into another week or month, and
  changes of a rule's frequency, are tested one at a time. Unclear weeks are compared with a plain
  reading of the rule above, on random days, ends and splits.
- Tests check that an unreadable item doubles, restores and cancels nothing. They try each kind of
  flaw in each kind of item in the middle of a split, and the random histories make items unreadable
  too. Which new events wait for a skipped series is compared with a plain reading of the rule
  above.
- Tests check that moving one meeting never cancels it. After random cancellations and changes of
  rule, they move a meeting in each way onto each date that has lost a copy.
- Tests check that the bridge takes none of its own writes for an edit, and that its records say
  what each calendar had at the last sync. Each random history ends by filling a new event calendar.
- Tests cover reading and expanding rules, and choosing when and how to split. Those are also
  compared with python-dateutil over ten years.
- Tests cover the report of changes, and recovery from lost replies, failing servers, kills and runs
  at the same time.

The bridge has only met its own fake and demo servers. With 117,000 events, a run takes about
770 MB.
