# Reviews

Bugs 1, 2, 5, 6 and 7 have since been fixed, but for the missed split under 7. So has the gap about
bringing the window's last two copies forward. The other findings stand.

## 2027-01-07, of bfbb888

I ran the built program against demo/servers.py. I tried odd text, ids, times, zones and rules, years
from 0 to 9999, lost replies, three runs at once, 20,000 series, and 3,660 edited copies of one. I
also ran thousands of random histories of edits on both calendars, with splits, all-day meetings and
privacy. Each sync was compared with python-dateutil, repeated, and compared with one that was cut
short and then finished. Nothing panicked or was slow.

Below, it's Thursday 2027-01-07, times are in UTC, and each sync has `--days 21`. "Doctor" is a
series in the zone UTC, from Monday 01-04 at 09:00 for an hour, with FREQ=WEEKLY, the location
"Clinic" and the notes "Bring results".

### Bugs, worst first

**1. Moving a meeting deletes it from both calendars.**
- Input: Doctor begins on 01-11, and is synced. Delete the copy of 01-18, and sync. On the series
  calendar, remove the rule and the exceptions, which leaves the one meeting of 01-11, and sync. Now
  move that meeting's event to 01-18 at 14:00, and sync.
- Right answer: the meeting is on both calendars on 01-18 at 14:00. The user only moved it, and
  canceled a different one (NOTES.md, rules 3 and 5). It does survive a move to 01-19, and the same
  move to 01-18 if the series was cut to COUNT=1.
- What it did: it deleted the series and the event, and exited with 0. All-day and private meetings
  went the same way.

      series: changed "Doctor" at Mon 2027-01-11 09:00 UTC to time Mon 2027-01-18 14:00 UTC for 60 min
      series: canceled "Doctor" at Mon 2027-01-18 14:00 UTC
      events: canceled "Doctor" at Mon 2027-01-18 14:00 UTC
      3 changes, 0 conflicts

**2. The user's own events of a private meeting keep showing its details beyond the window.**
- Input: Doctor is private, and hasn't been synced. The user has already put it on the event calendar
  by hand, with the same title, time, location and notes, on the five Mondays from 01-11 to 02-08.
  Sync.
- Right answer: all five become "Busy" and blank. The ticket counts "any event that stands for one of
  the series' meetings" as a copy, "even one that I made myself". NOTES.md says that a new event with
  a meeting's title and time is taken for it, and that "the window only decides what gets copied". So
  rule 11 covers them, as it does the bridge's own copies beyond the window.
- What it did: it hid the first three, printed `3 changes, 0 conflicts`, and exited with 0. Clients
  still see "Doctor", "Clinic" and "Bring results" on 02-01 and 02-08, and nothing says so.

**3. A canceled meeting comes back if a sync is cut short.**
- Input: Doctor is synced. Move the copies of 01-18 and 01-25 to 14:00, and sync, which splits it.
  Then delete the copy of 01-11, move the first half's start to Tuesday 01-05, and move the other two
  copies to the Fridays 01-15 and 01-22 at 14:00. Sync, with the server failing after the first write
  (I used a 401). Sync again.
- Right answer: the meeting of Tuesday 01-12 is canceled, as it is when the sync isn't cut short
  (rules 4 and 6). The Friday is the bridge's own change, and "a split that the bridge makes leaves no
  week unclear".
- What it did: the first run printed `kept: canceled`. The second called the week unclear, printed
  `events: added "Doctor" at Tue 2027-01-12 09:00 UTC`, and exited with 1. So the user is warned, but
  has to cancel again.

**4. A conflict doesn't say what was kept.**
- Input: Doctor has no location, and hasn't been synced. The user's own event "Doctor" on 01-11 has
  the same time and notes, and the location "Clinic". Sync.
- Right answer: `kept: location "Clinic"`. Nothing was canceled on either calendar.
- What it did: under `series: location ""` and `events: location "Clinic"`, it printed
  `kept: not canceled`. The calendars themselves were right.

### For the owner to decide

I saw each of these. Most follow from README.md or NOTES.md, but each could hurt.

- **Typing into a "Busy" copy overwrites details that you can't see.** "running late" in its notes
  replaced "Door code 4711" on the series calendar. The report didn't give the old text, and the exit
  code was 0.
- **After a split, making the series private only hides one half.** Once the bridge had split Doctor,
  making Doctor private hid 01-11, and left every later meeting showing, with exit code 0. The second
  half has to be made private too.
- **One unreadable copy keeps a whole private series showing**, even if that copy is a year old. The
  exit code is 3, but the message doesn't say that details are still visible.
- **A "Busy" that you blocked by hand is taken for a private meeting at that time.** Deleting the block
  then canceled the doctor's appointment.
- **An edit is dropped without a word if its meeting is over by the next sync.** A copy that was
  deleted before its meeting ended stayed on the series calendar. With a daily sync, that can be any
  change made on the day. Rule 5 has no such exception.
- **Moving the window's last two copies moves every later meeting.** Under Monday, Wednesday and
  Friday, moving the last Monday and Wednesday to 14:00 moved all later Fridays too.
- **A cancellation can land on a meeting that you want.** When Mondays became the Thursdays before,
  canceling 01-25 canceled 01-28, and 01-21 was on. When a series whose first meeting was canceled
  became a single meeting three days later, that was deleted. Both exited with 0.
- **A canceled meeting can't be restored.** An event that was restored and given new notes was deleted
  again, and the report didn't give those notes.
- **An event whose id only looks like a copy's is never synced.** A duplicate with the id
  `bridge-2027-01-11-1-doc-copy` gives exit code 3, and names a series that never existed. API.md
  doesn't reserve such ids.
- **Moving a single event into the year 9999 stops its syncing.** The bridge writes a series that it
  then skips, and moving the event back doesn't mend that.

## 2027-01-07, of bd2a44c

The code is the same as in the review above, so I looked where that one didn't. I varied the servers:
pages of one item, odd cursors, addresses with a path, the order of JSON's keys, 18 statuses for a
write, a rate limit, a write that hangs, and an event calendar that's replaced. I tried the user's
own events beside a skipped series, meetings brought forward from beyond the window, a series split
120 times, and odd values of TZ. I also ran 1,859 random histories with duplicated and restored items,
refused writes, and weeks passing (by moving all dates back). Each sync was compared with its dry run
and with python-dateutil, and repeated. Those histories found nothing, and nothing panicked or was
slow.

The date, the window and "Doctor" are as above.

### Bugs, worst first

**5. A skipped series' meetings are doubled for good, and private ones stay visible.**
- Input: Doctor is private, hasn't been synced, and has the zone "W. Europe Standard Time". The user's
  own events "Doctor", with its location and notes, are on 01-11 and 01-18 at 09:00. Sync, correct
  the zone to UTC, and sync again.
- Right answer: the two events wait, and then become its "Busy" copies. "An unreadable item never
  doubles a meeting" (rule 8), and "a new event that may be one of the series' meetings" is skipped
  with it (NOTES.md). That's what happens if the flaw is `"location": 5`.
- What it did: the first sync copied both events as new series. The second added three "Busy" copies,
  and exited with 0. Both meetings are now on each calendar twice, and clients still see "Doctor",
  "Clinic" and "Bring results".
- Meetings were also doubled when the rule had BYSETPOS or BYHOUR, when the rule was a list, and when
  the title was a number. So was an event "Scan" on 01-18, when an exception gave that meeting the
  title "Scan" and the flaw was `"location": 5` or `"private": "yes"`.

**6. Filling a new event calendar overwrites the series with the bridge's own copies.**
- Input: Doctor is synced. Move the copy of 01-18 to 14:00, and sync. Make Doctor private, and sync.
  Then switch to a new, empty event calendar, and sync.
- Right answer: three "Busy" copies, and no change to the series. Nobody edited anything, and "the
  'Busy' and the blanks that the bridge wrote aren't an edit" (NOTES.md). That's what happens if no
  copy had been moved.
- What it did: it made the copies, then replaced the real details of 01-18, and exited with 0.

      series: changed "Doctor" at Mon 2027-01-18 14:00 UTC to title "Busy", location "", notes ""

- It needn't be private. Make Doctor daily from 01-08, use `--days 5`, and sync. Move all five copies
  a day later, sync, and switch calendars. The next sync split the series, left 01-09 twice on both
  calendars, and exited with 0.

**7. Moving one meeting by an hour can add months of weekly meetings.**
- Input: exceptions bring two of Doctor's meetings forward, that of 06-07 to Tuesday 01-12 at 14:00,
  and that of 06-14 to Tuesday 01-19 at 15:00. Sync. Move the copy on 01-19 to 14:00, and sync.
- Right answer: just that exception changes. A split needs the window's last two or more meetings to
  move (NOTES.md), and its last, on 01-25, didn't. Nor did any other Monday until June.
- What it did: it split the series, and exited with 0. Doctor now meets on both Mondays and Tuesdays
  until June, and then only on Tuesdays.

      series: split "Doctor" at Mon 2027-06-07 09:00 UTC, because all later meetings moved
      series: "Doctor" now repeats from Tue 2027-01-12 14:00 UTC for 60 min, FREQ=WEEKLY
      events: added "Doctor" at Tue 2027-01-26 14:00 UTC

- It also misses a split that's due. With just 06-07 brought forward, to 01-08, I moved the window's
  last three meetings to 14:00. They became three exceptions, and 02-01 was later copied at 09:00.

**8. Nothing is synced if the series server varies the order of its JSON keys.**
- Input: Doctor also has `"color": "red"` and `"owner": "me"`. The server lists an item's keys in
  another order each time, as one that keeps them in a hash map may. No value or version changes.
- Right answer: three copies. A JSON object's keys have no order, and API.md asks for none. It does
  work with one unknown field, or none.
- What it did: it wrote nothing, printed `the calendars kept changing, or a server kept failing`, and
  exited with 3. With a random order, a run sometimes got through.

**9. Editing a single meeting's event drops the unknown fields of its exception.**
- Input: Doctor has no rule, and is on 01-11. Its exception for that date is
  `{"location": "Room 2", "attendees": ["ann"], "private": true}`. Sync, change the copy's notes, and
  sync.
- Right answer: `attendees` and `private` are kept. "The bridge keeps the fields that it doesn't know"
  (API.md), and the ticket says that an exception's `private` is kept.
- What it did: it removed the exception, kept only its location, and exited with 0. The report only
  gave the new notes.

**10. Five new events that get a 507 hold up the rest, on every run.**
- Input: Doctor is synced. Add five events, and cancel 01-18 on the series calendar. The series server
  is full, and answers 507 to each new series. Sync.
- Right answer: the copy of 01-18 is deleted, as it is when the answer is 500. NOTES.md only lets a
  401, a rate limit, no answer, 502, 503 and 504 hold up other writes.
- What it did: it stopped after the five, and exited with 3, and so did the next run. The canceled
  meeting stayed on the event calendar. A 501 did the same.

### For the owner to decide

I saw each of these, and none is in the list above.

- **Bringing the window's last two copies forward doubles a series for months.** With `--days 90`, I
  moved 03-29 and 04-05 to the Tuesdays 01-12 and 01-19, as make-up sessions. The split added eleven
  more Tuesdays to the window, beside the Mondays that stayed, with exit code 0.
- **A meeting that was canceled before it was copied comes back when its series moves.** With 01-18
  canceled from the start and Mondays changed to Tuesdays, 01-19 was added, with exit code 0. A
  holiday that's canceled beyond the window is such a meeting.
- **Only cancellations follow a reschedule, and edits don't.** I moved the copy of 01-18 to Friday,
  gave it the notes "Door code 4711", and synced. When Mondays became Tuesdays and the exception stayed
  on its date, the copy lost both, with no conflict. A later split removed the old exception too.
- **Your own event of a canceled meeting is copied as a new one.** On a first sync, "Doctor" on 01-18
  became a series of its own though Doctor had canceled that date. It wasn't hidden, though Doctor
  was private.
- **A "Busy" event keeps its other fields.** One of the user's own still had
  `"attendees": ["dr@clinic"]`. API.md doesn't tell a server to hide those from clients.
- **If the server refuses a split's second half, all later meetings are off the series calendar**
  until it accepts it. The first half has already been ended. The exit code is 3.
- **An event of your own that you then make weekly drifts with the clocks**, since its series has the
  zone UTC. Tuesdays at 18:00 in Berlin became 19:00 from 03-30.
- **Restoring a deleted single meeting doesn't restore your event.** A new copy is made without the
  event's other fields, such as its attendees. If you restore the event too, it's deleted again.
- **A split can run past the series' UNTIL.** Mondays until 03-01 became Fridays until 03-05.
- **One item can stop every sync.** A past, deleted event with `"bridge": {}` did, and the message
  gave its place in the page but not its id. So did a series with an unknown field that differs at
  each listing, as a signed link does.
- **Two event calendars can't share one series calendar**, and README.md doesn't say so. A move that
  was synced from the first was undone by the next sync with the second, with exit code 0.
