# Reviews

## 2027-01-07, of bfbb888

I ran the built program against demo/servers.py. I tried odd text, ids, times, zones and rules, years
from 0 to 9999, lost replies, three runs at once, 20,000 series, and 3,660 edited copies of one. I
also ran thousands of random histories of edits on both calendars, with splits, all-day meetings and
privacy. Each sync was compared with python-dateutil, repeated, and compared with one that was cut
short and then finished. Nothing panicked or was slow.

Below, it's Thursday 2027-01-07, times are in UTC, and each sync has `--days 21`. "Doctor" is a
series in the zone UTC, from Monday 01-04 at 09:00 for an hour, with FREQ=WEEKLY, the location
"Clinic" and the notes "Bring results".

### Bugs, worst first

**1. Moving a meeting deletes it from both calendars.**
- Input: Doctor begins on 01-11, and is synced. Delete the copy of 01-18, and sync. On the series
  calendar, remove the rule and the exceptions, which leaves the one meeting of 01-11, and sync. Now
  move that meeting's event to 01-18 at 14:00, and sync.
- Right answer: the meeting is on both calendars on 01-18 at 14:00. The user only moved it, and
  canceled a different one (NOTES.md, rules 3 and 5). It does survive a move to 01-19, and the same
  move to 01-18 if the series was cut to COUNT=1.
- What it did: it deleted the series and the event, and exited with 0. All-day and private meetings
  went the same way.

      series: changed "Doctor" at Mon 2027-01-11 09:00 UTC to time Mon 2027-01-18 14:00 UTC for 60 min
      series: canceled "Doctor" at Mon 2027-01-18 14:00 UTC
      events: canceled "Doctor" at Mon 2027-01-18 14:00 UTC
      3 changes, 0 conflicts

**2. The user's own events of a private meeting keep showing its details beyond the window.**
- Input: Doctor is private, and hasn't been synced. The user has already put it on the event calendar
  by hand, with the same title, time, location and notes, on the five Mondays from 01-11 to 02-08.
  Sync.
- Right answer: all five become "Busy" and blank. The ticket counts "any event that stands for one of
  the series' meetings" as a copy, "even one that I made myself". NOTES.md says that a new event with
  a meeting's title and time is taken for it, and that "the window only decides what gets copied". So
  rule 11 covers them, as it does the bridge's own copies beyond the window.
- What it did: it hid the first three, printed `3 changes, 0 conflicts`, and exited with 0. Clients
  still see "Doctor", "Clinic" and "Bring results" on 02-01 and 02-08, and nothing says so.

**3. A canceled meeting comes back if a sync is cut short.**
- Input: Doctor is synced. Move the copies of 01-18 and 01-25 to 14:00, and sync, which splits it.
  Then delete the copy of 01-11, move the first half's start to Tuesday 01-05, and move the other two
  copies to the Fridays 01-15 and 01-22 at 14:00. Sync, with the server failing after the first write
  (I used a 401). Sync again.
- Right answer: the meeting of Tuesday 01-12 is canceled, as it is when the sync isn't cut short
  (rules 4 and 6). The Friday is the bridge's own change, and "a split that the bridge makes leaves no
  week unclear".
- What it did: the first run printed `kept: canceled`. The second called the week unclear, printed
  `events: added "Doctor" at Tue 2027-01-12 09:00 UTC`, and exited with 1. So the user is warned, but
  has to cancel again.

**4. A conflict doesn't say what was kept.**
- Input: Doctor has no location, and hasn't been synced. The user's own event "Doctor" on 01-11 has
  the same time and notes, and the location "Clinic". Sync.
- Right answer: `kept: location "Clinic"`. Nothing was canceled on either calendar.
- What it did: under `series: location ""` and `events: location "Clinic"`, it printed
  `kept: not canceled`. The calendars themselves were right.

### For the owner to decide

I saw each of these. Most follow from README.md or NOTES.md, but each could hurt.

- **Typing into a "Busy" copy overwrites details that you can't see.** "running late" in its notes
  replaced "Door code 4711" on the series calendar. The report didn't give the old text, and the exit
  code was 0.
- **After a split, making the series private only hides one half.** Once the bridge had split Doctor,
  making Doctor private hid 01-11, and left every later meeting showing, with exit code 0. The second
  half has to be made private too.
- **One unreadable copy keeps a whole private series showing**, even if that copy is a year old. The
  exit code is 3, but the message doesn't say that details are still visible.
- **A "Busy" that you blocked by hand is taken for a private meeting at that time.** Deleting the block
  then canceled the doctor's appointment.
- **An edit is dropped without a word if its meeting is over by the next sync.** A copy that was
  deleted before its meeting ended stayed on the series calendar. With a daily sync, that can be any
  change made on the day. Rule 5 has no such exception.
- **Moving the window's last two copies moves every later meeting.** Under Monday, Wednesday and
  Friday, moving the last Monday and Wednesday to 14:00 moved all later Fridays too.
- **A cancellation can land on a meeting that you want.** When Mondays became the Thursdays before,
  canceling 01-25 canceled 01-28, and 01-21 was on. When a series whose first meeting was canceled
  became a single meeting three days later, that was deleted. Both exited with 0.
- **A canceled meeting can't be restored.** An event that was restored and given new notes was deleted
  again, and the report didn't give those notes.
- **An event whose id only looks like a copy's is never synced.** A duplicate with the id
  `bridge-2027-01-11-1-doc-copy` gives exit code 3, and names a series that never existed. API.md
  doesn't reserve such ids.
- **Moving a single event into the year 9999 stops its syncing.** The bridge writes a series that it
  then skips, and moving the event back doesn't mend that.
