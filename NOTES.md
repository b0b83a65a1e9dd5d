# Notes

There are no open questions. README.md's known limits say where the bridge falls short of these
rules. The bridge's "note" is what README.md calls an event's record.

## Rules that must always hold
1. After a sync, each meeting in the window is on each of my calendars exactly once.
2. The bridge never takes what it wrote itself for a new event, or for an edit of mine.
3. Canceling one meeting never cancels its series, or any other meeting. Moving one, on either
   calendar, never by itself cancels it.
4. A meeting that I canceled doesn't come back.
5. An edit of mine reaches the other calendar, or else the report tells me that it lost.
6. A sync that's cut short, or that runs beside another, does no harm that the next can't finish.
7. In an unclear week, the bridge never cancels a date that I didn't, and it tells me of the doubt.
   There rule 4 only holds for the date that I canceled. README.md says which weeks are unclear.
8. An unreadable item never doubles a meeting, brings one back, or cancels one that I didn't. Nor
   does correcting a skipped series double a meeting whose title or time it could tell.
9. After a sync, an all-day meeting is all-day on both calendars, on the same dates. No time zone or
   change of the clocks ever shifts, shortens or stretches it. All of these rules hold for it, and
   for a meeting that changes between timed and all-day.
10. After a sync that exits with 0 or 1, each copy of a private meeting that isn't over or canceled
    has the title "Busy", and a blank location and notes.

## Other rules

### Edits and conflicts
- A start and an end count as one field, along with whether they're all-day.
- Edits to different fields of one meeting are both kept. The meeting is reported as edited on both
  calendars, and so is one that got the same edit twice.
- The window only decides what gets copied. A copied meeting is kept in step wherever it moves,
  until it's over on both calendars. After a reschedule, the bridge's note on it may still change.
- An unknown field inside a `time` stays in that time, also after a move, when it becomes all-day or
  timed, and in both halves of a split. It's only lost when an exception no longer needs its time.
  It never reaches the other calendar, and changing it isn't an edit.

### New events
- A new event's series has the zone UTC. Deleting either the event or that series deletes the other.
- A new event with the title and time of a meeting that has no copy yet is taken for that meeting,
  once that's in the window. "Busy" will do for a private meeting's title, if no new event has the
  real one.
- If I switch to an empty event calendar, a sync only fills it with copies, and changes no series.

### All-day meetings
- The meetings of an all-day series all have as many days as the first, even if they overlap. One
  that would end after 9999-12-31 ends then, as no later date can be written.
- Of an all-day series' UNTIL only the date as written counts, whatever time or offset follows it.
  Its zone is kept and ignored, though one that isn't a string makes it unreadable.
- When its event becomes timed, a series with no rule gets the zone UTC, unless it has one that's
  understood. If I make a series timed on the series calendar, I have to give it a zone myself.
- When a whole series is made all-day or timed, only its rule's dates say which meeting is which.

### Private meetings
- Making a series private, or undoing that, isn't an edit of its meetings, so it causes no conflict.
  A change to details that a copy hides is an edit. It only changes the copy's note, so it has no
  line in the report.
- Making a copy "Busy" and blank again doesn't undo what I'd typed into it, once that has reached
  the series. A field that I blank under another title is an edit, but one that the bridge hid
  never is.
- In a conflict, each field that the copy still hides has the value that it had at the last sync.
- A copy is private if the series that now has its meeting is. The second half of a split that the
  bridge makes is private if the first was at the split, or is by the time the second is created.

### Reschedules and cancellations
- When I reschedule or split a series, each copy follows its meeting. A date that the rule still
  gives is the same meeting. The others are taken to move as the first one did, if that's by three
  weeks at most, and by half the rule's period at most. Failing that, they keep their order within
  their week for a weekly rule, or their month for a monthly or yearly one. If that has no new date,
  a move of under a whole period is followed too.
- At a split of mine, the first meeting's move only counts for the next series in the line, if it's
  a week at most, and not under a daily rule.
- When a monthly or yearly series becomes weekly, a meeting is only followed within its week, and
  when it becomes daily, not at all. When a series stops repeating, only its first is followed.
- When a rule changes between weekly and monthly, it's the week that may be unclear, and not the
  month. So a cancellation moves to the one new date in its week, and isn't reported.
- A week begins on the rule's WKST, and is over by the clocks of the series' zone, or for an all-day
  series, when an all-day meeting on its last day would be. Its dates are those of the series and of
  all that were split from the same one, as of the last sync and now.
- A cancellation that would be followed into an unclear week from a clear one stays behind too, and
  is reported with that week's dates.
- A split that the bridge makes leaves no week unclear. Nor does one of mine whose later part only
  shifted as a whole, within the limits above.
- A meeting that a rule stops giving, or whose whole series is deleted, loses its copy but isn't
  canceled for good. It's copied again if I bring the rule or the series back.
- If a canceled meeting is dropped because its series ends sooner or is deleted, its cancellation
  still follows it. If the rule has no place for it any more, the cancellation holds only for its
  own date, until a sync finds that date in the series again.
- Once a sync has found that a series has just one meeting, no other meeting's cancellation reaches
  that, wherever it's moved. They count again if the series gets more meetings. If I cut a series
  down to a canceled date with no sync in between, what's left is the canceled meeting.
- An exception that cancels a copied meeting counts even if the series moves before the next sync
  and leaves it on its old date, in either half of a split. The calendars end up as if a sync had
  run in between.

### Splits that the bridge makes
- Only a move on the event calendar causes a split. Making a copy all-day or timed isn't a move,
  even if that makes it like its series again. Both halves are all-day if the series was, and timed
  if it was, so copies of the other kind stay exceptions however they move.
- A split ends the first series by a COUNT. If the very first meeting moved too, the series just
  moves. Later exceptions go with their meetings, and a series with an end keeps its number of them.
- There's no split if the second half would begin on an earlier date than the rule gives the first
  half's last meeting, canceled or not. Such moves stay exceptions, though a later one of them may
  still begin a second half. The dates are on the series' clocks.
- Moves that no rule can say stay exceptions. So do moves to another day of a yearly rule, or of a
  monthly one that doesn't meet exactly once a month.
- If a timed series is made all-day while its split is half done, the second half keeps its zone.

### Unreadable items
- A deleted item counts as deleted, whatever else is wrong with it. The bridge changes nothing in
  such an event but its note.
- Any other unreadable item is never written or copied, and is reported with its id and the reason,
  however old it is. A null in place of an exception counts as no exception.
- An unreadable new event may be any uncopied meeting with its title and its start, even one that's
  under way, and that meeting's series is skipped. So if the event has one date and one moment, its
  start says whether it's taken for all-day. If it's titled "Busy", it may be any private meeting
  with its start.
- If a new event's title or start can't be read, or a new half's `family`, the bridge can't tell
  what the item belongs to, and syncs the rest.
- A new event waits for a series that's skipped for any reason, and for the second half of its split
  if that's yet to be made. A canceled meeting holds up nothing. "Busy" counts as a title of each
  meeting if the series is private, or its `private` can't be read.
- With an unknown zone or rule, a series only tells the times of its first meeting and of those that
  an exception has moved. If its `time` has a start but no end that goes with it, it only tells the
  dates. An exception that can't be read at all may have changed its title or its time, but not
  both.
- While a series is skipped, for any reason, another of its family is skipped too if copies may have
  passed between them since the last sync. An unreadable item holds up nothing else.

### Servers
- The servers have to offer what API.md says: conditional writes under an id that the caller
  chooses, a private note on each item, and deleted items that stay in the listing. Without the
  last, a copy that was canceled just after a crash can't be told from one that was never made.
- A copy that has lost its note anyway is known by its id, which names the meeting's date when it
  was copied. Where it then differs, the series wins, unless it's canceled or the series' field is
  blank, and that's reported.
- Without its note, a canceled meeting can come back if the event's id doesn't name its date: after
  a reschedule, or if I made the event. If a "Busy" copy loses its note just as its series stops
  being private, "Busy" and the blanks can be taken for an edit.
- A listing that isn't JSON stops the run, and so does any item, even a deleted one, whose id,
  version or bridge's note can't be read.
- A write that's refused, or never confirmed, is marked so in the report and left for the next run.
  It doesn't hold up the others, unless the trouble is the server's as a whole: a 401 or a rate
  limit stops the run, and so do five writes that get no answer or a 502, 503 or 504.
