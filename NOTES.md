# Notes

## Open questions
- **What if I type a title, location or notes into a "Busy" copy?** By rule 5 it's an edit like any
  other. It replaces that field of the meeting on the series calendar, though the copy didn't show
  what was there, and the same sync makes the copy "Busy" and blank again.
- **Is a new event titled "Busy" taken for a private meeting at just that time?** Yes, if that has
  no copy yet, and no new event has its real title. Otherwise a slot that I blocked by hand would be
  on both calendars twice.
- **Does a conflict give a private meeting's real details?** Yes, as the report is only for me. In
  the copy's version, each field that's still hidden has the value that it had at the last sync.
- **Which servers?** SPEC.md names none, so the bridge defines a small JSON API for each. It asks
  three things of them: conditional writes under an id that the caller chooses, a private note on
  each item, and deleted items that stay in the listing. Without the last, a copy that was canceled
  just after a crash can't be told from one that was never made.
- **Who wins when both sides changed the same field?** The series calendar, and the report gives
  the value that lost. A cancellation beats any edit.
- **May the user restore a canceled meeting?** No. That looks the same as a calendar app that drops
  a series' exceptions, so the bridge cancels it again and says so. Make a new event instead.
- **How many meetings are "all later meetings"?** The event calendar only shows the window. If its
  last two or more meetings of a series all move to one new pattern, the series is split, and the
  meetings beyond the window move too. Someone who meant to move just those two gets a split,
  unless they brought them forward past the date of the meeting before.
- **May a whole second half be brought forward beside its first?** Yes. If its very first meeting
  moves too, a series just moves, and the limit on how early a split may begin doesn't apply.
- **Is it the week or the month that's unclear when a rule changes between weekly and monthly?** The
  week, as that's how far such a meeting is followed. So if a monthly series becomes weekly, a
  cancellation still moves to the one new date in its week, and isn't reported.
- **Can a server lose the bridge's note?** API.md says no. If one does, a canceled meeting can come
  back where the event's id doesn't name its date: after a reschedule, or if the user made the event.
  And if a "Busy" copy loses its note just as its series stops being private, "Busy" and the blanks
  can be taken for an edit.
- **May an unreadable item hold up more than its own series?** Only where rule 8 needs that: the
  other half of a split that hasn't been synced yet, and a new event that may be one of the series'
  meetings. Both are reported as skipped. If it's a new event's title or start that can't be read,
  or a new half's `family`, the bridge can't tell what the item belongs to, and syncs the rest.
- **Who gives a zone to a single meeting that's made timed on the series calendar?** Whoever made it
  timed. The bridge only adds UTC when it takes that edit from the event calendar. A timed series
  with no zone, or with an unknown one, is still skipped, since the bridge can't tell what was meant.

## Rules that must always hold
1. After a sync, each meeting in the window is on each of my calendars exactly once.
2. The bridge never takes its own copy for a new event.
3. Canceling one meeting never cancels its series, or any other meeting.
4. A meeting that I canceled doesn't come back.
5. An edit of mine reaches the other calendar, or else the report tells me that it lost.
6. A sync that's cut short, or that runs beside another, does no harm that the next can't finish.
7. In an unclear week, the bridge never cancels a date that I didn't, and it tells me of the doubt.
   There rule 4 only holds for the date that I canceled. README.md says which weeks are unclear.
8. An unreadable item never doubles a meeting, brings one back, or cancels one that I didn't.
9. After a sync, an all-day meeting is all-day on both calendars, on the same dates. No time zone or
   change of the clocks ever shifts, shortens or stretches it.
10. Every rule that must hold for a timed meeting holds for an all-day one, and for one that changes
    from either to the other.
11. After a sync that exits with 0 or 1, each copy of a private meeting that isn't over or canceled
    has the title "Busy", and a blank location and notes.
12. Moving one meeting, on either calendar, never by itself cancels it.
13. The bridge never takes what it wrote itself for an edit of mine.
14. Correcting a skipped series doesn't double a meeting whose title or time it could tell.

## Other rules
- The title, location, notes and time are synced. A start and an end count as one field, along with
  whether they're all-day. An all-day time never equals a timed one, even from midnight to midnight.
- An unknown field inside a `time` stays in that time, also after a move, when it becomes all-day or
  timed, and in both halves of a split. It's only lost when an exception no longer needs its time.
  It never reaches the other calendar, and changing it isn't an edit.
- For the window, an all-day meeting begins 14 hours before 00:00 UTC on its start date. It's over
  from 12:00 UTC on its end date.
- Each date of an all-day series begins a meeting of as many days as the first, even if they overlap.
  One that would end after 9999-12-31 ends then, as no later date can be written.
- Of an all-day series' UNTIL only the date as written counts, whatever time or offset follows it.
  Its zone is kept and ignored, though one that isn't a string makes it unreadable.
- The window only decides what gets copied. A copied meeting is kept in step wherever it moves,
  until it's over on both calendars. After a reschedule, the bridge's note on it may still change.
- Edits to different fields of one meeting are both kept. It's still reported as edited on both
  sides, and so is the same edit made twice.
- A new event becomes a series with no rule, in the zone UTC. Deleting either deletes the other.
- When its event becomes timed, a series with no rule gets the zone UTC, unless it has one that's
  understood.
- A new event with the title and time of a meeting that has no copy yet is taken for that meeting.
  For a private meeting that's so however far ahead it is, and for any other once it's in the
  window.
- If I switch to an empty event calendar, a sync only fills it with copies, and changes no series.
- A copy that has lost its note is known by its id, which names the meeting's date when it was
  copied. Where it then differs, the series wins, unless it's canceled or the series' field is
  blank, and that's reported.
- Making a series private, or undoing that, isn't an edit of its meetings, so it causes no conflict.
  A change to details that a copy hides is an edit. It only changes the copy's note, so it has no
  line in the report.
- When a private meeting's copy is titled "Busy", neither that title nor a blank is an edit, whoever
  wrote them. So they don't undo what I'd typed, once that has reached the series. Other text is an
  edit, and so is a field that I blank under another title. What the bridge hid never is.
- A copy is private if the series that now has its meeting is. The second half of a split that the
  bridge makes is private if the first was at the split, or is by the time the second is created.
- When a series is rescheduled or split by the user, each copy follows its meeting, and so does
  its cancellation unless the week is unclear. A date that the rule still gives is the same meeting.
  The others are taken to move as the first one did, if that's by three weeks at most, and by half
  the rule's period at most. Failing that, they keep their order within their week for a weekly
  rule, or their month for a monthly or yearly one. If that has no new date, a move of under a whole
  period is followed too.
- Making a whole series all-day or timed is a reschedule, and only the rule's dates count in it.
- A week begins on the rule's WKST, and is over by the clocks of the series' zone, or for an all-day
  series, when an all-day meeting on its last day would be. Its dates are those of the series and of
  all that were split from the same one, as of the last sync and now.
- A cancellation that would be followed into an unclear week from a clear one stays behind too, and
  is reported with that week's dates.
- A split that the bridge makes leaves no week unclear. Nor does one of the user's whose later part
  only shifted as a whole, within the limits below.
- At a split by the user, the first meeting's move only counts for the next series in the line, if
  it's a week at most, and not under a daily rule.
- When a monthly or yearly series becomes weekly, a meeting is only followed within its week, and
  when it becomes daily, not at all. When a series stops repeating, only its first is followed.
- A meeting that a rule stops giving, or whose whole series is deleted, loses its copy but isn't
  canceled for good. It's copied again if the user brings the rule or the series back.
- If a canceled meeting is dropped because its series ends sooner or is deleted, its cancellation
  still follows it. If the rule has no place for it any more, the cancellation holds only for its
  own date, until a sync finds that date in the series again.
- Once a sync has found that a series has just one meeting, no other meeting's cancellation reaches
  that, wherever it's moved. They count again if the series gets more meetings. If I cut a series
  down to a canceled date with no sync in between, what's left is the canceled meeting.
- The bridge can only remember the cancellation of a meeting that it had copied. An exception that
  cancels such a meeting counts even if the series moves before the next sync and leaves it on its
  old date, in either half of a split. The calendars end up as if a sync had run in between.
- A split ends the first series by a COUNT. If the very first meeting moved too, the series just
  moves. Later exceptions go with their meetings, and a series with an end keeps its number of them.
- If a timed series is made all-day while its split is half done, the second half keeps its zone.
- There's no split if the second half would begin on an earlier date than the rule gives the first
  half's last meeting, canceled or not. Such moves stay exceptions, though a later one of them may
  still begin a second half. The dates are on the series' clocks.
- Moves that no rule can say stay exceptions. So do moves to another day of a yearly rule, or of a
  monthly one that doesn't meet exactly once a month.
- Only a move on the event calendar causes a split. Making a copy all-day or timed isn't a move,
  even if that makes it like its series again. Both halves are all-day if the series was, and timed
  if it was, so copies of the other kind stay exceptions however they move.
- A series whose rule or zone isn't understood, or that its server no longer lists, is skipped and
  reported, and its copies are left alone.
- A deleted item counts as deleted, whatever else is wrong with it. The bridge changes nothing in
  such an event but its note.
- Any other unreadable item is never written or copied, and is reported with its id and the reason,
  however old it is. If it's a series, or an event that stands for a meeting of one, that series and
  its copies are left alone. A null in place of an exception counts as no exception.
- An unreadable new event may be any uncopied meeting with its title and its start, even one that's
  under way. So if it has one date and one moment, its start says whether it's taken for all-day.
  If it's titled "Busy", it may be any private one with its start.
- A new event waits for a series that's skipped for any reason, as README.md says, and for the
  second half of its split if that's yet to be made. A canceled meeting holds up nothing. "Busy"
  counts as a title of each meeting if the series is private, or its `private` can't be read.
- With an unknown zone or rule, a series only tells the times of its first meeting and of those that
  an exception has moved. If its `time` has a start but no end that goes with it, it only tells the
  dates. An exception that can't be read at all may have changed its title or its time, but not
  both.
- While a series is skipped, for any reason, another of its family is skipped too if copies may have
  passed between them since the last sync.
- A listing that isn't JSON stops the run, and so does any item, even a deleted one, whose id,
  version or bridge's note can't be read.
- A write that's refused, or never confirmed, is marked so in the report and left for the next run.
  It doesn't hold up the others, unless the trouble is the server's as a whole: a 401 or a rate
  limit stops the run, and so do five writes that get no answer or a 502, 503 or 504.
