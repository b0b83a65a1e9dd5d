# Notes

## Open questions
- **Which servers?** SPEC.md names none, so the bridge defines a small JSON API for each. It asks
  three things of them: conditional writes under an id that the caller chooses, a private note on
  each item, and deleted items that stay in the listing. Without the last, a copy that was canceled
  just after a crash can't be told from one that was never made.
- **Who wins when both sides changed the same field?** The series calendar, and the report gives
  the value that lost. A cancellation beats any edit.
- **May the user restore a canceled meeting?** No. That looks the same as a calendar app that drops
  a series' exceptions, so the bridge cancels it again and says so. Make a new event instead.
- **How many meetings are "all later meetings"?** The event calendar only shows the window. If its
  last two or more meetings of a series all move to one new pattern, the series is split, and the
  meetings beyond the window move too. Someone who meant to move just those two gets a split.

## Rules that must always hold
1. After a sync, each meeting in the window is on each of my calendars exactly once.
2. The bridge never takes its own copy for a new event.
3. Canceling one meeting never cancels its series, or any other meeting.
4. A meeting that I canceled doesn't come back.
5. An edit of mine reaches the other calendar, or else the report tells me that it lost.
6. A sync that's cut short, or that runs beside another, does no harm that the next can't finish.
