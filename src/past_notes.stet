// An event that's over is left alone, but a reschedule could still bring its meeting into the
// window. So its note is kept up to date for a while, and this says which notes are.
import time
import ./families { Families }
import ./link { Link }
import ./linked { Linked }
import ./meeting { Window }
import ./only_meeting
import ./recurrence
import ./reschedule

// Says whether a past event that found no meeting needs a new note. It's canceled, and neither a
// weekday that's added later nor a meeting that's moved may be taken for it.
pub fn needs_noting(linked: Linked, families: Families, window: Window) -> Bool {
  (linked.event.deleted or linked.is_canceled_in_series)
    and is_watched(linked, families, window)
    and (not linked.is_only_cut_off(families) or only_meeting.has_outdated_note(linked, families))
}

// Says whether a past event's note is still kept up to date. A deleted one's is for as long as its
// cancellation could reach the window, and any other's until its week is over.
pub fn is_watched(linked: Linked, families: Families, window: Window) -> Bool {
  link = linked.link
  if not is_recent(link, window) { return false }
  if linked.event.deleted { return true }

  schedule = families.schedules.get(link.series) else return false
  today = schedule.today(window.from)
  recurrence.week_of(link.date, schedule.rule).any(day => day >= today)
}

// An older meeting can't be followed into the window. The extra day is for the series' time zone.
pub fn is_recent(link: Link, window: Window) -> Bool {
  time.days_between(link.date, time.date(window.from)) <= reschedule.max_days_followed + 1
}
