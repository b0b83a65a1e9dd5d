// One meeting as the event calendar has it.
import ./event { Event }
import ./families { Families }
import ./link { Link }
import ./meeting { Details, Window }
import ./privacy { Hidden, busy_title, is_read_from, uncover }
import ./reschedule { UnclearWeek }

// An event that the bridge has tied to a series, with the latest note about it.
pub data Linked {
  event: Event,
  link: Link,
  // Since the last sync, the series calendar has canceled the date in its note.
  is_canceled_in_series: Bool = false,
  // It's canceled, and in this week, so it may only stand for the date in its note.
  unclear_week: UnclearWeek? = none,
}

// The event calendar's version of the meeting, with any details that the event hides.
pub fn Linked.event_version(self) -> Details? {
  claim (result is none) == @event.deleted
  claim if result is some(meeting) {
    is_read_from(meeting, @event.details(), @link.hidden is not none)
  }

  uncover(try @event.meeting(), @link.hidden)
}

// Says whether the user has canceled its meeting. The bridge's own deletions don't count.
pub fn Linked.is_canceled(self) -> Bool {
  not @link.is_dropped and (@event.deleted or @link.base is :canceled or @is_canceled_in_series)
}

// The unclear week that the user has to be told about. Until then, its event doesn't count as past.
pub fn Linked.doubt(self) -> UnclearWeek? {
  if @unclear_week?.is_over == false { @unclear_week } else { none }
}

pub fn Linked.is_past(self, window: Window) -> Bool {
  window.is_past(@event.time.span()) and @doubt() is none
}

// The rule still has a place for the meeting, which the series would get back if it went on longer.
pub fn Linked.is_only_cut_off(self, families: Families) -> Bool {
  if @unclear_week is not none { return false }

  schedule = families.schedules.get(@link.series) else return false
  schedule.fits(@link.date)
    or reschedule.possible_dates(@link, schedule, :same).any(date => not schedule.has(date))
}

// A private meeting's event that's titled "Busy" is taken to hide the details of the last sync,
// whoever hid them, so that "Busy" and the blanks never replace those. If there was no such sync,
// it hides the series' own, which are `real`.
pub fn Linked.with_hidden_details(take self, is_private: Bool, real: Hidden?) -> Linked {
  claim identical(result, Linked {
    ..old self,
    link: Link { ..old @link, hidden: result.link.hidden },
  })

  claim result.link.agreed() == (old @link).agreed()
  claim if is_private
      and old @event.title == "Busy"
      and result.link.agreed() is :live(was)
      and result.event_version() is some(now) {
    now.title == was.title
      and (old @event.location != "" or now.location == was.location)
      and (old @event.notes != "" or now.notes == was.notes)
  }

  if not is_private or @event.title != busy_title { return self }

  hidden = if @link.agreed() is :live(agreed) { Hidden.of(agreed) } else { real else @link.hidden }
  Linked { ..self, link: Link { ..@link, hidden } }
}
