// Works out which event stands for which meeting of a series.
import time { Date }
import ./calendars { Calendars, ItemId }
import ./event { Event }
import ./families { Families }
import ./gathering
import ./linked { Linked }
import ./meeting { Window }
import ./occurrence { Occurrence }
import ./only_meeting
import ./pair { Pair }
import ./past_notes
import ./search
import ./skipping
import ./twins

pub data Pairing {
  window: Window,
  families: Families,
  // Each item that the bridge has to leave alone, and why. For a series, that goes for its copies.
  skipped: Map<ItemId, Text>,
  pairs: Map<(Text, Date), Pair> = Map(),
  // The meetings in the window that have no event.
  uncopied: List<Occurrence> = [],
  // The events whose series no longer has a slot for them, if they're coming, or if a cancellation
  // has yet to reach them.
  orphans: List<Linked> = [],
  // The lately canceled events that are past, and whose notes have to say that they have no
  // meeting.
  past_cancellations: List<Linked> = [],
  // The events in the window that the series calendar has never had.
  new_events: List<Event> = [],
}

pub fn Pairing.of(calendars: Calendars, window: Window) -> Pairing {
  // A meeting isn't copied again while the latest note about some event names it, even if that
  // event is deleted. That's what keeps a canceled meeting from coming back as a new copy. The one
  // meeting of a series that the note rules out has only moved to its date.
  claim if every id, series in calendars.series { series.id == id } {
    every id, link in gathering.latest_links(calendars) {
      if calendars.events.has(id) and not link.is_dropped {
        every occurrence in result.uncopied {
          occurrence.series != link.series
            or occurrence.slot.date != link.date
            or result.families.schedules.get(link.series) is some(schedule)
              and only_meeting.is_ruled_out(link, link.series, schedule)
        }
      }
    }
  }

  // A cancellation in an unclear week is never matched to another date.
  claim result.keeps_unclear_dates()

  // Each unreadable item is skipped, and nothing that's skipped is handed on to be written.
  claim every id, _ in calendars.flaws { not calendars.is_unreadable(id) or result.skipped.has(id) }
  claim skipping.is_left_alone(result)

  families = Families.of(calendars)
  var events = gathering.gather(calendars, families, window)
  skipped = skipping.unusable_items(calendars, families, events.unlisted)
  var pairing = Pairing { window, families, skipped }

  // A note says more than a title and a time do, so the events that have one choose first.
  unpaired = search.pair_up(edit pairing, calendars, events.linked).map(linked => {
    is_private = calendars.series.get(linked.link.series)?.is_private() == true
    linked.with_hidden_details(is_private, real: none)
  })

  pairing.keep_unpaired(unpaired)

  // The new events choose among the meetings that are left. Twins may be beyond the window, so only
  // what's left after that is cut down to it.
  var meetings = pairing.free_meetings(calendars, events.new)
  twins.pair_up(edit pairing, edit meetings, edit events.new)
  unreadable = events.new.filter(event => calendars.is_unreadable(:event(event.id)))
  meetings.retain(occurrence => window.has(occurrence.time))
  events.new.retain(event => window.has(event.time.span()))
  pairing.uncopied = meetings
  pairing.new_events = events.new

  // This comes last, since what has to wait for a skipped item depends on what it was paired with.
  skipping.leave_alone(edit pairing, calendars, unpaired, unreadable)
  pairing
}

// Keeps those of the linked events that found no meeting that may have to be written.
fn Pairing.keep_unpaired(edit self, unpaired: [Linked]) {
  coming = unpaired.filter(linked => not linked.is_past(@window))
  past = unpaired.filter(linked => {
    linked.is_past(@window) and past_notes.needs_noting(linked, @families, @window)
  })

  @orphans = coming + past.filter(linked => not linked.event.deleted)
  @past_cancellations = past.filter(linked => linked.event.deleted)
}

pub spec fn Pairing.keeps_unclear_dates(self) -> Bool {
  every _, pair in @pairs {
    pair.linked.unclear_week is none or pair.occurrence.slot.date == pair.linked.link.date
  }
}

// The meetings that have no event. They're those in the window, and beyond it, the private ones
// that are at the time of a new event.
fn Pairing.free_meetings(self, calendars: Calendars, new_events: [Event]) -> List<Occurrence> {
  claim if every id, series in calendars.series { series.id == id } {
    every occurrence in result { @is_free(calendars, occurrence) }
  }

  times = new_events.map(event => event.time.span())
  far_times = Set.of(times.filter(time => not @window.has(time) and not @window.is_past(time)))
  far_dates = meeting.dates_near(far_times.keys())
  var free = List<Occurrence>()
  for id, series in calendars.series {
    schedule = @families.schedules.get(id) else continue
    var slots = schedule.slots_in(series, @window)
    if series.is_private() { slots += schedule.slots_at(series, far_times, far_dates) }
    for slot in slots {
      if not @pairs.has((id, slot.date)) {
        free.push(Occurrence.of(calendars, @families, series, schedule, slot))
      }
    }
  }

  free
}

spec fn Pairing.is_free(self, calendars: Calendars, occurrence: Occurrence) -> Bool {
  calendars.series.has(occurrence.series)
    and @families.schedules.get(occurrence.series) is some(schedule)
    and schedule.has(occurrence.slot.date)
    and not @pairs.has((occurrence.series, occurrence.slot.date))
}
