// Works out which event stands for which meeting of a series.
import time { Date }
import ./calendars { Calendars, ItemId }
import ./event { Event }
import ./families { Families }
import ./gathering { Gathered }
import ./link { Link }
import ./linked { Linked }
import ./meeting { Span, Window }
import ./occurrence { Occurrence }
import ./only_meeting
import ./pair { Pair }
import ./past_notes
import ./search
import ./skipping

pub data Pairing {
  window: Window,
  families: Families,
  // Each item that the bridge has to leave alone, and why. For a series, that goes for its copies.
  skipped: Map<ItemId, Text>,
  pairs: Map<(Text, Date), Pair> = Map(),
  // The meetings in the window that have no event.
  uncopied: List<Occurrence> = [],
  // The events whose series no longer has a slot for them, if they're coming, or if a cancellation
  // has yet to reach them.
  orphans: List<Linked> = [],
  // The lately canceled events that are past, and whose notes have to say that they have no
  // meeting.
  past_cancellations: List<Linked> = [],
  // The events in the window that the series calendar has never had.
  new_events: List<Event> = [],
}

pub fn Pairing.of(calendars: Calendars, window: Window) -> Pairing {
  // A meeting isn't copied again while the latest note about some event names it, even if that
  // event is deleted. That's what keeps a canceled meeting from coming back as a new copy. The one
  // meeting of a series that the note rules out has only moved to its date.
  claim if every id, series in calendars.series { series.id == id } {
    every id, link in gathering.latest_links(calendars) {
      if calendars.events.has(id) and not link.is_dropped {
        every occurrence in result.uncopied {
          occurrence.series != link.series
            or occurrence.slot.date != link.date
            or result.families.schedules.get(link.series) is some(schedule)
              and only_meeting.is_ruled_out(link, link.series, schedule)
        }
      }
    }
  }

  // A cancellation in an unclear week is never matched to another date.
  claim result.keeps_unclear_dates()

  // Each unreadable item is skipped, and nothing that's skipped is handed on to be written.
  claim every id, _ in calendars.flaws { not calendars.is_unreadable(id) or result.skipped.has(id) }
  claim skipping.is_left_alone(result)

  families = Families.of(calendars)
  Gathered { linked: linked_events, unlisted, new: new_events } =
    gathering.gather(calendars, families, window)
  skipped = skipping.unusable_items(calendars, families, unlisted)
  var pairing = Pairing { window, families, skipped, new_events }
  left = search.pair_up(edit pairing, calendars, linked_events).map(linked => {
    is_private = calendars.series.get(linked.link.series)?.is_private() == true
    linked.with_hidden_details(is_private, real: none)
  })

  past = left.filter(
    linked => linked.is_past(window) and past_notes.needs_noting(linked, pairing.families, window)
  )
  pairing.past_cancellations = past.filter(linked => linked.event.deleted)
  pairing.orphans = left.filter(linked => not linked.is_past(window))
    + past.filter(linked => not linked.event.deleted)
  pairing.find_uncopied(calendars)
  pairing.pair_twins()
  pairing.keep_to_window(calendars)
  skipping.leave_alone(edit pairing, calendars, left)
  pairing
}

// What's beyond the window was only looked at for twins, and isn't copied.
fn Pairing.keep_to_window(edit self, calendars: Calendars) {
  window = @window
  @uncopied.retain(occurrence => window.has(occurrence.time))
  @new_events.retain(event => {
    window.has(event.time.span()) or calendars.is_unreadable(:event(event.id))
  })
}

pub spec fn Pairing.keeps_unclear_dates(self) -> Bool {
  every _, pair in @pairs {
    pair.linked.unclear_week is none or pair.occurrence.slot.date == pair.linked.link.date
  }
}

// Beyond the window, it only finds the private meetings that are at the time of a new event.
fn Pairing.find_uncopied(edit self, calendars: Calendars) {
  claim if (old @uncopied).is_empty() and every id, series in calendars.series { series.id == id } {
    every occurrence in @uncopied { @is_free(calendars, occurrence) }
  }

  times = @new_events.map(event => event.time.span())
  far_times = Set.of(times.filter(time => not @window.has(time) and not @window.is_past(time)))
  far_dates = meeting.dates_near(far_times.keys())
  for id, series in calendars.series {
    schedule = @families.schedules.get(id) else continue
    var slots = schedule.slots_in(series, @window)
    if series.is_private() { slots += schedule.slots_at(series, far_times, far_dates) }
    for slot in slots {
      if not @pairs.has((id, slot.date)) {
        @uncopied.push(Occurrence.of(calendars, @families, series, schedule, slot))
      }
    }
  }
}

spec fn Pairing.is_free(self, calendars: Calendars, occurrence: Occurrence) -> Bool {
  calendars.series.has(occurrence.series)
    and @families.schedules.get(occurrence.series) is some(schedule)
    and schedule.has(occurrence.slot.date)
    and not @pairs.has((occurrence.series, occurrence.slot.date))
}

// Someone who keeps two calendars has already put some meetings in both. So a new event with the
// title and time of an uncopied meeting becomes its copy. Failing that, "Busy" will do for the
// title of a private one.
fn Pairing.pair_twins(edit self) {
  claim every occurrence in @uncopied { (old @uncopied).has(occurrence) }
  claim if (old self).keeps_unclear_dates() { @keeps_unclear_dates() }

  var waiting = Map<(Text, Span), List<Event>>()
  for event in replace(edit @new_events, []) {
    waiting.get_or_insert((event.title, event.time.span()), []).push(event)
  }

  for is_as_shown in [false, true] {
    invariant if (old self).keeps_unclear_dates() { @keeps_unclear_dates() }

    for occurrence in replace(edit @uncopied, []) {
      wanted = if is_as_shown { occurrence.shown() } else { occurrence.meeting }
      if wanted is some(meeting)
          and edit waiting.get((meeting.title, meeting.time)) is some(twins)
          and twins.pop() is some(event) {
        linked = Linked { event, link: occurrence.link(event.id, :unknown, hidden: none) }
        @pairs[(occurrence.series, occurrence.slot.date)] = Pair {
          occurrence,
          linked: linked.with_hidden_details(occurrence.is_private, occurrence.hidden()),
          is_past: false,
          is_twin: true,
        }
      } else {
        @uncopied.push(occurrence)
      }
    }
  }

  for _, events in waiting { @new_events.extend(events) }
}
