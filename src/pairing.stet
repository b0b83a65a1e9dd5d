// Works out which event stands for which meeting of a series.
import time { Date }
import ./calendars { Calendars, ItemId }
import ./event { Event }
import ./families { Families }
import ./gathering { Gathered }
import ./link { Link }
import ./linked { Linked }
import ./meeting { Span, Window }
import ./occurrence { Occurrence }
import ./pair { Pair }
import ./recurrence
import ./reschedule
import ./skipping

pub data Pairing {
  window: Window,
  families: Families,
  // Each item that the bridge has to leave alone, and why. For a series, that goes for its copies.
  skipped: Map<ItemId, Text>,
  pairs: Map<(Text, Date), Pair> = Map(),
  // The meetings in the window that have no event.
  uncopied: List<Occurrence> = [],
  // The events whose series no longer has a slot for them, if they're coming, or if a cancellation
  // has yet to reach them.
  orphans: List<Linked> = [],
  // The lately canceled events that are past, and whose notes have to say that they have no
  // meeting.
  past_cancellations: List<Linked> = [],
  // The events in the window that the series calendar has never had.
  new_events: List<Event> = [],
}

pub fn Pairing.of(calendars: Calendars, window: Window) -> Pairing {
  // A meeting isn't copied again while the latest note about some event names it, even if that
  // event is deleted. That's what keeps a canceled meeting from coming back as a new copy. The one
  // meeting of a series that the note rules out has only moved to its date.
  claim if every id, series in calendars.series { series.id == id } {
    every id, link in gathering.latest_links(calendars) {
      if calendars.events.has(id) and not link.is_dropped {
        every occurrence in result.uncopied {
          occurrence.series != link.series
            or occurrence.slot.date != link.date
            or result.families.schedules.get(link.series) is some(schedule)
              and link.rules_out(link.series, schedule)
        }
      }
    }
  }

  // A cancellation in an unclear week is never matched to another date.
  claim result.keeps_unclear_dates()

  // Each unreadable item is skipped, and nothing that's skipped is handed on to be written.
  claim every id, _ in calendars.flaws { not calendars.is_unreadable(id) or result.skipped.has(id) }
  claim skipping.is_left_alone(result)

  families = Families.of(calendars)
  Gathered { linked: linked_events, unlisted, new: new_events } =
    gathering.gather(calendars, families, window)
  skipped = skipping.unusable_items(calendars, families, unlisted)
  var pairing = Pairing { window, families, skipped, new_events }
  left = pairing.pair_up(calendars, linked_events).map(linked => {
    is_private = calendars.series.get(linked.link.series)?.is_private() == true
    linked.with_hidden_details(is_private, real: none)
  })

  past = left.filter(linked => pairing.is_past(linked) and pairing.needs_noting(linked))
  pairing.past_cancellations = past.filter(linked => linked.event.deleted)
  pairing.orphans = left.filter(linked => not pairing.is_past(linked))
    + past.filter(linked => not linked.event.deleted)
  pairing.find_uncopied(calendars)
  pairing.pair_twins()
  pairing.keep_to_window(calendars)
  skipping.leave_alone(edit pairing, calendars, left)
  pairing
}

// What's beyond the window was only looked at for twins, and isn't copied.
fn Pairing.keep_to_window(edit self, calendars: Calendars) {
  window = @window
  @uncopied.retain(occurrence => window.has(occurrence.time))
  @new_events.retain(event => {
    window.has(event.time.span()) or calendars.is_unreadable(:event(event.id))
  })
}

pub spec fn Pairing.keeps_unclear_dates(self) -> Bool {
  every _, pair in @pairs {
    pair.linked.unclear_week is none or pair.occurrence.slot.date == pair.linked.link.date
  }
}

fn Pairing.is_past(self, linked: Linked) -> Bool {
  @window.is_past(linked.event.time.span()) and linked.doubt() is none
}

// It's canceled, and neither a weekday that's added later nor a meeting that's moved may be taken
// for it.
fn Pairing.needs_noting(self, linked: Linked) -> Bool {
  (linked.event.deleted or linked.is_canceled_in_series)
    and @is_watched(linked)
    and (not @is_only_cut_off(linked)
      or linked.event.deleted and linked.link.ruled_out != @ruled_out(linked))
}

// What the note of an event that found no meeting has to rule out.
pub fn Pairing.ruled_out(self, linked: Linked) -> List<Text> {
  if not linked.is_canceled() { return [] }
  @families.members(linked.link.series)
    .filter(id => @families.schedules.get(id)?.has_one_meeting() == true)
    .sorted()
}

// Says whether a past event's note is still kept up to date. A deleted one's is for as long as its
// cancellation could reach the window, and any other's until its week is over.
pub fn Pairing.is_watched(self, linked: Linked) -> Bool {
  link = linked.link
  if not @is_recent(link) { return false }
  if linked.event.deleted { return true }

  schedule = @families.schedules.get(link.series) else return false
  today = schedule.today(@window.from)
  recurrence.week_of(link.date, schedule.rule).any(day => day >= today)
}

// An older meeting can't be followed into the window. The extra day is for the series' time zone.
pub fn Pairing.is_recent(self, link: Link) -> Bool {
  time.days_between(link.date, time.date(@window.from)) <= reschedule.max_days_followed + 1
}

// The rule still has a place for the meeting, which the series would get back if it went on longer.
pub fn Pairing.is_only_cut_off(self, linked: Linked) -> Bool {
  if linked.unclear_week is not none { return false }

  link = linked.link
  schedule = @families.schedules.get(link.series) else return false
  schedule.fits(link.date)
    or reschedule.possible_dates(link, schedule, :same).any(date => not schedule.has(date))
}

// How far an event's meeting may have gone from where its link says. Every event gets to try the
// nearer before any tries the farther.
type Search = as_linked | same_date | new_date

// Pairs each event with its meeting, and returns those that have none.
fn Pairing.pair_up(edit self, calendars: Calendars, take events: List<Linked>) -> List<Linked> {
  claim every linked in old events { @is_taken(calendars, linked.link) }
  claim if (old self).keeps_unclear_dates() { @keeps_unclear_dates() }

  // A single meeting's own event goes first. Other meetings keep their order when they move. If two
  // events stand for the same one, an old cancellation gives way.
  events.sort_by(
    linked => (
      @single_date(linked) is none,
      linked.link.date,
      linked.link.base is :canceled,
      linked.event.id[..],
    )
  )

  not_as_linked = @search(calendars, events, :as_linked)
  not_on_same_date = @search(calendars, not_as_linked, :same_date)
  @search(calendars, not_on_same_date, :new_date)
}

// Where its meeting is now, if that had no rule at the last sync and still has none.
fn Pairing.single_date(self, linked: Linked) -> Date? {
  link = linked.link
  if not link.was_single() or link.base is :canceled or linked.unclear_week is not none {
    return none
  }

  schedule = try @families.schedules.get(link.series)
  if schedule.rule is none { schedule.first } else { none }
}

// If the link names a slot that it doesn't rule out, some event stands for it.
spec fn Pairing.is_taken(self, calendars: Calendars, link: Link) -> Bool {
  link.is_dropped
    or not calendars.series.has(link.series)
    or not (@families.schedules.get(link.series) is some(schedule)
      and schedule.has(link.date)
      and not link.rules_out(link.series, schedule))
    or @pairs.has((link.series, link.date))
}

fn Pairing.search(
  edit self,
  calendars: Calendars,
  take events: List<Linked>,
  search: Search,
) -> List<Linked> {
  claim every key, _ in old @pairs { @pairs.has(key) }
  claim if (old self).keeps_unclear_dates() { @keeps_unclear_dates() }
  claim if search is :as_linked {
    every linked in old events { @is_taken(calendars, linked.link) }
  }

  var left = List<Linked>()
  for linked in take events {
    if not @find_meeting(calendars, linked, search) { left.push(linked) }
  }

  left
}

fn Pairing.find_meeting(edit self, calendars: Calendars, linked: Linked, search: Search) -> Bool {
  claim every key, _ in old @pairs { @pairs.has(key) }
  claim if (old self).keeps_unclear_dates() { @keeps_unclear_dates() }
  claim if search is :as_linked { @is_taken(calendars, linked.link) }

  link = linked.link
  if link.is_dropped { return false }

  candidates: List<Text> = match search {
    :as_linked =>
      return @try_pair(calendars, linked, link.series, @single_date(linked) else link.date)
    :same_date => copy @families.members(link.series)
    :new_date if linked.unclear_week is not none => return false
    :new_date if link.was_single() => [link.series]
    :new_date => [link.series] + @families.members(link.series).filter(id => id != link.series)
  }

  for id in candidates {
    for date in @dates_to_try(link, search, id) {
      if @try_pair(calendars, linked, id, date) { return true }
    }
  }

  false
}

fn Pairing.dates_to_try(self, link: Link, search: Search, series: Str) -> List<Date> {
  if search is not :new_date { return [link.date] }
  schedule = @families.schedules.get(series) else return []
  if link.was_single() { return [schedule.first] }
  reschedule.possible_dates(link, schedule, @families.kin(link.series, series))
}

// Pairs the event with the series' meeting on this date, if there's one and it has no event yet.
fn Pairing.try_pair(edit self, calendars: Calendars, linked: Linked, id: Text, date: Date) -> Bool {
  series = calendars.series.get(id) else return false
  schedule = @families.schedules.get(id) else return false
  slot = schedule.slot(date) else return false
  if @pairs.has((id, date)) or linked.link.rules_out(id, schedule) { return false }

  occurrence = Occurrence.of(calendars, @families, series, schedule, slot)
  is_past = @window.is_past(occurrence.time) and @is_past(linked)
  @pairs[(id, date)] = Pair {
    occurrence,
    linked: linked.with_hidden_details(occurrence.is_private, occurrence.hidden()),
    is_past,
  }

  true
}

// Beyond the window, it only finds the private meetings that are at the time of a new event.
fn Pairing.find_uncopied(edit self, calendars: Calendars) {
  claim if (old @uncopied).is_empty() and every id, series in calendars.series { series.id == id } {
    every occurrence in @uncopied { @is_free(calendars, occurrence) }
  }

  times = @new_events.map(event => event.time.span())
  far_times = Set.of(times.filter(time => not @window.has(time) and not @window.is_past(time)))
  far_dates = meeting.dates_near(far_times.keys())
  for id, series in calendars.series {
    schedule = @families.schedules.get(id) else continue
    var slots = schedule.slots_in(series, @window)
    if series.is_private() { slots += schedule.slots_at(series, far_times, far_dates) }
    for slot in slots {
      if not @pairs.has((id, slot.date)) {
        @uncopied.push(Occurrence.of(calendars, @families, series, schedule, slot))
      }
    }
  }
}

spec fn Pairing.is_free(self, calendars: Calendars, occurrence: Occurrence) -> Bool {
  calendars.series.has(occurrence.series)
    and @families.schedules.get(occurrence.series) is some(schedule)
    and schedule.has(occurrence.slot.date)
    and not @pairs.has((occurrence.series, occurrence.slot.date))
}

// Someone who keeps two calendars has already put some meetings in both. So a new event with the
// title and time of an uncopied meeting becomes its copy. Failing that, "Busy" will do for the
// title of a private one.
fn Pairing.pair_twins(edit self) {
  claim every occurrence in @uncopied { (old @uncopied).has(occurrence) }
  claim if (old self).keeps_unclear_dates() { @keeps_unclear_dates() }

  var waiting = Map<(Text, Span), List<Event>>()
  for event in replace(edit @new_events, []) {
    waiting.get_or_insert((event.title, event.time.span()), []).push(event)
  }

  for is_as_shown in [false, true] {
    invariant if (old self).keeps_unclear_dates() { @keeps_unclear_dates() }

    for occurrence in replace(edit @uncopied, []) {
      wanted = if is_as_shown { occurrence.shown() } else { occurrence.meeting }
      if wanted is some(meeting)
          and edit waiting.get((meeting.title, meeting.time)) is some(twins)
          and twins.pop() is some(event) {
        linked = Linked { event, link: occurrence.link(event.id, :unknown, hidden: none) }
        @pairs[(occurrence.series, occurrence.slot.date)] = Pair {
          occurrence,
          linked: linked.with_hidden_details(occurrence.is_private, occurrence.hidden()),
          is_past: false,
          is_twin: true,
        }
      } else {
        @uncopied.push(occurrence)
      }
    }
  }

  for _, events in waiting { @new_events.extend(events) }
}
