// Finds the meeting that each linked event stands for, wherever its series has taken that.
import time { Date }
import ./calendars { Calendars }
import ./families { Families }
import ./link { Link }
import ./linked { Linked }
import ./occurrence { Occurrence }
import ./only_meeting
import ./pair { Pair }
import ./pairing { Pairing }
import ./reschedule

// How far an event's meeting may have gone from where its link says. Every event gets to try the
// nearer before any tries the farther.
type Reach = as_linked | same_date | new_date

// Pairs each event with its meeting, and returns those that have none.
pub fn pair_up(
  edit pairing: Pairing,
  calendars: Calendars,
  take events: List<Linked>,
) -> List<Linked> {
  claim every linked in old events { is_taken(pairing, calendars, linked.link) }
  claim if (old pairing).keeps_unclear_dates() { pairing.keeps_unclear_dates() }

  // An only meeting's own copy goes first. Other meetings keep their order when they move. If two
  // events stand for the same one, an old cancellation gives way.
  events.sort_by(
    linked => (
      only_meeting.sure_date(linked, pairing.families) is none,
      linked.link.date,
      linked.link.base is :canceled,
      linked.event.id[..],
    )
  )

  not_as_linked = pair_within(edit pairing, calendars, events, :as_linked)
  not_on_same_date = pair_within(edit pairing, calendars, not_as_linked, :same_date)
  pair_within(edit pairing, calendars, not_on_same_date, :new_date)
}

// If the link names a slot that it doesn't rule out, some event stands for it.
spec fn is_taken(pairing: Pairing, calendars: Calendars, link: Link) -> Bool {
  link.is_dropped
    or not calendars.series.has(link.series)
    or not (pairing.families.schedules.get(link.series) is some(schedule)
      and schedule.has(link.date)
      and not only_meeting.is_ruled_out(link, link.series, schedule))
    or pairing.pairs.has((link.series, link.date))
}

fn pair_within(
  edit pairing: Pairing,
  calendars: Calendars,
  take events: List<Linked>,
  reach: Reach,
) -> List<Linked> {
  claim every key, _ in (old pairing).pairs { pairing.pairs.has(key) }
  claim if (old pairing).keeps_unclear_dates() { pairing.keeps_unclear_dates() }
  claim if reach is :as_linked {
    every linked in old events { is_taken(pairing, calendars, linked.link) }
  }

  var left = List<Linked>()
  for linked in take events {
    if not find_meeting(edit pairing, calendars, linked, reach) { left.push(linked) }
  }

  left
}

fn find_meeting(edit pairing: Pairing, calendars: Calendars, linked: Linked, reach: Reach) -> Bool {
  claim every key, _ in (old pairing).pairs { pairing.pairs.has(key) }
  claim if (old pairing).keeps_unclear_dates() { pairing.keeps_unclear_dates() }
  claim if reach is :as_linked { is_taken(pairing, calendars, linked.link) }

  link = linked.link
  if link.is_dropped { return false }

  if reach is :as_linked {
    date = only_meeting.sure_date(linked, pairing.families) else link.date
    return try_pair(edit pairing, calendars, linked, link.series, date)
  }

  family = copy pairing.families.members(link.series)
  if reach is :same_date {
    for id in family {
      if try_pair(edit pairing, calendars, linked, id, link.date) { return true }
    }

    return false
  }

  if linked.unclear_week is not none { return false }
  if only_meeting.first_date(link, pairing.families) is some(date) {
    return try_pair(edit pairing, calendars, linked, link.series, date)
  }

  for id in [link.series] + family.filter(id => id != link.series) {
    for date in new_dates(link, pairing.families, id) {
      if try_pair(edit pairing, calendars, linked, id, date) { return true }
    }
  }

  false
}

fn new_dates(link: Link, families: Families, series: Str) -> List<Date> {
  schedule = families.schedules.get(series) else return []
  reschedule.possible_dates(link, schedule, families.kin(link.series, series))
}

// Pairs the event with the series' meeting on this date, if there's one and it has no event yet.
fn try_pair(
  edit pairing: Pairing,
  calendars: Calendars,
  linked: Linked,
  id: Text,
  date: Date,
) -> Bool {
  series = calendars.series.get(id) else return false
  schedule = pairing.families.schedules.get(id) else return false
  slot = schedule.slot(date) else return false
  if pairing.pairs.has((id, date)) or only_meeting.is_ruled_out(linked.link, id, schedule) {
    return false
  }

  occurrence = Occurrence.of(calendars, pairing.families, series, schedule, slot)
  is_past = pairing.window.is_past(occurrence.time) and linked.is_past(pairing.window)
  pairing.pairs[(id, date)] = Pair {
    occurrence,
    linked: linked.with_hidden_details(occurrence.is_private, occurrence.hidden()),
    is_past,
  }

  true
}
