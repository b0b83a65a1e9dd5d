// Finds the meeting that each linked event stands for, wherever its series has taken that.
import time { Date }
import ./calendars { Calendars }
import ./link { Link }
import ./linked { Linked }
import ./occurrence { Occurrence }
import ./pair { Pair }
import ./pairing { Pairing }
import ./reschedule

// How far an event's meeting may have gone from where its link says. Every event gets to try the
// nearer before any tries the farther.
type Reach = as_linked | same_date | new_date

// Pairs each event with its meeting, and returns those that have none.
pub fn pair_up(
  edit pairing: Pairing,
  calendars: Calendars,
  take events: List<Linked>,
) -> List<Linked> {
  claim every linked in old events { is_taken(pairing, calendars, linked.link) }
  claim if (old pairing).keeps_unclear_dates() { pairing.keeps_unclear_dates() }

  // A single meeting's own event goes first. Other meetings keep their order when they move. If two
  // events stand for the same one, an old cancellation gives way.
  events.sort_by(
    linked => (
      single_date(pairing, linked) is none,
      linked.link.date,
      linked.link.base is :canceled,
      linked.event.id[..],
    )
  )

  not_as_linked = pair_within(edit pairing, calendars, events, :as_linked)
  not_on_same_date = pair_within(edit pairing, calendars, not_as_linked, :same_date)
  pair_within(edit pairing, calendars, not_on_same_date, :new_date)
}

// Where its meeting is now, if that had no rule at the last sync and still has none.
fn single_date(pairing: Pairing, linked: Linked) -> Date? {
  link = linked.link
  if not link.was_single() or link.base is :canceled or linked.unclear_week is not none {
    return none
  }

  schedule = try pairing.families.schedules.get(link.series)
  if schedule.rule is none { schedule.first } else { none }
}

// If the link names a slot that it doesn't rule out, some event stands for it.
spec fn is_taken(pairing: Pairing, calendars: Calendars, link: Link) -> Bool {
  link.is_dropped
    or not calendars.series.has(link.series)
    or not (pairing.families.schedules.get(link.series) is some(schedule)
      and schedule.has(link.date)
      and not link.rules_out(link.series, schedule))
    or pairing.pairs.has((link.series, link.date))
}

fn pair_within(
  edit pairing: Pairing,
  calendars: Calendars,
  take events: List<Linked>,
  reach: Reach,
) -> List<Linked> {
  claim every key, _ in (old pairing).pairs { pairing.pairs.has(key) }
  claim if (old pairing).keeps_unclear_dates() { pairing.keeps_unclear_dates() }
  claim if reach is :as_linked {
    every linked in old events { is_taken(pairing, calendars, linked.link) }
  }

  var left = List<Linked>()
  for linked in take events {
    if not find_meeting(edit pairing, calendars, linked, reach) { left.push(linked) }
  }

  left
}

fn find_meeting(edit pairing: Pairing, calendars: Calendars, linked: Linked, reach: Reach) -> Bool {
  claim every key, _ in (old pairing).pairs { pairing.pairs.has(key) }
  claim if (old pairing).keeps_unclear_dates() { pairing.keeps_unclear_dates() }
  claim if reach is :as_linked { is_taken(pairing, calendars, linked.link) }

  link = linked.link
  if link.is_dropped { return false }

  candidates: List<Text> = match reach {
    :as_linked => return try_pair(
      edit pairing,
      calendars,
      linked,
      link.series,
      single_date(pairing, linked) else link.date,
    )
    :same_date => copy pairing.families.members(link.series)
    :new_date if linked.unclear_week is not none => return false
    :new_date if link.was_single() => [link.series]
    :new_date =>
      [link.series] + pairing.families.members(link.series).filter(id => id != link.series)
  }

  for id in candidates {
    for date in dates_to_try(pairing, link, reach, id) {
      if try_pair(edit pairing, calendars, linked, id, date) { return true }
    }
  }

  false
}

fn dates_to_try(pairing: Pairing, link: Link, reach: Reach, series: Str) -> List<Date> {
  if reach is not :new_date { return [link.date] }
  schedule = pairing.families.schedules.get(series) else return []
  if link.was_single() { return [schedule.first] }
  reschedule.possible_dates(link, schedule, pairing.families.kin(link.series, series))
}

// Pairs the event with the series' meeting on this date, if there's one and it has no event yet.
fn try_pair(
  edit pairing: Pairing,
  calendars: Calendars,
  linked: Linked,
  id: Text,
  date: Date,
) -> Bool {
  series = calendars.series.get(id) else return false
  schedule = pairing.families.schedules.get(id) else return false
  slot = schedule.slot(date) else return false
  if pairing.pairs.has((id, date)) or linked.link.rules_out(id, schedule) { return false }

  occurrence = Occurrence.of(calendars, pairing.families, series, schedule, slot)
  is_past = pairing.window.is_past(occurrence.time) and linked.is_past(pairing.window)
  pairing.pairs[(id, date)] = Pair {
    occurrence,
    linked: linked.with_hidden_details(occurrence.is_private, occurrence.hidden()),
    is_past,
  }

  true
}
