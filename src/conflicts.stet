// Finds the meetings that were edited on both calendars since the last sync, and the cancellations
// that a reschedule has left in doubt.
import time { Date }
import ./linked { Linked }
import ./meeting { Details }
import ./merge { is_conflict, is_edited_on_both, merge }
import ./pairing { Pairing }
import ./privacy { uncover }
import ./reschedule { UnclearWeek }

// A version is none if it's canceled. `name` is what to call the meeting. The report is only for
// the user, so these have the real details of a private one.
pub data Conflict {
  event_id: Text,
  name: Details,
  series: Details?,
  event: Details?,
  kept: Details?,
  doubt: (Date, UnclearWeek)? = none,  // the date that was canceled, and its week
}

// The list has each coming meeting that was edited on both calendars or is in doubt, with both of
// its versions. To a copy whose meeting is gone, the series' version is a cancellation.
pub spec fn is_complete(conflicts: [Conflict], pairing: Pairing) -> Bool {
  (every _, pair in pairing.pairs {
    pair.is_past or is_covered(conflicts, pair.linked, pair.series_version())
  }) and every orphan in pairing.orphans { is_covered(conflicts, orphan, none) }
}

spec fn is_covered(conflicts: [Conflict], linked: Linked, series: Details?) -> Bool {
  not is_due(linked, series) or any found in conflicts { describes(found, linked, series) }
}

spec fn is_due(linked: Linked, series: Details?) -> Bool {
  is_conflict(linked.link.agreed(), series, linked.event_version())
    or linked.unclear_week is some(week) and not week.is_over
}

spec fn describes(found: Conflict, linked: Linked, series: Details?) -> Bool {
  found.event_id == linked.event.id
    and found.series == series
    and found.event == linked.event_version()
    and found.kept == merge(linked.link.agreed(), series, linked.event_version())
    and if linked.unclear_week is some(week) and not week.is_over {
      found.doubt == (linked.link.date, week)
    } else {
      found.doubt is none
    }
}

pub fn find(pairing: Pairing) -> List<Conflict> {
  claim is_complete(result, pairing)

  coming = pairing.pairs.values().filter(pair => not pair.is_past)
  coming.filter_map(pair => conflict(pair.linked, pair.series_version()))
    + pairing.orphans.filter_map(orphan => conflict(orphan, none))
}

fn conflict(linked: Linked, series: Details?) -> Conflict? {
  claim (result is not none) == is_due(linked, series)
  claim if result is some(found) { describes(found, linked, series) }

  (base, event) = (linked.link.agreed(), linked.event_version())
  doubt = linked.doubt().map(week => (linked.link.date, week))
  if doubt is none and not is_edited_on_both(base, series, event) { return none }

  name = if base is :live(agreed) {
    agreed
  } else {
    uncover(linked.event.details(), linked.link.hidden)
  }

  Conflict {
    event_id: linked.event.id,
    name,
    series,
    event,
    kept: merge(base, series, event),
    doubt,
  }
}
