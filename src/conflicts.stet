// Finds the meetings that were edited on both calendars since the last sync.
import ./meeting { Details }
import ./merge { is_conflict, is_edited_on_both, merge }
import ./pairing { Linked, Pairing }

// A version is none if it's canceled. `name` is what to call the meeting.
pub data Conflict {
  event_id: Text,
  name: Details,
  series: Details?,
  event: Details?,
  kept: Details?,
}

// The list has each coming meeting that was edited on both calendars, with both of its versions. To
// a copy whose meeting is gone, the series' version is a cancellation.
pub spec fn is_complete(conflicts: [Conflict], pairing: Pairing) -> Bool {
  (every _, pair in pairing.pairs {
    pair.is_past or is_covered(conflicts, pair.linked, pair.occurrence.meeting)
  }) and every orphan in pairing.orphans { is_covered(conflicts, orphan, none) }
}

spec fn is_covered(conflicts: [Conflict], linked: Linked, series: Details?) -> Bool {
  not is_conflict(linked.link.base, series, linked.event.meeting())
    or any found in conflicts { describes(found, linked, series) }
}

spec fn describes(found: Conflict, linked: Linked, series: Details?) -> Bool {
  found.event_id == linked.event.id
    and found.series == series
    and found.event == linked.event.meeting()
    and found.kept == merge(linked.link.base, series, linked.event.meeting())
}

pub fn find(pairing: Pairing) -> List<Conflict> {
  claim is_complete(result, pairing)

  coming = pairing.pairs.values().filter(pair => not pair.is_past)
  coming.filter_map(pair => conflict(pair.linked, pair.occurrence.meeting))
    + pairing.orphans.filter_map(orphan => conflict(orphan, none))
}

fn conflict(linked: Linked, series: Details?) -> Conflict? {
  claim (result is not none) == is_conflict(linked.link.base, series, linked.event.meeting())
  claim if result is some(found) { describes(found, linked, series) }

  (base, event) = (linked.link.base, linked.event.meeting())
  if not is_edited_on_both(base, series, event) { return none }

  name = if base is :live(agreed) { agreed } else { linked.event.details() }
  Conflict { event_id: linked.event.id, name, series, event, kept: merge(base, series, event) }
}
