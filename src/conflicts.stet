// Finds the meetings that were edited on both calendars since the last sync.
import ./meeting { Details }
import ./merge { is_edited_on_both, merge }
import ./pairing { Linked, Pairing }

// A version is none if it's canceled. `name` is what to call the meeting.
pub data Conflict {
  event_id: Text,
  name: Details,
  series: Details?,
  event: Details?,
  kept: Details?,
}

pub fn find(pairing: Pairing) -> List<Conflict> {
  coming = pairing.pairs.values().filter(pair => not pair.is_past)
  coming.filter_map(pair => conflict(pair.linked, pair.occurrence.meeting))
    + pairing.orphans.filter_map(orphan => conflict(orphan, none))
}

fn conflict(linked: Linked, series: Details?) -> Conflict? {
  (base, event) = (linked.link.base, linked.event.meeting())
  if not is_edited_on_both(base, series, event) { return none }

  name = if base is :live(agreed) { agreed } else { linked.event.details() }
  Conflict { event_id: linked.event.id, name, series, event, kept: merge(base, series, event) }
}
