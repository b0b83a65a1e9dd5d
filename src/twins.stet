// Someone who keeps two calendars has already put some meetings in both. So a new event is the twin
// of an uncopied meeting, and becomes its copy, if it has the meeting's time and one of its
// `titles`. Each use of that rule compares as much as it can know:
//
// - `pair_up` knows both the event and the meeting, and compares the title and the whole time.
// - `private_titles` is asked before any meeting has been worked out, so it only has titles.
// - `series_of_unreadable` can't trust an event's end, so it compares the title and the start.
// - clues.stet has a skipped series, so it compares whichever of the two that can still tell.
import ./calendars { Calendars }
import ./event { Event }
import ./linked { Linked }
import ./meeting { Span }
import ./occurrence { Occurrence }
import ./pair { Pair }
import ./pairing { Pairing }
import ./privacy { busy_title }

// The titles that a meeting's twin may have, best first. `own` is none if it can't be told.
pub fn titles(own: Str?, is_private: Bool) -> List<Str> {
  var found = List<Str>()
  if own is some(title) { found.push(title) }
  if is_private { found.push(busy_title) }
  found
}

// Pairs each of these meetings that has a twin among these events, and leaves the others in their
// lists. Every meeting gets to try its best title before any tries its second.
pub fn pair_up(edit pairing: Pairing, edit meetings: List<Occurrence>, edit events: List<Event>) {
  claim every occurrence in meetings { (old meetings).has(occurrence) }
  claim if (old pairing).keeps_unclear_dates() { pairing.keeps_unclear_dates() }

  var waiting = Map<(Text, Span), List<Event>>()
  for event in replace(edit events, []) {
    waiting.get_or_insert((event.title, event.time.span()), []).push(event)
  }

  for choice in [0, 1] {
    invariant if (old pairing).keeps_unclear_dates() { pairing.keeps_unclear_dates() }

    for occurrence in replace(edit meetings, []) {
      if occurrence.meeting is some(meeting)
          and titles(meeting.title, occurrence.is_private).get(choice) is some(title)
          and edit waiting.get((title, meeting.time)) is some(twins)
          and twins.pop() is some(event) {
        pairing.pairs[(occurrence.series, occurrence.slot.date)] = pair_of(occurrence, event)
      } else {
        meetings.push(occurrence)
      }
    }
  }

  for _, left in waiting { events.extend(left) }
}

fn pair_of(occurrence: Occurrence, take twin: Event) -> Pair {
  link = occurrence.link(twin.id, :unknown, hidden: none)
  linked =
    Linked { event: twin, link }.with_hidden_details(occurrence.is_private, occurrence.hidden())
  Pair { occurrence, linked, is_past: false, is_twin: true }
}

// A private meeting's twin is looked for beyond the window too, or it would go on showing the
// details. There only an event with one of these titles is worth comparing.
pub fn private_titles(calendars: Calendars) -> Set<Text> {
  var found = Set<Text>()
  for _, series in calendars.series {
    if not series.is_private() { continue }
    for own in [series.title] + series.exceptions.filter_map((_, exception) => exception.title) {
      for title in titles(own, is_private: true) { found.add(title) }
    }
  }

  found
}

// The series of those meetings that one of these unreadable new events may be the twin of.
pub fn series_of_unreadable(events: [Event], meetings: [Occurrence]) -> List<Text> {
  starts = Set.of(events.map(event => (event.title, event.time.start)))
  var ids = List<Text>()
  for found in meetings {
    meeting = found.meeting else continue
    if titles(meeting.title, found.is_private)
        .any(title => starts.has((title, meeting.time.start))) {
      ids.push(found.series)
    }
  }

  ids
}
