// Plans the writes that bring the event calendar into step with the series.
import ./calendars { Calendars, Write }
import ./event { Event }
import ./link { Link }
import ./pairing { Occurrence, Pairing }

pub fn writes(calendars: Calendars, pairing: Pairing) -> List<Write> {
  pairing.uncopied.filter_map(occurrence => new_copy(calendars, occurrence))
}

fn new_copy(calendars: Calendars, occurrence: Occurrence) -> Write? {
  meeting = try occurrence.meeting
  id = free_id(calendars, occurrence)
  event = Event {
    id,
    title: meeting.title,
    location: meeting.location,
    notes: meeting.notes,
    time: meeting.time,
    bridge: Link { event: id, series: occurrence.series, date: occurrence.slot.date },
  }

  Write { item: :event(event), changes: [:added(meeting)] }
}

fn free_id(calendars: Calendars, occurrence: Occurrence) -> Text {
  var number = 1
  loop {
    id = link.copy_id(occurrence.series, occurrence.slot.date, number)
    if not calendars.events.has(id) { return id }
    number += 1
  }
}
