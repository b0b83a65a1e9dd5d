// Plans the writes that bring the event calendar into step with the series.
import ./calendars { Calendars, Write, changes_between }
import ./event { Event }
import ./link { Link }
import ./meeting { Details }
import ./merge { Base }
import ./pairing { Linked, Occurrence, Pair, Pairing }

pub fn writes(calendars: Calendars, pairing: Pairing) -> List<Write> {
  // Each event that the bridge writes carries a note of its own, which marks it as not new.
  claim every write in result { write.item is :event(event) and event.link() is not none }

  pairing.orphans.filter_map(remove_orphan)
    + pairing.past_cancellations.filter_map(remove_orphan)
    + pairing.pairs.filter_map((_, pair) => update_copy(pair))
    + pairing.uncopied.filter_map(occurrence => new_copy(calendars, occurrence))
}

fn update_copy(pair: Pair) -> Write? {
  // A sync never restores a deleted event.
  claim if pair.linked.event.deleted and result is some(write) {
    write.item is :event(event) and event.deleted
  }

  // It only deletes an event if the series has canceled that meeting.
  claim if result is some(write) and write.item is :event(event) and event.deleted {
    pair.occurrence.meeting is none
  }

  // If the series has yet to take the event's edit, writing now would lose that edit.
  merged = pair.merged()
  if pair.is_past or merged != pair.occurrence.meeting { return none }
  rewrite(pair.linked, merged, pair.occurrence.link(pair.linked.event.id, Base.of(merged)))
}

// If a rule gets its date back, the meeting gets a new copy, unless the user had canceled it.
// From now on, such a cancellation holds only for its own date.
fn remove_orphan(orphan: Linked) -> Write? {
  is_canceled = orphan.event.deleted or orphan.link.base is :canceled
  is_dropped = orphan.link.is_dropped or not is_canceled
  rewrite(orphan, none, Link { ..orphan.link, pattern: none, base: :canceled, is_dropped })
}

fn rewrite(linked: Linked, meeting: Details?, link: Link) -> Write? {
  before = linked.event
  serial = linked.link.serial
  if before.meeting() == meeting and before.bridge == (Link { ..link, serial }) { return none }

  var event = Event { ..before, bridge: Link { ..link, event: before.id, serial: serial + 1 } }
  event.set_meeting(meeting)
  Write { item: :event(event), changes: changes_between(before.meeting(), meeting) }
}

fn new_copy(calendars: Calendars, occurrence: Occurrence) -> Write? {
  meeting = try occurrence.meeting
  id = free_id(calendars, occurrence)
  event = Event {
    id,
    title: meeting.title,
    location: meeting.location,
    notes: meeting.notes,
    time: meeting.time,
    bridge: occurrence.link(id, :live(meeting)),
  }

  Write { item: :event(event), changes: [:added(meeting)] }
}

fn free_id(calendars: Calendars, occurrence: Occurrence) -> Text {
  var number = 1
  loop {
    id = link.copy_id(occurrence.series, occurrence.slot.date, number)
    if not calendars.events.has(id) { return id }
    number += 1
  }
}
