// Plans the writes that bring the event calendar into step with the series.
import time { Date }
import ./calendars { Calendars, ItemId, Write, changes_between }
import ./event { Event }
import ./link { Link }
import ./linked { Linked }
import ./meeting { Details, Time }
import ./merge { Base }
import ./occurrence { Occurrence }
import ./only_meeting
import ./pair { Pair }
import ./pairing { Pairing }
import ./past_notes
import ./privacy { is_busy }

pub fn writes(calendars: Calendars, pairing: Pairing) -> List<Write> {
  // Each event that the bridge writes carries a note of its own, which marks it as not new.
  claim every write in result { write.item is :event(event) and event.link() is not none }

  // No write brings a canceled meeting back. One that leaves an event standing is either to a copy
  // whose meeting nobody has canceled, or only changes a past copy's note, or makes a copy, under a
  // new id, of a meeting that's on.
  claim every write in result {
    if write.item is :event(event) and not event.deleted {
      (any _, pair in pairing.pairs {
        pair.linked.event.id == event.id
          and (is_still_on(pair) or pair.is_past and event.meeting() == pair.linked.event.meeting())
      }) or any occurrence in pairing.uncopied { is_new_copy(event, occurrence, calendars) }
    }
  }

  // A private meeting's copy that shows too much is written, unless its series has to be first.
  claim if result.is_empty() {
    every _, pair in pairing.pairs {
      not pair.gives_away() or pair.merged() != pair.occurrence.meeting
    }
  }

  in_receipts = Set.of(calendars.receipts().map(receipt => receipt.event))
  updates = pairing.pairs.filter_map((_, pair) => update_copy(pair) else renew_note(pair, pairing))
  copies = pairing.uncopied.filter_map(occurrence => new_copy(calendars, in_receipts, occurrence))
  prove every write in copies {
    write.item is :event(event)
      and any occurrence in pairing.uncopied { is_new_copy(event, occurrence, calendars) }
  }

  orphan_writes(pairing) + updates + copies
}

fn orphan_writes(pairing: Pairing) -> List<Write> {
  claim every write in result {
    write.item is :event(event) and event.deleted and event.link() is not none
  }

  pairing.orphans.filter_map(orphan => remove_orphan(orphan, pairing))
    + pairing.past_cancellations.filter_map(orphan => note_past_cancellation(orphan, pairing))
}

// Those of the writes that are for a cancellation whose week the user has changed. They come before
// any split of the bridge's own, which would otherwise be judged as part of that change.
pub fn settle_cancellations(calendars: Calendars, pairing: Pairing) -> List<Write> {
  var ids = Set<ItemId>()
  for orphan in pairing.orphans {
    if orphan.doubt() is not none { ids.add(:event(orphan.event.id)) }
  }

  for _, pair in pairing.pairs {
    linked = pair.linked
    is_changed = linked.is_canceled() and linked.link.pattern != pair.occurrence.pattern
    if is_changed and past_notes.is_watched(linked, pairing.families, pairing.window) {
      ids.add(:event(linked.event.id))
    }
  }

  if ids.is_empty() { return [] }
  writes(calendars, pairing).filter(write => ids.has(write.item.id()))
}

spec fn is_still_on(pair: Pair) -> Bool {
  pair.occurrence.meeting is not none
    and not pair.linked.event.deleted
    and pair.linked.link.base is not :canceled
}

// With no version, the server refuses the write if it has ever had that id. No receipt is about
// it either, so its own note is the only one that it's compared with.
spec fn is_new_copy(event: Event, occurrence: Occurrence, calendars: Calendars) -> Bool {
  occurrence.meeting is some(meeting)
    and not event.deleted
    and shows(event, meeting, occurrence.is_private)
    and event.version is none
    and not calendars.events.has(event.id)
    and event.link() is some(note)
    and note.series == occurrence.series
    and note.date == occurrence.slot.date
    and not note.is_dropped
    and every receipt in calendars.receipts() { receipt.event != event.id }
}

// It has the meeting's time, and its details unless it's private. Either way, the next sync reads
// the whole meeting back from it, and finds no edit.
spec fn shows(event: Event, meeting: Details, is_private: Bool) -> Bool {
  shown = event.details()
  (if is_private { is_busy(shown) and shown.time == meeting.time } else { shown == meeting })
    and event.bridge is some(note)
    and note.base == :live(shown)
    and note.agreed() == :live(meeting)
}

fn update_copy(pair: Pair) -> Write? {
  // A sync never restores a deleted event.
  claim if pair.linked.event.deleted and result is some(write) {
    write.item is :event(event) and event.deleted
  }

  // It only deletes an event if the series has canceled that meeting.
  claim if result is some(write) and write.item is :event(event) and event.deleted {
    pair.occurrence.meeting is none
  }

  // Once both calendars have the cancellation, the copy's note remembers it.
  claim if not pair.is_past and pair.occurrence.meeting is none {
    remembers_cancellation(
      written(pair.linked, result),
      pair.occurrence.series,
      pair.occurrence.slot.date,
    )
  }

  // Once the series has the event's edits, a coming copy shows what it should.
  claim if not pair.is_past
      and pair.merged() is some(meeting)
      and pair.occurrence.meeting == meeting {
    shows(written(pair.linked, result), meeting, pair.occurrence.is_private)
  }

  // If the series has yet to take the event's edit, writing now would lose that edit.
  merged = pair.merged()
  if pair.is_past or merged != pair.occurrence.meeting { return none }

  // A deleted event keeps its fields, so it goes on hiding whatever it did.
  (linked, occurrence) = (pair.linked, pair.occurrence)
  shown = occurrence.shown()
  hidden = if shown is none { linked.link.hidden } else { occurrence.hidden() }
  rewrite(linked, shown, occurrence.link(linked.event.id, Base.of(shown), hidden))
}

// A past copy is left alone, but for its note, since a reschedule could bring its meeting into the
// window. A cancellation that was tied to its date has to follow its meeting again, and a note
// that's watched has to know its week as that is now.
fn renew_note(pair: Pair, pairing: Pairing) -> Write? {
  claim if result is some(write) {
    pair.is_past and write.item is :event(event) and event.meeting() == pair.linked.event.meeting()
  }

  // An exception that was left behind is only found by the date that the note has now.
  if not pair.is_past or pair.series_version() != pair.occurrence.meeting { return none }

  linked = pair.linked
  is_stale = match linked.link.pattern {
    some(pattern) => pattern != pair.occurrence.pattern
      and past_notes.is_watched(linked, pairing.families, pairing.window)
    none => linked.event.deleted and linked.link.base is :canceled
  }

  if not is_stale { return none }
  renewed = pair.occurrence.link(linked.event.id, linked.link.base, linked.link.hidden)
  rewrite(linked, linked.event.meeting(), renewed)
}

// If a rule gets its date back, the meeting gets a new copy, unless the user had canceled it.
// Until then, such a cancellation holds only for its own date. But if the series merely ends before
// it, the cancellation follows its meeting into whatever goes on from there.
fn remove_orphan(orphan: Linked, pairing: Pairing) -> Write? {
  claim if result is some(write) { write.item is :event(event) and event.deleted }

  // The user's cancellation is remembered, and the bridge's own deletion is never taken for one.
  claim if (orphan.event.deleted or orphan.link.base is :canceled or orphan.is_canceled_in_series)
      and not orphan.link.is_dropped {
    remembers_cancellation(written(orphan, result), orphan.link.series, orphan.link.date)
  } else {
    written(orphan, result).deleted and written(orphan, result).bridge?.is_dropped == true
  }

  is_dropped = not orphan.is_canceled()
  is_followed = not is_dropped and orphan.is_only_cut_off(pairing.families)
  pattern = if is_followed { orphan.link.pattern } else { none }
  ruled_out = only_meeting.series_to_rule_out(orphan, pairing.families)
  rewrite(orphan, none, Link { ..orphan.link, pattern, base: :canceled, is_dropped, ruled_out })
}

// One that's only cut off is just written to rule out a series' only meeting, and keeps the rest of
// its note. It may never have been synced, and then it still conflicts with an edit of the series
// that brings its meeting into the window.
fn note_past_cancellation(orphan: Linked, pairing: Pairing) -> Write? {
  if not orphan.is_only_cut_off(pairing.families) { return remove_orphan(orphan, pairing) }
  ruled_out = only_meeting.series_to_rule_out(orphan, pairing.families)
  rewrite(orphan, none, Link { ..orphan.link, ruled_out })
}

// The event as it is once the write, if any, has been made.
spec fn written(linked: Linked, write: Write?) -> Event {
  if write?.item is some(:event(event)) { event } else { linked.event }
}

spec fn remembers_cancellation(event: Event, series: Str, date: Date) -> Bool {
  event.deleted
    and event.bridge is some(note)
    and note.base is :canceled
    and not note.is_dropped
    and note.series == series
    and note.date == date
}

fn rewrite(linked: Linked, meeting: Details?, link: Link) -> Write? {
  before = linked.event
  serial = linked.link.serial
  if before.meeting() == meeting and before.bridge == (Link { ..link, serial }) { return none }

  var event = Event { ..before, bridge: Link { ..link, event: before.id, serial: serial + 1 } }
  event.set_meeting(meeting)
  Write { item: :event(event), changes: changes_between(before.meeting(), meeting) }
}

fn new_copy(calendars: Calendars, in_receipts: Set<Text>, occurrence: Occurrence) -> Write? {
  proved require every receipt in calendars.receipts() { in_receipts.has(receipt.event) }

  // A meeting gets a copy exactly if it isn't canceled.
  claim (result is none) == (occurrence.meeting is none)
  claim if result is some(write) {
    write.item is :event(event) and is_new_copy(event, occurrence, calendars)
  }

  meeting = try occurrence.shown()
  id = free_id(calendars, in_receipts, occurrence)
  event = Event {
    id,
    title: meeting.title,
    location: meeting.location,
    notes: meeting.notes,
    time: Time.of(meeting.time),
    bridge: occurrence.link(id, :live(meeting), occurrence.hidden()),
  }

  Write { item: :event(event), changes: [:added(meeting)] }
}

// A receipt may be about an event of a calendar that has since been replaced.
fn free_id(calendars: Calendars, in_receipts: Set<Text>, occurrence: Occurrence) -> Text {
  var number = 1
  loop {
    id = link.copy_id(occurrence.series, occurrence.slot.date, number)
    if not calendars.events.has(id) and not in_receipts.has(id) { return id }
    number += 1
  }
}
