// Plans the writes that turn edits of single events into changes to their series.
import time
import ./calendars { Calendars, Write }
import ./event { Event }
import ./link { Link, Pattern }
import ./meeting { Time }
import ./pair { Pair, is_canceled, is_moved }
import ./pairing { Pairing }
import ./schedule { Schedule }
import ./series { Exception, Series, SeriesNote, Slot }
import ./split { Split }

pub fn writes(calendars: Calendars, pairing: Pairing) -> List<Write> {
  claim if result.is_empty() {
    every _, pair in pairing.pairs { pair.is_past or pair.merged() == pair.occurrence.meeting }
  }

  var writes = List<Write>()
  groups = pairing.pairs.values().group_by(pair => pair.occurrence.series)
  for id, pairs in groups {
    invariant if writes.is_empty() {
      every done, group in groups { _rest.has(done) or not group.any(Pair.has_edit) }
    }

    series = calendars.series.get(id) else panic("a pair's series is listed")
    schedule = pairing.families.schedules.get(id) else panic("a pair's series has a schedule")
    if pairs.any(Pair.has_edit) {
      writes.push(take_edits(calendars, series, schedule, pairing.families.relatives(id), pairs))
    }
  }

  writes + pairing.new_events.map(import_event)
}

// Copies an event as a series with no rule.
fn import_event(event: Event) -> Write {
  require event.link() is none

  meeting = event.details()
  id = link.import_id(event.id)
  date = time.date(meeting.time.start.in_utc())
  pattern = Pattern { first: date, rule: none }
  receipt = Link { event: event.id, serial: 1, series: id, date, pattern, base: :live(meeting) }
  series = Series {
    id,
    title: meeting.title,
    location: meeting.location,
    notes: meeting.notes,
    time: Time.of(meeting.time),
    zone: "UTC",
    bridge: SeriesNote { receipts: [receipt] },
  }

  Write { item: :series(series), changes: [:added(meeting)] }
}

fn take_edits(
  calendars: Calendars,
  before: Series,
  schedule: Schedule,
  relatives: [read Schedule],
  pairs: [Pair],
) -> Write {
  // No edits to its events, however many are canceled, delete a series that repeats.
  claim if before.rule is not none and not before.deleted {
    result.item is :series(saved) and not saved.deleted
  }

  // Unless an event has moved, the rule stays as it was, and so do the meetings that weren't
  // edited.
  claim if before.rule is not none
      and not before.deleted
      and not pairs.any(pair => is_moved(pair)) {
    result.item is :series(saved)
      and has_only_these_edits(saved, before, pairs)
      and keeps_successor(saved, before, calendars)
  }

  // Whatever the edits are, it saves the series with them, or else a split of that.
  claim if schedule.expands(before)
      and every pair in pairs { schedule.has(pair.occurrence.slot.date) } {
    edited = with_edits(before, pairs)
    result.item is :series(saved)
      and (identical(saved, Series { ..edited, bridge: saved.bridge })
          and keeps_successor(saved, before, calendars)
        or any found: Split {
          split.is_split_of(found, edited, schedule) and split.saves(saved, found)
        })
  }

  edited = pairs.filter(Pair.has_edit)
  var series = with_edits(before, pairs)

  var note = copy before.bridge else SeriesNote {}
  note.receipts.retain(receipt => is_needed(calendars, receipt))
  if split.missing_successor(calendars, before) is none { note.successor = none }

  // The note has room for one successor, so a second split can't begin before the first is done.
  if note.successor is none and split.find_in_edits(series, schedule, pairs) is some(found) {
    return split.first_write(found, note, relatives, pairs)
  }

  note.receipts += edited.map(Pair.receipt)
  series.bridge = note
  Write { item: :series(series), changes: edited.flat_map(Pair.changes) }
}

fn with_edits(before: Series, pairs: [Pair]) -> Series {
  claim if before.rule is not none and not before.deleted {
    has_only_these_edits(result, before, pairs)
  }

  // The cancellation of a coming event reaches the series.
  claim if before.rule is not none and not before.deleted and has_one_event_a_day(pairs) {
    every pair in pairs {
      if is_canceled(pair) and not pair.is_past and pair.occurrence.meeting is not none {
        result.meeting(pair.occurrence.slot) is none
      }
    }
  }

  var series = copy before
  for pair in pairs {
    if not pair.has_edit() { continue }
    slot = pair.occurrence.slot
    series.set_meeting(slot, pair.merged())

    // That deletes a single meeting, which alone wouldn't mark its copy as canceled for good.
    if series.deleted and pair.linked.is_canceled_in_series {
      series.exceptions.get_or_insert(slot.date, Exception {}).canceled = true
    }
  }

  series
}

// A meeting only changes if its own event has, and is only canceled if that was, or if the series
// calendar had canceled the date that it moved from.
spec fn has_only_these_edits(saved: Series, before: Series, pairs: [Pair]) -> Bool {
  identical(saved, Series { ..before, exceptions: saved.exceptions, bridge: saved.bridge })
    and (every slot: Slot {
      saved.meeting(slot) == before.meeting(slot)
        or any pair in pairs { pair.occurrence.slot.date == slot.date and is_edited(pair) }
    })
    and every slot: Slot {
      if saved.meeting(slot) is none and before.meeting(slot) is not none {
        any pair in pairs { pair.occurrence.slot.date == slot.date and is_canceled(pair) }
      }
    }
}

// It begins no split, and doesn't forget one that's half done.
spec fn keeps_successor(saved: Series, before: Series, calendars: Calendars) -> Bool {
  if before.bridge?.successor is some(noted) and not calendars.series.has(noted.id) {
    saved.bridge?.successor is some(kept) and identical(kept, noted)
  } else {
    saved.bridge?.successor is none
  }
}

spec fn has_one_event_a_day(pairs: [Pair]) -> Bool {
  every i in 0..pairs.size {
    every j in 0..i {
      pairs[i].occurrence.slot.date != pairs[j].occurrence.slot.date
    }
  }
}

spec fn is_edited(pair: Pair) -> Bool {
  pair.linked.is_canceled_in_series
    or not (pair.linked.link.base is :live(agreed) and pair.linked.event.meeting() == agreed)
}

// A receipt has done its job once the event has a later note of its own.
fn is_needed(calendars: Calendars, receipt: Link) -> Bool {
  own = calendars.events.get(receipt.event)?.link() else return true
  own.serial <= receipt.serial
}
