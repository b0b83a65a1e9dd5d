// Plans the writes that turn edits of single events into changes to their series.
import time
import ./calendars { Calendars, Change, Write, changes_between }
import ./event { Event }
import ./link { Link, Pattern }
import ./meeting { Details, Time }
import ./merge { Base }
import ./pair { Pair }
import ./pairing { Pairing }
import ./schedule { Schedule }
import ./series { Exception, Series, SeriesNote, Slot, Successor, known_or_utc }
import ./split { Split }

pub fn writes(calendars: Calendars, pairing: Pairing) -> List<Write> {
  claim if result.is_empty() {
    every _, pair in pairing.pairs { pair.is_past or pair.merged() == pair.occurrence.meeting }
  }

  var writes = List<Write>()
  groups = pairing.pairs.values().group_by(pair => pair.occurrence.series)
  for id, pairs in groups {
    invariant if writes.is_empty() {
      every done, group in groups { _rest.has(done) or not group.any(has_edit) }
    }

    series = calendars.series.get(id) else panic("a pair's series is listed")
    schedule = pairing.families.schedules.get(id) else panic("a pair's series has a schedule")
    if pairs.any(has_edit) {
      writes.push(take_edits(calendars, series, schedule, pairing.families.relatives(id), pairs))
    }
  }

  writes + pairing.new_events.map(import_event)
}

// Copies an event as a series with no rule.
fn import_event(event: Event) -> Write {
  require event.link() is none

  meeting = event.details()
  id = link.import_id(event.id)
  date = time.date(meeting.time.start.in_utc())
  pattern = Pattern { first: date, rule: none }
  receipt = Link { event: event.id, serial: 1, series: id, date, pattern, base: :live(meeting) }
  series = Series {
    id,
    title: meeting.title,
    location: meeting.location,
    notes: meeting.notes,
    time: Time.of(meeting.time),
    zone: "UTC",
    bridge: SeriesNote { receipts: [receipt] },
  }

  Write { item: :series(series), changes: [:added(meeting)] }
}

fn has_edit(pair: Pair) -> Bool {
  not pair.is_past and pair.merged() != pair.occurrence.meeting
}

fn take_edits(
  calendars: Calendars,
  before: Series,
  schedule: Schedule,
  relatives: [read Schedule],
  pairs: [Pair],
) -> Write {
  // No edits to its events, however many are canceled, delete a series that repeats.
  claim if before.rule is not none and not before.deleted {
    result.item is :series(saved) and not saved.deleted
  }

  // Unless an event has moved, the rule stays as it was, and so do the meetings that weren't
  // edited.
  claim if before.rule is not none
      and not before.deleted
      and not pairs.any(pair => is_moved(pair)) {
    result.item is :series(saved)
      and has_only_these_edits(saved, before, pairs)
      and keeps_successor(saved, before, calendars)
  }

  // Whatever the edits are, it saves the series with them, or else a split of that.
  claim if schedule.expands(before)
      and every pair in pairs { schedule.has(pair.occurrence.slot.date) } {
    edited = with_edits(before, pairs)
    result.item is :series(saved)
      and (identical(saved, Series { ..edited, bridge: saved.bridge })
          and keeps_successor(saved, before, calendars)
        or any found: Split {
          split.is_split_of(found, edited, schedule) and saves(saved, found)
        })
  }

  edited = pairs.filter(has_edit)
  var series = with_edits(before, pairs)

  var note = copy before.bridge else SeriesNote {}
  note.receipts.retain(receipt => is_needed(calendars, receipt))
  if missing_successor(calendars, before) is none { note.successor = none }

  // The note has room for one successor, so a second split can't begin before the first is done.
  if note.successor is none and find_split(series, schedule, pairs) is some(found) {
    return split_write(found, note, relatives, pairs)
  }

  note.receipts += edited.map(receipt_for)
  series.bridge = note
  Write { item: :series(series), changes: edited.flat_map(changes_of) }
}

fn with_edits(before: Series, pairs: [Pair]) -> Series {
  claim if before.rule is not none and not before.deleted {
    has_only_these_edits(result, before, pairs)
  }

  // The cancellation of a coming event reaches the series.
  claim if before.rule is not none and not before.deleted and has_one_event_a_day(pairs) {
    every pair in pairs {
      if is_canceled(pair) and not pair.is_past and pair.occurrence.meeting is not none {
        result.meeting(pair.occurrence.slot) is none
      }
    }
  }

  var series = copy before
  for pair in pairs {
    if not has_edit(pair) { continue }
    slot = pair.occurrence.slot
    series.set_meeting(slot, pair.merged())

    // That deletes a single meeting, which alone wouldn't mark its copy as canceled for good.
    if series.deleted and pair.linked.is_canceled_in_series {
      series.exceptions.get_or_insert(slot.date, Exception {}).canceled = true
    }
  }

  series
}

// A meeting only changes if its own event has, and is only canceled if that was, or if the series
// calendar had canceled the date that it moved from.
spec fn has_only_these_edits(saved: Series, before: Series, pairs: [Pair]) -> Bool {
  identical(saved, Series { ..before, exceptions: saved.exceptions, bridge: saved.bridge })
    and (every slot: Slot {
      saved.meeting(slot) == before.meeting(slot)
        or any pair in pairs { pair.occurrence.slot.date == slot.date and is_edited(pair) }
    })
    and every slot: Slot {
      if saved.meeting(slot) is none and before.meeting(slot) is not none {
        any pair in pairs { pair.occurrence.slot.date == slot.date and is_canceled(pair) }
      }
    }
}

// It begins no split, and doesn't forget one that's half done.
spec fn keeps_successor(saved: Series, before: Series, calendars: Calendars) -> Bool {
  if before.bridge?.successor is some(noted) and not calendars.series.has(noted.id) {
    saved.bridge?.successor is some(kept) and identical(kept, noted)
  } else {
    saved.bridge?.successor is none
  }
}

spec fn has_one_event_a_day(pairs: [Pair]) -> Bool {
  every i in 0..pairs.size {
    every j in 0..i {
      pairs[i].occurrence.slot.date != pairs[j].occurrence.slot.date
    }
  }
}

spec fn is_edited(pair: Pair) -> Bool {
  pair.linked.is_canceled_in_series
    or not (pair.linked.link.base is :live(agreed) and pair.linked.event.meeting() == agreed)
}

spec fn is_canceled(pair: Pair) -> Bool {
  pair.linked.event.deleted
    or pair.linked.link.base is :canceled
    or pair.linked.is_canceled_in_series
}

// A canceled event hasn't moved, whatever its time is. Nor has one that was made all-day or timed.
spec fn is_moved(pair: Pair) -> Bool {
  not is_canceled(pair)
    and pair.linked.link.base is :live(agreed)
    and pair.linked.event.time.span() != agreed.time
    and pair.linked.event.time.is_all_day() == agreed.time.is_all_day()
}

fn changes_of(pair: Pair) -> List<Change> {
  changes_between(pair.occurrence.meeting, pair.merged())
}

// Records that the series has taken account of the event as it is now, unless the pair is past. An
// event that has yet to be deleted isn't recorded as canceled, or an edit to it would go
// unreported.
fn receipt_for(pair: Pair) -> Link {
  linked = pair.linked
  base: Base = if pair.is_past or linked.link.base is :canceled {
    linked.link.base
  } else {
    Base.of(linked.event.meeting())
  }

  link = pair.occurrence.link(linked.event.id, base, linked.link.hidden)
  Link { ..link, serial: linked.link.serial + 1 }
}

// A receipt has done its job once the event has a later note of its own.
fn is_needed(calendars: Calendars, receipt: Link) -> Bool {
  own = calendars.events.get(receipt.event)?.link() else return true
  own.serial <= receipt.serial
}

// ## Splits

fn find_split(series: Series, schedule: Schedule, pairs: [Pair]) -> Split? {
  claim if result is not none { pairs.any(pair => is_moved(pair)) }
  claim if result is some(found)
      and schedule.expands(series)
      and every pair in pairs { schedule.has(pair.occurrence.slot.date) } {
    split.is_split_of(found, series, schedule)
  }

  // Making a meeting all-day or timed isn't a move.
  moved = pairs.filter(pair => {
    has_edit(pair)
      and (pair.occurrence.meeting, pair.merged()) is (some(before), some(after))
      and after.time != before.time
      and after.time.is_all_day() == before.time.is_all_day()
  })

  copied = pairs.map(pair => pair.occurrence.slot).sorted_by(slot => slot.date)
  split.find(series, schedule, copied, try moved.map(pair => pair.occurrence.slot.date).max())
}

// The whole split is decided by this one write, so it's never half forgotten, and no meeting is
// ever in two series.
fn split_write(
  found: Split,
  take note: SeriesNote,
  relatives: [read Schedule],
  pairs: [Pair],
) -> Write {
  claim result.item is :series(saved) and saves(saved, found)

  tail = found.tail
  var tail_id = copy tail.id, changes = List<Change>()
  if found.head is some(head) {
    tail_id = link.successor_id(head.id, head.version else panic("a listed series has a version"))
    note.successor = Successor {
      id: tail_id,
      time: tail.time,
      zone: tail.zone,
      private: tail.private,
      rule: tail.rule,
      exceptions: tail.exceptions,
    }
  }

  // Each copy in a week that the split changes gets a receipt with that week as it will be, or the
  // split would be taken for one of the user's, which can leave a week unclear.
  (earlier, later) = (found.head.map(schedule_of), schedule_of(tail))
  var beside_head: List<read Schedule> = copy relatives
  var beside_tail: List<read Schedule> = copy relatives
  beside_head.push(later)
  if earlier is some(schedule) { beside_tail.push(schedule) }

  for pair in pairs {
    if found.new_dates.get(pair.occurrence.slot.date) is some(date) {
      pattern = later.pattern(date, beside_tail)
      note.receipts.push(Link { ..receipt_for(pair), series: tail_id, date, pattern })
      if has_edit(pair) { changes += changes_apart_from_time(pair) }
    } else {
      schedule = earlier else panic("a meeting before the split is in its first half")
      pattern = schedule.pattern(pair.occurrence.slot.date, beside_head)
      if has_edit(pair) or pattern != pair.occurrence.pattern {
        note.receipts.push(Link { ..receipt_for(pair), pattern })
      }

      if has_edit(pair) { changes += changes_of(pair) }
    }
  }

  changes.push(
    if found.head is none {
      continuation(tail)
    } else {
      :split(Details { title: tail.title, time: found.from.usual_time })
    }
  )
  Write { item: :series(Series { ..(found.head else tail), bridge: note }), changes }
}

fn schedule_of(half: Series) -> Schedule {
  Schedule.of(half) catch _ {
    panic("the whole series and its new rule have been read before")
  }
}

// It's the first half, with the second in its note, or else the second if that's all there is.
spec fn saves(saved: Series, found: Split) -> Bool {
  identical(saved, Series { ..(found.head else found.tail), bridge: saved.bridge })
    and (found.head is none
      or holds_successor(saved, found.tail)
        and saved.bridge?.successor?.zone == found.tail.zone
        and saved.bridge?.successor?.private == found.tail.private)
}

spec fn holds_successor(head: Series, tail: Series) -> Bool {
  head.bridge?.successor is some(successor)
    and successor.time == tail.time
    and successor.rule == tail.rule
    and identical(successor.exceptions, tail.exceptions)
}

fn changes_apart_from_time(pair: Pair) -> List<Change> {
  (some(before), some(after)) =
    (pair.occurrence.meeting, pair.merged()) else return changes_of(pair)
  changes_between(Details { ..before, time: after.time }, after)
}

fn continuation(tail: Series) -> Change {
  :continued(Details { title: tail.title, time: tail.time.span() }, tail.rule else "")
}

// Creates the second half of each split that only has its first, if that can be read.
pub fn finish_splits(calendars: Calendars) -> List<Write> {
  calendars.series
    .filter_map((id, series) => {
      if calendars.is_unreadable(:series(id)) { none } else { missing_successor(calendars, series) }
    })
    .map(tail => Write { item: :series(tail), changes: [continuation(tail)] })
}

// A successor that the user has deleted is still listed, so it isn't created again.
pub fn missing_successor(calendars: Calendars, series: Series) -> Series? {
  // The second half is created as it was noted, exactly if the server has never had it.
  claim (result is not none)
    == (series.bridge?.successor is some(noted) and not calendars.series.has(noted.id))
  claim if result is some(tail) {
    holds_successor(series, tail)
      and tail.id == series.bridge?.successor?.id
      and not tail.deleted
      and (tail.title, tail.location, tail.notes) == (series.title, series.location, series.notes)
      and tail.is_private() == (series.is_private() or series.bridge?.successor?.private == true)
      and if series.time.is_all_day() and not tail.time.is_all_day() {
        tail.zone == known_or_utc(series.bridge?.successor?.zone else series.zone)
      } else {
        tail.zone == series.zone
      }
  }

  successor = try series.bridge?.successor
  if calendars.series.has(successor.id) { return none }

  needs_own_zone = series.time.is_all_day() and not successor.time.is_all_day()
  Series {
    ..series,
    id: successor.id,
    version: none,
    deleted: false,
    family: series.family_id(),
    private: if successor.private == true { true } else { series.private },
    time: successor.time,
    zone: if needs_own_zone { known_or_utc(successor.zone else series.zone) } else { series.zone },
    rule: successor.rule,
    exceptions: successor.exceptions,
    bridge: none,
  }
}
