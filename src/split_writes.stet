// Saves a split, which takes two writes. The first ends the series and holds the second half in its
// note, and the second creates that half.
part of split

// The split, if any, that the edits of these events call for. `series` already has them as
// exceptions.
pub fn find_in_edits(series: Series, schedule: Schedule, pairs: [Pair]) -> Split? {
  claim if result is not none { pairs.any(pair => is_moved(pair)) }
  claim if result is some(found)
      and schedule.expands(series)
      and every pair in pairs { schedule.has(pair.occurrence.slot.date) } {
    is_split_of(found, series, schedule)
  }

  // Making a meeting all-day or timed isn't a move.
  moved = pairs.filter(pair => {
    pair.has_edit()
      and (pair.occurrence.meeting, pair.merged()) is (some(before), some(after))
      and after.time != before.time
      and after.time.is_all_day() == before.time.is_all_day()
  })

  copied = pairs.map(pair => pair.occurrence.slot).sorted_by(slot => slot.date)
  find(series, schedule, copied, try moved.map(pair => pair.occurrence.slot.date).max())
}

// The whole split is decided by this one write, so it's never half forgotten, and no meeting is
// ever in two series.
pub fn first_write(
  found: Split,
  take note: SeriesNote,
  relatives: [read Schedule],
  pairs: [Pair],
) -> Write {
  claim result.item is :series(saved) and saves(saved, found)

  var tail_id = copy found.tail.id
  if found.head is some(head) {
    tail_id = link.successor_id(head.id, head.version else panic("a listed series has a version"))
    note.successor = as_successor(found.tail, tail_id)
  }

  note.receipts += found.receipts(tail_id, relatives, pairs)
  series = Series { ..(found.head else found.tail), bridge: note }
  Write { item: :series(series), changes: found.changes(pairs) }
}

fn as_successor(tail: Series, id: Str) -> Successor {
  Successor {
    id,
    time: tail.time,
    zone: tail.zone,
    private: tail.private,
    rule: tail.rule,
    exceptions: tail.exceptions,
  }
}

// Each copy in a week that the split changes gets a receipt with that week as it will be, or the
// split would be taken for one of the user's, which can leave a week unclear.
fn Split.receipts(self, tail_id: Str, relatives: [read Schedule], pairs: [Pair]) -> List<Link> {
  (earlier, later) = (@head.map(schedule_of), schedule_of(@tail))
  var beside_head: List<read Schedule> = copy relatives
  var beside_tail: List<read Schedule> = copy relatives
  beside_head.push(later)
  if earlier is some(schedule) { beside_tail.push(schedule) }

  var receipts = List<Link>()
  for pair in pairs {
    if @new_dates.get(pair.occurrence.slot.date) is some(date) {
      pattern = later.pattern(date, beside_tail)
      receipts.push(Link { ..pair.receipt(), series: tail_id, date, pattern })
    } else {
      schedule = earlier else panic("a meeting before the split is in its first half")
      pattern = schedule.pattern(pair.occurrence.slot.date, beside_head)
      if pair.has_edit() or pattern != pair.occurrence.pattern {
        receipts.push(Link { ..pair.receipt(), pattern })
      }
    }
  }

  receipts
}

fn schedule_of(half: Series) -> Schedule {
  Schedule.of(half) catch _ {
    panic("the whole series and its new rule have been read before")
  }
}

// The report has one line for all the moves, after any other edits.
fn Split.changes(self, pairs: [Pair]) -> List<Change> {
  var changes = List<Change>()
  for pair in pairs {
    if not pair.has_edit() { continue }
    is_in_tail = @new_dates.has(pair.occurrence.slot.date)
    changes += if is_in_tail { changes_apart_from_time(pair) } else { pair.changes() }
  }

  first_moved = Details { title: @tail.title, time: @from.usual_time }
  changes.push(if @head is none { continuation(@tail) } else { :split(first_moved) })
  changes
}

fn changes_apart_from_time(pair: Pair) -> List<Change> {
  (some(before), some(after)) = (pair.occurrence.meeting, pair.merged()) else return pair.changes()
  changes_between(Details { ..before, time: after.time }, after)
}

fn continuation(tail: Series) -> Change {
  :continued(Details { title: tail.title, time: tail.time.span() }, tail.rule else "")
}

// It's the first half, with the second in its note, or else the second if that's all there is.
pub spec fn saves(saved: Series, found: Split) -> Bool {
  identical(saved, Series { ..(found.head else found.tail), bridge: saved.bridge })
    and (found.head is none
      or holds_successor(saved, found.tail)
        and saved.bridge?.successor?.zone == found.tail.zone
        and saved.bridge?.successor?.private == found.tail.private)
}

spec fn holds_successor(head: Series, tail: Series) -> Bool {
  head.bridge?.successor is some(successor)
    and successor.time == tail.time
    and successor.rule == tail.rule
    and identical(successor.exceptions, tail.exceptions)
}

// Creates the second half of each split that only has its first, if that can be read.
pub fn second_writes(calendars: Calendars) -> List<Write> {
  calendars.series
    .filter_map((id, series) => {
      if calendars.is_unreadable(:series(id)) { none } else { missing_successor(calendars, series) }
    })
    .map(tail => Write { item: :series(tail), changes: [continuation(tail)] })
}

// A successor that the user has deleted is still listed, so it isn't created again.
pub fn missing_successor(calendars: Calendars, series: Series) -> Series? {
  // The second half is created as it was noted, exactly if the server has never had it.
  claim (result is not none)
    == (series.bridge?.successor is some(noted) and not calendars.series.has(noted.id))
  claim if result is some(tail) {
    holds_successor(series, tail)
      and tail.id == series.bridge?.successor?.id
      and not tail.deleted
      and (tail.title, tail.location, tail.notes) == (series.title, series.location, series.notes)
      and tail.is_private() == (series.is_private() or series.bridge?.successor?.private == true)
      and if series.time.is_all_day() and not tail.time.is_all_day() {
        tail.zone == known_or_utc(series.bridge?.successor?.zone else series.zone)
      } else {
        tail.zone == series.zone
      }
  }

  successor = try series.bridge?.successor
  if calendars.series.has(successor.id) { return none }

  needs_own_zone = series.time.is_all_day() and not successor.time.is_all_day()
  Series {
    ..series,
    id: successor.id,
    version: none,
    deleted: false,
    family: series.family_id(),
    private: if successor.private == true { true } else { series.private },
    time: successor.time,
    zone: if needs_own_zone { known_or_utc(successor.zone else series.zone) } else { series.zone },
    rule: successor.rule,
    exceptions: successor.exceptions,
    bridge: none,
  }
}
