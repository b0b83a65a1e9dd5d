// Notices when all of a series' later meetings have moved, and says it with a rule in place of an
// exception for each. Only the meetings with copies are evidence, since the user saw no others.
part split_writes, proofs/split

import time { Date }
import ./calendars { Calendars, Change, Write, changes_between }
import ./link { Link }
import ./meeting { Details, Span }
import ./pair { Pair, is_moved }
import ./recurrence { End, Positive, Rule }
import ./schedule { Schedule }
import ./series { Exception, Series, SeriesNote, Slot, Successor, known_or_utc }

// One meeting that moves is an exception.
const min_moved = 2

pub data Split {
  from: Slot,     // the first slot that moves
  head: Series?,  // the meetings before it, or none if it's the series' first
  tail: Series,   // the rest. It still has the id of the whole series.
  tail_schedule: Schedule,
  new_dates: Map<Date, Date>,  // for each slot from `from` on that has a copy or an exception
}

// `series` already has the moves as exceptions, and `copied` is in order of date. The split has to
// take in the date `just_moved`, so that older exceptions don't cause one by themselves.
pub fn find(series: Series, schedule: Schedule, copied: [Slot], just_moved: Date) -> Split? {
  claim if result is some(found) { (found.head else found.tail).deleted == series.deleted }
  claim if result is some(found) and can_split(series, schedule, copied) {
    is_split_of(found, series, schedule)
  }

  rule = try schedule.rule
  live = copied.filter(slot => series.meeting(slot) is not none)
  last_unmoved = live.find_last_where(slot => series.time_of(slot) == slot.usual_time) else -1

  for at in last_unmoved + 1..=live.size - min_moved {
    from = live[at]
    if from.date > just_moved { break }

    // A meeting that's all-day in a timed series, or the other way round, stays an exception.
    time = series.time_of(from)
    if time.is_all_day() != series.time.is_all_day() { continue }

    // So does one that's brought forward past the date of the meeting before it.
    to = schedule.date_of(time.start)
    if schedule.last_before(from.date) is some(previous) and to < previous { continue }

    for moved in rule.moved(from.date, to) {
      tail = Series {
        ..series,
        time: series.time.moved_to(time),
        rule: ending(moved, :endless, time.is_all_day()),
        exceptions: Map(),
      }

      proposed = Schedule.of(tail) catch problem {
        if problem is :year { continue }
        panic("the zone was read before, and the rule was written here")
      }

      prove if schedule.expands(series) { proposed.first == to }
      prove has_none_between(schedule, to, from.date)
      if explains(proposed, series, schedule, live[at..]) {
        return carry_out(series, schedule, copied, from, tail, proposed)
      }
    }
  }

  none
}

// Says whether the proposed schedule puts each of these meetings just where the user did. The
// first of them is its first slot, and the later slots of the two schedules go together in order.
fn explains(proposed: Schedule, series: Series, schedule: Schedule, moved: [Slot]) -> Bool {
  var dates = (moved[0].date, proposed.first)
  for slot in moved {
    dates = advance(schedule, proposed, dates, slot.date) else return false
    if proposed.slot(dates.1)?.usual_time != series.time_of(slot) { return false }
  }

  true
}

// Steps through both schedules together, until the first of them reaches `to`.
fn advance(before: Schedule, after: Schedule, dates: (Date, Date), to: Date) -> (Date, Date)? {
  claim if result is some(reached)
      and are_slots(before, after, dates)
      and before.has(to)
      and dates.0 <= to {
    reached.0 == to
      and after.has(reached.1)
      and after.number(reached.1) - after.number(dates.1)
        == before.number(to) - before.number(dates.0)
  }

  var reached = dates
  while reached.0 < to {
    invariant if are_slots(before, after, dates) and before.has(to) and dates.0 <= to {
      are_slots(before, after, reached)
        and before.number(reached.0) <= before.number(to)
        and after.number(reached.1) - after.number(dates.1)
          == before.number(reached.0) - before.number(dates.0)
    }

    reached = (try before.next_after(reached.0), try after.next_after(reached.1))
  }

  reached
}

fn carry_out(
  series: Series,
  schedule: Schedule,
  copied: [Slot],
  from: Slot,
  take tail: Series,
  proposed: Schedule,
) -> Split? {
  claim if result is some(found) and (old tail).deleted == series.deleted {
    (found.head else found.tail).deleted == series.deleted
  }

  claim if result is some(found) {
    found.from == from and found.tail_schedule.first == proposed.first
  }

  claim if result is some(found) and is_proposal(series, schedule, from.date, old tail, proposed) {
    is_head(found, series, schedule) and is_tail(found, series, schedule)
  }

  // Each exception goes with its meeting, even far beyond the window.
  known = (copied.map(slot => slot.date) + series.exceptions.keys()).sorted()
  new_dates = try match_dates(schedule, proposed, from.date, known)
  tail.exceptions = moved_exceptions(series, proposed, new_dates)
  prove if is_proposal(series, schedule, from.date, old tail, proposed) {
    has_exceptions(tail.exceptions, series, schedule, from.date, proposed)
  } by {
    exceptions_follow(series, schedule, from.date, proposed, new_dates, tail.exceptions)
  }

  // A series that had an end keeps as many meetings as it had.
  (some(rule), some(moved)) = (schedule.rule, proposed.rule) else panic("both series repeat")
  if rule.end is not :endless {
    tail.rule = ending(moved, :count(schedule.count(from.date)), series.time.is_all_day())
  }

  var head: Series? = none
  if from.date > schedule.first { head = ended_before(series, schedule, rule, from.date) }
  Split { from, head, tail, tail_schedule: proposed, new_dates }
}

// Gives each slot from `from` on that's among the sorted `known` dates its date in the new
// schedule.
fn match_dates(before: Schedule, after: Schedule, from: Date, known: [Date]) -> Map<Date, Date>? {
  claim if result is some(new_dates)
      and are_slots(before, after, (from, after.first))
      and known.is_sorted() {
    are_counterparts(new_dates, before, from, after) and every date in known {
      if date >= from and before.has(date) { new_dates.has(date) }
    }
  }

  var dates = (from, after.first), new_dates = Map<Date, Date>()
  for at, date in known {
    invariant if are_slots(before, after, (from, after.first)) and known.is_sorted() {
      are_slots(before, after, dates)
        and is_counterpart(before, from, dates.0, after, dates.1)
        and (dates.0 == from or every later in known[at..] { dates.0 <= later })
        and are_counterparts(new_dates, before, from, after)
    }

    invariant every day in known[..at] {
      if day >= from and before.has(day) { new_dates.has(day) }
    }

    if date < from or not before.has(date) { continue }
    dates = try advance(before, after, dates, date)
    new_dates[date] = dates.1
  }

  new_dates
}

fn moved_exceptions(
  series: Series,
  proposed: Schedule,
  new_dates: Map<Date, Date>,
) -> Map<Date, Exception> {
  claim if is_one_to_one(new_dates) { are_carried(result, series, proposed, new_dates) }

  var exceptions = Map<Date, Exception>()
  for date, moved in new_dates {
    invariant if is_one_to_one(new_dates) {
      every day, to in new_dates {
        if _rest.has(day) {
          not exceptions.has(to)
        } else {
          is_carried(series.exceptions.get(day), exceptions.get(to), proposed.slot(to)?.usual_time)
        }
      }
    }

    var exception = copy series.exceptions.get(date) else continue
    if exception.time?.span() == proposed.slot(moved)?.usual_time { exception.time = none }
    if exception != (Exception {}) { exceptions[moved] = exception }
  }

  exceptions
}

// It ends by a count. With a last date, moving it to an earlier weekday would give it a meeting in
// the week of the split, where the tail has one.
fn ended_before(series: Series, schedule: Schedule, rule: Rule, date: Date) -> Series {
  claim if schedule.rule == rule and schedule.has(date) { is_ended(result, series, schedule, date) }

  count = schedule.count(schedule.first, before: date)
  var head = Series { ..series, rule: ending(rule, :count(count), series.time.is_all_day()) }
  head.exceptions.retain((key, _) => key < date)
  head
}

// Writes the rule with this end. Every later run goes by the text, so it has to read back the same.
fn ending(rule: Rule, end: End, is_all_day: Bool) -> Text {
  claim recurrence.parse(result, is_all_day) == Rule { ..rule, end }

  text = Rule { ..rule, end }.text()
  if recurrence.parse(text, is_all_day) != (Rule { ..rule, end }) {
    panic("a rule reads as it was written")
  }

  text
}

// ## What a split keeps

// What `find` is given: a series with its own schedule, and some of its slots.
pub spec fn can_split(series: Series, schedule: Schedule, copied: [Slot]) -> Bool {
  schedule.expands(series) and every slot in copied { schedule.has(slot.date) }
}

spec fn has_none_between(schedule: Schedule, after: Date, before: Date) -> Bool {
  every date: Date { not (after < date < before and schedule.has(date)) }
}

// What `find` returns. The first half has no date after the second has begun, and the two lemmas
// below say what the rest means for each meeting.
pub spec fn is_split_of(found: Split, series: Series, whole: Schedule) -> Bool {
  whole.expands(series)
    and is_head(found, series, whole)
    and is_tail(found, series, whole)
    and has_none_between(whole, found.tail_schedule.first, found.from.date)
}

// `moved` is as many meetings into the new schedule as `date` is after `from` in the old one.
pub spec fn is_counterpart(
  before: Schedule,
  from: Date,
  date: Date,
  after: Schedule,
  moved: Date,
) -> Bool {
  before.gives(date)
    and after.gives(moved)
    and after.number(moved) == before.number(date) - before.number(from)
}

// The first half has just the meetings before the split, each as it was. There's only no first half
// if there are none.
pub proof fn head_has_the_earlier_meetings(
  series: Series,
  whole: Schedule,
  found: Split,
  earlier: Schedule,
  slot: Slot,
) {
  require is_split_of(found, series, whole)

  claim if found.head is some(head) { head.private == series.private }
  claim if found.head is none and whole.has(slot.date) { slot.date >= found.from.date }
  claim if found.head is some(head) and earlier.expands(head) {
    if slot.date < found.from.date {
      earlier.slot(slot.date) == whole.slot(slot.date)
        and head.meeting(slot) == series.meeting(slot)
    } else {
      not earlier.has(slot.date)
    }
  }

  if found.head is some(head) and earlier.expands(head) {
    head_dates(series, whole, found.from.date, head, earlier, slot.date)
  }
}

// The second half has each later meeting once, in order, and no others. Each is canceled or not as
// it was, and keeps its title, location and notes, and any time that the user gave it. It's only
// all-day, or private, if the whole series was.
pub proof fn tail_has_the_later_meetings(
  series: Series,
  whole: Schedule,
  found: Split,
  later: Schedule,
  date: Date,
  moved: Date,
) {
  require is_split_of(found, series, whole)
  require later.expands(found.tail), is_counterpart(whole, found.from.date, date, later, moved)

  claim found.tail.time.is_all_day() == series.time.is_all_day()
  claim found.tail.private == series.private
  claim later.has(moved) == whole.has(date)
  claim if whole.slot(date) is some(was) and later.slot(moved) is some(now) {
    time = series.exceptions.get(date)?.time?.span() else now.usual_time
    found.tail.meeting(now) == series.meeting(was).map(meeting => Details { ..meeting, time })
  }

  tail_dates(series, whole, found, later, date, moved)
}
