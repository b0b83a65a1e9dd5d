// Notices when all of a series' later meetings have moved, and says it with a rule in place of an
// exception for each. Only the meetings with copies are evidence, since the user saw no others.
import time { Date }
import ./recurrence { Positive, Rule }
import ./schedule { Schedule }
import ./series { Exception, Series, Slot }

// One meeting that moves is an exception.
const min_moved = 2

pub data Split {
  from: Slot,     // the first slot that moves
  head: Series?,  // the meetings before it, or none if it's the series' first
  tail: Series,   // the rest. It still has the id of the whole series.
  tail_schedule: Schedule,
  new_dates: Map<Date, Date>,  // for each slot from `from` on that has a copy or an exception
}

// `series` already has the moves as exceptions, and `copied` is in order of date. The split has to
// take in the date `just_moved`, so that older exceptions don't cause one by themselves.
pub fn find(series: Series, schedule: Schedule, copied: [Slot], just_moved: Date) -> Split? {
  claim if result is some(found) { (found.head else found.tail).deleted == series.deleted }

  rule = try schedule.rule
  live = copied.filter(slot => series.meeting(slot) is not none)
  last_unmoved = live.find_last_where(slot => series.time_of(slot) == slot.usual_time) else -1

  for at in last_unmoved + 1..=live.size - min_moved {
    from = live[at]
    if from.date > just_moved { break }

    time = series.time_of(from)
    for moved in rule.moved(from.date, schedule.date_at(time.start)) {
      tail = Series {
        ..series,
        time,
        rule: Rule { ..moved, end: :endless }.text(),
        exceptions: Map(),
      }

      proposed = Schedule.of(tail) catch problem {
        if problem is :year { continue }
        panic("the zone was read before, and the rule was written here")
      }

      if explains(proposed, series, schedule, live[at..]) {
        return carry_out(series, schedule, copied, from, tail, proposed)
      }
    }
  }

  none
}

// Says whether the proposed schedule puts each of these meetings just where the user did. The
// first of them is its first slot, and the later slots of the two schedules go together in order.
fn explains(proposed: Schedule, series: Series, schedule: Schedule, moved: [Slot]) -> Bool {
  var dates = (moved[0].date, proposed.first)
  for slot in moved {
    dates = advance(schedule, proposed, dates, slot.date) else return false
    if proposed.slot(dates.1)?.usual_time != series.time_of(slot) { return false }
  }

  true
}

// Steps through both schedules together, until the first of them reaches `to`.
fn advance(before: Schedule, after: Schedule, dates: (Date, Date), to: Date) -> (Date, Date)? {
  var reached = dates
  while reached.0 < to {
    reached = (try before.next_after(reached.0), try after.next_after(reached.1))
  }

  reached
}

fn carry_out(
  series: Series,
  schedule: Schedule,
  copied: [Slot],
  from: Slot,
  take tail: Series,
  proposed: Schedule,
) -> Split? {
  // Each exception goes with its meeting, even far beyond the window.
  known = (copied.map(slot => slot.date) + series.exceptions.keys()).sorted()
  var dates = (from.date, proposed.first), new_dates = Map<Date, Date>()
  for date in known.filter(date => date >= from.date and schedule.has(date)) {
    dates = try advance(schedule, proposed, dates, date)
    new_dates[date] = dates.1

    var exception = copy series.exceptions.get(date) else continue
    if exception.time == proposed.slot(dates.1)?.usual_time { exception.time = none }
    if exception != (Exception {}) { tail.exceptions[dates.1] = exception }
  }

  // A series that had an end keeps as many meetings as it had.
  (some(rule), some(moved)) = (schedule.rule, proposed.rule) else panic("both series repeat")
  if rule.end is not :endless { tail.rule = counted(moved, schedule.count(from.date)) }

  var head: Series? = none
  if from.date > schedule.first { head = ended_before(series, schedule, rule, from.date) }
  Split { from, head, tail, tail_schedule: proposed, new_dates }
}

// It ends by a count. With a last date, moving it to an earlier weekday would give it a meeting in
// the week of the split, where the tail has one.
fn ended_before(series: Series, schedule: Schedule, rule: Rule, date: Date) -> Series {
  var head = Series { ..series, rule: counted(rule, schedule.count(schedule.first, before: date)) }
  head.exceptions.retain((key, _) => key < date)
  head
}

fn counted(rule: Rule, count: Positive) -> Text { Rule { ..rule, end: :count(count) }.text() }
