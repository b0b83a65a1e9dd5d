// Guesses where a meeting went when the user rescheduled its series, since the server doesn't say.
import time { Date }
import ./link { Link }
import ./recurrence { Rule }
import ./schedule { Schedule }

// A series whose first meeting moves further than this is taken to begin anew.
const max_days_moved = 21

// How a series is related to the one that a link names.
pub type Kin =
  | same
  | successor(of: Schedule)  // the next in their family to begin
  | other

// The dates that this link's meeting may have in `schedule`, likeliest first. None of them had a
// meeting before.
pub fn possible_dates(link: Link, schedule: Schedule, kin: Kin) -> List<Date> {
  pattern = link.pattern else return []
  rule = recurrence.parse(pattern.rule else return []) else return []
  change = Change { rule, first: pattern.first, now: schedule }

  // A series that no longer repeats is left with its first meeting.
  if kin is :same and schedule.rule is none and link.date != pattern.first { return [] }

  around = change.dates_around(link.date)
  lost = around.filter(date => change.loses(date))
  gained = around.filter(date => change.gains(date))
  at = lost.find(link.date) else return []

  // The date that the first meeting of `schedule` had before.
  origin: Date? = match kin {
    :same => pattern.first
    :successor(ended) => change.origin_after(ended)
    :other => none
  }

  if origin is some(from) and change.is_shift(from, has_other_guess: not gained.is_empty()) {
    moved = lost.filter_map(date => change.shifted(date, from))
    if moved.size == lost.size { return [moved[at]] }
  }

  // Meetings keep their order when they move, whether or not the others have copies.
  if gained.size == lost.size { [gained[at]] } else { gained }
}

// How a series repeated when a link was written, and how it or a relative does now.
data Change { rule: Rule, first: Date, now: Schedule }

fn Change.loses(self, date: Date) -> Bool { @rule.fits(@first, date) and not @now.fits(date) }

fn Change.gains(self, date: Date) -> Bool { @now.fits(date) and not @rule.fits(@first, date) }

// A rule that now meets every week has many dates in a month, and only the nearest may be the one.
fn Change.dates_around(self, date: Date) -> List<Date> {
  if @rule.frequency is :monthly | :yearly
      and @now.rule is some(rule)
      and rule.frequency is :daily | :weekly {
    return rule.dates_around(date)
  }

  @rule.dates_around(date)
}

// A successor may have been there before the series was cut short. So its first meeting is only
// taken for the one that was cut if they're within a week, and meetings are usually further apart.
fn Change.origin_after(self, ended: Schedule) -> Date? {
  if @rule.frequency is :daily { return none }
  origin = try ended.next_beyond_end(try @now.first.plus_days(7))
  if time.days_between(origin, @now.first) > 7 { none } else { origin }
}

// Says whether the first meeting's move from `origin` is a guide to the others'. Past half a period
// it may only mean that the series begins later, so a new date in the same week or month wins.
fn Change.is_shift(self, origin: Date, has_other_guess: Bool) -> Bool {
  rule = @now.rule else return false
  days = time.days_between(origin, @now.first).abs()
  period = rule.frequency.days * min(rule.interval, 2 * max_days_moved)
  (rule.frequency, rule.interval) == (@rule.frequency, @rule.interval)
    and 0 < days <= max_days_moved
    and if has_other_guess { 2 * days <= period } else { days < period }
}

// The new date that's as far from `date` as the first meeting has moved. Months differ in their
// lengths and weekdays, so a move into another month is only the same to within a week.
fn Change.shifted(self, date: Date, origin: Date) -> Date? {
  days = time.days_between(origin, @now.first)
  is_rough = @rule.frequency is :monthly | :yearly and origin.month != @now.first.month
  leeway = if is_rough { 7 } else { 0 }
  near = (try date.plus_days(days - leeway)).through(try date.plus_days(days + leeway))
  near.filter(day => @gains(day)).min_by(day => (time.days_between(date, day) - days).abs())
}
