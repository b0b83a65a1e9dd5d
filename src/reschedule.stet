// Guesses where a meeting went when the user rescheduled its series, since the server doesn't say,
// and finds the weeks in which that's too unclear for a cancellation to go by.
import time { Date }
import ./link { Link, Pattern }
import ./recurrence { Rule }
import ./schedule { Schedule }

// A series whose first meeting moves further than this is taken to begin anew.
const max_days_moved = 21

// No meeting is followed further than across its month.
pub const max_days_followed = 31

// How a series is related to the one that a link names.
pub type Kin =
  | same
  | successor(of: Schedule)  // the next in their family to begin
  | other

// How a series repeated when a link was written. It's the link's pattern, with its rule read.
// Below, `now` is the schedule that the series or a relative has today.
data OldSchedule { pattern: Pattern, rule: Rule? }

fn OldSchedule.of(link: Link) -> OldSchedule? {
  pattern = try link.pattern
  rule: Rule? = if pattern.rule is some(text) { try recurrence.parse(text) } else { none }
  OldSchedule { pattern, rule }
}

// As `Schedule.fits` does, this leaves aside when the series began and ended.
fn OldSchedule.fits(self, date: Date) -> Bool {
  rule = @rule else return date == @pattern.first
  rule.fits(@pattern.first, date)
}

fn OldSchedule.loses(self, now: Schedule, date: Date) -> Bool { @fits(date) and not now.fits(date) }

fn OldSchedule.gains(self, now: Schedule, date: Date) -> Bool { now.fits(date) and not @fits(date) }

fn OldSchedule.had_own(self, date: Date) -> Bool {
  rule = @rule else return date == @pattern.first
  rule.falls_on(@pattern.first, date) and date <= (@pattern.last else date)
}

fn OldSchedule.had(self, date: Date) -> Bool { @had_own(date) or @pattern.related.has(date) }

fn OldSchedule.is_by_month(self) -> Bool { @rule?.frequency is some(:monthly | :yearly) }

// The new rule, if a monthly or yearly series has become weekly or daily. That has many dates in a
// month, and only the nearest may be the same meeting, so it takes over from the old rule in saying
// which dates belong together.
fn OldSchedule.finer_rule(self, now: Schedule) -> read Rule? {
  if @is_by_month() and now.rule?.frequency is some(:daily | :weekly) { now.rule } else { none }
}

// ## Following a meeting

// The dates that this link's meeting may have in `now`, likeliest first. None of them had a meeting
// before.
pub fn possible_dates(link: Link, now: Schedule, kin: Kin) -> List<Date> {
  was = OldSchedule.of(link) else return []
  rule = was.rule else return []

  // A series that no longer repeats is left with its first meeting.
  if kin is :same and now.rule is none and link.date != was.pattern.first { return [] }

  around = (was.finer_rule(now) else rule).dates_around(link.date)
  lost = around.filter(date => was.loses(now, date))
  gained = around.filter(date => was.gains(now, date))
  at = lost.find(link.date) else return []

  if was.origin(now, kin) is some(from)
      and was.is_shift(now, from, has_other_guess: not gained.is_empty()) {
    moved = lost.filter_map(date => was.shifted(now, date, from))
    if moved.size == lost.size { return [moved[at]] }
  }

  // Meetings keep their order when they move, whether or not the others have copies.
  if gained.size == lost.size { [gained[at]] } else { gained }
}

// The date that the first meeting of `now` had before.
fn OldSchedule.origin(self, now: Schedule, kin: Kin) -> Date? {
  match kin {
    :same => @pattern.first
    :successor(ended) => @origin_after(now, ended)
    :other => none
  }
}

// A successor may have been there before the series was cut short. So its first meeting is only
// taken for the one that was cut if they're within a week, and meetings are usually further apart.
fn OldSchedule.origin_after(self, now: Schedule, ended: Schedule) -> Date? {
  if @rule?.frequency is some(:daily) { return none }
  origin = try ended.next_beyond_end(try now.first.plus_days(7))
  if time.days_between(origin, now.first) > 7 { none } else { origin }
}

// Says whether the first meeting's move from `origin` is a guide to the others'. Past half a period
// it may only mean that the series begins later, so a new date in the same week or month wins.
fn OldSchedule.is_shift(self, now: Schedule, origin: Date, has_other_guess: Bool) -> Bool {
  (some(old_rule), some(rule)) = (@rule, now.rule) else return false
  days = time.days_between(origin, now.first).abs()
  period = rule.frequency.days * min(rule.interval, 2 * max_days_moved)
  (rule.frequency, rule.interval) == (old_rule.frequency, old_rule.interval)
    and 0 < days <= max_days_moved
    and if has_other_guess { 2 * days <= period } else { days < period }
}

// The new date that's as far from `date` as the first meeting has moved. Months differ in their
// lengths and weekdays, so a move into another month is only the same to within a week.
fn OldSchedule.shifted(self, now: Schedule, date: Date, origin: Date) -> Date? {
  days = time.days_between(origin, now.first)
  leeway = if @is_by_month() and origin.month != now.first.month { 7 } else { 0 }
  near = (try date.plus_days(days - leeway)).through(try date.plus_days(days + leeway))
  near.filter(day => @gains(now, day)).min_by(day => (time.days_between(date, day) - days).abs())
}

// ## Unclear weeks

// One series of a link's family, which may be its own, as it is now.
pub data Member { id: Str, schedule: read Schedule, kin: Kin }

// A week whose meetings can't be told apart since its dates changed. Under a monthly or yearly rule
// it's a month. `dates` are those that it has now.
pub data UnclearWeek { dates: List<Date>, is_month: Bool, is_over: Bool }

// Finds the unclear week that this link's meeting is in, or else that it would be followed into.
// `moment` is when the sync runs.
pub fn unclear_week(link: Link, family: [Member], moment: Moment) -> UnclearWeek? {
  var was = try OldSchedule.of(link)
  own_week = recurrence.week_of(link.date, was.rule)

  // A relative that couldn't be read then is taken to have had the dates that it has now.
  for member in family {
    if was.pattern.unseen.has(member.id) {
      was.pattern.related += own_week.filter(day => member.schedule.has(day))
    }
  }

  own = was.unclear_week(link.date, family, moment)
  if own is not none or family.any(member => member.schedule.has(link.date)) { return own }

  for at, member in family {
    for date in possible_dates(link, member.schedule, member.kin) {
      if own_week.has(date) or not member.schedule.has(date) { continue }
      if was.unclear_week(date, family[at..at + 1], moment) is some(found) { return found }
    }
  }

  none
}

fn OldSchedule.unclear_week(self, date: Date, family: [Member], moment: Moment) -> UnclearWeek? {
  week = @week_of(date, family)
  dates = week.filter(day => family.any(member => member.schedule.has(day)))
  taken = week.filter(day => @had(day) and not dates.has(day))
  given = dates.filter(day => not @had(day))

  // A change to nothing but its relatives leaves no doubt about a series' own meetings.
  if given.is_empty() or not taken.any(day => @had_own(day)) { return none }

  is_passed = dates.any(stay => {
    @had(stay) and taken.count(day => day < stay) != given.count(day => day < stay)
  })

  if taken.size == given.size and not is_passed { return none }

  givers = family.filter(member => given.any(day => member.schedule.has(day)))
  if givers.all(member => @is_only_shifted(member, week)) { return none }

  today = givers[0].schedule.today(moment)
  UnclearWeek { dates, is_month: week.size > 7, is_over: week.all(day => day < today) }
}

// A finer rule only counts if it has given the month a new date.
fn OldSchedule.week_of(self, date: Date, family: [Member]) -> List<Date> {
  week = recurrence.week_of(date, @rule)
  for member in family {
    if @finer_rule(member.schedule) is some(rule)
        and week.any(day => member.schedule.has(day) and not @had(day)) {
      return recurrence.week_of(date, rule)
    }
  }

  week
}

// Each meeting that leaves or enters the week has moved just as far as the first one, onto a day
// that had none.
fn OldSchedule.is_only_shifted(self, member: Member, week: [Date]) -> Bool {
  if @rule is none { return false }

  now = member.schedule
  days = time.days_between(@origin(now, member.kin) else return false, now.first)
  leaving = week.filter(day => @fits(day))
  entering = week.filter(day => now.fits(day))
  leaving.all(day => day.plus_days(days) is some(to) and @gains(now, to)) and entering.all(day => {
    @gains(now, day) and day.plus_days(-days) is some(from) and @loses(now, from)
  })
}
