// Guesses where a meeting went when the user rescheduled its series, since the server doesn't say,
// and finds the weeks in which that's too unclear for a cancellation to go by.
import time { Date }
import ./link { Link, Pattern }
import ./recurrence { Rule }
import ./schedule { Schedule }

// A series whose first meeting moves further than this is taken to begin anew.
const max_days_moved = 21

// No meeting is followed further than across its month.
pub const max_days_followed = 31

// How a series is related to the one that a link names.
pub type Kin =
  | same
  | successor(of: Schedule)  // the next in their family to begin
  | other

// The dates that this link's meeting may have in `schedule`, likeliest first. None of them had a
// meeting before.
pub fn possible_dates(link: Link, schedule: Schedule, kin: Kin) -> List<Date> {
  pattern = link.pattern else return []
  rule = recurrence.parse(pattern.rule else return []) else return []
  change = Change { rule, first: pattern.first, now: schedule }

  // A series that no longer repeats is left with its first meeting.
  if kin is :same and schedule.rule is none and link.date != pattern.first { return [] }

  around = change.dates_around(link.date)
  lost = around.filter(date => change.loses(date))
  gained = around.filter(date => change.gains(date))
  at = lost.find(link.date) else return []

  if change.origin(kin) is some(from)
      and change.is_shift(from, has_other_guess: not gained.is_empty()) {
    moved = lost.filter_map(date => change.shifted(date, from))
    if moved.size == lost.size { return [moved[at]] }
  }

  // Meetings keep their order when they move, whether or not the others have copies.
  if gained.size == lost.size { [gained[at]] } else { gained }
}

// How a series repeated when a link was written, and how it or a relative does now.
data Change { rule: Rule, first: Date, now: Schedule }

fn Change.loses(self, date: Date) -> Bool { @rule.fits(@first, date) and not @now.fits(date) }

fn Change.gains(self, date: Date) -> Bool { @now.fits(date) and not @rule.fits(@first, date) }

// A rule that now meets every week has many dates in a month, and only the nearest may be the one.
fn Change.dates_around(self, date: Date) -> List<Date> {
  if @rule.frequency is :monthly | :yearly
      and @now.rule is some(rule)
      and rule.frequency is :daily | :weekly {
    return rule.dates_around(date)
  }

  @rule.dates_around(date)
}

// The date that the first meeting of `now` had before.
fn Change.origin(self, kin: Kin) -> Date? {
  match kin {
    :same => @first
    :successor(ended) => @origin_after(ended)
    :other => none
  }
}

// A successor may have been there before the series was cut short. So its first meeting is only
// taken for the one that was cut if they're within a week, and meetings are usually further apart.
fn Change.origin_after(self, ended: Schedule) -> Date? {
  if @rule.frequency is :daily { return none }
  origin = try ended.next_beyond_end(try @now.first.plus_days(7))
  if time.days_between(origin, @now.first) > 7 { none } else { origin }
}

// Says whether the first meeting's move from `origin` is a guide to the others'. Past half a period
// it may only mean that the series begins later, so a new date in the same week or month wins.
fn Change.is_shift(self, origin: Date, has_other_guess: Bool) -> Bool {
  rule = @now.rule else return false
  days = time.days_between(origin, @now.first).abs()
  period = rule.frequency.days * min(rule.interval, 2 * max_days_moved)
  (rule.frequency, rule.interval) == (@rule.frequency, @rule.interval)
    and 0 < days <= max_days_moved
    and if has_other_guess { 2 * days <= period } else { days < period }
}

// The new date that's as far from `date` as the first meeting has moved. Months differ in their
// lengths and weekdays, so a move into another month is only the same to within a week.
fn Change.shifted(self, date: Date, origin: Date) -> Date? {
  days = time.days_between(origin, @now.first)
  is_rough = @rule.frequency is :monthly | :yearly and origin.month != @now.first.month
  leeway = if is_rough { 7 } else { 0 }
  near = (try date.plus_days(days - leeway)).through(try date.plus_days(days + leeway))
  near.filter(day => @gains(day)).min_by(day => (time.days_between(date, day) - days).abs())
}

// ## Unclear weeks

// One series of a link's family, which may be its own, as it is now.
pub data Member { id: Str, schedule: read Schedule, kin: Kin }

// A week whose meetings can't be told apart since its dates changed. Under a monthly or yearly rule
// it's a month. `dates` are those that it has now.
pub data UnclearWeek { dates: List<Date>, is_month: Bool, is_over: Bool }

// Finds the unclear week that this link's meeting is in, or else that it would be followed into.
pub fn unclear_week(link: Link, family: [Member], now: Moment) -> UnclearWeek? {
  var pattern = copy try link.pattern
  rule: Rule? = if pattern.rule is some(text) { try recurrence.parse(text) } else { none }
  own_week = recurrence.week_of(link.date, rule)

  // A relative that couldn't be read then is taken to have had the dates that it has now.
  for member in family {
    if pattern.unseen.has(member.id) {
      pattern.related += own_week.filter(day => member.schedule.has(day))
    }
  }

  past = Past { pattern, rule }
  own = past.unclear_week(link.date, family, now)
  if own is not none or family.any(member => member.schedule.has(link.date)) { return own }

  for at, member in family {
    for date in possible_dates(link, member.schedule, member.kin) {
      if own_week.has(date) or not member.schedule.has(date) { continue }
      if past.unclear_week(date, family[at..at + 1], now) is some(found) { return found }
    }
  }

  none
}

// A link's pattern, with its rule read.
data Past { pattern: Pattern, rule: Rule? }

fn Past.had_own(self, date: Date) -> Bool {
  rule = @rule else return date == @pattern.first
  rule.falls_on(@pattern.first, date) and date <= (@pattern.last else date)
}

fn Past.had(self, date: Date) -> Bool { @had_own(date) or @pattern.related.has(date) }

fn Past.unclear_week(self, date: Date, family: [Member], now: Moment) -> UnclearWeek? {
  week = @week_of(date, family)
  dates = week.filter(day => family.any(member => member.schedule.has(day)))
  taken = week.filter(day => @had(day) and not dates.has(day))
  given = dates.filter(day => not @had(day))

  // A change to nothing but its relatives leaves no doubt about a series' own meetings.
  if given.is_empty() or not taken.any(day => @had_own(day)) { return none }

  is_passed = dates.any(stay => {
    @had(stay) and taken.count(day => day < stay) != given.count(day => day < stay)
  })

  if taken.size == given.size and not is_passed { return none }

  givers = family.filter(member => given.any(day => member.schedule.has(day)))
  if givers.all(member => @is_only_shifted(member, week)) { return none }

  today = givers[0].schedule.today(now)
  UnclearWeek { dates, is_month: week.size > 7, is_over: week.all(day => day < today) }
}

// As in `Change.dates_around`, a monthly series that becomes weekly or daily goes by the week.
fn Past.week_of(self, date: Date, family: [Member]) -> List<Date> {
  week = recurrence.week_of(date, @rule)
  if @rule?.frequency is not some(:monthly | :yearly) { return week }

  for member in family {
    schedule = member.schedule
    if schedule.rule?.frequency is some(:daily | :weekly)
        and week.any(day => schedule.has(day) and not @had(day)) {
      return recurrence.week_of(date, schedule.rule)
    }
  }

  week
}

// Each meeting that leaves or enters the week has moved just as far as the first one, onto a day
// that had none.
fn Past.is_only_shifted(self, member: Member, week: [Date]) -> Bool {
  change = Change { rule: @rule else return false, first: @pattern.first, now: member.schedule }
  days = time.days_between(change.origin(member.kin) else return false, change.now.first)
  leaving = week.filter(day => change.rule.fits(change.first, day))
  entering = week.filter(day => change.now.fits(day))
  leaving.all(day => day.plus_days(days) is some(to) and change.gains(to)) and entering.all(day => {
    change.gains(day) and day.plus_days(-days) is some(from) and change.loses(from)
  })
}
