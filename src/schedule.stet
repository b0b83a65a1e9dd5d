// Expands a series' rule into slots, on the clocks of its time zone unless it's all-day.
part proofs/schedule

import time { Date }
import zone { LocalTime, Zone }
import ./link { Pattern }
import ./meeting { Bound, Span, Window }
import ./recurrence { Rule }
import ./series { Series, Slot }

pub type Schedule {
  pub readonly first: Date,
  pub readonly rule: Rule?,
  last: Date?,  // none if the series has no meetings at all
  first_time: Span,
  zone: Zone,  // UTC if it's all-day
}
  claim if @rule is some(rule) and @last is some(last) { is_last(rule, @first, last) }

// A rule with a count stops at the date that uses it up, and one with no end doesn't stop.
spec fn is_last(rule: Rule, first: Date, last: Date) -> Bool {
  match rule.end {
    :endless => last == last_date
    :count(count) => {
      rule.count_before(first, last.day_number()) < count
        and (last == last_date or rule.count_before(first, last.day_number() + 1) == count)
    }
    :until_date(_) | :until(_) => true
  }
}

// It's what `Schedule.of` makes of this series, which repeats and isn't deleted.
pub spec fn Schedule.expands(self, series: Series) -> Bool {
  not series.deleted
    and series.rule is some(text)
    and @rule is some(rule)
    and recurrence.parse(text, series.time.is_all_day()) == rule
    and (@last is not none or rule.end is :until(_))
    and @begins_as(series)
}

// It has this series' zone and first meeting.
pub spec fn Schedule.begins_as(self, series: Series) -> Bool {
  series.clocks() is some(clocks)
    and identical(clocks, @zone)
    and @first_time == series.time.span()
    and @first == date_in(clocks, series.time.start)
}

pub spec fn Schedule.is_endless(self) -> Bool { @rule?.end is some(:endless) and @last is not none }

// Its rule gives this date, if its end is left aside.
pub spec fn Schedule.gives(self, date: Date) -> Bool {
  @rule is some(rule) and rule.falls_on_day(@first, date.day_number())
}

// Which of its rule's dates this is, where the first is 0.
pub spec fn Schedule.number(self, date: Date) -> Int {
  rule = @rule else return 0
  rule.count_before(@first, date.day_number())
}

// How many slots it has.
pub spec fn Schedule.total(self) -> Int {
  (some(rule), some(last)) = (@rule, @last) else return 0
  rule.count_before(@first, last.day_number() + 1)
}

pub table Unreadable | reason: Str {
  rule               | "its rule isn't supported"
  zone               | "its time zone is unknown"
  year               | "it begins outside the years 1 to 9998"
}

const last_date = Date { year: 9999, month: 12, day: 31 }

pub fn Schedule.of(series: Series) -> Schedule {
  claim if succeeds { result.begins_as(series) }
  claim if succeeds and series.rule is not none and not series.deleted { result.expands(series) }

  clocks = series.clocks() else fail Unreadable.zone
  first = date_in(clocks, series.time.start)
  if not 1 <= first.year <= 9998 { fail Unreadable.year }

  var rule: Rule? = none
  if series.rule is some(text) {
    rule = recurrence.parse(text, series.time.is_all_day()) else fail Unreadable.rule
  }

  var schedule = Schedule { first, rule, last: none, first_time: series.time.span(), zone: clocks }
  if not series.deleted { schedule.last = schedule.find_last() }
  schedule
}

fn date_in(clocks: Zone, bound: Bound) -> Date {
  match bound {
    :moment(moment) => clocks.to_local(moment).date
    :date(date) => date
  }
}

fn Schedule.find_last(self) -> Date? {
  claim if @rule is some(rule) {
    if result is some(last) { is_last(rule, @first, last) } else { rule.end is :until(_) }
  }

  rule = @rule else return @first
  match rule.end {
    :endless => last_date
    :until_date(date) => date
    :until(moment) => {
      date = @date_at(moment)
      if @time_on(date).start.in_utc() <= moment { date } else { date.plus_days(-1) }
    }
    :count(count) => {
      var left: Int = count
      for day in @first.day_number()..=last_date.day_number() {
        invariant left >= 1 and left == count - rule.count_before(@first, day)

        date = Date.from_day_number(day)
        if rule.falls_on(@first, date) { left -= 1 }
        if left == 0 { return date }
      }

      last_date
    }
  }
}

// The pattern for a link to its slot on this date. `relatives` are the rest of its family.
pub fn Schedule.pattern(self, date: Date, relatives: [read Schedule]) -> Pattern {
  week = recurrence.week_of(date, @rule)
  is_cut_short = @last is some(last) and week.any(day => day > last and @fits(day))
  Pattern {
    first: @first,
    rule: @rule.map(rule => Rule { ..rule, end: :endless }.text()),
    last: if is_cut_short { @last } else { none },
    related: week.filter(day => relatives.any(relative => relative.has(day))),
  }
}

// Only in such a week does it share dates with the other parts of a split.
pub fn Schedule.begins_or_ends_near(self, date: Date) -> Bool {
  recurrence.week_of(date, @rule).any(day => day == @first or day == @last)
}

fn Schedule.date_at(self, moment: Moment) -> Date { @zone.to_local(moment).date }

// The first date that isn't over. For an all-day series, that's anywhere on earth.
pub fn Schedule.today(self, now: Moment) -> Date {
  @date_at(if @first_time.is_all_day() { now - meeting.latest_clocks } else { now })
}

pub fn Schedule.date_of(self, start: Bound) -> Date { date_in(@zone, start) }

// As RFC 5545 says, a time that the clocks show twice is the first of the two, and one that they
// skip is read as if they hadn't changed yet.
fn Schedule.time_on(self, date: Date) -> Span {
  if date == @first { return @first_time }

  :moment(first_start) = @first_time.start else return days_from(date, @first_time.days())
  start = match @zone.to_moment(LocalTime { date, time: @zone.to_local(first_start).time }) {
    :unique(moment) | :ambiguous(moment, _) | :skipped(_, moment) => moment
  }

  Span { start: :moment(start), end: :moment(start + @first_time.length()) }
}

// No date after `last_date` can be written, so a meeting has to be over by then.
fn days_from(start: Date, days: Int) -> Span {
  end = start.plus_days(days) else last_date
  last_day = end.plus_days(-1) else panic("a meeting has a day")
  Span { start: :date(min(start, last_day)), end: :date(end) }
}

pub fn Schedule.has(self, date: Date) -> Bool {
  last = @last else return false
  rule = @rule else return date == @first
  date <= last and rule.falls_on(@first, date)
}

// Says whether it would have a slot on this date if it had no beginning and no end.
pub fn Schedule.fits(self, date: Date) -> Bool {
  rule = @rule else return date == @first
  rule.fits(@first, date)
}

pub fn Schedule.slot(self, date: Date) -> Slot? {
  if not @has(date) { return none }
  Slot { date, usual_time: @time_on(date) }
}

// Whatever its zone is, each slot of an all-day series begins on the date that the rule gave, and
// has as many days as the first, if its end can be written.
pub proof fn all_day_slots_keep_their_dates(schedule: Schedule, series: Series, date: Date) {
  require schedule.begins_as(series)

  claim if schedule.slot(date) is some(slot) {
    slot.usual_time.is_all_day() == series.time.is_all_day()
  }

  claim if schedule.slot(date) is some(slot)
      and (series.time.start, series.time.end) is (:date(first), :date(first_end))
      and date.plus_days(time.days_between(first, first_end)) is some(end) {
    slot.usual_time.start == :date(date) and slot.usual_time.end == :date(end)
  }
}

pub fn Schedule.next_after(self, date: Date) -> Date? {
  claim if result is some(next) and @rule is not none and @has(date) {
    @has(next) and @number(next) == @number(date) + 1
  }

  last = try @last
  for day in date.day_number() + 1..=last.day_number() {
    invariant if @rule is some(rule) and @has(date) {
      rule.count_before(@first, day) == @number(date) + 1
    }

    if @has(Date.from_day_number(day)) { return Date.from_day_number(day) }
  }

  none
}

pub fn Schedule.last_before(self, date: Date) -> Date? {
  claim every earlier: Date {
    if @has(earlier) and earlier < date { result is some(last) and earlier <= last }
  }

  for day in reverse @first.day_number()..date.day_number() {
    invariant every earlier: Date {
      if @has(earlier) and earlier < date { earlier.day_number() < day }
    }

    if @has(Date.from_day_number(day)) { return Date.from_day_number(day) }
  }

  none
}

pub fn Schedule.has_one_meeting(self) -> Bool {
  @rule?.end is not some(:endless) and @has(@first) and @next_after(@first) is none
}

// The first date, up to `limit`, that it would have if it went on longer.
pub fn Schedule.next_beyond_end(self, limit: Date) -> Date? {
  last = try @last
  for day in last.day_number() + 1..=limit.day_number() {
    if @fits(Date.from_day_number(day)) { return Date.from_day_number(day) }
  }

  none
}

// How many slots there are from `from` on, and before `before` if that's given.
pub fn Schedule.count(self, from: Date, before: Date? = none) -> Int {
  claim if @rule is not none and @has(from) and before is none {
    result == @total() - @number(from)
  }

  claim if @rule is not none and before is some(date) and @has(date) and from <= date {
    result == @number(date) - @number(from)
  }

  last = @last else return 0
  var count = 0
  for day in from.day_number()..(before?.day_number() else last.day_number() + 1) {
    invariant if @rule is some(rule) and day <= last.day_number() + 1 {
      count == rule.count_before(@first, day) - @number(from)
    }

    proof has_on_day(self, day)
    if @has(Date.from_day_number(day)) { count += 1 }
  }

  count
}

// The dates of the slots from `from` to `to`, including both.
fn Schedule.dates(self, from: Date, to: Date) -> List<Date> {
  last = @last else return []
  max(from, @first).through(min(to, last)).filter(date => @has(date))
}

// The slots whose meetings are in the window, or would be if they weren't canceled, by date. An
// exception can move a meeting into the window from any date, or out of it.
pub fn Schedule.slots_in(self, series: Series, window: Window) -> List<Slot> {
  claim every slot in result { @has(slot.date) }

  // The extra day is for a skipped time that lands after midnight, and for an all-day meeting's
  // hours in other parts of the world.
  earliest = window.from - @first_time.length() - 24h
  var dates = @dates(@date_at(earliest), @date_at(window.to + 24h)) + series.exceptions.keys()
  dates.sort()
  dates.dedup()
  dates.filter_map(date => @slot(date)).filter(slot => window.has(series.time_of(slot)))
}

// The slots whose meetings are at one of these times, by date. `near` has the dates around those.
pub fn Schedule.slots_at(self, series: Series, times: Set<Span>, near: [Date]) -> List<Slot> {
  claim every slot in result { @has(slot.date) }

  var dates = near.filter(date => @has(date)) + series.exceptions.keys()
  dates.sort()
  dates.dedup()
  dates.filter_map(date => @slot(date)).filter(slot => times.has(series.time_of(slot)))
}
