// Repeat rules, in the RRULE form of RFC 5545. A rule picks dates, and knows nothing of the clock.
part proofs/recurrence

import time { Date }
import zone

// `days` is the length of its shortest period.
pub table Frequency | code: Str | days: Int {
  daily             | "DAILY"   | 1
  weekly            | "WEEKLY"  | 7
  monthly           | "MONTHLY" | 28
  yearly            | "YEARLY"  | 365
}

// Monday is 1.
pub type Weekday = Int where 1 <= it <= 7
pub type Positive = Int where it >= 1

// A negative position or day counts back from the end, so -1 is the last.
pub type Position = Int where -53 <= it <= 53 and it != 0
pub type MonthDay = Int where -31 <= it <= 31 and it != 0

// Every Tuesday, or with a position, such as 2, only the second Tuesday.
pub data ByDay { weekday: Weekday, position: Position? = none }

pub type End = endless | count(Positive) | until_date(Date) | until(Moment)

pub data Rule {
  frequency: Frequency,
  interval: Positive = 1,
  weekdays: List<ByDay> = [],
  month_days: List<MonthDay> = [],
  months: List<time.Month> = [],
  week_start: Weekday = 1,
  end: End = :endless,
}

const weekday_codes: [Str; 7] = ["MO", "TU", "WE", "TH", "FR", "SA", "SU"]

// ## The dates of a rule

// Says whether a series that begins on `first` meets on `date`, if it hasn't ended by then. As in
// RFC 5545, the first date always counts, and a month with no 31st is passed over.
pub fn Rule.falls_on(self, first: Date, date: Date) -> Bool { date >= first and @fits(first, date) }

// Says whether it would meet on `date` if it had no beginning either.
pub fn Rule.fits(self, first: Date, date: Date) -> Bool {
  if date == first { return true }

  (@period_number(date) - @period_number(first)) % @interval == 0
    and (@months.is_empty() or @months.has(date.month))
    and @picks_day(first, date)
}

// `falls_on`, for a day's number.
pub spec fn Rule.falls_on_day(self, first: Date, day: Int) -> Bool {
  opaque
  -719_528 <= day <= 2_932_896 and @falls_on(first, Date.from_day_number(day))
}

// How many dates the rule gives before this day, if it doesn't end.
pub spec fn Rule.count_before(self, first: Date, day: Int) -> Int {
  claim result >= 0
  decreases day - first.day_number()

  if day <= first.day_number() { return 0 }
  @count_before(first, day - 1) + if @falls_on_day(first, day - 1) { 1 } else { 0 }
}

// Numbers the days, weeks, months or years that the interval counts.
fn Rule.period_number(self, date: Date) -> Int {
  match @frequency {
    :daily => date.day_number()
    // Day 0 was a Thursday, which is weekday 4.
    :weekly => (date.day_number() + 4 - @week_start).floor_div(7)
    :monthly => date.year * 12 + date.month
    :yearly => date.year
  }
}

fn Rule.picks_day(self, first: Date, date: Date) -> Bool {
  if @weekdays.is_empty() and @month_days.is_empty() {
    return match @frequency {
      :daily => true
      :weekly => date.weekday() == first.weekday()
      :monthly => date.day == first.day
      :yearly => date.day == first.day and (date.month == first.month or not @months.is_empty())
    }
  }

  from_end = date.day - time.days_in_month(date.year, date.month) - 1
  (@month_days.is_empty() or @month_days.any(day => day == date.day or day == from_end))
    and (@weekdays.is_empty() or @weekdays.any(by_day => @is_on_weekday(by_day, date)))
}

fn Rule.is_on_weekday(self, by_day: ByDay, date: Date) -> Bool {
  if date.weekday() != by_day.weekday { return false }
  position = by_day.position else return true

  (day, last_day) = if @frequency is :yearly and @months.is_empty() {
    (date.day_of_year(), Date { year: date.year, month: 12, day: 31 }.day_of_year())
  } else {
    (Int(date.day), time.days_in_month(date.year, date.month))
  }

  position == (day + 6) / 7 or -position == (last_day - day) / 7 + 1
}

// The day, week or month that `date` is in, as this rule counts them. A yearly rule gets the month.
pub fn Rule.dates_around(self, date: Date) -> List<Date> {
  match @frequency {
    :daily => [date]
    :weekly => {
      days_in = (date.weekday() - @week_start).floor_mod(7)
      [0, 1, 2, 3, 4, 5, 6].filter_map(day => date.plus_days(day - days_in))
    }
    :monthly | :yearly => date.year_month().first_day().through(date.year_month().last_day())
  }
}

// The week that `date` is in, or for a monthly or yearly rule, the month. With no rule, a week
// begins on Monday.
pub fn week_of(date: Date, rule: Rule?) -> List<Date> {
  if rule is some(found) and found.frequency is not :daily { return found.dates_around(date) }
  Rule { frequency: :weekly, week_start: rule?.week_start else 1 }.dates_around(date)
}

// ## Moving a rule

// Proposes rules, likeliest first, for the rest of a series whose meeting on `from` moved to `to`.
// Each has as many meetings as this one, so none is proposed if the move might lose or add some.
pub fn Rule.moved(self, from: Date, to: Date) -> List<Rule> {
  if from == to { return [self] }
  if not @months.is_empty() { return [] }

  match @frequency {
    :daily | :weekly if @month_days.is_empty() => [@shifted(from, to)]
    :monthly if @is_once_a_month(from) => @monthly_on(to)
    else => []
  }
}

fn Rule.shifted(self, from: Date, to: Date) -> Rule {
  days = time.days_between(from, to)
  weekdays = @weekdays.map(by_day => ByDay { weekday: weekday_after(by_day.weekday, days) })

  // When weeks are passed over, the days that shared a week have to go on sharing one. Otherwise
  // the weeks stay as they are, since a meeting is only followed within its week.
  is_parted = @weekdays.any(by_day => {
    @weeks_moved(by_day.weekday, days) != @weeks_moved(from.weekday(), days)
  })

  moves_weeks = @frequency is :weekly and @interval > 1 and is_parted
  week_start = if moves_weeks { weekday_after(@week_start, days) } else { @week_start }
  Rule { ..self, weekdays, week_start }
}

fn Rule.weeks_moved(self, weekday: Weekday, days: Int) -> Int {
  ((weekday - @week_start).floor_mod(7) + days).floor_div(7)
}

fn weekday_after(weekday: Weekday, days: Int) -> Weekday { (weekday - 1 + days).floor_mod(7) + 1 }

fn Rule.is_once_a_month(self, example: Date) -> Bool {
  match (@month_days[..], @weekdays[..]) {
    ([], []) => example.day <= 28
    ([day], []) => -28 <= day <= 28
    ([], [by_day]) => by_day.position is some(position) and -4 <= position <= 4
    else => false
  }
}

// The ways to name `date` that pick a day in every month.
fn Rule.monthly_on(self, date: Date) -> List<Rule> {
  plain = Rule { ..self, weekdays: [], month_days: [] }
  days_left = time.days_in_month(date.year, date.month) - date.day
  weekday: Weekday = date.weekday()

  var by_date = List<Rule>(), by_weekday = List<Rule>()
  if date.day <= 28 {
    by_date.push(Rule { ..plain, month_days: [date.day] })
    by_weekday.push(Rule { ..plain, weekdays: [ByDay { weekday, position: (date.day + 6) / 7 }] })
  }

  if days_left == 0 { by_date.push(Rule { ..plain, month_days: [-1] }) }
  if days_left < 7 {
    by_weekday.push(Rule { ..plain, weekdays: [ByDay { weekday, position: -1 }] })
  }

  if @counts_from_end() {
    by_date.reverse()
    by_weekday.reverse()
  }

  if @weekdays.is_empty() { by_date + by_weekday } else { by_weekday + by_date }
}

fn Rule.counts_from_end(self) -> Bool {
  @month_days.any(day => day < 0) or @weekdays.any(by_day => by_day.position is some(n) and n < 0)
}

// ## Reading and writing

// Returns none if the rule is malformed, or has a part that the bridge doesn't know. Ignoring such
// a part would put meetings on the wrong days.
pub fn parse(text: Str, is_all_day: Bool = false) -> Rule? {
  var rule = Rule { frequency: :daily }, names = Set<Text>()
  for part in text.upper_ascii().split(';') {
    (name, some(value)) = part.cut('=') else return none
    if names.has(name) { return none }
    names.add(name)

    match name {
      "FREQ" => rule.frequency = try Frequency.all.first_where(known => known.code == value)
      "INTERVAL" => rule.interval = try Positive.of(try value.to_int())
      "COUNT" => rule.end = :count(try Positive.of(try value.to_int()))
      "UNTIL" => rule.end = try parse_until(value, is_all_day)
      "WKST" => rule.week_start = try parse_weekday(value)
      "BYDAY" => for item in value.split(',') { rule.weekdays.push(try parse_by_day(item)) }
      "BYMONTHDAY" => for item in value.split(',') {
        rule.month_days.push(try MonthDay.of(try item.to_int()))
      }
      "BYMONTH" => for item in value.split(',') {
        rule.months.push(try time.Month.of(try item.to_int()))
      }
      else => return none
    }
  }

  has_positions = rule.weekdays.any(by_day => by_day.position is not none)
  if not names.has("FREQ") or (names.has("COUNT") and names.has("UNTIL")) { return none }
  if has_positions and rule.frequency is :daily | :weekly { return none }
  if names.has("BYMONTHDAY") and rule.frequency is :weekly { return none }
  rule
}

fn parse_weekday(code: Str) -> Weekday? {
  Weekday.of((try weekday_codes.find_where(known => known == code)) + 1)
}

fn parse_by_day(text: Str) -> ByDay? {
  code = text.last_bytes(2)
  weekday = try parse_weekday(code)
  digits = text.trim_suffix(code)
  if digits.is_empty() { return ByDay { weekday } }
  ByDay { weekday, position: try Position.of(try digits.to_int()) }
}

// For an all-day series only the date as written counts, so a time after it needs no offset.
fn parse_until(text: Str, is_all_day: Bool) -> End? {
  parsed = try zone.parse_iso8601(text)
  if is_all_day {
    return :until_date((try zone.parse_iso8601(text.cut('T').0)).local_time().date)
  }

  if text.size == "20270301".size { return :until_date(parsed.local_time().date) }
  :until(try parsed.moment())
}

pub fn Rule.text(self) -> Text {
  var parts: List<Text> = ["FREQ={@frequency.code}"]
  if @interval != 1 { parts.push("INTERVAL={@interval}") }
  if not @months.is_empty() {
    parts.push("BYMONTH={@months.map(month => "{month}").join(",")}")
  }

  if not @month_days.is_empty() {
    parts.push("BYMONTHDAY={@month_days.map(day => "{day}").join(",")}")
  }

  if not @weekdays.is_empty() { parts.push("BYDAY={@weekdays.map(by_day_text).join(",")}") }
  if @week_start != 1 { parts.push("WKST={weekday_codes[@week_start - 1]}") }

  match @end {
    :endless => {}
    :count(count) => parts.push("COUNT={count}")
    :until_date(date) => parts.push("UNTIL={date.text().replace("-", "")}")
    :until(moment) => parts.push("UNTIL={zone.format("%Y%m%dT%H%M%SZ", moment)}")
  }

  parts.join(";")
}

fn by_day_text(by_day: ByDay) -> Text {
  code = weekday_codes[by_day.weekday - 1]
  if by_day.position is some(position) { "{position}{code}" } else { code }
}
