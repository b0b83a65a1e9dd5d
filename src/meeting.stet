// What both calendars know about a meeting, and the stretch of time that the bridge looks at.
import format
import json { Json }
import time { Date }

// A meeting's start or end. An all-day meeting has dates, which belong to no time zone. Its end is
// the day after its last.
pub type Bound = moment(Moment) | date(Date)

// Both cases are strings, which their form tells apart.
pub Bound is Json {
  fn put_to(self, edit out: json.Out, _: format.Levels) {
    match self {
      :moment(moment) => out.put_text("{moment}")
      :date(date) => out.put_text("{date}")
    }
  }

  fn get_from<I: format.Reader of json.In>(edit input: I, _: format.Levels) -> Bound? {
    found = Bound.parse(try input.text_to_read())
    input.read_or_unfit(found, "must be a date, or a date and time such as 2026-01-02T03:04:05Z")
  }
}

fn Bound.parse(text: Str) -> Bound? {
  if Date.parse(text) is some(date) { return :date(date) }
  :moment(try time.parse_moment(text))
}

pub fn Bound.is_date(self) -> Bool { self is :date(_) }

// A date counts as its midnight in UTC, where every day has 24 hours.
pub fn Bound.in_utc(self) -> Moment {
  match self {
    :moment(moment) => moment
    :date(date) => date.start_of_day()
  }
}

pub data Span is Json { start: Bound, end: Bound }
  where start.is_date() == end.is_date(), "has one date and one moment",
    start.in_utc() <= end.in_utc(), "ends before it starts",
    not start.is_date() or start != end, "ends on the date that it starts"

pub fn Span.is_all_day(self) -> Bool { @start.is_date() }

pub fn Span.length(self) -> Duration { @end.in_utc() - @start.in_utc() }

pub fn Span.days(self) -> Int { @length().seconds() / 24h.seconds() }

// The dates that a rule may give a meeting that has one of these times, in any zone.
pub fn dates_near(times: [Span]) -> List<Date> {
  in_utc = Set.of(times.map(span => time.date(span.start.in_utc()))).keys()
  Set.of(in_utc.flat_map(date => [-1, 0, 1].filter_map(days => date.plus_days(days)))).keys()
}

// A `time` as a server stores it. Only its span is compared, or carried to the other calendar.
pub data Time is Json { start: Bound, end: Bound, rest: json.Unknown = json.Unknown.empty() }
  where start.is_date() == end.is_date(), "has one date and one moment",
    start.in_utc() <= end.in_utc(), "ends before it starts",
    not start.is_date() or start != end, "ends on the date that it starts"

pub fn Time.of(span: Span) -> Time { Time { start: span.start, end: span.end } }

pub fn Time.span(self) -> Span { Span { start: @start, end: @end } }

pub fn Time.is_all_day(self) -> Bool { @start.is_date() }

pub fn Time.moved_to(take self, span: Span) -> Time {
  Time { ..self, start: span.start, end: span.end }
}

// The fields that the bridge carries from one calendar to the other.
pub data Details is Json { title: Text, location: Text = "", notes: Text = "", time: Span }

// A day is going on somewhere on earth from this long before it begins in UTC, until this long
// after it has ended there.
const earliest_clocks = 14h
pub const latest_clocks = 12h

pub data Window { from: Moment, to: Moment }

// A meeting that's under way is still in the window.
pub fn Window.has(self, time: Span) -> Bool {
  begins = match time.start {
    :moment(start) => start
    :date(start) => start.start_of_day() - earliest_clocks
  }

  begins < @to and not @is_past(time)
}

pub fn Window.is_past(self, time: Span) -> Bool {
  match time.end {
    :moment(end) => end < @from
    :date(end) => end.start_of_day() + latest_clocks <= @from
  }
}
