// Short ways to write the values that tests need. Every time is in 2027, and in UTC.
import time { Date }
import zone
import ./meeting { Span, Time, Window }
import ./series { Series }

// Reads a date such as "03-08".
pub fn day(text: Str) -> Date { Date.parse("2027-{text}") else panic("the date is valid") }

// Reads a time such as "03-08 10:00".
pub fn at(text: Str) -> Moment {
  time.parse("2027-{text}:00Z") else panic("the time is valid")
}

pub fn timed(start: Moment, length: Duration = 1h) -> Time { Time { start, end: start + length } }

pub fn hour(start: Str) -> Time { timed(at(start)) }

pub fn start_of(time: Span) -> Moment { time.start }

pub fn window(from: Str, to: Str) -> Window { Window { from: at(from), to: at(to) } }

pub fn short(time: Span) -> Text { zone.format("%m-%d %H:%M", time.start) }

// 2027-03-01 is a Monday.
pub fn standup(rule: Str? = "FREQ=WEEKLY", start: Str = "03-01 10:00") -> Series {
  Series { id: "standup", title: "Standup", time: hour(start), zone: "UTC", rule }
}
