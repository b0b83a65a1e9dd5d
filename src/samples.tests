// Short ways to write the values that tests need. Every time is in 2027, and in UTC.
import time { Date }
import zone
import ./meeting { Span, Time, Window }
import ./series { Series }

// Reads a date such as "03-08".
pub fn day(text: Str) -> Date { Date.parse("2027-{text}") else panic("the date is valid") }

// The date that's this many days after Monday 03-08.
pub fn date_of(days: Int) -> Date { day("03-08").plus_days(days) else panic("it's in range") }

// Reads a time such as "03-08 10:00".
pub fn at(text: Str) -> Moment {
  time.parse("2027-{text}:00Z") else panic("the time is valid")
}

pub fn timed(start: Moment, length: Duration = 1h) -> Time {
  Time { start: :moment(start), end: :moment(start + length) }
}

pub fn hour(start: Str) -> Time { timed(at(start)) }

// Reads a start and an end, such as "03-08" and "03-11".
pub fn days(start: Str, end: Str) -> Time {
  Time { start: :date(day(start)), end: :date(day(end)) }
}

pub fn all_day(start: Date, length: Int = 1) -> Time {
  Time { start: :date(start), end: :date(start.plus_days(length) else panic("it's in range")) }
}

pub fn start_of(time: Span) -> Moment { time.start.in_utc() }

pub fn window(from: Str, to: Str) -> Window { Window { from: at(from), to: at(to) } }

pub fn short(time: Span) -> Text {
  if not time.is_all_day() { return zone.format("%m-%d %H:%M", start_of(time)) }
  [time.start, time.end].map(date => zone.format("%m-%d", date.in_utc())).join(" to ")
}

// It's all-day on each Monday, and has no zone.
pub fn office(rule: Str? = "FREQ=WEEKLY") -> Series {
  Series { id: "office", title: "Office", time: days("01-04", "01-05"), rule }
}

// 2027-03-01 is a Monday.
pub fn standup(rule: Str? = "FREQ=WEEKLY", start: Str = "03-01 10:00") -> Series {
  Series { id: "standup", title: "Standup", time: hour(start), zone: "UTC", rule }
}

// It's on Mondays at 09:00.
pub fn doctor(private: Bool? = none) -> Series {
  Series {
    ..standup(start: "01-04 09:00"),
    id: "doctor",
    title: "Doctor",
    location: "Clinic",
    notes: "Bring results",
    private,
  }
}

// It begins on its first weekday in the week of 01-04.
pub fn client(weekdays: Str) -> Series {
  late = ["MO", "TU", "WE", "TH", "FR"].find(weekdays.first_bytes(2)) else panic("it's a workday")
  start = "01-0{4 + late} 09:00"
  Series { ..standup("FREQ=WEEKLY;BYDAY={weekdays}", start), id: "client", title: "Client" }
}
