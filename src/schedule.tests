import ./samples { all_day, at, day, days, hour, short, standup, timed, window }
import ./series { Exception }

fn starts(series: Series, from: Str = "03-01 00:00", to: Str = "03-23 00:00") -> Text {
  slots = Schedule.of(series).slots_in(series, window(from, to))
  slots.filter_map(slot => series.meeting(slot)).map(found => short(found.time)).join(", ")
}

fn in_berlin(rule: Str, start: Str) -> Series {
  Series { ..standup(rule, start), zone: "Europe/Berlin" }
}

test "the window has a meeting that's under way, and not one that starts at its end" {
  expect starts(standup(), "03-08 10:30", "03-22 10:00") == "03-08 10:00, 03-15 10:00"

  long = Series { ..standup(), time: timed(at("03-01 10:00"), 24h * 5) }
  expect starts(long, "03-13 09:00", "03-14 00:00") == "03-08 10:00"
}

test "a series ends by its count, its last date or its last moment" {
  rule = each("COUNT=2", "UNTIL=20270308", "UNTIL=20270308T100000Z", "UNTIL=20270315T095959Z")
  expect starts(standup("FREQ=WEEKLY;{rule}")) == "03-01 10:00, 03-08 10:00"
}

test "a single meeting has one slot, and a deleted series has none" {
  expect starts(standup(none)) == "03-01 10:00"
  expect starts(Series { ..standup(), deleted: true }) == ""
}

test "a meeting keeps its local time when the clocks change" {
  expect starts(in_berlin("FREQ=WEEKLY", "03-22 08:00"), to: "04-01 00:00")
    == "03-22 08:00, 03-29 07:00"
}

test "a meeting at a time that the clocks skip or repeat happens once" {
  nightly = in_berlin("FREQ=DAILY", "03-01 01:30")
  expect starts(nightly, "03-27 00:00", "03-30 00:00") == "03-27 01:30, 03-28 01:30, 03-29 00:30"
  expect starts(nightly, "10-30 00:00", "11-02 00:00") == "10-30 00:30, 10-31 00:30, 11-01 01:30"
}

test "a rule's weekdays are those of its own zone" {
  tokyo = Series { ..standup("FREQ=WEEKLY;BYDAY=MO", "03-07 23:00"), zone: "Asia/Tokyo" }
  expect starts(tokyo) == "03-07 23:00, 03-14 23:00, 03-21 23:00"
}

test "exceptions cancel meetings, and move them into and out of the window" {
  var series = standup()
  series.exceptions[day("03-08")] = Exception { canceled: true }
  series.exceptions[day("03-15")] = Exception { time: hour("06-01 10:00") }
  series.exceptions[day("12-06")] = Exception { time: hour("03-02 12:00") }
  series.exceptions[day("03-10")] = Exception { time: hour("03-10 12:00") }  // not a Monday
  expect starts(series) == "03-01 10:00, 03-22 10:00, 03-02 12:00"
}

test "a series that can't be expanded says why" {
  expect Schedule.of(standup("FREQ=HOURLY")) fails :rule
  expect Schedule.of(Series { ..standup(), zone: "Mars/Olympus" }) fails :zone

  far = Moment.from_seconds(400_000_000_000)
  expect Schedule.of(Series { ..standup(), time: timed(far, 0s) }) fails :year
}

test "each date of an all-day series begins a meeting as long as the first, in any zone" {
  zone_name =
    each("UTC", "Europe/Berlin", "Pacific/Kiritimati", "Pacific/Pago_Pago", "Mars/Olympus")
  series = Series { ..standup("FREQ=DAILY;COUNT=3"), time: days("03-26", "03-29"), zone: zone_name }
  expect starts(series, to: "05-01 00:00") == "03-26 to 03-29, 03-27 to 03-30, 03-28 to 03-31"
}

test "the window has an all-day meeting while any of its days is going on anywhere" {
  series = Series { ..standup(), time: days("03-01", "03-04") }
  expect starts(series, "03-11 11:59", "03-14 10:00") == "03-08 to 03-11"
  expect starts(series, "03-11 12:00", "03-14 10:01") == "03-15 to 03-18"
}

test "an all-day meeting that would outlast the year 9999 ends on its last date" {
  forever = all_day(day("03-01"), time.days_between(day("03-01"), last_date))
  schedule = Schedule.of(Series { ..standup("FREQ=DAILY"), time: forever })
  expect schedule.slot(day("03-02"))?.usual_time
    == Span { start: :date(day("03-02")), end: forever.end }
  expect schedule.slot(last_date)?.usual_time.end == forever.end
}
