// Changes the days that a series meets on, in any way, with one meeting canceled. Whether that
// leaves its week unclear is worked out here from the days alone, in the words of README.md.
import time { Date }
import ./meeting { Window }
import ./samples { all_day, at, date_of, day, hour, standup, start_of, timed }
import ./series { Exception, Series }
import ./world { World, synced }

// One of the seven days from Monday 03-08. A monthly or yearly rule has no others in its month.
type Day = Int where 0 <= it <= 6
type Kind = daily | weekly | monthly | yearly
type Writes = Int where 0 <= it <= 3

// The days of a rule, which may end in the week that's watched.
data Days { one: Day, more: List<Day>, last: Day? }

data Trial {
  kind: Kind,
  before: Days,
  after: Days,
  is_all_day: (Bool, Bool),  // before and after the change
  canceled: Day,
  split_at: Day?,  // the user splits the series here, and only changes the later part
  keeps_exception: Bool,
  today: Day?,  // when the series changes, or none if that's before the week
  killed_after: Writes,
}

const week: [Day; 7] = [0, 1, 2, 3, 4, 5, 6]
const codes: [Str; 7] = ["MO", "TU", "WE", "TH", "FR", "SA", "SU"]

fn Days.of_rule(self) -> List<Day> { week.filter(found => found == @one or @more.has(found)) }

fn Days.of_week(self) -> List<Day> { @of_rule().filter(found => found <= (@last else 6)) }

fn Days.series(self, kind: Kind, first: Date, is_all_day: Bool) -> Series {
  weekdays = @of_rule().map(found => codes[found]).join(",")
  month_days = @of_rule().map(found => "{8 + found}").join(",")
  rule: Text = match kind {
    :daily => "FREQ=DAILY;BYDAY={weekdays}"
    :weekly => "FREQ=WEEKLY;BYDAY={weekdays}"
    :monthly => "FREQ=MONTHLY;BYMONTHDAY={month_days}"
    :yearly => "FREQ=YEARLY;BYMONTH=2,3;BYMONTHDAY={month_days}"
  }

  end = @last.map(last => ";UNTIL={date_of(last).text().replace("-", "")}") else ""
  time = if is_all_day { all_day(first) } else { timed(first.start_of_day() + 10h) }
  Series { ..standup("{rule}{end}"), time }
}

// It begins four weeks earlier, on the same weekday and the same day of the month.
fn Days.whole_series(self, kind: Kind, is_all_day: Bool) -> Series {
  @series(kind, date_of(@of_rule()[0] - 28), is_all_day)
}

fn is_unclear(before: [Day], after: [Day]) -> Bool {
  (taken, given) =
    (before.filter(old => not after.has(old)), after.filter(new => not before.has(new)))
  if taken.is_empty() or given.is_empty() { return false }
  if taken.size != given.size { return true }

  stays = before.filter(found => after.has(found))
  for number, from in taken {
    if stays.any(stay => (from < stay) != (given[number] < stay)) { return true }
  }

  false
}

// Such moves are left to reschedule.tests.
fn may_be_whole_shift(before: [Day], after: [Day]) -> Bool {
  not before.any(found => after.has(found))
    and week.any(
      days => before.map(found => (found + days) % 7).sorted() == after.map(found => Int(found))
    )
}

fn try_trial(trial: Trial) {
  (kind, before, after) = (trial.kind, trial.before, trial.after)
  had = before.of_week()
  if had.is_empty() or may_be_whole_shift(before.of_rule(), after.of_rule()) { return }

  canceled = had[trial.canceled % had.size]
  var world = World {
    window: Window { from: date_of(0).start_of_day(), to: date_of(7).start_of_day() },
  }

  (was_all_day, is_all_day) = trial.is_all_day
  world.put(:series(before.whole_series(kind, was_all_day)))
  world.sync()
  world.cancel_copy(date_of(canceled))
  world.sync()

  var has = after.of_week(), changed = after.whole_series(kind, is_all_day)
  if trial.split_at is some(cut) {
    later = has.filter(found => found >= cut)
    tail = after.series(kind, date_of(later.first() else return), is_all_day)
    world.put(:series(Series { ..tail, id: "later", family: "standup" }))
    has = had.filter(found => found < cut) + later

    last = Day.of(min(cut - 1, before.last else 6)) else return
    changed = Days { ..before, last }.whole_series(kind, was_all_day)
  }

  if trial.keeps_exception { changed.exceptions = world.series().exceptions }
  world.put(:series(changed))
  if trial.today is some(today) { world.window.from = date_of(today).start_of_day() }
  world.sync(trial.killed_after)
  world.sync()
  expect world.event_agenda() == world.series_agenda()

  coming = has.filter(found => found >= (trial.today else 0))
  shown = world.calendars.events.filter_map((_, event) => event.meeting())
  missing = coming.filter(found => {
    not shown.any(meeting => time.date(start_of(meeting.time)) == date_of(found))
  })

  if is_unclear(had, has) {
    expect missing == coming.filter(found => found == canceled)
    expect Set.of(world.conflicts).size == 1
  } else {
    expect missing.size <= 1 and world.conflicts.is_empty()
  }

  world.conflicts = []
  world.sync()
  expect world.conflicts.is_empty() and world.written.is_empty()
}

test "in just the unclear weeks, a cancellation keeps to its date and is reported once" (
  trials: [Trial; 20],
) {
  for trial in trials { try_trial(trial) }
}

fn World.doubts(self) -> List<Date> { @conflicts.filter_map(conflict => conflict.doubt?.0) }

fn canceled_on(date: Str, series: Series) -> World {
  var world = synced(series)
  world.edit_event("{date} 10:00", event => event.deleted = true)
  world.sync()
  world
}

const two_days = "FREQ=WEEKLY;BYDAY=MO,WE"

test "a cancellation in an unclear week is one conflict even if it hasn't been synced yet" {
  var world = synced(standup(two_days))
  world.edit_event("03-15 10:00", event => event.deleted = true)
  world.put(:series(standup("FREQ=WEEKLY", "03-05 10:00")))
  world.expect_after_sync("03-12, 03-19, 03-26, 04-02")
  expect world.conflicts.size == 1 and world.doubts() == [day("03-15")]
}

test "a cancellation that stays behind is reported until its week is over, and holds for its date" {
  (today, doubts) = each(("03-21 23:59", 1), ("03-22 00:00", 0))
  var world = canceled_on("03-15", standup(two_days))
  world.window.from = at(today)
  world.put(:series(standup("FREQ=WEEKLY", "03-05 10:00")))
  world.expect_after_sync("03-26, 04-02")
  expect world.doubts().size == doubts

  world.window.from = at("03-14 00:00")
  world.put(:series(standup()))
  world.expect_after_sync("03-22, 03-29")
}

test "an all-day series' week or month is only over once its last day is over everywhere" {
  (before, after, next_day) = each(
    (two_days, "FREQ=WEEKLY;BYDAY=FR", "03-22"),
    ("FREQ=MONTHLY;BYMONTHDAY=15,17", "FREQ=MONTHLY;BYMONTHDAY=19", "04-01"),
  )
  (hour_now, doubts) = each(("11:59", 1), ("12:00", 0))
  var world = synced(Series { ..standup(before), time: all_day(day("02-15")), zone: "Asia/Tokyo" })
  world.cancel_copy(day("03-15"))
  world.sync()
  world.window.from = at("{next_day} {hour_now}")
  world.edit_series(series => {
    series.rule = after
    series.time = all_day(day("02-19"))
  })

  world.sync()
  expect world.doubts().size == doubts
}

test "the note on a past all-day copy keeps up with its week until that's over everywhere" {
  var world = synced(Series { ..standup(two_days), time: all_day(day("03-01")) })
  world.window.from = at("03-15 11:59")
  world.edit_series(series => series.rule = "FREQ=WEEKLY;BYDAY=MO,WE,FR")
  world.sync()

  world.cancel_copy(day("03-10"))
  world.edit_series(series => series.rule = "FREQ=WEEKLY;BYDAY=MO,TH")
  world.sync()
  expect world.doubts() == [day("03-10")]
}

test "a past cancellation goes by its week as the last sync left it" {
  var world = canceled_on("03-08", standup(two_days))
  world.window.from = at("03-09 00:00")
  for days in ["MO,WE,FR", "TU,FR"] {
    world.put(:series(standup("FREQ=WEEKLY;BYDAY={days};UNTIL=20270314", "03-05 10:00")))
    world.sync()
  }

  world.expect_after_sync("03-09, 03-12")
  expect world.doubts() == [day("03-08")]
}

test "a cancellation that's made once its meeting is past goes by the week of the last sync" {
  var world = synced(standup(two_days))
  world.window.from = at("03-09 00:00")
  world.put(:series(standup("FREQ=WEEKLY;BYDAY=MO,WE,FR;UNTIL=20270314")))
  world.sync()

  if each(true, false) {
    world.edit_event("03-08 10:00", event => event.deleted = true)
  } else {
    world.edit_series(series => series.exceptions[day("03-08")] = Exception { canceled: true })
  }

  world.edit_series(series => series.rule = "FREQ=WEEKLY;BYDAY=TU,FR;UNTIL=20270314")
  world.expect_after_sync("03-09, 03-12")
  expect world.doubts() == [day("03-08")]
}

test "a cancellation that came too late to reach its series is a conflict when that moves twice" {
  var world = synced(standup())
  world.window.from = at("03-10 00:00")
  world.edit_event("03-08 10:00", event => event.deleted = true)
  for start in ["03-02 10:00", "03-03 10:00"] {
    world.edit_series(series => series.time = hour(start))
    world.sync()
  }

  expect world.event_agenda() == "03-17, 03-24, 03-31" and world.conflicts.size == 1
}

test "a cancellation isn't followed into an unclear month from a clear one" {
  var world = canceled_on("04-01", standup("FREQ=MONTHLY", "02-01 10:00"))
  world.put(:series(standup("FREQ=MONTHLY;BYMONTHDAY=29,31", "01-31 10:00")))
  world.expect_after_sync("03-29, 03-31")
  expect world.doubts() == [day("04-01")]
}

test "no week is unclear after a whole shift, even if it has more or fewer meetings" {
  var world = canceled_on("03-14", standup("FREQ=WEEKLY;INTERVAL=2;BYDAY=WE,SU", "03-10 10:00"))
  world.put(:series(standup("FREQ=WEEKLY;INTERVAL=2;BYDAY=TH,MO;WKST=TU", "03-11 10:00")))
  world.expect_after_sync("03-11, 03-25, 03-29")
  expect world.conflicts.is_empty()
}

test "no week is unclear after a split of the bridge's own, which knows where each meeting went" {
  var world = canceled_on("03-08", standup("FREQ=WEEKLY;BYDAY=MO,WE,FR;COUNT=6"))
  world.edit_event("03-12 10:00", event => event.time = hour("03-14 10:00"))
  world.edit_event("03-10 10:00", event => event.time = hour("03-12 10:00"))
  world.sync(max_writes: each(1..=4))
  world.expect_after_sync("03-12, 03-14")
  expect world.calendars.series.size == 2 and world.conflicts.is_empty()
}

test "no week is unclear while the bridge's split is half done, just after one of the user's" {
  var world = canceled_on("03-17", standup("{two_days};COUNT=6"))
  for date in ["03-10", "03-15"] {
    world.edit_event("{date} 10:00", event => event.time = hour("{date} 11:00"))
  }

  var later = Series { ..standup(none, "03-18 10:00"), id: "later", family: "standup" }
  later.exceptions[day("03-18")] = Exception { canceled: true }
  world.put(:series(later))
  world.edit_series(series => series.rule = "{two_days};COUNT=5")
  world.expect_after_sync("03-08, 03-10 11:00, 03-15 11:00")
  expect world.calendars.series.size == 3 and world.conflicts.is_empty()
}

test "a split of the bridge's and one of the user's don't add up to an unclear week" {
  var world = canceled_on("03-21", standup("FREQ=DAILY;INTERVAL=3;COUNT=5", "03-09 10:00"))
  for (from, to) in [("03-18", "03-17"), ("03-15", "03-14")] {
    world.edit_event("{from} 10:00", event => event.time = hour("{to} 10:00"))
  }

  var later = Series { ..standup(none, "03-21 10:00"), id: "later", family: "standup" }
  later.exceptions[day("03-21")] = Exception { canceled: true }
  world.put(:series(later))
  world.edit_series(series => series.rule = "FREQ=DAILY;INTERVAL=3;COUNT=4")
  world.expect_after_sync("03-09, 03-12, 03-14, 03-17")
  expect world.calendars.series.size == 3 and world.conflicts.is_empty()
}
