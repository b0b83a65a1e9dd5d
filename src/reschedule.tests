// Moves a whole series, or its later part, on the series calendar.
import ./event { Event }
import ./meeting { Window }
import ./samples { at, day, hour, standup, start_of, timed }
import ./series { Exception, Series }
import ./world { World, synced, world_with }

test "when a series moves to another weekday, its copies move, and a canceled one stays canceled" {
  var world = synced(standup())
  world.edit_event("03-15 10:00", event => event.deleted = true)
  world.edit_event("03-22 10:00", event => event.location = "Cafe")
  world.edit_series(series => series.time = hour("03-05 10:00"))
  world.sync(max_writes: each(0..=4))
  world.expect_after_sync("03-12, 03-26 Standup Cafe, 04-02")
  expect world.calendars.events.size == 4
}

test "a cancellation that has been synced follows its series" {
  var world = synced(standup("FREQ=WEEKLY;BYDAY=MO,WE;COUNT=6"))
  world.edit_event("03-10 10:00", event => event.deleted = true)
  world.sync()
  world.edit_series(series => {
    series.time = hour("03-02 10:00")
    series.rule = "FREQ=WEEKLY;BYDAY=TU,TH;COUNT=6"
  })

  world.expect_after_sync("03-09, 03-16, 03-18")
}

test "a cancellation follows its own meeting when the one before it has no copy" {
  var world = world_with(standup("FREQ=WEEKLY;BYDAY=MO,TH;COUNT=6"))
  world.window.from = at("03-10 00:00")
  world.sync()
  world.edit_event("03-11 10:00", event => event.deleted = true)
  if each(true, false) { world.sync() }
  world.edit_series(series => {
    series.time = hour("03-03 10:00")
    series.rule = "FREQ=WEEKLY;BYDAY=WE,SA;COUNT=6"
  })

  world.expect_after_sync("03-10, 03-17, 03-20")
}

test "a cancellation doesn't pass from a deleted series to the one that it was split from" {
  var world = world_with(standup("FREQ=WEEKLY;BYDAY=MO,TH;COUNT=3"))
  later = standup("FREQ=WEEKLY;BYDAY=TU,FR;COUNT=2", "03-12 10:00")
  world.put(:series(Series { ..later, id: "later", family: "standup" }))
  world.window.from = at("03-10 00:00")
  world.sync()
  world.edit_event("03-12 10:00", event => event.deleted = true)
  world.edit_series(series => series.deleted = true, id: "later")
  world.sync()
  expect world.series().exceptions.is_empty()
}

test "a cut-off meeting's cancellation doesn't pass to a later series that was there before" {
  (rule, cut, next) = each(
    ("FREQ=DAILY;INTERVAL=3", "03-11", "03-13"),
    ("FREQ=MONTHLY;BYMONTHDAY=8,24", "03-24", "04-07"),
  )
  var world = world_with(standup("{rule};COUNT=2", "03-08 10:00"))
  later = standup(rule.replace("8,24", "7,22"), "{next} 10:00")
  world.put(:series(Series { ..later, id: "later", family: "standup" }))
  world.window.to = at("{cut} 23:00")
  world.sync()
  world.edit_event("{cut} 10:00", event => event.deleted = true)
  world.edit_series(series => series.rule = "{rule};COUNT=1")
  world.sync()
  expect world.series("later").exceptions.is_empty()
}

test "a copy follows its own series before one that it was split from" {
  var world = world_with(standup("FREQ=WEEKLY;COUNT=2"))
  later = standup("FREQ=WEEKLY;COUNT=2", "03-12 10:00")
  world.put(:series(Series { ..later, id: "later", family: "standup" }))
  world.window.from = at("03-10 00:00")
  world.sync()
  world.edit_event("03-12 10:00", event => event.deleted = true)
  world.edit_series(series => series.time = hour("03-11 10:00"), id: "later")
  world.expect_after_sync("03-18")
}

test "a fortnightly series that was split can move back, and a canceled meeting stays canceled" {
  var world = synced(standup("FREQ=WEEKLY;INTERVAL=2;BYDAY=MO,TH", "03-08 10:00"))
  for (from, to) in [("03-11", "03-12"), ("03-22", "03-23"), ("03-25", "03-26")] {
    world.edit_event("{from} 10:00", event => event.time = hour("{to} 10:00"))
  }

  world.sync()
  world.edit_event("03-23 10:00", event => event.deleted = true)
  world.edit_series(id: world.calendars.series.keys()[1], change: series => {
    series.time = hour("03-11 10:00")
    series.rule = "FREQ=WEEKLY;INTERVAL=2;BYDAY=MO,TH"
  })

  world.expect_after_sync("03-08, 03-11, 03-25")
}

test "when Mondays become the Sundays before, just the canceled meeting is canceled" {
  var world = synced(standup(start: "03-08 10:00"))
  world.edit_event("03-15 10:00", event => event.deleted = true)
  world.sync()
  world.edit_series(series => {
    series.time = hour("03-07 10:00")
    if each(true, false) {
      series.exceptions = Map.of_pairs([(day("03-14"), Exception { canceled: true })])
    }
  })

  world.expect_after_sync("03-07, 03-21, 03-28")
}

test "a monthly meeting is followed within its month" {
  var world = synced(standup("FREQ=MONTHLY", "02-10 10:00"))
  world.edit_event("03-10 10:00", event => event.deleted = true)
  world.edit_series(series => series.time = hour("02-25 10:00"))
  world.expect_after_sync("")
}

test "a cancellation doesn't delete a series that becomes a single meeting on another day" {
  var world = synced(standup())
  world.edit_event("03-15 10:00", event => event.deleted = true)
  world.sync()
  world.put(:series(standup(none, "03-17 10:00")))
  world.expect_after_sync("03-17")
}

test "when a monthly series becomes weekly, a cancellation stays in its week" {
  var world = synced(standup("FREQ=MONTHLY", "01-25 10:00"))
  world.edit_event("03-25 10:00", event => event.deleted = true)
  world.sync()
  world.edit_series(series => series.rule = "FREQ=WEEKLY")
  world.expect_after_sync("03-08, 03-15, 03-29")
}

test "copies follow a series that the user splits" {
  (start, agenda) =
    each(("03-15 11:00", "03-08, 03-15 11:00, 03-29 11:00"), ("03-16 10:00", "03-08, 03-16, 03-30"))
  var world = synced(standup())
  world.edit_event("03-22 10:00", event => event.deleted = true)
  world.edit_series(series => series.rule = "FREQ=WEEKLY;COUNT=2")
  world.put(:series(Series { ..standup(start: start), id: "later", family: "standup" }))
  world.expect_after_sync(agenda)
  expect world.calendars.events.size == 4
}

test "copies follow a series that the user splits several times between syncs" {
  var world = synced(standup("FREQ=MONTHLY;BYMONTHDAY=10,24", "01-24 10:00"))
  world.edit_event("03-10 10:00", event => event.deleted = true)
  world.edit_series(series => series.rule = "FREQ=MONTHLY;BYMONTHDAY=10,24;COUNT=2")
  for date in ["02-22", "03-08", "03-22"] {
    part = standup("FREQ=MONTHLY;BYMONTHDAY=8,22;COUNT=1", "{date} 10:00")
    world.put(:series(Series { ..part, id: date, family: "standup" }))
  }

  world.expect_after_sync("03-22")
  expect world.calendars.events.size == 2
}

test "a cancellation follows a split that the user makes in two steps, with a sync between" {
  var world = synced(standup())
  world.edit_event("03-22 10:00", event => event.deleted = true)
  world.edit_series(series => series.rule = "FREQ=WEEKLY;COUNT=2")
  world.expect_after_sync("03-08")
  world.put(:series(Series { ..standup(start: "03-16 10:00"), id: "later", family: "standup" }))
  world.expect_after_sync("03-08, 03-16, 03-30")
}

test "a cancellation never passes to a meeting that was there all along" {
  var world = world_with(standup("FREQ=WEEKLY;BYDAY=MO,WE"))
  world.window.to = at("03-09 00:00")
  world.sync()
  world.edit_event("03-08 10:00", event => event.deleted = true)
  world.edit_series(series => series.rule = "FREQ=WEEKLY;BYDAY=WE")
  world.window.to = at("03-11 00:00")
  world.expect_after_sync("03-10")
}

test "a cancellation doesn't pass to a weekday that's added after its own was dropped" {
  var world = synced(standup("FREQ=WEEKLY;BYDAY=MO,WE;UNTIL=20270314"))
  world.edit_event("03-10 10:00", event => event.deleted = true)
  world.edit_series(series => series.rule = "FREQ=WEEKLY;BYDAY=MO;UNTIL=20270314")
  world.expect_after_sync("03-08")
  world.edit_series(series => series.rule = "FREQ=WEEKLY;BYDAY=MO,TH;UNTIL=20270314")
  world.expect_after_sync("03-08, 03-11")
}

test "a past cancellation whose weekday is dropped doesn't pass to one that's added later" {
  var world = synced(standup("FREQ=WEEKLY;BYDAY=MO,WE;UNTIL=20270314"))
  world.edit_event("03-08 10:00", event => event.deleted = true)
  world.sync()
  world.window.from = at("03-09 00:00")
  world.edit_series(series => series.rule = "FREQ=WEEKLY;BYDAY=WE;UNTIL=20270314")
  world.expect_after_sync("03-10")
  world.edit_series(series => series.rule = "FREQ=WEEKLY;BYDAY=WE,FR;UNTIL=20270314")
  world.expect_after_sync("03-10, 03-12")
  expect world.conflicts.is_empty()
}

test "a past cancellation follows its meeting again once its series is restored" {
  var world = synced(standup("FREQ=WEEKLY;COUNT=3"))
  world.edit_event("03-08 10:00", event => event.deleted = true)
  world.sync()
  is_past_when_deleted = each(true, false)
  for is_deleted in [true, false] {
    if is_deleted == is_past_when_deleted { world.window.from = at("03-09 00:00") }
    world.edit_series(series => series.deleted = is_deleted)
    world.sync()
  }

  world.edit_series(series => series.time = hour("03-03 10:00"))
  world.expect_after_sync("03-17")
}

test "a past cancellation isn't tied to a date that its series had left before it was deleted" {
  var world = synced(standup("FREQ=WEEKLY;COUNT=3"))
  world.edit_event("03-08 10:00", event => event.deleted = true)
  world.sync()
  world.window.from = at("03-10 00:00")
  world.edit_series(series => series.time = hour("03-02 10:00"))
  for is_deleted in [false, true, false] {
    world.edit_series(series => series.deleted = is_deleted)
    world.sync()
  }

  world.edit_series(series => series.time = hour("03-04 10:00"))
  world.expect_after_sync("03-18")
}

test "an edit is reported if it's lost to an exception that was left on its old date" {
  var world = synced(standup())
  world.edit_event("03-15 10:00", event => event.notes = "Agenda")
  world.edit_series(series => {
    series.exceptions[day("03-15")] = Exception { canceled: true }
    series.time = hour("03-02 10:00")
  })

  world.sync(max_writes: each(0..=2))
  world.expect_after_sync("03-09, 03-23, 03-30")
  expect not world.conflicts.is_empty()
  expect world.conflicts.all(found => found.series is none and found.event?.notes == "Agenda")
}

test "an exception that's left on a past date counts, but for no day that's added later" {
  var world = synced(standup("FREQ=WEEKLY;BYDAY=MO,WE;UNTIL=20270314"))
  world.edit_series(series => series.exceptions[day("03-08")] = Exception { canceled: true })
  world.window.from = at("03-09 00:00")
  (rules, agenda) = each(("TU,WE", "03-10"), ("WE TU,WE", "03-09, 03-10"))
  for days in rules.words() {
    world.edit_series(series => series.rule = "FREQ=WEEKLY;BYDAY={days};UNTIL=20270314")
    world.sync()
  }

  world.expect_after_sync(agenda)
}

// ## Many moves

// Each meeting is known here by its number in the series, which is how a calendar app moves it.

// A series' first date and rule, before and after it moves.
data Move { from: Date, old_rule: Text, to: Date, new_rule: Text }

const weekdays: [Str; 7] = ["MO", "TU", "WE", "TH", "FR", "SA", "SU"]

fn later(date: Date, days: Int) -> Date { date.plus_days(days) else panic("it's in range") }

// The rule's meetings are on the same days counted from its first, wherever that is.
fn plain_move(rule: Str, from: Date, days: Int) -> Move {
  Move { from, old_rule: rule, to: later(from, days), new_rule: rule }
}

fn any_weekday() -> Date { later(day("03-08"), each(0..7)) }

fn twice_a_week(first: Date) -> Text {
  "FREQ=WEEKLY;BYDAY={[0, 3].map(days => weekdays[later(first, days).weekday() - 1]).join(",")}"
}

fn monthly_move(from: Str, old_days: Str, to: Str, new_days: Str) -> Move {
  (old_rule, new_rule) = ("FREQ=MONTHLY;{old_days}", "FREQ=MONTHLY;{new_days}")
  Move { from: day(from), old_rule, to: day(to), new_rule }
}

const total = 4

fn series_from(first: Date, rule: Str, count: Int = total) -> Series {
  Series { ..standup("{rule};COUNT={count}"), time: timed(first.start_of_day() + 10h) }
}

fn try_reschedule(move: Move) {
  all_time = Window { from: at("01-01 00:00"), to: at("01-01 00:00") + 24h * 2000 }
  (before, after) = (series_from(move.from, move.old_rule), series_from(move.to, move.new_rule))
  slots = Schedule.of(after).slots_in(after, all_time)
  var world = World { window: all_time }
  world.put(:series(before))
  world.sync()

  (kept, canceled) = each((0, 0), (0, 3), (1, 1), (1, 2))
  copies = world.calendars.events.values()

  // A split is only followed this way for a week, and not under a daily rule.
  distance = (start_of(slots[kept].usual_time) - start_of(copies[kept].time.span())).seconds().abs()
  if kept > 0 and (move.old_rule.contains("DAILY") or distance > 7 * 24 * 3600) { return }

  world.put(:event(Event { ..copies[canceled], deleted: true }))
  world.sync()

  var moved = series_from(slots[kept].date, move.new_rule, total - kept)
  if each(true, false) {
    moved.exceptions[slots[canceled].date] = Exception { canceled: true }
  }

  if kept > 0 {
    world.put(:series(series_from(move.from, move.old_rule, kept)))
    moved = Series { ..moved, id: "later", family: "standup" }
  }

  world.put(:series(moved))
  world.sync()
  expect world.event_agenda() == world.series_agenda()
  expect world.calendars.events.size == total
  for number, copied in copies {
    time = if number < kept { copied.time.span() } else { slots[number].usual_time }
    now = world.calendars.events.get(copied.id)?.meeting()
    expect now?.time == if number == canceled { none } else { time }
  }
}

test "each copy follows its own meeting when a weekly series moves by a few days" {
  try_reschedule(plain_move("FREQ=WEEKLY", any_weekday(), each(-3, -2, -1, 1, 2, 3)))
}

test "each copy follows its own meeting when a series that meets twice a week moves" {
  from = any_weekday()
  to = later(from, each(-2, -1, 1, 2))
  try_reschedule(Move { from, old_rule: twice_a_week(from), to, new_rule: twice_a_week(to) })
}

test "each copy follows its own meeting when a series that skips days, weeks or months moves" {
  (rule, days) = each(
    ("FREQ=DAILY;INTERVAL=3", [-2, -1, 1, 2]),
    ("FREQ=WEEKLY;INTERVAL=2", [-7, -1, 3, 7]),
    ("FREQ=YEARLY", [-14, -8, 1, 21]),
  )
  try_reschedule(plain_move(rule, day(each("03-01", "03-21")), days[each(0..4)]))
}

test "a move of over half a period is followed if it leaves the meeting's week with no new date" {
  try_reschedule(plain_move("FREQ=WEEKLY;INTERVAL=2", day("03-01"), each(9, 13)))
}

test "each copy follows a monthly series into the month before or after" {
  try_reschedule(
    each(
      monthly_move("03-01", "BYMONTHDAY=1", "02-28", "BYMONTHDAY=28"),
      monthly_move("01-28", "BYMONTHDAY=28", "02-02", "BYMONTHDAY=2"),
      monthly_move("01-31", "BYMONTHDAY=-1", "02-01", "BYMONTHDAY=1"),
      monthly_move("01-15", "BYMONTHDAY=15,-1", "01-16", "BYMONTHDAY=16,1"),
      monthly_move("03-01", "BYDAY=1MO", "02-26", "BYDAY=-1FR"),
    )
  )
}

fn any_rule() -> Str? {
  each(
    none,
    "FREQ=DAILY;INTERVAL=3",
    "FREQ=DAILY;BYDAY=TU",
    "FREQ=WEEKLY",
    "FREQ=WEEKLY;BYDAY=MO,FR",
    "FREQ=MONTHLY",
    "FREQ=MONTHLY;BYDAY=1WE",
  )
}

test "whatever a rule becomes, one cancellation costs one meeting at most, and one near its own" {
  (old_rule, new_rule) = (any_rule() else return, any_rule())
  var world = World { window: Window { from: at("01-01 00:00"), to: at("05-01 00:00") } }
  world.put(:series(standup(old_rule, "01-25 10:00")))
  world.sync()
  canceled = world.calendars.events.values()[each(1, 2)]
  world.put(:event(Event { ..canceled, deleted: true }))
  world.sync()

  world.put(:series(standup(new_rule, each("01-25 10:00", "02-03 10:00", "02-23 10:00"))))
  world.sync()
  is_only_meeting = new_rule is none and world.series().time == canceled.time
  expect world.series().deleted == is_only_meeting
  expect world.event_agenda() == world.series_agenda()

  // Only a meeting that was and is monthly may be taken to have left its week.
  is_monthly = old_rule.contains("MONTHLY") and (new_rule else "").contains("MONTHLY")
  dates = world.series().exceptions.keys()
  expect dates.size <= 1
  for date in dates {
    days = time.days_between(time.date(start_of(canceled.time.span())), date).abs()
    expect days < if is_monthly { 31 } else { 7 }
  }
}

// Cancels a meeting on the series calendar, and then changes the series. `is_split` makes the
// change from the second meeting on, and `holder` is the series that the app leaves the exception
// in.
data Edits { old_rule: Text, new_rule: Text?, start: Text, is_split: Bool, holder: Text }

fn after_edits(edits: Edits, syncs_between: Bool, max_writes: Int = 1000) -> World {
  var world = World { window: Window { from: at("01-01 00:00"), to: at("04-15 00:00") } }
  world.put(:series(standup(edits.old_rule, "01-25 10:00")))
  world.sync()
  canceled = time.date(start_of(world.calendars.events.values()[2].time.span()))
  exceptions = Map.of_pairs([(canceled, Exception { canceled: true })])
  world.edit_series(series => series.exceptions = exceptions)
  if syncs_between { world.sync() }

  changed = standup(edits.new_rule, edits.start)
  if edits.is_split {
    world.put(:series(standup("{edits.old_rule};COUNT=1", "01-25 10:00")))
    world.put(:series(Series { ..changed, id: "later", family: "standup" }))
  } else {
    world.put(:series(changed))
  }

  world.edit_series(series => series.exceptions = exceptions, id: edits.holder)
  world.sync(max_writes)
  world.sync()
  world
}

test "whatever a series becomes, it makes no difference if a sync ran after its cancellation" {
  set_time_limit(120s)
  (is_split, holder) = each((false, "standup"), (true, "standup"), (true, "later"))
  edits = Edits {
    old_rule: any_rule() else return,
    new_rule: any_rule(),
    start: each("01-26 10:00", "02-01 11:00"),
    is_split,
    holder,
  }

  expected = after_edits(edits, syncs_between: true)
  actual = after_edits(edits, syncs_between: false, max_writes: each(1, 1000))
  expect actual.series_agenda() == expected.series_agenda()
  expect actual.event_agenda() == expected.event_agenda()
  expect actual.conflicts.is_empty() == expected.conflicts.is_empty()

  // It's remembered in the same way, so the two agree when the old rule comes back, too.
  agendas = [expected, actual].map(before => {
    var world = copy before
    world.put(:series(standup(edits.old_rule, "01-25 10:00")))
    world.sync()
    world.event_agenda()
  })

  expect agendas[0] == agendas[1]
}
