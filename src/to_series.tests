import time { Date }
import ./meeting { Window }
import ./samples { all_day, at, day, days, hour, office, short, standup, start_of, timed }
import ./series { Exception }
import ./world { World, synced, world_with }

test "an edit to one event becomes an exception, with only the fields that changed" {
  var world = synced(standup())
  world.edit_event("03-15 10:00", event => event.time = hour("03-16 14:00"))
  world.expect_after_sync("03-08, 03-16 14:00, 03-22, 03-29")
  expect world.series().exceptions
    == Map.of_pairs([(day("03-15"), Exception { time: hour("03-16 14:00") })])

  world.edit_series(series => series.title = "Review")
  world.expect_after_sync("03-08 Review, 03-16 14:00 Review, 03-22 Review, 03-29 Review")
}

test "an event that's moved out of the window and back leaves no exception" {
  var world = synced(standup())
  world.edit_event("03-15 10:00", event => event.time = hour("11-15 10:00"))
  world.expect_after_sync("03-08, 03-22, 03-29")
  world.edit_event("11-15 10:00", event => event.time = hour("03-15 10:00"))
  world.expect_after_sync("03-08, 03-15, 03-22, 03-29")
  expect world.series().exceptions.is_empty()
}

test "canceling events, even every one in the window, leaves the series going" {
  var world = synced(standup(start: "03-08 10:00"))
  for date in ["03-08", "03-15", "03-22", "03-29"] {
    world.edit_event("{date} 10:00", event => event.deleted = true)
  }

  world.expect_after_sync("")
  world.window.to = at("04-13 00:00")
  world.expect_after_sync("04-05, 04-12")
}

test "a cancellation beats an edit on the other calendar" {
  var world = synced(standup())
  world.edit_event("03-08 10:00", event => event.deleted = true)
  world.edit_event("03-15 10:00", event => event.title = "Review")
  world.edit_series(series => {
    series.exceptions[day("03-08")] = Exception { title: "Review" }
    series.exceptions[day("03-15")] = Exception { canceled: true }
  })

  world.expect_after_sync("03-22, 03-29")
}

test "a canceled meeting stays canceled when its series loses its exceptions" {
  var world = synced(standup())
  world.edit_event("03-15 10:00", event => event.deleted = true)
  world.sync(max_writes: each(0..=2))
  world.edit_series(series => {
    series.exceptions = Map()
    series.time = hour("03-01 11:00")
  })

  world.expect_after_sync("03-08 11:00, 03-22 11:00, 03-29 11:00")
}

test "a canceled meeting stays canceled when its rule loses the date and gets it back" {
  var world = synced(standup())
  world.edit_event("03-29 10:00", event => event.deleted = true)
  world.edit_series(series => series.rule = "FREQ=WEEKLY;COUNT=3")
  world.expect_after_sync("03-08, 03-15")
  world.edit_series(series => series.rule = "FREQ=WEEKLY")
  world.expect_after_sync("03-08, 03-15, 03-22")
}

test "a canceled event that's restored is canceled again" {
  var world = synced(standup())
  world.edit_event("03-15 10:00", event => event.deleted = true)
  world.sync()
  for event in world.calendars.events.values() {
    world.put(:event(Event { ..event, deleted: false }))
  }

  world.expect_after_sync("03-08, 03-22, 03-29")
}

test "an edit that's undone after a sync was cut short stays undone" {
  var world = synced(standup())
  world.edit_event("03-15 10:00", event => event.title = "Review")
  world.sync(max_writes: 1)
  world.edit_event("03-15 10:00", event => event.title = "Standup")
  world.expect_after_sync("03-08, 03-15, 03-22, 03-29")
}

test "receipts don't pile up" {
  var world = synced(standup())
  for title in ["a", "b", "c"] {
    world.edit_event("03-15 10:00", event => event.title = title)
    world.sync()
    expect world.series().bridge?.receipts.size == 1
  }
}

fn synced_with_lunch() -> World {
  var world = synced(standup("FREQ=WEEKLY;COUNT=2"))
  world.add_event("lunch", "Lunch", hour("03-10 12:00"))
  world.add_event("far", "Far off", hour("09-10 12:00"))
  world.sync(max_writes: each(1, 2))
  world
}

test "a new event in the window is copied once, and its copy isn't copied back" {
  var world = synced_with_lunch()
  world.expect_after_sync("03-08, 03-10 12:00 Lunch")
  expect world.calendars.series.size == 2 and world.calendars.events.size == 3
}

test "a single meeting can be moved from either side, and needs no exception" {
  var world = synced_with_lunch()
  world.edit_event("03-10 12:00", event => event.time = hour("03-25 12:00"))
  world.expect_after_sync("03-08, 03-25 12:00 Lunch")
  expect world.series("bridge-event-lunch").exceptions.is_empty()

  world.edit_series(series => series.time = hour("03-11 13:00"), id: "bridge-event-lunch")
  world.expect_after_sync("03-08, 03-11 13:00 Lunch")
  expect world.calendars.series.size == 2 and world.calendars.events.size == 3
}

test "a single meeting can be canceled from either side" {
  var world = synced_with_lunch()
  if each(true, false) {
    world.edit_event("03-10 12:00", event => event.deleted = true)
    world.edit_series(series => series.time = hour("03-20 13:00"), id: "bridge-event-lunch")
  } else {
    world.edit_series(series => series.deleted = true, id: "bridge-event-lunch")
  }

  world.expect_after_sync("03-08")
  expect world.series("bridge-event-lunch").deleted
}

test "a duplicate that the user makes of a copy is a new event" {
  var world = synced(standup("FREQ=WEEKLY;COUNT=2"))
  original = world.calendars.events.values()[0]
  world.put(:event(Event { ..original, id: "duplicate", time: hour("03-09 10:00") }))
  world.expect_after_sync("03-08, 03-09")
}

fn World.move_to_tuesday(edit self, mondays: [Str]) {
  for monday in mondays {
    @edit_event("{monday} 10:00", event => event.time = timed(at("{monday} 10:00") + 28h))
  }
}

test "moving all later meetings splits the series, wherever the sync is cut short" {
  var world = synced(standup())
  world.move_to_tuesday(["03-15", "03-29"])
  world.edit_event("03-22 10:00", event => event.deleted = true)
  world.edit_event("03-30 14:00", event => event.location = "Cafe")
  world.window.to = at("04-08 00:00")
  world.sync(max_writes: each(0..=6))
  world.expect_after_sync("03-08, 03-16 14:00, 03-30 14:00 Standup Cafe, 04-06 14:00")
  expect world.calendars.series.size == 2 and world.calendars.events.size == 5
}

test "moving every meeting of a series moves the series" {
  var world = synced(standup(start: "03-22 10:00"))
  world.move_to_tuesday(["03-22", "03-29"])
  world.window.to = at("04-08 00:00")
  world.expect_after_sync("03-23 14:00, 03-30 14:00, 04-06 14:00")
  expect world.calendars.series.size == 1 and world.series().exceptions.is_empty()
}

test "meetings that move one at a time split the series when the last has moved" {
  var world = synced(standup())
  for monday in ["03-15", "03-22", "03-29"] {
    expect world.calendars.series.size == 1
    world.move_to_tuesday([monday])
    world.sync()
  }

  expect world.series().rule == "FREQ=WEEKLY;COUNT=2"
  expect world.calendars.series.all((_, series) => series.exceptions.is_empty())
}

test "exceptions that were made on the series calendar don't split it" {
  var world = synced(standup())
  world.edit_series(series => {
    series.exceptions[day("03-22")] = Exception { time: hour("03-23 14:00") }
    series.exceptions[day("03-29")] = Exception { time: hour("03-30 14:00") }
  })

  world.edit_event("03-08 10:00", event => event.time = hour("03-08 11:00"))
  world.expect_after_sync("03-08 11:00, 03-15, 03-23 14:00, 03-30 14:00")
  expect world.calendars.series.size == 1
}

test "the second half of a split stays deleted" {
  var world = synced(standup())
  world.move_to_tuesday(["03-22", "03-29"])
  world.sync(max_writes: 2)
  world.edit_series(series => series.deleted = true, id: world.calendars.series.keys()[1])
  world.expect_after_sync("03-08, 03-15")
}

test "moving the first half of a split to an earlier weekday adds no meeting" {
  var world = synced(standup(start: "03-03 10:00"))
  world.edit_event("03-24 10:00", event => event.time = hour("03-25 10:00"))
  world.edit_event("03-31 10:00", event => event.time = hour("04-01 10:00"))
  world.sync()
  world.edit_series(series => series.time = hour("03-01 10:00"))
  world.expect_after_sync("03-08, 03-15, 03-25, 04-01")
}

test "an edit that loses to a cancellation is reported, even just after half of a split" {
  var world = synced(standup())
  world.edit_series(series => series.exceptions[day("03-22")] = Exception { canceled: true })
  world.move_to_tuesday(["03-15", "03-29"])
  world.sync(max_writes: 1)
  world.edit_event("03-22 10:00", event => event.notes = "Agenda")
  world.expect_after_sync("03-08, 03-16 14:00, 03-30 14:00")
  expect world.conflicts.any(conflict => conflict.event?.notes == "Agenda")
}

// The random histories keep each meeting near its date. These moves take it past its neighbors.
test "a split keeps each meeting and each cancellation, however far the meetings move" {
  rule = each(
    "FREQ=DAILY",
    "FREQ=DAILY;INTERVAL=2;BYDAY=MO,TU,FR",
    "FREQ=WEEKLY;BYDAY=MO,WE,FR",
    "FREQ=WEEKLY;INTERVAL=2;BYDAY=MO,SU",
  )
  (days, from) = (each(-7, -2, -1, 1, 2, 8), each(0, 1, 2))
  series = standup("{rule};COUNT=9", "03-15 10:00")
  var world = world_with(series)
  everything = Window { ..world.window, to: at("12-01 00:00") }
  slots = Schedule.of(series).slots_in(series, everything)

  // Six meetings have copies. One of those is canceled, and so is one that has none.
  world.window.to = start_of(slots[6].usual_time)
  world.edit_series(edited => edited.exceptions[slots[7].date] = Exception { canceled: true })
  world.sync()

  // The meetings with no copies only move if a second half can begin at one of the first four.
  is_split = from == 0 or [1, 2, 3].any(number => {
    number >= from and time.days_between(slots[number].date, slots[number - 1].date) <= days
  })

  times = List.filled_by(9, number => {
    is_moved = number >= from and (number < 6 or is_split)
    timed(start_of(slots[number].usual_time) + if is_moved { 24h * days } else { 0h })
  })

  for number, event in world.calendars.events.values() {
    world.put(:event(Event { ..event, time: times[number], deleted: number == 4 }))
  }

  world.sync(max_writes: each(1, 2, 4))
  world.window = everything
  left = [0, 1, 2, 3, 5, 6, 8].map(number => short(times[number].span()).replace(" 10:00", ""))
  world.expect_after_sync(left.sorted().join(", "))
  expect world.conflicts.is_empty()
}

// ## All-day meetings

// Gives each copy from `from` on a time of this kind, some days after the date that the rule gave.
fn World.retime_copies(edit self, from: Str, is_all_day: Bool, late: Int) {
  for event in @calendars.events.values() {
    date = event.link()?.date else panic("it's a copy")
    if date < day(from) { continue }
    @put(:event(Event {
      ..event,
      time: time_on(date.plus_days(late) else panic("it's in range"), is_all_day),
    }))
  }
}

fn time_on(date: Date, is_all_day: Bool) -> Time {
  if is_all_day { all_day(date) } else { timed(date.start_of_day() + 10h) }
}

test "making copies all-day or timed never splits or moves a series, and nor does moving those" {
  (is_all_day, from) = (each(false, true), each("03-08", "03-15"))
  zone: Text? = if is_all_day { none } else { "UTC" }
  series = Series { ..office(), time: time_on(day("03-08"), is_all_day), zone }
  var world = synced(series)

  // They become the other kind, then move, and then become their series' kind again.
  for (kind, late) in [(not is_all_day, each(0, 1)), (not is_all_day, 2), (is_all_day, 3)] {
    world.retime_copies(from, kind, late)
    agenda = world.event_agenda()
    world.sync(max_writes: each(1, 1000))
    world.expect_after_sync(agenda)

    now = world.series("office")
    expect world.calendars.series.size == 1 and (now.rule, now.time) == (series.rule, series.time)
    expect now.exceptions.size == if from == "03-08" { 4 } else { 3 }
  }
}

test "a split leaves an earlier copy that was made all-day as an exception" {
  var world = synced(standup())
  world.edit_event("03-15 10:00", event => event.time = days("03-15", "03-16"))
  world.move_to_tuesday(["03-22", "03-29"])
  world.expect_after_sync("03-08, 03-15 to 03-16, 03-23 14:00, 03-30 14:00")
  expect world.series().rule == "FREQ=WEEKLY;COUNT=3" and world.series().exceptions.size == 1
}

test "an all-day series just moves if its very first meeting gets longer too" {
  var world = synced(Series { ..office(), time: days("03-22", "03-23") })
  for event in world.calendars.events.values() {
    world.put(:event(Event { ..event, time: all_day(time.date(start_of(event.time.span())), 9) }))
  }

  world.expect_after_sync("03-22 to 03-31 Office, 03-29 to 04-07 Office")
  expect world.calendars.series.size == 1 and world.series("office").time == days("03-22", "03-31")
}

test "the second half of a split keeps its clocks if the first is made all-day before it's made" {
  var world = synced(Series { ..standup(start: "03-02 01:00"), zone: "America/Phoenix" })
  world.edit_event("03-23 01:00", event => event.time = hour("03-23 02:00"))
  world.edit_event("03-30 01:00", event => event.time = hour("03-30 02:00"))
  world.sync(max_writes: 1)
  world.edit_series(series => {
    series.time = days("03-01", "03-02")
    series.zone = each(none, "Mars/Olympus", "UTC")
  })

  world.expect_after_sync("03-08 to 03-09, 03-15 to 03-16, 03-23 02:00, 03-30 02:00")
  expect world.calendars.series.values()[1].zone == "America/Phoenix"
  expect world.calendars.events.size == 4 and world.conflicts.is_empty()
}

test "a second half that was noted with no zone gets UTC if the first is made all-day" {
  var world = synced(standup())
  world.move_to_tuesday(["03-22", "03-29"])
  world.sync(max_writes: 1)
  world.edit_series(series => {
    if edit series.bridge is some(note) and edit note.successor is some(next) { next.zone = none }
    series.time = days("03-01", "03-02")
    series.zone = none
  })

  world.expect_after_sync("03-08 to 03-09, 03-15 to 03-16, 03-23 14:00, 03-30 14:00")
}
