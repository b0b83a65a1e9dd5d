import ./samples { at, day, days, hour, office, standup }
import ./series { Exception }
import ./world { World, synced, world_with }
import ./conflicts

test "when a series moves to another weekday, its copies move, and a canceled one stays canceled" {
  var world = synced(standup())
  world.edit_event("03-15 10:00", event => event.deleted = true)
  world.edit_event("03-22 10:00", event => event.location = "Cafe")
  world.edit_series(series => series.time = hour("03-05 10:00"))
  world.sync(max_writes: each(0..=4))
  world.expect_after_sync("03-12, 03-26 Standup Cafe, 04-02")
  expect world.calendars.events.size == 4
}

test "a cancellation that has been synced follows its series" {
  var world = synced(standup("FREQ=WEEKLY;BYDAY=MO,WE;COUNT=6"))
  world.edit_event("03-10 10:00", event => event.deleted = true)
  world.sync()
  world.edit_series(series => {
    series.time = hour("03-02 10:00")
    series.rule = "FREQ=WEEKLY;BYDAY=TU,TH;COUNT=6"
  })

  world.expect_after_sync("03-09, 03-16, 03-18")
}

test "a cancellation follows its own meeting when the one before it has no copy" {
  var world = world_with(standup("FREQ=WEEKLY;BYDAY=MO,TH;COUNT=6"))
  world.window.from = at("03-10 00:00")
  world.sync()
  world.edit_event("03-11 10:00", event => event.deleted = true)
  if each(true, false) { world.sync() }
  world.edit_series(series => {
    series.time = hour("03-03 10:00")
    series.rule = "FREQ=WEEKLY;BYDAY=WE,SA;COUNT=6"
  })

  world.expect_after_sync("03-10, 03-17, 03-20")
}

test "a cancellation doesn't pass from a deleted series to the one that it was split from" {
  var world = world_with(standup("FREQ=WEEKLY;BYDAY=MO,TH;COUNT=3"))
  later = standup("FREQ=WEEKLY;BYDAY=TU,FR;COUNT=2", "03-12 10:00")
  world.put(:series(Series { ..later, id: "later", family: "standup" }))
  world.window.from = at("03-10 00:00")
  world.sync()
  world.edit_event("03-12 10:00", event => event.deleted = true)
  world.edit_series(series => series.deleted = true, id: "later")
  world.sync()
  expect world.series().exceptions.is_empty()
}

test "a cut-off meeting's cancellation doesn't pass to a later series that was there before" {
  (rule, cut, next) = each(
    ("FREQ=DAILY;INTERVAL=3", "03-11", "03-13"),
    ("FREQ=MONTHLY;BYMONTHDAY=8,24", "03-24", "04-07"),
  )
  var world = world_with(standup("{rule};COUNT=2", "03-08 10:00"))
  later = standup(rule.replace("8,24", "7,22"), "{next} 10:00")
  world.put(:series(Series { ..later, id: "later", family: "standup" }))
  world.window.to = at("{cut} 23:00")
  world.sync()
  world.edit_event("{cut} 10:00", event => event.deleted = true)
  world.edit_series(series => series.rule = "{rule};COUNT=1")
  world.sync()
  expect world.series("later").exceptions.is_empty()
}

test "a copy follows its own series before one that it was split from" {
  var world = world_with(standup("FREQ=WEEKLY;COUNT=2"))
  later = standup("FREQ=WEEKLY;COUNT=2", "03-12 10:00")
  world.put(:series(Series { ..later, id: "later", family: "standup" }))
  world.window.from = at("03-10 00:00")
  world.sync()
  world.edit_event("03-12 10:00", event => event.deleted = true)
  world.edit_series(series => series.time = hour("03-11 10:00"), id: "later")
  world.expect_after_sync("03-18")
}

test "a fortnightly series that was split can move back, and a canceled meeting stays canceled" {
  var world = synced(standup("FREQ=WEEKLY;INTERVAL=2;BYDAY=MO,TH", "03-08 10:00"))
  for (from, to) in [("03-11", "03-12"), ("03-22", "03-23"), ("03-25", "03-26")] {
    world.edit_event("{from} 10:00", event => event.time = hour("{to} 10:00"))
  }

  world.sync()
  world.edit_event("03-23 10:00", event => event.deleted = true)
  world.edit_series(id: world.calendars.series.keys()[1], change: series => {
    series.time = hour("03-11 10:00")
    series.rule = "FREQ=WEEKLY;INTERVAL=2;BYDAY=MO,TH"
  })

  world.expect_after_sync("03-08, 03-11, 03-25")
}

test "when Mondays become the Sundays before, just the canceled meeting is canceled" {
  var world = synced(standup(start: "03-08 10:00"))
  world.edit_event("03-15 10:00", event => event.deleted = true)
  world.sync()
  world.edit_series(series => {
    series.time = hour("03-07 10:00")
    if each(true, false) {
      series.exceptions = Map.of_pairs([(day("03-14"), Exception { canceled: true })])
    }
  })

  world.expect_after_sync("03-07, 03-21, 03-28")
}

test "a monthly meeting is followed within its month" {
  var world = synced(standup("FREQ=MONTHLY", "02-10 10:00"))
  world.edit_event("03-10 10:00", event => event.deleted = true)
  world.edit_series(series => series.time = hour("02-25 10:00"))
  world.expect_after_sync("")
}

test "a cancellation doesn't delete a series that becomes a single meeting on another day" {
  var world = synced(standup())
  world.edit_event("03-15 10:00", event => event.deleted = true)
  world.sync()
  world.put(:series(standup(none, "03-17 10:00")))
  world.expect_after_sync("03-17")
}

test "when a monthly series becomes weekly, a cancellation stays in its week" {
  var world = synced(standup("FREQ=MONTHLY", "01-25 10:00"))
  world.edit_event("03-25 10:00", event => event.deleted = true)
  world.sync()
  world.edit_series(series => series.rule = "FREQ=WEEKLY")
  world.expect_after_sync("03-08, 03-15, 03-29")
}

test "copies follow a series that the user splits" {
  (start, agenda) =
    each(("03-15 11:00", "03-08, 03-15 11:00, 03-29 11:00"), ("03-16 10:00", "03-08, 03-16, 03-30"))
  var world = synced(standup())
  world.edit_event("03-22 10:00", event => event.deleted = true)
  world.edit_series(series => series.rule = "FREQ=WEEKLY;COUNT=2")
  world.put(:series(Series { ..standup(start: start), id: "later", family: "standup" }))
  world.expect_after_sync(agenda)
  expect world.calendars.events.size == 4
}

test "copies follow a series that the user splits several times between syncs" {
  var world = synced(standup("FREQ=MONTHLY;BYMONTHDAY=10,24", "01-24 10:00"))
  world.edit_event("03-10 10:00", event => event.deleted = true)
  world.edit_series(series => series.rule = "FREQ=MONTHLY;BYMONTHDAY=10,24;COUNT=2")
  for date in ["02-22", "03-08", "03-22"] {
    part = standup("FREQ=MONTHLY;BYMONTHDAY=8,22;COUNT=1", "{date} 10:00")
    world.put(:series(Series { ..part, id: date, family: "standup" }))
  }

  world.expect_after_sync("03-22")
  expect world.calendars.events.size == 2
}

test "a cancellation follows a split that the user makes in two steps, with a sync between" {
  var world = synced(standup())
  world.edit_event("03-22 10:00", event => event.deleted = true)
  world.edit_series(series => series.rule = "FREQ=WEEKLY;COUNT=2")
  world.expect_after_sync("03-08")
  world.put(:series(Series { ..standup(start: "03-16 10:00"), id: "later", family: "standup" }))
  world.expect_after_sync("03-08, 03-16, 03-30")
}

test "a cancellation never passes to a meeting that was there all along" {
  var world = world_with(standup("FREQ=WEEKLY;BYDAY=MO,WE"))
  world.window.to = at("03-09 00:00")
  world.sync()
  world.edit_event("03-08 10:00", event => event.deleted = true)
  world.edit_series(series => series.rule = "FREQ=WEEKLY;BYDAY=WE")
  world.window.to = at("03-11 00:00")
  world.expect_after_sync("03-10")
}

test "a cancellation doesn't pass to a weekday that's added after its own was dropped" {
  var world = synced(standup("FREQ=WEEKLY;BYDAY=MO,WE;UNTIL=20270314"))
  world.edit_event("03-10 10:00", event => event.deleted = true)
  world.edit_series(series => series.rule = "FREQ=WEEKLY;BYDAY=MO;UNTIL=20270314")
  world.expect_after_sync("03-08")
  world.edit_series(series => series.rule = "FREQ=WEEKLY;BYDAY=MO,TH;UNTIL=20270314")
  world.expect_after_sync("03-08, 03-11")
}

test "a past cancellation whose weekday is dropped doesn't pass to one that's added later" {
  var world = synced(standup("FREQ=WEEKLY;BYDAY=MO,WE;UNTIL=20270314"))
  world.edit_event("03-08 10:00", event => event.deleted = true)
  world.sync()
  world.window.from = at("03-09 00:00")
  world.edit_series(series => series.rule = "FREQ=WEEKLY;BYDAY=WE;UNTIL=20270314")
  world.expect_after_sync("03-10")
  world.edit_series(series => series.rule = "FREQ=WEEKLY;BYDAY=WE,FR;UNTIL=20270314")
  world.expect_after_sync("03-10, 03-12")
  expect world.conflicts.is_empty()
}

test "a past cancellation follows its meeting again once its series is restored" {
  var world = synced(standup("FREQ=WEEKLY;COUNT=3"))
  world.edit_event("03-08 10:00", event => event.deleted = true)
  world.sync()
  is_past_when_deleted = each(true, false)
  for is_deleted in [true, false] {
    if is_deleted == is_past_when_deleted { world.window.from = at("03-09 00:00") }
    world.edit_series(series => series.deleted = is_deleted)
    world.sync()
  }

  world.edit_series(series => series.time = hour("03-03 10:00"))
  world.expect_after_sync("03-17")
}

test "a past cancellation isn't tied to a date that its series had left before it was deleted" {
  var world = synced(standup("FREQ=WEEKLY;COUNT=3"))
  world.edit_event("03-08 10:00", event => event.deleted = true)
  world.sync()
  world.window.from = at("03-10 00:00")
  world.edit_series(series => series.time = hour("03-02 10:00"))
  for is_deleted in [false, true, false] {
    world.edit_series(series => series.deleted = is_deleted)
    world.sync()
  }

  world.edit_series(series => series.time = hour("03-04 10:00"))
  world.expect_after_sync("03-18")
}

test "an edit is reported if it's lost to an exception that was left on its old date" {
  var world = synced(standup())
  world.edit_event("03-15 10:00", event => event.notes = "Agenda")
  world.edit_series(series => {
    series.exceptions[day("03-15")] = Exception { canceled: true }
    series.time = hour("03-02 10:00")
  })

  world.sync(max_writes: each(0..=2))
  world.expect_after_sync("03-09, 03-23, 03-30")
  expect not world.conflicts.is_empty()
  expect world.conflicts.all(found => found.series is none and found.event?.notes == "Agenda")
}

test "an exception that's left on a past date counts, but for no day that's added later" {
  var world = synced(standup("FREQ=WEEKLY;BYDAY=MO,WE;UNTIL=20270314"))
  world.edit_series(series => series.exceptions[day("03-08")] = Exception { canceled: true })
  world.window.from = at("03-09 00:00")
  (rules, agenda) = each(("TU,WE", "03-10"), ("WE TU,WE", "03-09, 03-10"))
  for days in rules.words() {
    world.edit_series(series => series.rule = "FREQ=WEEKLY;BYDAY={days};UNTIL=20270314")
    world.sync()
  }

  world.expect_after_sync(agenda)
}

test "the copy of a single meeting follows it to any date" {
  var world = synced(standup(none, "03-08 10:00"))
  world.edit_event("03-08 10:00", event => event.location = "Cafe")
  world.edit_series(series => series.time = hour("04-02 10:00"))
  world.expect_after_sync("04-02 Standup Cafe")
  expect world.calendars.events.size == 1
}

// Its meeting of 03-15 has been canceled, and a sync has run since it got this rule.
fn left_with(rule: Str?, start: Str) -> World {
  var world = synced(standup(start: start))
  world.edit_event("03-15 10:00", event => event.deleted = true)
  world.sync()
  world.put(:series(standup(rule, start)))
  world.sync()
  world
}

test "a series' only meeting can move to a canceled date, whether or not it has a copy" {
  rule: Str? = each(none, "FREQ=WEEKLY;COUNT=1", "FREQ=WEEKLY;UNTIL=20270314")
  start = if rule?.contains("UNTIL") == true { "03-08" } else { each("01-04", "03-08") }
  var world = left_with(rule, "{start} 10:00")
  world.put(:series(standup(rule.map(text => text.replace("0314", "0321")), "03-15 14:00")))
  world.sync(max_writes: each(0..=2))
  world.expect_after_sync("03-15 14:00")
}

test "an only meeting's event can move to a canceled date before a sync finds the rule gone" {
  var world = synced(standup(start: "03-08 10:00"))
  if each(true, false) {
    world.edit_event("03-15 10:00", event => event.deleted = true)
  }

  world.sync()
  world.put(:series(standup(none, "03-08 10:00")))
  world.edit_event("03-08 10:00", event => event.time = hour("03-15 14:00"))
  world.sync(max_writes: each(0..=2))
  world.expect_after_sync("03-15 14:00")
  expect world.calendars.events.get("bridge-2027-03-08-1-standup")?.deleted == false
}

test "an only meeting can move on from a date that the other half of its split has canceled" {
  rule: Str? = each(none, "FREQ=WEEKLY;COUNT=1")
  var world = synced(standup(rule, "03-15 10:00"))
  world.put(:series(Series {
    ..standup("FREQ=WEEKLY;COUNT=1", "03-23 10:00"),
    id: "later",
    family: "standup",
    exceptions: Map.of_pairs([(day("03-15"), Exception { canceled: true })]),
  }))

  world.sync()
  world.put(:series(standup(rule, "03-17 10:00")))
  world.expect_after_sync("03-17, 03-23")
}

test "a past cancellation spares an only meeting, and still conflicts with an edit of its own" {
  var world = synced(standup(start: "03-08 10:00"))
  world.window.from = at("03-16 00:00")
  world.edit_event("03-15 10:00", event => event.deleted = true)
  world.edit_series(series => series.rule = "FREQ=WEEKLY;COUNT=1")
  world.sync()
  if each(true, false) {
    world.edit_series(series => series.time = hour("03-17 10:00"))
    return world.expect_after_sync("03-17")
  }

  world.put(:series(standup("FREQ=WEEKLY;COUNT=2", "03-10 10:00")))
  world.expect_after_sync("")
  expect world.conflicts.any(conflict => conflict.series?.time == hour("03-17 10:00").span())
}

test "a cancellation counts again when a series with one meeting gets more" {
  var world = left_with(each(none, "FREQ=WEEKLY;COUNT=1"), "03-08 10:00")
  world.put(:series(standup(start: "03-08 10:00")))
  world.expect_after_sync("03-08, 03-22, 03-29")
}

test "a canceled meeting stays canceled if it's all that the user leaves of its series" {
  var world = left_with("FREQ=WEEKLY", "03-08 10:00")
  world.put(:series(standup(each(none, "FREQ=WEEKLY;COUNT=1"), "03-15 10:00")))
  world.expect_after_sync("")
}

test "a meeting that's already on both calendars isn't doubled" {
  var world = world_with(standup())
  world.add_event("by-hand", "Standup", hour("03-15 10:00"))
  world.edit_event("03-15 10:00", event => event.location = "Cafe")
  world.sync(max_writes: each(0..=2))
  world.expect_after_sync("03-08, 03-15 Standup Cafe, 03-22, 03-29")
  expect world.calendars.series.size == 1 and world.calendars.events.size == 4
}

test "a copy that loses its note is still known for a copy" {
  var world = synced(standup())
  world.edit_event("03-15 10:00", event => {
    event.bridge = none
    event.title = "Review"
  })

  world.edit_event("03-22 10:00", event => {
    event.bridge = none
    event.deleted = true
  })

  expect conflicts.find(Pairing.of(world.calendars, world.window)).size == 2
  world.expect_after_sync("03-08, 03-15, 03-29")
  expect world.calendars.series.size == 1 and world.calendars.events.size == 4
}

test "an event of the user's isn't copied again when both notes are lost" {
  var world = synced(standup("FREQ=WEEKLY;COUNT=1"))
  world.add_event("lunch", "Lunch", hour("03-10 12:00"))
  world.sync()
  world.edit_event("03-10 12:00", event => event.bridge = none)
  world.edit_series(series => {
    series.bridge = none
    series.title = "Brunch"
  }, id: "bridge-event-lunch")

  world.expect_after_sync("03-10 12:00 Brunch")
}

test "an event of the user's that lost both notes isn't copied again while its series is skipped" {
  var world = synced(standup("FREQ=WEEKLY;COUNT=1"))
  world.add_event("lunch", "Lunch", hour("03-10 12:00"))
  world.sync()
  world.edit_event("03-10 12:00", event => event.bridge = none)
  world.edit_series(series => {
    series.bridge = none
    series.rule = "FREQ=HOURLY"
  }, id: "bridge-event-lunch")

  world.sync()
  expect world.written.is_empty()
}

test "once a split has been synced, either half goes on while the other can't be read" {
  var world = synced(standup("FREQ=WEEKLY;COUNT=2"))
  world.put(:series(Series { ..standup(start: "03-16 10:00"), id: "later", family: "standup" }))
  world.window.to = at("04-10 00:00")
  world.sync()

  world.window.to = at("04-14 00:00")
  for date in ["03-08", "03-16"] {
    world.edit_event("{date} 10:00", event => event.deleted = true)
  }

  (spoiled, other) = each(("standup", "later"), ("later", "standup"))
  world.mark_unreadable(:series(spoiled))
  world.sync()
  expect world.series(spoiled).exceptions.is_empty() and world.series(other).exceptions.size == 1
  expect world.event_agenda().ends_with("04-13") == (other == "later")
}

test "a week isn't unclear just because the other half of its split couldn't be read before" {
  var world = synced(standup("FREQ=WEEKLY;BYDAY=MO,TH;COUNT=3"))
  world.put(:series(Series { ..standup(start: "03-12 10:00"), id: "later", family: "standup" }))
  world.edit_event("03-08 10:00", event => event.deleted = true)
  world.sync()
  world.mark_unreadable(:series("later"))
  world.sync()

  world.calendars.flaws = Map()
  world.put(:series(standup("FREQ=WEEKLY;BYDAY=TU,FR;COUNT=3", "03-02 10:00")))
  world.expect_after_sync("03-12, 03-19, 03-26, 04-02")
  expect world.conflicts.is_empty()
}

test "the second half of a split waits for its first to be readable, and isn't made twice" {
  var world = synced(standup())
  world.edit_event("03-22 10:00", event => event.time = hour("03-23 10:00"))
  world.edit_event("03-29 10:00", event => event.time = hour("03-30 10:00"))
  parts = each(1, 2)
  world.sync(max_writes: parts)
  world.mark_unreadable(:series(world.calendars.series.keys()[parts - 1]))
  world.sync()
  expect world.written.all(write => write.item is :event(_) and write.changes.is_empty())

  world.calendars.flaws = Map()
  world.expect_after_sync("03-08, 03-15, 03-23, 03-30")
}

test "a new event only waits for an unreadable series if it may be one of its meetings" {
  var world = world_with(standup())
  world.mark_unreadable(:series("standup"))
  world.add_event("monday", "Standup", hour("03-15 10:00"))
  world.add_event("tuesday", "Standup", hour("03-16 10:00"))
  world.sync()
  expect world.calendars.series.keys() == ["standup", "bridge-event-tuesday"]
}

test "a new event waits for an all-day series' timed meeting that's on another date in UTC" {
  var series = office()
  series.exceptions[day("03-15")] = Exception { time: hour("03-16 01:00") }
  var world = world_with(series)
  world.mark_unreadable(:series("office"))
  world.add_event("evening", "Office", hour("03-16 01:00"))
  world.add_event("monday", "Office", days("03-22", "03-23"))
  world.sync()
  expect world.written.is_empty()
}

test "a new half of a split isn't copied while the old one's rule isn't understood" {
  var world = synced(standup())
  world.edit_series(series => series.rule = "FREQ=HOURLY")
  world.put(:series(Series { ..standup(start: "03-16 10:00"), id: "later", family: "standup" }))
  world.sync()
  expect world.written.is_empty()
}

test "a copy's id gives back its series and date" (series: Text, date: Date, number: u16) {
  found = link.from_copy_id(link.copy_id(series, date, number))
  expect found?.series == series and found?.date == date
}

expect link.from_copy_id("bridge-club-night") is none
