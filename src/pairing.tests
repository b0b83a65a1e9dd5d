import ./samples { at, hour, standup }
import ./world { synced, world_with }

test "when a series moves to another weekday, its copies move, and a canceled one stays canceled" {
  var world = synced(standup())
  world.edit_event("03-15 10:00", event => event.deleted = true)
  world.edit_event("03-22 10:00", event => event.location = "Cafe")
  world.edit_series(series => series.time = hour("03-05 10:00"))
  world.sync(max_writes: each(0..=4))
  world.expect_after_sync("03-12, 03-26 Standup Cafe, 04-02")
  expect world.calendars.events.size == 4
}

test "a cancellation that has been synced follows its series too" {
  var world = synced(standup("FREQ=WEEKLY;BYDAY=MO,WE;COUNT=6"))
  world.edit_event("03-10 10:00", event => event.deleted = true)
  world.sync()
  world.edit_series(series => {
    series.time = hour("03-02 10:00")
    series.rule = "FREQ=WEEKLY;BYDAY=TU,TH;COUNT=6"
  })

  world.expect_after_sync("03-09, 03-16, 03-18")
}

test "a monthly meeting is followed within its month" {
  var world = synced(standup("FREQ=MONTHLY", "02-10 10:00"))
  world.edit_event("03-10 10:00", event => event.deleted = true)
  world.edit_series(series => series.time = hour("02-25 10:00"))
  world.expect_after_sync("")
}

test "copies follow a series that the user splits" {
  (start, agenda) =
    each(("03-15 11:00", "03-08, 03-15 11:00, 03-29 11:00"), ("03-16 10:00", "03-08, 03-16, 03-30"))
  var world = synced(standup())
  world.edit_event("03-22 10:00", event => event.deleted = true)
  world.edit_series(series => series.rule = "FREQ=WEEKLY;COUNT=2")
  world.put(:series(Series { ..standup(start: start), id: "later", family: "standup" }))
  world.expect_after_sync(agenda)
  expect world.calendars.events.size == 4
}

test "a cancellation never passes to a meeting that was there all along" {
  var world = world_with(standup("FREQ=WEEKLY;BYDAY=MO,WE"))
  world.window.to = at("03-09 00:00")
  world.sync()
  world.edit_event("03-08 10:00", event => event.deleted = true)
  world.edit_series(series => series.rule = "FREQ=WEEKLY;BYDAY=WE")
  world.window.to = at("03-11 00:00")
  world.expect_after_sync("03-10")
}

test "a cancellation doesn't pass to a weekday that's added after its own was dropped" {
  var world = synced(standup("FREQ=WEEKLY;BYDAY=MO,WE;UNTIL=20270314"))
  world.edit_event("03-10 10:00", event => event.deleted = true)
  world.edit_series(series => series.rule = "FREQ=WEEKLY;BYDAY=MO;UNTIL=20270314")
  world.expect_after_sync("03-08")
  world.edit_series(series => series.rule = "FREQ=WEEKLY;BYDAY=MO,TH;UNTIL=20270314")
  world.expect_after_sync("03-08, 03-11")
}

test "the copy of a single meeting follows it to any date" {
  var world = synced(standup(none, "03-08 10:00"))
  world.edit_event("03-08 10:00", event => event.location = "Cafe")
  world.edit_series(series => series.time = hour("04-02 10:00"))
  world.expect_after_sync("04-02 Standup Cafe")
  expect world.calendars.events.size == 1
}
