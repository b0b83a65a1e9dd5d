import ./samples { at, day, hour, standup }
import ./series { Exception, Series }
import ./world { World, synced }

test "the copy of a single meeting follows it to any date" {
  var world = synced(standup(none, "03-08 10:00"))
  world.edit_event("03-08 10:00", event => event.location = "Cafe")
  world.edit_series(series => series.time = hour("04-02 10:00"))
  world.expect_after_sync("04-02 Standup Cafe")
  expect world.calendars.events.size == 1
}

// Its meeting of 03-15 has been canceled, and a sync has run since it got this rule.
fn left_with(rule: Str?, start: Str) -> World {
  var world = synced(standup(start: start))
  world.edit_event("03-15 10:00", event => event.deleted = true)
  world.sync()
  world.put(:series(standup(rule, start)))
  world.sync()
  world
}

test "a series' only meeting can move to a canceled date, whether or not it has a copy" {
  rule: Str? = each(none, "FREQ=WEEKLY;COUNT=1", "FREQ=WEEKLY;UNTIL=20270314")
  start = if rule?.contains("UNTIL") == true { "03-08" } else { each("01-04", "03-08") }
  var world = left_with(rule, "{start} 10:00")
  world.put(:series(standup(rule.map(text => text.replace("0314", "0321")), "03-15 14:00")))
  world.sync(max_writes: each(0..=2))
  world.expect_after_sync("03-15 14:00")
}

test "an only meeting's event can move to a canceled date before a sync finds the rule gone" {
  var world = synced(standup(start: "03-08 10:00"))
  if each(true, false) {
    world.edit_event("03-15 10:00", event => event.deleted = true)
  }

  world.sync()
  world.put(:series(standup(none, "03-08 10:00")))
  world.edit_event("03-08 10:00", event => event.time = hour("03-15 14:00"))
  world.sync(max_writes: each(0..=2))
  world.expect_after_sync("03-15 14:00")
  expect world.calendars.events.get("bridge-2027-03-08-1-standup")?.deleted == false
}

test "an only meeting can move on from a date that the other half of its split has canceled" {
  rule: Str? = each(none, "FREQ=WEEKLY;COUNT=1")
  var world = synced(standup(rule, "03-15 10:00"))
  world.put(:series(Series {
    ..standup("FREQ=WEEKLY;COUNT=1", "03-23 10:00"),
    id: "later",
    family: "standup",
    exceptions: Map.of_pairs([(day("03-15"), Exception { canceled: true })]),
  }))

  world.sync()
  world.put(:series(standup(rule, "03-17 10:00")))
  world.expect_after_sync("03-17, 03-23")
}

test "a past cancellation spares an only meeting, and still conflicts with an edit of its own" {
  var world = synced(standup(start: "03-08 10:00"))
  world.window.from = at("03-16 00:00")
  world.edit_event("03-15 10:00", event => event.deleted = true)
  world.edit_series(series => series.rule = "FREQ=WEEKLY;COUNT=1")
  world.sync()
  if each(true, false) {
    world.edit_series(series => series.time = hour("03-17 10:00"))
    return world.expect_after_sync("03-17")
  }

  world.put(:series(standup("FREQ=WEEKLY;COUNT=2", "03-10 10:00")))
  world.expect_after_sync("")
  expect world.conflicts.any(conflict => conflict.series?.time == hour("03-17 10:00").span())
}

test "a cancellation counts again when a series with one meeting gets more" {
  var world = left_with(each(none, "FREQ=WEEKLY;COUNT=1"), "03-08 10:00")
  world.put(:series(standup(start: "03-08 10:00")))
  world.expect_after_sync("03-08, 03-22, 03-29")
}

test "a canceled meeting stays canceled if it's all that the user leaves of its series" {
  var world = left_with("FREQ=WEEKLY", "03-08 10:00")
  world.put(:series(standup(each(none, "FREQ=WEEKLY;COUNT=1"), "03-15 10:00")))
  world.expect_after_sync("")
}
