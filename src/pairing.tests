import ./samples { hour, standup }
import ./world { synced, world_with }
import ./conflicts
import ./link

test "a meeting that's already on both calendars isn't doubled" {
  var world = world_with(standup())
  world.add_event("by-hand", "Standup", hour("03-15 10:00"))
  world.edit_event("03-15 10:00", event => event.location = "Cafe")
  world.sync(max_writes: each(0..=2))
  world.expect_after_sync("03-08, 03-15 Standup Cafe, 03-22, 03-29")
  expect world.calendars.series.size == 1 and world.calendars.events.size == 4
}

test "a copy that loses its note is still known for a copy" {
  var world = synced(standup())
  world.edit_event("03-15 10:00", event => {
    event.bridge = none
    event.title = "Review"
  })

  world.edit_event("03-22 10:00", event => {
    event.bridge = none
    event.deleted = true
  })

  expect conflicts.find(Pairing.of(world.calendars, world.window)).size == 2
  world.expect_after_sync("03-08, 03-15, 03-29")
  expect world.calendars.series.size == 1 and world.calendars.events.size == 4
}

test "an event of the user's isn't copied again when both notes are lost" {
  var world = synced(standup("FREQ=WEEKLY;COUNT=1"))
  world.add_event("lunch", "Lunch", hour("03-10 12:00"))
  world.sync()
  world.edit_event("03-10 12:00", event => event.bridge = none)
  world.edit_series(series => {
    series.bridge = none
    series.title = "Brunch"
  }, id: "bridge-event-lunch")

  world.expect_after_sync("03-10 12:00 Brunch")
}

test "an event of the user's that lost both notes isn't copied again while its series is skipped" {
  var world = synced(standup("FREQ=WEEKLY;COUNT=1"))
  world.add_event("lunch", "Lunch", hour("03-10 12:00"))
  world.sync()
  world.edit_event("03-10 12:00", event => event.bridge = none)
  world.edit_series(series => {
    series.bridge = none
    series.rule = "FREQ=HOURLY"
  }, id: "bridge-event-lunch")

  world.sync()
  expect world.written.is_empty()
}

test "a copy's id gives back its series and date" (series: Text, date: Date, number: u16) {
  found = link.from_copy_id(link.copy_id(series, date, number))
  expect found?.series == series and found?.date == date
}

expect link.from_copy_id("bridge-club-night") is none
