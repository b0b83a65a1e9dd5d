import ./samples { at, day, hour, standup }
import ./series { Exception }
import ./world { synced, world_with }
import ./plan

test "each meeting in the window is copied once, even by a sync that's cut short" {
  var world = world_with(standup())
  world.sync(max_writes: each(0..=4))
  world.expect_after_sync("03-08, 03-15, 03-22, 03-29")
  expect world.calendars.events.size == 4
}

test "a meeting is copied when the window reaches it" {
  var world = synced(standup())
  world.window.to = at("04-06 00:00")
  world.expect_after_sync("03-08, 03-15, 03-22, 03-29, 04-05")
  expect world.written.size == 1
}

test "a canceled meeting isn't copied" {
  var series = standup()
  series.exceptions[day("03-15")] = Exception { canceled: true }
  expect synced(series).calendars.events.size == 3
}

test "a series that can't be expanded is skipped, and its copies stay" {
  var world = synced(standup())
  world.edit_series(series => series.rule = "FREQ=HOURLY")
  world.sync()
  expect world.written.is_empty()
  expect plan.next(world.calendars, world.window).skipped.keys() == [:series("standup")]
}

test "an edit to a series reaches each coming copy, and leaves the past alone" {
  var world = synced(standup())
  world.window.from = at("03-09 00:00")
  world.edit_series(series => {
    series.title = "Review"
    series.time = hour("03-01 11:00")
  })

  world.expect_after_sync("03-15 11:00 Review, 03-22 11:00 Review, 03-29 11:00 Review")
  expect world.written.size == 3 and world.calendars.events.size == 4
}

test "an exception changes or cancels one copy" {
  var world = synced(standup())
  world.edit_series(series => {
    series.exceptions[day("03-15")] = Exception { canceled: true }
    series.exceptions[day("03-22")] = Exception { location: "Cafe" }
  })

  world.expect_after_sync("03-08, 03-22 Standup Cafe, 03-29")
  expect world.written.size == 2
}

test "a copy follows its meeting out of the window and back" {
  var world = synced(standup())
  for (start, agenda) in [("09-01 10:00", ""), ("02-01 10:00", ""), ("03-30 10:00", ", 03-30")] {
    world.edit_series(series => series.exceptions[day("03-08")] = Exception { time: hour(start) })
    world.expect_after_sync("03-15, 03-22, 03-29{agenda}")
    expect world.written.size == 1 and world.calendars.events.size == 4
  }
}

test "a rule that loses dates and gets them back cancels nothing for good" {
  var world = synced(standup())
  world.edit_series(series => series.rule = "FREQ=WEEKLY;COUNT=3")
  world.expect_after_sync("03-08, 03-15")
  world.edit_series(series => series.rule = "FREQ=WEEKLY")
  world.expect_after_sync("03-08, 03-15, 03-22, 03-29")
}

test "deleting a series deletes its coming copies" {
  var world = synced(standup())
  world.window.from = at("03-09 00:00")
  world.edit_series(series => series.deleted = true)
  world.expect_after_sync("")
  expect world.written.size == 3
}

test "deleting a series leaves a past copy alone, even one that it canceled too late for a sync" {
  var world = synced(standup())
  world.window.from = at("03-09 00:00")
  world.edit_series(series => {
    series.exceptions[day("03-08")] = Exception { canceled: true }
    series.deleted = true
  })

  world.expect_after_sync("")
  expect world.written.size == 3
}

test "a series server that doesn't list a series doesn't cost its copies" {
  var world = synced(standup())
  world.calendars.series = Map()
  world.sync()
  expect world.written.is_empty()
  expect plan.next(world.calendars, world.window).skipped.keys() == [:series("standup")]
}
