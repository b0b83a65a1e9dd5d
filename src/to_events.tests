import ./samples { at, day, standup }
import ./series { Exception }
import ./world { synced, world_with }
import ./plan

test "each meeting in the window is copied once, even by a sync that's cut short" {
  var world = world_with(standup())
  world.sync(max_writes: each(0..=4))
  world.expect_after_sync("03-08, 03-15, 03-22, 03-29")
  expect world.calendars.events.size == 4
}

test "a meeting is copied when the window reaches it" {
  var world = synced(standup())
  world.window.to = at("04-06 00:00")
  world.expect_after_sync("03-08, 03-15, 03-22, 03-29, 04-05")
  expect world.written.size == 1
}

test "a canceled meeting isn't copied" {
  var series = standup()
  series.exceptions[day("03-15")] = Exception { canceled: true }
  expect synced(series).calendars.events.size == 3
}

test "a series that can't be expanded is skipped, and its copies stay" {
  var world = synced(standup())
  world.edit_series(series => series.rule = "FREQ=HOURLY")
  world.sync()
  expect world.written.is_empty()
  expect plan.next(world.calendars, world.window).skipped.keys() == ["standup"]
}
