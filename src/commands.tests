// Runs the real main against the fake servers. `options` are those of its command line.
import server/scenarios { CommandResult, Peers, move_clock, peer_address, run_command }
import ./fake_servers { FakeServers }
import ./main
import ./samples { at, client, standup, window }
import ./series { Series }
import ./world { World, world_with }

pub const three_weeks = "--days 21"

// From 03-01, the window has the Mondays 03-01, 03-08, 03-15 and 03-22.
pub const four_weeks = "--days 25"

pub fn one_standup() -> FakeServers {
  FakeServers {
    world: World { ..world_with(standup()), window: window("03-01 09:00", "03-26 09:00") },
  }
}

with scenarios
with Peers = one_standup()

// Begins on Monday 2027-03-01 at 09:00 UTC.
pub fn with_servers(story: fn()) {
  settings: [Str] = [
    "SERIES_URL={peer_address("series")}",
    "SERIES_TOKEN=series-token",
    "EVENTS_URL={peer_address("events")}",
    "EVENTS_TOKEN=events-token",
  ]
  scenarios.run(main.main, autostart: false, settings: settings, story)
}

// Begins on Monday 02-22 at 00:00, with empty calendars. The agendas list the three weeks from
// 03-01.
pub fn from_february(story: fn()) {
  with_servers(() => {
    move_clock(at("02-22 00:00") - at("03-01 09:00"))
    Peers.world = World { window: window("03-01 00:00", "03-21 00:00") }
    story()
  })
}

// Begins as `from_february` does, and with this series synced.
pub fn with_synced(series: Series, options: Str, story: fn()) {
  from_february(() => {
    Peers.world.put(:series(series))
    expect_sync(options)
    story()
  })
}

// Begins as `with_synced` does. The agendas only list the week of 03-01.
pub fn with_client(weekdays: Str, story: fn()) {
  with_synced(client(weekdays), "", () => {
    Peers.world.window = window("03-01 00:00", "03-08 00:00")
    story()
  })
}

// An exit code of 0 also means that the bridge didn't take its own work for a conflict.
pub fn expect_sync(options: Str = "") { expect run_command(options).exit_code == 0 }

pub fn expect_nothing_to_write(options: Str = "") {
  last_version = Peers.world.last_version
  expect run_command(options) == CommandResult { stdout: "0 changes, 0 conflicts\n" }
  expect Peers.world.last_version == last_version
}

// Expects both calendars to list this, and one more sync to write nothing.
pub fn expect_in_step(agenda: Str, options: Str = "") {
  expect Peers.world.series_agenda() == agenda
  expect Peers.world.event_agenda() == agenda
  expect_nothing_to_write(options)
}

// Expects a sync to print just this and exit with 0, and one more to write nothing.
pub fn expect_report(options: Str, lines: [Text]) {
  total = "{lines.size.with_noun("change", "changes")}, 0 conflicts\n"
  expect run_command(options)
    == CommandResult { stdout: lines.map(line => "{line}\n").join("") + total }
  expect_nothing_to_write(options)
}
