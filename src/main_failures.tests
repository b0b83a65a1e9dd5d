// Runs the command while servers fail, and while other runs and the user write too.
import tasks
import server/scenarios { Peers, run_command, set_peer, wait }
import ./commands { expect_in_step, expect_sync, four_weeks, one_standup, with_servers }
import ./samples { day, hour }
import ./series { Exception }

with scenarios
with Peers = one_standup()

// Leaves a sync with a bit of everything to do: a cancellation, a split and a new event.
fn edit_events() {
  expect_sync(four_weeks)
  Peers.world.edit_event("03-08 10:00", event => event.deleted = true)
  Peers.world.edit_event("03-15 10:00", event => event.time = hour("03-16 14:00"))
  Peers.world.edit_event("03-22 10:00", event => event.time = hour("03-23 14:00"))
  Peers.world.add_event("lunch", "Lunch", hour("03-10 12:00"))
}

const edited_agenda = "03-01, 03-10 12:00 Lunch, 03-16 14:00, 03-23 14:00"

test "whatever fails in the first run, a copy that the user then cancels stays canceled" {
  with_servers(() => {
    _ = simulate(() => run_command(four_weeks))
    if Peers.world.event_agenda().contains("03-08") {
      Peers.world.edit_event("03-08 10:00", event => event.deleted = true)
      expect_sync(four_weeks)
      expect_in_step("03-01, 03-15, 03-22", four_weeks)
    } else {
      expect_sync(four_weeks)
      expect_in_step("03-01, 03-08, 03-15, 03-22", four_weeks)
    }
  })
}

test "whatever fails while edits are synced, the next run finishes the job" {
  with_servers(() => {
    edit_events()
    _ = simulate(() => run_command(four_weeks))
    expect_sync(four_weeks)
    expect_in_step(edited_agenda, four_weeks)
    expect Peers.world.calendars.series.size == 3 and Peers.world.calendars.events.size == 5
  })
}

test "several runs at once, against unreliable servers, do the job once" {
  with_servers(() => {
    edit_events()
    failures = each(0, 20)
    for peer in ["series", "events"] { set_peer(peer, :flaky(failures)) }
    _ = simulate(only: [], () => tasks.map_index(3, _ => run_command(four_weeks)))

    for peer in ["series", "events"] { set_peer(peer, :ok) }
    expect_sync(four_weeks)
    expect_in_step(edited_agenda, four_weeks)
    expect Peers.world.calendars.series.size == 3 and Peers.world.calendars.events.size == 5
  })
}

test "whatever fails, and however many run at once, making a series private loses no details" {
  set_time_limit(120s)
  runs = each(1, 3)
  with_servers(() => {
    edit_events()
    Peers.world.edit_series(series => series.private = true)
    _ = simulate(() => tasks.map_index(runs, _ => run_command(four_weeks)))

    expect_sync(four_weeks)
    expect Peers.world.series_agenda() == edited_agenda
    expect Peers.world.event_agenda()
      == "03-01 Busy, 03-10 12:00 Lunch, 03-16 14:00 Busy, 03-23 14:00 Busy"
  })
}

test "an edit that the user makes during a run isn't overwritten" {
  with_servers(() => {
    expect_sync(four_weeks)
    Peers.world.edit_series(series => series.title = "Review")
    Peers.world.edit_event("03-22 10:00", event => event.location = "Cafe")
    for peer in ["series", "events"] { set_peer(peer, :slow(1s)) }

    delay = 500ms + 1s * each(0..12)
    _ = tasks.all(
      () => run_command(four_weeks),
      () => {
        wait(delay)
        Peers.world.edit_event("03-15 10:00", event => event.deleted = true)
        Peers.world.edit_series(series => series.exceptions[day("03-08")] = Exception {
          canceled: true,
        })
      },
    )

    expect run_command(four_weeks).exit_code <= 1
    expect_sync(four_weeks)
    expect_in_step("03-01 Review, 03-22 Review Cafe", four_weeks)
  })
}
