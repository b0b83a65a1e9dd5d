// Runs the command after the user has rescheduled a series.
import server/scenarios { CommandResult, Peers, run_command }
import ./commands {
  expect_in_step, expect_sync, one_standup, three_weeks, with_client, with_synced,
}
import ./samples { client, day, doctor, hour, window }
import ./series { Exception, Series }

with scenarios
with Peers = one_standup()

// `canceled` is where the user's calendar app puts the exception.
fn reschedule_client(weekdays: Str, canceled: Str? = none) {
  var series = Series { ..client(weekdays), bridge: Peers.world.series("client").bridge }
  if canceled is some(date) { series.exceptions[day(date)] = Exception { canceled: true } }
  Peers.world.put(:series(series))
}

test "when Mondays and Wednesdays become Fridays, a canceled Monday doesn't cancel a Friday" {
  with_client("MO,WE", () => {
    Peers.world.cancel_copy(day("03-01"))
    expect_sync()
    reschedule_client("FR", canceled: each("03-01", none))
    run = run_command("")
    expect_in_step("03-05 09:00 Client")
    expect run.exit_code == 1 and run.stdout.ends_with(", 1 conflict\n")
    expect run.stdout.starts_with("""
      conflict: "Client" on Mon 2027-03-01 was canceled, and its week has changed
        new dates: Fri 2027-03-05
        kept: canceled on Mon 2027-03-01 only

      """)
  })
}

test "an exception that an app moves to another date of an unclear week cancels no Friday" {
  with_client("MO,WE", () => {
    Peers.world.cancel_copy(day("03-01"))
    expect_sync()
    reschedule_client("WE,FR", canceled: "03-03")
    run = run_command("")
    expect_in_step("03-05 09:00 Client")
    expect run.exit_code == 1
  })
}

test "a canceled date that stays in an unclear week is canceled again, and reported" {
  with_client("MO,WE", () => {
    Peers.world.cancel_copy(day("03-03"))
    expect_sync()
    reschedule_client("WE,FR")
    run = run_command("")
    expect_in_step("03-05 09:00 Client")
    expect run.exit_code == 1 and run.stdout.ends_with(", 1 conflict\n")
  })
}

test "in a clear week, a cancellation follows its meeting" {
  (weekdays, other) = each(("MO,TH", "03-01"), ("TU,TH", "03-02"))
  with_client("MO,WE", () => {
    Peers.world.cancel_copy(day("03-03"))
    expect_sync()
    reschedule_client(weekdays)
    expect_sync()
    expect_in_step("{other} 09:00 Client")
  })
}

test "a cancellation on the series calendar follows a series that moves before the next sync" {
  with_client("MO", () => {
    reschedule_client("TU", canceled: "03-01")
    expect_sync()
    expect_in_step("")

    Peers.world.window = window("02-22 00:00", "05-23 00:00")
    expect Peers.world.event_agenda() == Peers.world.series_agenda()
    expect Peers.world.event_agenda().count("Client") == 12
  })
}

test "a cancellation in an unclear month stays on its date, and is reported by the month" {
  twice = Series { ..doctor(), time: hour("03-04 09:00"), rule: "FREQ=MONTHLY;BYMONTHDAY=4,11" }
  with_synced(twice, three_weeks, () => {
    Peers.world.cancel_copy(day("03-04"))
    expect_sync(three_weeks)
    Peers.world.edit_series(id: "doctor", change: series => {
      series.time = hour("03-09 09:00")
      series.rule = "FREQ=MONTHLY"
    })

    expect run_command(three_weeks) == CommandResult {
      exit_code: 1,
      stdout: """
        conflict: "Doctor" on Thu 2027-03-04 was canceled, and its month has changed
          new dates: Tue 2027-03-09
          kept: canceled on Thu 2027-03-04 only
        events: changed "Doctor" at Thu 2027-03-11 09:00 UTC to time Tue 2027-03-09 09:00 UTC for 60 min
        1 change, 1 conflict

        """,
    }
  })
}
