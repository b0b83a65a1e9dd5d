// Runs the command after meetings have moved, to see which moves split a series.
import server/scenarios { Peers }
import ./commands {
  expect_in_step, expect_report, expect_sync, from_february, one_standup, three_weeks, with_synced,
}
import ./samples { day, doctor, hour }
import ./series { Exception, Series }

with scenarios
with Peers = one_standup()

test "a single meeting can be moved to a date that was canceled while its series repeated" {
  (side, other) = each(("events", "series"), ("series", "events"))
  from_february(() => {
    Peers.world.put(:series(Series { ..doctor(), time: hour("02-22 09:00") }))
    expect_sync(three_weeks)
    Peers.world.edit_event("03-01 09:00", event => event.deleted = true)
    expect_sync(three_weeks)
    Peers.set_field("series", "doctor", "rule", none)
    Peers.set_field("series", "doctor", "exceptions", none)
    expect_sync(three_weeks)

    if side == "events" {
      Peers.world.edit_event("02-22 09:00", event => event.time = hour("03-01 14:00"))
    } else {
      Peers.world.edit_series(series => series.time = hour("03-01 14:00"), id: "doctor")
    }

    moved = `"Doctor" at Mon 2027-02-22 09:00 UTC to time Mon 2027-03-01 14:00 UTC for 60 min`
    expect_report(three_weeks, ["{other}: changed {moved}"])
    expect_in_step("03-01 14:00 Doctor Clinic", three_weeks)
    Peers.world.edit_event("03-01 14:00", event => event.deleted = true)
    expect_report(three_weeks, [`series: canceled "Doctor" at Mon 2027-03-01 14:00 UTC`])
    expect Peers.world.series("doctor").deleted
  })
}

test "make-up sessions stay exceptions, while a move by a few days splits the series" {
  is_make_up = each(true, false)
  (first, second) = if is_make_up { ("02-23", "03-02") } else { ("05-07", "05-14") }
  from_february(() => {
    Peers.world.put(:series(doctor()))
    expect_sync("--days 90")
    Peers.world.edit_event("05-10 09:00", event => event.time = hour("{first} 09:00"))
    Peers.world.edit_event("05-17 09:00", event => event.time = hour("{second} 09:00"))
    if not is_make_up {
      return expect_report("--days 90", [
        `series: split "Doctor" at Mon 2027-05-10 09:00 UTC, because all later meetings moved`,
        `series: "Doctor" now repeats from Fri 2027-05-07 09:00 UTC for 60 min, FREQ=WEEKLY`,
        `events: added "Doctor" at Fri 2027-05-21 09:00 UTC`,
      ])
    }

    expect_report("--days 90", [
      `series: changed "Doctor" at Mon 2027-05-10 09:00 UTC to time Tue 2027-02-23 09:00 UTC for 60 min`,
      `series: changed "Doctor" at Mon 2027-05-17 09:00 UTC to time Tue 2027-03-02 09:00 UTC for 60 min`,
    ])

    series = Peers.world.series("doctor")
    expect series.rule == "FREQ=WEEKLY" and series.exceptions.size == 2
  })
}

test "moving one of two meetings that were brought forward changes just its exception" {
  from_february(() => {
    var series = doctor()
    series.exceptions[day("06-07")] = Exception { time: hour("02-23 14:00") }
    series.exceptions[day("06-14")] = Exception { time: hour("03-02 15:00") }
    Peers.world.put(:series(series))
    expect_sync(three_weeks)
    Peers.world.edit_event("03-02 15:00", event => event.time = hour("03-02 14:00"))
    expect_report(three_weeks, [
      `series: changed "Doctor" at Tue 2027-03-02 15:00 UTC to time Tue 2027-03-02 14:00 UTC for 60 min`,
    ])

    series.exceptions[day("06-14")] = Exception { time: hour("03-02 14:00") }
    expect Peers.world.series("doctor").exceptions == series.exceptions
  })
}

test "a whole second half can be brought forward beside its first" {
  with_synced(doctor(), "--days 90", () => {
    for date in ["05-10", "05-17"] {
      Peers.world.edit_event("{date} 09:00", event => event.time = hour("{date} 14:00"))
    }

    expect_sync("--days 90")
    first_half = Peers.listed("series", "doctor")
    Peers.world.edit_event("05-10 14:00", event => event.time = hour("02-23 09:00"))
    Peers.world.edit_event("05-17 14:00", event => event.time = hour("03-02 09:00"))

    tuesdays = "03-09 03-16 03-23 03-30 04-06 04-13 04-20 04-27 05-04 05-11 05-18".words()
    moved = `series: "Doctor" now repeats from Tue 2027-02-23 09:00 UTC for 60 min, FREQ=WEEKLY`
    added = tuesdays.map(date => "events: added \"Doctor\" at Tue 2027-{date} 09:00 UTC")
    expect_report("--days 90", [moved] + added)
    expect Peers.listed("series", "doctor") == first_half
  })
}
