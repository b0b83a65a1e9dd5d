// Runs the command for its report, its exit codes and its failed writes. Each main_*.tests runs it
// for one more topic.
import server/scenarios { CommandResult, Peers, move_clock, run_command, set_peer }
import ./commands {
  expect_nothing_to_write, expect_report, expect_sync, four_weeks, from_february, one_standup,
  three_weeks, with_servers, with_synced,
}
import ./samples { day, doctor, hour, standup, start_of, timed }
import ./series { Exception, Series }

with scenarios
with Peers = one_standup()

test "the first run copies the window, and the second has nothing to do" {
  with_servers(() => {
    expect run_command("--days 10") == CommandResult {
      stdout: """
        events: added "Standup" at Mon 2027-03-01 10:00 UTC
        events: added "Standup" at Mon 2027-03-08 10:00 UTC
        2 changes, 0 conflicts

        """,
    }

    expect_nothing_to_write("--days 10")
    expect Peers.world.event_agenda() == "03-01, 03-08"
  })
}

test "each change is reported, and so is each meeting that was edited on both sides" {
  with_servers(() => {
    _ = run_command(four_weeks)
    Peers.world.edit_series(series => {
      series.exceptions[day("03-01")] = Exception { time: hour("03-01 11:00") }
      series.exceptions[day("03-08")] = Exception { notes: "Bring slides" }
      series.exceptions[day("03-15")] = Exception { canceled: true }
    })

    Peers.world.edit_event("03-01 10:00", event => event.time = hour("03-01 12:00"))
    Peers.world.edit_event("03-08 10:00", event => event.deleted = true)
    Peers.world.edit_event("03-15 10:00", event => event.deleted = true)
    Peers.world.edit_event("03-22 10:00", event => event.location = "Cafe")

    expect run_command(four_weeks) == CommandResult {
      exit_code: 1,
      stdout: """
        conflict: "Standup" at Mon 2027-03-01 10:00 UTC was edited on both calendars
          series: time Mon 2027-03-01 11:00 UTC for 60 min
          events: time Mon 2027-03-01 12:00 UTC for 60 min
          kept: time Mon 2027-03-01 11:00 UTC for 60 min
        conflict: "Standup" at Mon 2027-03-08 10:00 UTC was edited on both calendars
          series: notes "Bring slides"
          events: canceled
          kept: canceled
        conflict: "Standup" at Mon 2027-03-15 10:00 UTC was edited on both calendars, in the same way
        series: canceled "Standup" at Mon 2027-03-08 10:00 UTC
        series: changed "Standup" at Mon 2027-03-22 10:00 UTC to location "Cafe"
        events: changed "Standup" at Mon 2027-03-01 12:00 UTC to time Mon 2027-03-01 11:00 UTC for 60 min
        3 changes, 3 conflicts

        """,
    }

    expect_nothing_to_write(four_weeks)
  })
}

test "a split is reported" {
  with_servers(() => {
    _ = run_command(four_weeks)
    Peers.world.edit_event("03-15 10:00", event => event.time = hour("03-16 14:00"))
    Peers.world.edit_event("03-22 10:00", event => event.time = hour("03-23 14:00"))
    expect run_command(four_weeks) == CommandResult {
      stdout: """
        series: split "Standup" at Mon 2027-03-15 10:00 UTC, because all later meetings moved
        series: "Standup" now repeats from Tue 2027-03-16 14:00 UTC for 60 min, FREQ=WEEKLY
        2 changes, 0 conflicts

        """,
    }
  })
}

test "an edit is reported if it's lost because its series was deleted" {
  with_servers(() => {
    _ = run_command(four_weeks)
    Peers.world.edit_series(series => series.deleted = true)
    Peers.world.edit_event("03-08 10:00", event => event.notes = "Agenda")
    run = run_command(four_weeks)
    expect run.stdout.contains("  series: canceled\n  events: notes \"Agenda\"\n  kept: canceled\n")
    expect run.stdout.ends_with("4 changes, 1 conflict\n")
  })
}

test "an edit that the series server refuses stays in its event" {
  with_servers(() => {
    _ = run_command(four_weeks)
    Peers.world.edit_event("03-08 10:00", event => event.title = "Review")
    Peers.failing["standup"] = 403
    expect run_command(four_weeks).exit_code == 3

    Peers.failing = Map()
    expect_sync(four_weeks)
    expect Peers.world.series_agenda() == "03-01, 03-08 Review, 03-15, 03-22"
  })
}

test "a dry run reports and saves nothing" {
  with_servers(() => {
    run = run_command("{four_weeks} --dry-run")
    expect run.stdout.ends_with(
      "03-22 10:00 UTC\n4 changes, 0 conflicts (dry run: nothing was saved)\n"
    )
    expect Peers.world.calendars.events.is_empty()
  })
}

test "a dry run prints a conflict, and exits, just as the real run does" {
  with_synced(doctor(), three_weeks, () => {
    Peers.world.edit_event("03-01 09:00", event => event.notes = "Mine")
    Peers.world.edit_series(id: "doctor", change: series => {
      series.exceptions[day("03-01")] = Exception { notes: "Theirs" }
    })

    report = """
      conflict: "Doctor" at Mon 2027-03-01 09:00 UTC was edited on both calendars
        series: notes "Theirs"
        events: notes "Mine"
        kept: notes "Theirs"
      events: changed "Doctor" at Mon 2027-03-01 09:00 UTC to notes "Theirs"
      1 change, 1 conflict
      """

    last_version = Peers.world.last_version
    expect run_command("{three_weeks} --dry-run")
      == CommandResult { exit_code: 1, stdout: "{report} (dry run: nothing was saved)\n" }
    expect Peers.world.last_version == last_version
    expect run_command(three_weeks) == CommandResult { exit_code: 1, stdout: "{report}\n" }
  })
}

test "times are reported on the user's clocks, before and after those change" {
  from_february(() => {
    Peers.world.put(:series(Series { ..doctor(), time: hour("03-22 09:00") }))
    expect_report("TZ=CET-1CEST,M3.5.0,M10.5.0/3 --days 37", [
      `events: added "Doctor" at Mon 2027-03-22 10:00 CET`,
      `events: added "Doctor" at Mon 2027-03-29 11:00 CEST`,
    ])
  })
}

test "an edit is dropped if its meeting is over by the next sync" {
  with_synced(doctor(), three_weeks, () => {
    Peers.world.edit_event("02-22 09:00", event => event.notes = "Mine")
    move_clock(10h + 1m)
    expect_nothing_to_write("--days 14")
  })
}

test "a title can't forge a line of the report" {
  with_servers(() => {
    Peers.world.edit_series(series => series.title = "a\n\u{1b}[2Jb")
    expect run_command("--days 1").stdout.starts_with(`events: added "a\n\u001b[2Jb" at`)
  })
}

test "a write that fails is reported, and doesn't hold up the others" {
  (status, word) = each((403, "refused (403)"), (500, "unconfirmed"))
  with_servers(() => {
    Peers.failing["bridge-2027-03-08-1-standup"] = status
    run = run_command(four_weeks)
    expect run.exit_code == 3 and run.stderr.contains("couldn't save")
    expect run.stdout.contains("{word}: events: added \"Standup\" at Mon 2027-03-08")
    expect Peers.world.event_agenda() == "03-01, 03-15, 03-22"
  })
}

test "new events that the series server keeps failing on don't hold up a cancellation" {
  with_servers(() => {
    _ = run_command(four_weeks)
    Peers.world.edit_series(series => series.exceptions[day("03-08")] = Exception {
      canceled: true,
    })

    for number in 0..5 {
      Peers.world.add_event("{number}", "Lunch", hour("03-10 12:00"))
      Peers.failing["bridge-event-{number}"] = 500
    }

    expect run_command(four_weeks).exit_code == 3
    expect not Peers.world.event_agenda().contains("03-08")
  })
}

test "four writes that get a 503 don't hold up a cancellation, but five stop the run" {
  count = each(4, 5)
  with_synced(doctor(), three_weeks, () => {
    Peers.world.edit_series(id: "doctor", change: series => {
      series.exceptions[day("03-01")] = Exception { canceled: true }
    })

    var unconfirmed = "", unsaved = ""
    for number in 0..count {
      Peers.world.add_event("{number}", "Lunch", hour("03-01 12:00"))
      Peers.failing["bridge-event-{number}"] = 503
      unconfirmed += "unconfirmed: series: added \"Lunch\" at Mon 2027-03-01 12:00 UTC\n"
      unsaved += "bridge: couldn't save \"bridge-event-{number}\"\n"
    }

    run = run_command(three_weeks)
    expect run.exit_code == 3
    expect Peers.world.event_agenda().contains("03-01 09:00 Doctor") == (count == 5)
    if count == 5 {
      expect run.stdout == unconfirmed
      expect run.stderr == "bridge: the calendars kept changing, or a server kept failing\n"
    } else {
      canceled = `events: canceled "Doctor" at Mon 2027-03-01 09:00 UTC`
      expect run.stdout == "{unconfirmed}{canceled}\n1 change, 0 conflicts\n"
      expect run.stderr == unsaved
    }
  })
}

test "an event whose id no address can name doesn't hold up the others" {
  with_servers(() => {
    Peers.world.add_event("..", "Lunch", hour("03-10 12:00"))
    expect run_command(four_weeks).exit_code == 3
    expect Peers.world.event_agenda() == "03-01, 03-08, 03-10 12:00 Lunch, 03-15, 03-22"
  })
}

// The other statuses are about the caller, the server or an item's version.
test "however many writes of any kind fail for their own item, each other write is made" {
  status = each(400, 403, 404, 405, 409, 410, 413, 422, 423, 500)
  (bad_edits, bad_imports, bad_copies) = (each(0, 6), each(0, 6), each(0, 6))
  with_servers(() => {
    numbers = [0, 1, 2, 3, 4, 5, 6]
    for number in numbers {
      Peers.world.put(:series(Series { ..standup(start: "03-02 1{number}:00"), id: "{number}" }))
    }

    expect_sync("--days 2")
    for number in numbers {
      Peers.world.edit_event("03-02 1{number}:00", event => event.deleted = true)
      Peers.world.add_event("own-{number}", "Lunch", hour("03-03 12:00"))
      if number < bad_edits { Peers.failing["{number}"] = status }
      if number < bad_imports { Peers.failing["bridge-event-own-{number}"] = status }
      if number < bad_copies { Peers.failing["bridge-2027-03-09-1-{number}"] = status }
    }

    run = run_command("--days 9")
    expect run.exit_code == if Peers.failing.is_empty() { 0 } else { 3 }
    (series, events) = (Peers.world.calendars.series, Peers.world.calendars.events)
    for number in numbers {
      expect (series.get("{number}")?.exceptions.size == 1) == (number >= bad_edits)
      expect series.has("bridge-event-own-{number}") == (number >= bad_imports)
      expect events.has("bridge-2027-03-09-1-{number}") == (number >= bad_copies)
    }
  })
}

test "a series that can't be expanded is reported, and doesn't hold up the others" {
  with_servers(() => {
    Peers.world.put(:series(Series { ..standup("FREQ=HOURLY"), id: "odd" }))
    run = run_command(four_weeks)
    expect run.exit_code == 3
    expect run.stderr == "bridge: skipped the series \"odd\": its rule isn't supported\n"
    expect Peers.world.event_agenda() == "03-01, 03-08, 03-15, 03-22"
  })
}

test "nothing is written unless both servers can be read" {
  peer = each("series", "events")
  with_servers(() => {
    set_peer(peer, each(:down, :status(401), :status(404)))
    run = run_command(four_weeks)
    expect run.exit_code == 3 and run.stderr.contains("can't read the")
    expect Peers.world.calendars.events.is_empty()
  })
}

test "a bad option or setting exits with 2" {
  with_servers(() => {
    expect run_command(each("--days 0", "--days 3661", "EVENTS_URL=nonsense")).exit_code == 2
  })
}

// ## A new event calendar

test "filling a new event calendar leaves a private meeting's details as they were" {
  from_february(() => {
    Peers.world.put(:series(doctor()))
    expect_sync(three_weeks)
    Peers.world.edit_event("03-01 09:00", event => event.time = hour("03-01 14:00"))
    expect_sync(three_weeks)
    Peers.set_field("series", "doctor", "private", "true")
    expect_sync(three_weeks)

    Peers.world.switch_event_calendar()
    before = copy Peers.world.calendars.series
    expect_report(three_weeks, [
      `events: added "Busy" at Mon 2027-02-22 09:00 UTC`,
      `events: added "Busy" at Mon 2027-03-01 14:00 UTC`,
      `events: added "Busy" at Mon 2027-03-08 09:00 UTC`,
    ])

    expect Peers.world.calendars.series == before
  })
}

test "filling a new event calendar doesn't split a series that its old copies had moved" {
  from_february(() => {
    Peers.world.put(:series(Series { ..doctor(), time: hour("02-22 09:00"), rule: "FREQ=DAILY" }))

    expect_sync("--days 5")
    for event in Peers.world.calendars.events.values() {
      Peers.set_time("events", event.id, timed(start_of(event.time.span()) + 24h))
    }

    expect_sync("--days 5")
    Peers.world.switch_event_calendar()
    dates = ["Tue 2027-02-23", "Wed 2027-02-24", "Thu 2027-02-25", "Fri 2027-02-26"]
    expect_report("--days 5", dates.map(date => "events: added \"Doctor\" at {date} 09:00 UTC"))
    expect Peers.world.calendars.series.map((_, series) => (series.time, series.rule))
      == [(hour("02-23 09:00"), "FREQ=DAILY")]
  })
}
