// These tests run the real main against the fake servers. Each begins on 2027-03-01 at 09:00 UTC.
import json
import tasks
import server/scenarios { CommandResult, Peers, run_command, set_peer, wait }
import ./commands {
  expect_in_step, expect_nothing_to_write, expect_report, expect_sync, four_weeks, from_february,
  one_standup, three_weeks, with_client, with_servers, with_synced,
}
import ./event { Event }
import ./samples { all_day, day, days, doctor, hour, standup, start_of, timed, window }
import ./series { Exception, Series }

with scenarios
with Peers = one_standup()

test "the first run copies the window, and the second has nothing to do" {
  with_servers(() => {
    expect run_command("--days 10") == CommandResult {
      stdout: """
        events: added "Standup" at Mon 2027-03-01 10:00 UTC
        events: added "Standup" at Mon 2027-03-08 10:00 UTC
        2 changes, 0 conflicts

        """,
    }

    expect_nothing_to_write("--days 10")
    expect Peers.world.event_agenda() == "03-01, 03-08"
  })
}

test "each change is reported, and so is each meeting that was edited on both sides" {
  with_servers(() => {
    _ = run_command(four_weeks)
    Peers.world.edit_series(series => {
      series.exceptions[day("03-01")] = Exception { time: hour("03-01 11:00") }
      series.exceptions[day("03-08")] = Exception { notes: "Bring slides" }
      series.exceptions[day("03-15")] = Exception { canceled: true }
    })

    Peers.world.edit_event("03-01 10:00", event => event.time = hour("03-01 12:00"))
    Peers.world.edit_event("03-08 10:00", event => event.deleted = true)
    Peers.world.edit_event("03-15 10:00", event => event.deleted = true)
    Peers.world.edit_event("03-22 10:00", event => event.location = "Cafe")

    expect run_command(four_weeks) == CommandResult {
      exit_code: 1,
      stdout: """
        conflict: "Standup" at Mon 2027-03-01 10:00 UTC was edited on both calendars
          series: time Mon 2027-03-01 11:00 UTC for 60 min
          events: time Mon 2027-03-01 12:00 UTC for 60 min
          kept: time Mon 2027-03-01 11:00 UTC for 60 min
        conflict: "Standup" at Mon 2027-03-08 10:00 UTC was edited on both calendars
          series: notes "Bring slides"
          events: canceled
          kept: canceled
        conflict: "Standup" at Mon 2027-03-15 10:00 UTC was edited on both calendars, in the same way
        series: canceled "Standup" at Mon 2027-03-08 10:00 UTC
        series: changed "Standup" at Mon 2027-03-22 10:00 UTC to location "Cafe"
        events: changed "Standup" at Mon 2027-03-01 12:00 UTC to time Mon 2027-03-01 11:00 UTC for 60 min
        3 changes, 3 conflicts

        """,
    }

    expect_nothing_to_write(four_weeks)
  })
}

test "a split is reported" {
  with_servers(() => {
    _ = run_command(four_weeks)
    Peers.world.edit_event("03-15 10:00", event => event.time = hour("03-16 14:00"))
    Peers.world.edit_event("03-22 10:00", event => event.time = hour("03-23 14:00"))
    expect run_command(four_weeks) == CommandResult {
      stdout: """
        series: split "Standup" at Mon 2027-03-15 10:00 UTC, because all later meetings moved
        series: "Standup" now repeats from Tue 2027-03-16 14:00 UTC for 60 min, FREQ=WEEKLY
        2 changes, 0 conflicts

        """,
    }
  })
}

test "an edit is reported if it's lost because its series was deleted" {
  with_servers(() => {
    _ = run_command(four_weeks)
    Peers.world.edit_series(series => series.deleted = true)
    Peers.world.edit_event("03-08 10:00", event => event.notes = "Agenda")
    run = run_command(four_weeks)
    expect run.stdout.contains("  series: canceled\n  events: notes \"Agenda\"\n  kept: canceled\n")
    expect run.stdout.ends_with("4 changes, 1 conflict\n")
  })
}

test "an edit that the series server refuses stays in its event" {
  with_servers(() => {
    _ = run_command(four_weeks)
    Peers.world.edit_event("03-08 10:00", event => event.title = "Review")
    Peers.failing["standup"] = 403
    expect run_command(four_weeks).exit_code == 3

    Peers.failing = Map()
    expect_sync(four_weeks)
    expect Peers.world.series_agenda() == "03-01, 03-08 Review, 03-15, 03-22"
  })
}

test "a dry run reports and saves nothing" {
  with_servers(() => {
    run = run_command("{four_weeks} --dry-run")
    expect run.stdout.ends_with(
      "03-22 10:00 UTC\n4 changes, 0 conflicts (dry run: nothing was saved)\n"
    )
    expect Peers.world.calendars.events.is_empty()
  })
}

test "a title can't forge a line of the report" {
  with_servers(() => {
    Peers.world.edit_series(series => series.title = "a\n\u{1b}[2Jb")
    expect run_command("--days 1").stdout.starts_with(`events: added "a\n\u001b[2Jb" at`)
  })
}

test "a write that fails is reported, and doesn't hold up the others" {
  (status, word) = each((403, "refused (403)"), (500, "unconfirmed"))
  with_servers(() => {
    Peers.failing["bridge-2027-03-08-1-standup"] = status
    run = run_command(four_weeks)
    expect run.exit_code == 3 and run.stderr.contains("couldn't save")
    expect run.stdout.contains("{word}: events: added \"Standup\" at Mon 2027-03-08")
    expect Peers.world.event_agenda() == "03-01, 03-15, 03-22"
  })
}

test "new events that the series server keeps failing on don't hold up a cancellation" {
  with_servers(() => {
    _ = run_command(four_weeks)
    Peers.world.edit_series(series => series.exceptions[day("03-08")] = Exception {
      canceled: true,
    })

    for number in 0..5 {
      Peers.world.add_event("{number}", "Lunch", hour("03-10 12:00"))
      Peers.failing["bridge-event-{number}"] = 500
    }

    expect run_command(four_weeks).exit_code == 3
    expect not Peers.world.event_agenda().contains("03-08")
  })
}

test "an event whose id no address can name doesn't hold up the others" {
  with_servers(() => {
    Peers.world.add_event("..", "Lunch", hour("03-10 12:00"))
    expect run_command(four_weeks).exit_code == 3
    expect Peers.world.event_agenda() == "03-01, 03-08, 03-10 12:00 Lunch, 03-15, 03-22"
  })
}

// The other statuses are about the caller, the server or an item's version.
test "however many writes of any kind fail for their own item, each other write is made" {
  status = each(400, 403, 404, 405, 409, 410, 413, 422, 423, 500)
  (bad_edits, bad_imports, bad_copies) = (each(0, 6), each(0, 6), each(0, 6))
  with_servers(() => {
    numbers = [0, 1, 2, 3, 4, 5, 6]
    for number in numbers {
      Peers.world.put(:series(Series { ..standup(start: "03-02 1{number}:00"), id: "{number}" }))
    }

    expect_sync("--days 2")
    for number in numbers {
      Peers.world.edit_event("03-02 1{number}:00", event => event.deleted = true)
      Peers.world.add_event("own-{number}", "Lunch", hour("03-03 12:00"))
      if number < bad_edits { Peers.failing["{number}"] = status }
      if number < bad_imports { Peers.failing["bridge-event-own-{number}"] = status }
      if number < bad_copies { Peers.failing["bridge-2027-03-09-1-{number}"] = status }
    }

    run = run_command("--days 9")
    expect run.exit_code == if Peers.failing.is_empty() { 0 } else { 3 }
    (series, events) = (Peers.world.calendars.series, Peers.world.calendars.events)
    for number in numbers {
      expect (series.get("{number}")?.exceptions.size == 1) == (number >= bad_edits)
      expect series.has("bridge-event-own-{number}") == (number >= bad_imports)
      expect events.has("bridge-2027-03-09-1-{number}") == (number >= bad_copies)
    }
  })
}

test "a series that can't be expanded is reported, and doesn't hold up the others" {
  with_servers(() => {
    Peers.world.put(:series(Series { ..standup("FREQ=HOURLY"), id: "odd" }))
    run = run_command(four_weeks)
    expect run.exit_code == 3
    expect run.stderr == "bridge: skipped the series \"odd\": its rule isn't supported\n"
    expect Peers.world.event_agenda() == "03-01, 03-08, 03-15, 03-22"
  })
}

test "nothing is written unless both servers can be read" {
  peer = each("series", "events")
  with_servers(() => {
    set_peer(peer, each(:down, :status(401), :status(404)))
    run = run_command(four_weeks)
    expect run.exit_code == 3 and run.stderr.contains("can't read the")
    expect Peers.world.calendars.events.is_empty()
  })
}

test "a bad option or setting exits with 2" {
  with_servers(() => {
    expect run_command(each("--days 0", "--days 3661", "EVENTS_URL=nonsense")).exit_code == 2
  })
}

// ## Private meetings

const to_busy = `to title "Busy", location "", notes ""`

fn expect_all_busy() {
  for _, event in Peers.world.calendars.events {
    expect (event.title, event.location, event.notes) == ("Busy", "", "")
  }
}

test "the copies of a private series are Busy, whatever its exceptions say" {
  from_february(() => {
    scan = Exception { title: "Scan", time: hour("03-01 11:00") }
    Peers.world.put(:series(Series {
      ..doctor(private: true),
      exceptions: Map.of_pairs([(day("03-01"), scan)]),
    }))

    before = copy Peers.world.calendars.series
    expect_report(three_weeks, [
      `events: added "Busy" at Mon 2027-02-22 09:00 UTC`,
      `events: added "Busy" at Mon 2027-03-01 11:00 UTC`,
      `events: added "Busy" at Mon 2027-03-08 09:00 UTC`,
    ])

    expect_all_busy()
    expect Peers.world.calendars.series == before
  })
}

test "making a series private changes its coming copies, and so does undoing that" {
  from_february(() => {
    Peers.world.window = window("02-15 00:00", "03-09 00:00")
    Peers.world.put(:series(doctor()))
    Peers.world.sync()
    copies = Peers.world.calendars.events.keys()
    past = Peers.listed("events", "bridge-2027-02-15-1-doctor")
    mondays = ["02-22", "03-01", "03-08"].map(date => "at Mon 2027-{date} 09:00 UTC")

    Peers.set_field("series", "doctor", "private", "true")
    expect_report(three_weeks, mondays.map(when => {
      `events: changed "Doctor" ` + when + ` to title "Busy", location "", notes ""`
    }))

    Peers.set_field("series", "doctor", "private", each("false", "null", none))
    expect_report(three_weeks, mondays.map(when => {
      `events: changed "Busy" `
        + when
        + ` to title "Doctor", location "Clinic", notes "Bring results"`
    }))

    expect Peers.world.calendars.events.keys() == copies
    expect Peers.listed("events", "bridge-2027-02-15-1-doctor") == past
  })
}

test "moving or canceling a Busy copy changes just that in its series" {
  with_synced(doctor(private: true), three_weeks, () => {
    Peers.world.edit_event("02-22 09:00", event => event.time = hour("02-22 14:00"))
    Peers.world.edit_event("03-01 09:00", event => event.deleted = true)
    expect_report(three_weeks, [
      `series: changed "Doctor" at Mon 2027-02-22 09:00 UTC to time Mon 2027-02-22 14:00 UTC for 60 min`,
      `series: canceled "Doctor" at Mon 2027-03-01 09:00 UTC`,
    ])

    expect_all_busy()
    expect Peers.world.series("doctor").exceptions == Map.of_pairs([
      (day("02-22"), Exception { time: hour("02-22 14:00") }),
      (day("03-01"), Exception { canceled: true }),
    ])
  })
}

test "a change to a series is worded by its real details, and one to a copy by what that shows" {
  with_synced(doctor(private: true), three_weeks, () => {
    Peers.world.edit_event("02-22 09:00", event => event.notes = "Fasting")
    Peers.world.edit_series(id: "doctor", change: series => {
      series.exceptions[day("03-01")] = Exception { title: "Scan", time: hour("03-01 11:00") }
      series.exceptions[day("03-08")] = Exception { canceled: true }
    })

    expect_report(three_weeks, [
      `series: changed "Doctor" at Mon 2027-02-22 09:00 UTC to notes "Fasting"`,
      `events: changed "Busy" at Mon 2027-02-22 09:00 UTC to notes ""`,
      `events: changed "Busy" at Mon 2027-03-01 09:00 UTC to time Mon 2027-03-01 11:00 UTC for 60 min`,
      `events: canceled "Busy" at Mon 2027-03-08 09:00 UTC`,
    ])
  })
}

test "both halves of a private series are private" {
  with_synced(doctor(private: true), three_weeks, () => {
    Peers.world.edit_event("03-01 09:00", event => event.time = hour("03-02 14:00"))
    Peers.world.edit_event("03-08 09:00", event => event.time = hour("03-09 14:00"))
    expect_report(three_weeks, [
      `series: split "Doctor" at Mon 2027-03-01 09:00 UTC, because all later meetings moved`,
      `series: "Doctor" now repeats from Tue 2027-03-02 14:00 UTC for 60 min, FREQ=WEEKLY`,
    ])

    [head, tail] = Peers.world.calendars.series.values() else panic("there are two series")
    expect head.rule == "FREQ=WEEKLY;COUNT=8"
    for half in [head, tail] {
      expect half.private == true and half.exceptions.is_empty()
      expect (half.title, half.location, half.notes) == ("Doctor", "Clinic", "Bring results")
    }

    expect_report("--days 28", [`events: added "Busy" at Tue 2027-03-16 14:00 UTC`])
    expect_all_busy()
  })
}

test "an event of the user's own becomes Busy once its series is made private" {
  from_february(() => {
    Peers.world.add_event("interview", "Interview", days("03-02", "03-04"), location: "Paris")
    Peers.world.add_event("lunch", "Lunch", hour("03-03 12:00"))
    Peers.set_field("events", "lunch", "private", "true")
    expect_sync(three_weeks)
    expect Peers.world.calendars.series.all((_, series) => series.private is none)
    expect_in_step("03-02 to 03-04 Interview Paris, 03-03 12:00 Lunch", three_weeks)

    Peers.set_field("series", "bridge-event-interview", "private", "true")
    expect_report(three_weeks, [
      `events: changed "Interview" on Tue 2027-03-02 to title "Busy", location ""`,
    ])
    expect Peers.world.event_agenda() == "03-02 to 03-04 Busy, 03-03 12:00 Lunch"
    expect Peers.world.series_agenda() == "03-02 to 03-04 Interview Paris, 03-03 12:00 Lunch"

    Peers.set_time("events", "interview", hour("03-05 10:00"))
    expect_sync(three_weeks)
    expect Peers.world.event_agenda() == "03-03 12:00 Lunch, 03-05 Busy"
    expect Peers.world.series_agenda() == "03-03 12:00 Lunch, 03-05 Interview Paris"
  })
}

test "hiding a copy by hand is no edit if its series has been made private" {
  is_private = each(true, false)
  from_february(() => {
    Peers.world.put(:series(doctor()))
    expect_sync(three_weeks)
    Peers.world.edit_series(series => series.private = is_private, id: "doctor")
    for (date, title, notes) in [
      ("02-22", "Busy", ""),
      ("03-01", "Busy", "Fast first"),
      ("03-08", "Doctor", "Bring results"),
    ] {
      Peers.world.edit_event("{date} 09:00", event => {
        event = Event { ..event, title, location: "", notes }
      })
    }

    expect_sync(three_weeks)
    expect_nothing_to_write(three_weeks)
    exceptions = Peers.world.series("doctor").exceptions
    expect exceptions.get(day("03-08")) == Exception { location: "" }
    if is_private {
      expect_all_busy()
      expect exceptions.get(day("02-22")) is none
      expect exceptions.get(day("03-01")) == Exception { notes: "Fast first" }
    } else {
      hidden = Exception { title: "Busy", location: "", notes: "" }
      expect exceptions.get(day("02-22")) == hidden
      expect exceptions.get(day("03-01")) == Exception { ..hidden, notes: "Fast first" }
    }
  })
}

test "a series whose `private` is neither a Boolean nor null is skipped" {
  from_february(() => {
    Peers.world.put(:series(doctor(private: true)))
    Peers.set_field("series", "doctor", "private", each(`"yes"`, `"true"`, "1", "0", "[]", "\{}"))
    run = run_command(three_weeks)
    expect run.exit_code == 3 and Peers.world.calendars.events.is_empty()
    expect run.stderr.starts_with(`bridge: skipped the series "doctor": "private": `)

    Peers.set_field("series", "doctor", "private", each("null", "false", none))
    expect run_command(three_weeks) == CommandResult {
      stdout: """
        events: added "Doctor" at Mon 2027-02-22 09:00 UTC
        events: added "Doctor" at Mon 2027-03-01 09:00 UTC
        events: added "Doctor" at Mon 2027-03-08 09:00 UTC
        3 changes, 0 conflicts

        """,
    }

    expect_nothing_to_write(three_weeks)
  })
}

test "a private meeting and its Busy event aren't doubled while one of them can't be read" {
  (kind, id, path) = each(
    ("events", "by-hand", "time/end"),
    ("series", "doctor", "location"),
    ("series", "doctor", "private"),
  )
  from_february(() => {
    Peers.world.put(:series(doctor(private: true)))
    Peers.world.add_event("by-hand", "Busy", hour("03-01 09:00"))
    Peers.world.add_event("other", "Busy", hour("03-02 09:00"))
    sound = json.parse(Peers.listed(kind, id))
    Peers.set_field(kind, id, path, "7")
    expect run_command(three_weeks).exit_code == 3
    expect Peers.world.calendars.series.keys() == ["doctor", "bridge-event-other"]
    expect Peers.world.calendars.events.size == 2

    field = path.cut('/').0
    Peers.set_field(kind, id, field, sound.at(field).json())
    expect_sync(three_weeks)
    expect Peers.world.event_agenda() == "03-01 09:00 Busy, 03-02 09:00 Busy, 03-08 09:00 Busy"
  })
}

test "the user's own events wait for a skipped series, and then become its copies" {
  (field, flawed, sound, title) = each(
    ("zone", `"W. Europe Standard Time"`, `"UTC"`, "Doctor"),
    ("rule", `"FREQ=WEEKLY;BYHOUR=9"`, `"FREQ=WEEKLY"`, "Doctor"),
    ("rule", `["FREQ=WEEKLY"]`, `"FREQ=WEEKLY"`, "Doctor"),
    ("title", "5", `"Doctor"`, "Doctor"),
    ("location", "5", `"Clinic"`, "Scan"),
  )
  from_february(() => {
    var series = doctor(private: true)
    if title != "Doctor" { series.exceptions[day("03-01")] = Exception { title } }
    Peers.world.put(:series(series))
    Peers.set_field("series", "doctor", field, flawed)
    for (date, its_title) in [("02-22", "Doctor"), ("03-01", title)] {
      time = hour("{date} 09:00")
      Peers.world.add_event("own-{date}", its_title, time, "Clinic", "Bring results")
    }

    Peers.world.add_event("lunch", "Lunch", hour("03-03 12:00"))

    run = run_command(three_weeks)
    expect run.stdout
      == "series: added \"Lunch\" at Wed 2027-03-03 12:00 UTC\n1 change, 0 conflicts\n"
    expect run.exit_code == 3 and run.stderr.starts_with(`bridge: skipped the series "doctor": `)
    expect run.stderr.cut('\n').1 == """
      bridge: skipped the event "own-02-22": it may be a meeting of a series that can't be read
      bridge: skipped the event "own-03-01": it may be a meeting of a series that can't be read

      """

    Peers.set_field("series", "doctor", field, sound)
    expect_report(three_weeks, [
      "events: changed \"Doctor\" at Mon 2027-02-22 09:00 UTC {to_busy}",
      "events: changed \"{title}\" at Mon 2027-03-01 09:00 UTC {to_busy}",
      `events: added "Busy" at Mon 2027-03-08 09:00 UTC`,
    ])
  })
}

test "the user's own events of a private meeting become Busy beyond the window too" {
  dates = ["02-22", "03-01", "03-08", "03-15", "03-22"]
  from_february(() => {
    Peers.world.put(:series(doctor(private: true)))
    for date in dates {
      Peers.world.add_event("own-{date}", "Doctor", hour("{date} 09:00"), "Clinic", "Bring results")
    }

    Peers.world.add_event("lunch", "Lunch", hour("03-23 12:00"))
    lunch = Peers.listed("events", "lunch")

    expect_report(three_weeks, dates.map(date => {
      "events: changed \"Doctor\" at Mon 2027-{date} 09:00 UTC {to_busy}"
    }))

    expect Peers.world.calendars.series.size == 1 and Peers.world.calendars.events.size == 6
    expect Peers.listed("events", "lunch") == lunch
  })
}

test "a Busy copy stays as it is while its series' `private` can't be read" {
  with_synced(doctor(private: true), three_weeks, () => {
    Peers.set_field("series", "doctor", "private", `"no"`)
    last_version = Peers.world.last_version
    expect run_command(three_weeks).exit_code == 3 and Peers.world.last_version == last_version
  })
}

test "on an event or an exception, `private` means nothing, and is kept" {
  value = each("true", `"yes"`, "null")
  from_february(() => {
    exceptions = Map.of_pairs([(day("03-01"), Exception { title: "Scan" })])
    Peers.world.put(:series(Series { ..doctor(), exceptions }))
    Peers.set_field("series", "doctor", "exceptions/2027-03-01/private", value)
    Peers.world.add_event("lunch", "Lunch", hour("03-03 12:00"))
    Peers.set_field("events", "lunch", "private", value)
    expect_sync(three_weeks)

    Peers.world.edit_event("03-01 09:00", event => event.location = "Lab")
    expect_sync(three_weeks)
    expect Peers.world.event_agenda()
      == "03-01 09:00 Scan Lab, 03-03 12:00 Lunch, 03-08 09:00 Doctor Clinic"
    for (kind, id, count) in [
      ("events", "lunch", 1),
      ("series", "doctor", 1),
      ("series", "bridge-event-lunch", 0),
    ] {
      expect Peers.listed(kind, id).count("private") == count
      expect Peers.listed(kind, id).count("\"private\":{value}") == count
    }
  })
}

// ## Moves

test "a single meeting can be moved to a date that was canceled while its series repeated" {
  (side, other) = each(("events", "series"), ("series", "events"))
  from_february(() => {
    Peers.world.put(:series(Series { ..doctor(), time: hour("02-22 09:00") }))
    expect_sync(three_weeks)
    Peers.world.edit_event("03-01 09:00", event => event.deleted = true)
    expect_sync(three_weeks)
    Peers.set_field("series", "doctor", "rule", none)
    Peers.set_field("series", "doctor", "exceptions", none)
    expect_sync(three_weeks)

    if side == "events" {
      Peers.world.edit_event("02-22 09:00", event => event.time = hour("03-01 14:00"))
    } else {
      Peers.world.edit_series(series => series.time = hour("03-01 14:00"), id: "doctor")
    }

    moved = `"Doctor" at Mon 2027-02-22 09:00 UTC to time Mon 2027-03-01 14:00 UTC for 60 min`
    expect_report(three_weeks, ["{other}: changed {moved}"])
    expect_in_step("03-01 14:00 Doctor Clinic", three_weeks)
    Peers.world.edit_event("03-01 14:00", event => event.deleted = true)
    expect_report(three_weeks, [`series: canceled "Doctor" at Mon 2027-03-01 14:00 UTC`])
    expect Peers.world.series("doctor").deleted
  })
}

test "make-up sessions stay exceptions, while a move by a few days splits the series" {
  is_make_up = each(true, false)
  (first, second) = if is_make_up { ("02-23", "03-02") } else { ("05-07", "05-14") }
  from_february(() => {
    Peers.world.put(:series(doctor()))
    expect_sync("--days 90")
    Peers.world.edit_event("05-10 09:00", event => event.time = hour("{first} 09:00"))
    Peers.world.edit_event("05-17 09:00", event => event.time = hour("{second} 09:00"))
    if not is_make_up {
      return expect_report("--days 90", [
        `series: split "Doctor" at Mon 2027-05-10 09:00 UTC, because all later meetings moved`,
        `series: "Doctor" now repeats from Fri 2027-05-07 09:00 UTC for 60 min, FREQ=WEEKLY`,
        `events: added "Doctor" at Fri 2027-05-21 09:00 UTC`,
      ])
    }

    expect_report("--days 90", [
      `series: changed "Doctor" at Mon 2027-05-10 09:00 UTC to time Tue 2027-02-23 09:00 UTC for 60 min`,
      `series: changed "Doctor" at Mon 2027-05-17 09:00 UTC to time Tue 2027-03-02 09:00 UTC for 60 min`,
    ])

    series = Peers.world.series("doctor")
    expect series.rule == "FREQ=WEEKLY" and series.exceptions.size == 2
  })
}

test "moving one of two meetings that were brought forward changes just its exception" {
  from_february(() => {
    var series = doctor()
    series.exceptions[day("06-07")] = Exception { time: hour("02-23 14:00") }
    series.exceptions[day("06-14")] = Exception { time: hour("03-02 15:00") }
    Peers.world.put(:series(series))
    expect_sync(three_weeks)
    Peers.world.edit_event("03-02 15:00", event => event.time = hour("03-02 14:00"))
    expect_report(three_weeks, [
      `series: changed "Doctor" at Tue 2027-03-02 15:00 UTC to time Tue 2027-03-02 14:00 UTC for 60 min`,
    ])

    series.exceptions[day("06-14")] = Exception { time: hour("03-02 14:00") }
    expect Peers.world.series("doctor").exceptions == series.exceptions
  })
}

// ## What the bridge wrote itself

test "filling a new event calendar leaves a private meeting's details as they were" {
  from_february(() => {
    Peers.world.put(:series(doctor()))
    expect_sync(three_weeks)
    Peers.world.edit_event("03-01 09:00", event => event.time = hour("03-01 14:00"))
    expect_sync(three_weeks)
    Peers.set_field("series", "doctor", "private", "true")
    expect_sync(three_weeks)

    Peers.world.switch_event_calendar()
    before = copy Peers.world.calendars.series
    expect_report(three_weeks, [
      `events: added "Busy" at Mon 2027-02-22 09:00 UTC`,
      `events: added "Busy" at Mon 2027-03-01 14:00 UTC`,
      `events: added "Busy" at Mon 2027-03-08 09:00 UTC`,
    ])

    expect Peers.world.calendars.series == before
  })
}

test "filling a new event calendar doesn't split a series that its old copies had moved" {
  from_february(() => {
    Peers.world.put(:series(Series { ..doctor(), time: hour("02-22 09:00"), rule: "FREQ=DAILY" }))

    expect_sync("--days 5")
    for event in Peers.world.calendars.events.values() {
      Peers.set_time("events", event.id, timed(start_of(event.time.span()) + 24h))
    }

    expect_sync("--days 5")
    Peers.world.switch_event_calendar()
    dates = ["Tue 2027-02-23", "Wed 2027-02-24", "Thu 2027-02-25", "Fri 2027-02-26"]
    expect_report("--days 5", dates.map(date => "events: added \"Doctor\" at {date} 09:00 UTC"))
    expect Peers.world.calendars.series.map((_, series) => (series.time, series.rule))
      == [(hour("02-23 09:00"), "FREQ=DAILY")]
  })
}

// ## Failures and races

// Leaves a sync with a bit of everything to do: a cancellation, a split and a new event.
fn edit_events() {
  expect_sync(four_weeks)
  Peers.world.edit_event("03-08 10:00", event => event.deleted = true)
  Peers.world.edit_event("03-15 10:00", event => event.time = hour("03-16 14:00"))
  Peers.world.edit_event("03-22 10:00", event => event.time = hour("03-23 14:00"))
  Peers.world.add_event("lunch", "Lunch", hour("03-10 12:00"))
}

const edited_agenda = "03-01, 03-10 12:00 Lunch, 03-16 14:00, 03-23 14:00"

test "whatever fails in the first run, a copy that the user then cancels stays canceled" {
  with_servers(() => {
    _ = simulate(() => run_command(four_weeks))
    if Peers.world.event_agenda().contains("03-08") {
      Peers.world.edit_event("03-08 10:00", event => event.deleted = true)
      expect_sync(four_weeks)
      expect_in_step("03-01, 03-15, 03-22", four_weeks)
    } else {
      expect_sync(four_weeks)
      expect_in_step("03-01, 03-08, 03-15, 03-22", four_weeks)
    }
  })
}

test "whatever fails while edits are synced, the next run finishes the job" {
  with_servers(() => {
    edit_events()
    _ = simulate(() => run_command(four_weeks))
    expect_sync(four_weeks)
    expect_in_step(edited_agenda, four_weeks)
    expect Peers.world.calendars.series.size == 3 and Peers.world.calendars.events.size == 5
  })
}

test "several runs at once, against unreliable servers, do the job once" {
  with_servers(() => {
    edit_events()
    failures = each(0, 20)
    for peer in ["series", "events"] { set_peer(peer, :flaky(failures)) }
    _ = simulate(only: [], () => tasks.map_index(3, _ => run_command(four_weeks)))

    for peer in ["series", "events"] { set_peer(peer, :ok) }
    expect_sync(four_weeks)
    expect_in_step(edited_agenda, four_weeks)
    expect Peers.world.calendars.series.size == 3 and Peers.world.calendars.events.size == 5
  })
}

test "whatever fails, and however many run at once, making a series private loses no details" {
  set_time_limit(120s)
  runs = each(1, 3)
  with_servers(() => {
    edit_events()
    Peers.world.edit_series(series => series.private = true)
    _ = simulate(() => tasks.map_index(runs, _ => run_command(four_weeks)))

    expect_sync(four_weeks)
    expect Peers.world.series_agenda() == edited_agenda
    expect Peers.world.event_agenda()
      == "03-01 Busy, 03-10 12:00 Lunch, 03-16 14:00 Busy, 03-23 14:00 Busy"
  })
}

test "an edit that the user makes during a run isn't overwritten" {
  with_servers(() => {
    expect_sync(four_weeks)
    Peers.world.edit_series(series => series.title = "Review")
    Peers.world.edit_event("03-22 10:00", event => event.location = "Cafe")
    for peer in ["series", "events"] { set_peer(peer, :slow(1s)) }

    delay = 500ms + 1s * each(0..12)
    _ = tasks.all(
      () => run_command(four_weeks),
      () => {
        wait(delay)
        Peers.world.edit_event("03-15 10:00", event => event.deleted = true)
        Peers.world.edit_series(series => series.exceptions[day("03-08")] = Exception {
          canceled: true,
        })
      },
    )

    expect run_command(four_weeks).exit_code <= 1
    expect_sync(four_weeks)
    expect_in_step("03-01 Review, 03-22 Review Cafe", four_weeks)
  })
}

test "fields that the bridge doesn't know survive its writes" {
  with_servers(() => {
    expect_sync(four_weeks)
    rest = json.decode<Exception>(`{"guests":["ann"]}`).rest
    Peers.world.edit_series(series => series.rest = rest)
    Peers.world.edit_event("03-08 10:00", event => {
      event.rest = rest
      event.title = "Review"
    })

    expect_sync(four_weeks)
    expect_in_step("03-01, 03-08 Review, 03-15, 03-22", four_weeks)
    expect Peers.world.series().rest == rest
    expect Peers.world.calendars.events.count((_, event) => event.rest == rest) == 1
  })
}

fn zone_of(kind: Str, id: Str, path: Str = "time") -> Text? {
  listed = json.parse(Peers.listed(kind, id))
  var found = listed.root()
  for name in path.split('/') { found = found.at(name) }
  found.at("zone").opt_text()
}

test "an unknown field inside an event's time is kept, and doesn't reach its series" {
  with_client("MO", () => {
    Peers.world.add_event("lunch", "Lunch", hour("03-02 12:00"))
    Peers.set_field("events", "lunch", "time/zone", `"Europe/Berlin"`)
    expect_sync()
    expect zone_of("events", "lunch") == "Europe/Berlin"
    expect zone_of("series", "bridge-event-lunch") is none

    Peers.world.edit_series(series => series.time = hour("03-03 12:00"), id: "bridge-event-lunch")
    expect_sync()
    expect Peers.world.event_agenda() == "03-01 09:00 Client, 03-03 12:00 Lunch"
    expect zone_of("events", "lunch") == "Europe/Berlin"
  })
}

// Gives every time on both calendars a field that says where it is.
fn mark_times() {
  calendars = copy Peers.world.calendars
  for id, _ in calendars.events { Peers.set_field("events", id, "time/zone", json.quote(id)) }
  for id, series in calendars.series {
    Peers.set_field("series", id, "time/zone", json.quote(id))
    for date, exception in series.exceptions {
      if exception.time is none { continue }
      Peers.set_field("series", id, "exceptions/{date}/time/zone", json.encode(exception.notes))
    }
  }
}

fn copy_of(date: Str) -> Text { "bridge-2027-{date}-1-standup" }

type TimeEdit =
  | nothing
  | rename_copy
  | delete_copy
  | move_copy
  | move_copy_back
  | move_other_copy
  | move_exception
  | move_series
  | move_single_event
  | split
  | move_every_copy
  | make_copy_all_day
  | make_exception_all_day
  | make_single_event_all_day
  | make_single_series_all_day_and_back
  | split_all_day_series

fn TimeEdit.make(self) {
  exception = "exceptions/2027-03-08/time"
  match self {
    :nothing => {}
    :rename_copy => Peers.set_field("events", copy_of("03-08"), "title", `"Review"`)
    :delete_copy => Peers.set_field("events", copy_of("03-08"), "deleted", "true")
    :move_copy => Peers.set_time("events", copy_of("03-08"), hour("03-08 15:00"))
    :move_copy_back => Peers.set_time("events", copy_of("03-08"), hour("03-08 10:00"))
    :move_other_copy => Peers.set_time("events", copy_of("03-15"), hour("03-15 15:00"))
    :move_exception => Peers.set_time("series", "standup", hour("03-08 15:00"), exception)
    :move_series => Peers.set_time("series", "standup", hour("03-01 11:00"))
    :move_single_event => Peers.set_time("events", "lunch", hour("03-11 12:00"))
    :split => for (from, to) in [("03-15", "03-16"), ("03-22", "03-23")] {
      Peers.set_time("events", copy_of(from), hour("{to} 10:00"))
    }
    :move_every_copy => for date in ["03-01", "03-08", "03-15", "03-22"] {
      Peers.set_time("events", copy_of(date), hour("{date} 11:00"))
    }
    :make_copy_all_day => Peers.set_time("events", copy_of("03-08"), all_day(day("03-08")))
    :make_exception_all_day => Peers.set_time("series", "standup", all_day(day("03-08")), exception)
    :make_single_event_all_day => Peers.set_time("events", "lunch", all_day(day("03-10")))
    :make_single_series_all_day_and_back => {
      Peers.set_time("series", "bridge-event-lunch", all_day(day("03-10")))
      expect_sync(four_weeks)
      Peers.set_time("events", "lunch", hour("03-11 12:00"))
    }
    :split_all_day_series => {
      Peers.set_time("series", "standup", all_day(day("03-01")))
      expect_sync(four_weeks)
      for (from, to) in [("03-15", "03-16"), ("03-22", "03-23")] {
        Peers.set_time("events", copy_of(from), all_day(day(to)))
      }
    }
  }
}

test "whatever is edited, a field inside a time stays in just that time, and is no edit itself" {
  change = each(TimeEdit.all)
  with_servers(() => {
    Peers.world.edit_series(series => {
      series.exceptions[day("03-08")] = Exception { time: hour("03-08 14:00"), notes: "near" }
      series.exceptions[day("06-07")] = Exception { time: hour("06-07 14:00"), notes: "far" }
    })

    Peers.world.add_event("lunch", "Lunch", hour("03-10 12:00"))
    expect_sync(four_weeks)
    marked = Peers.world.calendars.events.keys()
    mark_times()
    last_version = Peers.world.last_version
    expect run_command(four_weeks).exit_code == 0 and Peers.world.last_version == last_version

    change.make()
    expect_sync("--days 32")
    calendars = copy Peers.world.calendars
    expect calendars.series.size == if change is :split | :split_all_day_series { 3 } else { 2 }
    for id, _ in calendars.events {
      expect zone_of("events", id) == if marked.has(id) { id } else { none }
      expect Peers.listed("events", id).count(`"zone"`) <= 1
    }

    var kept = Set<Text>()
    for id, series in calendars.series {
      expect zone_of("series", id) == series.family_id()
      for date, exception in series.exceptions {
        mark = zone_of("series", id, "exceptions/{date}/time")
        expect mark == if exception.time is none { none } else { exception.notes }
        kept.add(mark else continue)
      }
    }

    expect kept.has("far")
      and kept.has("near") == (change is not :move_copy_back | :move_every_copy)
  })
}
