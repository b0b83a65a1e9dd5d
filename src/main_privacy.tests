// Runs the command on private meetings.
import json
import server/scenarios { CommandResult, Peers, run_command }
import ./commands {
  expect_in_step, expect_nothing_to_write, expect_report, expect_sync, from_february, one_standup,
  three_weeks, with_synced,
}
import ./event { Event }
import ./samples { day, days, doctor, hour, window }
import ./series { Exception, Series }

with scenarios
with Peers = one_standup()

const to_busy = `to title "Busy", location "", notes ""`

fn expect_all_busy() {
  for _, event in Peers.world.calendars.events {
    expect (event.title, event.location, event.notes) == ("Busy", "", "")
  }
}

test "the copies of a private series are Busy, whatever its exceptions say" {
  from_february(() => {
    scan = Exception { title: "Scan", time: hour("03-01 11:00") }
    Peers.world.put(:series(Series {
      ..doctor(private: true),
      exceptions: Map.of_pairs([(day("03-01"), scan)]),
    }))

    before = copy Peers.world.calendars.series
    expect_report(three_weeks, [
      `events: added "Busy" at Mon 2027-02-22 09:00 UTC`,
      `events: added "Busy" at Mon 2027-03-01 11:00 UTC`,
      `events: added "Busy" at Mon 2027-03-08 09:00 UTC`,
    ])

    expect_all_busy()
    expect Peers.world.calendars.series == before
  })
}

test "making a series private changes its coming copies, and so does undoing that" {
  from_february(() => {
    Peers.world.window = window("02-15 00:00", "03-09 00:00")
    Peers.world.put(:series(doctor()))
    Peers.world.sync()
    copies = Peers.world.calendars.events.keys()
    past = Peers.listed("events", "bridge-2027-02-15-1-doctor")
    mondays = ["02-22", "03-01", "03-08"].map(date => "at Mon 2027-{date} 09:00 UTC")

    Peers.set_field("series", "doctor", "private", "true")
    expect_report(three_weeks, mondays.map(when => {
      `events: changed "Doctor" ` + when + ` to title "Busy", location "", notes ""`
    }))

    Peers.set_field("series", "doctor", "private", each("false", "null", none))
    expect_report(three_weeks, mondays.map(when => {
      `events: changed "Busy" `
        + when
        + ` to title "Doctor", location "Clinic", notes "Bring results"`
    }))

    expect Peers.world.calendars.events.keys() == copies
    expect Peers.listed("events", "bridge-2027-02-15-1-doctor") == past
  })
}

test "moving or canceling a Busy copy changes just that in its series" {
  with_synced(doctor(private: true), three_weeks, () => {
    Peers.world.edit_event("02-22 09:00", event => event.time = hour("02-22 14:00"))
    Peers.world.edit_event("03-01 09:00", event => event.deleted = true)
    expect_report(three_weeks, [
      `series: changed "Doctor" at Mon 2027-02-22 09:00 UTC to time Mon 2027-02-22 14:00 UTC for 60 min`,
      `series: canceled "Doctor" at Mon 2027-03-01 09:00 UTC`,
    ])

    expect_all_busy()
    expect Peers.world.series("doctor").exceptions == Map.of_pairs([
      (day("02-22"), Exception { time: hour("02-22 14:00") }),
      (day("03-01"), Exception { canceled: true }),
    ])
  })
}

test "a change to a series is worded by its real details, and one to a copy by what that shows" {
  with_synced(doctor(private: true), three_weeks, () => {
    Peers.world.edit_event("02-22 09:00", event => event.notes = "Fasting")
    Peers.world.edit_series(id: "doctor", change: series => {
      series.exceptions[day("03-01")] = Exception { title: "Scan", time: hour("03-01 11:00") }
      series.exceptions[day("03-08")] = Exception { canceled: true }
    })

    expect_report(three_weeks, [
      `series: changed "Doctor" at Mon 2027-02-22 09:00 UTC to notes "Fasting"`,
      `events: changed "Busy" at Mon 2027-02-22 09:00 UTC to notes ""`,
      `events: changed "Busy" at Mon 2027-03-01 09:00 UTC to time Mon 2027-03-01 11:00 UTC for 60 min`,
      `events: canceled "Busy" at Mon 2027-03-08 09:00 UTC`,
    ])
  })
}

test "both halves of a private series are private" {
  with_synced(doctor(private: true), three_weeks, () => {
    Peers.world.edit_event("03-01 09:00", event => event.time = hour("03-02 14:00"))
    Peers.world.edit_event("03-08 09:00", event => event.time = hour("03-09 14:00"))
    expect_report(three_weeks, [
      `series: split "Doctor" at Mon 2027-03-01 09:00 UTC, because all later meetings moved`,
      `series: "Doctor" now repeats from Tue 2027-03-02 14:00 UTC for 60 min, FREQ=WEEKLY`,
    ])

    [head, tail] = Peers.world.calendars.series.values() else panic("there are two series")
    expect head.rule == "FREQ=WEEKLY;COUNT=8"
    for half in [head, tail] {
      expect half.private == true and half.exceptions.is_empty()
      expect (half.title, half.location, half.notes) == ("Doctor", "Clinic", "Bring results")
    }

    expect_report("--days 28", [`events: added "Busy" at Tue 2027-03-16 14:00 UTC`])
    expect_all_busy()
  })
}

test "making the first half of a split private doesn't hide the second" {
  with_synced(doctor(), three_weeks, () => {
    for date in ["03-01", "03-08"] {
      Peers.world.edit_event("{date} 09:00", event => event.time = hour("{date} 14:00"))
    }

    expect_sync(three_weeks)
    expect Peers.world.calendars.series.size == 2
    Peers.set_field("series", "doctor", "private", "true")
    expect_report(three_weeks, ["events: changed \"Doctor\" at Mon 2027-02-22 09:00 UTC {to_busy}"])
    expect Peers.world.event_agenda() == "03-01 14:00 Doctor Clinic, 03-08 14:00 Doctor Clinic"
  })
}

test "an event of the user's own becomes Busy once its series is made private" {
  from_february(() => {
    Peers.world.add_event("interview", "Interview", days("03-02", "03-04"), location: "Paris")
    Peers.world.add_event("lunch", "Lunch", hour("03-03 12:00"))
    Peers.set_field("events", "lunch", "private", "true")
    expect_sync(three_weeks)
    expect Peers.world.calendars.series.all((_, series) => series.private is none)
    expect_in_step("03-02 to 03-04 Interview Paris, 03-03 12:00 Lunch", three_weeks)

    Peers.set_field("series", "bridge-event-interview", "private", "true")
    expect_report(three_weeks, [
      `events: changed "Interview" on Tue 2027-03-02 to title "Busy", location ""`,
    ])
    expect Peers.world.event_agenda() == "03-02 to 03-04 Busy, 03-03 12:00 Lunch"
    expect Peers.world.series_agenda() == "03-02 to 03-04 Interview Paris, 03-03 12:00 Lunch"

    Peers.set_time("events", "interview", hour("03-05 10:00"))
    expect_sync(three_weeks)
    expect Peers.world.event_agenda() == "03-03 12:00 Lunch, 03-05 Busy"
    expect Peers.world.series_agenda() == "03-03 12:00 Lunch, 03-05 Interview Paris"
  })
}

test "hiding a copy by hand is no edit if its series has been made private" {
  is_private = each(true, false)
  from_february(() => {
    Peers.world.put(:series(doctor()))
    expect_sync(three_weeks)
    Peers.world.edit_series(series => series.private = is_private, id: "doctor")
    for (date, title, notes) in [
      ("02-22", "Busy", ""),
      ("03-01", "Busy", "Fast first"),
      ("03-08", "Doctor", "Bring results"),
    ] {
      Peers.world.edit_event("{date} 09:00", event => {
        event = Event { ..event, title, location: "", notes }
      })
    }

    expect_sync(three_weeks)
    expect_nothing_to_write(three_weeks)
    exceptions = Peers.world.series("doctor").exceptions
    expect exceptions.get(day("03-08")) == Exception { location: "" }
    if is_private {
      expect_all_busy()
      expect exceptions.get(day("02-22")) is none
      expect exceptions.get(day("03-01")) == Exception { notes: "Fast first" }
    } else {
      hidden = Exception { title: "Busy", location: "", notes: "" }
      expect exceptions.get(day("02-22")) == hidden
      expect exceptions.get(day("03-01")) == Exception { ..hidden, notes: "Fast first" }
    }
  })
}

test "a series whose `private` is neither a Boolean nor null is skipped" {
  from_february(() => {
    Peers.world.put(:series(doctor(private: true)))
    Peers.set_field("series", "doctor", "private", each(`"yes"`, `"true"`, "1", "0", "[]", "\{}"))
    run = run_command(three_weeks)
    expect run.exit_code == 3 and Peers.world.calendars.events.is_empty()
    expect run.stderr.starts_with(`bridge: skipped the series "doctor": "private": `)

    Peers.set_field("series", "doctor", "private", each("null", "false", none))
    expect run_command(three_weeks) == CommandResult {
      stdout: """
        events: added "Doctor" at Mon 2027-02-22 09:00 UTC
        events: added "Doctor" at Mon 2027-03-01 09:00 UTC
        events: added "Doctor" at Mon 2027-03-08 09:00 UTC
        3 changes, 0 conflicts

        """,
    }

    expect_nothing_to_write(three_weeks)
  })
}

test "a private meeting and its Busy event aren't doubled while one of them can't be read" {
  (kind, id, path) = each(
    ("events", "by-hand", "time/end"),
    ("series", "doctor", "location"),
    ("series", "doctor", "private"),
  )
  from_february(() => {
    Peers.world.put(:series(doctor(private: true)))
    Peers.world.add_event("by-hand", "Busy", hour("03-01 09:00"))
    Peers.world.add_event("other", "Busy", hour("03-02 09:00"))
    sound = json.parse(Peers.listed(kind, id))
    Peers.set_field(kind, id, path, "7")
    expect run_command(three_weeks).exit_code == 3
    expect Peers.world.calendars.series.keys() == ["doctor", "bridge-event-other"]
    expect Peers.world.calendars.events.size == 2

    field = path.cut('/').0
    Peers.set_field(kind, id, field, sound.at(field).json())
    expect_sync(three_weeks)
    expect Peers.world.event_agenda() == "03-01 09:00 Busy, 03-02 09:00 Busy, 03-08 09:00 Busy"
  })
}

test "the user's own events wait for a skipped series, and then become its copies" {
  (field, flawed, sound, title) = each(
    ("zone", `"W. Europe Standard Time"`, `"UTC"`, "Doctor"),
    ("rule", `"FREQ=WEEKLY;BYHOUR=9"`, `"FREQ=WEEKLY"`, "Doctor"),
    ("rule", `["FREQ=WEEKLY"]`, `"FREQ=WEEKLY"`, "Doctor"),
    ("title", "5", `"Doctor"`, "Doctor"),
    ("location", "5", `"Clinic"`, "Scan"),
  )
  from_february(() => {
    var series = doctor(private: true)
    if title != "Doctor" { series.exceptions[day("03-01")] = Exception { title } }
    Peers.world.put(:series(series))
    Peers.set_field("series", "doctor", field, flawed)
    for (date, its_title) in [("02-22", "Doctor"), ("03-01", title)] {
      time = hour("{date} 09:00")
      Peers.world.add_event("own-{date}", its_title, time, "Clinic", "Bring results")
    }

    Peers.world.add_event("lunch", "Lunch", hour("03-03 12:00"))

    run = run_command(three_weeks)
    expect run.stdout
      == "series: added \"Lunch\" at Wed 2027-03-03 12:00 UTC\n1 change, 0 conflicts\n"
    expect run.exit_code == 3 and run.stderr.starts_with(`bridge: skipped the series "doctor": `)
    expect run.stderr.cut('\n').1 == """
      bridge: skipped the event "own-02-22": it may be a meeting of a series that can't be read
      bridge: skipped the event "own-03-01": it may be a meeting of a series that can't be read

      """

    Peers.set_field("series", "doctor", field, sound)
    expect_report(three_weeks, [
      "events: changed \"Doctor\" at Mon 2027-02-22 09:00 UTC {to_busy}",
      "events: changed \"{title}\" at Mon 2027-03-01 09:00 UTC {to_busy}",
      `events: added "Busy" at Mon 2027-03-08 09:00 UTC`,
    ])
  })
}

test "the user's own events of a private meeting become Busy beyond the window too" {
  dates = ["02-22", "03-01", "03-08", "03-15", "03-22"]
  from_february(() => {
    Peers.world.put(:series(doctor(private: true)))
    for date in dates {
      Peers.world.add_event("own-{date}", "Doctor", hour("{date} 09:00"), "Clinic", "Bring results")
    }

    Peers.world.add_event("lunch", "Lunch", hour("03-23 12:00"))
    lunch = Peers.listed("events", "lunch")

    expect_report(three_weeks, dates.map(date => {
      "events: changed \"Doctor\" at Mon 2027-{date} 09:00 UTC {to_busy}"
    }))

    expect Peers.world.calendars.series.size == 1 and Peers.world.calendars.events.size == 6
    expect Peers.listed("events", "lunch") == lunch
  })
}

test "a Busy copy stays as it is while its series' `private` can't be read" {
  with_synced(doctor(private: true), three_weeks, () => {
    Peers.set_field("series", "doctor", "private", `"no"`)
    last_version = Peers.world.last_version
    expect run_command(three_weeks).exit_code == 3 and Peers.world.last_version == last_version
  })
}

test "on an event or an exception, `private` means nothing, and is kept" {
  value = each("true", `"yes"`, "null")
  from_february(() => {
    exceptions = Map.of_pairs([(day("03-01"), Exception { title: "Scan" })])
    Peers.world.put(:series(Series { ..doctor(), exceptions }))
    Peers.set_field("series", "doctor", "exceptions/2027-03-01/private", value)
    Peers.world.add_event("lunch", "Lunch", hour("03-03 12:00"))
    Peers.set_field("events", "lunch", "private", value)
    expect_sync(three_weeks)

    Peers.world.edit_event("03-01 09:00", event => event.location = "Lab")
    expect_sync(three_weeks)
    expect Peers.world.event_agenda()
      == "03-01 09:00 Scan Lab, 03-03 12:00 Lunch, 03-08 09:00 Doctor Clinic"
    for (kind, id, count) in [
      ("events", "lunch", 1),
      ("series", "doctor", 1),
      ("series", "bridge-event-lunch", 0),
    ] {
      expect Peers.listed(kind, id).count("private") == count
      expect Peers.listed(kind, id).count("\"private\":{value}") == count
    }
  })
}
