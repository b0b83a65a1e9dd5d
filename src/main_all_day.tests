// Runs the command on all-day meetings.
import json
import time { Date }
import server/scenarios { CommandResult, Peers, run_command }
import ./commands {
  expect_in_step, expect_sync, from_february, one_standup, with_client, with_synced,
}
import ./samples { all_day, at, client, day, days, hour, office, standup, start_of, timed, window }
import ./series { Exception, Series }

with scenarios
with Peers = one_standup()

fn date(text: Str) -> Date { Date.parse(text) else panic("the date is valid") }

test "all-day meetings are copied if they're going on anywhere during the window" {
  from_february(() => {
    for start in ["02-20", "02-21", "03-01", "03-02"] {
      Peers.world.add_event(start, "Off", all_day(day(start)))
    }

    birthday = Series {
      ..standup("FREQ=YEARLY"),
      title: "Birthday",
      time: all_day(date("1960-02-25")),
    }

    Peers.world.put(:series(birthday))

    expect run_command("--days 7") == CommandResult {
      stdout: """
        series: added "Off" on Sun 2027-02-21
        series: added "Off" on Mon 2027-03-01
        events: added "Birthday" on Thu 2027-02-25
        3 changes, 0 conflicts

        """,
    }

    Peers.world.window = window("02-22 00:00", "03-01 00:00")
    expect_in_step("02-21 to 02-22 Off, 02-25 to 02-26 Birthday, 03-01 to 03-02 Off", "--days 7")
  })
}

test "a copy that's made all-day is an exception, until its time is put back" {
  with_client("MO", () => {
    Peers.set_time("events", "bridge-2027-03-01-1-client", days("03-01", "03-02"))
    expect run_command("") == CommandResult {
      stdout: """
        series: changed "Client" at Mon 2027-03-01 09:00 UTC to time Mon 2027-03-01 for 1 day
        1 change, 0 conflicts

        """,
    }

    expect Peers.listed("series", "client").contains(
      `{"2027-03-01":{"canceled":false,"time":{"start":"2027-03-01","end":"2027-03-02"}}}`
    )
    expect_in_step("03-01 to 03-02 Client")

    Peers.set_time("events", "bridge-2027-03-01-1-client", hour("03-01 09:00"))
    expect_sync()
    expect Peers.world.series("client").exceptions.is_empty()
    expect_in_step("03-01 09:00 Client")
  })
}

test "if all later copies are made all-day, each is an exception, and the series stays as it was" {
  with_client("MO", () => {
    for id, event in copy Peers.world.calendars.events {
      monday = time.date(start_of(event.time.span()))
      if monday >= day("03-01") { Peers.set_time("events", id, all_day(monday)) }
    }

    expect_sync()
    [series] = Peers.world.calendars.series.values() else panic("there's one series")
    expect (series.rule, series.time) == (client("MO").rule, client("MO").time)
    expect series.exceptions.size == 12
    expect series.exceptions.all((monday, found) => found == Exception { time: all_day(monday) })

    // The week of 03-01 ends after 03-08 has begun somewhere.
    expect_in_step("03-01 to 03-02 Client, 03-08 to 03-09 Client")
  })
}

test "when a whole series is made all-day, its copies and cancellations go by its rule's dates" {
  from_february(() => {
    evenings = Series { ..standup(start: "01-05 01:00"), zone: "America/Los_Angeles" }
    Peers.world.put(:series(evenings))
    expect_sync()
    Peers.world.edit_event("03-02 01:00", event => event.deleted = true)
    expect_sync()
    copies = Peers.world.calendars.events.keys()

    Peers.world.edit_series(series => {
      series.time = days("01-04", "01-05")
      series.exceptions = Map()
    })

    expect_sync()
    expect_in_step("03-08 to 03-09, 03-15 to 03-16")
    expect Peers.world.calendars.events.keys() == copies
    for id, event in Peers.world.calendars.events {
      monday = date(id.trim_prefix("bridge-").trim_suffix("-1-standup"))
      expect event.meeting()?.time
        == if monday == day("03-01") { none } else { all_day(monday).span() }
    }
  })
}

test "a new all-day event is copied with just its dates, wherever the user is" {
  user_zone = each("UTC", "LINT-14", "SST11")
  from_february(() => {
    Peers.world.add_event("offsite", "Offsite", days("03-08", "03-11"))
    Peers.world.add_event("holiday", "Holiday", all_day(date("2020-12-25")))
    expect run_command("TZ={user_zone}") == CommandResult {
      stdout: "series: added \"Offsite\" on Mon 2027-03-08\n1 change, 0 conflicts\n",
    }

    id = "bridge-event-offsite"
    expect Peers.world.calendars.series.keys() == [id] and Peers.world.series(id).rule is none
    expect json.parse(Peers.listed("series", id)).at("time").json()
      == `{"start":"2027-03-08","end":"2027-03-11"}`
    expect_in_step("03-08 to 03-11 Offsite")
  })
}

test "a single meeting that becomes timed gets the zone UTC, unless it has one that's understood" {
  (before, after): (Str?, Str) =
    each((none, "UTC"), ("Mars/Olympus", "UTC"), ("Pacific/Pago_Pago", "Pacific/Pago_Pago"))
  from_february(() => {
    id = "bridge-event-offsite"
    Peers.world.add_event("offsite", "Offsite", days("03-08", "03-10"))
    expect_sync()
    Peers.world.edit_series(series => series.zone = before, id)
    Peers.set_time("events", "offsite", days("03-08", "03-11"))
    expect run_command("").exit_code == 0 and Peers.world.series(id).zone == before

    Peers.set_time("events", "offsite", timed(at("03-08 09:00"), 8h))
    expect_sync()
    expect Peers.world.series(id).time == timed(at("03-08 09:00"), 8h)
    expect Peers.world.series(id).zone == after
    expect_in_step("03-08 09:00 Offsite")
  })
}

test "no zone or change of the clocks moves an all-day series, or its last meeting" {
  zone: Text? = each("America/New_York", "Mars/Olympus", none)
  rule = "FREQ=WEEKLY;UNTIL=20270327{each("", "T000000Z", "T000000", "T010000+1400")}"
  from_february(() => {
    Peers.world.window = window("02-22 00:00", "05-23 00:00")
    Peers.world.put(:series(Series { ..standup(rule), time: days("03-13", "03-15"), zone }))
    expect_sync()
    expect_in_step("03-13 to 03-15, 03-20 to 03-22, 03-27 to 03-29")
  })
}

test "an all-day series needs no zone, but a timed one does" {
  with_synced(office(), "", () => {
    Peers.set_field("series", "office", "zone", each(none, "null"))
    expect_in_step("03-01 to 03-02 Office, 03-08 to 03-09 Office, 03-15 to 03-16 Office")

    Peers.set_field("series", "office", "time", json.encode(hour("01-04 09:00")))
    expect run_command("") == CommandResult {
      exit_code: 3,
      stdout: "0 changes, 0 conflicts\n",
      stderr: "bridge: skipped the series \"office\": \"zone\": is needed\n",
    }
  })
}

test "being all-day is part of the time, which is one field in a conflict" {
  with_synced(office(), "", () => {
    Peers.world.edit_series(id: "office", change: series => {
      series.exceptions[day("03-01")] = Exception { time: days("03-02", "03-03") }
    })

    copy_id = "bridge-2027-03-01-1-office"
    Peers.set_time("events", copy_id, hour("03-01 09:00"))
    Peers.set_field("events", copy_id, "notes", `"Bring badge"`)
    run = run_command("")
    expect run.exit_code == 1 and run.stdout.starts_with("""
      conflict: "Office" on Mon 2027-03-01 was edited on both calendars
        series: time Tue 2027-03-02 for 1 day, notes ""
        events: time Mon 2027-03-01 09:00 UTC for 60 min, notes "Bring badge"
        kept: time Tue 2027-03-02 for 1 day, notes "Bring badge"

      """)

    expect Peers.world.series("office").exceptions.get(day("03-01"))?.notes == "Bring badge"
    expect Peers.world.calendars.events.get(copy_id)?.notes == "Bring badge"
    expect_in_step("03-02 to 03-03 Office, 03-08 to 03-09 Office, 03-15 to 03-16 Office")
  })
}

test "an all-day series is split when its later meetings move and get longer" {
  with_synced(office(), "", () => {
    Peers.set_field("events", "bridge-2027-03-22-1-office", "deleted", "true")
    expect_sync()
    for event in Peers.world.calendars.events.values() {
      start = start_of(event.time.span())
      if event.deleted or start < at("03-08 00:00") { continue }
      Peers.set_time("events", event.id, all_day(time.date(start + 24h), 2))
    }

    expect run_command("") == CommandResult {
      stdout: """
        series: split "Office" on Mon 2027-03-08, because all later meetings moved
        series: "Office" now repeats from Tue 2027-03-09 for 2 days, FREQ=WEEKLY
        2 changes, 0 conflicts

        """,
    }

    [head, tail] = Peers.world.calendars.series.values() else panic("there are two series")
    expect head.rule == "FREQ=WEEKLY;COUNT=9" and head.exceptions.is_empty()
    expect tail.time == days("03-09", "03-11") and tail.zone is none
    expect tail.exceptions == Map.of_pairs([(day("03-23"), Exception { canceled: true })])
    expect_in_step("03-01 to 03-02 Office, 03-09 to 03-11 Office, 03-16 to 03-18 Office")
  })
}

test "a new event is only taken for an all-day meeting if it's all-day too" {
  from_february(() => {
    Peers.world.put(:series(office()))
    Peers.world.add_event("by-hand", "Office", days("03-01", "03-02"))
    Peers.world.add_event("midnight", "Office", timed(at("03-08 00:00"), 24h))
    for (id, start, end) in [
      ("empty", "2027-03-10", "2027-03-10"),
      ("mixed", "2027-03-10", "2027-03-11T00:00:00Z"),
      ("unreal", "2027-02-30", "2027-03-02"),
    ] {
      Peers.world.add_event(id, "Bad", hour("01-04 10:00"))
      Peers.set_field(
        "events",
        id,
        "time",
        json.object().put("start", start).put("end", end).finish(),
      )
    }

    run = run_command("")
    expect run.exit_code == 3 and run.stderr == """
      bridge: skipped the event "empty": "time": ends on the date that it starts
      bridge: skipped the event "mixed": "time": has one date and one moment
      bridge: skipped the event "unreal": "time.start": must be a date, or a date and time such as 2026-01-02T03:04:05Z

      """
    expect Peers.world.calendars.series.keys() == ["office", "bridge-event-midnight"]
    expect Peers.world.calendars.events.get("by-hand")?.link()?.date == day("03-01")

    last_version = Peers.world.last_version
    expect run_command("").exit_code == 3 and Peers.world.last_version == last_version
    for id in ["empty", "mixed", "unreal"] { Peers.set_field("events", id, "deleted", "true") }
    expect_in_step(
      "03-01 to 03-02 Office, 03-08 00:00 Office, 03-08 to 03-09 Office, 03-15 to 03-16 Office"
    )
  })
}

test "an all-day meeting that's on both calendars isn't doubled while its end can't be read" {
  (kind, id) = each(("events", "by-hand"), ("series", "trip"))
  (start, end) = each(("03-08", "03-11"), ("02-15", "03-11"))
  flaw: Text? = each(none, "\"2027-{start}\"", `"2027-03-11T00:00:00Z"`, `"2027-02-30"`)
  from_february(() => {
    Peers.world.put(:series(Series { id: "trip", title: "Trip", time: days(start, end) }))
    Peers.world.add_event("by-hand", "Trip", days(start, end))
    Peers.world.add_event("other", "Trip", days("03-15", "03-16"))
    Peers.set_field(kind, id, "time/end", flaw)
    expect run_command("").exit_code == 3
    expect Peers.world.calendars.series.keys() == ["trip", "bridge-event-other"]
    expect Peers.world.calendars.events.size == 2

    Peers.set_field(kind, id, "time/end", "\"2027-{end}\"")
    expect_sync()
    expect_in_step("{start} to {end} Trip, 03-15 to 03-16 Trip")
  })
}

test "a deleted all-day copy is a cancellation, whatever is wrong with its time" {
  time = each(`{"start":"2027-03-08","end":"2027-03-08"}`, `{"start":"9999-12-31"}`)
  with_synced(office(), "", () => {
    Peers.set_field("events", "bridge-2027-03-08-1-office", "deleted", "true")
    Peers.set_field("events", "bridge-2027-03-08-1-office", "time", time)
    expect_sync()
    expect_in_step("03-01 to 03-02 Office, 03-15 to 03-16 Office")
  })
}
