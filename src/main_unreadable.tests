// Runs the command while some item can't be read.
import json
import server/scenarios { Peers, run_command }
import ./commands {
  expect_in_step, expect_nothing_to_write, expect_sync, four_weeks, one_standup, with_client,
  three_weeks, with_servers, with_synced,
}
import ./samples { doctor, hour, standup }
import ./series { Series }

with scenarios
with Peers = one_standup()

test "a null is left out, and an old event that ends before it starts is only skipped" {
  with_client("MO", () => {
    Peers.world.add_event("lunch", "Lunch", hour("03-02 12:00"))
    Peers.set_field("events", "lunch", "location", "null")
    Peers.world.add_event("old", "Old", hour("01-04 10:00"))
    Peers.set_field(
      "events",
      "old",
      "time",
      `{"start":"2020-05-04T10:00:00Z","end":"2020-05-04T09:00:00Z"}`,
    )
    before = Peers.listed("events", "old")

    run = run_command("")
    expect Peers.world.series_agenda() == "03-01 09:00 Client, 03-02 12:00 Lunch"
    expect run.exit_code == 3 and Peers.listed("events", "old") == before
    expect run.stderr == "bridge: skipped the event \"old\": \"time\": ends before it starts\n"

    Peers.set_field("events", "old", "deleted", "true")
    expect_nothing_to_write()
  })
}

test "a copy that can't be read holds up just its series, until it's mended or deleted" {
  copy_id = "bridge-2027-03-01-1-client"
  with_client("MO", () => {
    Peers.set_field("events", copy_id, "time/end", `"2027-03-01T08:00:00Z"`)
    Peers.world.edit_event("03-08 09:00", event => event.notes = "Agenda")
    Peers.world.add_event("lunch", "Lunch", hour("03-09 12:00"))
    before = copy Peers.world.calendars

    expect run_command("").exit_code == 3
    after = Peers.world.calendars
    expect after.series.keys() == ["client", "bridge-event-lunch"]
    expect after.series.get("client") == before.series.get("client")
    expect after.events.all((id, event) => id == "lunch" or before.events.get(id) == event)

    is_deleted = each(false, true)
    if is_deleted {
      Peers.set_field("events", copy_id, "deleted", "true")
    } else {
      Peers.set_field("events", copy_id, "time/end", `"2027-03-01T10:00:00Z"`)
    }

    expect_sync()
    expect Peers.listed("events", copy_id).contains(`"end":"2027-03-01T08:00:00Z"`) == is_deleted
    expect Peers.world.series_agenda() == if is_deleted { "" } else { "03-01 09:00 Client" }
    expect Peers.world.calendars.events.size == before.events.size
    expect_nothing_to_write()
  })
}

// Leaves a sync with a split to follow, along with a cancellation, a meeting that's on both
// calendars already, an edit of an event that it has copied, and a new event.
fn edit_both_calendars() {
  Peers.world.add_event("lunch", "Lunch", hour("03-10 12:00"))
  expect_sync(four_weeks)
  Peers.world.edit_event("03-22 10:00", event => event.deleted = true)
  expect_sync(four_weeks)

  Peers.world.edit_series(series => series.rule = "FREQ=WEEKLY;COUNT=2")
  Peers.world.put(:series(Series {
    ..standup(start: "03-16 10:00"),
    id: "later",
    family: "standup",
  }))

  Peers.world.put(:series(Series { ..standup(none, "03-11 10:00"), id: "review", title: "Review" }))
  Peers.world.add_event("by-hand", "Review", hour("03-11 10:00"))
  Peers.world.edit_event("03-10 12:00", event => event.location = "Cafe")
  Peers.world.add_event("dinner", "Dinner", hour("03-12 19:00"))
}

const synced_agenda =
  "03-01, 03-08, 03-10 12:00 Lunch Cafe, 03-11 Review, 03-12 19:00 Dinner, 03-16"

fn any_item() -> (Str, Str) {
  each(
    ("series", "standup"),
    ("series", "later"),
    ("series", "review"),
    ("series", "bridge-event-lunch"),
    ("events", "bridge-2027-03-08-1-standup"),
    ("events", "bridge-2027-03-15-1-standup"),
    ("events", "by-hand"),
    ("events", "lunch"),
  )
}

fn any_flaw(kind: Str) -> (Str, Str?) {
  if kind == "series" and each(true, false) {
    return each(("zone", none), ("rule", "7"), ("exceptions", `{"soon":{}}`), ("time", "null"))
  }

  each(
    ("location", "7"),
    ("deleted", `"no"`),
    ("time/end", `"2020-01-01T00:00:00Z"`),
    ("time/end", none),
  )
}

test "whichever item can't be read, no meeting is doubled, canceled or brought back" {
  set_time_limit(120s)
  (kind, id) = any_item()
  (path, value) = any_flaw(kind)
  with_servers(() => {
    edit_both_calendars()
    sound = Peers.listed(kind, id)
    Peers.set_field(kind, id, path, value)
    flawed = Peers.listed(kind, id)

    run = run_command(four_weeks)
    expect run.exit_code == 3 and run.stderr.contains(" \"{id}\": \"{path.cut('/').0}")
    expect Peers.listed(kind, id) == flawed

    // The user's own split put the canceled meeting on 03-23, where it stays if that has to wait.
    is_split_held = id.contains("standup") or id == "later"
    expect Peers.world.series_agenda().ends_with(", 03-23") == is_split_held
    for agenda in [Peers.world.series_agenda().trim_suffix(", 03-23"), Peers.world.event_agenda()] {
      expect agenda.split(',').count() == 6 and agenda.contains("Dinner")
    }

    field = path.cut('/').0
    Peers.set_field(kind, id, field, json.parse(sound).root().get(field)?.json())
    expect_sync(four_weeks)
    expect_in_step(synced_agenda, four_weeks)
  })
}

test "whatever is wrong with a deleted item, it's just deleted" {
  set_time_limit(120s)
  (kind, id) = any_item()
  (path, value) = any_flaw(kind)
  if path == "deleted" { return }

  with_servers(() => {
    edit_both_calendars()
    Peers.set_field(kind, id, "deleted", "true")
    expected = run_command("{four_weeks} --dry-run")
    Peers.set_field(kind, id, path, value)
    expect run_command("{four_weeks} --dry-run") == expected
    expect run_command(four_weeks).exit_code == expected.exit_code
    expect_nothing_to_write(four_weeks)
  })
}

test "a null in any optional field is the same as leaving it out" {
  (kind, id, paths) = each(
    ("events", "dinner", "title location notes deleted bridge"),
    ("series", "later", "title location notes deleted bridge family private rule exceptions"),
    (
      "series",
      "standup",
      "exceptions/2027-03-22 exceptions/2027-03-22/canceled exceptions/2027-03-22/time",
    ),
  )
  path = paths.words().list()[each(0..paths.words().count())]
  with_servers(() => {
    edit_both_calendars()
    Peers.set_field(kind, id, path, none)
    expected = run_command("{four_weeks} --dry-run")
    Peers.set_field(kind, id, path, "null")
    expect run_command("{four_weeks} --dry-run") == expected and expected.exit_code <= 1
  })
}

table Trouble     | reason: Str {
  unlisted        | "it has copies, but the series server doesn't list it"
  unknown_zone    | "its time zone is unknown"
  unreadable_copy | "an event of one of its meetings can't be read"
}

test "a skipped series is reported with its reason, and nothing is written for it" {
  trouble = each(Trouble.all)
  with_synced(doctor(), three_weeks, () => {
    match trouble {
      :unlisted => Peers.world.calendars.series = Map()
      :unknown_zone => Peers.set_field("series", "doctor", "zone", `"Mars/Olympus"`)
      :unreadable_copy => Peers.set_field("events", "bridge-2027-03-01-1-doctor", "location", "5")
    }

    last_version = Peers.world.last_version
    run = run_command(three_weeks)
    expect run.exit_code == 3 and run.stdout == "0 changes, 0 conflicts\n"
    expect run.stderr.lines().last() == "bridge: skipped the series \"doctor\": {trouble.reason}"
    expect Peers.world.last_version == last_version
  })
}
