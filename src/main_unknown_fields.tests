// Runs the command on items with fields that the bridge doesn't know.
import json
import server/scenarios { Peers, run_command }
import ./commands {
  expect_in_step, expect_sync, four_weeks, one_standup, with_client, with_servers,
}
import ./samples { all_day, day, hour }
import ./series { Exception }

with scenarios
with Peers = one_standup()

test "fields that the bridge doesn't know survive its writes" {
  with_servers(() => {
    expect_sync(four_weeks)
    rest = json.decode<Exception>(`{"guests":["ann"]}`).rest
    Peers.world.edit_series(series => series.rest = rest)
    Peers.world.edit_event("03-08 10:00", event => {
      event.rest = rest
      event.title = "Review"
    })

    expect_sync(four_weeks)
    expect_in_step("03-01, 03-08 Review, 03-15, 03-22", four_weeks)
    expect Peers.world.series().rest == rest
    expect Peers.world.calendars.events.count((_, event) => event.rest == rest) == 1
  })
}

fn zone_of(kind: Str, id: Str, path: Str = "time") -> Text? {
  listed = json.parse(Peers.listed(kind, id))
  var found = listed.root()
  for name in path.split('/') { found = found.at(name) }
  found.at("zone").opt_text()
}

test "an unknown field inside an event's time is kept, and doesn't reach its series" {
  with_client("MO", () => {
    Peers.world.add_event("lunch", "Lunch", hour("03-02 12:00"))
    Peers.set_field("events", "lunch", "time/zone", `"Europe/Berlin"`)
    expect_sync()
    expect zone_of("events", "lunch") == "Europe/Berlin"
    expect zone_of("series", "bridge-event-lunch") is none

    Peers.world.edit_series(series => series.time = hour("03-03 12:00"), id: "bridge-event-lunch")
    expect_sync()
    expect Peers.world.event_agenda() == "03-01 09:00 Client, 03-03 12:00 Lunch"
    expect zone_of("events", "lunch") == "Europe/Berlin"
  })
}

// Gives every time on both calendars a field that says where it is.
fn mark_times() {
  calendars = copy Peers.world.calendars
  for id, _ in calendars.events { Peers.set_field("events", id, "time/zone", json.quote(id)) }
  for id, series in calendars.series {
    Peers.set_field("series", id, "time/zone", json.quote(id))
    for date, exception in series.exceptions {
      if exception.time is none { continue }
      Peers.set_field("series", id, "exceptions/{date}/time/zone", json.encode(exception.notes))
    }
  }
}

fn copy_of(date: Str) -> Text { "bridge-2027-{date}-1-standup" }

type TimeEdit =
  | nothing
  | rename_copy
  | delete_copy
  | move_copy
  | move_copy_back
  | move_other_copy
  | move_exception
  | move_series
  | move_single_event
  | split
  | move_every_copy
  | make_copy_all_day
  | make_exception_all_day
  | make_single_event_all_day
  | make_single_series_all_day_and_back
  | split_all_day_series

fn TimeEdit.make(self) {
  exception = "exceptions/2027-03-08/time"
  match self {
    :nothing => {}
    :rename_copy => Peers.set_field("events", copy_of("03-08"), "title", `"Review"`)
    :delete_copy => Peers.set_field("events", copy_of("03-08"), "deleted", "true")
    :move_copy => Peers.set_time("events", copy_of("03-08"), hour("03-08 15:00"))
    :move_copy_back => Peers.set_time("events", copy_of("03-08"), hour("03-08 10:00"))
    :move_other_copy => Peers.set_time("events", copy_of("03-15"), hour("03-15 15:00"))
    :move_exception => Peers.set_time("series", "standup", hour("03-08 15:00"), exception)
    :move_series => Peers.set_time("series", "standup", hour("03-01 11:00"))
    :move_single_event => Peers.set_time("events", "lunch", hour("03-11 12:00"))
    :split => for (from, to) in [("03-15", "03-16"), ("03-22", "03-23")] {
      Peers.set_time("events", copy_of(from), hour("{to} 10:00"))
    }
    :move_every_copy => for date in ["03-01", "03-08", "03-15", "03-22"] {
      Peers.set_time("events", copy_of(date), hour("{date} 11:00"))
    }
    :make_copy_all_day => Peers.set_time("events", copy_of("03-08"), all_day(day("03-08")))
    :make_exception_all_day => Peers.set_time("series", "standup", all_day(day("03-08")), exception)
    :make_single_event_all_day => Peers.set_time("events", "lunch", all_day(day("03-10")))
    :make_single_series_all_day_and_back => {
      Peers.set_time("series", "bridge-event-lunch", all_day(day("03-10")))
      expect_sync(four_weeks)
      Peers.set_time("events", "lunch", hour("03-11 12:00"))
    }
    :split_all_day_series => {
      Peers.set_time("series", "standup", all_day(day("03-01")))
      expect_sync(four_weeks)
      for (from, to) in [("03-15", "03-16"), ("03-22", "03-23")] {
        Peers.set_time("events", copy_of(from), all_day(day(to)))
      }
    }
  }
}

test "whatever is edited, a field inside a time stays in just that time, and is no edit itself" {
  change = each(TimeEdit.all)
  with_servers(() => {
    Peers.world.edit_series(series => {
      series.exceptions[day("03-08")] = Exception { time: hour("03-08 14:00"), notes: "near" }
      series.exceptions[day("06-07")] = Exception { time: hour("06-07 14:00"), notes: "far" }
    })

    Peers.world.add_event("lunch", "Lunch", hour("03-10 12:00"))
    expect_sync(four_weeks)
    marked = Peers.world.calendars.events.keys()
    mark_times()
    last_version = Peers.world.last_version
    expect run_command(four_weeks).exit_code == 0 and Peers.world.last_version == last_version

    change.make()
    expect_sync("--days 32")
    calendars = copy Peers.world.calendars
    expect calendars.series.size == if change is :split | :split_all_day_series { 3 } else { 2 }
    for id, _ in calendars.events {
      expect zone_of("events", id) == if marked.has(id) { id } else { none }
      expect Peers.listed("events", id).count(`"zone"`) <= 1
    }

    var kept = Set<Text>()
    for id, series in calendars.series {
      expect zone_of("series", id) == series.family_id()
      for date, exception in series.exceptions {
        mark = zone_of("series", id, "exceptions/{date}/time")
        expect mark == if exception.time is none { none } else { exception.notes }
        kept.add(mark else continue)
      }
    }

    expect kept.has("far")
      and kept.has("near") == (change is not :move_copy_back | :move_every_copy)
  })
}
