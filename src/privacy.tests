import ./event { Event }
import ./meeting { Time }
import ./routines { Routine }
import ./samples { at, day, hour, standup, timed, window }
import ./series { Exception, Series, Slot }
import ./world { World, synced, world_with }

// The window has its meetings of 03-08 and 03-15.
fn private_visits(rule: Str? = "FREQ=WEEKLY;COUNT=2") -> Series {
  Series { ..standup(rule, "03-08 10:00"), title: "Doctor", location: "Clinic", private: true }
}

fn World.expect_agendas(edit self, series: Str, events: Str) {
  @sync()
  expect @series_agenda() == series
  expect @event_agenda() == events
}

const all_busy = "03-08 Busy, 03-15 Busy"

test "what's typed into a Busy copy reaches the series, and is hidden again" {
  var world = synced(private_visits())
  world.edit_event("03-08 10:00", event => event.title = "Scan")
  world.edit_event("03-15 10:00", event => event.notes = "Fasting")
  world.sync(max_writes: each(0..=3))
  world.expect_agendas("03-08 Scan Clinic, 03-15 Doctor Clinic", all_busy)
  expect world.calendars.events.all((_, event) => event.notes == "") and world.conflicts.is_empty()
  expect world.series().exceptions == Map.of_pairs([
    (day("03-08"), Exception { title: "Scan" }),
    (day("03-15"), Exception { notes: "Fasting" }),
  ])
}

test "a copy that's given its real title is just hidden again" {
  var world = synced(private_visits())
  world.edit_event("03-08 10:00", event => event.title = "Doctor")
  world.expect_agendas("03-08 Doctor Clinic, 03-15 Doctor Clinic", all_busy)
  expect world.written.size == 1
}

test "a title that has reached the series isn't undone by making its copy Busy again" {
  var world = synced(private_visits())
  world.edit_event("03-08 10:00", event => event.title = "Scan")
  world.sync(max_writes: 1)
  world.edit_event("03-08 10:00", event => event.title = "Busy")
  world.expect_agendas("03-08 Scan Clinic, 03-15 Doctor Clinic", all_busy)
}

test "a change to hidden details isn't listed, and shows once the series isn't private" {
  var world = synced(private_visits())
  world.edit_series(series => series.location = "Lab")
  world.expect_agendas("03-08 Doctor Lab, 03-15 Doctor Lab", all_busy)
  expect world.written.all(write => write.changes.is_empty())

  world.edit_event("03-08 10:00", event => event.time = hour("03-08 11:00"))
  world.edit_series(series => series.private = false)
  world.expect_after_sync("03-08 11:00 Doctor Lab, 03-15 Doctor Lab")
  expect world.conflicts.is_empty()
}

test "however often its privacy changes between killed syncs, a meeting keeps its details" {
  var world = synced(Series {
    ..private_visits(each("FREQ=WEEKLY;COUNT=1", none)),
    private: each(true, false),
  })

  for (from, to) in [("10", "11"), ("11", "12")] {
    world.edit_event("03-08 {from}:00", event => event.time = hour("03-08 {to}:00"))
    world.edit_series(series => series.private = not series.is_private())
    world.sync(max_writes: each(0..=2))
  }

  real = "03-08 12:00 Doctor Clinic"
  world.expect_agendas(real, if world.series().is_private() { "03-08 12:00 Busy" } else { real })
  expect world.conflicts.is_empty()
}

test "an edit that's made just before a series becomes private isn't lost" {
  var world = synced(Series { ..private_visits(), private: none })
  world.edit_event("03-08 10:00", event => event.location = "")
  world.edit_event("03-15 10:00", event => event.title = "Scan")
  world.edit_series(series => series.private = true)
  world.expect_agendas("03-08 Doctor, 03-15 Scan Clinic", all_busy)
  expect world.conflicts.is_empty()
}

// How the copy of 03-08 stands when the user edits it.
type Stage = shown | hidden | shown_after_killed_sync | typed_in_before_killed_sync

// Its series is private by then.
fn at_stage(stage: Stage) -> World {
  is_hidden = stage is :hidden | :typed_in_before_killed_sync
  var world = synced(Series { ..private_visits(), notes: "Results", private: is_hidden })
  if stage is :shown_after_killed_sync | :typed_in_before_killed_sync {
    world.edit_event("03-08 10:00", event => {
      event.title = "Review"
      event.notes = "Agenda"
    })

    world.sync(max_writes: 1)
  }

  world.edit_series(series => series.private = true)
  world
}

fn World.first_meeting(self) -> Details {
  slot = Slot { date: day("03-08"), usual_time: hour("03-08 10:00").span() }
  @series().meeting(slot) else panic("it's on")
}

test "under the title Busy, only other text is an edit of a private meeting" {
  var world = at_stage(each(Stage.all))
  (location, notes) = (each("", "Lab"), each("", "Fasting"))
  time = hour(each("03-08 10:00", "03-08 11:00"))
  var wanted = Details { ..world.first_meeting(), time: time.span() }
  if location != "" { wanted.location = location }
  if notes != "" { wanted.notes = notes }

  world.edit_event("03-08 10:00", event => {
    event = Event { ..event, title: "Busy", location, notes, time }
  })

  world.sync(max_writes: each(0..=2))
  world.sync()
  expect world.first_meeting() == wanted and world.conflicts.is_empty()
  expect world.calendars.events.all((_, event) => event.details() == as_busy(event.details()))
}

test "hiding a copy by hand conflicts with nothing that's done to its series" {
  var world = at_stage(each(Stage.all))
  world.edit_event("03-08 10:00", event => {
    event = Event { ..event, title: "Busy", location: "", notes: "" }
  })

  series = world.series()
  changed = each(
    Series { ..series, title: "Dentist", location: "Lab" },
    Series { ..series, exceptions: Map.of_pairs([(day("03-08"), Exception { canceled: true })]) },
    Series { ..series, time: hour("03-09 10:00") },
    Series { ..series, time: hour("03-15 10:00") },
    Series { ..series, deleted: true },
  )

  world.put(:series(changed))
  world.sync()
  expect world.written.all(write => write.item is :event(_)) and world.conflicts.is_empty()
}

test "a conflict has the real details, and the edit that lost" {
  var world = synced(private_visits())
  world.edit_event("03-08 10:00", event => event.location = "Home")
  world.edit_series(series => series.location = "Lab")
  world.expect_agendas("03-08 Doctor Lab, 03-15 Doctor Lab", all_busy)

  [conflict] = world.conflicts else panic("there's one conflict")
  name = Details { title: "Doctor", location: "Clinic", time: hour("03-08 10:00").span() }
  expect conflict.name == name and conflict.event == Details { ..name, location: "Home" }
  expect conflict.kept == Details { ..name, location: "Lab" } and conflict.series == conflict.kept
}

test "a cancellation in an unclear week is reported by its real title" {
  var world = synced(private_visits("FREQ=WEEKLY;BYDAY=MO,WE;UNTIL=20270314"))
  world.edit_event("03-08 10:00", event => event.deleted = true)
  if each(true, false) { world.sync() }
  world.edit_series(series => {
    series.time = hour("03-12 10:00")
    series.rule = "FREQ=WEEKLY;BYDAY=FR;UNTIL=20270314"
  })

  world.expect_agendas("03-12 Doctor Clinic", "03-12 Busy")
  expect world.conflicts.map(found => (found.name.title, found.doubt?.0)).first()
    == ("Doctor", day("03-08"))
}

test "a deleted copy is left as it is when its series' privacy changes" {
  is_private = each(true, false)
  var world = synced(Series { ..private_visits(), private: is_private })
  world.edit_event("03-08 10:00", event => event.deleted = true)
  world.sync()
  world.edit_series(series => series.private = not is_private)
  world.sync()
  expect world.written.map(write => write.item.id()) == [:event("bridge-2027-03-15-1-standup")]
}

test "a past Busy copy is left as it is, and isn't taken for an edit if its meeting comes back" {
  var world = synced(private_visits("FREQ=WEEKLY;COUNT=1"))
  world.window.from = at("03-09 00:00")
  world.edit_series(series => {
    series.private = false
    series.rule = "FREQ=WEEKLY;INTERVAL=2;COUNT=1"  // This renews the copy's note.
  })

  world.sync()
  expect world.written.size == 1 and world.calendars.events.values()[0].title == "Busy"
  world.edit_series(series => series.time = hour("03-10 10:00"))
  world.expect_after_sync("03-10 Doctor Clinic")
  expect world.calendars.events.size == 1 and world.conflicts.is_empty()
}

test "a copy beyond the window becomes Busy too" {
  var world = synced(Series { ..private_visits(), private: none })
  world.window.to = at("03-09 00:00")
  world.edit_series(series => series.private = true)
  world.sync()
  expect world.calendars.events.map((_, event) => event.title) == ["Busy", "Busy"]
}

test "a copy is as private as the half of the user's split that it follows its meeting to" {
  var world = synced(Series { ..private_visits(), private: each(true, false) })
  world.edit_series(series => series.rule = "FREQ=WEEKLY;COUNT=1")
  is_private = world.series().is_private()
  world.put(:series(Series {
    ..private_visits("FREQ=WEEKLY;COUNT=1"),
    id: "later",
    family: "standup",
    time: hour("03-16 10:00"),
    private: not is_private,
  }))

  world.expect_agendas(
    "03-08 Doctor Clinic, 03-16 Doctor Clinic",
    if is_private { "03-08 Busy, 03-16 Doctor Clinic" } else { "03-08 Doctor Clinic, 03-16 Busy" },
  )
  expect world.calendars.events.size == 2 and world.conflicts.is_empty()
}

test "the second half of a split is private if the first was at the split, or is by the time it's made" {
  is_private = each(true, false)
  var world = synced(Series { ..private_visits("FREQ=WEEKLY;COUNT=3"), private: is_private })
  world.edit_event("03-15 10:00", event => event.time = hour("03-16 10:00"))
  world.edit_event("03-22 10:00", event => event.time = hour("03-23 10:00"))
  world.sync(max_writes: 1)
  world.edit_series(series => series.private = not is_private)
  world.expect_agendas(
    "03-08 Doctor Clinic, 03-16 Doctor Clinic, 03-23 Doctor Clinic",
    "03-08 {if is_private { "Doctor Clinic" } else { "Busy" }}, 03-16 Busy, 03-23 Busy",
  )
}

// ## Events with no note

test "an event that the user made for a private meeting becomes its Busy copy" {
  (title, location) = each(("Doctor", "Clinic"), ("Busy", ""))
  var world = world_with(private_visits())
  world.add_event("by-hand", title, hour("03-15 10:00"), location)
  world.sync(max_writes: each(0..=2))
  world.expect_agendas("03-08 Doctor Clinic, 03-15 Doctor Clinic", all_busy)
  expect world.calendars.events.size == 2 and world.conflicts.is_empty()
}

test "what the user's own event said fills in blanks, or is reported, before it's hidden" {
  var world = world_with(private_visits())
  title = each("Doctor", "Busy")
  world.add_event("by-hand", title, hour("03-15 10:00"), location: "Home", notes: "Fasting")
  world.sync(max_writes: each(0..=2))
  world.expect_agendas("03-08 Doctor Clinic, 03-15 Doctor Clinic", all_busy)
  expect world.series().exceptions == Map.of_pairs([(day("03-15"), Exception { notes: "Fasting" })])
  expect world.conflicts.any(conflict => conflict.event?.location == "Home")
}

type Ahead = Int where 0 <= it <= 400
data ByHand { number: Ahead, is_busy: Bool, is_moved: Bool, is_renamed: Bool }

test "however far ahead it is, the user's own event of a private meeting becomes its copy" (
  routine: Routine,
  by_hand: List<ByHand>,
  is_private_at_first: Bool,
) {
  endless = Routine { ..routine, ending: :endless }
  var series = Series { ..endless.series("Doctor"), location: "Clinic" }
  var world = World { window: window("03-07 00:00", "03-20 00:00") }
  wanted = Map.of(by_hand, found => (found.number, found))
  for number, found in wanted {
    var exception = Exception {}
    if found.is_renamed { exception.title = "Scan" }
    if found.is_moved { exception.time = timed(at("12-01 00:00") + 1m * number) }
    if exception != (Exception {}) { series.exceptions[endless.shape.date(number, 0)] = exception }

    time = exception.time else Time.of(endless.time(number, 0, 0))
    title = if found.is_busy and is_private_at_first {
      "Busy"
    } else {
      exception.title else "Doctor"
    }

    world.add_event("own-{number}", title, time, location: "Clinic")
  }

  // Neither of these is one of its meetings.
  far = Time.of(endless.time(50, 0, 0))
  world.add_event("lunch", "Lunch", far)
  world.add_event("other", "Doctor", hour("11-01 17:17"))
  before = copy world.calendars.events

  for private in [is_private_at_first, true] {
    world.put(:series(Series { ..series, private }))
    world.sync()
    if not private {
      expect before.all((id, event) => {
        world.window.has(event.time.span()) or world.calendars.events.get(id) == event
      })
    }
  }

  expect world.calendars.series.size == 1 and world.conflicts.is_empty()
  expect world.event_agenda() == world.public_agenda()
  for id, event in world.calendars.events {
    if id.starts_with("own-") {
      expect event.meeting() == Details { title: "Busy", time: event.time.span() }
    } else {
      expect before.get(id) == event or world.window.has(event.time.span())
    }
  }
}

test "a new Busy event is only taken for a private meeting that has no better match" {
  var world = world_with(private_visits())
  world.put(:series(Series {
    ..private_visits(none),
    id: "open",
    time: hour("03-09 10:00"),
    private: none,
  }))

  world.put(:series(Series { ..standup(none, "03-15 10:00"), id: "block", title: "Busy" }))
  world.add_event("real", "Doctor", hour("03-08 10:00"))
  for date in ["03-08", "03-09", "03-15"] { world.add_event(date, "Busy", hour("{date} 10:00")) }

  world.sync()
  expect ["real", "03-08", "03-09", "03-15"].map(
    id => world.calendars.events.get(id)?.link()?.series
  ) == ["standup", "bridge-event-03-08", "bridge-event-03-09", "block"]
}

test "a Busy copy that loses its note is neither an edit nor a new event" {
  var world = world_with(Series { ..private_visits(), title: each("Doctor", "") })
  world.add_event("by-hand", world.series().title, hour("03-15 10:00"))
  world.sync()
  (before, reported) = (copy world.calendars.series, world.conflicts.size)
  for date in ["03-08", "03-15"] {
    world.edit_event("{date} 10:00", event => event.bridge = none)
  }

  world.sync()
  expect world.calendars.series == before and world.conflicts.size == reported
  expect world.event_agenda() == all_busy
}

test "a Busy copy that loses its note is no edit if its series has one from before it was private" {
  var world = synced(private_visits())
  world.add_event("own", "Rival", hour("03-10 10:00"), location: "Paris")
  world.sync()
  world.edit_series(series => series.private = true, id: "bridge-event-own")
  world.sync()
  world.edit_event("03-10 10:00", event => {
    event.bridge = none
    event.time = hour("03-11 10:00")
  })

  world.expect_agendas(
    "03-08 Doctor Clinic, 03-11 Rival Paris, 03-15 Doctor Clinic",
    "03-08 Busy, 03-11 Busy, 03-15 Busy",
  )
  expect world.conflicts.is_empty()
}
