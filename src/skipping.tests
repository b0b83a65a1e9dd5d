// Which series and new events have to wait for one that is skipped.
import json { RawJson }
import ./listing
import ./meeting { Time }
import ./samples { all_day, at, day, days, hour, office, standup, timed }
import ./series { Exception, Series }
import ./world { World, synced, world_with }
import ./link

test "once a split has been synced, either half goes on while the other can't be read" {
  var world = synced(standup("FREQ=WEEKLY;COUNT=2"))
  world.put(:series(Series { ..standup(start: "03-16 10:00"), id: "later", family: "standup" }))
  world.window.to = at("04-10 00:00")
  world.sync()

  world.window.to = at("04-14 00:00")
  for date in ["03-08", "03-16"] {
    world.edit_event("{date} 10:00", event => event.deleted = true)
  }

  (spoiled, other) = each(("standup", "later"), ("later", "standup"))
  world.mark_unreadable(:series(spoiled))
  world.sync()
  expect world.series(spoiled).exceptions.is_empty() and world.series(other).exceptions.size == 1
  expect world.event_agenda().ends_with("04-13") == (other == "later")
}

test "a week isn't unclear just because the other half of its split couldn't be read before" {
  var world = synced(standup("FREQ=WEEKLY;BYDAY=MO,TH;COUNT=3"))
  world.put(:series(Series { ..standup(start: "03-12 10:00"), id: "later", family: "standup" }))
  world.edit_event("03-08 10:00", event => event.deleted = true)
  world.sync()
  world.mark_unreadable(:series("later"))
  world.sync()

  world.calendars.flaws = Map()
  world.put(:series(standup("FREQ=WEEKLY;BYDAY=TU,FR;COUNT=3", "03-02 10:00")))
  world.expect_after_sync("03-12, 03-19, 03-26, 04-02")
  expect world.conflicts.is_empty()
}

test "the second half of a split waits for its first to be readable, and isn't made twice" {
  var world = synced(standup())
  world.edit_event("03-22 10:00", event => event.time = hour("03-23 10:00"))
  world.edit_event("03-29 10:00", event => event.time = hour("03-30 10:00"))
  parts = each(1, 2)
  world.sync(max_writes: parts)
  world.mark_unreadable(:series(world.calendars.series.keys()[parts - 1]))
  world.sync()
  expect world.written.all(write => write.item is :event(_) and write.changes.is_empty())

  world.calendars.flaws = Map()
  world.expect_after_sync("03-08, 03-15, 03-23, 03-30")
}

test "a new event only waits for an unreadable series if it may be one of its meetings" {
  var world = world_with(standup())
  world.mark_unreadable(:series("standup"))
  world.add_event("monday", "Standup", hour("03-15 10:00"))
  world.add_event("tuesday", "Standup", hour("03-16 10:00"))
  world.sync()
  expect world.calendars.series.keys() == ["standup", "bridge-event-tuesday"]
}

test "a new event waits for an all-day series' timed meeting that's on another date in UTC" {
  var series = office()
  series.exceptions[day("03-15")] = Exception { time: hour("03-16 01:00") }
  var world = world_with(series)
  world.mark_unreadable(:series("office"))
  world.add_event("evening", "Office", hour("03-16 01:00"))
  world.add_event("monday", "Office", days("03-22", "03-23"))
  world.sync()
  expect world.written.is_empty()
}

test "a new half of a split isn't copied while the old one's rule isn't understood" {
  var world = synced(standup())
  world.edit_series(series => series.rule = "FREQ=HOURLY")
  world.put(:series(Series { ..standup(start: "03-16 10:00"), id: "later", family: "standup" }))
  world.sync()
  expect world.written.is_empty()
}

// ## New events, compared with a plain reading of the rule

// The meetings in the window, by the dates that the rule gives them.
table Meeting | date: Str | title: Str | moved_to: Str? {
  plain       | "03-08"   | "Standup"  | none
  renamed     | "03-15"   | "Scan"     | none
  moved       | "03-22"   | "Standup"  | "03-23"
  both        | "03-29"   | "Lab"      | "03-31"
}

// In New York, a timed meeting is on the evening before its date in UTC.
data Setup { is_all_day: Bool, is_private: Bool }

fn Setup.time(self, date: Str) -> Time {
  next = day(date).plus_days(1) else panic("it's in range")
  if @is_all_day { return all_day(day(date)) }
  timed(next.start_of_day() + if date < "03-14" { 2h } else { 1h })
}

fn Setup.time_of(self, meeting: Meeting) -> Time { @time(meeting.moved_to else meeting.date) }

fn Setup.series(self) -> Series {
  var series = Series { ..standup(), time: @time("03-01"), zone: "America/New_York" }
  series.private = @is_private
  for meeting in Meeting.all[1..] {
    series.exceptions[day(meeting.date)] = Exception {
      title: if meeting.title == series.title { none } else { meeting.title },
      time: meeting.moved_to.map(date => @time(date)),
    }
  }

  series
}

// A field's new JSON, and the meetings whose title or time the series then can't tell. If it's
// rough, the series only tells the dates of those that weren't moved.
data Spoiler { path: Str, value: Str?, hides: List<Meeting> = [], is_rough: Bool = false }

fn title_spoiler() -> Spoiler {
  each(
    Spoiler { path: "notes", value: none },
    Spoiler { path: "location", value: "5" },
    Spoiler { path: "exceptions/2027-03-15/location", value: "5" },
    Spoiler { path: "title", value: "5", hides: [:plain, :moved] },
    Spoiler { path: "exceptions/2027-03-15/title", value: "[]", hides: [:renamed] },
  )
}

fn time_spoiler() -> Spoiler {
  usual: List<Meeting> = [:plain, :renamed]
  each(
    Spoiler { path: "deleted", value: `"no"` },
    Spoiler { path: "time/end", value: none, is_rough: true },
    Spoiler { path: "time/start", value: `"2027-03-02T04:00:00Z"`, is_rough: true },
    Spoiler { path: "time/start", value: `"soon"`, hides: usual },
    Spoiler { path: "zone", value: each(`"W. Europe Standard Time"`, "5", none), hides: usual },
    Spoiler { path: "rule", value: each(`"FREQ=WEEKLY;BYHOUR=9"`, "[]"), hides: usual },
    Spoiler { path: "exceptions/2027-03-22/time", value: "5", hides: [:moved] },
  )
}

// Lists the series with these fields changed.
fn World.spoil(edit self, series: Series, spoilers: [Spoiler]) {
  var fields = json.parse(json.encode(series)).tree()
  for Spoiler { path, value, .. } in spoilers {
    names = path.split('/').list()
    _ = fields.remove_at(names)
    if value is some(text) { expect fields.put_at(names, json.parse(text).tree()) }
  }

  listed = RawJson.read_json(fields.json()) else panic("it's JSON")
  (read, flaw) = listing.read_item<Series>(listed)
  @put(:series(read))
  if flaw is some(found) { @calendars.flaws[:series(series.id)] = found }
}

fn World.mend(edit self, series: Series) {
  @calendars.flaws = Map()
  @put(:series(series))
}

fn World.is_waiting(self, event: Text) -> Bool {
  is_reported = Pairing.of(@calendars, @window).skipped.has(:event(event))
  expect is_reported != @calendars.series.has(link.import_id(event))
  is_reported
}

test "a new event waits exactly if its title and time could be a skipped meeting's" {
  setup = Setup { is_all_day: each(false, true), is_private: each(false, true) }
  (titles, times) = (title_spoiler(), time_spoiler())
  if setup.is_all_day and times.path == "zone" { return }  // Its zone is ignored.

  var world = world_with(setup.series())
  world.spoil(setup.series(), [titles, times])
  for title in ["Standup", "Scan", "Lab", "Busy", "Lunch", ""] {
    for time in Meeting.all.map(meeting => setup.time_of(meeting))
        + [setup.time("03-22"), hour("03-08 16:00"), days("03-10", "03-11")] {
      world.add_event("{world.last_version}", title, time)
    }
  }

  world.sync()
  for id, event in world.calendars.events {
    expect world.is_waiting(id) == Meeting.all.any(meeting => {
      (no_title, no_time) = (titles.hides.has(meeting), times.hides.has(meeting))
      has_title =
        event.title == meeting.title and not no_title or event.title == "Busy" and setup.is_private
      has_time = event.time == setup.time_of(meeting) and not no_time
        or times.is_rough and meeting is :plain and event.time == hour("03-08 16:00")
      has_title and (has_time or no_time) or has_time and no_title
    })
  }
}

test "correcting a skipped series doubles no meeting whose title or time it could tell" {
  setup = Setup { is_all_day: each(false, true), is_private: each(false, true) }
  spoilers = [title_spoiler(), time_spoiler()]
  told = Meeting.all.filter(meeting => not spoilers.all(spoiler => spoiler.hides.has(meeting)))
  try_correcting(setup, spoilers, told)
}

fn try_correcting(setup: Setup, spoilers: [Spoiler], by_hand: [Meeting]) {
  var world = world_with(setup.series())
  world.spoil(setup.series(), spoilers)
  for meeting in by_hand {
    world.add_event(meeting.name, meeting.title, setup.time_of(meeting))
  }

  world.sync()
  world.mend(setup.series())
  world.sync()
  expect world.calendars.series.size == 1 and world.calendars.events.size == 4
  expect world.event_agenda() == world.public_agenda()
}

test "correcting exceptions that can't be told apart doubles no meeting" {
  spoiler = each(
    Spoiler { path: "exceptions", value: "[]", hides: [:both] },
    Spoiler { path: each("exceptions/2027-03-15", "exceptions/2027-03-22"), value: "5" },
    Spoiler { path: "exceptions/soon", value: "\{}" },
  )
  setup = Setup { is_all_day: false, is_private: true }
  try_correcting(setup, [spoiler], Meeting.all.filter(meeting => not spoiler.hides.has(meeting)))
}

test "a single meeting can tell its time whatever its zone is" {
  var world = world_with(Series { ..standup(none, "03-08 10:00"), zone: "Mars/Olympus" })
  world.add_event("same", "Standup", hour("03-08 10:00"))
  world.add_event("later", "Standup", hour("03-15 10:00"))
  world.sync()
  expect world.is_waiting("same") and not world.is_waiting("later")
}

test "a new event waits for a series that's only held up by one of its copies" {
  var world = synced(standup())
  world.mark_unreadable(:event("bridge-2027-03-08-1-standup"))
  world.window.to = at("04-10 00:00")
  world.add_event("uncopied", "Standup", hour("04-05 10:00"))
  world.add_event("other", "Standup", hour("04-06 10:00"))
  world.sync()
  expect world.is_waiting("uncopied") and not world.is_waiting("other")
}

test "a new event waits for the second half of a split that can't be made yet" {
  var world = synced(standup())
  world.edit_event("03-22 10:00", event => event.time = hour("03-23 10:00"))
  world.edit_event("03-29 10:00", event => event.time = hour("03-30 10:00"))
  world.sync(max_writes: 1)
  head = copy world.series()
  world.spoil(head, [Spoiler { path: each("location", "title"), value: "5" }])
  world.window.to = at("04-10 00:00")
  world.add_event("by-hand", "Standup", hour("04-06 10:00"))
  world.sync()
  expect world.is_waiting("by-hand")

  world.mend(head)
  world.expect_after_sync("03-08, 03-15, 03-23, 03-30, 04-06")
}
