// Two calendars in memory, for tests that edit them as a user would and then sync.
import time { Date }
import ./calendars { Calendars, Flaw, ItemId, Write }
import ./conflicts { Conflict }
import ./event { Event }
import ./meeting { Details, Time, Window }
import ./pairing { Pairing }
import ./plan
import ./samples { hour, short, window }
import ./series { Series }

pub data World {
  calendars: Calendars = Calendars {},
  window: Window,
  conflicts: List<Conflict> = [],  // all that any sync has reported
  last_version: Int = 0,
  written: List<Write> = [],  // by the latest sync
}

// The window has the Mondays 03-08, 03-15, 03-22 and 03-29.
pub fn world_with(series: Series) -> World {
  var world = World { window: window("03-07 00:00", "04-04 00:00") }
  world.put(:series(series))
  world
}

pub fn synced(series: Series) -> World {
  var world = world_with(series)
  world.sync()
  world
}

pub fn World.put(edit self, item: calendars.Item) {
  @last_version += 1
  @calendars.store(item, "{@last_version}")
}

// Syncs, as a run does that's killed after `max_writes` writes.
pub fn World.sync(edit self, max_writes: Int = 1000) {
  @written = []
  loop {
    next = plan.next(@calendars, @window)
    @conflicts += next.conflicts
    if next.writes.is_empty() { return }
    for write in next.writes {
      if @written.size == max_writes { return }
      @put(write.item)
      @written.push(write)
    }

    expect @written.size < 1000
  }
}

pub fn World.series(self, id: Str = "standup") -> Series {
  @calendars.series.get(id) else panic("the series exists")
}

pub fn World.edit_series(edit self, change: fn(edit Series), id: Str = "standup") {
  var series = @series(id)
  change(edit series)
  @put(:series(series))
}

pub fn World.add_event(
  edit self,
  id: Str,
  title: Str,
  time: Time,
  location: Str = "",
  notes: Str = "",
) {
  @put(:event(Event { id, title, location, notes, time }))
}

// Changes the event that starts at this time.
pub fn World.edit_event(edit self, start: Str, change: fn(edit Event)) {
  events = @calendars.events.values()
  var event = copy events.first_where(
    found => not found.deleted and found.time.start == hour(start).start
  ) else panic("an event starts then")
  change(edit event)
  @put(:event(event))
}

pub fn World.switch_event_calendar(edit self) { @calendars.events = Map() }

// Deletes the copy whose note has this date.
pub fn World.cancel_copy(edit self, date: Date) {
  found = @calendars.events.values().first_where(event => event.link()?.date == date)
  @put(:event(Event { ..(found else panic("it has a copy")), deleted: true }))
}

// The item keeps all its fields, so the bridge can still tell what it is.
pub fn World.mark_unreadable(edit self, id: ItemId) {
  @calendars.flaws[id] = Flaw { reason: "it's spoiled", listed: "\{}" }
}

fn listed(meetings: [Details]) -> Text {
  meetings
    .map(found => "{short(found.time)} {found.title} {found.location}")
    .sorted()
    .map(line => line.trim().trim_suffix(" Standup").replace(" 10:00", ""))
    .join(", ")
}

// Lists the events in the window, leaving out the usual time and title.
pub fn World.event_agenda(self) -> Text {
  meetings = @calendars.events.filter_map((_, event) => event.meeting())
  listed(meetings.filter(found => @window.has(found.time)))
}

pub fn World.series_agenda(self) -> Text {
  alone = Pairing.of(Calendars { series: @calendars.series }, @window)
  listed(alone.uncopied.filter_map(occurrence => occurrence.meeting))
}

// What the event calendar should list, where a private meeting is just "Busy".
pub fn World.public_agenda(self) -> Text {
  alone = Pairing.of(Calendars { series: @calendars.series }, @window)
  listed(alone.uncopied.filter_map(found => @as_public(found.series, try found.meeting)))
}

pub fn World.as_public(self, series: Str, meeting: Details) -> Details {
  if @series(series).private == true {
    Details { title: "Busy", time: meeting.time }
  } else {
    meeting
  }
}

// Syncs, and expects both calendars to list exactly this.
pub fn World.expect_after_sync(edit self, agenda: Str) {
  @sync()
  expect @series_agenda() == agenda
  expect @event_agenda() == agenda
}
