// Tries the rules of NOTES.md on random histories: a user edits both calendars, between syncs that
// may be killed at any write. The series is weekly and no edit takes a meeting out of its week, so
// the week says which meeting is which, with no help from the bridge's links.
import ./event { Event }
import ./meeting { Details, Span }
import ./samples { at, standup }
import ./schedule { Schedule }
import ./series { Exception, Series, Slot }
import ./world { World, synced }

type Week = Int where 0 <= it <= 3
type Day = Int where 0 <= it <= 2
type Writes = Int where 0 <= it <= 4
type Side = series | events
type Edit = cancel | relocate | move(Day)

type Step =
  | edit_one(Side, Week, Edit)
  | move_later_events(Week, Day)
  | reschedule_series(Week, Day)
  | lose_exceptions
  | add_event(Week)
  | grow_window
  | sync(Writes)

// What the user expects of one week's meeting. A field is none if they have no expectation.
data Wish { is_canceled: Bool = false, location: Text? = none, time: Span? = none }

data History { world: World, wishes: List<Wish>, edits: Int = 0, added: Int = 0, weeks: Int = 4 }

fn week_of(moment: Moment) -> Int { (moment - at("03-08 00:00")).seconds().floor_div(7 * 86_400) }

// Each edit uses a time of day that no other has.
fn History.time_in(self, week: Int, day: Int) -> Span {
  start = at("03-08 11:00") + 24h * (week * 7 + day) + 1m * @edits
  Span { start, end: start + 1h }
}

fn History.event_in(self, week: Int) -> Event? {
  events = @world.calendars.events.values().filter(event => event.title == "Standup")
  events.first_where(event => not event.deleted and week_of(event.time.start) == week)
}

// Each standup of this week on the series calendar.
fn History.slots_in(self, week: Int) -> List<(Series, Slot)> {
  var found = List<(Series, Slot)>()
  for _, series in @world.calendars.series {
    for slot in Schedule.of(series).slots_in(series, @world.window) {
      if series.meeting(slot)?.title == "Standup" and week_of(series.time_of(slot).start) == week {
        found.push((series, slot))
      }
    }
  }

  found
}

fn History.edit_one(edit self, side: Side, week: Week, change: Edit) {
  asked = match change {
    :cancel => Wish { is_canceled: true }
    :relocate => Wish { location: "Room {@edits}" }
    :move(day) => Wish { time: @time_in(week, day) }
  }

  match side {
    :events => {
      event = @event_in(week) else return
      (location, time) = (asked.location else event.location, asked.time else event.time)
      @world.put(:event(Event { ..event, deleted: asked.is_canceled, location, time }))
    }
    :series => {
      (found, slot) = @slots_in(week).first() else return
      var series = copy found
      edit exception = series.exceptions.get_or_insert(slot.date, Exception {})
      exception.canceled = asked.is_canceled
      exception.location = asked.location else exception.location
      exception.time = asked.time else exception.time
      @world.put(:series(series))
    }
  }

  edit wish = @wishes[week]
  wish.is_canceled = wish.is_canceled or asked.is_canceled
  wish.location = asked.location else wish.location
  wish.time = asked.time else wish.time
}

// Moves the whole series that has this week's meeting, and its exceptions with it.
fn History.reschedule(edit self, week: Week, day: Day) {
  (before, _) = @slots_in(week).first() else return
  var series = Series {
    ..before,
    time: @time_in(week_of(before.time.start), day),
    exceptions: Map(),
  }

  for date, exception in before.exceptions {
    series.exceptions[date.monday().plus_days(day) else panic("it's in range")] = exception
  }

  @world.put(:series(series))
}

fn History.take_step(edit self, step: Step) {
  @edits += 1
  match step {
    :edit_one(side, week, change) => @edit_one(side, week, change)
    :move_later_events(from, day) => for week in from..=3 { @edit_one(:events, week, :move(day)) }
    :reschedule_series(week, day) => {
      @reschedule(week, day)
      for edit wish in @wishes { wish.time = none }
    }
    :lose_exceptions => {
      @world.sync()
      for series in @world.calendars.series.values() {
        @world.put(:series(Series { ..series, exceptions: Map() }))
      }

      for edit wish in @wishes { wish = Wish { is_canceled: wish.is_canceled } }
    }
    :add_event(week) => {
      @added += 1
      @world.put(:event(Event { id: "own-{@added}", title: "Lunch", time: @time_in(week, 4) }))
    }
    :grow_window => if @weeks < 6 {
      @weeks += 1
      @world.window.to += 7 * 24h
    }
    :sync(writes) => @world.sync(max_writes: writes)
  }
}

test "the rules hold after any history" (steps: List<Step>) {
  var history = History { world: synced(standup()), wishes: List.filled(6, Wish {}) }
  for step in steps { history.take_step(step) }
  history.world.sync()

  world = history.world
  expect world.event_agenda() == world.series_agenda()
  expect world.event_agenda().count("Lunch") == history.added
  for week in 0..history.weeks {
    wish = history.wishes[week]
    expect history.slots_in(week).size == if wish.is_canceled { 0 } else { 1 }

    event = history.event_in(week) else continue
    if world.conflicts.any(conflict => conflict.event_id == event.id) { continue }
    expect wish.location is none or event.location == wish.location
    expect wish.time is none or event.time == wish.time
  }
}
