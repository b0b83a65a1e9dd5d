// Tries the rules of NOTES.md on random histories: a user edits both calendars, between syncs that
// may be killed at any write. The series is weekly and no edit takes a meeting out of its week, so
// the week says which meeting is which, with no help from the bridge's links.
import ./event { Event }
import ./meeting { Span }
import ./samples { at, standup }
import ./schedule { Schedule }
import ./series { Exception, Series, Slot }
import ./wishes { Entry, View, Wish }
import ./world { World, world_with }

type Week = Int where 0 <= it <= 3
type Day = Int where 0 <= it <= 2
type Writes = Int where 0 <= it <= 4
type Side = series | events
type Edit = cancel | relocate | annotate | move(Day)

type Step =
  | edit_one(Side, Week, Edit)
  | move_later_events(Week, Day)
  | reschedule_series(Week, Day)
  | lose_exceptions
  | add_event(Week)
  | grow_window
  | sync(Writes)

const weeks = 7

data History { world: World, wishes: List<Wish> = [], edits: Int = 0, added: Int = 0 }

fn History.new(start: Str) -> History {
  var history = History { world: world_with(standup(start: start)) }
  for week in 0..weeks {
    history.wishes.push(Wish.of(history.entry(week) else panic("each week has a meeting")))
  }

  history.sync_all()
  history
}

fn week_of(moment: Moment) -> Int { (moment - at("03-08 00:00")).seconds().floor_div(7 * 86_400) }

// Each edit uses a time of day that no other has.
fn History.time_in(self, week: Int, day: Int) -> Span {
  start = at("03-08 11:00") + 24h * (week * 7 + day) + 1m * @edits
  Span { start, end: start + 1h }
}

// ## Looking at the calendars

// This week's standup on the series calendar. It's missing while a split is half done.
fn History.slot(self, week: Int) -> (Series, Slot)? {
  var found = List<(Series, Slot)>()
  for _, series in @world.calendars.series {
    if series.title != "Standup" { continue }
    schedule = Schedule.of(series)
    for day in 0..7 {
      date = schedule.date_at(@time_in(week, day).start)
      if schedule.slot(date) is some(slot) { found.push((series, slot)) }
    }
  }

  expect found.size <= 1
  found.pop()
}

fn History.entry(self, week: Int) -> Entry? {
  (series, slot) = try @slot(week)
  Entry { time: series.time_of(slot), meeting: series.meeting(slot) }
}

fn History.view(self, week: Int) -> View {
  events = @world.calendars.events.values()
    .filter(event => event.title == "Standup" and week_of(event.time.start) == week)
  expect events.size <= 1
  View { entry: @entry(week), event: events.first() }
}

// ## Syncing

fn History.sync(edit self, max_writes: Int) {
  @world.sync(max_writes)
  for week in 0..weeks {
    view = @view(week)
    @wishes[week].check_writes(view, @world.conflicts)
  }
}

fn History.sync_all(edit self) {
  @sync(1000)
  for wish in @wishes { wish.check_in_step(@world.window) }
  expect @world.event_agenda() == @world.series_agenda()
  expect @world.event_agenda().count("Lunch") == @added
}

// ## The user's edits

fn History.edit_one(edit self, side: Side, week: Int, change: Edit) {
  asked = match change {
    :cancel => Exception { canceled: true }
    :relocate => Exception { location: "Room {@edits}" }
    :annotate => Exception { notes: "Item {@edits}" }
    :move(day) => Exception { time: @time_in(week, day) }
  }

  match side {
    :events => {
      var event = copy @wishes[week].seen.event else return
      if event.deleted { return }
      event.deleted = asked.canceled
      event.location = asked.location else event.location
      event.notes = asked.notes else event.notes
      event.time = asked.time else event.time
      @world.put(:event(event))
    }
    :series => {
      (found, slot) = @slot(week) else return
      if found.meeting(slot) is none { return }
      var series = copy found
      edit exception = series.exceptions.get_or_insert(slot.date, Exception {})
      exception.canceled = asked.canceled
      exception.location = asked.location else exception.location
      exception.notes = asked.notes else exception.notes
      exception.time = asked.time else exception.time
      @world.put(:series(series))
    }
  }
}

// Moves the whole series that has this week's meeting, and its exceptions with it.
fn History.reschedule(edit self, week: Week, day: Day) {
  (before, _) = @slot(week) else return
  var series = Series {
    ..before,
    time: @time_in(week_of(before.time.start), day),
    exceptions: Map(),
  }

  for date, exception in before.exceptions {
    series.exceptions[date.monday().plus_days(day) else panic("it's in range")] = exception
  }

  @world.put(:series(series))
}

fn History.take_step(edit self, step: Step) {
  @edits += 1
  match step {
    :edit_one(side, week, change) => @edit_one(side, week, change)
    :move_later_events(from, day) => for week in from..weeks {
      @edit_one(:events, week, :move(day))
      time = @time_in(week, day)
      @wishes[week].allow_split_to(time)
    }
    :reschedule_series(week, day) => @reschedule(week, day)
    :lose_exceptions => {
      @sync_all()
      for series in @world.calendars.series.values() {
        @world.put(:series(Series { ..series, exceptions: Map() }))
      }
    }
    :add_event(week) => {
      @added += 1
      @world.put(:event(Event { id: "own-{@added}", title: "Lunch", time: @time_in(week, 4) }))
    }
    :grow_window => @world.window.to = min(@world.window.to + 7 * 24h, at("04-18 00:00"))
    :sync(writes) => @sync(writes)
  }

  for week in 0..weeks {
    view = @view(week)
    @wishes[week].note_edits(view)
  }
}

test "the rules hold after any history" (steps: List<Step>) {
  var history = History(each("03-01 10:00", "03-08 10:00"))
  for step in steps { history.take_step(step) }
  history.sync_all()
}
