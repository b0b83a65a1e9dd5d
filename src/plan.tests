// Tries the rules of NOTES.md on random histories: a user edits both calendars, between syncs that
// may be killed at any write. There are two series, whose meetings are on the same days.
import time { Date }
import ./calendars { Flaw }
import ./event { Event }
import ./meeting { Details, Span, Time, Window }
import ./routines { Ending, Late, Place, Routine, Shape, watched }
import ./samples { at, timed }
import ./schedule { Schedule }
import ./series { Exception, Series }
import ./wishes { Entry, View, Wish }
import ./world { World }

type Topic = standup | review
type Number = Int where 0 <= it <= 7
type Writes = Int where 0 <= it <= 4
type Side = series | events
type Edit = cancel | relocate | annotate | move(Late) | move_away(Away)
type Away = long_ago | today | far_off
type Stride = one_day | one_meeting

// A meeting, by its number in its series as that was before any split.
data Key { topic: Topic, number: Int }
data Pick { topic: Topic, number: Number }

fn Pick.key(self) -> Key { Key { topic: @topic, number: @number } }

type Step =
  | edit_one(Side, Pick, Edit)
  | move_later_events(Pick, Late)
  | reschedule_series(Pick, Late)
  | split_series(Pick, Late)
  | drop_and_restore(Pick, Writes, Late?)
  | switch_kind(Topic)
  | switch_privacy(Pick)
  | lose_exceptions
  | add_event
  | end_window_after(Number)
  | wait(Stride)
  | sync(Writes)
  | sync_with_flaw(Side, Pick)

type Steps = List<Step> where it.size <= 40

// `first_shown` is the first meeting in the window.
data Setup { shape: Shape, standup: Start, review: Start, first_shown: Late }
data Start { place: Place, ending: Ending, is_all_day: Bool, is_private: Bool }

data History {
  world: World,
  shape: Shape,
  routines: Map<Topic, Routine> = Map(),
  wishes: Map<Key, Wish> = Map(),
  copies: Map<Text, Key> = Map(),  // the meeting that each event showed when it first appeared
  // for each "Busy" copy, what the series had when a sync last brought it into step
  behind: Map<Text, Details> = Map(),
  // the copies that were deleted while their series had no such meeting
  dropped: Set<Text> = Set(),
  edits: Int = 0,  // gives each edit a place, a note or a minute of its own
  added: Int = 0,
}

fn History.new(setup: Setup) -> History {
  from = setup.shape.date(setup.first_shown, 0).start_of_day()
  var history = History { world: World { window: Window { from, to: from } }, shape: setup.shape }
  history.end_window_after(setup.first_shown + 3)
  for (topic, Start { place, ending, is_all_day, is_private }) in [
    (Topic.standup, setup.standup),
    (Topic.review, setup.review),
  ] {
    routine = Routine { shape: setup.shape, place, ending, is_all_day }
    history.routines[topic] = routine
    history.world.put(:series(Series { ..routine.series(topic.name), private: is_private }))
  }

  for key, entry in history.entries() { history.wishes[key] = Wish.of(entry) }
  expect history.wishes.size == history.routines.values().sum(routine => routine.total())
  history.sync_all()
  history
}

fn History.routine(self, topic: Topic) -> Routine {
  @routines.get(topic) else panic("each topic has a routine")
}

// ## Looking at the calendars

// The watched meetings that the series calendar has. Some are missing while a split is half done.
fn History.entries(self) -> Map<Key, Entry> {
  var entries = Map<Key, Entry>()
  for id, series in @world.calendars.series {
    topic = Topic.from_name(series.title) else continue
    schedule = Schedule.of(series)
    for number in 0..watched {
      for late in 0..=@shape.slack {
        slot = schedule.slot(@shape.date(number, late)) else continue
        key = Key { topic, number }
        expect not entries.has(key) and number < @routine(topic).total()
        entries[key] = Entry {
          series: id,
          date: slot.date,
          time: series.time_of(slot),
          meeting: series.meeting(slot),
        }
      }
    }
  }

  entries
}

// A new event has to show just what the series lets it, for a meeting that has no other. `written`
// has the items that a sync has written since the last look.
fn History.look(edit self, written: [ItemId] = []) -> Map<Key, View> {
  var views = Map<Key, View>()
  for key, _ in @wishes { views[key] = View {} }
  entries = @entries()
  for key, entry in entries { views[key] = View { entry } }

  for id, event in @world.calendars.events {
    if event.title == "Lunch" or @dropped.has(id) { continue }
    if not @copies.has(id) {
      found = entries.keys().first_where(key => {
        entries.get(key) is some(entry) and @is_new_copy(event, entry)
      })

      @copies[id] = found else panic("a new copy shows a meeting of a series")
    }

    key = @copies.get(id) else panic("it's known")
    edit view = views.get(key) else panic("it's watched")
    expect view.event is none
    if written.has(:event(id))
        and view.on_series() is some(meeting)
        and not @was_left_as_past(key, event, meeting) {
      @behind[id] = meeting
    }

    view.event = @with_details(event)
  }

  views
}

// Two private meetings at one time look alike, but for their copies' ids.
fn History.is_new_copy(self, event: Event, entry: Entry) -> Bool {
  meeting = entry.meeting else return false
  event.details() == @world.as_public(entry.series, meeting)
    and (event.title != "Busy" or event.id.ends_with("-{entry.series}"))
}

fn History.was_left_as_past(self, key: Key, event: Event, meeting: Details) -> Bool {
  @wishes.get(key)?.seen.event?.time == event.time
    and @world.window.is_past(event.time.span())
    and @world.window.is_past(meeting.time)
}

// A "Busy" copy as the user thinks of it. They never retitle one, or blank a field.
fn History.with_details(self, event: Event) -> Event {
  if event.title != "Busy" { return event }
  real = @behind.get(event.id) else panic("a sync made it Busy")
  Event {
    ..event,
    title: real.title,
    location: if event.location.is_empty() { real.location } else { event.location },
    notes: if event.notes.is_empty() { real.notes } else { event.notes },
  }
}

// ## Syncing

fn History.sync(edit self, max_writes: Int) {
  @world.sync(max_writes)
  @check_writes()

  // Each meeting keeps to its own few days, so no week is unclear.
  expect @world.conflicts.all(conflict => conflict.doubt is none)
}

// This meeting's series or its copy can't be read during one sync.
fn History.sync_with_flaw(edit self, side: Side, key: Key) {
  seen = @wishes.get(key)?.seen else return
  id: ItemId = match side {
    :series => :series(seen.entry?.series else return)
    :events => :event(seen.event?.id else return)
  }

  @world.mark_unreadable(id)
  is_unreadable = @world.calendars.is_unreadable(id)
  @sync(1000)
  expect not (is_unreadable and @world.written.any(write => write.item.id() == id))
  @world.calendars.flaws = Map()
}

fn History.check_writes(edit self) {
  for key, view in @look(@world.written.map(write => write.item.id())) {
    edit wish = @wishes.get(key) else panic("it's watched")
    wish.check_writes(view, @world.conflicts)
  }
}

fn History.sync_all(edit self) {
  @sync(1000)
  for _, wish in @wishes {
    wish.check_in_step(@world.window)
    @check_privacy(wish.seen)
  }

  expect @world.event_agenda() == @world.public_agenda()
  expect @world.calendars.events.count((_, event) => event.meeting()?.title == "Lunch") == @added
}

// The agendas leave out the notes, and the copies that are beyond the window.
fn History.check_privacy(self, seen: View) {
  (some(entry), some(meeting)) = (seen.entry, seen.on_series()) else return
  event = @world.calendars.events.get(seen.event?.id else return)
  if not @world.window.is_past(meeting.time) {
    expect event?.meeting() == @world.as_public(entry.series, meeting)
  }
}

// ## The user's edits

fn History.take_step(edit self, step: Step) {
  @edits += 1
  match step {
    :edit_one(side, pick, change) => @edit_one(side, pick.key(), change)
    :move_later_events(from, late) => @move_later_events(from.key(), late)
    :reschedule_series(pick, late) => @reschedule(pick.key(), late)
    :split_series(pick, late) => @split(pick.key(), late)
    :drop_and_restore(pick, writes, late) => return @drop_and_restore(pick.key(), writes, late)
    :switch_kind(topic) => @switch_kind(topic)
    :switch_privacy(pick) => @switch_privacy(pick.key())
    :lose_exceptions => {
      @sync_all()
      for series in @world.calendars.series.values() {
        @world.put(:series(Series { ..series, exceptions: Map() }))
      }
    }
    :add_event => {
      @added += 1
      @world.add_event("own-{@added}", "Lunch", Time.of(@time_away(:today)))
    }
    :end_window_after(number) => @end_window_after(number)
    :wait(stride) => @wait(stride)
    :sync(writes) => return @sync(writes)
    :sync_with_flaw(side, pick) => return @sync_with_flaw(side, pick.key())
  }

  @note_edits()
}

fn History.note_edits(edit self) {
  for key, view in @look() {
    edit wish = @wishes.get(key) else panic("it's watched")
    wish.note_edits(view)
  }
}

fn History.end_window_after(edit self, number: Int) {
  @world.window.to = max(@shape.date(number + 1, 0).start_of_day(), @world.window.from + 24h)
}

// The window moves on, as far as the watched meetings go.
fn History.wait(edit self, stride: Stride) {
  days = match stride {
    :one_day => 1
    :one_meeting => time.days_between(@shape.date(0, 0), @shape.date(1, 0))
  }

  edit window = @world.window
  window.from = min(window.from + 24h * days, @shape.date(6, 0).start_of_day())
  window.to = min(window.to + 24h * days, @shape.date(8, 0).start_of_day())
}

// From now on, the user's moves make this topic's meetings all-day if they were timed, and the
// other way round. A moment in an UNTIL would mean another date then, and so another number of
// meetings.
fn History.switch_kind(edit self, topic: Topic) {
  routine = @routine(topic)
  if routine.ending is :until_moment(_) { return }
  @routines[topic] = Routine { ..routine, is_all_day: not routine.is_all_day }
}

fn History.switch_privacy(edit self, key: Key) {
  id = @wishes.get(key)?.seen.entry?.series else return
  @world.edit_series(series => series.private = series.private != true, id)
}

fn History.time_away(self, away: Away) -> Span {
  hour = match away {
    :long_ago => at("01-01 00:00")
    :today => @world.window.from
    :far_off => at("01-01 00:00") + 24h * 10_000
  }

  timed(hour + 1m * @edits).span()
}

fn History.edit_one(edit self, side: Side, key: Key, change: Edit) {
  seen = @wishes.get(key)?.seen else return
  asked = match change {
    :cancel => Exception { canceled: true }
    :relocate => Exception { location: "Room {@edits}" }
    :annotate => Exception { notes: "Item {@edits}" }
    :move(late) => Exception { time: Time.of(@routine(key.topic).time(key.number, late, @edits)) }
    :move_away(away) => Exception { time: Time.of(@time_away(away)) }
  }

  match side {
    :events => if @world.calendars.events.get(seen.event?.id else return) is some(event)
        and not event.deleted {
      (location, notes) = (asked.location else event.location, asked.notes else event.notes)
      time = asked.time else event.time
      @world.put(:event(Event { ..event, deleted: asked.canceled, location, notes, time }))
    }
    :series => if seen.entry is some(entry) and entry.meeting is not none {
      @world.edit_series(id: entry.series, change: series => {
        edit exception = series.exceptions.get_or_insert(entry.date, Exception {})
        exception.canceled = asked.canceled
        exception.location = asked.location else exception.location
        exception.notes = asked.notes else exception.notes
        exception.time = asked.time else exception.time
      })
    }
  }
}

fn History.move_later_events(edit self, from: Key, late: Late) {
  for number in from.number..watched {
    key = Key { ..from, number }
    @edit_one(:events, key, :move(late))
    time = @routine(key.topic).time(number, late, @edits)
    if edit @wishes.get(key) is some(wish) { wish.allow_split_to(time) }
  }
}

// The numbers and dates of the watched meetings that are in one series, in order.
fn History.members(self, series: Str) -> List<(Int, Date)> {
  found = @entries().filter_map((key, entry) => {
    if entry.series == series { (key.number, entry.date) } else { none }
  })

  found.sorted()
}

// The part of a series that has these meetings, moved along with its exceptions.
fn History.moved(self, series: Series, members: [(Int, Date)], asked: Late, end: Str) -> Series {
  (first, first_date) = members[0]
  late: Late = if @shape.is_followed {
    min(asked, @shape.slack)
  } else {
    time.days_between(@shape.date(first, 0), first_date)
  }

  routine = @routine(Topic.from_name(series.title) else panic("it has a topic"))
  var exceptions = Map<Date, Exception>()
  for (number, date) in members {
    exceptions[@shape.date(number, late)] = series.exceptions.get(date) else continue
  }

  Series {
    ..series,
    time: Time.of(routine.time(first, late, @edits)),
    rule: routine.rule(late, end),
    exceptions,
  }
}

// Moves the whole series that has this meeting.
fn History.reschedule(edit self, key: Key, late: Late) {
  series = @world.series(@wishes.get(key)?.seen.entry?.series else return)
  @world.put(:series(@moved(series, @members(series.id), late, end_of(series))))
}

// Moves this meeting and the later ones to a new series, as a calendar app does.
fn History.split(edit self, key: Key, late: Late) {
  series = @world.series(@wishes.get(key)?.seen.entry?.series else return)
  members = @members(series.id)
  kept = key.number - members[0].0
  if kept == 0 { return }

  var end = end_of(series)
  if end.strip_prefix(";COUNT=")?.to_int() is some(count) { end = ";COUNT={count - kept}" }
  later = @moved(series, members[kept..], late, end)
  @world.put(:series(Series { ..later, id: "{@edits}", family: series.family_id(), bridge: none }))
  @world.put(:series(cut_short(series, kept)))
}

// Takes this meeting and the later ones out of their series, and thinks better of it after a sync.
// The user may move the series too, before the next one.
fn History.drop_and_restore(edit self, key: Key, max_writes: Int, late: Late?) {
  @sync_all()
  series = @world.series(@wishes.get(key)?.seen.entry?.series else return)
  members = @members(series.id)
  @world.put(:series(cut_short(series, key.number - members[0].0)))
  @note_edits()

  @world.sync(max_writes)
  for _, wish in @wishes {
    if wish.seen.entry is none and wish.seen.event is some(event) and not event.deleted {
      if @world.calendars.events.get(event.id)?.deleted == true { @dropped.add(event.id) }
    }
  }

  @check_writes()
  @world.edit_series(id: series.id, change: restored => {
    restored.rule = series.rule
    restored.deleted = false
  })

  @note_edits()
  if late is some(days) { @reschedule(key, days) }
  @note_edits()
  @sync_all()
}

fn cut_short(series: Series, count: Int) -> Series {
  if count == 0 { return Series { ..series, deleted: true } }
  endless = (series.rule else panic("the series repeats")).trim_suffix(end_of(series))
  Series { ..series, rule: "{endless};COUNT={count}" }
}

// The part of a series' rule that ends it, such as ";COUNT=3".
fn end_of(series: Series) -> Text {
  parts = (series.rule else panic("the series repeats")).split(';')
  end = parts.first_where(part => part.starts_with("COUNT=") or part.starts_with("UNTIL="))
  ";{end else return ""}"
}

// All that's on a new event calendar is the bridge's own work, so none of it is an edit.
fn try_new_event_calendar(take world: World) {
  before = copy world.calendars.series
  world.switch_event_calendar()
  world.conflicts = []
  world.sync()
  expect world.calendars.series == before and world.conflicts.is_empty()
  expect world.written.size == world.calendars.events.size
  expect world.event_agenda() == world.public_agenda()
}

fn try_history(setup: Setup, steps: [Step]) {
  var history = History(setup)
  for step in steps { history.take_step(step) }
  history.sync_all()
  try_new_event_calendar(history.world)
}

test "the rules hold after any history" (setup: Setup, steps: Steps) { try_history(setup, steps) }

// Generated lists are mostly short, and most faults need a few particular steps in a row.
test "the rules hold after long histories" (histories: [(Setup, [Step; 30]); 10]) {
  set_time_limit(120s)
  for (setup, steps) in histories { try_history(setup, steps) }
}
