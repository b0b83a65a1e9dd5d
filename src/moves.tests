// Moves one meeting after a random past, above all to where others were canceled.
import time { Date }
import ./event { Event }
import ./meeting { Time }
import ./pairing { Pairing }
import ./samples { all_day, date_of, day, standup, start_of, timed }
import ./schedule { Schedule }
import ./series { Exception, Series, Slot }
import ./world { World, synced }

// Counts from Monday 03-08. The window ends after 26.
type Day = Int where -14 <= it <= 34
type Nth = Int where 0 <= it <= 3

table Repeat   | rule: Str? {
  single       | none
  once         | "FREQ=WEEKLY;COUNT=1"
  weekly       | "FREQ=WEEKLY"
  twice_a_week | "FREQ=WEEKLY;BYDAY=MO,WE"
}

type Step =
  | cancel(Nth)
  | set_rule(Nth, Repeat)
  | reschedule(Nth, Day)
  | add_half(Repeat, Day)
  | delete(Nth)
  | wait

// A cancellation comes before its steps, and a change of a rule after them.
data Past { first: Day, is_all_day: Bool, is_private: Bool, steps: [Step; 3], last: (Nth, Repeat) }

type Way = event | exception | start

fn Past.time(self, date: Date, hour: Int) -> Time {
  if @is_all_day { all_day(date) } else { timed(date.start_of_day() + 1h * hour) }
}

fn Past.live(self) -> World {
  time = @time(date_of(@first % 8), 10)
  var world = synced(Series { ..standup(), time, private: @is_private })
  @take_step(edit world, :cancel(1))
  for step in @steps { @take_step(edit world, step) }
  @take_step(edit world, :set_rule(@last.0, @last.1))
  world
}

fn Past.take_step(self, edit world: World, step: Step) {
  ids = world.calendars.series.keys()
  match step {
    :cancel(nth) => {
      coming = world.calendars.events.values().filter(event => {
        not event.deleted and not world.window.is_past(event.time.span())
      })

      world.put(:event(Event { ..(coming.get(nth) else return), deleted: true }))
    }
    :set_rule(nth, repeat) => world.edit_series(id: ids[nth % ids.size], change: series => {
      series.rule = repeat.rule
      series.exceptions = Map()
    })
    :reschedule(nth, days) =>
      world.edit_series(series => series.time = @time(date_of(days), 10), ids[nth % ids.size])
    :add_half(repeat, days) => world.put(:series(Series {
      ..standup(repeat.rule),
      id: "half-{ids.size}",
      family: "standup",
      time: @time(date_of(days), 10),
    }))
    :delete(nth) => world.edit_series(series => series.deleted = true, ids[nth % ids.size])
    :wait => world.window.from = world.window.from + 24h * 3
  }

  world.sync()
}

// Returns false if the meeting can't be moved in this way.
fn World.move(edit self, series: Series, slot: Slot, way: Way, time: Time) -> Bool {
  match way {
    :event => {
      // A past copy may have missed a move of its series, and moving it too would be a conflict.
      found = @calendars.events.values().filter(event => {
        event.meeting()?.time == series.time_of(slot) and event.link()?.series == series.id
      })

      @put(:event(Event { ..(found.first() else return false), time }))
    }
    :exception => @edit_series(id: series.id, change: edited => {
      edited.exceptions.get_or_insert(slot.date, Exception {}).time = time
    })
    :start => {
      is_alone = Schedule.of(series).next_after(slot.date) is none
      if not is_alone or not series.exceptions.is_empty() { return false }
      @put(:series(Series { ..series, time }))
    }
  }

  true
}

// Moves the first meeting of a series, and looks for it on both calendars.
fn try_move(take world: World, series: Series, way: Way, time: Time) {
  schedule = Schedule.of(series)
  slot = schedule.slot(schedule.first) else return
  before = series.meeting(slot) else return

  // A copy isn't kept in step once its meeting is over on both calendars.
  if world.window.is_past(before.time) and world.window.is_past(time.span()) { return }

  // So the series of such a meeting may not show that it was canceled before the move.
  pairing = Pairing.of(world.calendars, world.window)
  if pairing.pairs.get((series.id, slot.date))?.linked.is_canceled() == true { return }
  if not world.move(series, slot, way, time) { return }

  world.sync()
  moved = world.series(series.id)
  now = Schedule.of(moved)
  expect moved.meeting(now.slot(now.first) else panic("it was deleted"))?.time == time.span()
  expect world.event_agenda() == world.public_agenda()
}

test "moving one meeting never cancels it" (past: Past, days: Day) {
  world = past.live()
  deleted = world.calendars.events.values().filter(event => event.deleted)
  gone = Set.of(deleted.map(event => time.date(start_of(event.time.span()))))
  for date in gone.keys() + [date_of(days)] {
    for _, series in world.calendars.series {
      for way in Way.all { try_move(world, series, way, past.time(date, 14)) }
    }
  }
}
