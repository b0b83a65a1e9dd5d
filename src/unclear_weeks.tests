// Changes the days that a series meets on, in any way, with one meeting canceled. Whether that
// leaves its week unclear is worked out here from the days alone, in the words of README.md.
import time { Date }
import ./event { Event }
import ./meeting { Span, Window }
import ./samples { day, standup }
import ./series { Exception, Series }
import ./world { World }

// One of the seven days from Monday 03-08. A monthly or yearly rule has no others in its month.
type Day = Int where 0 <= it <= 6
type Kind = daily | weekly | monthly | yearly
type Writes = Int where 0 <= it <= 3

// The days of a rule, which may end in the week that's watched.
data Days { one: Day, more: List<Day>, last: Day? }

data Trial {
  kind: Kind,
  before: Days,
  after: Days,
  canceled: Day,
  split_at: Day?,  // the user splits the series here, and only changes the later part
  keeps_exception: Bool,
  today: Day?,  // when the series changes, or none if that's before the week
  killed_after: Writes,
}

const week: [Day; 7] = [0, 1, 2, 3, 4, 5, 6]
const codes: [Str; 7] = ["MO", "TU", "WE", "TH", "FR", "SA", "SU"]

fn date_of(days: Int) -> Date { day("03-08").plus_days(days) else panic("it's in range") }

fn Days.of_rule(self) -> List<Day> { week.filter(found => found == @one or @more.has(found)) }

fn Days.of_week(self) -> List<Day> { @of_rule().filter(found => found <= (@last else 6)) }

fn Days.series(self, kind: Kind, first: Date) -> Series {
  weekdays = @of_rule().map(found => codes[found]).join(",")
  month_days = @of_rule().map(found => "{8 + found}").join(",")
  rule: Text = match kind {
    :daily => "FREQ=DAILY;BYDAY={weekdays}"
    :weekly => "FREQ=WEEKLY;BYDAY={weekdays}"
    :monthly => "FREQ=MONTHLY;BYMONTHDAY={month_days}"
    :yearly => "FREQ=YEARLY;BYMONTH=2,3;BYMONTHDAY={month_days}"
  }

  end = @last.map(last => ";UNTIL={date_of(last).text().replace("-", "")}") else ""
  start = first.start_of_day() + 10h
  Series { ..standup("{rule}{end}"), time: Span { start, end: start + 1h } }
}

// It begins four weeks earlier, on the same weekday and the same day of the month.
fn Days.whole_series(self, kind: Kind) -> Series { @series(kind, date_of(@of_rule()[0] - 28)) }

fn is_unclear(before: [Day], after: [Day]) -> Bool {
  (taken, given) =
    (before.filter(old => not after.has(old)), after.filter(new => not before.has(new)))
  if taken.is_empty() or given.is_empty() { return false }
  if taken.size != given.size { return true }

  stays = before.filter(found => after.has(found))
  for at, from in taken {
    if stays.any(stay => (from < stay) != (given[at] < stay)) { return true }
  }

  false
}

// Such moves are left to reschedule.tests.
fn may_be_whole_shift(before: [Day], after: [Day]) -> Bool {
  not before.any(found => after.has(found))
    and week.any(
      days => before.map(found => (found + days) % 7).sorted() == after.map(found => Int(found))
    )
}

fn try_trial(trial: Trial) {
  (kind, before, after) = (trial.kind, trial.before, trial.after)
  had = before.of_week()
  if had.is_empty() or may_be_whole_shift(before.of_rule(), after.of_rule()) { return }

  canceled = had[trial.canceled % had.size]
  var world = World {
    window: Window { from: date_of(0).start_of_day(), to: date_of(7).start_of_day() },
  }

  world.put(:series(before.whole_series(kind)))
  world.sync()
  world.edit_event("03-{(8 + canceled).zero_pad(2)} 10:00", event => event.deleted = true)
  world.sync()

  var has = after.of_week(), changed = after.whole_series(kind)
  if trial.split_at is some(cut) {
    later = has.filter(found => found >= cut)
    tail = after.series(kind, date_of(later.first() else return))
    world.put(:series(Series { ..tail, id: "later", family: "standup" }))
    has = had.filter(found => found < cut) + later

    last = Day.of(min(cut - 1, before.last else 6)) else return
    changed = Days { ..before, last }.whole_series(kind)
  }

  if trial.keeps_exception { changed.exceptions = world.series().exceptions }
  world.put(:series(changed))
  if trial.today is some(today) { world.window.from = date_of(today).start_of_day() }
  world.sync(trial.killed_after)
  world.sync()
  expect world.event_agenda() == world.series_agenda()

  coming = has.filter(found => found >= (trial.today else 0))
  missing =
    coming.filter(found => not world.event_agenda().contains("03-{(8 + found).zero_pad(2)}"))
  if is_unclear(had, has) {
    expect missing == coming.filter(found => found == canceled)
    expect Set.of(world.conflicts).size == 1
  } else {
    expect missing.size <= 1 and world.conflicts.is_empty()
  }

  world.conflicts = []
  world.sync()
  expect world.conflicts.is_empty() and world.written.is_empty()
}

test "in just the unclear weeks, a cancellation keeps to its date and is reported once" (
  trials: [Trial; 20],
) {
  for trial in trials { try_trial(trial) }
}
