// What a skipped series can still tell of its meetings, and which events could be one of those.
import time { Date }
import ./calendars { Flaw }
import ./event { Event }
import ./listing { Salvaged }
import ./meeting { Span }
import ./privacy { busy_title }
import ./schedule { Schedule }
import ./series { Series }

// Either is none if the series can't tell it, and then anything matches.
data Clue { title: Text?, time: Span? }

// It only has the clues that could be about the events that it was made for.
pub type Clues { titles: Set<Text>, times: List<Span>, dates: List<Date>, found: Set<Clue> = Set() }

pub fn Clues.new(events: [Event]) -> Clues {
  times = events.map(event => event.time.span())
  titles = Set.of(events.map(event => event.title))
  Clues { titles, times, dates: meeting.dates_near(times) }
}

// A meeting that can tell neither its title nor its time holds up no event.
pub fn Clues.could_be(self, event: Event) -> Bool {
  (title, time) = (event.title, event.time.span())
  @found.has(Clue { title, time })
    or @found.has(Clue { title, time: none })
    or @found.has(Clue { title: none, time })
}

pub fn Clues.add(edit self, series: Series, flaw: Flaw?) {
  if series.deleted { return }

  unread = flaw?.unread else Set<Text>()
  exceptions = if flaw is some(found) and unread.has("exceptions") {
    listing.salvage_exceptions(found)
  } else {
    series.exceptions.map((date, exception) => Salvaged { date, exception })
  }

  schedule = schedule_of(series, unread)
  usual_title: Text? = if unread.has("title") { none } else { series.title }
  excepted = Set.of(exceptions.filter_map(found => found.date))
  may_be_busy = series.is_private() and @titles.has(busy_title)

  // The other meetings are as if they had an exception that changes nothing.
  for Salvaged { date, exception, unread: its_unread } in exceptions + [Salvaged { date: none }] {
    if exception.canceled or date is some(key) and schedule?.has(key) == false { continue }

    title = if its_unread.has("title") { none } else { exception.title else usual_title }
    if title is some(text) and not @titles.has(text) and not may_be_busy { continue }

    times: List<Span?> = if its_unread.has("time") {
      [none]
    } else if exception.time is some(own) {
      [own.span()]
    } else if schedule is some(known) {
      dates: List<Date> = if date is some(key) {
        [key]
      } else {
        @dates.filter(day => known.has(day) and not excepted.has(day))
      }

      @usual_times(known, dates, unread)
    } else {
      times_without_schedule(series, unread)
    }

    for time in times {
      @found.add(Clue { title, time })
      if may_be_busy { @found.add(Clue { title: busy_title, time }) }
    }
  }
}

fn schedule_of(series: Series, unread: Set<Text>) -> Schedule? {
  if unread.has("rule") or series.time.start == listing.unknown_start { return none }
  Schedule.of(series) catch _ { none }
}

// If the series' `time` has a start but no end that goes with it, either may be wrong. So then it
// only tells the dates.
fn Clues.usual_times(self, schedule: Schedule, dates: [Date], unread: Set<Text>) -> List<Span?> {
  if not unread.has("time") {
    return dates.filter_map(date => schedule.slot(date)).map(slot => some(slot.usual_time))
  }

  wanted = Set.of(dates)
  @times.filter(time => wanted.has(schedule.date_of(time.start))).map(time => some(time))
}

// The first meeting's time depends on neither the zone nor the rule.
fn times_without_schedule(series: Series, unread: Set<Text>) -> List<Span?> {
  if unread.has("time") { return [none] }
  first = series.time.span()
  if series.rule is none and not unread.has("rule") { [first] } else { [first, none] }
}
