// What a skipped series can still tell of its meetings, and which events could be their twins.
import time { Date }
import ./calendars { Flaw }
import ./event { Event }
import ./listing { Salvaged }
import ./meeting { Span }
import ./schedule { Schedule }
import ./series { Series }
import ./twins

// A series as far as it can be read.
pub type Remains {
  series: read Series,
  unread: Set<Text>,  // the names of the fields that can't be
  exceptions: List<Salvaged>,
  excepted: Set<Date>,
  schedule: Schedule?,
}

fn Remains.new(series: Series, take unread: Set<Text>, take exceptions: List<Salvaged>) -> Remains {
  excepted = Set.of(exceptions.filter_map(found => found.date))
  schedule = schedule_of(series, unread)
  Remains { series, unread, exceptions, excepted, schedule }
}

pub fn Remains.of(series: Series, flaw: Flaw?) -> Remains {
  unread = flaw?.unread else Set<Text>()
  exceptions = if flaw is some(found) and unread.has("exceptions") {
    listing.salvage_exceptions(found)
  } else {
    sound_exceptions(series)
  }

  Remains(series, unread, exceptions)
}

// A second half that's yet to be made has its own times and exceptions, but the first half's title.
pub fn Remains.of_second_half(series: Series, first_half: Remains) -> Remains {
  unread = first_half.unread.intersection(Set.of<Text>(["title"]))
  Remains(series, unread, sound_exceptions(series))
}

fn sound_exceptions(series: Series) -> List<Salvaged> {
  series.exceptions.map((date, exception) => Salvaged { date, exception })
}

fn schedule_of(series: Series, unread: Set<Text>) -> Schedule? {
  if unread.has("rule") or series.time.start == listing.unknown_start { return none }
  Schedule.of(series) catch _ { none }
}

// An exception stands for no meeting if it's a cancellation, or if the rule doesn't give its date.
fn Remains.may_meet(self, found: Salvaged) -> Bool {
  is_off_rule = found.date is some(date) and @schedule?.has(date) == false
  not found.exception.canceled and not is_off_rule
}

fn Remains.usual_title(self) -> Str? {
  if @unread.has("title") { none } else { @series.title }
}

fn Remains.title_of(self, found: Salvaged) -> Str? {
  if found.unread.has("title") { return none }
  if found.exception.title is some(own) { own } else { @usual_title() }
}

// The times that the series gives the meeting on this date, or with no date, those that have no
// exception. A time is none if it can't be told.
fn Remains.usual_times(self, date: Date?, asked: Asked) -> List<Span?> {
  schedule = @schedule else return @times_without_schedule()
  dates: List<Date> = if date is some(key) {
    [key]
  } else {
    asked.dates.filter(day => schedule.has(day) and not @excepted.has(day))
  }

  if not @unread.has("time") {
    return dates.filter_map(day => schedule.slot(day)).map(slot => some(slot.usual_time))
  }

  // If its `time` has a start but no end that goes with it, either may be wrong. So then it only
  // tells the dates.
  wanted = Set.of(dates)
  asked.times.filter(time => wanted.has(schedule.date_of(time.start))).map(time => some(time))
}

// The first meeting's time depends on neither the zone nor the rule.
fn Remains.times_without_schedule(self) -> List<Span?> {
  if @unread.has("time") { return [none] }
  first = @series.time.span()
  if @series.rule is none and not @unread.has("rule") { [first] } else { [first, none] }
}

fn Remains.times_of(self, found: Salvaged, asked: Asked) -> List<Span?> {
  if found.unread.has("time") { return [none] }
  if found.exception.time is some(own) { [own.span()] } else { @usual_times(found.date, asked) }
}

// ## Matching events

// The titles and times of the events in question. A series may have no end, so only the meetings
// that could be one of these are worked out.
data Asked { titles: Set<Text>, times: List<Span>, dates: List<Date> }

// Those of a twin's titles that some event has, and none if the meeting's own can't be told.
fn Asked.titles_for(self, own: Str?, is_private: Bool) -> List<Text?> {
  var found: List<Text?> = if own is none { [none] } else { [] }
  for title in twins.titles(own, is_private) {
    if @titles.has(title) { found.push(title) }
  }

  found
}

// Either is none if the series can't tell it, and then anything matches.
data Clue { title: Text?, time: Span? }

// It only has the clues that could be about the events that it was made for.
pub type Clues { asked: Asked, found: Set<Clue> = Set() }

pub fn Clues.new(events: [Event]) -> Clues {
  times = events.map(event => event.time.span())
  titles = Set.of(events.map(event => event.title))
  Clues { asked: Asked { titles, times, dates: meeting.dates_near(times) } }
}

pub fn Clues.add(edit self, remains: Remains) {
  if remains.series.deleted { return }

  is_private = remains.series.is_private()
  usual = @asked.titles_for(remains.usual_title(), is_private)
  if not usual.is_empty() {
    @add_each(usual, remains.usual_times(date: none, asked: @asked))
  }

  for found in remains.exceptions {
    if not remains.may_meet(found) { continue }
    titles = @asked.titles_for(remains.title_of(found), is_private)
    if not titles.is_empty() { @add_each(titles, remains.times_of(found, @asked)) }
  }
}

fn Clues.add_each(edit self, titles: [Text?], times: [Span?]) {
  for title in titles {
    for time in times { @found.add(Clue { title, time }) }
  }
}

// A meeting that can tell neither its title nor its time holds up no event.
pub fn Clues.could_be(self, event: Event) -> Bool {
  (title, time) = (event.title, event.time.span())
  @found.has(Clue { title, time })
    or @found.has(Clue { title, time: none })
    or @found.has(Clue { title: none, time })
}
