// What the user expects of one meeting. It's worked out from what they did and what they could see
// on the two calendars, and never from the bridge's notes.
import time { Date }
import ./conflicts { Conflict }
import ./event { Event }
import ./meeting { Details, Span, Window }

// The meeting on the series calendar, where it's none if it's canceled.
pub data Entry { series: Text, date: Date, time: Span, meeting: Details? }

// The meeting on both calendars, at one time.
pub data View { entry: Entry? = none, event: Event? = none }

pub fn View.on_series(self) -> Details? { @entry?.meeting }

pub fn View.on_events(self) -> Details? { @event?.meeting() }

type Field = location | notes | time

fn Field.of(self, meeting: Details) -> Text {
  match self {
    :location => meeting.location
    :notes => meeting.notes
    :time => "{meeting.time.start} to {meeting.time.end}"
  }
}

// A field's last settled value, and each side's edit that hasn't reached the other side yet.
data Value { field: Field, settled: Text, series_edit: Text? = none, event_edit: Text? = none }

pub type Wish {
  pub readonly seen: View,
  is_canceled: Bool = false,
  is_gone: Bool = false,  // a sync has left it canceled on both calendars, so no edit counts
  values: List<Value>,
  // Where a split may put the meeting, since the user moved all the later ones that they could see.
  trends: List<Span> = [],
}

pub fn Wish.of(entry: Entry) -> Wish {
  meeting = entry.meeting else panic("no meeting begins canceled")
  Wish {
    seen: View { entry },
    values: Field.all.map(field => Value { field, settled: field.of(meeting) }),
  }
}

pub fn Wish.allow_split_to(edit self, time: Span) { @trends.push(time) }

// Whatever has changed since the last look was the user's doing.
pub fn Wish.note_edits(edit self, now: View) {
  was = replace(edit @seen, now)
  if now.on_series() is some(meeting) {
    // The bridge can only remember a cancellation by the deleted copy.
    if was.on_series() is none and now.event?.deleted != true { @is_canceled = false }
    if not @is_gone { @note_series_edit(was.on_series(), meeting) }
  } else if was.on_series() is not none and now.entry is not none {
    @is_canceled = true
    for edit value in @values { value.series_edit = none }
  }

  before = was.on_events() else return
  after = now.on_events()
  @is_canceled = @is_canceled or after is none
  for edit value in @values {
    text = after.map(meeting => value.field.of(meeting))
    if text != value.field.of(before) { value.event_edit = text }
  }
}

fn Wish.note_series_edit(edit self, before: Details?, after: Details) {
  for edit value in @values {
    text = value.field.of(after)
    if text == before.map(meeting => value.field.of(meeting)) { continue }
    value.series_edit = if text == value.settled { none } else { text }
  }
}

// Whatever has changed since the last look was done by a sync, which may have been cut short.
pub fn Wish.check_writes(edit self, now: View, report: [Conflict]) {
  was = replace(edit @seen, now)
  is_just_canceled = now.entry is not none and now.on_series() is none
  is_just_deleted = was.on_events() is not none and now.event?.deleted == true

  // The bridge cancels nothing by itself, and brings nothing back.
  expect @is_canceled or not (is_just_canceled or is_just_deleted)
  if @is_canceled and was.on_events() is none { expect now.on_events() is none }

  if was.event is none and now.on_series() is some(meeting) and @trends.has(meeting.time) {
    @note_series_edit(was.on_series(), meeting)
  }

  if now.entry is not none and now.on_series() is none and now.event?.deleted == true {
    @is_gone = true
  }

  reported = report.filter(conflict => conflict.event_id == now.event?.id)
  is_series_written = was.on_series() is not none and was.on_series() != now.on_series()
  for edit value in @values {
    value.settle(now, reported)
    if is_series_written { value.give_way(reported) }
  }
}

// Once the series has taken an event's other edits, one that the report gave as lost stays lost,
// even if the event still shows it.
fn Value.give_way(edit self, reported: [Conflict]) {
  (some(_), some(text)) = (@series_edit, @event_edit) else return
  if reported.any(conflict => @shows(conflict.event, text)) {
    @settled = text
    @event_edit = none
  }
}

// An edit is done with once it has reached the other calendar, or the report has said that it lost.
fn Value.settle(edit self, now: View, reported: [Conflict]) {
  // If the two sides have changed the field differently, the series wins.
  may_win = @series_edit is none or @series_edit == @event_edit

  if @series_edit is some(text) {
    if @shows(now.on_events(), text) {
      @settled = text
      @series_edit = none
    } else if now.entry is not none and now.on_series() is none {
      expect reported.any(conflict => @shows(conflict.series, text))
      @series_edit = none
    }
  }

  if @event_edit is some(text) {
    if @shows(now.on_series(), text) {
      expect may_win
      @settled = text
      @event_edit = none
    } else if not @shows(now.on_events(), text) {
      expect not may_win or now.on_events() is none
      expect reported.any(conflict => @shows(conflict.event, text))
      @event_edit = none
    }
  }
}

fn Value.shows(self, meeting: Details?, text: Str) -> Bool {
  meeting is some(details) and @field.of(details) == text
}

// After a sync that ran to its end, both calendars have just what the user asked for.
pub fn Wish.check_in_step(self, window: Window) {
  entry = @seen.entry else panic("the series calendar has lost a meeting")

  // A copy isn't kept in step once its meeting is over on both calendars.
  if @seen.event is some(event)
      and window.is_past(event.time.span())
      and window.is_past(entry.time) {
    return
  }

  if @is_canceled {
    expect entry.meeting is none and @seen.on_events() is none
    return
  }

  meeting = entry.meeting else panic("a meeting that nobody canceled is canceled")
  if window.has(meeting.time) or @seen.event is not none { expect @seen.on_events() == meeting }

  for value in @values {
    expect value.field.of(meeting) == (value.series_edit else value.settled)
    expect value.event_edit is none
  }
}
