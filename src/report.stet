// Words what the bridge did, one line for each change.
import json
import printf
import time { Date }
import zone { Zone }
import ./calendars { Change, Item }
import ./conflicts { Conflict }
import ./meeting { Details, Span }
import ./reschedule { UnclearWeek }

// Times are shown on the user's own clocks.
pub data Wording { clocks: Zone }

pub fn Wording.change(self, item: Item, change: Change) -> Text {
  action = match change {
    :added(meeting) => "added {@meeting(meeting)}"
    :canceled(meeting) => "canceled {@meeting(meeting)}"
    :changed(before, after) => "changed {@meeting(before)} to {@differences(after, before)}"
    :split(meeting) => "split {@meeting(meeting)}, because all later meetings moved"
    :continued(first, rule) => "{quoted(first.title)} now repeats from {@span(first.time)}, {rule}"
  }

  "{side(item)}: {action}"
}

// Gives whatever lost, so that the user can put it back.
pub fn Wording.conflict(self, conflict: Conflict) -> Text {
  if conflict.doubt is some((date, week)) { return @doubt(conflict, date, week) }

  heading = "conflict: {@meeting(conflict.name)} was edited on both calendars"
  if conflict.series == conflict.event { return "{heading}, in the same way" }
  "{heading}\n{@versions(conflict)}  kept: {@outcome(conflict)}"
}

fn Wording.doubt(self, conflict: Conflict, date: Date, week: UnclearWeek) -> Text {
  period = if week.is_month { "month" } else { "week" }
  versions = if conflict.series == conflict.event { "" } else { @versions(conflict) }
  """
    conflict: {quoted(conflict.name.title)} on {day(date)} was canceled, and its {period} has changed
      new dates: {week.dates.map(day).join(", ")}
    {versions}  kept: canceled on {day(date)} only
    """
}

fn Wording.versions(self, conflict: Conflict) -> Text {
  (series, event) = (conflict.series, conflict.event)
  "  series: {@version(series, event else conflict.name)}\n"
    + "  events: {@version(event, series else conflict.name)}\n"
}

fn Wording.version(self, meeting: Details?, other: Details) -> Text {
  @differences(meeting else return "canceled", other)
}

fn Wording.outcome(self, conflict: Conflict) -> Text {
  kept = conflict.kept else return "canceled"
  @differences(kept, conflict.name)
}

table side(item: Item) -> Str {
  :series(_) => "series"
  :event(_)  => "events"
}

fn Wording.meeting(self, meeting: Details) -> Text {
  preposition = if meeting.time.is_all_day() { "on" } else { "at" }
  "{quoted(meeting.title)} {preposition} {@start(meeting.time)}"
}

// Lists the fields of `meeting` in which it differs from `other`.
fn Wording.differences(self, meeting: Details, other: Details) -> Text {
  var fields = List<Text>()
  if meeting.time != other.time { fields.push("time {@span(meeting.time)}") }
  if meeting.title != other.title { fields.push("title {quoted(meeting.title)}") }
  if meeting.location != other.location { fields.push("location {quoted(meeting.location)}") }
  if meeting.notes != other.notes { fields.push("notes {quoted(meeting.notes)}") }
  if fields.is_empty() { "not canceled" } else { fields.join(", ") }
}

fn Wording.span(self, time: Span) -> Text {
  if not time.is_all_day() {
    return "{@start(time)} for {time.length().seconds() / 60} min"
  }

  "{@start(time)} for {time.days()} {if time.days() == 1 { "day" } else { "days" }}"
}

fn Wording.start(self, time: Span) -> Text {
  match time.start {
    :moment(moment) => @clocks.format("%a %Y-%m-%d %H:%M %Z", moment)
    :date(date) => day(date)
  }
}

// A date is a rule's or an all-day meeting's, so it doesn't depend on the user's zone.
fn day(date: Date) -> Text { zone.format("%a %Y-%m-%d", date.start_of_day()) }

// Anyone who sends an invitation chooses its title, so it mustn't break the line or the terminal.
pub fn quoted(text: Str) -> Text { printf.replace_control_chars(json.quote(text)) }
