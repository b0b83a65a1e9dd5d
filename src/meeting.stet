// What both calendars know about a meeting, and the stretch of time that the bridge looks at.
import json { Json }

pub data Span is Json { start: Moment, end: Moment } where start <= end, "ends before it starts"

// A `time` as a server stores it. Only its span is compared, or carried to the other calendar.
pub data Time is Json { start: Moment, end: Moment, rest: json.Unknown = json.Unknown.empty() }
  where start <= end, "ends before it starts"

pub fn Time.of(span: Span) -> Time { Time { start: span.start, end: span.end } }

pub fn Time.span(self) -> Span { Span { start: @start, end: @end } }

pub fn Time.moved_to(take self, span: Span) -> Time {
  Time { ..self, start: span.start, end: span.end }
}

// The fields that the bridge carries from one calendar to the other.
pub data Details is Json { title: Text, location: Text = "", notes: Text = "", time: Span }

pub data Window { from: Moment, to: Moment }

// A meeting that's under way is still in the window.
pub fn Window.has(self, time: Span) -> Bool { time.start < @to and not @is_past(time) }

pub fn Window.is_past(self, time: Span) -> Bool { time.end < @from }
