// One meeting as the series calendar has it, with all that a note about its event has to say.
import ./calendars { Calendars }
import ./families { Families }
import ./link { Link, Pattern }
import ./meeting { Details, Span }
import ./merge { Base }
import ./only_meeting
import ./privacy { Hidden, as_busy }
import ./schedule { Schedule }
import ./series { Series, Slot }

// A slot of a series, with its meeting, which is none if it's canceled.
pub data Occurrence {
  series: Text,
  pattern: Pattern,
  slot: Slot,
  time: Span,
  meeting: Details?,
  is_private: Bool,
}

pub fn Occurrence.of(
  calendars: Calendars,
  families: Families,
  series: Series,
  schedule: Schedule,
  slot: Slot,
) -> Occurrence {
  var pattern = schedule.pattern(slot.date, families.relatives(series.id))
  unseen = families.members(series.id).filter(id => not families.schedules.has(id))
  if not unseen.is_empty() and schedule.begins_or_ends_near(slot.date) { pattern.unseen = unseen }

  if only_meeting.is_canceled_by_relative(calendars, families, series.id, schedule, slot.date) {
    pattern.related.push_unique(slot.date)
  }

  Occurrence {
    series: series.id,
    pattern,
    slot,
    time: series.time_of(slot),
    meeting: series.meeting(slot),
    is_private: series.is_private(),
  }
}

// The meeting as its copy has to show it.
pub fn Occurrence.shown(self) -> Details? {
  if @is_private { as_busy(try @meeting) } else { @meeting }
}

pub fn Occurrence.hidden(self) -> Hidden? {
  if @is_private { Hidden.of(try @meeting) } else { none }
}

pub fn Occurrence.link(self, event: Str, base: Base, hidden: Hidden?) -> Link {
  Link { event, series: @series, date: @slot.date, pattern: @pattern, base, hidden }
}
