// One meeting as both calendars have it.
import ./calendars { Change, changes_between }
import ./link { Link }
import ./linked { Linked }
import ./meeting { Details }
import ./merge { Base, merge }
import ./occurrence { Occurrence }
import ./privacy { is_busy }

// A pair is kept in step, even beyond the window, until it's past on both calendars.
pub data Pair {
  occurrence: Occurrence,
  linked: Linked,
  is_past: Bool,
  is_twin: Bool = false,  // the event is new, and has only been matched by its title and time
}

// The series calendar's version of the meeting, which an exception on its old date still cancels.
pub fn Pair.series_version(self) -> Details? {
  if @linked.is_canceled_in_series { none } else { @occurrence.meeting }
}

// The copy of a private meeting that's still on shows more than its time.
pub spec fn Pair.gives_away(self) -> Bool {
  @occurrence.is_private
    and not @is_past
    and @linked.event.meeting() is some(shown)
    and not is_busy(shown)
}

pub fn Pair.merged(self) -> Details? {
  // Wherever a "Busy" copy is moved, its meeting keeps the series' title, location and notes.
  claim if @linked.link.hidden is not none
      and @linked.link.base is :live(was)
      and is_busy(was)
      and is_busy(@linked.event.details())
      and result is some(kept) {
    @occurrence.meeting is some(real) and kept == Details { ..real, time: kept.time }
  }

  merge(@linked.link.agreed(), @series_version(), @linked.event_version())
}

// The event has an edit that the series has yet to take.
pub fn Pair.has_edit(self) -> Bool { not @is_past and @merged() != @occurrence.meeting }

// What taking that edit does to the series.
pub fn Pair.changes(self) -> List<Change> { changes_between(@occurrence.meeting, @merged()) }

// Records that the series has taken account of the event as it is now, unless the pair is past. An
// event that has yet to be deleted isn't recorded as canceled, or an edit to it would go
// unreported.
pub fn Pair.receipt(self) -> Link {
  base: Base = if @is_past or @linked.link.base is :canceled {
    @linked.link.base
  } else {
    Base.of(@linked.event.meeting())
  }

  link = @occurrence.link(@linked.event.id, base, @linked.link.hidden)
  Link { ..link, serial: @linked.link.serial + 1 }
}

pub spec fn is_canceled(pair: Pair) -> Bool {
  pair.linked.event.deleted
    or pair.linked.link.base is :canceled
    or pair.linked.is_canceled_in_series
}

// A canceled event hasn't moved, whatever its time is. Nor has one that was made all-day or timed.
pub spec fn is_moved(pair: Pair) -> Bool {
  not is_canceled(pair)
    and pair.linked.link.base is :live(agreed)
    and pair.linked.event.time.span() != agreed.time
    and pair.linked.event.time.is_all_day() == agreed.time.is_all_day()
}
