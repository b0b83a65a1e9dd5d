// One meeting as both calendars have it.
import ./linked { Linked }
import ./meeting { Details }
import ./merge { merge }
import ./occurrence { Occurrence }
import ./privacy { is_busy }

// A pair is kept in step, even beyond the window, until it's past on both calendars.
pub data Pair {
  occurrence: Occurrence,
  linked: Linked,
  is_past: Bool,
  is_twin: Bool = false,  // the event is new, and has only been matched by its title and time
}

// The series calendar's version of the meeting, which an exception on its old date still cancels.
pub fn Pair.series_version(self) -> Details? {
  if @linked.is_canceled_in_series { none } else { @occurrence.meeting }
}

// The copy of a private meeting that's still on shows more than its time.
pub spec fn Pair.gives_away(self) -> Bool {
  @occurrence.is_private
    and not @is_past
    and @linked.event.meeting() is some(shown)
    and not is_busy(shown)
}

pub fn Pair.merged(self) -> Details? {
  // Wherever a "Busy" copy is moved, its meeting keeps the series' title, location and notes.
  claim if @linked.link.hidden is not none
      and @linked.link.base is :live(was)
      and is_busy(was)
      and is_busy(@linked.event.details())
      and result is some(kept) {
    @occurrence.meeting is some(real) and kept == Details { ..real, time: kept.time }
  }

  merge(@linked.link.agreed(), @series_version(), @linked.event_version())
}
