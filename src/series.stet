// A series, as the series server stores it: its first meeting, a rule, and the exceptions.
import json { Json }
import time { Date }
import tzdata
import zone { Zone }
import ./link { Link }
import ./meeting { Details, Span, Time }

// A series with no rule is a single meeting. `time` is that of the first meeting, and the others
// are at the same time on the clocks of `zone`, unless they're all-day. An exception's key is the
// date that the rule gave.
pub data Series is Json {
  id: Text,
  version: Text? = none,
  deleted: Bool = false,
  family: Text? = none,  // for a series made by a split, the id of the one that began it all
  private: Bool? = none,
  title: Text = "",
  location: Text = "",
  notes: Text = "",
  time: Time,
  zone: Text? = none,
  rule: Text? = none,
  exceptions: Map<Date, Exception> = Map(),
  bridge: SeriesNote? = none,
  rest: json.Unknown = json.Unknown.empty(),
} where zone is not none or time.is_all_day(), "\"zone\": is needed"

// No write can change both servers. So the write that takes an event's edit into a series also has
// the event's new link, as a receipt, which stands in until the event itself has been written.
//
// Nor can one write change two series. So the write that ends a series at a split also holds its
// successor, which any run can then create.
pub data SeriesNote { receipts: List<Link> = [], successor: Successor? = none }

pub SeriesNote is Json { is_saved = true }

// The second half of a split, as far as it differs from the first.
pub data Successor is Json {
  id: Text,
  time: Time,
  zone: Text? = none,     // in case the first half is made all-day, and its zone stops counting
  private: Bool? = none,  // in case the first half stops being private
  rule: Text?,
  exceptions: Map<Date, Exception>,
}

// Each field that's none follows the series.
pub data Exception is Json {
  canceled: Bool = false,
  title: Text? = none,
  location: Text? = none,
  notes: Text? = none,
  time: Time? = none,
  rest: json.Unknown = json.Unknown.empty(),
}

pub fn Series.family_id(self) -> Str { @family else @id }

pub fn Series.is_private(self) -> Bool { @private == true }

// The clocks that its rule goes by, or none if its zone is unknown. An all-day series' own zone is
// ignored.
pub fn Series.clocks(self) -> Zone? {
  if @time.is_all_day() { Zone.new_utc() } else { tzdata.load(try @zone) }
}

// A place that the rule makes for a meeting, before any exception applies.
pub data Slot { date: Date, usual_time: Span }

// Returns the meeting in this slot, or none if it's canceled.
pub fn Series.meeting(self, slot: Slot) -> Details? {
  exception = @exceptions.get(slot.date) else Exception {}
  if @deleted or exception.canceled { return none }

  Details {
    title: exception.title else @title,
    location: exception.location else @location,
    notes: exception.notes else @notes,
    time: @time_of(slot),
  }
}

// Says whether an exception cancels this date, which the rule may no longer give.
pub fn Series.cancels(self, date: Date) -> Bool { @exceptions.get(date)?.canceled == true }

// When the meeting in this slot is, or would have been if it's canceled.
pub fn Series.time_of(self, slot: Slot) -> Span {
  @exceptions.get(slot.date)?.time?.span() else slot.usual_time
}

// Changes or cancels the meeting in one slot.
pub fn Series.set_meeting(edit self, slot: Slot, wanted: Details?) {
  require not @deleted
  claim (@meeting(slot) is none) == (wanted is none)

  // The unknown fields of its time stay, and so do an exception's while that has a time.
  claim identical(@time.rest, old @time.rest)
  claim if (old @exceptions).get(slot.date)?.time is some(was)
      and @exceptions.get(slot.date)?.time is some(now) {
    identical(now.rest, was.rest)
  }

  // A single meeting takes the time as it is, whether that's all-day or timed.
  claim if old @rule is none and wanted is some(details) { @time.span() == details.time }

  // A series that repeats goes on as it was, and so does each of its other meetings.
  claim if old @rule is not none {
    @meeting(slot) == wanted and identical(self, Series { ..old self, exceptions: @exceptions })
  }

  claim every other: Slot {
    if old @rule is not none and other.date != slot.date {
      @meeting(other) == (old self).meeting(other)
    }
  }

  if @rule is none { @set_only_meeting(wanted) } else { @set_exception(slot, wanted) }
}

fn Series.set_only_meeting(edit self, wanted: Details?) {
  @deleted = wanted is none
  details = wanted else return
  @title = details.title
  @location = details.location
  @notes = details.notes
  if not details.time.is_all_day() { @zone = known_or_utc(@zone) }
  @time = @time.moved_to(details.time)
  @exceptions = Map()
}

pub fn known_or_utc(zone_name: Str?) -> Text {
  if zone_name is some(name) and tzdata.load(name) is not none { name } else { "UTC" }
}

fn Series.set_exception(edit self, slot: Slot, wanted: Details?) {
  var exception = copy @exceptions.get(slot.date) else Exception {}
  exception.canceled = wanted is none
  if wanted is some(details) {
    exception.title = if_different(details.title, @title)
    exception.location = if_different(details.location, @location)
    exception.notes = if_different(details.notes, @notes)
    own_time = exception.time.take() else Time.of(details.time)
    if details.time != slot.usual_time { exception.time = own_time.moved_to(details.time) }
  }

  if exception == (Exception {}) {
    _ = @exceptions.swap_remove(slot.date)
  } else {
    @exceptions[slot.date] = exception
  }
}

fn if_different<T: Equal + Copy>(value: T, usual: T) -> T? {
  if value == usual { none } else { value }
}
