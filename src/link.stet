// The note that ties an event to a meeting of a series. The servers keep these notes, so the bridge
// has no state of its own to lose, and an event and its note always change in the same write.
import codec
import json { Json }
import sha256
import time { Date }
import ./merge { Base }
import ./privacy { Hidden, is_read_from, uncover }

pub data Link {
  event: Text,       // tells a copy from a duplicate that the user made of it, note and all
  serial: Size = 0,  // of two notes about one event, the higher is the later
  series: Text,
  date: Date,
  pattern: Pattern? = none,  // none if the event may only ever stand for this date
  base: Base,                // as the event showed it
  hidden: Hidden? = none,    // what "Busy" and the blanks stand for, in the base and in the event
  // The bridge deleted the event because the series no longer had a slot for it. That mustn't be
  // taken for a cancellation by the user.
  is_dropped: Bool = false,
  // For a cancellation that found no meeting, the series of its family that had just one. Wherever
  // that one is moved, it's another meeting, as only_meeting.stet explains.
  ruled_out: List<Text> = [],
}

pub Link is Json { is_saved = true }

// How the series repeated when the link was written. Its end and its family only count as far as
// they touch the link's own week, so that changing them doesn't rewrite every note.
pub data Pattern {
  first: Date,
  rule: Text?,
  last: Date? = none,  // the series' end, if that cuts the week short
  // The week's dates on which another series of its family means a meeting of its own. They're
  // those that it gives, and the date of a series' only meeting if it has canceled that.
  related: List<Date> = [],
  unseen: List<Text> = [],  // the other series whose dates couldn't be worked out
}

pub Pattern is Json { omits_defaults = true }

// The meeting as of the last sync, with its real details.
pub fn Link.agreed(self) -> Base {
  claim if @base is :live(shown) {
    result is :live(meeting) and is_read_from(meeting, shown, @hidden is not none)
  } else {
    result == @base
  }

  if @base is :live(shown) { :live(uncover(shown, @hidden)) } else { @base }
}

// Every run picks the same id for a copy, so a server refuses a second one. `number` goes up from 1
// until the id is free.
pub fn copy_id(series: Str, date: Date, number: Int) -> Text { "bridge-{date}-{number}-{series}" }

// Works out an event's link from its id, if that came from `copy_id`.
pub fn from_copy_id(id: Str) -> Link? {
  rest = try id.strip_prefix("bridge-")
  date = try Date.parse(rest.first_bytes("2027-03-01".size))
  (number, series) = (try rest.strip_prefix("{date}-")).cut('-')
  _ = try number.parse_digits(10)
  Link { event: id, series: try series, date, base: :unknown }
}

// The id of the series that copies an event of the user's own.
pub fn import_id(event: Str) -> Text { "bridge-event-{event}" }

// The id of the series that's split from this version of another. It's hashed, so that ids don't
// grow with each split.
pub fn successor_id(series: Str, version: Str) -> Text {
  "bridge-split-{codec.hex(sha256.sha256(json.encode((series, version)))[..16])}"
}
