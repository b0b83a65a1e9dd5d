// Decides what a meeting should be, from its two versions and what they last agreed on. A version
// is none if the meeting is canceled on that calendar.
import json { Json }
import ./meeting { Details }

// The meeting as of the last sync, which is unknown for an event that had no note.
pub type Base = live(Details) | canceled | unknown

pub Base is Json

pub fn merge(base: Base, series: Details?, event: Details?) -> Details? {
  // A meeting that's canceled anywhere, or ever was, stays canceled. No other meeting is.
  claim (result is none) == (series is none or event is none or base is :canceled)

  // An edit on just one calendar is taken whole.
  claim if base is :live(agreed) and series == agreed { result == event }
  claim if base is :live(agreed) and event == agreed { result == series }

  // An edit is only ever lost in a meeting that's reported.
  claim if base is :live(agreed) and not is_edited_on_both(base, series, event) {
    (series == agreed or result == series) and (event == agreed or result == event)
  }

  claim if base is :unknown and not is_edited_on_both(base, series, event) {
    result == series and result == event
  }

  (ours, theirs) = (try series, try event)
  agreed = match base {
    :live(details) => details
    :canceled => return none
    // The series wins, but the event fills in what the series leaves blank.
    :unknown => Details { title: "", time: theirs.time }
  }

  Details {
    title: pick(agreed.title, ours.title, theirs.title),
    location: pick(agreed.location, ours.location, theirs.location),
    notes: pick(agreed.notes, ours.notes, theirs.notes),
    // A start and an end are one field, since one from each side might not make a meeting.
    time: pick(agreed.time, ours.time, theirs.time),
  }
}

fn pick<T: Equal + Copy>(agreed: T, series: T, event: T) -> T {
  if series == agreed { event } else { series }
}

pub fn is_edited_on_both(base: Base, series: Details?, event: Details?) -> Bool {
  match base {
    :live(agreed) => series != agreed and event != agreed
    :canceled => series is not none and event is not none
    :unknown => series != event
  }
}

pub fn Base.of(meeting: Details?) -> Base {
  if meeting is some(details) { :live(details) } else { :canceled }
}
