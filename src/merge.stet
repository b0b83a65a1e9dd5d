// Decides what a meeting should be, from its two versions and what they last agreed on. A version
// is none if the meeting is canceled on that calendar.
import json { Json }
import ./meeting { Details }

// The meeting as of the last sync, which is unknown for an event that had no note.
pub type Base = live(Details) | canceled | unknown

pub Base is Json

pub fn merge(base: Base, series: Details?, event: Details?) -> Details? {
  // A meeting that's canceled anywhere, or ever was, stays canceled. No other meeting is.
  claim (result is none) == (series is none or event is none or base is :canceled)

  // An edit on just one calendar is taken whole.
  claim if base is :live(agreed) and series == agreed { result == event }
  claim if base is :live(agreed) and event == agreed { result == series }

  // An edit is only ever lost in a meeting that's reported.
  claim if base is :live(agreed) and not is_conflict(base, series, event) {
    (series == agreed or result == series) and (event == agreed or result == event)
  }

  claim if base is :unknown and not is_conflict(base, series, event) {
    result == series and result == event
  }

  // Whether or not both sides edited it, each field has the series' edit, or else the event's.
  claim if base is :live(was)
      and (series, event, result) is (some(ours), some(theirs), some(kept)) {
    is_merged(kept.title, was.title, ours.title, theirs.title)
      and is_merged(kept.location, was.location, ours.location, theirs.location)
      and is_merged(kept.notes, was.notes, ours.notes, theirs.notes)
      and is_merged(kept.time, was.time, ours.time, theirs.time)
  }

  // With no note to go by, the event only fills in what the series leaves blank.
  claim if base is :unknown and (series, event, result) is (some(ours), some(theirs), some(kept)) {
    is_merged(kept.title, "", ours.title, theirs.title)
      and is_merged(kept.location, "", ours.location, theirs.location)
      and is_merged(kept.notes, "", ours.notes, theirs.notes)
      and kept.time == ours.time
  }

  (ours, theirs) = (try series, try event)
  agreed = match base {
    :live(details) => details
    :canceled => return none
    // The series wins, but the event fills in what the series leaves blank.
    :unknown => Details { title: "", time: theirs.time }
  }

  Details {
    title: pick(agreed.title, ours.title, theirs.title),
    location: pick(agreed.location, ours.location, theirs.location),
    notes: pick(agreed.notes, ours.notes, theirs.notes),
    // A start and an end are one field, since one from each side might not make a meeting.
    time: pick(agreed.time, ours.time, theirs.time),
  }
}

spec fn is_merged<T: Exact + Equal>(kept: T, was: T, series: T, event: T) -> Bool {
  (series == was or kept == series) and (series != was or kept == event)
}

fn pick<T: Equal + Copy>(agreed: T, series: T, event: T) -> T {
  if series == agreed { event } else { series }
}

// What the spec means by "edited on both sides": neither calendar has the meeting as the last sync
// left it. If there's no telling how that was, any difference counts.
pub spec fn is_conflict(base: Base, series: Details?, event: Details?) -> Bool {
  if base is :unknown { return series != event }
  is_edited(base, series) and is_edited(base, event)
}

spec fn is_edited(base: Base, version: Details?) -> Bool {
  now = version else return base is not :canceled
  :live(was) = base else return true
  now.title != was.title
    or now.location != was.location
    or now.notes != was.notes
    or now.time.start != was.time.start
    or now.time.end != was.time.end
}

pub fn is_edited_on_both(base: Base, series: Details?, event: Details?) -> Bool {
  claim result == is_conflict(base, series, event)

  match base {
    :live(agreed) => series != agreed and event != agreed
    :canceled => series is not none and event is not none
    :unknown => series != event
  }
}

pub fn Base.of(meeting: Details?) -> Base {
  if meeting is some(details) { :live(details) } else { :canceled }
}
