// Plans the writes that turn edits of single events into changes to their series.
import time
import ./calendars { Calendars, Change, Write, changes_between }
import ./event { Event }
import ./link { Link, Pattern }
import ./merge { Base }
import ./pairing { Pair, Pairing }
import ./series { Series, SeriesNote }

pub fn writes(calendars: Calendars, pairing: Pairing) -> List<Write> {
  var writes = List<Write>()
  for id, pairs in pairing.pairs.values().group_by(pair => pair.occurrence.series) {
    series = calendars.series.get(id) else panic("a pair's series is listed")
    if pairs.any(has_edit) { writes.push(take_edits(calendars, series, pairs)) }
  }

  writes + pairing.new_events.map(import_event)
}

// Copies an event as a series with no rule.
fn import_event(event: Event) -> Write {
  require event.link() is none

  meeting = event.details()
  id = link.import_id(event.id)
  date = time.date(meeting.time.start)
  pattern = Pattern { first: date, rule: none }
  receipt = Link { event: event.id, serial: 1, series: id, date, pattern, base: :live(meeting) }
  series = Series {
    id,
    title: meeting.title,
    location: meeting.location,
    notes: meeting.notes,
    time: meeting.time,
    zone: "UTC",
    bridge: SeriesNote { receipts: [receipt] },
  }

  Write { item: :series(series), changes: [:added(meeting)] }
}

fn has_edit(pair: Pair) -> Bool {
  not pair.is_past and pair.merged() != pair.occurrence.meeting
}

fn take_edits(calendars: Calendars, before: Series, pairs: [Pair]) -> Write {
  var series = copy before, changes = List<Change>()
  var receipts = (before.bridge?.receipts else []).filter(receipt => is_needed(calendars, receipt))
  for pair in pairs.filter(has_edit) {
    series.set_meeting(pair.occurrence.slot, pair.merged())
    changes += changes_between(pair.occurrence.meeting, pair.merged())
    receipts.push(receipt_for(pair))
  }

  series.bridge = SeriesNote { receipts }
  Write { item: :series(series), changes }
}

// Records that the series has taken account of the event as it is now.
fn receipt_for(pair: Pair) -> Link {
  linked = pair.linked
  base: Base = if pair.merged() is none { :canceled } else { Base.of(linked.event.meeting()) }
  Link { ..pair.occurrence.link(linked.event.id, base), serial: linked.link.serial + 1 }
}

// A receipt has done its job once the event has a later note of its own.
fn is_needed(calendars: Calendars, receipt: Link) -> Bool {
  own = calendars.events.get(receipt.event)?.link() else return true
  own.serial <= receipt.serial
}
