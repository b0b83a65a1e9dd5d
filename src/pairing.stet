// Works out which event stands for which meeting of a series.
import time { Date }
import ./calendars { Calendars }
import ./event { Event }
import ./link { Link }
import ./meeting { Details, Window }
import ./schedule { Schedule, Unreadable }
import ./series { Series, Slot }

// A slot of a series, with its meeting, which is none if it's canceled.
pub data Occurrence { series: Text, slot: Slot, meeting: Details? }

// An event that the bridge has tied to a series, with the latest note about it.
pub data Linked { event: Event, link: Link }

pub data Pair { occurrence: Occurrence, linked: Linked }

pub data Pairing {
  schedules: Map<Text, Schedule> = Map(),
  // Each series that the bridge has to leave alone, along with its copies.
  skipped: Map<Text, Unreadable> = Map(),
  pairs: Map<(Text, Date), Pair> = Map(),
  // The meetings in the window that have no event.
  uncopied: List<Occurrence> = [],
}

pub fn Pairing.of(calendars: Calendars, window: Window) -> Pairing {
  var pairing = Pairing {}
  pairing.read_schedules(calendars)
  for linked in linked_events(calendars) {
    _ = pairing.try_pair(calendars, linked, linked.link.series, linked.link.date)
  }

  pairing.find_uncopied(calendars, window)
  pairing
}

fn Pairing.read_schedules(edit self, calendars: Calendars) {
  for id, series in calendars.series {
    @schedules[id] = Schedule.of(series) catch reason {
      if not series.deleted { @skipped[id] = reason }
      continue
    }
  }
}

fn linked_events(calendars: Calendars) -> List<Linked> {
  calendars.events.filter_map((_, event) => Linked { event, link: try event.link() })
}

// Pairs the event with the series' meeting on this date, if there's one and it has no event yet.
fn Pairing.try_pair(edit self, calendars: Calendars, linked: Linked, id: Text, date: Date) -> Bool {
  series = calendars.series.get(id) else return false
  schedule = @schedules.get(id) else return false
  slot = schedule.slot(date) else return false
  if @pairs.has((id, date)) { return false }
  @pairs[(id, date)] = Pair { occurrence: occurrence_in(series, slot), linked }
  true
}

fn occurrence_in(series: Series, slot: Slot) -> Occurrence {
  Occurrence { series: series.id, slot, meeting: series.meeting(slot) }
}

fn Pairing.find_uncopied(edit self, calendars: Calendars, window: Window) {
  for id, series in calendars.series {
    schedule = @schedules.get(id) else continue
    for slot in schedule.slots_in(series, window) {
      if not @pairs.has((id, slot.date)) { @uncopied.push(occurrence_in(series, slot)) }
    }
  }
}
