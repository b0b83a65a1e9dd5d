// Decides what to write next. A sync asks again after it has made those writes, until none is left.
// Each write leaves the calendars in a state that any later run can go on from.
import ./calendars { Calendars, ItemId, Write }
import ./conflicts { Conflict }
import ./meeting { Window }
import ./pairing { Pairing }
import ./split
import ./to_events
import ./to_series

pub data Plan {
  writes: List<Write> = [],
  waiting: List<ItemId> = [],  // need a write, but were set aside
  conflicts: List<Conflict>,
  skipped: Map<ItemId, Text>,
}

pub fn next(calendars: Calendars, window: Window, set_aside: Set<ItemId> = Set()) -> Plan {
  claim conflicts.is_complete(result.conflicts, Pairing.of(calendars, window))

  // When nothing is left to write, each coming copy of a private meeting is "Busy" and blank.
  claim if result.writes.is_empty() and result.waiting.is_empty() {
    every _, pair in Pairing.of(calendars, window).pairs { not pair.gives_away() }
  }

  pairing = Pairing.of(calendars, window)
  var plan = Plan { conflicts: conflicts.find(pairing), skipped: pairing.skipped }

  // Each stage builds on the one before, so it waits until that has nothing left to write.
  plan.add(split.second_writes(calendars), set_aside)
  if plan.writes.is_empty() {
    plan.add(to_events.settle_cancellations(calendars, pairing), set_aside)
  }

  if plan.writes.is_empty() { plan.add(to_series.writes(calendars, pairing), set_aside) }
  if plan.writes.is_empty() { plan.add(to_events.writes(calendars, pairing), set_aside) }
  plan
}

fn Plan.add(edit self, take writes: List<Write>, set_aside: Set<ItemId>) {
  claim @writes.size + @waiting.size == old @writes.size + old @waiting.size + (old writes).size

  for write in take writes {
    id = write.item.id()
    if set_aside.has(id) { @waiting.push(id) } else { @writes.push(write) }
  }
}
