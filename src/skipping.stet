// Decides what a sync has to leave alone because of an item that it can't read or expand.
import time { Date }
import ./calendars { Calendars, ItemId }
import ./clues { Clues, Remains }
import ./event { Event }
import ./families { Families }
import ./linked { Linked }
import ./pairing { Pairing }
import ./past_notes
import ./reschedule
import ./split
import ./twins

// Nothing that a write is planned from is a skipped item, or belongs to a skipped series.
pub spec fn is_left_alone(pairing: Pairing) -> Bool {
  (every _, pair in pairing.pairs {
    is_usable(pairing.skipped, pair.linked)
      and not pairing.skipped.has(:series(pair.occurrence.series))
  })
    and (every linked in pairing.orphans { is_usable(pairing.skipped, linked) })
    and (every linked in pairing.past_cancellations { is_usable(pairing.skipped, linked) })
    and (every found in pairing.uncopied { not pairing.skipped.has(:series(found.series)) })
    and every event in pairing.new_events { not pairing.skipped.has(:event(event.id)) }
}

spec fn is_usable(skipped: Map<ItemId, Text>, linked: Linked) -> Bool {
  not skipped.has(:event(linked.event.id)) and not skipped.has(:series(linked.link.series))
}

// The items that are skipped for a fault of their own, and why.
pub fn unusable_items(
  calendars: Calendars,
  families: Families,
  unlisted: Set<Text>,
) -> Map<ItemId, Text> {
  claim every id, _ in calendars.flaws { not calendars.is_unreadable(id) or result.has(id) }

  var skipped = Map<ItemId, Text>()
  for id, problem in families.unexpanded { skipped[:series(id)] = problem.reason }

  // A deleted series stays in the listing. So if one is missing, this may be the wrong server, and
  // its copies mustn't be removed.
  for id in unlisted {
    skipped[:series(id)] = "it has copies, but the series server doesn't list it"
  }

  for id, flaw in calendars.flaws {
    if calendars.is_unreadable(id) { skipped[id] = flaw.reason }
  }

  skipped
}

// Skipped items take part in the pairing like any others, so that no meeting of theirs looks
// uncopied and no event of theirs looks new. This takes them out again, with all that depends on
// them. `unpaired` are the linked events that found no meeting, and `unreadable` the new events
// that can't be read.
pub fn leave_alone(
  edit pairing: Pairing,
  calendars: Calendars,
  unpaired: [Linked],
  unreadable: [Event],
) {
  claim is_left_alone(pairing)
  claim every id, _ in (old pairing).skipped { pairing.skipped.has(id) }
  claim every found in pairing.uncopied { (old pairing).uncopied.has(found) }
  claim if (old pairing).keeps_unclear_dates() { pairing.keeps_unclear_dates() }

  if pairing.skipped.is_empty() { return }

  held_up = series_of_skipped_events(pairing, unpaired)
    + twins.series_of_unreadable(unreadable, pairing.uncopied)
  for id in held_up {
    _ = pairing.skipped.get_or_insert(:series(id), "an event of one of its meetings can't be read")
  }

  for id in entangled_series(pairing, unpaired) {
    _ = pairing.skipped.get_or_insert(
      :series(id),
      "it may share meetings with a skipped part of its split",
    )
  }

  for id in possible_twins(pairing, calendars) {
    _ = pairing.skipped.get_or_insert(
      :event(id),
      "it may be a meeting of a series that can't be read",
    )
  }

  skipped = pairing.skipped
  pairing.pairs.retain((_, pair) => {
    not has_skipped(skipped, pair.linked) and not skipped.has(:series(pair.occurrence.series))
  })

  pairing.orphans.retain(linked => not has_skipped(skipped, linked))
  pairing.past_cancellations.retain(linked => not has_skipped(skipped, linked))
  pairing.uncopied.retain(found => not skipped.has(:series(found.series)))
  pairing.new_events.retain(event => not skipped.has(:event(event.id)))
}

fn has_skipped(skipped: Map<ItemId, Text>, linked: Linked) -> Bool {
  skipped.has(:event(linked.event.id)) or skipped.has(:series(linked.link.series))
}

// The series that an unreadable event stands for a meeting of.
fn series_of_skipped_events(pairing: Pairing, unpaired: [Linked]) -> List<Text> {
  var ids = List<Text>()
  for linked in unpaired {
    if pairing.skipped.has(:event(linked.event.id)) { ids.push(linked.link.series) }
  }

  for _, pair in pairing.pairs {
    if pairing.skipped.has(:event(pair.linked.event.id)) {
      ids += [pair.linked.link.series, pair.occurrence.series]
    }
  }

  ids
}

// A split hands meetings from one series to another. If one of the two is skipped, syncing just the
// other would copy those meetings again, or delete their copies. So it waits too, if a copy has
// left it or come to it, or if it has an uncopied meeting that one could be followed to.
fn entangled_series(pairing: Pairing, unpaired: [Linked]) -> List<Text> {
  var strays = unpaired.map(linked => (linked, linked.link.series))
  for _, pair in pairing.pairs {
    now_in = pair.occurrence.series
    if now_in != pair.linked.link.series { strays.push((pair.linked, now_in)) }
  }

  // For each series, the first and last dates of the strays in its family.
  var ids = List<Text>(), dates = Map<Text, (Date, Date)>()
  for (linked, now_in) in strays {
    (link, family) = (linked.link, pairing.families.members(linked.link.series))
    if not may_move(pairing, linked) or not family.any(id => pairing.skipped.has(:series(id))) {
      continue
    }

    ids += [link.series, now_in]
    for id in family {
      (first, last) = dates.get(id) else (link.date, link.date)
      dates[id] = (min(first, link.date), max(last, link.date))
    }
  }

  for found in pairing.uncopied {
    (first, last) = dates.get(found.series) else continue
    date = found.slot.date
    distance = max(time.days_between(date, first), time.days_between(last, date))
    if found.meeting is not none and distance <= reschedule.max_days_followed {
      ids.push(found.series)
    }
  }

  ids
}

// It's neither long past, nor a deleted copy that the bridge has done with.
fn may_move(pairing: Pairing, linked: Linked) -> Bool {
  link = linked.link
  is_done_with = link.base is :canceled and link.pattern is none
  not is_done_with
    and (past_notes.is_recent(link, pairing.window)
      or not pairing.window.is_past(linked.event.time.span()))
}

// The new events that might be taken for a meeting of a skipped series, once that's mended, and
// those that just have been.
fn possible_twins(pairing: Pairing, calendars: Calendars) -> List<Text> {
  var clues = Clues(pairing.new_events)
  for id, series in calendars.series {
    if not pairing.skipped.has(:series(id)) { continue }
    remains = Remains.of(series, calendars.flaws.get(:series(id)))
    clues.add(remains)
    if split.missing_successor(calendars, series) is some(tail) {
      clues.add(Remains.of_second_half(tail, remains))
    }
  }

  taken = pairing.pairs.filter_map((key, pair) => {
    if pair.is_twin and pairing.skipped.has(:series(key.0)) {
      copy pair.linked.event.id
    } else {
      none
    }
  })

  taken + pairing.new_events.filter(event => clues.could_be(event)).map(event => event.id)
}
