// The series that were split from the same one are a family, and meetings can pass between them.
// This has each series' schedule, and says how it's related to the others.
import ./calendars { Calendars }
import ./link { Link }
import ./reschedule { Kin, Member, UnclearWeek }
import ./schedule { Schedule, Unreadable }

pub data Families {
  // For each series, the ids of its whole family, including its own.
  ids: Map<Text, List<Text>>,
  // A series has none if it can't be read, or if it can't be expanded.
  schedules: Map<Text, Schedule> = Map(),
  unexpanded: Map<Text, Unreadable> = Map(),  // leaves out those that are deleted
}

pub fn Families.of(calendars: Calendars) -> Families {
  claim result.has_only_listed_schedules(calendars)

  var families = Families { ids: group(calendars) }
  for id, series in calendars.series {
    if calendars.is_unreadable(:series(id)) { continue }
    families.schedules[id] = Schedule.of(series) catch problem {
      if not series.deleted { families.unexpanded[id] = problem }
      continue
    }
  }

  families
}

pub spec fn Families.has_only_listed_schedules(self, calendars: Calendars) -> Bool {
  every id, _ in @schedules { calendars.series.has(id) }
}

fn group(calendars: Calendars) -> Map<Text, List<Text>> {
  var members = Map<Text, List<Text>>(), by_series = Map<Text, List<Text>>()
  for id, series in calendars.series {
    edit ids = members.get_or_insert(series.family_id(), [])
    ids.push(id)

    // The second half of a split is skipped until it's made, and its relatives may have to wait.
    if series.bridge?.successor is some(next) and not calendars.series.has(next.id) {
      ids.push(next.id)
    }
  }

  for _, ids in members {
    for id in ids { by_series[id] = ids }
  }

  by_series
}

pub fn Families.members(self, series: Str) -> [Text] {
  @ids.get(series) else panic("the series is listed")
}

// The schedules of the other series in its family.
pub fn Families.relatives(self, series: Str) -> List<read Schedule> {
  @members(series).filter_map(id => if id == series { none } else { @schedules.get(id) })
}

// How `series` is related to the one that a link names.
pub fn Families.kin(self, linked: Str, series: Str) -> Kin {
  if series == linked { return :same }
  own = @schedules.get(linked) else return :other
  firsts = @members(linked).filter_map(id => @schedules.get(id)?.first)
  next = firsts.filter(first => first > own.first).min()
  if next == @schedules.get(series)?.first { :successor(own) } else { :other }
}

pub fn Families.unclear_week(self, link: Link, now: Moment) -> UnclearWeek? {
  members = @members(link.series).filter_map(id => {
    Member { id, schedule: try @schedules.get(id), kin: @kin(link.series, id) }
  })

  reschedule.unclear_week(link, members, now)
}
