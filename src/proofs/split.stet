// How `find` builds the halves of a split, in the terms that its proof needs.
part of split

spec fn is_head(found: Split, series: Series, whole: Schedule) -> Bool {
  from = found.from.date
  head = found.head else return whole.has(from) and from == whole.first
  whole.has(from) and is_ended(head, series, whole, from)
}

spec fn is_ended(head: Series, series: Series, whole: Schedule, from: Date) -> Bool {
  opaque
  identical(head, Series { ..series, rule: head.rule, exceptions: head.exceptions })
    and is_counted(head, whole.rule, whole.number(from))
    and every date: Date {
      if date < from {
        identical(head.exceptions.get(date), series.exceptions.get(date))
      }
    }
}

spec fn is_tail(found: Split, series: Series, whole: Schedule) -> Bool {
  opaque
  (tail, proposed, from) = (found.tail, found.tail_schedule, found.from.date)
  tail.time.is_all_day() == series.time.is_all_day()
    and identical(tail, Series {
      ..series,
      time: tail.time,
      rule: tail.rule,
      exceptions: tail.exceptions,
    })
    and identical(tail.time.rest, series.time.rest)
    and proposed.begins_as(tail)
    and proposed.is_endless()
    and (if whole.rule?.end is some(:endless) {
      tail.rule is some(text) and recurrence.parse(text, tail.time.is_all_day()) == proposed.rule
    } else {
      is_counted(tail, proposed.rule, whole.total() - whole.number(from))
    })
    and has_exceptions(tail.exceptions, series, whole, from, proposed)
}

spec fn has_exceptions(
  exceptions: Map<Date, Exception>,
  series: Series,
  whole: Schedule,
  from: Date,
  proposed: Schedule,
) -> Bool {
  opaque
  every date: Date {
    every moved: Date {
      if whole.has(date) and is_counterpart(whole, from, date, proposed, moved) {
        is_carried(
          series.exceptions.get(date),
          exceptions.get(moved),
          proposed.slot(moved)?.usual_time,
        )
      }
    }
  }
}

// The half has this rule, with this count as its end.
spec fn is_counted(half: Series, rule: Rule?, count: Int) -> Bool {
  (half.rule, rule) is (some(written), some(meant))
    and recurrence.parse(written, half.time.is_all_day()) is some(read_back)
    and read_back.end is :count(found)
    and found == count
    and read_back == Rule { ..meant, end: read_back.end }
}

// An exception says the same at its new date, where it needn't give a time that's now the usual
// one.
spec fn is_carried(before: Exception?, after: Exception?, usual_time: Span?) -> Bool {
  (was, now) = (before else Exception {}, after else Exception {})
  now.canceled == was.canceled
    and now.title == was.title
    and now.location == was.location
    and now.notes == was.notes
    and (now.time == was.time or now.time is none and was.time?.span() == usual_time)
}

spec fn are_slots(before: Schedule, after: Schedule, dates: (Date, Date)) -> Bool {
  before.rule is not none and after.rule is not none and before.has(dates.0) and after.has(dates.1)
}

spec fn is_one_to_one(new_dates: Map<Date, Date>) -> Bool {
  every a, moved_a in new_dates {
    every b, moved_b in new_dates { a == b or moved_a != moved_b }
  }
}

// The tail is the series with another first meeting, and a rule that has no end yet.
spec fn is_proposal(
  series: Series,
  whole: Schedule,
  from: Date,
  tail: Series,
  proposed: Schedule,
) -> Bool {
  whole.expands(series)
    and whole.has(from)
    and tail.time.is_all_day() == series.time.is_all_day()
    and proposed.expands(tail)
    and proposed.is_endless()
    and identical(tail.time.rest, series.time.rest)
    and identical(tail, Series {
      ..series,
      time: tail.time,
      rule: tail.rule,
      exceptions: tail.exceptions,
    })
}

spec fn are_counterparts(
  new_dates: Map<Date, Date>,
  before: Schedule,
  from: Date,
  after: Schedule,
) -> Bool {
  every date, moved in new_dates { is_counterpart(before, from, date, after, moved) }
}

// The new exceptions are those of the dates that moved, and no others.
spec fn are_carried(
  exceptions: Map<Date, Exception>,
  series: Series,
  proposed: Schedule,
  new_dates: Map<Date, Date>,
) -> Bool {
  (every date, moved in new_dates {
    is_carried(series.exceptions.get(date), exceptions.get(moved), proposed.slot(moved)?.usual_time)
  })
    and every key, _ in exceptions {
      any _, moved in new_dates { moved == key }
    }
}

proof fn exceptions_follow(
  series: Series,
  whole: Schedule,
  from: Date,
  proposed: Schedule,
  new_dates: Map<Date, Date>,
  exceptions: Map<Date, Exception>,
) {
  require whole.rule is not none, whole.has(from)
  require are_counterparts(new_dates, whole, from, proposed)
  require every date, _ in series.exceptions {
    if date >= from and whole.has(date) { new_dates.has(date) }
  }

  require not is_one_to_one(new_dates) or are_carried(exceptions, series, proposed, new_dates)
  claim has_exceptions(exceptions, series, whole, from, proposed)

  prove is_one_to_one(new_dates)
  prove every date: Date {
    every moved: Date {
      if whole.has(date) and is_counterpart(whole, from, date, proposed, moved) {
        is_carried(
          series.exceptions.get(date),
          exceptions.get(moved),
          proposed.slot(moved)?.usual_time,
        )
      }
    }
  } by {
    prove if new_dates.get(date) is some(to) { to == moved }
    prove if not new_dates.has(date) {
      not exceptions.has(moved) and not series.exceptions.has(date)
    }
  }
}

proof fn head_dates(
  series: Series,
  whole: Schedule,
  from: Date,
  head: Series,
  earlier: Schedule,
  date: Date,
) {
  require whole.expands(series), whole.has(from)
  require is_ended(head, series, whole, from), earlier.expands(head)
  claim earlier.has(date) == (whole.has(date) and date < from)
  claim if earlier.has(date) { earlier.slot(date) == whole.slot(date) }

  prove earlier.begins_as(series)

  schedule.only_ends_differ(whole, earlier, series, date)
  schedule.has_by_end(earlier, head, date)
  schedule.has_by_number(whole, date)
  schedule.has_by_number(whole, from)
  if whole.gives(date) { schedule.numbers_keep_order(whole, date, from) }
}

proof fn tail_dates(
  series: Series,
  whole: Schedule,
  found: Split,
  later: Schedule,
  date: Date,
  moved: Date,
) {
  require whole.expands(series), whole.has(found.from.date), is_tail(found, series, whole)
  require later.expands(found.tail), is_counterpart(whole, found.from.date, date, later, moved)
  claim later.has(moved) == whole.has(date)
  claim if whole.has(date) {
    is_carried(
      series.exceptions.get(date),
      found.tail.exceptions.get(moved),
      later.slot(moved)?.usual_time,
    )
  }

  proposed = found.tail_schedule
  schedule.only_ends_differ(proposed, later, found.tail, moved)
  schedule.has_by_end(later, found.tail, moved)
  schedule.has_by_end(whole, series, date)
  schedule.has_by_number(whole, date)
  prove later.has(moved) == whole.has(date)
  schedule.endless_has_all(proposed, moved)
  prove is_counterpart(whole, found.from.date, date, proposed, moved)
  prove has_exceptions(found.tail.exceptions, series, whole, found.from.date, proposed)
}
