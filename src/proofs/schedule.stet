// Lemmas about the numbers of a schedule's slots.
part of schedule

proof fn has_if_given(schedule: Schedule, date: Date) {
  claim if schedule.rule is not none {
    schedule.has(date)
      == (schedule.gives(date)
        and schedule.last is some(last)
        and date.day_number() <= last.day_number())
  }

  claim if schedule.gives(date) { schedule.first.day_number() <= date.day_number() }
}

proof fn has_on_day(schedule: Schedule, day: time.DayNumber) {
  claim Date.from_day_number(day).day_number() == day
  claim if schedule.rule is some(rule)
      and schedule.last is some(last)
      and day <= last.day_number() {
    schedule.has(Date.from_day_number(day)) == rule.falls_on_day(schedule.first, day)
  }
}

// No two of a rule's dates have the same number.
pub proof fn numbers_keep_order(schedule: Schedule, a: Date, b: Date) {
  about schedule.number(a), schedule.number(b)

  require schedule.gives(a), schedule.gives(b)

  claim (a < b) == (schedule.number(a) < schedule.number(b))
  claim (a == b) == (schedule.number(a) == schedule.number(b))

  if schedule.rule is some(rule) {
    (x, y) = (a.day_number(), b.day_number())
    if x != y {
      recurrence.count_grows(rule, schedule.first, min(x, y) + 1, max(x, y))
    }
  }
}

// The slots are the rule's first dates, up to its end.
pub proof fn has_by_number(schedule: Schedule, date: Date) {
  about schedule.number(date)

  require schedule.rule is not none

  claim schedule.has(date) == (schedule.gives(date) and schedule.number(date) < schedule.total())

  has_if_given(schedule, date)
}

// A rule with COUNT=n has just its first n dates, and one with no end has them all.
pub proof fn has_by_end(schedule: Schedule, series: Series, date: Date) {
  require schedule.expands(series)
  claim if schedule.rule?.end is some(:count(count)) {
    schedule.has(date) == (schedule.gives(date) and schedule.number(date) < count)
  }

  claim if schedule.rule?.end is some(:endless) { schedule.has(date) == schedule.gives(date) }
}

pub proof fn endless_has_all(schedule: Schedule, date: Date) {
  require schedule.is_endless()
  claim schedule.has(date) == schedule.gives(date)
}

// A rule's end doesn't change the dates before it, or their times.
pub proof fn only_ends_differ(a: Schedule, b: Schedule, series: Series, date: Date) {
  require a.begins_as(series), b.begins_as(series)
  require (a.rule, b.rule) is (some(x), some(y)) and y == Rule { ..x, end: y.end }
  claim a.gives(date) == b.gives(date) and a.number(date) == b.number(date)
  claim if a.has(date) and b.has(date) { a.slot(date) == b.slot(date) }

  if (a.rule, b.rule) is (some(x), some(y)) {
    recurrence.end_keeps_count(x, y.end, a.first, date.day_number())
  }
}
