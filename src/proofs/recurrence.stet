// Lemmas about counting a rule's dates.
part of recurrence

pub proof fn falls_on_its_day(rule: Rule, first: Date, date: Date) {
  claim rule.falls_on_day(first, date.day_number()) == rule.falls_on(first, date)

  time.epoch_day_round_trip(date)
}

pub proof fn days_keep_order(a: Date, b: Date) {
  claim (a < b) == (a.day_number() < b.day_number())
  claim (a == b) == (a.day_number() == b.day_number())

  time.epoch_day_is_monotonic(a, b)
  time.epoch_day_is_monotonic(b, a)
}

pub proof fn count_grows(rule: Rule, first: Date, earlier: Int, later: Int) {
  require earlier <= later
  claim rule.count_before(first, earlier) <= rule.count_before(first, later)
  decreases later - earlier

  if earlier < later { count_grows(rule, first, earlier, later - 1) }
}

pub proof fn end_keeps_dates(rule: Rule, end: End, first: Date, date: Date) {
  claim Rule { ..rule, end }.falls_on(first, date) == rule.falls_on(first, date)
}

pub proof fn end_keeps_count(rule: Rule, end: End, first: Date, day: Int) {
  claim Rule { ..rule, end }.count_before(first, day) == rule.count_before(first, day)
  decreases day - first.day_number()

  if day > first.day_number() {
    end_keeps_count(rule, end, first, day - 1)
    if day - 1 <= 2_932_896 {
      end_keeps_dates(rule, end, first, Date.from_day_number(day - 1))
    }
  }
}
