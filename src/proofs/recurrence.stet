// Lemmas about counting a rule's dates.
part of recurrence

pub proof fn count_grows(rule: Rule, first: Date, earlier: Int, later: Int) {
  require earlier <= later
  claim rule.count_before(first, earlier) <= rule.count_before(first, later)
  decreases later - earlier

  if earlier < later { count_grows(rule, first, earlier, later - 1) }
}

pub proof fn end_keeps_count(rule: Rule, end: End, first: Date, day: Int) {
  claim Rule { ..rule, end }.count_before(first, day) == rule.count_before(first, day)
  decreases day - first.day_number()

  if day > first.day_number() { end_keeps_count(rule, end, first, day - 1) }
}
