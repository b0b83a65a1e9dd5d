// The first four dates of a rule.
fn dates(text: Str, first_text: Str) -> Text {
  rule = parse(text) else panic("the rule is valid")
  first = Date.parse(first_text) else panic("the date is valid")
  last = first.plus_months(12 * 13) else panic("the date is in range")
  found = first.through(last).filter(date => rule.falls_on(first, date))
  found.first_items(4).map(date => date.text()).join(" ")
}

test "examples from RFC 5545" {
  expect dates("FREQ=DAILY;INTERVAL=10", "1997-09-02")
    == "1997-09-02 1997-09-12 1997-09-22 1997-10-02"
  expect dates("FREQ=WEEKLY", "1997-09-02") == "1997-09-02 1997-09-09 1997-09-16 1997-09-23"
  expect dates("FREQ=WEEKLY;INTERVAL=2;BYDAY=TU,SU;WKST=MO", "1997-08-05")
    == "1997-08-05 1997-08-10 1997-08-19 1997-08-24"
  expect dates("FREQ=WEEKLY;INTERVAL=2;BYDAY=TU,SU;WKST=SU", "1997-08-05")
    == "1997-08-05 1997-08-17 1997-08-19 1997-08-31"
  expect dates("FREQ=MONTHLY;INTERVAL=2;BYDAY=1SU,-1SU", "1997-09-07")
    == "1997-09-07 1997-09-28 1997-11-02 1997-11-30"
  expect dates("FREQ=MONTHLY;BYMONTHDAY=-3", "1997-09-28")
    == "1997-09-28 1997-10-29 1997-11-28 1997-12-29"
  expect dates("FREQ=MONTHLY;BYDAY=FR;BYMONTHDAY=13", "1998-02-13")
    == "1998-02-13 1998-03-13 1998-11-13 1999-08-13"
  expect dates("FREQ=YEARLY;BYMONTH=6,7", "1997-06-10")
    == "1997-06-10 1997-07-10 1998-06-10 1998-07-10"
  expect dates("FREQ=YEARLY;BYDAY=20MO", "1997-05-19")
    == "1997-05-19 1998-05-18 1999-05-17 2000-05-15"
}

test "a month or a year that lacks the day is passed over" {
  expect dates("FREQ=MONTHLY", "2027-01-31") == "2027-01-31 2027-03-31 2027-05-31 2027-07-31"
  expect dates("FREQ=YEARLY", "2028-02-29") == "2028-02-29 2032-02-29 2036-02-29 2040-02-29"
}

test "the first date counts even if the rule wouldn't pick it" {
  expect dates("freq=weekly;byday=we", "2027-03-01")
    == "2027-03-01 2027-03-03 2027-03-10 2027-03-17"
}

test "a rule that isn't fully understood is refused" {
  text = each(
    "",
    "INTERVAL=2",
    "FREQ=HOURLY",
    "FREQ=DAILY;FREQ=WEEKLY",
    "FREQ=DAILY;INTERVAL=0",
    "FREQ=DAILY;COUNT=0",
    "FREQ=DAILY;COUNT=2;UNTIL=20270301",
    "FREQ=DAILY;UNTIL=20270301T090000",
    "FREQ=WEEKLY;BYDAY=2MO",
    "FREQ=WEEKLY;BYDAY=",
    "FREQ=WEEKLY;BYMONTHDAY=1",
    "FREQ=MONTHLY;BYMONTHDAY=32",
    "FREQ=MONTHLY;BYDAY=MO,TU;BYSETPOS=-1",
  )
  expect parse(text) is none
}

test "of an all-day series' UNTIL, only the date as written counts" {
  rest = each("", "T000000Z", "T235959Z", "T090000", "T230000-0500", "T010000+1400", "T240000Z")
  expect parse("FREQ=DAILY;UNTIL=20270327{rest}", is_all_day: true)?.text()
    == "FREQ=DAILY;UNTIL=20270327"
  expect parse("FREQ=DAILY;UNTIL={each("20270230", "20270327TEA")}", is_all_day: true) is none
}

test "a rule is written as it was read" {
  text = each(
    "FREQ=DAILY;COUNT=3",
    "FREQ=WEEKLY;INTERVAL=2;BYDAY=MO,SU;WKST=SU;UNTIL=20270301T085959Z",
    "FREQ=YEARLY;BYMONTH=1,12;BYMONTHDAY=-1,2;BYDAY=-1FR,2TU;UNTIL=20300101",
  )
  expect parse(text)?.text() == text
}

test "any text is read or refused, and any rule answers for any date" (
  text: Text,
  rule: Rule,
  first: Date,
  date: Date,
) {
  _ = parse(text)
  expect date >= first or not rule.falls_on(first, date)
  expect rule.falls_on(first, first)
  _ = rule.falls_on(first, date)
}

// A split panics if the text of one of its halves doesn't read back.
test "any rule that can be read is written back the same, and so is each way to move it" (
  drawn: Rule,
  count: Positive?,
  from: Date,
  to: Date,
) {
  end: End = if count is some(number) { :count(number) } else { :endless }
  rule = parse(Rule { ..drawn, end }.text()) else return
  expect rule == Rule { ..drawn, end }
  for moved in rule.moved(from, to) { expect parse(moved.text()) == moved }
}
