import ./samples { days }

fn read_time(start: Str, end: Str) -> Time {
  json.decode<Time>(json.object().put("start", start).put("end", end).finish())
}

test "a time with two dates is all-day, and is written as it was read" {
  text = `{"start":"2027-03-08","end":"2027-03-11","color":"red"}`
  read = json.decode<Time>(text)
  expect read.span() == days("03-08", "03-11").span() and json.encode(read) == text
}

test "an all-day time isn't the same as one from midnight to midnight" {
  expect read_time("2027-03-08T00:00:00Z", "2027-03-09T00:00:00Z") != days("03-08", "03-09")
}

test "an all-day time needs two real dates, and a day between them" {
  (start, end, reason) = each(
    ("2027-03-10", "2027-03-10", "ends on the date that it starts"),
    ("2027-03-10", "2027-03-09", "ends before it starts"),
    ("2027-03-10", "2027-03-11T00:00:00Z", "has one date and one moment"),
    ("2027-03-10T00:00:00Z", "2027-03-11", "has one date and one moment"),
    ("2027-02-30", "2027-03-02", "must be a date"),
    ("20270310", "20270311", "must be a date"),
  )
  _ = read_time(start, end) catch e {
    expect "{e}".contains(reason)
    return
  }

  panic("it was read")
}

// The notes that earlier versions wrote have plain moments.
test "a moment is read and written as a plain one is" (moment: Moment) {
  expect json.encode(Bound.moment(moment)) == json.encode(moment)
  for text in [json.encode(moment), `"2027-03-08 10:00:00.123456789+01:00"`, `"2027-03-08T10:00"`] {
    expect json.try_decode<Bound>(text)
      == json.try_decode<Moment>(text).map(found => Bound.moment(found))
  }
}

test "any span reads back as it was written" (span: Span) {
  expect json.try_decode<Span>(json.encode(span)) == span
}
