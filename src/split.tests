import ./samples { day, hour, short, standup, window }

// Moves the last meetings before `to` to these times, and looks for a split.
fn after_moving(take series: Series, starts: [Str], to: Str = "04-01 00:00") -> Split? {
  schedule = Schedule.of(series)
  copied = schedule.slots_in(series, window("03-01 00:00", to))
  for at, slot in copied.last_items(starts.size) {
    series.exceptions[slot.date] = Exception { time: hour(starts[at]) }
  }

  find(series, schedule, copied, copied[copied.size - 1].date)
}

fn tail_of(split: Split?) -> Text {
  tail = (split else return "no split").tail
  "{short(tail.time.span())} {tail.rule else "no rule"}"
}

test "the series ends just before the first meeting that moved" {
  split = after_moving(standup(), ["03-16 14:00", "03-23 14:00", "03-30 14:00"])
  expect tail_of(split) == "03-16 14:00 FREQ=WEEKLY"
  expect split?.head?.rule == "FREQ=WEEKLY;COUNT=2"
  expect split?.head?.exceptions.size == 0 and split?.tail.exceptions.size == 0
}

test "there's no split for one meeting, for moves that differ or if the last meeting stays" {
  expect after_moving(standup(), ["03-30 14:00"]) is none
  expect after_moving(standup(), ["03-23 14:00", "03-30 15:00"]) is none
  expect after_moving(standup(), ["03-16 14:00", "03-23 14:00", "03-29 10:00"]) is none
}

test "an earlier move that differs stays an exception" {
  split = after_moving(standup(), ["03-15 08:00", "03-23 14:00", "03-30 14:00"])
  expect tail_of(split) == "03-23 14:00 FREQ=WEEKLY"
  expect split?.head?.exceptions.keys() == [day("03-15")]
}

test "a series with an end keeps its number of meetings" {
  series = standup(each("FREQ=WEEKLY;COUNT=6", "FREQ=WEEKLY;UNTIL=20270405"))
  expect tail_of(after_moving(series, ["03-23 10:00", "03-30 10:00"]))
    == "03-23 10:00 FREQ=WEEKLY;COUNT=3"
}

test "exceptions beyond the window go with their meetings" {
  var series = standup()
  series.exceptions[day("12-27")] = Exception { canceled: true }
  split = after_moving(series, ["03-19 10:00", "03-26 10:00"])
  expect split?.tail.exceptions == Map.of_pairs([(day("12-24"), Exception { canceled: true })])
}

test "a fortnightly rule keeps its days together when they cross into another week" {
  series = standup("FREQ=WEEKLY;INTERVAL=2;BYDAY=FR,SU", "03-05 10:00")
  expect tail_of(after_moving(series, ["03-20 10:00", "03-22 10:00"]))
    == "03-20 10:00 FREQ=WEEKLY;INTERVAL=2;BYDAY=SA,MO;WKST=TU"
}

test "a monthly meeting can move to a date or to a weekday" {
  series = standup("FREQ=MONTHLY;BYDAY=2TU", "01-12 10:00")
  (april, may, rule) = each(
    ("04-14", "05-12", "FREQ=MONTHLY;BYDAY=2WE"),
    ("04-30", "05-28", "FREQ=MONTHLY;BYDAY=-1FR"),
    ("04-20", "05-20", "FREQ=MONTHLY;BYMONTHDAY=20"),
    ("04-30", "05-31", "FREQ=MONTHLY;BYMONTHDAY=-1"),
  )
  expect tail_of(after_moving(series, ["{april} 10:00", "{may} 10:00"], "06-01 00:00"))
    == "{april} 10:00 {rule}"
}

test "a monthly meeting isn't moved to or from a day that some months lack" {
  series = standup("FREQ=MONTHLY", "01-12 10:00")
  expect after_moving(series, ["04-29 10:00", "05-29 10:00"], "06-01 00:00") is none

  on_31st = standup("FREQ=MONTHLY", "01-31 10:00")
  expect after_moving(on_31st, ["07-28 10:00", "08-28 10:00"], "09-01 00:00") is none
}

test "the second half may begin on the first one's last date, canceled or not, but no earlier" {
  var series = standup()
  if each(true, false) {
    series.exceptions[day("03-15")] = Exception { canceled: true }
  }

  expect tail_of(after_moving(series, ["03-15 08:00", "03-22 08:00"])) == "03-15 08:00 FREQ=WEEKLY"
  expect after_moving(series, ["03-14 23:00", "03-21 23:00"]) is none
}

test "how early a second half may begin goes by the series' own clocks" {
  tokyo = Series { ..standup(), zone: "Asia/Tokyo" }
  expect tail_of(after_moving(tokyo, ["03-14 23:00", "03-21 23:00"])) == "03-14 23:00 FREQ=WEEKLY"
}

test "moves are compared on the series' own clocks" {
  berlin = Series { ..standup(), zone: "Europe/Berlin" }
  expect tail_of(after_moving(berlin, ["03-22 13:00", "03-29 12:00"])) == "03-22 13:00 FREQ=WEEKLY"
  expect after_moving(berlin, ["03-22 13:00", "03-29 13:00"]) is none
}
