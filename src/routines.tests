// The kinds of series that the random histories try. Each meeting has a few days to itself, which
// are worked out here by hand. So a date says which meeting is which, with no help from the bridge.
import time { Date }
import tzdata
import zone { LocalTime }
import ./meeting { Span, Time }
import ./samples { all_day, day, start_of, timed }
import ./series { Series }

// How many meetings of a series are watched.
pub const watched = 10

// How many days later than at first a meeting is.
pub type Late = Int where 0 <= it <= 2

// A meeting can be up to `slack` days late. The bridge follows it when the user reschedules its
// series by that much, unless the rule is daily.
pub table Shape    | slack: Late | is_followed: Bool {
  weekly           | 2           | true
  twice_a_week     | 2           | true
  thrice_a_week    | 1           | true
  fortnightly_pair | 2           | true
  daily            | 0           | false
  every_third_day  | 2           | false
  monthly          | 2           | true
  twice_a_month    | 2           | true
  second_weekday   | 2           | true
  yearly           | 2           | true
}

const weekdays: [Str; 6] = ["MO", "TU", "WE", "TH", "FR", "SA"]

fn Shape.rule(self, late: Late) -> Text {
  pair = "BYDAY={weekdays[late]},{weekdays[late + 3]}"
  match self {
    :weekly => "FREQ=WEEKLY"
    :twice_a_week => "FREQ=WEEKLY;{pair}"
    :thrice_a_week => "FREQ=WEEKLY;BYDAY={[0, 2, 4].map(at => weekdays[at + late]).join(",")}"
    :fortnightly_pair => "FREQ=WEEKLY;INTERVAL=2;{pair}"
    :daily => "FREQ=DAILY"
    :every_third_day => "FREQ=DAILY;INTERVAL=3"
    :monthly => "FREQ=MONTHLY"
    :twice_a_month => "FREQ=MONTHLY;BYMONTHDAY={8 + late},{22 + late}"
    :second_weekday => "FREQ=MONTHLY;BYDAY=2{weekdays[late]}"
    :yearly => "FREQ=YEARLY"
  }
}

// Every series begins on Monday 03-08, six days before New York's clocks change.
pub fn Shape.date(self, number: Int, late: Int) -> Date {
  (months, days) = match self {
    :weekly => (0, 7 * number + late)
    :twice_a_week => (0, 7 * (number / 2) + 3 * (number % 2) + late)
    :thrice_a_week => (0, 7 * (number / 3) + 2 * (number % 3) + late)
    :fortnightly_pair => (0, 14 * (number / 2) + 3 * (number % 2) + late)
    :daily => (0, number)
    :every_third_day => (0, 3 * number + late)
    :monthly => (number, late)
    :twice_a_month => (number / 2, 14 * (number % 2) + late)
    :second_weekday => (number, (late + 1 - eighth_of(number).weekday()).floor_mod(7))
    :yearly => (12 * number, late)
  }

  eighth_of(months).plus_days(days) else panic("it's in range")
}

fn eighth_of(months: Int) -> Date { day("03-08").plus_months(months) else panic("it's in range") }

// Clocks skip the hour from 2:00, and a meeting at 23:00 is on another date in UTC.
pub table Place | zone: Str          | hour: Int {
  utc           | "UTC"              | 10
  berlin        | "Europe/Berlin"    | 10
  new_york      | "America/New_York" | 23
  night_shift   | "America/New_York" | 2
  sydney        | "Australia/Sydney" | 2
}

pub type Total = Int where 3 <= it <= 8
pub type Ending = endless | count(Total) | until_date(Total) | until_moment(Total)

pub data Routine { shape: Shape, place: Place, ending: Ending, is_all_day: Bool }

// How many of the watched meetings it has.
pub fn Routine.total(self) -> Int {
  match @ending {
    :endless => watched
    :count(total) | :until_date(total) | :until_moment(total) => total
  }
}

// A meeting's time if it's some days and minutes late. It's never later than its slack allows. An
// all-day one is a day longer for each minute.
pub fn Routine.time(self, number: Int, late: Int, minutes: Int) -> Span {
  date = @shape.date(number, min(late, @shape.slack))
  if @is_all_day { return all_day(date, 1 + minutes).span() }

  clocks = tzdata.load(@place.zone) else panic("the zone is known")
  local = LocalTime {
    date,
    time: time.TimeOfDay.of(@place.hour, minutes, 0) else panic("a history has under 60 steps"),
  }

  start = match clocks.to_moment(local) {
    :unique(moment) | :ambiguous(moment, _) | :skipped(_, moment) => moment
  }

  timed(start).span()
}

// The rule, when its meetings are late and it ends as `end` says, such as ";COUNT=3".
pub fn Routine.rule(self, late: Late, end: Str) -> Text {
  "{@shape.rule(min(late, @shape.slack))}{end}"
}

pub fn Routine.series(self, title: Str) -> Series {
  // The second Monday of a month may come after its second Wednesday.
  last = @total() - 1
  late = [0, 1, @shape.slack].max_by(days => @shape.date(last, min(days, @shape.slack))) else 0
  end: Text = match @ending {
    :endless => ""
    :count(total) => ";COUNT={total}"
    :until_date(_) => ";UNTIL={@shape.date(last, late).text().replace("-", "")}"
    :until_moment(_) if @is_all_day =>
      zone.format(";UNTIL=%Y%m%dT000000Z", start_of(@time(last, late, 0)))
    :until_moment(_) =>
      ";UNTIL={zone.format("%Y%m%dT%H%M%SZ", start_of(@time(last, late, 59)) + 1h)}"
  }

  Series { id: title, title, time: Time.of(@time(0, 0, 0)), zone: @place.zone, rule: @rule(0, end) }
}
