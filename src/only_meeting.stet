// Moving a series' only meeting never cancels it, even onto or off a date on which another meeting
// was canceled. It's easily taken for that one, since moving it changes the date that its series
// gives. Each section below covers one way in which that could happen.
import time { Date }
import ./calendars { Calendars }
import ./families { Families }
import ./link { Link }
import ./linked { Linked }
import ./schedule { Schedule }

// ## It has a copy, and its series had no rule at the last sync
//
// The copy can only stand for that meeting, so the search lets it follow to any date.

// The series' first date, where the search looks for such a copy's meeting if it's on no other. By
// now the series may have a rule.
pub fn first_date(link: Link, families: Families) -> Date? {
  if (try link.pattern).rule is not none { return none }
  families.schedules.get(link.series)?.first
}

// That date, if there's no doubt that the meeting is there. The search then gives it to this event
// before any other, such as a canceled one whose note names it.
pub fn sure_date(linked: Linked, families: Families) -> Date? {
  link = linked.link
  if link.base is :canceled or linked.unclear_week is not none { return none }

  date = try first_date(link, families)
  if families.schedules.get(link.series)?.rule is none { date } else { none }
}

// ## It moves onto the date of a deleted copy, and has no such copy to go first
//
// That's so if it has never been copied, or if its series has a rule that ends after one meeting.
// The sync that left the cancellation with no meeting has then noted, in `Link.ruled_out`, which
// series had just one. So the search can tell that theirs is another meeting.

// What the note of an event that found no meeting has to rule out.
pub fn series_to_rule_out(linked: Linked, families: Families) -> List<Text> {
  if not linked.is_canceled() { return [] }
  members = families.members(linked.link.series)
  members.filter(id => families.schedules.get(id)?.has_one_meeting() == true).sorted()
}

// A past cancellation could still be followed to the meeting. So its note has to be written for
// this, even if it would otherwise be left alone.
pub fn has_outdated_note(linked: Linked, families: Families) -> Bool {
  linked.event.deleted and linked.link.ruled_out != series_to_rule_out(linked, families)
}

// Once the series has more meetings, the canceled one may be among them again.
pub fn is_ruled_out(link: Link, series: Text, schedule: Schedule) -> Bool {
  link.ruled_out.has(series) and schedule.has_one_meeting()
}

// ## It moves off a date that a relative's exception cancels
//
// That would look like an exception that the user's app left behind at a split, which cancels the
// meeting wherever it has gone. So its note lists the date in `Pattern.related`, as one on which a
// relative means another meeting.

pub fn is_canceled_by_relative(
  calendars: Calendars,
  families: Families,
  series: Str,
  schedule: Schedule,
  date: Date,
) -> Bool {
  date == schedule.first
    and families.members(series).any(id => {
      id != series and calendars.series.get(id)?.cancels(date) == true
    })
    and schedule.has_one_meeting()
}
