// Tells the events that the bridge has tied to a series from the new ones.
import time
import ./calendars { Calendars }
import ./event { Event }
import ./families { Families }
import ./link { Link }
import ./linked { Linked }
import ./meeting { Window }
import ./twins

pub data Gathered {
  linked: List<Linked> = [],  // those whose series is listed
  // The series that the server doesn't list, though they have copies that are still to come.
  unlisted: Set<Text> = Set(),
  // The events that the series calendar has never had. They're in the window, or can't be read, or
  // may be the twin of a private meeting beyond it.
  new: List<Event> = [],
}

pub fn gather(calendars: Calendars, families: Families, window: Window) -> Gathered {
  // An event that has ever been copied to the series calendar isn't new.
  claim if every id, event in calendars.events { event.id == id } {
    every event in result.new { not calendars.series.has(link.import_id(event.id)) }
  }

  claim if families.has_only_listed_schedules(calendars) {
    every id, link in latest_links(calendars) {
      if calendars.events.has(id) and families.schedules.has(link.series) {
        any linked in result.linked { identical(linked.link, link) }
      }
    }
  }

  links = latest_links(calendars)
  titles = twins.private_titles(calendars)
  var found = Gathered {}
  for id, event in calendars.events {
    invariant if families.has_only_listed_schedules(calendars) {
      every done, link in links {
        if calendars.events.has(done)
            and not _rest.has(done)
            and families.schedules.has(link.series) {
          any linked in found.linked { identical(linked.link, link) }
        }
      }
    }

    time = event.time.span()
    is_coming = not event.deleted and not window.is_past(time)
    if (links.get(id) else link_by_id(calendars, families, id)) is some(link) {
      if calendars.series.has(link.series) {
        found.linked.push(with_cancellation(calendars, families, window, Linked { event, link }))
      } else if is_coming {
        found.unlisted.add(link.series)
      }
    } else if is_coming and (window.has(time) or titles.has(event.title))
        or calendars.is_unreadable(:event(id)) {
      // One that can't be read may still be under way, however long ago it began.
      found.new.push(event)
    }
  }

  found
}

// The latest note about each event, wherever it's kept.
pub fn latest_links(calendars: Calendars) -> Map<Text, Link> {
  // An event's own note counts, even if the event is deleted, unless there's one as late.
  claim every _, event in calendars.events {
    if event.link() is some(own) {
      result.get(event.id) is some(found) and found.serial >= own.serial
    }
  }

  var latest = Map<Text, Link>()
  own_notes = calendars.events.filter_map((_, event) => event.link())
  notes = own_notes + calendars.receipts()
  for at, link in notes {
    invariant every done in notes[..at] {
      latest.get(done.event) is some(found) and found.serial >= done.serial
    }

    if latest.get(link.event) is some(known) and known.serial > link.serial { continue }
    latest[link.event] = link
  }

  latest
}

// Some calendar apps drop the fields that they don't know, but a copy still has its id.
fn link_by_id(calendars: Calendars, families: Families, event: Str) -> Link? {
  if calendars.series.get(link.import_id(event)) is some(series) {
    date = families.schedules.get(series.id)?.first else time.date(series.time.start.in_utc())
    return Link { event, series: series.id, date, base: :unknown }
  }

  link.from_copy_id(event)
}

// Fills in whether the series calendar has canceled its meeting, and if either calendar has,
// whether its week is unclear.
fn with_cancellation(
  calendars: Calendars,
  families: Families,
  window: Window,
  take linked: Linked,
) -> Linked {
  linked.is_canceled_in_series = is_canceled_in_series(calendars, families, linked.link)
  if linked.is_canceled() {
    linked.unclear_week = families.unclear_week(linked.link, window.from)
  }

  linked
}

// A calendar app may leave an exception on its old date when it moves a series, and at a split it
// may do so in either half.
fn is_canceled_in_series(calendars: Calendars, families: Families, link: Link) -> Bool {
  (:live(_), some(pattern)) = (link.base, link.pattern) else return false
  if calendars.series.get(link.series)?.cancels(link.date) == true { return true }

  // While the date is still its own, or was a relative's too, a relative means another meeting.
  is_own = families.schedules.get(link.series)?.has(link.date) == true
  if is_own or pattern.related.has(link.date) { return false }

  families.members(link.series).any(id => {
    families.schedules.get(id) is some(later)
      and later.first > pattern.first
      and calendars.series.get(id)?.cancels(link.date) == true
  })
}
