// Decides what to write next. A sync asks again after it has made those writes, until none is left.
// Each write leaves the calendars in a state that any later run can go on from.
import ./calendars { Calendars, Write }
import ./meeting { Window }
import ./pairing { Pairing }
import ./schedule { Unreadable }
import ./to_events

pub data Plan { writes: List<Write>, skipped: Map<Text, Unreadable> }

pub fn next(calendars: Calendars, window: Window) -> Plan {
  pairing = Pairing.of(calendars, window)
  Plan { writes: to_events.writes(calendars, pairing), skipped: pairing.skipped }
}
