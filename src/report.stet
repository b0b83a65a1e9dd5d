// Words what the bridge did, one line for each change.
import json
import printf
import zone { Zone }
import ./calendars { Change, Item }
import ./meeting { Details }

// Times are shown on the user's own clocks.
pub data Wording { clocks: Zone }

pub fn Wording.change(self, item: Item, change: Change) -> Text {
  action = match change {
    :added(meeting) => "added {@meeting(meeting)}"
  }

  "{side(item)}: {action}"
}

table side(item: Item) -> Str {
  :series(_) => "series"
  :event(_)  => "events"
}

fn Wording.meeting(self, meeting: Details) -> Text {
  "{quoted(meeting.title)} at {@moment(meeting.time.start)}"
}

fn Wording.moment(self, moment: Moment) -> Text { @clocks.format("%a %Y-%m-%d %H:%M %Z", moment) }

// Anyone who sends an invitation chooses its title, so it mustn't break the line or the terminal.
pub fn quoted(text: Str) -> Text { printf.replace_control_chars(json.quote(text)) }
