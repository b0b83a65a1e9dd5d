// What the copy of a private meeting shows, and how to read the meeting back from that.
import json { Json }
import ./meeting { Details }

pub const busy_title = "Busy"

pub fn as_busy(meeting: Details) -> Details { Details { title: busy_title, time: meeting.time } }

// It tells a client nothing but the time.
pub spec fn is_busy(shown: Details) -> Bool {
  shown.title == "Busy" and shown.location == "" and shown.notes == ""
}

// The details that a "Busy" copy doesn't show.
pub data Hidden is Json { title: Text, location: Text, notes: Text }

pub fn Hidden.of(meeting: Details) -> Hidden {
  Hidden { title: meeting.title, location: meeting.location, notes: meeting.notes }
}

// The meeting has all that the copy shows, but for "Busy" and the blanks in one that hides details.
pub spec fn is_read_from(meeting: Details, shown: Details, hides: Bool) -> Bool {
  meeting.time == shown.time
    and (meeting.title == shown.title or hides and shown.title == "Busy")
    and (meeting.location == shown.location or hides and shown.location == "")
    and (meeting.notes == shown.notes or hides and shown.notes == "")
}

// The meeting that a copy stands for. Whatever the user has typed into a "Busy" one is an edit.
pub fn uncover(shown: Details, hidden: Hidden?) -> Details {
  real = hidden else return shown
  Details {
    title: if shown.title == busy_title { real.title } else { shown.title },
    location: if shown.location == "" { real.location } else { shown.location },
    notes: if shown.notes == "" { real.notes } else { shown.notes },
    time: shown.time,
  }
}
