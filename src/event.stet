// A single event, as the event server stores it.
import json { Json }
import ./link { Link }
import ./meeting { Details, Time }

pub data Event is Json {
  id: Text,
  version: Text? = none,
  deleted: Bool = false,
  title: Text = "",
  location: Text = "",
  notes: Text = "",
  time: Time,
  bridge: Link? = none,
  rest: json.Unknown = json.Unknown.empty(),
}

// Returns none if the event was deleted.
pub fn Event.meeting(self) -> Details? {
  if @deleted { none } else { @details() }
}

pub fn Event.details(self) -> Details {
  Details { title: @title, location: @location, notes: @notes, time: @time.span() }
}

// A deleted event keeps its fields.
pub fn Event.set_meeting(edit self, meeting: Details?) {
  claim @meeting() == meeting
  claim identical(@time.rest, old @time.rest)

  @deleted = meeting is none
  details = meeting else return
  @title = details.title
  @location = details.location
  @notes = details.notes
  @time = @time.moved_to(details.time)
}

// The event's own note, and not one that came with it when the user duplicated another event.
pub fn Event.link(self) -> Link? {
  if @bridge is some(note) and note.event == @id { note } else { none }
}
