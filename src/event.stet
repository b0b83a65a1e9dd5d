// A single event, as the event server stores it.
import json { Json }
import ./meeting { Details, Span }

pub data Event is Json {
  id: Text,
  version: Text? = none,
  deleted: Bool = false,
  title: Text,
  location: Text = "",
  notes: Text = "",
  time: Span,
  rest: json.Unknown = json.Unknown.empty(),
}

// Returns none if the event was deleted.
pub fn Event.meeting(self) -> Details? {
  if @deleted { return none }
  Details { title: @title, location: @location, notes: @notes, time: @time }
}
