// The note that ties an event to a meeting of a series. The servers keep these notes, so the bridge
// has no state of its own to lose, and an event and its note always change in the same write.
import json { Json }
import time { Date }
import ./merge { Base }

pub data Link is Json {
  event: Text,       // tells a copy from a duplicate that the user made of it, note and all
  serial: Size = 0,  // of two notes about one event, the higher is the later
  series: Text,
  date: Date,
  base: Base,
  // The bridge deleted the event because the series no longer had a slot for it. That mustn't be
  // taken for a cancellation by the user.
  is_dropped: Bool = false,
}

// Every run picks the same id for a copy, so a server refuses a second one. `number` goes up from 1
// until the id is free.
pub fn copy_id(series: Str, date: Date, number: Int) -> Text { "bridge-{date}-{number}-{series}" }
