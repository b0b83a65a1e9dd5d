// Both calendars at one time, including what was deleted from them.
import ./event { Event }
import ./link { Link }
import ./meeting { Details }
import ./series { Series }

pub data Calendars {
  series: Map<Text, Series> = Map(),
  events: Map<Text, Event> = Map(),
  // The items that couldn't be read whole. Above, each has the fields that could be read, and
  // stand-ins for the others, which must never be written over them.
  flaws: Map<ItemId, Flaw> = Map(),
}

// What's wrong with an item, its JSON as it was listed, and the fields that couldn't be read.
pub data Flaw { reason: Text, listed: Text, unread: Set<Text> = Set() }

// A deleted item just counts as deleted, whatever else is wrong with it.
pub fn Calendars.is_unreadable(self, id: ItemId) -> Bool {
  @flaws.has(id) and match id {
    :series(key) => @series.get(key)?.deleted != true
    :event(key) => @events.get(key)?.deleted != true
  }
}

// The notes about events that are kept in series.
pub fn Calendars.receipts(self) -> List<Link> {
  @series.map((_, series) => copy series.bridge?.receipts else []).join([])
}

// One thing that a server stores. Its version is the one that was read, or none if it's new.
pub type Item = series(Series) | event(Event)

pub type ItemId = series(Text) | event(Text)

pub fn Item.id(self) -> ItemId {
  match self {
    :series(series) => :series(series.id)
    :event(event) => :event(event.id)
  }
}

// What a write does, as the user sees it.
pub type Change =
  | added(Details)
  | canceled(Details)
  | changed(before: Details, after: Details)
  | split(first_moved: Details)
  | continued(first: Details, rule: Text)  // the part of a series that moved now has this rule

pub fn changes_between(before: Details?, after: Details?) -> List<Change> {
  match (before, after) {
    (some(was), some(now)) => if was == now { [] } else { [:changed(was, now)] }
    (some(was), none) => [:canceled(was)]
    (none, some(now)) => [:added(now)]
    (none, none) => []
  }
}

pub data Write { item: Item, changes: List<Change> }

pub fn Calendars.store(edit self, item: Item, version: Str) {
  match item {
    :series(series) => @series[series.id] = Series { ..series, version }
    :event(event) => @events[event.id] = Event { ..event, version }
  }
}
