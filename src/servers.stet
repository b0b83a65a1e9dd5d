// The calls to the two calendar servers.
import error
import json { Json, RawJson }
import system
import web
import ./calendars { Calendars, Flaw, Item, ItemId }
import ./event { Event }
import ./listing
import ./series { Series }

pub type Servers { series: web.Client, events: web.Client }

// A server or the output couldn't be used, so there's no point in going on.
pub data Unavailable { message: LogLine }

pub fn from_env() -> Servers {
  series = web.from_env(url: "SERIES_URL", bearer: "SERIES_TOKEN")
  events = web.from_env(url: "EVENTS_URL", bearer: "EVENTS_TOKEN")
  retry = web.Retry { max_attempts: 3, statuses: [429, 500, 502, 503, 504] }
  Servers { series: web.Client { ..series, retry }, events: web.Client { ..events, retry } }
}

// Returns none if a series changed meanwhile. Comparing an event with an older or a newer series
// could undo what another run of the bridge did in between.
pub fn Servers.read(self) -> Calendars? {
  (series, events) = (@list_series(), @list_events())
  if @list_series().items != series.items { return none }

  var flaws = Map<ItemId, Flaw>()
  for id, flaw in series.flaws { flaws[:series(id)] = flaw }
  for id, flaw in events.flaws { flaws[:event(id)] = flaw }
  Calendars { series: series.items, events: events.items, flaws }
}

// One server's items and their flaws, by id.
data Listing<T> { items: Map<Text, T> = Map(), flaws: Map<Text, Flaw> = Map() }

fn Servers.list_series(self) -> Listing<Series> {
  list<Series>(@series, "series", series => series.version.map(_ => copy series.id)) catch e {
    fail Unavailable { message: "can't read the series calendar: {e}" }
  }
}

fn Servers.list_events(self) -> Listing<Event> {
  list<Event>(@events, "events", event => event.version.map(_ => copy event.id)) catch e {
    fail Unavailable { message: "can't read the event calendar: {e}" }
  }
}

data Page<T> { items: List<T>, next: Text? }
Page<T: Json> is Json

// `id_of` returns none for an item that has no version.
fn list<T: Json + Owned>(api: web.Client, kind: Str, id_of: fn(T) -> Text?) -> Listing<T> {
  var found = Listing<T> {}, cursors = Set<Text>(), page = get_page<T>(api, "/{kind}")
  loop {
    for (item, flaw) in take page.items {
      id = id_of(item) else fail error.other("an item has no version")
      if flaw is some(its) { found.flaws[id] = its } else { _ = found.flaws.swap_remove(id) }
      found.items[id] = item
    }

    cursor = page.next else return found
    if cursors.has(cursor) { fail error.other("its pages go round in a circle") }
    cursors.add(cursor)
    page = get_page<T>(api, "/{kind}?after={cursor}")
  }
}

// The server chooses how long a page is, and a run has to hold all of them anyway.
fn get_page<T: Json + Owned>(api: web.Client, path: Url) -> Page<(T, Flaw?)> {
  call = web.Request { decompress: true, max_body: system.no_limit }
  response = api.request(path, call)

  // Most pages are sound, and it's quicker to read them whole.
  var items = List<(T, Flaw?)>()
  var page = response.parse_json<Page<T>>() catch _ {
    raw = response.parse_json<Page<RawJson>>()
    for at, listed in raw.items {
      items.push(listing.read_item<T>(listed) catch e { fail error.other("items[{at}]: {e}") })
    }

    return Page { items, next: raw.next }
  }

  for item in take page.items { items.push((item, none)) }
  Page { items, next: page.next }
}

pub type Outcome =
  | saved(version: Text)
  | outdated  // someone else wrote the item first
  | refused(reason: Text)
  | failed       // the server answered with an error, perhaps after it had made the write
  | unconfirmed  // the write may have happened, or may yet

data Stored is Json { version: Text }

// Every write names the version that it replaces. So it can't overwrite an edit that the bridge
// hasn't seen, and is harmless if it's repeated or arrives late.
pub fn Servers.save(self, item: Item, flaw: Flaw? = none) -> Outcome {
  stored = match item {
    :series(series) => put(@series, "/series/{series.id}", series.version, json.encode(series))
    :event(event) =>
      put(@events, "/events/{event.id}", event.version, listing.write_event(event, flaw))
  } catch e {
    status = if e.source is :peer { e.code.to_int() } else { none }
    if not e.had_no_effect() {
      return if status == 500 { :failed } else { :unconfirmed }
    }

    if status == 412 { return :outdated }
    if status is some(code) and is_about_one_item(code) { return :refused("{code}") }
    if e.source is :app and e.cause is :invalid { return :refused("can't be sent") }
    fail Unavailable { message: "can't save a change: {e}" }
  }

  :saved(stored.version)
}

// The exceptions are about the token, the connection or the rate of calls.
fn is_about_one_item(status: Int) -> Bool {
  400 <= status <= 499 and status is not 401 | 407 | 408 | 429
}

fn put(api: web.Client, path: Url, version: Str?, body: Str) -> Stored {
  (name, value): (Str, Text) = if version is some(seen) {
    ("if-match", "\"{seen}\"")
  } else {
    ("if-none-match", "*")
  }

  call = web.Request {
    method: "PUT",
    headers: [(name, value)],
    body: :json(body),
    max_body: system.no_limit,
  }

  api.request(path, call).parse_json<Stored>()
}
