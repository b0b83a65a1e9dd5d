// The two servers as they behave on a good day, keeping their calendars in a World.
import json
import server/scenarios { FakeResponse, PeerRequest, Peers }
import ./calendars { Item }
import ./event { Event }
import ./meeting { Time }
import ./series { Series }
import ./world { World }

const page_size = 3

pub shared type FakeServers {
  pub world: World,
  pub failing: Map<Text, Int> = Map(),    // the status that each write to one of these ids gets
  pub verbatim: Map<Text, Text> = Map(),  // the JSON that was stored, by its version
}

// An item as its server lists it. `kind` is "series" or "events".
pub fn FakeServers.listed(self, kind: Str, id: Str) -> Text {
  item = @item(kind, id) else panic("the item exists")
  match item {
    :series(series) => @verbatim.get(series.version else "") else json.encode(series)
    :event(event) => @verbatim.get(event.version else "") else json.encode(event)
  }
}

// Edits an item's JSON, which lets it have what the bridge's types can't. `value` is JSON too, or
// none to leave the field out. `path` is a field's name, or several with slashes between them.
pub fn FakeServers.set_field(edit self, kind: Str, id: Str, path: Str, value: Str?) {
  var fields = tree(@listed(kind, id))
  names = path.split('/').list()
  if value is some(text) {
    expect fields.put_at(names, tree(text))
  } else {
    _ = fields.remove_at(names)
  }

  @store(@item(kind, id) else panic("the item exists"), fields)
}

// Moves the `time` at this path in an item's JSON, and leaves any other fields inside that.
pub fn FakeServers.set_time(edit self, kind: Str, id: Str, time: Time, path: Str = "time") {
  @set_field(kind, id, "{path}/start", json.encode(time.start))
  @set_field(kind, id, "{path}/end", json.encode(time.end))
}

fn FakeServers.item(self, kind: Str, id: Str) -> Item? {
  calendars = @world.calendars
  if kind == "series" { return :series(try calendars.series.get(id)) }
  :event(try calendars.events.get(id))
}

fn tree(text: Str) -> json.Tree {
  json.parse(text).tree() catch _ { panic("it's JSON") }
}

// If `fields` aren't those of a sound item, the World goes on showing `item`.
fn FakeServers.store(edit self, item: Item, take fields: json.Tree) {
  text = fields.json()
  @world.put(match item {
    :series(before) => :series(json.try_decode<Series>(text) else before)
    :event(before) => :event(json.try_decode<Event>(text) else before)
  })

  version = "{@world.last_version}"
  _ = fields.put("version", json.from_text(version))
  @verbatim[version] = fields.json()
}

pub FakeServers is Peers {
  fn respond(edit self, request: PeerRequest) -> FakeResponse {
    if request.header("authorization") != "Bearer {request.peer}-token" {
      return FakeResponse { status: 401 }
    }

    calendars = @world.calendars
    expect request.route.get(1) == request.peer
    match request.route {
      ["GET", "series"] => @page("series", calendars.series.keys(), request)
      ["GET", "events"] => @page("events", calendars.events.keys(), request)
      ["PUT", _, id] if @failing.get(id) is some(status) => FakeResponse { status }
      ["PUT", "series", id] => {
        sent = json.try_decode<Series>(request.body) else panic("the body is a series")
        @put(request, :series(sent), calendars.series.get(id)?.version)
      }
      ["PUT", "events", id] => {
        // Only a deleted event may be written back with what was wrong with it.
        is_deleted = tree(request.body).at("deleted").as_bool() == true
        before = if is_deleted { calendars.events.get(id) } else { none }
        sent = json.try_decode<Event>(request.body) else before else panic("the body is an event")
        @put(request, :event(sent), calendars.events.get(id)?.version)
      }
      else => panic("the bridge only lists and puts")
    }
  }
}

fn FakeServers.page(self, kind: Str, ids: [Text], request: PeerRequest) -> FakeResponse {
  after = request.query.get("after") else ""
  left = ids.sorted().filter(id => id > after)
  var body =
    json.object().raw_list("items", left.first_items(page_size).map(id => @listed(kind, id)))
  if left.size > page_size { body = body.put("next", left[page_size - 1]) }
  FakeResponse { body: body.finish() }
}

fn FakeServers.put(edit self, request: PeerRequest, item: Item, version: Text?) -> FakeResponse {
  is_current = if version is some(current) {
    request.header("if-match") == json.quote(current)
  } else {
    request.header("if-none-match") == "*"
  }

  if not is_current { return FakeResponse { status: 412 } }
  @store(item, tree(request.body))
  FakeResponse { body: json.object().put("version", "{@world.last_version}").finish() }
}
