// The two servers as they behave on a good day, keeping their calendars in a World.
import json
import server/scenarios { FakeResponse, PeerRequest, Peers }
import ./calendars { Item }
import ./event { Event }
import ./series { Series }
import ./world { World }

const page_size = 3

pub shared type FakeServers {
  pub world: World,
  pub failing: Map<Text, Int> = Map(),  // the status that each write to one of these ids gets
}

pub FakeServers is Peers {
  fn respond(edit self, request: PeerRequest) -> FakeResponse {
    if request.header("authorization") != "Bearer {request.peer}-token" {
      return FakeResponse { status: 401 }
    }

    calendars = @world.calendars
    expect request.route.get(1) == request.peer
    match request.route {
      ["GET", "series"] => page(calendars.series.map((id, one) => (id, json.encode(one))), request)
      ["GET", "events"] => page(calendars.events.map((id, one) => (id, json.encode(one))), request)
      ["PUT", _, id] if @failing.get(id) is some(status) => FakeResponse { status }
      ["PUT", "series", id] => {
        sent = json.try_decode<Series>(request.body) else panic("the body is a series")
        put(edit @world, request, :series(sent), calendars.series.get(id)?.version)
      }
      ["PUT", "events", id] => {
        sent = json.try_decode<Event>(request.body) else panic("the body is an event")
        put(edit @world, request, :event(sent), calendars.events.get(id)?.version)
      }
      else => panic("the bridge only lists and puts")
    }
  }
}

fn page(items: [(Text, Text)], request: PeerRequest) -> FakeResponse {
  after = request.query.get("after") else ""
  left = items.sorted().filter(item => item.0 > after)
  var body = json.object().raw_list("items", left.first_items(page_size).map(item => item.1))
  if left.size > page_size { body = body.put("next", left[page_size - 1].0) }
  FakeResponse { body: body.finish() }
}

fn put(edit world: World, request: PeerRequest, item: Item, version: Text?) -> FakeResponse {
  is_current = if version is some(current) {
    request.header("if-match") == json.quote(current)
  } else {
    request.header("if-none-match") == "*"
  }

  if not is_current { return FakeResponse { status: 412 } }
  world.put(item)
  FakeResponse { body: json.object().put("version", "{world.last_version}").finish() }
}
