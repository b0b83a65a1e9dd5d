import ./samples { standup }

fn fake_servers() -> Servers {
  Servers {
    series: web.Client { site: web.site("https://series.example") },
    events: web.Client { site: web.site("https://events.example") },
  }
}

fn page(version: Str, next: Str? = none) -> Text {
  json.encode(Page { items: [Series { ..standup(), id: "v{version}", version }], next })
}

fn read_from(bodies: [Text]) -> Calendars? {
  var http = web.FakeHttp { replies: bodies.map(body => web.reply(200, body)) }
  with Http = edit http { return fake_servers().read() }
}

const no_events = `{"items":[]}`

test "every page is read" {
  found = read_from([page("1", next: "a"), page("2"), no_events, page("1", next: "a"), page("2")])
  expect found?.series.keys() == ["v1", "v2"]
}

test "a reading is thrown away if a series changed during it" {
  expect read_from([page("1"), no_events, page("2")]) is none
}

test "a listing that's damaged or endless is never taken for a calendar" {
  unversioned = json.encode(Page { items: [standup()], next: none })
  bad = each("<html>", `{}`, `{"items":[{"id":"a"}]}`, unversioned, page("1", next: "a"))
  expect read_from([bad, bad]) fails Unavailable { .. }
}

test "a listing is refused if even a deleted item's id, version or note can't be read" {
  known = each(
    `"version":"1"`,
    `"id":7,"version":"1"`,
    `"id":"a","id":"b","version":"1"`,
    `"id":"a","version":null`,
    `"id":"a","version":1`,
    `"id":"a","version":"1","bridge":7`,
  )
  rest = each(
    `"deleted":true`,
    `"zone":"UTC","time":{"start":"2027-03-01T10:00:00Z","end":"2027-03-01T11:00:00Z"}`,
  )
  bad = each("\{\"items\":[\{{known},{rest}}]}", `{"items":[null]}`)
  expect read_from([bad]) fails Unavailable { .. }
  expect read_from([no_events, bad]) fails Unavailable { .. }
}

fn save_with(status: u16, item: Item) -> Outcome {
  var http = web.FakeHttp { replies: [web.reply(status, `{"version":"8"}`)] }
  with Http = edit http { return fake_servers().save(item) }
}

test "each status of a write has its outcome" {
  item: Item = :series(standup())
  expect save_with(200, item) == :saved("8")
  expect save_with(412, item) == :outdated
  expect save_with(403, item) == :refused("403")
  expect save_with(500, item) == :failed
  expect save_with(each(502, 503, 504), item) == :unconfirmed
  expect save_with(each(401, 429), item) fails Unavailable { .. }
}

test "a write names the version that it replaces" {
  var http = web.FakeHttp { replies: [web.reply(412), web.reply(412)] }
  with Http = edit http {
    _ = fake_servers().save(:series(standup()))
    _ = fake_servers().save(:series(Series { ..standup(), version: "7" }))
  }

  expect http.sent[0].header("if-none-match") == "*"
  expect http.sent[1].header("if-match") == `"7"`
}

// Each copy holds its meeting's notes twice, so 500 copies of a long invitation fill 20 MB.
test "a page or a stored item is read however long it is" {
  long = json.encode(Series { ..standup(), version: "8", notes: "x".repeat(20_000_000) })
  listing = "\{\"items\":[{long}]}"
  expect read_from([listing, no_events, listing])?.series.size == 1

  var http = web.FakeHttp { replies: [web.reply(200, long)] }
  with Http = edit http {
    expect fake_servers().save(:series(standup())) == :saved("8")
  }
}
