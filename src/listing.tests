import ./link { Link }
import ./samples { day }
import ./series { Series }

const sound =
  `"id":"a","version":"1","time":{"start":"2027-03-01T10:00:00Z","end":"2027-03-01T11:00:00Z"}`

fn item(fields: Str) -> RawJson { RawJson.read_json("\{{fields}}") else panic("it's JSON") }

test "a null is kept in a field that the bridge doesn't know" {
  (event, event_flaw) = read_item<Event>(item(sound + `,"notes": null ,"color":null`))
  expect event_flaw is none and json.encode(event).contains(`"color":null`)

  exceptions = `"exceptions":{"2027-03-08":{"canceled":null,"color":null}}`
  (series, series_flaw) = read_item<Series>(item("{sound},\"zone\":\"UTC\",{exceptions}"))
  expect series_flaw is none and json.encode(series).contains(`"color":null`)
}

test "a deleted event with a flaw is written back as it was, but for its note" {
  fields =
    each(`"title":7`, `"time":null`, `"x":1,"x":2`, "\"notes\":{"[".repeat(500)}{"]".repeat(500)}")
  rest = `"id":"a","deleted":true,` + fields
  (event, flaw) = read_item<Event>(item(rest + `,"version":"1"`))
  expect event.deleted and flaw is not none

  note = Link { event: "a", series: "standup", date: day("03-01"), base: :canceled }
  expect write_event(Event { ..event, bridge: note }, flaw)
    == "\{{rest},\"version\":\"1\",\"bridge\":{json.encode(note)}}"
}

test "any field of a deleted item can hold anything" (name: u8, value: json.Sample) {
  names = "title location notes time zone rule family private exceptions x".words().list()
  listed =
    item(`"id":"a","version":"1","deleted":true,` + "\"{names[name % 10]}\":{value.tree().json()}")
  expect read_item<Event>(listed).0.deleted and read_item<Series>(listed).0.deleted
}
