// Reads the items of a listing one at a time, so that a flaw in one doesn't spoil the others.
import json { Json, RawJson }
import ./calendars { Flaw }
import ./event { Event }
import ./meeting { Bound, Span }

// The stand-in for a start that can't be read, which is long past.
pub const unknown_start: Bound = :moment(Moment.epoch())

// The bridge only writes an event with a flaw if it's deleted, and then only to change its note.
pub fn write_event(event: Event, flaw: Flaw?) -> Text {
  listed = flaw?.listed else return json.encode(event)
  fields = fields_of(listed) catch _ { panic("it was read as an object") }
  own = [field("version", event.version), field("bridge", event.bridge)]
  object(fields.filter(found => found.name is not "version" | "bridge") + own)
}

// Fails if the item's id, version or note is malformed.
pub fn read_item<T: Json + Owned>(listed: RawJson) -> (T, Flaw?) {
  if json.try_decode<T>(listed.text()) is some(item) { return (item, none) }

  fields = without_nulls(fields_of(listed.text()))
  item = json.decode<T>(object(fields)) catch e {
    return (salvage<T>(fields), Flaw { reason: "{e}", listed: listed.text() })
  }

  (item, none)
}

// A null in a field that the bridge doesn't know is kept, and one in a `T?` is read as none anyway.
fn without_nulls(fields: [Field]) -> List<Field> {
  fields.filter_map(found => match found.name {
    "title" | "location" | "notes" | "deleted" if found.is_null() => none
    "exceptions" => Field { ..found, value: exceptions_without_nulls(found.value) }
    else => copy found
  })
}

// What isn't an object is left for the reader to judge.
fn exceptions_without_nulls(exceptions: Str) -> Text {
  entries = fields_of(exceptions) catch _ { return exceptions }
  object(entries.filter(entry => not entry.is_null()).map(entry => {
    fields = fields_of(entry.value) catch _ { return copy entry }
    kept = fields.filter(found => not (found.name == "canceled" and found.is_null()))
    Field { ..entry, value: object(kept) }
  }))
}

// Makes an item of the fields that can each be read in an otherwise blank one.
fn salvage<T: Json + Owned>(fields: [Field]) -> T {
  times = fields.filter(found => found.name == "time")
  starts = times.filter_map(found => json.try_decode<Start>(found.value)?.start)
  time = starts.filter_map(shortest_from).first()
    else Span { start: unknown_start, end: unknown_start }
  blank = [field("time", time), field("zone", "")]

  var kept = List<Field>(), seen = Set<Text>()
  for found in fields {
    if found.name is "id" | "version" | "bridge" {
      kept.push(found)
    } else if not seen.has(found.name) {
      seen.add(found.name)
      trial = object(filled([field("id", ""), found], blank))
      if json.try_decode<T>(trial) is not none {
        kept.push(found)
      } else if found.name == "private" {
        kept.push(field("private", true))  // Whatever it says, the user may have meant that.
      }
    }
  }

  json.decode<T>(object(filled(kept, blank)))
}

data Start is Json { start: Bound }

fn shortest_from(start: Bound) -> Span? {
  match start {
    :moment(_) => Span { start, end: start }
    :date(date) => Span { start, end: :date(try date.plus_days(1)) }
  }
}

fn filled(fields: [Field], blank: [Field]) -> List<Field> {
  fields + blank.filter(stand_in => not fields.any(found => found.name == stand_in.name))
}

// A member of an object, whose value is JSON as it was sent. Unlike a json.Tree, a list of these
// holds any object, however deep it is and whatever names it repeats.
data Field { name: Text, value: Text }

fn field<T: Json>(name: Str, value: T) -> Field { Field { name, value: json.encode(value) } }

fn Field.is_null(self) -> Bool { @value == "null" }

fn fields_of(text: Str) -> List<Field> {
  options = json.Options { max_depth: 1, keep_deeper_raw: true, allow_duplicates: true }
  parsed = json.parse_with(text, options)
  var fields = List<Field>()
  for member in parsed.root().entries() {
    fields.push(Field { name: member.name, value: member.value.raw().text() })
  }

  fields
}

fn object(fields: [Field]) -> Text {
  "\{{fields.map(found => "{json.quote(found.name)}:{found.value}").join(",")}}"
}
