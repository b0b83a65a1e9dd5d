// Reads the items of a listing one at a time, so that a flaw in one doesn't spoil the others.
import json { Json, RawJson }
import time { Date }
import ./calendars { Flaw }
import ./event { Event }
import ./meeting { Bound, Span }
import ./series { Exception }

// The stand-in for a start that can't be read, which is long past.
pub const unknown_start: Bound = :moment(Moment.epoch())

// The bridge only writes an event with a flaw if it's deleted, and then only to change its note.
pub fn write_event(event: Event, flaw: Flaw?) -> Text {
  listed = flaw?.listed else return json.encode(event)
  fields = fields_of(listed) catch _ { panic("it was read as an object") }
  own = [field("version", event.version), field("bridge", event.bridge)]
  object(fields.filter(found => found.name is not "version" | "bridge") + own)
}

// Fails if the item's id, version or note is malformed.
pub fn read_item<T: Json + Owned>(listed: RawJson) -> (T, Flaw?) {
  if json.try_decode<T>(listed.text()) is some(item) { return (item, none) }

  fields = without_nulls(fields_of(listed.text()))
  item = json.decode<T>(object(fields)) catch e {
    (salvaged, unread) = salvage<T>(fields)
    return (salvaged, Flaw { reason: "{e}", listed: listed.text(), unread })
  }

  (item, none)
}

// A null in a field that the bridge doesn't know is kept, and one in a `T?` is read as none anyway.
fn without_nulls(fields: [Field]) -> List<Field> {
  fields.filter_map(found => match found.name {
    "title" | "location" | "notes" | "deleted" if found.is_null() => none
    "exceptions" => Field { ..found, value: exceptions_without_nulls(found.value) }
    else => copy found
  })
}

// What isn't an object is left for the reader to judge.
fn exceptions_without_nulls(exceptions: Str) -> Text {
  entries = fields_of(exceptions) catch _ { return exceptions }
  object(entries.filter(entry => not entry.is_null()).map(entry => {
    fields = fields_of(entry.value) catch _ { return copy entry }
    kept = fields.filter(found => not (found.name == "canceled" and found.is_null()))
    Field { ..entry, value: object(kept) }
  }))
}

// Makes an item of the fields that can each be read in an otherwise blank one, and names the
// others.
fn salvage<T: Json + Owned>(fields: [Field]) -> (T, Set<Text>) {
  times = fields.filter(found => found.name == "time")
  starts = times.filter_map(found => json.try_decode<Start>(found.value)?.start)
  time = starts.filter_map(shortest_from).first()
    else Span { start: unknown_start, end: unknown_start }
  blank = [field("time", time), field("zone", "")]

  needed = fields.filter(found => found.name is "id" | "version" | "bridge")
  others = fields.filter(found => found.name is not "id" | "version" | "bridge")
  var (kept, unread) = readable<T>(others, blank + [field("id", "")])

  // Whatever it says, the user may have meant that.
  if unread.has("private") { kept = filled([field("private", true)], kept) }
  (json.decode<T>(object(filled(needed + kept, blank))), unread)
}

// The fields that a T can have beside the `blank` ones, and the names of those that it can't. Of
// two with one name, the first may be kept, but that name counts as unread.
fn readable<T: Json + Owned>(fields: [Field], blank: [Field]) -> (List<Field>, Set<Text>) {
  var kept = List<Field>(), seen = Set<Text>(), unread = Set<Text>()
  for found in fields {
    if not seen.has(found.name) and json.try_decode<T>(object(filled([found], blank))) is not none {
      kept.push(found)
    } else {
      unread.add(found.name)
    }

    seen.add(found.name)
  }

  (kept, unread)
}

// An exception as far as it can be read. With no date, it may be any meeting's.
pub data Salvaged { date: Date?, exception: Exception = Exception {}, unread: Set<Text> = Set() }

pub fn salvage_exceptions(flaw: Flaw) -> List<Salvaged> {
  fields = fields_of(flaw.listed) catch _ { panic("it was read as an object") }
  without_nulls(fields).filter(found => found.name == "exceptions").flat_map(found => {
    entries = fields_of(found.value) catch _ { return unknown_exception(none) }
    entries.flat_map(entry => salvage_exception(Date.parse(entry.name), entry.value))
  })
}

fn salvage_exception(date: Date?, text: Str) -> List<Salvaged> {
  fields = fields_of(text) catch _ { return unknown_exception(date) }
  (kept, unread) = readable<Exception>(fields, [])
  exception = json.try_decode<Exception>(object(kept)) else return unknown_exception(date)
  [Salvaged { date, exception, unread }]
}

// One that can't be read at all may have changed the title, or the time.
fn unknown_exception(date: Date?) -> List<Salvaged> {
  ["title", "time"].map(name => Salvaged { date, unread: Set.of<Text>([name]) })
}

data Start is Json { start: Bound }

fn shortest_from(start: Bound) -> Span? {
  match start {
    :moment(_) => Span { start, end: start }
    :date(date) => Span { start, end: :date(try date.plus_days(1)) }
  }
}

fn filled(fields: [Field], blank: [Field]) -> List<Field> {
  fields + blank.filter(stand_in => not fields.any(found => found.name == stand_in.name))
}

// A member of an object, whose value is JSON as it was sent. Unlike a json.Tree, a list of these
// holds any object, however deep it is and whatever names it repeats.
data Field { name: Text, value: Text }

fn field<T: Json>(name: Str, value: T) -> Field { Field { name, value: json.encode(value) } }

fn Field.is_null(self) -> Bool { @value == "null" }

fn fields_of(text: Str) -> List<Field> {
  options = json.Options { max_depth: 1, keep_deeper_raw: true, allow_duplicates: true }
  parsed = json.parse_with(text, options)
  var fields = List<Field>()
  for member in parsed.root().entries() {
    fields.push(Field { name: member.name, value: member.value.raw().text() })
  }

  fields
}

fn object(fields: [Field]) -> Text {
  "\{{fields.map(found => "{json.quote(found.name)}:{found.value}").join(",")}}"
}
