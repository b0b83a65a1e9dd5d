import ./merge { merge }
import ./samples { at, hour, timed }

type Field = title | location | notes | start | length

// A meeting whose listed fields were edited by one side, and how the report words each edit.
fn edited(fields: [Field], side: Str, minutes: Int) -> (Details, Map<Field, Text>) {
  var meeting = Details { title: "Standup", time: hour("03-08 10:00").span() }
  if fields.has(:title) { meeting.title = side }
  if fields.has(:location) { meeting.location = side }
  if fields.has(:notes) { meeting.notes = side }

  late = if fields.has(:start) { minutes } else { 0 }
  length = if fields.has(:length) { minutes } else { 60 }
  meeting.time = timed(at("03-08 10:00") + 1m * late, 1m * length).span()

  words = Map.of(
    fields,
    field => (
      field,
      match field {
        :title | :location | :notes => "{field.name} \"{side}\""
        :start | :length => "time Mon 2027-03-08 10:{late.zero_pad(2)} UTC for {length} min"
      },
    ),
  )

  (meeting, words)
}

test "a conflict gives every edit of each side" (ours: List<Field>, theirs: List<Field>) {
  (agreed, _) = edited([], "", 0)
  (on_series, series_words) = edited(ours, "ours", 15)
  (on_events, event_words) = edited(theirs, "theirs", 30)

  // An empty list stands for a cancellation.
  series: Details? = if ours.is_empty() { none } else { on_series }
  event: Details? = if theirs.is_empty() { none } else { on_events }
  if series == event { return }

  kept = merge(:live(agreed), series, event)
  conflict = Conflict { event_id: "copy", name: agreed, series, event, kept }
  lines = Wording { clocks: Zone.new_utc() }.conflict(conflict).lines()
  expect lines[1].starts_with("  series: ") and lines[2].starts_with("  events: ")
  expect series_words.all((_, words) => lines[1].contains(words))
  expect event_words.all((_, words) => lines[2].contains(words))
  expect (lines[1] == "  series: canceled") == ours.is_empty()
  expect (lines[2] == "  events: canceled") == theirs.is_empty()
}
