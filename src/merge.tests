import ./samples { hour }

fn usual() -> Details {
  Details { title: "Standup", time: hour("03-08 10:00").span() }
}

test "edits to different fields are both kept, and reported" {
  renamed = Details { ..usual(), title: "Review", notes: "Bring slides" }
  moved = Details { ..usual(), time: hour("03-09 12:00").span(), location: "Cafe" }
  both = Details { ..renamed, time: moved.time, location: "Cafe" }
  expect merge(:live(usual()), renamed, moved) == both
  expect merge(:live(usual()), moved, renamed) == both
  expect is_edited_on_both(:live(usual()), renamed, moved)
}

test "the series wins a field that both sides changed" {
  earlier = Details { ..usual(), time: hour("03-08 08:00").span() }
  later = Details { ..usual(), time: hour("03-08 12:00").span() }
  expect merge(:live(usual()), earlier, later) == earlier
}

test "an edit on one side isn't reported as on both" {
  expect not is_edited_on_both(:live(usual()), usual(), none)
  expect not is_edited_on_both(:live(usual()), Details { ..usual(), title: "Review" }, usual())
}
