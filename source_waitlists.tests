import ./coincidences { Counter }

test "spare slots are freed once they're about 3% of the table, and not before" {
  var counter = Counter(), waitlists = SourceWaitlists()
  id = counter.add_by_source(["a"], 0s)
  for source in 0..3300 { waitlists.add("{source}", "a", id) }
  for source in 0..100 { waitlists.forget("{source}", ["a"], id) }
  waitlists.shrink_if_worthwhile()
  expect waitlists.slots == 3300

  // A new source reuses a slot.
  waitlists.add("new", "a", id)
  waitlists.forget("new", ["a"], id)
  waitlists.shrink_if_worthwhile()
  expect waitlists.slots == 3300

  waitlists.forget("100", ["a"], id)
  waitlists.shrink_if_worthwhile()
  expect waitlists.slots == 3199
}
