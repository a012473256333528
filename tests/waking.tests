// An event wakes only the patterns that are waiting for it. test/scale.stet times that.

import ../coincidences { Counter }
import ./model { events }

test "a pattern is woken for a step only while a partial match waits there" {
  var counter = Counter()
  id = counter.add(["a", "b", "c"], 10s)
  woken_by = ["a", "a b", "a c", "a b c", "a", "a b", "a"]
  for index, event in events("c@0 a@1 b@2 a@3 c@4 a@5 b@99") {
    counter.record(event.kind, event.time)
    kinds = ["a", "b", "c"].filter(kind => counter.plain.waitlist.waiting_for(kind).has(id))
    expect kinds.join(" ") == woken_by[index]
  }
}

test "a pattern is woken for a step only by a source that has a partial match waiting there" {
  var counter = Counter()
  id = counter.add_by_source(["a", "b", "c"], 10s)
  woken_by = ["|", "a b|", "a b|", "a c|", "a c|a b", "a|a b", "a|a"]
  for index, event in events("c@0/X a@1/X b@2/Y b@2/X a@3/Y c@4/X b@99/Y") {
    counter.record(event.kind, event.time, event.source)
    kinds = ["X", "Y"].map(source => {
      waitlist = counter.sources.waitlists.get(source) else return ""
      ["a", "b", "c"].filter(kind => waitlist.waiting_for(kind).has(id)).join(" ")
    })

    expect kinds.join("|") == woken_by[index]
  }

  expect counter.remove(id)
  expect counter.sources.starters.is_empty() and counter.sources.waitlists.by_source.is_empty()
}
