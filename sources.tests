import ./coincidences { Counter }
import ./model { at, events }

fn Counter.play(edit self, stream: Str) {
  for event in events(stream) { @record(event.kind, event.time, event.source) }
}

const hunch: List<Text> = ["dip", "alarm", "restart"]

// A counter with the hunch added both ways, and the ids of the one by source and the plain one.
fn both_ways() -> (Counter, PatternId, PatternId) {
  var counter = Counter()
  by_source = counter.add_by_source(hunch, 600s)
  plain = counter.add(hunch, 600s)
  (counter, by_source, plain)
}

test "one source's events are no part of another's occurrences" {
  var (counter, id, plain) = both_ways()
  counter.play("dip@0/A alarm@90/B restart@300/A door@2000")
  expect counter.count(plain) == 1 and counter.count(id) == 0
}

test "occurrences on different sources may overlap, and all count" {
  var (counter, id, plain) = both_ways()
  counter.play("dip@0/A dip@10/B alarm@50/B alarm@90/A restart@300/A restart@411/B door@2000")
  expect counter.count(plain) == 1 and counter.count(id) == 2
}

test "an empty source is a source, and events with none are passed over" {
  var (counter, id, plain) = both_ways()
  counter.play("dip@0 alarm@10/ restart@20/ dip@30/ alarm@40 restart@50/")
  expect counter.count(plain) == 2 and counter.count(id) == 0
  counter.play("alarm@60/ restart@70/")
  expect counter.count(plain) == 2 and counter.count(id) == 1
}

test "a pattern by source is refused and removed like any other" {
  var (counter, id, plain) = both_ways()
  expect counter.add_by_source([], -1s) fails :no_steps
  expect counter.add_by_source(["a"], -1us) fails :negative_limit
  expect id != plain and counter.remove(id)
  expect counter.count(id) is none and not counter.remove(id) and counter.count(plain) == 0
}

test "a pattern is woken for a step only by a source that has a partial match waiting there" {
  var sources = Sources(), counter = Counter()
  id = counter.add_by_source(["a", "b", "c"], 10s)
  sources.add(id, Split(["a", "b", "c"], 10s))
  woken_by = ["|", "a b|", "a b|", "a c|", "a c|a b", "a|a b", "a|a"]
  for position, event in events("c@0/X a@1/X b@2/Y b@2/X a@3/Y c@4/X b@99/Y") {
    sources.record(event.source else panic("it has one"), event.kind, Sighting {
      position,
      time: event.time,
    })

    kinds = ["X", "Y"].map(source => {
      waitlist = sources.waitlists.get(source) else return ""
      ["a", "b", "c"].filter(kind => waitlist.waiting_for(kind).has(id)).join(" ")
    })

    expect kinds.join("|") == woken_by[position]
  }

  expect sources.remove(id) and sources.starters.is_empty() and sources.waitlists.is_empty()
}
