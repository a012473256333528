import ./coincidences { Counter }
import ./model { at, events }

fn Counter.play(edit self, stream: Str) {
  for event in events(stream) { @record(event.kind, event.time, event.source) }
}

const hunch: List<Text> = ["dip", "alarm", "restart"]

// A counter with the hunch added both ways, and the ids of the one by source and the plain one.
fn both_ways() -> (Counter, PatternId, PatternId) {
  var counter = Counter()
  by_source = counter.add_by_source(hunch, 600s)
  plain = counter.add(hunch, 600s)
  (counter, by_source, plain)
}

test "one source's events are no part of another's occurrences" {
  var (counter, id, plain) = both_ways()
  counter.play("dip@0/A alarm@90/B restart@300/A door@2000")
  expect counter.count(plain) == 1 and counter.count(id) == 0
}

test "occurrences on different sources may overlap, and all count" {
  var (counter, id, plain) = both_ways()
  counter.play("dip@0/A dip@10/B alarm@50/B alarm@90/A restart@300/A restart@411/B door@2000")
  expect counter.count(plain) == 1 and counter.count(id) == 2
}

test "an empty source is a source, and events with none are passed over" {
  var (counter, id, plain) = both_ways()
  counter.play("dip@0 alarm@10/ restart@20/ dip@30/ alarm@40 restart@50/")
  expect counter.count(plain) == 2 and counter.count(id) == 0
  counter.play("alarm@60/ restart@70/")
  expect counter.count(plain) == 2 and counter.count(id) == 1
}

test "a pattern by source is refused and removed like any other" {
  var (counter, id, plain) = both_ways()
  expect counter.add_by_source([], -1s) fails :no_steps
  expect counter.add_by_source(["a"], -1us) fails :negative_limit
  expect id != plain and counter.remove(id)
  expect counter.count(id) is none and not counter.remove(id) and counter.count(plain) == 0
}

test "a pattern is woken for a step only by a source that has a partial match waiting there" {
  var sources = Sources(), counter = Counter()
  id = counter.add_by_source(["a", "b", "c"], 10s)
  sources.add(id, Split(["a", "b", "c"], 10s, 0s))
  woken_by = ["|", "a b|", "a b|", "a c|", "a c|a b", "a|a b", "a|a"]
  for position, event in events("c@0/X a@1/X b@2/Y b@2/X a@3/Y c@4/X b@99/Y") {
    sources.record(event.source else panic("it has one"), event.kind, Sighting {
      position,
      time: event.time,
    })

    kinds = ["X", "Y"].map(source => {
      waitlist = sources.waitlists.get(source) else return ""
      ["a", "b", "c"].filter(kind => waitlist.waiting_for(kind).has(id)).join(" ")
    })

    expect kinds.join("|") == woken_by[position]
  }

  expect sources.remove(id) and sources.starters.is_empty() and sources.waitlists.is_empty()
}

fn positions(example: List<Sighting>?) -> List<Int>? { example?.map(event => event.position) }

test "a line has its source's own count, duration, example, baseline and ratio" {
  var (counter, id, _) = both_ways()
  counter.play("dip@0/A dip@10/B alarm@50/B alarm@90/A restart@300/A restart@411/B door@2000")
  (source, duration, example) = each(("A", 300s, [0, 3, 4]), ("B", 401s, [1, 2, 5]))
  line = counter.line(id, source) else panic("it has sent events")
  expect line.source == source and line.count == 1 and line.typical_duration == duration
  expect positions(line.recent) == example
  expect line.by_chance?.to_fixed(4) == "0.0332" and line.ratio_to_chance()?.to_fixed(0) == "30"
}

test "a source has a line once it has sent any of the pattern's kinds" {
  var (counter, id, plain) = both_ways()
  counter.play("restart@0/A door@10/B dip@20")
  expect counter.line(id, "A")
    == Line { source: "A", count: 0, typical_duration: none, recent: none, by_chance: 0.0 }
  expect counter.line(id, each("B", "a", "A ", "")) is none and counter.line(plain, "A") is none
  expect counter.remove(id) and counter.line(id, "A") is none
}
