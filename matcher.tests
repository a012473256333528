import ./tests/model { Gap, Kind, Seconds, Steps, at, events, greatest_count, names }

fn count(steps: [Text], limit: Duration, stream: [Event]) -> Int {
  var matcher = Matcher(copy steps, limit, proof_only(0), proof_only(none))
  for position, event in stream {
    matcher.see(event.kind, Sighting { position, time: event.time })
  }

  matcher.count
}

test "the steps have to come in order, and other events may come between them" {
  expect count(["a", "b", "c"], 10s, events("a@0 x@1 c@2 b@3 x@4 c@5")) == 1
  expect count(["a", "b", "c"], 10s, events("b@0 a@1 c@2 b@3")) == 0
}

test "an occurrence may take exactly its limit, and no longer" {
  expect count(["a", "b"], 10s, events("a@0 b@10")) == 1
  expect count(["a", "b"], 10s - 1us, events("a@0 b@10")) == 0
}

test "a later start succeeds where an earlier one runs out of time" {
  expect count(["a", "b", "c"], 5s, events("a@0 b@1 a@4 b@5 c@8")) == 1
}

test "a later start doesn't displace a match that's further on" {
  expect count(["a", "b", "c"], 5s, events("a@0 b@1 a@2 c@3")) == 1
}

test "one event doesn't fill two steps" {
  expect count(["a", "a"], 5s, events("a@0")) == 0
  expect count(["a", "a"], 5s, events("a@0 a@1 a@2")) == 1
  expect count(["a", "b", "a"], 5s, events("a@0 b@1 a@2 b@3 a@4")) == 1
}

test "occurrences that interleave or touch count as one" {
  expect count(["a", "b"], 5s, events("a@0 a@1 b@2 b@3")) == 1
  expect count(["a", "b"], 5s, events("a@0 b@1 a@1 b@2")) == 1
  expect count(["a"], 0s, events("a@0 a@0 a@1")) == 2
}

test "events with the same time keep the order that they came in" {
  expect count(["a", "b"], 0s, events("a@7 b@7")) == 1
  expect count(["a", "b"], 0s, events("b@7 a@7")) == 0
}

test "the count is the greatest possible" (steps: Steps, limit: Seconds, moves: List<(Kind, Gap)>) {
  var stream = List<Event>(), now = at(0)
  for (kind, gap) in moves {
    now += gap * 1s
    stream.push(Event { kind: kind.name, time: now })
  }

  expect count(names(steps), limit * 1s, stream) == greatest_count(names(steps), limit * 1s, stream)
}

test "the count is the greatest possible in every small world" {
  steps = each("a", "a a", "a b", "a a a", "a a b", "a b a", "a b b").words().map(word => "{word}")
  limit = each(0s, 1s, 2s)

  // Each of six events takes two bits: one for its kind, and one for whether time has passed.
  for bits in 0..1 << 12 {
    var stream = List<Event>(), now = at(0)
    for shift in 0..12 by 2 {
      now += ((bits >> shift) & 1) * 1s
      stream.push(Event { kind: if ((bits >> shift) & 2) == 0 { "a" } else { "b" }, time: now })
    }

    expect count(steps, limit, stream) == greatest_count(steps, limit, stream)
  }
}
