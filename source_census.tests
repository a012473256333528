import ./coincidences { Counter }

fn two_ids() -> (PatternId, PatternId) {
  var counter = Counter()
  (counter.add(["a"], 0s), counter.add(["a"], 0s))
}

test "each pattern has each source's events from when it was added" {
  (early, late) = two_ids()
  var census = SourceCensus()
  census.add(early, ["a", "b", "a"])
  census.record("X", "a")
  census.record("Y", "a")
  census.add(late, ["a", "c"])
  census.record("Y", "a")
  census.record("Z", "b")
  census.record("W", "unrelated")
  expect census.events(early, ["a", "b", "a"], "Y") == [2, 0, 2]
  expect census.senders(early, ["a", "b", "a"]) == Set.of(["X", "Y", "Z"])

  census.remove(early, ["a", "b", "a"])
  expect census.events(late, ["a", "c"], "Y") == [1, 0]
  expect census.events(late, ["a", "c"], each("X", "Z", "unheard of")) == [0, 0]
  expect census.senders(late, ["a", "c"]) == Set.of(["Y"])

  census.remove(late, ["a", "c"])
  expect census == SourceCensus()
}
