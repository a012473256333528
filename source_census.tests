import ./coincidences { Counter }
import ./tests/model { at }

fn two_ids() -> (PatternId, PatternId) {
  var counter = Counter()
  (counter.add(["a"], 0s), counter.add(["a"], 0s))
}

test "each pattern has each source's events from when it was added" {
  (early, late) = two_ids()
  var census = SourceCensus()
  census.add(early, ["a", "b", "a"])
  census.record("X", "a", at(0))
  census.record("Y", "a", at(0))
  census.add(late, ["a", "c"])
  census.record("Y", "a", at(0))
  census.record("Z", "b", at(0))
  census.record("W", "unrelated", at(0))
  expect census.events(early, ["a", "b", "a"], "Y") == [2, 0, 2]
  expect census.senders(early, ["a", "b", "a"]) == Set.of(["X", "Y", "Z"])

  census.remove(early, ["a", "b", "a"])
  expect census.events(late, ["a", "c"], "Y") == [1, 0]
  expect census.events(late, ["a", "c"], each("X", "Z", "unheard of")) == [0, 0]
  expect census.senders(late, ["a", "c"]) == Set.of(["Y"])

  census.remove(late, ["a", "c"])
  expect census == SourceCensus()
}

test "each pattern has the time of a source's last event of a kind, if that came after it" {
  (early, late) = two_ids()
  var census = SourceCensus()
  census.add(early, ["a", "b"])
  census.record("X", "a", at(1))
  census.record("X", "a", at(2))
  census.add(late, ["a"])
  census.record("Y", "a", at(3))
  expect census.last_sent(early, "a", "X") == at(2) and census.last_sent(early, "b", "X") is none
  expect census.last_sent(late, "a", "Y") == at(3) and census.last_sent(late, "a", "X") is none
  expect census.last_sent(late, each("b", ""), "X") is none
}

test "a source starts again for one pattern alone, and is released once no pattern counts it" {
  (early, late) = two_ids()
  var census = SourceCensus()
  census.add(early, ["a", "b"])
  census.add(late, ["a"])
  empty = copy census
  census.record("X", "a", at(0))
  census.record("X", "b", at(0))
  expect census.kinds_by_source() == Map.of_pairs([("X", ["a", "b"])])
  expect census.patterns_naming(["a", "b"]) == Set.of([early, late])
  expect census.patterns_naming(["b"]) == Set.of([early])

  census.restart(early, ["a", "b"], "X")
  census.release("X", ["a", "b"])
  expect census.kinds_by_source() == Map.of_pairs([("X", ["a"])])
  census.record("X", "a", at(1))
  expect census.events(early, ["a", "b"], "X") == [1, 0] and census.events(late, ["a"], "X") == [2]

  census.restart(early, ["a", "b"], "X")
  census.restart(late, ["a"], "X")
  census.release("X", ["a"])
  census.shrink_to_fit()
  expect census == empty
}
