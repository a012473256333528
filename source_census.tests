import ./coincidences { Counter }
import ./tests/model { at }

fn two_ids() -> (PatternId, PatternId) {
  var counter = Counter()
  (counter.add(["a"], 0s), counter.add(["a"], 0s))
}

test "each pattern has each source's events from when it was added" {
  (early, late) = two_ids()
  var census = SourceCensus()
  census.add(early, Kinds(["a", "b", "a"]))
  census.record("X", "a", at(0))
  census.record("Y", "a", at(0))
  census.add(late, Kinds(["a", "c"]))
  census.record("Y", "a", at(0))
  census.record("Z", "b", at(0))
  census.record("W", "unrelated", at(0))
  expect census.events(early, Kinds(["a", "b", "a"]), "Y") == [2, 0, 2]
  expect census.senders(early, Kinds(["a", "b", "a"])) == Set.of(["X", "Y", "Z"])

  census.remove(early, Kinds(["a", "b", "a"]))
  expect census.events(late, Kinds(["a", "c"]), "Y") == [1, 0]
  expect census.events(late, Kinds(["a", "c"]), each("X", "Z", "unheard of")) == [0, 0]
  expect census.senders(late, Kinds(["a", "c"])) == Set.of(["Y"])
  expect census.has_sender(late, Kinds(["a", "c"]), "Y")
  expect not census.has_sender(late, Kinds(["a", "c"]), each("X", "Z", "unheard of"))

  census.remove(late, Kinds(["a", "c"]))
  expect census == SourceCensus()
}

test "each pattern has the time of a source's last event of a kind, if that came after it" {
  (early, late) = two_ids()
  var census = SourceCensus()
  census.add(early, Kinds(["a", "b"]))
  census.record("X", "a", at(1))
  census.record("X", "a", at(2))
  census.add(late, Kinds(["a"]))
  census.record("Y", "a", at(3))
  expect census.last_sent(early, "a", "X") == at(2) and census.last_sent(early, "b", "X") is none
  expect census.last_sent(late, "a", "Y") == at(3) and census.last_sent(late, "a", "X") is none
  expect census.last_sent(late, each("b", ""), "X") is none

  census.record("X", "b", at(4))
  expect census.last_sent_any(early, Kinds(["a", "b"]), "X") == at(4)
  expect census.last_sent_any(early, Kinds(["a", "b"]), "Y") == at(3)
  expect census.last_sent_any(late, Kinds(["a"]), "X") is none
}

test "a source starts again for one pattern alone, and is released once no pattern counts it" {
  (early, late) = two_ids()
  var census = SourceCensus()
  census.add(early, Kinds(["a", "b"]))
  census.add(late, Kinds(["a"]))
  empty = copy census
  census.record("X", "a", at(0))
  census.record("X", "b", at(0))
  expect census.kinds_by_source() == Map.of_pairs([("X", ["a", "b"])])
  expect census.patterns_naming(["a", "b"]) == Set.of([early, late])
  expect census.patterns_naming(["b"]) == Set.of([early])

  census.restart(early, Kinds(["a", "b"]), "X")
  census.release("X", ["a", "b"])
  expect census.kinds_by_source() == Map.of_pairs([("X", ["a"])])
  census.record("X", "a", at(1))
  expect census.events(early, Kinds(["a", "b"]), "X") == [1, 0]
    and census.events(late, Kinds(["a"]), "X") == [2]

  census.restart(early, Kinds(["a", "b"]), "X")
  census.restart(late, Kinds(["a"]), "X")
  census.release("X", ["a"])
  census.shrink_to_fit()
  expect census == empty
}
