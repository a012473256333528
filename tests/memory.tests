// What a counter holds, and what its calls ask for. The scripts in test/ check memory at full size.

import sim
import ../coincidences { Counter, OutOfOrder, PatternId }
import ./helpers { both_ways, play }
import ./model { Gap, Kind, Machine, Seconds, Steps, at, events, machines, names }

test "unrelated events and removed patterns take no memory" {
  var counter = Counter(), idle = Counter()
  id = counter.add(["a", "b", "a"], 10s)
  play(edit counter, "a@0 x@1 b@2 y@3")
  expect counter.remove(id)
  play(edit idle, "z@0 z@3")
  expect counter.plain.census == idle.plain.census and counter.plain.waitlist == idle.plain.waitlist
  expect counter.periods == idle.periods
}

// The bytes that a counter holds, in any field, measured by copying it.
fn Counter.footprint(self) -> Int {
  var copies = List<Counter>()
  copies.reserve(1)
  sim.bytes_allocated(() => copies.push(copy self))
}

// Each round counts occurrences, replaces and drops partial matches, has a kind that's never seen
// again, an outage and a late event, and adds a pattern that it then removes.
fn Counter.play_round(edit self, round: Int) {
  passing = @add(["a", "passing {round}", "b"], 10s)
  for event in events("a@0 a@1 b@2 c@3 a@4 b@5 a@6 c@50 b@51 a@52 b@53") {
    @record(event.kind, event.time + round * 100s)
    @record("passing {round}", event.time + round * 100s)
  }

  @declare_outage(at(90) + round * 100s)
  @record("unrelated {round}", at(99) + round * 100s)
  expect @record("a", at(0)) fails OutOfOrder { .. }
  expect @remove(passing)
}

test "a counter holds no more after a hundred rounds than after two" {
  var counter = Counter()
  for steps in ["a", "a a", "a b c", "a b never", "never a"] {
    _ = counter.add(steps.words().map(word => "{word}"), 10s)
  }

  for round in 0..2 { counter.play_round(round) }
  early = counter.footprint()
  for round in 2..100 { counter.play_round(round) }
  expect counter.reports().map(report => report.count) == [500, 200, 100, 0, 0]
  expect early > 0 and counter.footprint() == early
}

test "the same sources take no more memory after a hundred rounds than after two" {
  var counter = Counter()
  id = counter.add_by_source(["a", "b", "c"], 10s)
  var early = 0
  for round in 0..100 {
    if round == 2 { early = counter.footprint() }
    passing = counter.add_by_source(["a", "passing {round}", "b"], 10s)
    for event in events("a@0/X a@1/Y b@2/X b@2/Z c@3/X a@4/X b@5/X c@50/X c@50/Y") {
      time = event.time + round * 100s
      counter.record(event.kind, time, event.source)
      counter.record("passing {round}", time, "passing {round}")
      counter.record("unrelated", time, "unrelated {round}")
    }

    expect counter.remove(passing)
  }

  expect counter.count(id) == 100 and counter.footprint() == early
}

// What a counter holds once some sources have sent the kinds of patterns that were then removed.
fn footprint_after_removal(source_count: Int, keeps_another: Bool) -> Int {
  var counter = Counter()
  if keeps_another { _ = counter.add_by_source(["x", "y"], 10s) }
  early = counter.add_by_source(["a", "b", "a"], 10s)
  for source in 0..source_count { counter.record("a", at(0), "{source}") }
  late = counter.add_by_source(["b", "a", "c"], 10s)
  for source in 0..source_count { counter.record("b", at(1), "{source}") }
  play(edit counter, "x@2/0")
  expect counter.remove(early) and counter.remove(late)
  counter.footprint()
}

test "removing the patterns that name a source's kinds frees its memory" {
  keeps_another = each(false, true)
  expect footprint_after_removal(1000, keeps_another) == footprint_after_removal(1, keeps_another)
}

// What a counter holds once some batches have been forgotten, and one machine hasn't. The batches'
// c's were only in the lines of a pattern that was removed.
fn footprint_after_forgetting(batch_count: Int) -> Int {
  var counter = Counter()
  removed = counter.add_by_source(["c", "a"], 10s)
  for batch in 0..batch_count { counter.record("c", at(0), "early {batch}") }
  _ = counter.add_by_source(["a", "b", "c"], 10s)
  for batch in 0..batch_count { counter.record("a", at(1), "{batch}") }
  _ = counter.add_by_source(["b", "c", "a"], 10s)
  for batch in 0..batch_count { counter.record("b", at(2), "{batch}") }
  play(edit counter, "a@3/X b@3/X c@3/X x@100")
  expect counter.remove(removed) and counter.forget_quiet_sources(60s) == 2 * batch_count
  counter.footprint()
}

test "after forgetting, a source with no line takes no memory" {
  expect footprint_after_forgetting(1000) == footprint_after_forgetting(0)
}

// Forgetting isn't among these, since it has to visit every source. A removal's number picks one of
// the patterns that are still there.
type LocalCall =
  | add(Steps, Seconds)
  | remove(u8)
  | record(List<(Kind, Machine)>)
  | outage(Gap)
  | report

// The bytes that each call asks for, beside batches that send none of the calls' kinds. Rebuilding
// or copying a table of the sources shows up here, and exactly, as it wouldn't on a clock.
fn bytes_beside(batch_count: Int, calls: [LocalCall]) -> List<Int> {
  var (counter, _, _) = both_ways()
  for batch in 0..batch_count { counter.record("dip", at(0), "batch {batch}") }
  var ids = List<PatternId>()
  calls.map(call => sim.bytes_allocated(() => match call {
    :add(kinds, seconds) => ids.push(counter.add_by_source(names(kinds), seconds * 1s))
    :remove(pick) => if not ids.is_empty() { _ = counter.remove(ids.remove(Int(pick) % ids.size)) }
    :record(moves) => for (kind, machine) in moves {
      counter.record(kind.name, counter.clock else at(0), machines[machine])
    }
    :outage(gap) => counter.declare_outage((counter.clock else at(0)) + gap * 1s)
    :report => for id in ids { _ = counter.report(id) }
  }))
}

test "no call on a pattern asks for more memory beside more unrelated sources" (
  calls: List<LocalCall>,
) {
  expect bytes_beside(300, calls) == bytes_beside(600, calls)
}
