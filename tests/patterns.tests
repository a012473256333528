// Adding and removing patterns, what's refused, and a plain pattern's report.

import ../coincidences { Counter, OutOfOrder, PatternId, Sighting }
import ../rules { Event }
import ./helpers { play, report_of }
import ./model { Gap, Kind, Seconds, Steps, at, counted_spans, names }

test "patterns that share events are each counted in full" {
  var counter = Counter()
  whole = counter.add(["dip", "alarm", "restart"], 10m)
  twin = counter.add(["dip", "alarm", "restart"], 10m)
  part = counter.add(["dip", "alarm"], 10m)
  play(edit counter, "dip@0 door@5 alarm@60 restart@300 dip@1000 alarm@1100 restart@1601")
  expect counter.count(whole) == 1 and counter.count(twin) == 1 and counter.count(part) == 2
}

test "a pattern counts only the events that come after it's added" {
  var counter = Counter()
  early = counter.add(["a", "b"], 10s)
  play(edit counter, "a@0")
  late = counter.add(["a", "b"], 10s)
  play(edit counter, "b@1 a@2 b@3")
  expect counter.count(early) == 2 and counter.count(late) == 1
}

test "a removed pattern's id never names another" {
  var counter = Counter()
  gone = counter.add(["a"], 0s)
  expect counter.remove(gone)
  next = counter.add(["a"], 0s)
  expect counter.count(gone) is none and not counter.remove(gone) and counter.count(next) == 0
}

test "a bad pattern or a late event is refused, and changes nothing" {
  var counter = Counter()
  _ = counter.add(["a", "b"], 10s)
  play(edit counter, "a@5")
  before = copy counter
  expect counter.add([], 1s) fails :no_steps
  expect counter.add(["a"], -1us) fails :negative_limit
  expect counter.record("b", at(4)) fails OutOfOrder { .. }
  expect counter.reports() == before.reports() and counter.latest == before.latest
  expect counter.plain.waitlist == before.plain.waitlist
  expect counter.plain.census == before.plain.census and counter.periods == before.periods
  expect counter.events_recorded == 1 and counter.patterns_added == 1
  play(edit counter, "b@5")
  expect counter.reports()[0].count == 1
}

test "a refusal says what was wrong" {
  var counter = Counter(), messages = List<Text>()
  play(edit counter, "a@5")
  _ = counter.add([], 1s) catch e { messages.push("{e}") }
  _ = counter.add(["a"], -1us) catch e { messages.push("{e}") }
  counter.record("a", at(4)) catch e { messages.push("{e}") }
  expect messages == [
    "a pattern needs at least one step",
    "a pattern's time limit can't be negative",
    "an event at 1970-01-01T00:00:04.000Z is older than the clock, at 1970-01-01T00:00:05.000Z",
  ]
}

test "kinds are the same only if their text is exactly the same" {
  var counter = Counter()
  kinds = ["", " ", "a", "A", "a "]
  for kind in kinds { _ = counter.add([kind], 0s) }
  for second, kind in kinds { counter.record(kind, at(second)) }
  expect counter.reports().map(report => report.count) == [1, 1, 1, 1, 1]
}

test "a report has no duration or example until something is counted" {
  var counter = Counter()
  id = counter.add(["a", "b"], 10s)
  play(edit counter, "a@0")
  report = report_of(counter, id)
  expect report.steps == ["a", "b"] and report.limit == 10s and report.count == 0
  expect report.typical_duration is none and report.recent is none
}

test "a report has the mean of the tightest durations, and the last occurrence" {
  var counter = Counter()
  id = counter.add(["a", "b"], 10s)
  play(edit counter, "a@0 a@3 b@4 a@10 x@11 b@14 b@15 a@20")
  report = report_of(counter, id)
  expect report.count == 2 and report.typical_duration == 2.5s
  expect report.recent?.map(event => (event.position, event.time)) == [(3, at(10)), (5, at(14))]
}

test "an occurrence can span all of time" {
  var counter = Counter()
  all_time = Duration.from_seconds(Int.max_value())
  id = counter.add(["a", "b"], all_time)
  counter.record("a", at(0) - all_time)
  counter.record("b", at(0) + all_time)
  expect report_of(counter, id).typical_duration == all_time
}

test "reports keep the order that the patterns were added in" {
  var counter = Counter()
  ids = ["a", "b", "c", "d"].map(kind => counter.add([kind], 1s))
  expect counter.remove(ids[0]) and counter.report(ids[0]) is none
  expect counter.reports().map(report => report.id) == ids[1..]
}

test "reports keep that order when many patterns have come and gone" {
  var counter = Counter(), kept = List<PatternId>()
  for round in 0..300 {
    kept.push(counter.add(["a"], 1s))
    if round % 3 == 2 { expect counter.remove(kept.remove(round * 7 % kept.size)) }
  }

  expect counter.reports().map(report => report.id) == kept
}

test "each example is the soonest and tightest occurrence after the one before" (
  steps: Steps,
  limit: Seconds,
  moves: List<(Kind, Gap)>,
) {
  var counter = Counter(), stream = List<Event>(), now = at(0), examples = List<List<Sighting>>()
  id = counter.add(names(steps), limit * 1s)
  for (kind, gap) in moves {
    now += gap * 1s
    stream.push(Event { kind: kind.name, time: now })
    counter.record(kind.name, now)
    if report_of(counter, id).recent is some(example) { examples.push_unique(example) }
  }

  var total = 0s
  for index, example in examples {
    expect example.map(event => stream[event.position].kind) == names(steps)
    expect example.all(event => event.time == stream[event.position].time)
    for step in 1..steps.size { expect example[step - 1].position < example[step].position }
    expect index == 0 or examples[index - 1][steps.size - 1].time < example[0].time
    duration = example[steps.size - 1].time - example[0].time
    expect duration <= limit * 1s
    total += duration
  }

  report = report_of(counter, id)
  expect report.count == examples.size
  expect examples.is_empty() or report.typical_duration == total / examples.size
  expect examples.map(example => (example[0].position, example[steps.size - 1].position))
    == counted_spans(names(steps), limit * 1s, stream)
}
