// A slow, plain reading of the spec, for the other tests to compare with. It calls none of the
// package's code.

import ../rules { Event }

// With so few kinds and such short gaps, generated streams are full of repeats and ties.
pub type Kind = a | b | c
pub type Seconds = Int where 0 <= it <= 6
pub type Gap = Int where 0 <= it <= 2
pub type Steps = List<Kind> where 1 <= it.size <= 4

// Generated events come from these sources, which are in order of code points.
pub const machines: List<Text> = ["", "B", "a"]

pub type Machine = Int where 0 <= it <= 2

pub fn at(seconds: Int) -> Moment { Moment.from_seconds(seconds) }

pub fn names(kinds: [Kind]) -> List<Text> { kinds.map(kind => "{kind.name}") }

// Reads a stream such as "dip@0 alarm@5", whose times are in seconds. "dip@0/A" is from source A,
// and "dip@0/" is from the source whose text is empty.
pub fn events(text: Str) -> List<Event> {
  text.words().map(word => {
    (event, source) = word.cut('/')
    (kind, seconds) = event.cut('@')
    Event { kind, time: at(seconds?.to_int() else panic("{word} has no time")), source }
  })
}

// The greatest number of occurrences that don't overlap in time. It tries every first and last
// event, and doesn't assume that any choice is better than another.
pub fn greatest_count(steps: [Text], limit: Duration, stream: [Event]) -> Int {
  // most[i] is the answer for the events from i on.
  var most = List.filled(stream.size + 1, 0)
  for first in reverse 0..stream.size {
    most[first] = most[first + 1]
    for last in first..stream.size {
      if stream[last].time - stream[first].time > limit { break }
      if not has_in_order(stream[first..=last], steps) { continue }
      next = stream.find_where(event => event.time > stream[last].time) else stream.size
      most[first] = max(most[first], 1 + most[next])
    }
  }

  most[0]
}

// The positions of the first and last events of each occurrence that's counted. Each event ends one
// if it can, from the latest start that will do.
pub fn counted_spans(steps: [Text], limit: Duration, stream: [Event]) -> List<(Int, Int)> {
  var spans = List<(Int, Int)>()
  for last in 0..stream.size {
    for first in reverse 0..=last {
      if stream[last].time - stream[first].time > limit { break }
      if spans.any(span => stream[span.1].time >= stream[first].time) { break }
      if has_in_order(stream[first..=last], steps) {
        spans.push((first, last))
        break
      }
    }
  }

  spans
}

// The mean time that the occurrences with these spans took, or none if there aren't any.
pub fn mean_time(spans: [(Int, Int)], stream: [Event]) -> Duration? {
  if spans.is_empty() { return none }
  spans.sum(span => (stream[span.1].time - stream[span.0].time).micros()) / spans.size * 1us
}

fn has_in_order(stream: [Event], steps: [Text]) -> Bool {
  step = steps.first() else return true
  found = stream.find_where(event => event.kind == step) else return false
  has_in_order(stream[found + 1..], steps[1..])
}

expect greatest_count(["a", "b"], 2s, events("a@0 a@2 b@3 a@3 b@4 a@5 b@7")) == 2
expect counted_spans(["a", "b"], 5s, events("a@0 a@2 b@3 a@3 b@4 a@5 b@7")) == [(1, 2), (5, 6)]

// The number of events that each step takes for the baseline: those of its kind that are left once
// each earlier step has taken one away.
pub fn events_left(steps: [Text], stream: [Event]) -> List<Int> {
  var left = stream.map(event => event.kind), numbers = List<Int>()
  for step in steps {
    numbers.push(left.count(kind => kind == step))
    if left.find(step) is some(taken) { _ = left.remove(taken) }
  }

  numbers
}

expect events_left(["a", "b", "a", "b", "b"], events("a@0 b@0 a@0 a@0")) == [3, 1, 2, 0, 0]

// The number of ways to give each step an event of its kind, in any order, with none used twice.
pub fn ways_to_fill(steps: [Text], kinds: [Text]) -> Int {
  step = steps.first() else return 1
  var ways = 0
  for used, kind in kinds {
    if kind == step {
      ways += ways_to_fill(steps[1..], kinds[..used] + kinds[used + 1..])
    }
  }

  ways
}

expect ways_to_fill(["a", "b", "a"], ["a", "a", "a", "b", "b", "c"]) == 12

// Something that a counter accepted: an event of some kind, or with none, the end of an outage.
pub data Entry { kind: Text?, time: Moment, source: Text? = none }

pub fn clock_of(log: [Entry]) -> Moment? { log.map(entry => entry.time).max() }

pub fn events_of(log: [Entry]) -> List<Event> {
  log.filter_map(entry => Event { kind: try entry.kind, time: entry.time, source: entry.source })
}

// The baseline's period, for a pattern that was added after the log's first `from` entries.
pub fn period_of(log: [Entry], from: Int) -> Duration {
  now = clock_of(log) else return 0s
  var period = now - (clock_of(log[..from]) else log[0].time)
  for index in from..log.size {
    if log[index].kind is none and clock_of(log[..index]) is some(start) {
      period -= log[index].time - start
    }
  }

  period
}

// The stream as one source's line sees it. Every other event keeps its position, and is unrelated.
pub fn seen_by(source: Str, stream: [Event]) -> List<Event> {
  stream.map(event => Event {
    kind: if event.source == source { event.kind } else { "unrelated" },
    time: event.time,
  })
}

// Whether forgetting drops the line that has these events, which are all of the pattern's kinds.
pub fn is_dropped(
  steps: [Text],
  limit: Duration,
  line: [Event],
  quiet_time: Duration,
  clock: Moment,
) -> Bool {
  last = line.last() else return false
  has_too_few =
    steps.any(kind => line.count(event => event.kind == kind) < steps.count(step => step == kind))

  // Dropping it would lose an occurrence if the later steps could still make one, by all coming
  // now.
  finished = line + steps[1..].map(kind => Event { kind, time: clock })
  has_too_few and clock - last.time > quiet_time and greatest_count(steps, limit, finished) == 0
}
