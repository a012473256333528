// Proves that a source loses no occurrence by being forgotten, and that the time of its last event
// of each kind is enough to judge its line.

import ../matcher { Sighting }
import ../rules { Event, Pattern, is_in_time_order }
import ../source_rules { is_stale }
import ./too_few

// The time of the last event of a kind that the pattern has taken.
pub spec fn last_arrival(pattern: Pattern, stream: [Event], kind: Str) -> Moment? {
  if stream.size <= max(pattern.from, 0) { return none }
  event = stream[stream.size - 1]
  if event.kind == kind and pattern.takes(event) { return event.time }
  last_arrival(pattern, stream[..stream.size - 1], kind)
}

pub proof fn last_arrival_decides(
  pattern: Pattern,
  stream: [Event],
  kind: Str,
  age: Duration,
  clock: Moment,
) {
  spec last = last_arrival(pattern, stream, kind)

  require is_in_time_order(stream), 0 <= pattern.from <= stream.size

  claim (last is none) == (pattern.arrivals(stream, kind) == 0)
  claim pattern.is_quiet(stream, kind, age, clock)
    == if last is some(time) { clock.micros() - time.micros() > age.micros() } else { true }

  decreases stream.size

  if stream.size > pattern.from {
    last_arrival_decides(pattern, stream[..stream.size - 1], kind, age, clock)
  }
}

// Whether none of the pattern's occurrences starts before this position.
pub spec fn none_starts_before(pattern: Pattern, position: Int, stream: [Event]) -> Bool {
  opaque
  every events: List<Sighting> {
    if pattern.is_occurrence(stream, events) { events[0].position >= position }
  }
}

// Whether each event before this position that could start a match has run out of time.
pub spec fn expired_before(
  pattern: Pattern,
  position: Int,
  stream: [Event],
  clock: Moment,
) -> Bool {
  opaque
  pattern.steps.size > 0 and every earlier in max(pattern.from, 0)..min(position, stream.size) {
    event = stream[earlier]
    if event.kind == pattern.steps[0] and pattern.takes(event) {
      clock.micros() - event.time.micros() > pattern.limit.micros()
    }
  }
}

// A new event can't finish a match that has run out of time.
pub proof fn still_none_starts(pattern: Pattern, position: Int, stream: [Event], longer: [Event]) {
  require longer.size == stream.size + 1, longer[..stream.size] == stream, position <= stream.size
  require none_starts_before(pattern, position, stream)
  require expired_before(pattern, position, stream, longer[stream.size].time)
  claim none_starts_before(pattern, position, longer)
  claim expired_before(pattern, position, longer, longer[stream.size].time)
}

// So what's counted from that position on is all that there is to count.
pub proof fn later_start_loses_nothing(
  pattern: Pattern,
  later: Pattern,
  stream: [Event],
  counted: [List<Sighting>],
) {
  require later == Pattern { ..pattern, from: later.from }, pattern.from <= later.from
  require none_starts_before(pattern, later.from, stream)
  require later.are_the_most(stream, counted), later.are_prompt(stream, counted)
  claim pattern.are_the_most(stream, counted) and pattern.are_prompt(stream, counted)
}

// A stale line has no occurrence, and can have none that has already started.
pub proof fn stale_line_is_spent(
  pattern: Pattern,
  source: Str,
  stream: [Event],
  quiet_time: Duration,
  clock: Moment,
) {
  spec own = pattern.for_source(source)
  spec line = pattern.for_line(source)

  require 0 <= pattern.from <= line.from <= stream.size
  require is_stale(pattern, source, stream, quiet_time, clock)
  require none_starts_before(own, line.from, stream), expired_before(own, line.from, stream, clock)

  claim every events: List<Sighting> { not own.is_occurrence(stream, events) }
  claim none_starts_before(own, stream.size, stream)
  claim expired_before(own, stream.size, stream, clock)

  too_few.too_few_have_no_occurrence(line, stream)
}
