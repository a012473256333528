// Says what an occurrence is, and what a count should be, in the spec's own terms. The package's
// claims are written with these definitions, which are never compiled.

import ./chance
import ./matcher { Sighting }

pub data Event { kind: Text, time: Moment, source: Text? = none }

// An outage that only says when the log starts has no length.
pub data Outage { start: Moment, end: Moment }

// A pattern by source forgot this source, when the next event's position was this.
pub data Forgetting { source: Text, position: Int }

// `from` is the position of the first event that was recorded after the pattern was added, and
// `added_at` is what the clock was then.
pub spec data Pattern {
  steps: List<Text>,
  limit: Duration,
  from: Int,
  added_at: Moment?,
  // A pattern by source is counted as one pattern for each source, which takes only its events.
  is_by_source: Bool = false,
  source: Text? = none,
  forgettings: List<Forgetting> = [],
}

pub spec fn Pattern.for_source(self, source: Str) -> Pattern {
  Pattern { ..self, is_by_source: false, source, forgettings: [] }
}

// The same, in just the events that the source's line has: those since it was last forgotten.
pub spec fn Pattern.for_line(self, source: Str) -> Pattern {
  Pattern { ..@for_source(source), from: last_forgotten(@forgettings, source) else @from }
}

pub spec fn last_forgotten(forgettings: [Forgetting], source: Str) -> Int? {
  last = forgettings.last() else return none
  if last.source == source { return last.position }
  last_forgotten(forgettings[..forgettings.size - 1], source)
}

pub spec fn Pattern.takes(self, event: Event) -> Bool { @source is none or event.source == @source }

pub spec fn is_in_time_order(stream: [Event]) -> Bool {
  every j in 0..stream.size {
    every i in 0..j { stream[i].time <= stream[j].time }
  }
}

// Whether these are events of the stream that fill the pattern's first steps. Each has a later
// position than the one before, so no event is used twice.
pub spec fn Pattern.is_match(self, stream: [Event], events: [Sighting]) -> Bool {
  1 <= events.size <= @steps.size
    and (every step, event in events {
      max(@from, 0) <= event.position < stream.size
        and @takes(stream[event.position])
        and stream[event.position].kind == @steps[step]
        and stream[event.position].time == event.time
    })
    and every j in 0..events.size {
      every i in 0..j { events[i].position < events[j].position }
    }
}

pub spec fn Pattern.is_occurrence(self, stream: [Event], events: [Sighting]) -> Bool {
  @is_match(stream, events)
    and events.size == @steps.size
    and end_of(events) - start_of(events) <= @limit.micros()
}

// Whether these are occurrences, each of which starts after the one before has ended.
pub spec fn Pattern.are_separate(self, stream: [Event], occurrences: [List<Sighting>]) -> Bool {
  (every events in occurrences { @is_occurrence(stream, events) })
    and every j in 0..occurrences.size {
      every i in 0..j { end_of(occurrences[i]) < start_of(occurrences[j]) }
    }
}

// Whether no other choice of separate occurrences has more of them.
pub spec fn Pattern.are_the_most(self, stream: [Event], occurrences: [List<Sighting>]) -> Bool {
  @are_separate(stream, occurrences) and every rival: List<List<Sighting>> {
    if @are_separate(stream, rival) { rival.size <= occurrences.size }
  }
}

// Whether each of these was taken as soon as an occurrence had ended that was clear of the one
// before, and has the latest start of those that ended with that event.
pub spec fn Pattern.are_prompt(self, stream: [Event], occurrences: [List<Sighting>]) -> Bool {
  every i, events in occurrences {
    @is_first_after(stream, if i == 0 { long_ago } else { end_of(occurrences[i - 1]) }, events)
  }
}

pub spec fn Pattern.is_first_after(self, stream: [Event], time: Int, events: [Sighting]) -> Bool {
  every rival: List<Sighting> {
    if @is_occurrence(stream, rival) and start_of(rival) > time {
      last_position(events) < last_position(rival)
        or (last_position(events) == last_position(rival) and start_of(rival) <= start_of(events))
    }
  }
}

// The sum of the times that these occurrences took, each from its first event to its last.
pub spec fn total_time(occurrences: [List<Sighting>]) -> Int {
  occurrences.sum(events => end_of(events) - start_of(events))
}

// Whether this is their mean time, rounded down to a microsecond, or none if there aren't any.
pub spec fn is_mean_time(mean: Duration?, occurrences: [List<Sighting>]) -> Bool {
  if occurrences.size == 0 {
    mean is none
  } else {
    mean is some(duration) and duration.micros() == total_time(occurrences) / occurrences.size
  }
}

// How many events of a kind the pattern has taken since it was added.
pub spec fn Pattern.arrivals(self, stream: [Event], kind: Str) -> Int {
  if 0 <= @from <= stream.size {
    stream[@from..].count(event => event.kind == kind and @takes(event))
  } else {
    0
  }
}

// Whether each step has its kind's number of events, less one for each earlier step of that kind,
// and never below zero.
pub spec fn Pattern.has_left(self, stream: [Event], events: [Int]) -> Bool {
  events.size == @steps.size and every step, kind in @steps {
    events[step] == max(@arrivals(stream, kind) - @steps[..step].count_of(kind), 0)
  }
}

// Whether this is what chance.stet estimates from the events that a pattern has taken.
pub spec fn is_estimate(
  by_chance: F64?,
  pattern: Pattern,
  stream: [Event],
  period: Duration,
) -> Bool {
  pattern.steps.size > 0 and pattern.limit >= 0s and period >= 0s and any events: List<Int> {
    pattern.has_left(stream, events)
      and identical(by_chance, chance.expected_count(events, period, pattern.limit))
  }
}

// Whether it has taken fewer events of some kind than one occurrence needs.
pub spec fn Pattern.has_too_few(self, stream: [Event]) -> Bool {
  any kind in @steps { @arrivals(stream, kind) < @steps.count_of(kind) }
}

// Chance can't suggest an occurrence that there aren't the events for.
pub spec fn Pattern.allows_baseline(self, stream: [Event], by_chance: F64?) -> Bool {
  not @has_too_few(stream) or by_chance is none or by_chance == 0.0
}

pub proof fn one_more_event(pattern: Pattern, stream: [Event], longer: [Event]) {
  require longer.size == stream.size + 1, longer[..stream.size] == stream
  require 0 <= pattern.from <= stream.size
  claim every kind: Text {
    is_taken = longer[stream.size].kind == kind and pattern.takes(longer[stream.size])
    pattern.arrivals(longer, kind) == pattern.arrivals(stream, kind) + if is_taken { 1 } else { 0 }
  }
}

// Whether every event of a kind that the pattern has taken is more than `age` before the clock.
pub spec fn Pattern.is_quiet(
  self,
  stream: [Event],
  kind: Str,
  age: Duration,
  clock: Moment,
) -> Bool {
  every position in max(@from, 0)..stream.size {
    event = stream[position]
    if event.kind == kind and @takes(event) { clock.micros() - event.time.micros() > age.micros() }
  }
}

// The time of the latest event, or the end of the latest outage if that's later.
pub spec fn clock_after(stream: [Event], outages: [Outage]) -> Moment? {
  outage = outages.last() else return stream.last()?.time
  event = stream.last() else return outage.end
  max(event.time, outage.end)
}

// The first time that the clock had.
pub spec fn first_clock(stream: [Event], outages: [Outage]) -> Moment? {
  outage = outages.first() else return stream.first()?.time
  event = stream.first() else return outage.end
  min(event.time, outage.end)
}

// The microseconds from the clock when the pattern was added, or else from the first time that the
// clock had, to the clock now, less the outages in between.
pub spec fn Pattern.period(self, stream: [Event], outages: [Outage]) -> Int {
  start = (@added_at else first_clock(stream, outages)) else return 0
  now = clock_after(stream, outages) else return 0
  now.micros() - start.micros() - time_off(outages, start)
}

// With no outage, it runs from the last event before the pattern was added, or else from the
// stream's first, to the latest event.
pub proof fn period_without_outages(pattern: Pattern, stream: [Event]) {
  require stream.size > 0, 0 <= pattern.from <= stream.size
  require pattern.added_at == clock_after(stream[..pattern.from], [])
  claim pattern.period(stream, [])
    == (stream[stream.size - 1].time - stream[max(pattern.from - 1, 0)].time).micros()
}

// A pattern that takes every event has the same occurrences, numbers of events and period, whatever
// sources the events have.
pub proof fn sources_are_ignored(
  pattern: Pattern,
  stream: [Event],
  twin: [Event],
  outages: [Outage],
) {
  require pattern.source is none, twin.size == stream.size
  require every i, event in stream { twin[i].kind == event.kind and twin[i].time == event.time }
  claim every events: List<Sighting> {
    pattern.is_occurrence(stream, events) == pattern.is_occurrence(twin, events)
  }

  claim every kind: Text {
    pattern.arrivals(stream, kind) == pattern.arrivals(twin, kind)
  }

  claim pattern.period(stream, outages) == pattern.period(twin, outages)
}

// One source's pattern has the same occurrences and numbers of events, whatever the others send.
pub proof fn other_sources_are_ignored(
  pattern: Pattern,
  source: Str,
  stream: [Event],
  twin: [Event],
) {
  spec own = pattern.for_source(source)

  require twin.size == stream.size
  require every i, event in stream {
    twin[i] == event or (event.source != source and twin[i].source != source)
  }

  claim every events: List<Sighting> {
    own.is_occurrence(stream, events) == own.is_occurrence(twin, events)
  }

  claim every kind: Text { own.arrivals(stream, kind) == own.arrivals(twin, kind) }
}

// The microseconds that the log has been off since a time that the clock had.
pub spec fn time_off(outages: [Outage], since: Moment) -> Int {
  outages.sum(outage => if outage.start >= since {
    outage.end.micros() - outage.start.micros()
  } else {
    0
  })
}

// Times here are in microseconds, and this one is longer before any Moment than any limit lasts.
pub const long_ago = -(1 << 62)

pub spec fn start_of(events: [Sighting]) -> Int {
  if events.size == 0 { long_ago } else { events[0].time.micros() }
}

pub spec fn end_of(events: [Sighting]) -> Int {
  if events.size == 0 { long_ago } else { events[events.size - 1].time.micros() }
}

pub spec fn last_position(events: [Sighting]) -> Int {
  if events.size == 0 { -1 } else { events[events.size - 1].position }
}
