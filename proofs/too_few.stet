// Proves what follows from having too few events of some kind for a pattern's steps.

import ../matcher { Sighting }
import ../rules { Event, Pattern }

// Some step has no event left just when there are too few.
pub proof fn too_few_leaves_none(pattern: Pattern, stream: [Event], events: [Int]) {
  require pattern.has_left(stream, events)
  claim events.has(0) == pattern.has_too_few(stream)

  prove every step, kind in pattern.steps {
    pattern.steps[..step].count_of(kind) < pattern.steps.count_of(kind)
  }

  prove every kind in pattern.steps {
    pattern.arrivals(stream, kind) >= pattern.steps.count_of(kind) or events.has(0)
  } by {
    has_last_step(pattern.steps, kind)
  }
}

proof fn has_last_step(steps: [Text], kind: Text) {
  require steps.has(kind)
  claim any step in 0..steps.size {
    steps[step] == kind and steps[..step].count_of(kind) == steps.count_of(kind) - 1
  }

  decreases steps.size

  if steps[steps.size - 1] != kind { has_last_step(steps[..steps.size - 1], kind) }
}

// An occurrence has a different event for each step, so too few events hold none.
pub proof fn too_few_have_no_occurrence(pattern: Pattern, stream: [Event]) {
  require 0 <= pattern.from <= stream.size, pattern.has_too_few(stream)
  claim every events: List<Sighting> { not pattern.is_occurrence(stream, events) }

  prove every events: List<Sighting> {
    every kind in pattern.steps {
      if pattern.is_occurrence(stream, events) {
        pattern.steps.count_of(kind) <= pattern.arrivals(stream, kind)
      }
    }
  } by {
    if pattern.is_occurrence(stream, events) {
      match_has_its_events(pattern, stream, events, kind, events.size, stream.size)
    }
  }
}

// A match's first steps use as many events of a kind as they name, before any later position.
proof fn match_has_its_events(
  pattern: Pattern,
  stream: [Event],
  events: [Sighting],
  kind: Text,
  done: Int,
  end: Int,
) {
  require 0 <= pattern.from <= end <= stream.size, pattern.is_match(stream, events)
  require 0 <= done <= events.size, done == 0 or events[done - 1].position < end
  claim pattern.steps[..done].count_of(kind) <= pattern.arrivals(stream[..end], kind)
  decreases end

  if done > 0 {
    is_used = events[done - 1].position == end - 1
    match_has_its_events(
      pattern,
      stream,
      events,
      kind,
      if is_used { done - 1 } else { done },
      end - 1,
    )
  }
}
