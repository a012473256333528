// Proves that no choice of occurrences beats counting each one as soon as it ends.

import ../matcher { Sighting }
import ../rules { Event, Pattern, end_of, is_in_time_order, long_ago, start_of }

// The time of the stream's last event.
pub spec fn now(stream: [Event]) -> Int {
  if stream.size == 0 { long_ago } else { stream[stream.size - 1].time.micros() }
}

// The latest time at which a match of the steps from 0 to `step` starts, whatever the limit.
pub spec fn latest_start(pattern: Pattern, stream: [Event], step: Int) -> Int {
  if stream.size <= max(pattern.from, 0) or not 0 <= step < pattern.steps.size { return long_ago }
  earlier = stream[..stream.size - 1]
  event = stream[stream.size - 1]
  if event.kind != pattern.steps[step] or not pattern.takes(event) {
    latest_start(pattern, earlier, step)
  } else if step == 0 {
    now(stream)
  } else {
    latest_start(pattern, earlier, step - 1)
  }
}

// How many occurrences have been counted, and when the last of them ended.
pub spec data Score { count: Int, end: Int }

pub spec fn greedy(pattern: Pattern, stream: [Event]) -> Score {
  claim result.count >= 0 and result.end >= long_ago
  claim result.count > 0 or result.end == long_ago

  if stream.size <= max(pattern.from, 0) { return Score { count: 0, end: long_ago } }
  before = greedy(pattern, stream[..stream.size - 1])
  start = latest_start(pattern, stream, pattern.steps.size - 1)
  if start > before.end and now(stream) - start <= pattern.limit.micros() {
    Score { count: before.count + 1, end: now(stream) }
  } else {
    before
  }
}

// A longer match starts no later than a shorter one, and none starts in the future.
pub proof fn starts_are_ordered(pattern: Pattern, stream: [Event], step: Int) {
  require is_in_time_order(stream), step >= 0
  claim long_ago <= latest_start(pattern, stream, step + 1) <= latest_start(pattern, stream, step)
  claim long_ago <= latest_start(pattern, stream, step) <= now(stream)
  decreases stream.size

  if stream.size > 0 {
    starts_are_ordered(pattern, stream[..stream.size - 1], step)
    if step > 0 {
      starts_are_ordered(pattern, stream[..stream.size - 1], step - 1)
    }
  }
}

pub proof fn no_match_starts_later(pattern: Pattern, stream: [Event], events: [Sighting]) {
  require is_in_time_order(stream), pattern.is_match(stream, events)
  claim start_of(events) <= latest_start(pattern, stream, events.size - 1)
  decreases stream.size

  earlier = stream[..stream.size - 1]
  step = events.size - 1
  if events[step].position < earlier.size {
    no_match_starts_later(pattern, earlier, events)
    starts_are_ordered(pattern, earlier, max(step - 1, 0))
  } else if step > 0 {
    no_match_starts_later(pattern, earlier, events[..step])
  }
}

proof fn last_end_has_passed(pattern: Pattern, stream: [Event]) {
  require is_in_time_order(stream)
  claim greedy(pattern, stream).end <= now(stream)
  decreases stream.size

  if stream.size > 0 { last_end_has_passed(pattern, stream[..stream.size - 1]) }
}

// A rival choice has fewer occurrences, or else as many and ends no sooner.
pub proof fn greedy_stays_ahead(pattern: Pattern, stream: [Event], rival: [List<Sighting>]) {
  require is_in_time_order(stream), pattern.are_separate(stream, rival)
  claim rival.size <= greedy(pattern, stream).count
  claim if rival.size > 0 and rival.size == greedy(pattern, stream).count {
    greedy(pattern, stream).end <= end_of(rival[rival.size - 1])
  }

  decreases stream.size

  if rival.size == 0 { return }
  last = rival[rival.size - 1]
  others = rival[..rival.size - 1]
  earlier = stream[..stream.size - 1]

  if last[last.size - 1].position < earlier.size {
    greedy_stays_ahead(pattern, earlier, rival)
  } else {
    // The rival's last occurrence ends now. If greedy was only level with its others, then greedy
    // was free by the time that this one started, and counts one now too.
    greedy_stays_ahead(pattern, earlier, others)
    no_match_starts_later(pattern, stream, last)

    // If greedy was already ahead, it has still ended no later.
    last_end_has_passed(pattern, stream)
  }
}

// Nothing can be matched or counted until the first step's kind has come.
pub proof fn nothing_starts_early(pattern: Pattern, stream: [Event], step: Int) {
  require 0 <= pattern.from <= stream.size, pattern.steps.size > 0
  require pattern.arrivals(stream, pattern.steps[0]) == 0
  claim latest_start(pattern, stream, step) == long_ago
  claim greedy(pattern, stream).count == 0
  decreases stream.size

  if stream.size > pattern.from {
    earlier = stream[..stream.size - 1]
    nothing_starts_early(pattern, earlier, step)
    nothing_starts_early(pattern, earlier, step - 1)
    nothing_starts_early(pattern, earlier, pattern.steps.size - 1)
    nothing_starts_early(pattern, earlier, pattern.steps.size - 2)
  }
}
