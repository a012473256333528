// Proves that a Matcher, which keeps so little, counts what `greedy` does from the whole stream.

part of matcher

import ./greedy {
  greedy, greedy_stays_ahead, latest_start, no_match_starts_later, nothing_starts_early, now,
  starts_are_ordered,
}

// The partial match at a step, once any that waited for this kind has left it.
spec fn Matcher.left_at(self, step: Int, kind: Str) -> [Sighting] {
  if not 0 <= step < @steps.size or (step + 1 < @steps.size and @steps[step + 1] == kind) {
    []
  } else {
    @partials[step]
  }
}

// The partial match at a step, after `advance`.
spec fn Matcher.advanced(self, step: Int, kind: Str, sighting: Sighting) -> [Sighting] {
  if 1 <= step < @steps.size
      and @steps[step] == kind
      and sighting.time.micros() - start_of(@partials[step - 1]) <= @limit.micros() {
    @partials[step - 1] + [sighting]
  } else {
    @left_at(step, kind)
  }
}

// The same, after the event has also had its chance to start a match.
spec fn Matcher.matched(self, step: Int, kind: Str, sighting: Sighting) -> [Sighting] {
  if step == 0 and @steps[0] == kind and end_of(@recent) < sighting.time.micros() {
    [sighting]
  } else {
    @advanced(step, kind, sighting)
  }
}

// All that `see` does.
pub spec fn Matcher.leads_to(self, next: Matcher, kind: Str, sighting: Sighting) -> Bool {
  whole = @matched(@steps.size - 1, kind, sighting)
  next.steps == @steps
    and next.limit == @limit
    and next.from == @from
    and next.added_at == @added_at
    and next.source == @source
    and if whole.size > 0 {
      next.count == @count + 1
        and next.recent == whole
        and next.counted == @counted + [whole]
        and next.total_duration == @total_duration + (whole[whole.size - 1].time - whole[0].time)
        and every partial in next.partials { partial.size == 0 }
    } else {
      next.count == @count
        and next.recent == @recent
        and next.counted == @counted
        and next.total_duration == @total_duration
        and every step in 0..@steps.size { next.partials[step] == @matched(step, kind, sighting) }
    }
}

// Whether the matcher is as it should be after this stream.
pub spec fn Matcher.tracks(self, stream: [Event]) -> Bool {
  opaque
  0 <= @from <= stream.size
    and @has_counted(stream)
    and @pattern().are_prompt(stream, @counted)
    and @has_timed()
    and @partials[@steps.size - 1].size == 0
    and (every step in 0..@steps.size { @is_sound_at(step, stream) })
    and every step in 0..@steps.size { @is_best_at(step, stream) }
}

spec fn Matcher.has_counted(self, stream: [Event]) -> Bool {
  score = greedy(@pattern(), stream)
  @count == score.count
    and end_of(@recent) == score.end
    and @counted.size == @count
    and @pattern().are_separate(stream, @counted)
    and @recent == (if @counted.size == 0 { [] } else { @counted[@counted.size - 1] })
}

// The total fits between the first start and the last end, so a Duration can always hold it.
spec fn Matcher.has_timed(self) -> Bool {
  total = @total_duration.micros()
  total == total_time(@counted)
    and 0 <= total <= @counted.size * @limit.micros()
    and (@counted.size == 0 or total <= end_of(@recent) - start_of(@counted[0]))
}

// What's kept at a step is a real match, and clear of what was counted.
spec fn Matcher.is_sound_at(self, step: Int, stream: [Event]) -> Bool {
  require 0 <= step < @steps.size

  partial = @partials[step]
  partial.size == 0
    or (partial.size == step + 1
      and @pattern().is_match(stream, partial)
      and start_of(partial) > end_of(@recent))
}

// While the latest start for a step could still be counted, it's kept there, unless it has already
// got further. No other start is kept that could be counted.
spec fn Matcher.is_best_at(self, step: Int, stream: [Event]) -> Bool {
  require 0 <= step < @steps.size

  best = latest_start(@pattern(), stream, step)
  kept = start_of(@partials[step])
  kept <= best
    and if best > end_of(@recent) and now(stream) - best <= @limit.micros() {
      kept == best or (kept == long_ago and latest_start(@pattern(), stream, step + 1) == best)
    } else {
      true
    }
}

pub spec fn Matcher.is_new(self) -> Bool {
  @count == 0
    and @counted.size == 0
    and @recent.size == 0
    and @total_duration == 0s
    and every partial in @partials { partial.size == 0 }
}

// A matcher can be made at any time before its first step's kind comes.
pub proof fn starts_on_track(matcher: Matcher, stream: [Event]) {
  require matcher.is_new(), 0 <= matcher.pattern().from <= stream.size
  require matcher.pattern().arrivals(stream, matcher.steps[0]) == 0
  claim matcher.tracks(stream)

  prove every step in 0..matcher.steps.size { matcher.is_best_at(step, stream) } by {
    nothing_starts_early(matcher.pattern(), stream, step)
  }
}

// Whether `longer` is the stream with this event added, and is still in order of time.
pub spec fn extends(stream: [Event], longer: [Event], kind: Str, sighting: Sighting) -> Bool {
  longer.size == stream.size + 1
    and longer[..stream.size] == stream
    and sighting.position == stream.size
    and longer[stream.size].kind == kind
    and longer[stream.size].time == sighting.time
    and is_in_time_order(stream)
    and is_in_time_order(longer)
}

proof fn matched_is_sound(
  matcher: Matcher,
  stream: [Event],
  longer: [Event],
  kind: Str,
  sighting: Sighting,
  step: Int,
) {
  require matcher.tracks(stream),
    extends(stream, longer, kind, sighting),
    matcher.pattern().takes(longer[stream.size]),
    0 <= step < matcher.steps.size

  spec partial = matcher.matched(step, kind, sighting)
  claim partial.size == 0
    or (partial.size == step + 1
      and matcher.pattern().is_match(longer, partial)
      and start_of(partial) > end_of(matcher.recent))
}

proof fn matched_is_best(
  matcher: Matcher,
  stream: [Event],
  longer: [Event],
  kind: Str,
  sighting: Sighting,
  step: Int,
) {
  require matcher.tracks(stream),
    extends(stream, longer, kind, sighting),
    matcher.pattern().takes(longer[stream.size]),
    0 <= step < matcher.steps.size

  spec best = latest_start(matcher.pattern(), longer, step)
  spec kept = start_of(matcher.matched(step, kind, sighting))
  claim kept <= best
  claim if best > end_of(matcher.recent) and now(longer) - best <= matcher.limit.micros() {
    kept == best or (kept == long_ago and latest_start(matcher.pattern(), longer, step + 1) == best)
  }

  if step > 0 { starts_are_ordered(matcher.pattern(), stream, step - 1) }
}

pub proof fn stays_on_track(
  matcher: Matcher,
  next: Matcher,
  stream: [Event],
  longer: [Event],
  kind: Str,
  sighting: Sighting,
) {
  require matcher.tracks(stream),
    extends(stream, longer, kind, sighting),
    matcher.pattern().takes(longer[stream.size]),
    matcher.leads_to(next, kind, sighting)
  claim next.tracks(longer)

  pattern = matcher.pattern()
  last = matcher.steps.size - 1
  whole = matcher.matched(last, kind, sighting)
  matched_is_sound(matcher, stream, longer, kind, sighting, last)
  prove every events in matcher.counted { pattern.is_occurrence(longer, events) }

  stay_prompt(pattern, stream, longer, kind, sighting, matcher.counted)

  if whole.size > 0 {
    whole_is_first(matcher, stream, longer, kind, sighting)
    one_more_is_prompt(pattern, longer, matcher.counted, whole)
    one_more_is_separate(pattern, longer, matcher.counted, whole)
    prove next.has_counted(longer)
    prove next.has_timed()
    prove every step in 0..next.steps.size { next.is_best_at(step, longer) } by {
      starts_are_ordered(pattern, longer, step)
    }
  } else {
    prove every step in 0..next.steps.size { next.is_sound_at(step, longer) }

    prove every step in 0..next.steps.size { next.is_best_at(step, longer) } by {
      matched_is_best(matcher, stream, longer, kind, sighting, step)
    }
  }
}

proof fn one_more_is_separate(
  pattern: Pattern,
  stream: [Event],
  counted: [List<Sighting>],
  events: [Sighting],
) {
  require is_in_time_order(stream),
    pattern.are_separate(stream, counted),
    pattern.is_occurrence(stream, events)
  require counted.size == 0 or end_of(counted[counted.size - 1]) < start_of(events)
  claim pattern.are_separate(stream, counted + [events])
}

// A new event can only end rivals that come too late.
proof fn stay_prompt(
  pattern: Pattern,
  stream: [Event],
  longer: [Event],
  kind: Str,
  sighting: Sighting,
  counted: [List<Sighting>],
) {
  require extends(stream, longer, kind, sighting),
    pattern.are_separate(stream, counted),
    pattern.are_prompt(stream, counted)
  claim pattern.are_prompt(longer, counted)
}

// A rival that ended before this event would have made a greater count than the greatest.
proof fn whole_is_first(
  matcher: Matcher,
  stream: [Event],
  longer: [Event],
  kind: Str,
  sighting: Sighting,
) {
  spec pattern = matcher.pattern()
  spec whole = matcher.matched(matcher.steps.size - 1, kind, sighting)

  require matcher.tracks(stream), extends(stream, longer, kind, sighting), whole.size > 0
  require pattern.takes(longer[stream.size])

  claim pattern.is_first_after(longer, end_of(matcher.recent), whole)

  // The match that's kept has the latest start of all, so no rival that ends now starts later.
  matched_is_best(matcher, stream, longer, kind, sighting, matcher.steps.size - 1)
  prove every rival: List<Sighting> {
    if pattern.is_occurrence(longer, rival) and start_of(rival) > end_of(matcher.recent) {
      last_position(rival) == stream.size and start_of(rival) <= start_of(whole)
    }
  } by {
    no_match_starts_later(pattern, longer, rival)
    if last_position(rival) < stream.size {
      one_more_is_separate(pattern, stream, matcher.counted, rival)
      greedy_stays_ahead(pattern, stream, matcher.counted + [rival])
    }
  }
}

proof fn one_more_is_prompt(
  pattern: Pattern,
  stream: [Event],
  counted: [List<Sighting>],
  events: [Sighting],
) {
  spec free_after = if counted.size == 0 { long_ago } else { end_of(counted[counted.size - 1]) }

  require pattern.are_prompt(stream, counted), pattern.is_first_after(stream, free_after, events)

  claim pattern.are_prompt(stream, counted + [events])
}

pub proof fn counts_the_most(matcher: Matcher, stream: [Event]) {
  require matcher.tracks(stream), is_in_time_order(stream)
  claim matcher.pattern().are_the_most(stream, matcher.counted)
  claim matcher.count == matcher.counted.size
  claim if matcher.count > 0 {
    matcher.recent == matcher.counted[matcher.count - 1]
  } else {
    matcher.recent.size == 0
  }

  prove every rival: List<List<Sighting>> {
    if matcher.pattern().are_separate(stream, rival) { rival.size <= matcher.count }
  } by {
    greedy_stays_ahead(matcher.pattern(), stream, rival)
  }
}

pub proof fn has_no_occurrence(pattern: Pattern, stream: [Event]) {
  require is_in_time_order(stream), 0 <= pattern.from <= stream.size, pattern.steps.size > 0
  require pattern.arrivals(stream, pattern.steps[0]) == 0
  claim every rival: List<List<Sighting>> {
    if pattern.are_separate(stream, rival) { rival.size == 0 }
  }
}

pub proof fn times_the_mean(matcher: Matcher, stream: [Event]) {
  require matcher.tracks(stream)
  claim is_mean_time(matcher.mean_duration(), matcher.counted)
  claim if matcher.mean_duration() is some(mean) { 0s <= mean <= matcher.limit }
}

// An event that a matcher doesn't wait for would have left it as it was.
pub proof fn can_sleep_through(matcher: Matcher, stream: [Event], kind: Str, sighting: Sighting) {
  require matcher.tracks(stream), not matcher.is_waiting_for(kind)
  claim matcher.leads_to(matcher, kind, sighting)
}

// Another source's event leaves a matcher on track, though it isn't shown that.
pub proof fn can_pass_over(
  matcher: Matcher,
  stream: [Event],
  longer: [Event],
  kind: Str,
  sighting: Sighting,
) {
  require matcher.tracks(stream), extends(stream, longer, kind, sighting)
  require not matcher.pattern().takes(longer[stream.size])
  claim matcher.tracks(longer)

  pattern = matcher.pattern()
  stay_prompt(pattern, stream, longer, kind, sighting, matcher.counted)
}
