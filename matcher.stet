// Counts the occurrences of one pattern.
//
// The most occurrences fit in when each is counted as soon as it ends, so that's what a Matcher
// does. Of two partial matches that have reached the same step, the one that started later has more
// time left, so only that one is kept.

part proofs/matcher

import ./rules {
  Event, Pattern, end_of, is_in_time_order, is_mean_time, last_position, long_ago, start_of,
  total_time,
}

// One event of a match. Its position is the number of events that were recorded before it.
pub data Sighting { position: Int, time: Moment }

pub type Matcher {
  pub readonly steps: List<Text>,
  pub readonly limit: Duration,
  // partials[i] has matched steps 0 to i and waits for the next, or else it's empty.
  partials: List<List<Sighting>>,
  pub readonly count: Int = 0,
  // The counted occurrences don't overlap, so their total is no longer than the stream.
  pub readonly total_duration: Duration = 0s,
  // The occurrence that was counted last, which is empty until there is one.
  pub readonly recent: List<Sighting> = [],
  // For the claims: the position of the pattern's first event, the clock when it was added, the one
  // source that it takes, if any, and all that has been counted.
  from: ProofOnly<Int>,
  added_at: ProofOnly<Moment?>,
  source: ProofOnly<Text?>,
  pub readonly counted: ProofOnly<List<List<Sighting>>> = proof_only([]),
}
  claim @steps.size >= 1 and @partials.size == @steps.size and @limit >= 0s

pub spec fn Matcher.pattern(self) -> Pattern {
  Pattern { steps: @steps, limit: @limit, from: @from, added_at: @added_at, source: @source }
}

// `from` is the position of the first event that was recorded after the pattern was added, or last
// forgot the source.
pub fn Matcher.new(
  take steps: List<Text>,
  limit: Duration,
  from: ProofOnly<Int>,
  added_at: ProofOnly<Moment?>,
  source: Str? = none,
) -> Matcher {
  require not steps.is_empty(), limit >= 0s

  partials = List.filled(steps.size, List<Sighting>())
  Matcher { steps, limit, partials, from, added_at, source: proof_only(source) }
}

// Whether an event of this kind could start a match or move one on. A partial match that has run
// out of time still waits, until the next event of its kind drops it.
pub fn Matcher.waits_for(self, kind: Str) -> Bool {
  claim result == @is_waiting_for(kind)

  if @steps[0] == kind { return true }
  for step in 1..@steps.size {
    if not @partials[step - 1].is_empty() and @steps[step] == kind { return true }
  }

  false
}

pub spec fn Matcher.is_waiting_for(self, kind: Str) -> Bool {
  @steps[0] == kind
    or any step in 1..@steps.size { @partials[step - 1].size > 0 and @steps[step] == kind }
}

// Whether this event is the one that left a partial match waiting at this step.
pub fn Matcher.has_just_reached(self, step: Int, sighting: Sighting) -> Bool {
  require 1 <= step < @steps.size

  @partials[step - 1].last() is some(last) and last.position == sighting.position
}

// Takes the next event, which mustn't be older than the one before. Events that the matcher doesn't
// wait for can be left out.
pub fn Matcher.see(edit self, kind: Str, sighting: Sighting) {
  claim (old self).leads_to(self, kind, sighting)

  @advance(kind, sighting)
  if @steps[0] == kind and @is_free_at(sighting.time) {
    @partials[0].clear()
    @partials[0].push(sighting)
  }

  if not @partials[@steps.size - 1].is_empty() { @count_occurrence() }
}

// Moves on each partial match that waits for this kind, or drops it if its time has run out. One
// that moves replaces any that was a step ahead, since it started no earlier.
fn Matcher.advance(edit self, kind: Str, sighting: Sighting) {
  claim identical(self, Matcher { ..old self, partials: @partials })
  claim every step in 0..@steps.size {
    @partials[step] == (old self).advanced(step, kind, sighting)
  }

  // Going backward keeps one event from filling two steps of the same kind.
  for step in reverse 1..@steps.size {
    invariant every i in 0..step - 1 { @partials[i] == (old @partials)[i] }
    invariant @partials[step - 1] == (old self).left_at(step - 1, kind)

    // The later steps are done.
    invariant every i in step..@steps.size {
      @partials[i] == (old self).advanced(i, kind, sighting)
    }

    if @partials[step - 1].is_empty() or @steps[step] != kind { continue }
    if sighting.time - @partials[step - 1][0].time <= @limit {
      @partials.swap(step - 1, step)
      @partials[step].push(sighting)
    }

    @partials[step - 1].clear()
  }
}

// Whether an occurrence that starts at this time would be clear of those that were counted.
fn Matcher.is_free_at(self, time: Moment) -> Bool {
  @recent.is_empty() or @recent[@recent.size - 1].time < time
}

fn Matcher.count_occurrence(edit self) {
  proved require not @partials[@steps.size - 1].is_empty()

  swap(edit @recent, edit @partials[@steps.size - 1])
  @count += 1
  @counted = proof_only(@counted + [@recent])
  @total_duration += @recent[@recent.size - 1].time - @recent[0].time

  // Every other partial match overlaps this occurrence.
  for edit partial in @partials { partial.clear() }
}

pub fn Matcher.mean_duration(self) -> Duration? {
  if @count == 0 { none } else { @total_duration / @count }
}

pub fn Matcher.example(self) -> List<Sighting>? {
  if @recent.is_empty() { none } else { @recent }
}
