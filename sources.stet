// Keeps the patterns by source, and shows each event to those that its source has waiting. Its
// parts forget their lines and report on them.

part source_forgetting, source_reports, proofs/sources

import ./chance { Estimates }
import ./coincidences { Line, PatternId, Report }
import ./matcher as matching { Sighting }
import ./proofs/forgetting { last_arrival }
import ./proofs/too_few
import ./rules { Event, Pattern, is_estimate, is_in_time_order, last_position, total_time }
import ./source_census { SourceCensus }
import ./source_rules {
  are_true_lines, has_sent, is_exact_total, is_stale, is_true_line, is_true_report,
}
import ./source_waitlists { SourceWaitlists }
import ./split as splitting { Split }
import ./waitlist { Waitlist, wake }

pub type Sources {
  pub readonly splits: Map<PatternId, Split>,
  // Each pattern is under its first step's kind, which it waits for from any source.
  starters: Waitlist,
  waitlists: SourceWaitlists,
  census: SourceCensus,
}
  claim every id: PatternId {
    every kind: Text {
      @starters.has(kind, id) == (@splits.get(id) is some(split) and split.kinds.steps[0] == kind)
    }
  }
  // A source's waitlist has exactly the patterns whose matchers for it are waiting for each kind.
  claim are_listed(@waitlists, @splits)
  claim every id, split in @splits { @census.has_all(id, split.kinds) }
  claim every id: PatternId {
    every kind: Text {
      if @census.has(id, kind) {
        @splits.get(id) is some(split) and split.kinds.steps.has(kind)
      }
    }
  }

// Whether a pattern starts with this kind, or the source has a partial match that's waiting for it.
pub spec fn Sources.may_wake(self, id: PatternId, source: Str, kind: Str) -> Bool {
  @splits.get(id) is some(split)
    and (split.kinds.steps[0] == kind or split.is_waiting_for(source, kind))
}

// Whether what's kept for each pattern is true of the stream.
pub spec fn Sources.tracks(self, stream: [Event]) -> Bool {
  every id, split in @splits {
    split.tracks(stream) and has_tallied(@census, id, split.pattern(), stream)
  }
}

// Whether each match that a pattern has forgotten had run out of time by this clock.
pub spec fn Sources.forgot_only_expired(self, stream: [Event], clock: Moment?) -> Bool {
  every _, split in @splits { split.forgot_only_expired(stream, clock) }
}

pub fn Sources.new() -> Sources {
  claim result.splits.size == 0

  Sources {
    splits: Map(),
    starters: Waitlist(),
    waitlists: SourceWaitlists(),
    census: SourceCensus(),
  }
}

// Starts to count a pattern, in the events that come after `stream`.
pub fn Sources.add(
  edit self,
  id: PatternId,
  take steps: List<Text>,
  limit: Duration,
  stream: ProofOnly<List<Event>>,
  clock: ProofOnly<Moment?>,
) {
  proved require not @splits.has(id) and steps.size > 0 and limit >= 0s
  proved require @tracks(stream) and stream.size <= Int.max_value()
  proved require @forgot_only_expired(stream, clock)
  claim @tracks(stream) and @forgot_only_expired(stream, clock) and @agrees_on_others(old self, id)
  claim @splits.get(id) is some(split)
    and split.pattern()
      == Pattern { steps: old steps, limit, from: stream.size, added_at: clock, is_by_source: true }

  split = Split(steps, limit, proof_only(stream.size), clock)
  @starters.add(split.kinds.steps[0], id)
  @census.add(id, split.kinds)
  @splits[id] = split
  proof adds_on_track(old self, self, id, stream, clock)
}

// Returns false if there's no such pattern.
pub fn Sources.remove(edit self, id: PatternId, stream: ProofOnly<List<Event>>) -> Bool {
  proved require @tracks(stream)
  claim result == (old @splits).has(id) and not @splits.has(id)
  claim result or identical(self, old self)
  claim @tracks(stream) and @agrees_on_others(old self, id)

  split = @splits.swap_remove(id) else return false
  @starters.forget(split.kinds.steps, id)
  @census.remove(id, split.kinds)
  for source, _ in split.matchers {
    invariant every other: PatternId {
      every any_source: Text {
        every kind: Text {
          @waitlists.has(any_source, kind, other)
            == ((old @waitlists).has(any_source, kind, other)
              and (other != id or _rest.has(any_source)))
        }
      }
    }

    prove (old @waitlists).has(source, split.kinds.steps[0], id)
    @waitlists.forget(source, split.kinds.steps, id)
  }

  @waitlists.shrink_if_worthwhile()

  // Without this step, the proof needs the longer search.
  proof removes_on_track(old self, self, id, stream)
  true
}

// Takes the next event, if that has a source. `stream` is all the events before it.
pub fn Sources.record(
  edit self,
  source: Str,
  kind: Str,
  sighting: Sighting,
  stream: ProofOnly<List<Event>>,
) {
  spec longer = stream + [Event { kind, time: sighting.time, source }]

  proved require @tracks(stream) and matching.extends(stream, longer, kind, sighting)
  proved require @forgot_only_expired(stream, sighting.time)

  claim before wake(id: woken) { (old self).may_wake(woken, source, kind) }
  claim @tracks(longer) and @forgot_only_expired(longer, sighting.time)
  claim every id: PatternId { @splits.has(id) == (old @splits).has(id) }
  claim every id, split in @splits { split.differs_only_at((old @splits)[id], source) }

  @census.record(source, kind, sighting.time)
  @admit(source, kind)
  spec admitted = @splits
  prove every id: PatternId {
    if is_waiting(admitted, id, source, kind) { (old self).may_wake(id, source, kind) }
  }

  @show(source, kind, sighting)

  prove every id, split in @splits {
    split.tracks(longer) and split.forgot_only_expired(longer, sighting.time)
  } by {
    splitting.admits_on_track((old @splits)[id], admitted[id], source, stream)
    splitting.stays_on_track(admitted[id], split, stream, longer, kind, sighting)
  }

  prove every id, split in @splits { has_tallied(@census, id, split.pattern(), longer) } by {
    stays_tallied(old @census, @census, id, split.pattern(), stream, longer)
  }
}

// Gives a source a matcher for each pattern that starts with this kind, unless it has one.
fn Sources.admit(edit self, source: Str, kind: Str) {
  claim identical(@census, old @census)
  claim every id: PatternId { @splits.has(id) == (old @splits).has(id) }
  claim every id, split in @splits {
    split.may_have_admitted((old @splits)[id], source)
      and (split.kinds.steps[0] != kind or split.matchers.has(source))
  }

  starting = @starters.waiting_for(kind)
  for done, id in starting {
    invariant every other: PatternId { @splits.has(other) == (old @splits).has(other) }
    invariant every other, split in @splits {
      split.may_have_admitted((old @splits)[other], source)
        and (not starting[..done].has(other) or split.matchers.has(source))
    }

    invariant are_listed(@waitlists, @splits)

    if @splits[id].matchers.has(source) { continue }
    @splits[id].admit(source)
    @waitlists.add(source, kind, id)
  }
}

// Shows an event to each of its source's matchers that's waiting for its kind.
fn Sources.show(edit self, source: Str, kind: Str, sighting: Sighting) {
  claim before wake(id: woken) { is_waiting(old @splits, woken, source, kind) }
  claim identical(@census, old @census)
  claim every id: PatternId { @splits.has(id) == (old @splits).has(id) }
  claim every id, split in @splits { (old @splits)[id].leads_to(split, source, kind, sighting) }

  edit waitlist = @waitlists.get(source) else return
  woken = waitlist.waiting_for(kind)
  for done, id in woken {
    invariant every other: PatternId { @splits.has(other) == (old @splits).has(other) }
    invariant every other, split in @splits {
      if woken[..done].has(other) {
        (old @splits)[other].leads_to(split, source, kind, sighting)
      } else {
        identical(split, (old @splits)[other])
      }
    }

    invariant every other: PatternId {
      every any_kind: Text {
        waitlist.has(any_kind, other) == is_waiting(@splits, other, source, any_kind)
      }
    }

    @splits[id].see(source, edit waitlist, id, kind, sighting)
  }
}

// Whether a source's line has fewer events of some kind than the pattern has steps of that kind.
fn Sources.has_too_few(self, id: PatternId, source: Str, stream: ProofOnly<List<Event>>) -> Bool {
  proved require @splits.has(id) and @tracks(stream)
  claim result == @splits[id].pattern().for_line(source).has_too_few(stream)

  @splits[id].kinds.needed.any((kind, needed) => @census.count(id, kind, source) < needed)
}
