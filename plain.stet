// Keeps the plain patterns, which take every event whatever its source, and shows each event to
// those that are waiting for it.

part proofs/plain

import ./census { Census }
import ./chance
import ./coincidences { PatternId, Report }
import ./kinds { Kinds }
import ./matcher as matching { Matcher, Sighting }
import ./plain_rules { is_exact_count, is_true_plain_report }
import ./proofs/too_few
import ./rules { Event, Pattern, is_in_time_order }
import ./waitlist { Waitlist, is_listed_exactly, wake }

pub type PlainPatterns {
  pub readonly matchers: Map<PatternId, Matcher>,
  waitlist: Waitlist,
  census: Census,
}
  claim every _, matcher in @matchers { matcher.pattern().source is none }
  // The waitlist has exactly the patterns that are waiting for each kind.
  claim every id, matcher in @matchers { is_listed_exactly(@waitlist, id, matcher) }
  claim every id: PatternId {
    @matchers.has(id) or every kind: Text { not @waitlist.has(kind, id) }
  }
  // The census has the patterns and the kinds that they name, and nothing else.
  claim every id: PatternId { @census.has(id) == @matchers.has(id) }
  claim every kind: Text { @census.steps_naming(kind) == steps_naming(@matchers, kind) }

// Whether a pattern starts with this kind, or has a partial match that's waiting for it.
pub spec fn PlainPatterns.may_wake(self, id: PatternId, kind: Str) -> Bool {
  @matchers.get(id) is some(matcher) and matcher.is_waiting_for(kind)
}

// Whether what's kept for each pattern is true of the stream.
pub spec fn PlainPatterns.tracks(self, stream: [Event]) -> Bool {
  every id, matcher in @matchers {
    matcher.tracks(stream) and @census.tracks(id, matcher.pattern(), stream)
  }
}

// Whether the two have the same matchers, apart from this pattern's.
pub spec fn PlainPatterns.agrees_on_others(self, another: PlainPatterns, id: PatternId) -> Bool {
  every other: PatternId {
    other == id or identical(@matchers.get(other), another.matchers.get(other))
  }
}

pub fn PlainPatterns.new() -> PlainPatterns {
  claim result.matchers.size == 0

  PlainPatterns { matchers: Map(), waitlist: Waitlist(), census: Census() }
}

// Starts to count a pattern, in the events that come after `stream`.
pub fn PlainPatterns.add(
  edit self,
  id: PatternId,
  take steps: List<Text>,
  limit: Duration,
  stream: ProofOnly<List<Event>>,
  clock: ProofOnly<Moment?>,
) {
  proved require not @matchers.has(id) and steps.size > 0 and limit >= 0s
  proved require @tracks(stream) and stream.size <= Int.max_value()
  claim @tracks(stream) and @agrees_on_others(old self, id)
  claim @matchers.get(id) is some(matcher)
    and matcher.pattern() == Pattern { steps: old steps, limit, from: stream.size, added_at: clock }

  @waitlist.add(steps[0], id)
  @census.add(id, steps)
  @matchers[id] = Matcher(steps, limit, proof_only(stream.size), clock)
  proof matching.starts_on_track(@matchers[id], stream)
  prove every other, kept in old @matchers { @census.tracks(other, kept.pattern(), stream) } by {
    census.stays_on_track(old @census, @census, other, kept.pattern(), stream)
  }

  prove @census.tracks(id, @matchers[id].pattern(), stream)
}

// Returns false if there's no such pattern.
pub fn PlainPatterns.remove(edit self, id: PatternId, stream: ProofOnly<List<Event>>) -> Bool {
  proved require @tracks(stream)
  claim result == (old @matchers).has(id) and not @matchers.has(id)
  claim result or identical(self, old self)
  claim @tracks(stream) and @agrees_on_others(old self, id)

  matcher = @matchers.swap_remove(id) else return false
  @waitlist.forget(matcher.steps, id)
  @census.remove(id, matcher.steps)
  prove every other, kept in @matchers { @census.tracks(other, kept.pattern(), stream) } by {
    names_its_steps(@matchers, other)
    census.stays_on_track(old @census, @census, other, kept.pattern(), stream)
  }

  true
}

// Takes the next event. `stream` is all the events before it, and `longer` ends with it.
pub fn PlainPatterns.record(
  edit self,
  kind: Str,
  sighting: Sighting,
  stream: ProofOnly<List<Event>>,
  longer: ProofOnly<List<Event>>,
) {
  proved require @tracks(stream) and matching.extends(stream, longer, kind, sighting)

  claim before wake(id: woken) { (old self).may_wake(woken, kind) }
  claim @tracks(longer)
  claim every id: PatternId { @matchers.has(id) == (old @matchers).has(id) }
  claim every id, matcher in @matchers {
    before = (old @matchers)[id]
    before.leads_to(matcher, kind, sighting) and matcher.pattern() == before.pattern()
  }

  @census.record(kind)
  prove every id, matcher in @matchers { @census.tracks(id, matcher.pattern(), longer) } by {
    rules.one_more_event(matcher.pattern(), stream, longer)
  }

  woken = @waitlist.waiting_for(kind)
  for done, id in woken {
    invariant every other, matcher in @matchers {
      (old @matchers).get(other) is some(before)
        and if woken[..done].has(other) {
          before.leads_to(matcher, kind, sighting)
        } else {
          identical(matcher, before)
        }
    }

    invariant every other: PatternId { @matchers.has(other) == (old @matchers).has(other) }
    invariant every any_kind: Text {
      steps_naming(@matchers, any_kind) == steps_naming(old @matchers, any_kind)
    }

    invariant every other, matcher in @matchers { is_listed_exactly(@waitlist, other, matcher) }
    invariant every other: PatternId {
      @matchers.has(other) or every any_kind: Text { not @waitlist.has(any_kind, other) }
    }

    wake(edit @matchers[id], edit @waitlist, id, kind, sighting)
  }

  prove every id, matcher in @matchers {
    before = (old @matchers)[id]
    before.leads_to(matcher, kind, sighting)
      and matcher.tracks(longer)
      and matcher.pattern() == before.pattern()
  } by {
    before = (old @matchers)[id]
    if not woken.has(id) { matching.can_sleep_through(before, stream, kind, sighting) }
    matching.stays_on_track(before, matcher, stream, longer, kind, sighting)
  }
}

// Returns none if there's no such pattern.
pub fn PlainPatterns.count(self, id: PatternId, stream: ProofOnly<List<Event>>) -> Int? {
  proved require @tracks(stream) and is_in_time_order(stream)
  claim result == @matchers.get(id)?.count
  claim if result is some(count) { is_exact_count(count, @matchers[id], stream) }

  matcher = try @matchers.get(id)
  proof matching.counts_the_most(matcher, stream)
  matcher.count
}

// `period` is how long the log has been on since the pattern was added.
pub fn PlainPatterns.report(
  self,
  id: PatternId,
  period: Duration,
  stream: ProofOnly<List<Event>>,
) -> Report {
  proved require @matchers.has(id) and period >= 0s and @tracks(stream) and is_in_time_order(stream)
  claim result.id == id and is_true_plain_report(result, @matchers[id], stream, period)

  matcher = @matchers[id]
  proof matching.counts_the_most(matcher, stream)
  proof matching.times_the_mean(matcher, stream)
  events = Kinds(matcher.steps).events_left(@census.events(id, matcher.steps))
  proof too_few.too_few_leaves_none(matcher.pattern(), stream, events)
  Report {
    id,
    steps: matcher.steps,
    limit: matcher.limit,
    count: matcher.count,
    typical_duration: matcher.mean_duration(),
    recent: matcher.example(),
    by_chance: chance.expected_count(events, period, matcher.limit),
  }
}
