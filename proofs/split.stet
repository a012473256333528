// Proves that each source's matcher stays on track, though it's made late and shown few events.

part of split

// Whether each source's matcher is as it should be after this stream, or else isn't needed yet.
pub spec fn Split.tracks(self, stream: [Event]) -> Bool {
  0 <= @from <= stream.size and every source: Text { @tracks_source(source, stream) }
}

spec fn Split.tracks_source(self, source: Str, stream: [Event]) -> Bool {
  if @matchers.get(source) is some(matcher) {
    matcher.tracks(stream)
  } else {
    @pattern().for_source(source).arrivals(stream, @steps[0]) == 0
  }
}

pub spec fn Split.differs_only_at(self, before: Split, source: Str) -> Bool {
  @pattern() == before.pattern() and @prior_uptime == before.prior_uptime and every other: Text {
    other == source or identical(@matchers.get(other), before.matchers.get(other))
  }
}

// Whether this is the same, or else has just given a source its matcher.
pub spec fn Split.may_have_admitted(self, before: Split, source: Str) -> Bool {
  identical(self, before)
    or (@differs_only_at(before, source)
      and not before.matchers.has(source)
      and @matchers.get(source) is some(matcher)
      and matcher.is_new())
}

// Whether an event has been shown to its source's matcher, if that was waiting for it.
pub spec fn Split.leads_to(self, next: Split, source: Str, kind: Str, sighting: Sighting) -> Bool {
  if @is_waiting_for(source, kind) {
    next.differs_only_at(self, source)
      and next.matchers.has(source)
      and @matchers[source].leads_to(next.matchers[source], kind, sighting)
  } else {
    identical(next, self)
  }
}

pub proof fn admits_on_track(split: Split, next: Split, source: Str, stream: [Event]) {
  require split.tracks(stream), next.may_have_admitted(split, source)
  claim next.tracks(stream)

  prove every other: Text { next.tracks_source(other, stream) } by {
    if other == source and not split.matchers.has(source) and next.matchers.has(source) {
      matching.starts_on_track(next.matchers[source], stream)
    }
  }
}

pub proof fn stays_on_track(
  split: Split,
  next: Split,
  stream: [Event],
  longer: [Event],
  kind: Str,
  sighting: Sighting,
) {
  require split.tracks(stream), matching.extends(stream, longer, kind, sighting)
  require if longer[stream.size].source is some(source) {
    split.leads_to(next, source, kind, sighting)
      and (split.steps[0] != kind or split.matchers.has(source))
  } else {
    identical(next, split)
  }

  claim next.tracks(longer)

  prove every source: Text { next.tracks_source(source, longer) } by {
    if split.matchers.get(source) is some(matcher) {
      if longer[stream.size].source != source {
        matching.can_pass_over(matcher, stream, longer, kind, sighting)
      } else {
        // If it wasn't woken, the event would have left it as it was.
        if not matcher.is_waiting_for(kind) {
          matching.can_sleep_through(matcher, stream, kind, sighting)
        }

        matching.stays_on_track(matcher, next.matchers[source], stream, longer, kind, sighting)
      }
    } else {
      one_more_event(split.pattern().for_source(source), stream, longer)
    }
  }
}

// A source's count is exact, whether or not it has a matcher.
pub proof fn counts_the_most(split: Split, source: Str, stream: [Event]) {
  spec pattern = split.pattern().for_source(source)

  require split.tracks(stream), is_in_time_order(stream)

  claim pattern.are_the_most(stream, split.counted(source))
  claim pattern.are_prompt(stream, split.counted(source))
  claim if split.matchers.get(source) is some(matcher) { matcher.tracks(stream) }
  claim split.counted(source).size == 0 or pattern.arrivals(stream, split.steps[0]) > 0

  prove split.tracks_source(source, stream)
  if split.matchers.get(source) is some(matcher) { matching.counts_the_most(matcher, stream) }
  if pattern.arrivals(stream, split.steps[0]) == 0 { matching.has_no_occurrence(pattern, stream) }
}

pub proof fn keeps_true_totals(split: Split, stream: [Event]) {
  require split.tracks(stream)
  claim every _, matcher in split.matchers {
    matcher.count == matcher.counted.size
      and matcher.total_duration.micros() == total_time(matcher.counted)
      and 0 <= matcher.total_duration.micros() <= matcher.count * split.limit.micros()
  }
}

pub proof fn totals_the_most(split: Split, stream: [Event]) {
  require split.tracks(stream), is_in_time_order(stream)
  claim is_exact_total(split.count, split, stream)

  keeps_true_totals(split, stream)
  prove every source: Text {
    split.pattern().for_source(source).are_the_most(stream, split.counted(source))
  } by {
    counts_the_most(split, source, stream)
  }
}

proof fn total_is_within_limit(matchers: [Matcher], limit: Int) {
  require every matcher in matchers {
    0 <= matcher.total_duration.micros() <= matcher.count * limit
  }

  claim 0
    <= matchers.sum(matcher => matcher.total_duration.micros())
    <= matchers.sum(matcher => matcher.count) * limit
}
