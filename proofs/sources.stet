// Says what the waitlists and tallies of the patterns by source have to be, and that they stay so.

part of sources

spec fn is_waiting(splits: Map<PatternId, Split>, id: PatternId, source: Str, kind: Str) -> Bool {
  splits.get(id) is some(split) and split.is_waiting_for(source, kind)
}

spec fn are_listed(waitlists: SourceWaitlists, splits: Map<PatternId, Split>) -> Bool {
  every id: PatternId {
    every source: Text {
      every kind: Text {
        waitlists.has(source, kind, id) == is_waiting(splits, id, source, kind)
      }
    }
  }
}

spec fn has_tallied(
  census: SourceCensus,
  id: PatternId,
  pattern: Pattern,
  stream: [Event],
) -> Bool {
  every kind in pattern.steps {
    every source: Text {
      census.sent(id, kind, source) == pattern.for_line(source).arrivals(stream, kind)
        and census.last(id, kind, source) == last_arrival(pattern.for_line(source), stream, kind)
    }
  }
}

// Whether the two have the same patterns, apart from this one, and the same figures for them.
pub spec fn Sources.agrees_on_others(self, another: Sources, id: PatternId) -> Bool {
  @census.agrees_on_others(another.census, id) and every other: PatternId {
    other == id or identical(@splits.get(other), another.splits.get(other))
  }
}

proof fn stays_tallied(
  census: SourceCensus,
  next: SourceCensus,
  id: PatternId,
  pattern: Pattern,
  stream: [Event],
  longer: [Event],
) {
  require longer.size == stream.size + 1, longer[..stream.size] == stream
  require every source: Text { 0 <= pattern.for_line(source).from <= stream.size }
  require has_tallied(census, id, pattern, stream)
  require every kind in pattern.steps {
    every source: Text {
      is_counted = longer[stream.size].kind == kind and longer[stream.size].source == source
      next.sent(id, kind, source)
          == census.sent(id, kind, source) + (if is_counted { 1 } else { 0 })
        and next.last(id, kind, source)
          == if is_counted and next.sent(id, kind, source) > 0 {
            some(longer[stream.size].time)
          } else {
            census.last(id, kind, source)
          }
    }
  }

  claim has_tallied(next, id, pattern, longer)
}

// A new pattern starts on track, and leaves the others so.
proof fn adds_on_track(
  sources: Sources,
  next: Sources,
  id: PatternId,
  stream: [Event],
  clock: Moment?,
) {
  require sources.tracks(stream), sources.forgot_only_expired(stream, clock)
  require next.agrees_on_others(sources, id), next.splits.has(id)
  require next.splits[id].matchers.is_empty(), next.splits[id].pattern().forgettings.size == 0
  require next.splits[id].pattern().from == stream.size
  require every kind in next.splits[id].kinds.steps {
    every source: Text { next.census.sent(id, kind, source) == 0 }
  }

  claim next.tracks(stream) and next.forgot_only_expired(stream, clock)

  splitting.starts_with_no_forgetting(next.splits[id], stream, clock)
  prove has_tallied(next.census, id, next.splits[id].pattern(), stream)
  prove every other, split in next.splits {
    other == id or has_tallied(next.census, other, split.pattern(), stream)
  }
}

// Removing a pattern leaves the others on track.
proof fn removes_on_track(sources: Sources, next: Sources, id: PatternId, stream: [Event]) {
  require sources.tracks(stream), next.agrees_on_others(sources, id), not next.splits.has(id)
  claim next.tracks(stream)
}

// An event with no source changes nothing.
pub proof fn can_pass_over(
  sources: Sources,
  stream: [Event],
  longer: [Event],
  kind: Str,
  sighting: Sighting,
) {
  require sources.tracks(stream), matching.extends(stream, longer, kind, sighting)
  require longer[stream.size].source is none, sources.forgot_only_expired(stream, sighting.time)
  claim sources.tracks(longer) and sources.forgot_only_expired(longer, sighting.time)

  prove every id, split in sources.splits {
    split.tracks(longer)
      and split.forgot_only_expired(longer, sighting.time)
      and has_tallied(sources.census, id, split.pattern(), longer)
  } by {
    splitting.stays_on_track(split, split, stream, longer, kind, sighting)
    stays_tallied(sources.census, sources.census, id, split.pattern(), stream, longer)
  }
}

// What has run out of time stays so as the clock moves on.
pub proof fn stay_expired(sources: Sources, stream: [Event], clock: Moment?, later: Moment) {
  require sources.forgot_only_expired(stream, clock), if clock is some(now) { now <= later }
  claim sources.forgot_only_expired(stream, later)
}

// The time of a line's last event of a kind says whether it has any, and whether they're all old.
proof fn tallies_tell_quiet(
  sources: Sources,
  id: PatternId,
  source: Str,
  stream: [Event],
  age: Duration,
  clock: Moment,
) {
  spec line = sources.splits[id].pattern().for_line(source)

  require sources.splits.has(id), sources.tracks(stream), is_in_time_order(stream)

  claim every kind in line.steps {
    last = sources.census.last(id, kind, source)
    (last is none) == (line.arrivals(stream, kind) == 0)
      and line.is_quiet(stream, kind, age, clock)
        == if last is some(time) { clock - time > age } else { true }
  } by {
    forgetting.last_arrival_decides(line, stream, kind, age, clock)
  }
}

// All that forgetting relies on, and keeps true.
pub spec fn Sources.is_sound(self, stream: [Event], clock: Moment) -> Bool {
  opaque
  @tracks(stream)
    and @forgot_only_expired(stream, clock)
    and is_in_time_order(stream)
    and stream.size <= Int.max_value()
}

// Whether the two have the same patterns, apart from the sources that they have forgotten.
pub spec fn Sources.is_like(self, before: Sources) -> Bool {
  @census.is_like(before.census)
    and (every id: PatternId { @splits.has(id) == before.splits.has(id) })
    and every id, split in @splits { split.is_like(before.splits[id]) }
}

spec fn Sources.agrees(self, before: Sources) -> Bool {
  @census.agrees(before.census)
    and (every id: PatternId { @splits.has(id) == before.splits.has(id) })
    and every id, split in @splits { split.agrees(before.splits[id]) }
}

proof fn agrees_soundly(sources: Sources, next: Sources, stream: [Event], clock: Moment) {
  require sources.is_sound(stream, clock), next.agrees(sources)
  claim next.is_sound(stream, clock)

  prove every id, split in next.splits {
    split.tracks(stream) and split.forgot_only_expired(stream, clock)
  } by {
    splitting.agrees_on_track(sources.splits[id], split, stream, clock)
  }

  prove every id, split in next.splits { has_tallied(next.census, id, split.pattern(), stream) }
}

// Whether one pattern has just forgotten one source.
spec fn Sources.has_dropped(
  self,
  before: Sources,
  id: PatternId,
  source: Str,
  position: Int,
) -> Bool {
  @splits.has(id)
    and before.splits.has(id)
    and @splits[id].has_dropped(before.splits[id], source, position)
    and @census.has_restarted(before.census, id, @splits[id].kinds.steps, source)
    and every other: PatternId {
      other == id or identical(@splits.get(other), before.splits.get(other))
    }
}

proof fn drops_soundly(
  sources: Sources,
  next: Sources,
  id: PatternId,
  source: Str,
  stream: [Event],
  quiet_time: Duration,
  clock: Moment,
) {
  require sources.is_sound(stream, clock), next.has_dropped(sources, id, source, stream.size)
  require is_stale(sources.splits[id].pattern(), source, stream, quiet_time, clock)
  claim next.is_sound(stream, clock)

  splitting.forgets_on_track(sources.splits[id], next.splits[id], source, stream, quiet_time, clock)
  prove has_tallied(sources.census, id, sources.splits[id].pattern(), stream)
  prove has_tallied(next.census, id, next.splits[id].pattern(), stream)
  prove every other, split in next.splits {
    has_tallied(next.census, other, split.pattern(), stream)
  }
}

spec fn is_for(estimates: Estimates, split: Split) -> Bool {
  estimates.step_count == split.kinds.steps.size and estimates.limit == split.limit
}

// A line depends only on its own source's occurrences and events.
pub proof fn kept_line_is_the_same(
  split: Split,
  next: Split,
  source: Str,
  stream: [Event],
  period: Duration,
) {
  require next.is_like(split), next.has_kept(split, source)
  claim every line: Line {
    every twin: Line {
      if line.source == source
          and twin.source == source
          and is_true_line(line, split, stream, period)
          and is_true_line(twin, next, stream, period) {
        identical(twin, line)
      }
    }
  }
}

// Every source with an occurrence has just one line, so the lines add up to what the matchers do.
proof fn lines_add_up(lines: [Line], split: Split, stream: [Event], period: Duration) {
  require split.tracks(stream),
    is_in_time_order(stream),
    are_true_lines(lines, split, stream, period)
  claim lines.sum(line => line.count)
    == split.matchers.values().sum(matcher => matcher.counted.size)
  claim lines.sum(line => total_time(split.counted(line.source)))
    == split.matchers.values().sum(matcher => total_time(matcher.counted))
  claim every line in lines {
    if line.recent is some(example) { last_position(example) >= 0 }
  }

  prove every line in lines { line.count == split.counted(line.source).size }
  prove every source, matcher in split.matchers {
    matcher.counted.size == 0 or any line in lines { line.source == source }
  } by {
    splitting.counts_the_most(split, source, stream)
  }

  sum_by_line(lines, split, counted => counted.size)
  sum_by_line(lines, split, counted => total_time(counted))
}

proof fn sum_by_line(lines: [Line], split: Split, amount: fn([List<Sighting>]) -> Int) {
  require amount([]) == 0
  require every j in 0..lines.size {
    every i in 0..j { lines[i].source != lines[j].source }
  }

  claim lines.sum(line => amount(split.counted(line.source)))
    == split.matchers.entry_list().sum(entry => if lines.any(line => line.source == entry.key) {
      amount(entry.value.counted)
    } else {
      0
    })

  decreases lines.size

  if lines.size > 0 { sum_by_line(lines[..lines.size - 1], split, amount) }
}
