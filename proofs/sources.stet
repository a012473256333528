// Says what the waitlists and tallies of the patterns by source have to be, and that they stay so.

part of sources

spec fn is_listed(waitlists: Map<Text, Waitlist>, source: Str, kind: Str, id: PatternId) -> Bool {
  waitlists.get(source) is some(waitlist) and waitlist.has(kind, id)
}

spec fn is_waiting(splits: Map<PatternId, Split>, id: PatternId, source: Str, kind: Str) -> Bool {
  splits.get(id) is some(split) and split.is_waiting_for(source, kind)
}

spec fn are_listed(waitlists: Map<Text, Waitlist>, splits: Map<PatternId, Split>) -> Bool {
  every id: PatternId {
    every source: Text {
      every kind: Text {
        is_listed(waitlists, source, kind, id) == is_waiting(splits, id, source, kind)
      }
    }
  }
}

spec fn has_tallied(
  census: SourceCensus,
  id: PatternId,
  pattern: Pattern,
  stream: [Event],
) -> Bool {
  every kind in pattern.steps {
    every source: Text {
      census.sent(id, kind, source) == pattern.for_source(source).arrivals(stream, kind)
    }
  }
}

// Whether the two have the same patterns, apart from this one, and the same figures for them.
pub spec fn Sources.agrees_on_others(self, another: Sources, id: PatternId) -> Bool {
  @census.agrees_on_others(another.census, id) and every other: PatternId {
    other == id or identical(@splits.get(other), another.splits.get(other))
  }
}

proof fn stays_tallied(
  census: SourceCensus,
  next: SourceCensus,
  id: PatternId,
  pattern: Pattern,
  stream: [Event],
  longer: [Event],
) {
  require longer.size == stream.size + 1, longer[..stream.size] == stream
  require 0 <= pattern.from <= stream.size, has_tallied(census, id, pattern, stream)
  require every kind in pattern.steps {
    every source: Text {
      is_counted = longer[stream.size].kind == kind and longer[stream.size].source == source
      next.sent(id, kind, source) == census.sent(id, kind, source) + if is_counted { 1 } else { 0 }
    }
  }

  claim has_tallied(next, id, pattern, longer)
}

// An event with no source changes nothing.
pub proof fn can_pass_over(
  sources: Sources,
  stream: [Event],
  longer: [Event],
  kind: Str,
  sighting: Sighting,
) {
  require sources.tracks(stream), matching.extends(stream, longer, kind, sighting)
  require longer[stream.size].source is none
  claim sources.tracks(longer)

  prove every id, split in sources.splits {
    split.tracks(longer) and has_tallied(sources.census, id, split.pattern(), longer)
  } by {
    splitting.stays_on_track(split, split, stream, longer, kind, sighting)
    stays_tallied(sources.census, sources.census, id, split.pattern(), stream, longer)
  }
}

// Every source with an occurrence has just one line, so the lines add up to what the matchers do.
proof fn lines_add_up(lines: [Line], split: Split, stream: [Event], period: Duration) {
  require split.tracks(stream),
    is_in_time_order(stream),
    are_true_lines(lines, split, stream, period)
  claim lines.sum(line => line.count)
    == split.matchers.values().sum(matcher => matcher.counted.size)
  claim lines.sum(line => total_time(split.counted(line.source)))
    == split.matchers.values().sum(matcher => total_time(matcher.counted))
  claim every line in lines {
    if line.recent is some(example) { last_position(example) >= 0 }
  }

  prove every line in lines { line.count == split.counted(line.source).size }
  prove every source, matcher in split.matchers {
    matcher.counted.size == 0 or any line in lines { line.source == source }
  } by {
    splitting.counts_the_most(split, source, stream)
  }

  sum_by_line(lines, split, counted => counted.size)
  sum_by_line(lines, split, counted => total_time(counted))
}

proof fn sum_by_line(lines: [Line], split: Split, amount: fn([List<Sighting>]) -> Int) {
  require amount([]) == 0
  require every j in 0..lines.size {
    every i in 0..j { lines[i].source != lines[j].source }
  }

  claim lines.sum(line => amount(split.counted(line.source)))
    == split.matchers.entry_list().sum(entry => if lines.any(line => line.source == entry.key) {
      amount(entry.value.counted)
    } else {
      0
    })

  decreases lines.size

  if lines.size > 0 { sum_by_line(lines[..lines.size - 1], split, amount) }
}
