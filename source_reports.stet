// Works out the count, the lines and the report of a pattern by source.

part of sources

// Returns none if there's no such pattern.
pub fn Sources.count(self, id: PatternId, stream: ProofOnly<List<Event>>) -> Int? {
  proved require @tracks(stream) and is_in_time_order(stream)
  claim result == @splits.get(id)?.count
  claim if result is some(count) { is_exact_total(count, @splits[id], stream) }

  split = try @splits.get(id)
  proof splitting.totals_the_most(split, stream)
  split.count
}

// `period` is how long the log has been on since the pattern was added.
pub fn Sources.report(
  self,
  id: PatternId,
  period: Duration,
  stream: ProofOnly<List<Event>>,
) -> Report {
  proved require @splits.has(id) and period >= 0s and @tracks(stream) and is_in_time_order(stream)
  claim result.id == id and is_true_report(result, @splits[id], stream, period)

  split = @splits[id]
  lines = @lines(id, period, stream)
  latest = counted_last(lines)
  has_baseline = chance.has_estimate(split.kinds.steps.size, period, split.limit)
  proof splitting.keeps_true_totals(split, stream)
  proof splitting.totals_the_most(split, stream)
  proof lines_add_up(lines, split, stream, period)
  prove split.matchers.values().sum(matcher => matcher.total_duration.micros())
    == lines.sum(line => total_time(split.counted(line.source)))
  prove split.count == lines.sum(line => line.count)
  Report {
    id,
    steps: split.kinds.steps,
    limit: split.limit,
    count: split.count,
    typical_duration: split.mean_duration(),
    recent: latest?.recent,
    by_chance: if has_baseline { lines.filter_map(line => line.by_chance).sum() } else { none },
    is_by_source: true,
    recent_source: latest?.source,
    lines,
  }
}

// The line whose example was counted last, if any has one. Times can tie, and positions can't.
fn counted_last(lines: [Line]) -> read Line? {
  proved require every line in lines {
    if line.recent is some(example) { last_position(example) >= 0 }
  }

  claim if result is some(latest) {
    latest.recent is some(example)
      and (any line in lines { identical(line, latest) })
      and every line in lines { last_position(line.recent else []) <= last_position(example) }
  } else {
    every line in lines { line.recent is none }
  }

  latest = try lines.max_by(line => line.recent?.last()?.position else -1)
  if latest.recent is none { none } else { latest }
}

fn Sources.lines(
  self,
  id: PatternId,
  period: Duration,
  stream: ProofOnly<List<Event>>,
) -> List<Line> {
  proved require @splits.has(id) and period >= 0s and @tracks(stream) and is_in_time_order(stream)
  claim are_true_lines(result, @splits[id], stream, period)

  senders = @census.senders(id, @splits[id].kinds).into_list()
  var lines = List<Line>(), estimates = estimates_for(@splits[id], period)
  for done, source in senders {
    invariant estimates.period == period and is_for(estimates, @splits[id])
    invariant lines.size == done and every index, line in lines {
      line.source == senders[index]
        and line.count >= 0
        and is_true_line(line, @splits[id], stream, period)
    }

    lines.push(@line_of(id, source, edit estimates, stream))
  }

  prove every source: Text {
    has_sent(@splits[id].pattern(), source, stream) == senders.has(source)
  }

  lines.sort_by(line => (-line.count, line.source[..]))
  lines
}

pub fn Sources.line(
  self,
  id: PatternId,
  source: Str,
  period: Duration,
  stream: ProofOnly<List<Event>>,
) -> Line? {
  proved require @splits.has(id) and period >= 0s and @tracks(stream) and is_in_time_order(stream)
  claim (result is not none) == has_sent(@splits[id].pattern(), source, stream)
  claim if result is some(line) {
    line.source == source and is_true_line(line, @splits[id], stream, period)
  }

  if not @census.has_sender(id, @splits[id].kinds, source) { return none }
  var estimates = estimates_for(@splits[id], period)
  @line_of(id, source, edit estimates, stream)
}

fn Sources.line_of(
  self,
  id: PatternId,
  source: Str,
  edit estimates: Estimates,
  stream: ProofOnly<List<Event>>,
) -> Line {
  proved require @splits.has(id) and @tracks(stream) and is_in_time_order(stream)
  proved require is_for(estimates, @splits[id])
  claim result.source == source
    and result.count >= 0
    and is_true_line(result, @splits[id], stream, estimates.period)

  split = @splits[id]
  by_chance = @baseline_of(id, source, edit estimates, stream)
  proof splitting.counts_the_most(split, source, stream)
  if split.matchers.get(source) is some(matcher) {
    proof matching.counts_the_most(matcher, stream)
    proof matching.times_the_mean(matcher, stream)
    typical_duration = matcher.mean_duration()
    Line { source, count: matcher.count, typical_duration, recent: matcher.example(), by_chance }
  } else {
    Line { source, count: 0, typical_duration: none, recent: none, by_chance }
  }
}

fn Sources.baseline_of(
  self,
  id: PatternId,
  source: Str,
  edit estimates: Estimates,
  stream: ProofOnly<List<Event>>,
) -> F64? {
  spec line = @splits[id].pattern().for_line(source)

  proved require @splits.has(id) and @tracks(stream) and is_for(estimates, @splits[id])
  claim is_estimate(result, line, stream, estimates.period) and line.allows_baseline(stream, result)

  // Only a source that has sent an event for each step costs any time or memory for each step.
  if @has_too_few(id, source, stream) {
    prove @events_left(id, source, stream).has(0)
    return estimates.with_too_few
  }

  estimates.get(@events_left(id, source, stream))
}

// How many of a line's events each step has to choose from.
fn Sources.events_left(
  self,
  id: PatternId,
  source: Str,
  stream: ProofOnly<List<Event>>,
) -> List<Int> {
  spec line = @splits[id].pattern().for_line(source)

  proved require @splits.has(id) and @tracks(stream)
  claim line.has_left(stream, result) and result.has(0) == line.has_too_few(stream)

  kinds = @splits[id].kinds
  events = kinds.events_left(@census.events(id, kinds, source))
  proof too_few.too_few_leaves_none(line, stream, events)
  events
}

fn estimates_for(split: Split, period: Duration) -> Estimates {
  proved require period >= 0s
  claim result.period == period and is_for(result, split)

  Estimates(split.kinds.steps.size, period, split.limit)
}
