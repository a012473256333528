// Keeps the patterns by source, and shows each event to those that its source has waiting.

import ./chance
import ./coincidences { Line, PatternId, Report }
import ./matcher { Sighting }
import ./source_census { SourceCensus }
import ./split { Split }
import ./waitlist { Waitlist }

pub type Sources {
  pub readonly splits: Map<PatternId, Split>,
  // Each pattern is under its first step's kind, which it waits for from any source.
  starters: Waitlist,
  // A source has one while some pattern has a matcher for it.
  waitlists: Map<Text, Waitlist>,
  census: SourceCensus,
}

pub fn Sources.new() -> Sources {
  Sources { splits: Map(), starters: Waitlist(), waitlists: Map(), census: SourceCensus() }
}

pub fn Sources.add(edit self, id: PatternId, take split: Split) {
  @starters.add(split.steps[0], id)
  @census.add(id, split.steps)
  @splits[id] = split
}

// Returns false if there's no such pattern.
pub fn Sources.remove(edit self, id: PatternId) -> Bool {
  split = @splits.swap_remove(id) else return false
  @starters.forget(split.steps, id)
  @census.remove(id, split.steps)
  for source, _ in split.matchers {
    @waitlists[source].forget(split.steps, id)
    if @waitlists[source].is_empty() { @waitlists.swap_remove(source) }
  }

  // A map keeps the room of the entries that it has lost.
  if not split.matchers.is_empty() { @waitlists.shrink_to_fit() }
  true
}

pub fn Sources.record(edit self, source: Str, kind: Str, sighting: Sighting) {
  @census.record(source, kind)
  starting = @starters.waiting_for(kind)
  if starting.is_empty() and not @waitlists.has(source) { return }

  edit waitlist = @waitlists.get_or_insert_by(source, () => Waitlist())
  for id in starting { @splits[id].admit(source, edit waitlist, id) }
  for id in waitlist.waiting_for(kind) {
    @splits[id].see(source, edit waitlist, id, kind, sighting)
  }
}

// `uptime` is how long the log has been on, in all.
pub fn Sources.report(self, id: PatternId, uptime: Duration) -> Report {
  split = @splits[id]
  var lines = @census.senders(id, split.steps).map(source => @line_of(id, source, uptime))
  lines.sort_by(line => (-line.count, line.source[..]))
  latest = counted_last(lines)
  has_baseline = chance.has_estimate(split.steps.size, uptime - split.prior_uptime, split.limit)
  Report {
    id,
    steps: split.steps,
    limit: split.limit,
    count: split.count,
    typical_duration: split.mean_duration(),
    recent: latest?.recent,
    by_chance: if has_baseline { lines.filter_map(line => line.by_chance).sum() } else { none },
    is_by_source: true,
    recent_source: latest?.source,
    lines,
  }
}

// The line whose example was counted last, if any has one. Times can tie, and positions can't.
fn counted_last(lines: [Line]) -> read Line? {
  latest = try lines.max_by(line => line.recent?.last()?.position else -1)
  if latest.recent is none { none } else { latest }
}

pub fn Sources.line(self, id: PatternId, source: Str, uptime: Duration) -> Line? {
  split = try @splits.get(id)
  if @census.events(id, split.steps, source).all(count => count == 0) { return none }
  @line_of(id, source, uptime)
}

fn Sources.line_of(self, id: PatternId, source: Str, uptime: Duration) -> Line {
  split = @splits[id]
  events = @census.events(id, split.steps, source)
  by_chance = chance.expected_count(events, uptime - split.prior_uptime, split.limit)
  if split.matchers.get(source) is some(matcher) {
    typical_duration = matcher.mean_duration()
    Line { source, count: matcher.count, typical_duration, recent: matcher.example(), by_chance }
  } else {
    Line { source, count: 0, typical_duration: none, recent: none, by_chance }
  }
}
