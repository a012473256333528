// Counts each source's events of the kinds that the patterns by source name, from when each pattern
// was added, or last forgot the source. Patterns share the tallies, so counting an event visits
// none of them.

import ./coincidences { PatternId }

// How many events of one kind a source has sent, and the time of the last.
type Sent { count: Int, latest: Moment }

// A kind's tally lasts only while some pattern names it, so unrelated kinds take no memory.
type Tally {
  events: Map<Text, Sent> = Map(),
  // What `events` was when each pattern that names the kind was added, or last forgot the source.
  starts: Map<PatternId, Map<Text, Sent>> = Map(),
}
  claim every _, sent in @events { sent.count >= 0 }
  claim every _, start in @starts {
    every _, sent in start { sent.count >= 0 }
  }

fn Tally.since(self, id: PatternId, source: Str) -> Int {
  proved require @starts.has(id)

  (@events.get(source)?.count else 0) - (@starts[id].get(source)?.count else 0)
}

pub type SourceCensus { tallies: Map<Text, Tally> }

// Whether a kind is being counted for a pattern.
pub spec fn SourceCensus.has(self, id: PatternId, kind: Str) -> Bool {
  @tallies.get(kind) is some(tally) and tally.starts.has(id)
}

// How many events of that kind a source has sent since the pattern's start for it.
pub spec fn SourceCensus.sent(self, id: PatternId, kind: Str, source: Str) -> Int {
  tally = @tallies.get(kind) else return 0
  start = tally.starts.get(id) else return 0
  (tally.events.get(source)?.count else 0) - (start.get(source)?.count else 0)
}

// Whether the two have the same figures for every pattern but this one.
pub spec fn SourceCensus.agrees_on_others(self, another: SourceCensus, id: PatternId) -> Bool {
  every other: PatternId {
    other == id or every kind: Text {
      @has(other, kind) == another.has(other, kind) and every source: Text {
        @sent(other, kind, source) == another.sent(other, kind, source)
      }
    }
  }
}

pub fn SourceCensus.new() -> SourceCensus { SourceCensus { tallies: Map() } }

pub fn SourceCensus.add(edit self, id: PatternId, steps: [Text]) {
  claim @agrees_on_others(old self, id)
  claim every kind in steps {
    @has(id, kind) and every source: Text { @sent(id, kind, source) == 0 }
  }

  for done, kind in steps {
    invariant @agrees_on_others(old self, id)
    invariant every added in steps[..done] {
      @has(id, added) and every source: Text { @sent(id, added, source) == 0 }
    }

    edit tally = @tallies.get_or_insert_by(kind, () => Tally {})
    tally.starts[id] = tally.events
  }
}

pub fn SourceCensus.remove(edit self, id: PatternId, steps: [Text]) {
  claim @agrees_on_others(old self, id)

  for kind in steps {
    invariant @agrees_on_others(old self, id)

    edit tally = @tallies.get(kind) else continue  // An earlier step had the same kind.
    tally.starts.swap_remove(id)
    if tally.starts.is_empty() { @tallies.swap_remove(kind) }
  }
}

pub fn SourceCensus.record(edit self, source: Str, kind: Str, time: Moment) {
  claim every id: PatternId {
    every any_kind: Text {
      @has(id, any_kind) == (old self).has(id, any_kind) and every any_source: Text {
        is_counted = @has(id, any_kind) and any_kind == kind and any_source == source
        @sent(id, any_kind, any_source)
          == (old self).sent(id, any_kind, any_source) + if is_counted { 1 } else { 0 }
      }
    }
  }

  edit tally = @tallies.get(kind) else return
  edit sent = tally.events.get_or_insert(source, Sent { count: 0, latest: time })
  sent.count += 1
  sent.latest = time
}

// When a source last sent a kind, or none if it hasn't since the pattern's start for it.
pub fn SourceCensus.last_sent(self, id: PatternId, kind: Str, source: Str) -> Moment? {
  proved require @has(id, kind)

  tally = @tallies[kind]
  if tally.since(id, source) > 0 { tally.events[source].latest } else { none }
}

// How many events of each step's kind a source has sent since the pattern's start for it.
pub fn SourceCensus.events(self, id: PatternId, steps: [Text], source: Str) -> List<Int> {
  proved require every kind in steps { @has(id, kind) }
  claim result.size == steps.size
  claim every step, kind in steps { result[step] == @sent(id, kind, source) }

  List.filled_by(steps.size, step => @tallies[steps[step]].since(id, source))
}

// The sources that have sent one of the pattern's kinds since its start for them.
pub fn SourceCensus.senders(self, id: PatternId, steps: [Text]) -> Set<Text> {
  proved require every kind in steps { @has(id, kind) }
  claim every source: Text {
    result.has(source) == any kind in steps { @sent(id, kind, source) > 0 }
  }

  var senders = Set<Text>()
  for kind in steps {
    tally = @tallies[kind]
    for source, _ in tally.events {
      if tally.since(id, source) > 0 { senders.add(source) }
    }
  }

  senders
}

// Every source that's in a tally, with the kinds whose tallies have it.
pub fn SourceCensus.kinds_by_source(self) -> Map<Text, List<Text>> {
  var kinds = Map<Text, List<Text>>()
  for kind, tally in @tallies {
    for source, _ in tally.events { kinds.get_or_insert(source, []).push(kind) }
  }

  kinds
}

// The patterns that name any of these kinds.
pub fn SourceCensus.patterns_naming(self, kinds: [Text]) -> Set<PatternId> {
  var ids = Set<PatternId>()
  for kind in kinds {
    for id, _ in @tallies[kind].starts { ids.add(id) }
  }

  ids
}

// Has a pattern count a source's events from zero again.
pub fn SourceCensus.restart(edit self, id: PatternId, steps: [Text], source: Str) {
  for kind in steps {
    edit tally = @tallies[kind]
    if tally.events.get(source) is some(sent) { tally.starts[id][source] = sent }
  }
}

// Takes a source out of each of these kinds' tallies in which no pattern counts its events.
pub fn SourceCensus.release(edit self, source: Str, kinds: [Text]) {
  for kind in kinds {
    edit tally = @tallies[kind]
    if tally.starts.any((id, _) => tally.since(id, source) != 0) { continue }
    tally.events.swap_remove(source)
    for _, edit start in tally.starts { start.swap_remove(source) }
  }
}

// Frees the room that released sources have left.
pub fn SourceCensus.shrink_to_fit(edit self) {
  for _, edit tally in @tallies {
    tally.events.shrink_to_fit()
    for _, edit start in tally.starts { start.shrink_to_fit() }
  }
}
