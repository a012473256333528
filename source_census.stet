// Counts each source's events of the kinds that the patterns by source name, from when each pattern
// was added. Patterns share the tallies, so counting an event visits none of them.

import ./coincidences { PatternId }

// A kind's tally lasts only while some pattern names it, so unrelated kinds take no memory.
type Tally {
  events: Map<Text, Int> = Map(),
  // What `events` was when each pattern that names the kind was added.
  starts: Map<PatternId, Map<Text, Int>> = Map(),
}

fn Tally.since(self, id: PatternId, source: Str) -> Int {
  proved require @starts.has(id)

  (@events.get(source) else 0) - (@starts[id].get(source) else 0)
}

pub type SourceCensus { tallies: Map<Text, Tally> }

pub fn SourceCensus.new() -> SourceCensus { SourceCensus { tallies: Map() } }

pub fn SourceCensus.add(edit self, id: PatternId, steps: [Text]) {
  for kind in steps {
    edit tally = @tallies.get_or_insert_by(kind, () => Tally {})
    tally.starts[id] = tally.events
  }
}

pub fn SourceCensus.remove(edit self, id: PatternId, steps: [Text]) {
  for kind in steps {
    edit tally = @tallies.get(kind) else continue  // An earlier step had the same kind.
    tally.starts.swap_remove(id)
    if tally.starts.is_empty() { @tallies.swap_remove(kind) }
  }
}

pub fn SourceCensus.record(edit self, source: Str, kind: Str) {
  if edit @tallies.get(kind) is some(tally) { tally.events.increment(source) }
}

// How many events of each step's kind a source has sent since the pattern was added.
pub fn SourceCensus.events(self, id: PatternId, steps: [Text], source: Str) -> List<Int> {
  List.filled_by(steps.size, step => @tallies[steps[step]].since(id, source))
}

// The sources that have sent one of the pattern's kinds since it was added.
pub fn SourceCensus.senders(self, id: PatternId, steps: [Text]) -> Set<Text> {
  var senders = Set<Text>()
  for kind in steps {
    tally = @tallies[kind]
    for source, _ in tally.events {
      if tally.since(id, source) > 0 { senders.add(source) }
    }
  }

  senders
}
