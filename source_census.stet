// Counts each source's events of the kinds that the patterns by source name, from when each pattern
// was added, or last forgot the source. Patterns share the tallies, so counting an event visits
// none of them.

import ./coincidences { PatternId }
import ./kinds { Kinds }

// How many events of one kind a source has sent, and the time of the last.
type Sent { count: Int, latest: Moment }

// A kind's tally lasts only while some pattern names it, so unrelated kinds take no memory.
type Tally {
  events: Map<Text, Sent> = Map(),
  // What `events` was when each pattern that names the kind was added, or last forgot the source.
  starts: Map<PatternId, Map<Text, Sent>> = Map(),
}
  claim every _, sent in @events { sent.count >= 0 }
  claim every _, start in @starts {
    every source, sent in start { sent.count >= 0 and @events.has(source) }
  }

fn Tally.since(self, id: PatternId, source: Str) -> Int {
  proved require @starts.has(id)

  (@events.get(source)?.count else 0) - (@starts[id].get(source)?.count else 0)
}

// Whether the two have the same figures for every pattern.
spec fn Tally.agrees(self, another: Tally) -> Bool {
  (every id: PatternId { @starts.has(id) == another.starts.has(id) }) and every id, _ in @starts {
    every source: Text {
      @since(id, source) == another.since(id, source)
        and (@since(id, source) == 0 or @events.get(source) == another.events.get(source))
    }
  }
}

// Takes a source out, unless some pattern counts its events.
fn Tally.release(edit self, source: Str) {
  claim @agrees(old self)

  if @starts.any((id, _) => @since(id, source) != 0) { return }
  for _, edit start in @starts {
    invariant every id: PatternId { @starts.has(id) == (old @starts).has(id) }
    invariant every id, any_start in @starts {
      every any_source: Text {
        any_start.get(any_source)
          == if any_source == source and not _rest.has(id) {
            none
          } else {
            (old @starts)[id].get(any_source)
          }
      }
    }

    start.swap_remove(source)
  }

  @events.swap_remove(source)
}

fn Tally.shrink_to_fit(edit self) {
  claim @agrees(old self)

  for _, edit start in @starts {
    invariant every id: PatternId { @starts.has(id) == (old @starts).has(id) }
    invariant every id, any_start in @starts {
      every source: Text { any_start.get(source) == (old @starts)[id].get(source) }
    }

    start.shrink_to_fit()
  }

  @events.shrink_to_fit()
}

pub type SourceCensus { tallies: Map<Text, Tally> }

// Whether a kind is being counted for a pattern.
pub spec fn SourceCensus.has(self, id: PatternId, kind: Str) -> Bool {
  @tallies.get(kind) is some(tally) and tally.starts.has(id)
}

pub spec fn SourceCensus.has_all(self, id: PatternId, kinds: Kinds) -> Bool {
  every kind in kinds.steps { @has(id, kind) }
}

// How many events of that kind a source has sent since the pattern's start for it.
pub spec fn SourceCensus.sent(self, id: PatternId, kind: Str, source: Str) -> Int {
  tally = @tallies.get(kind) else return 0
  start = tally.starts.get(id) else return 0
  (tally.events.get(source)?.count else 0) - (start.get(source)?.count else 0)
}

// The time of the last of those events.
pub spec fn SourceCensus.last(self, id: PatternId, kind: Str, source: Str) -> Moment? {
  if @sent(id, kind, source) > 0 { @tallies.get(kind)?.events.get(source)?.latest } else { none }
}

// Whether a kind is being counted for any pattern.
pub spec fn SourceCensus.counts(self, kind: Str) -> Bool { @tallies.has(kind) }

pub spec fn SourceCensus.agrees_at(
  self,
  another: SourceCensus,
  id: PatternId,
  kind: Str,
  source: Str,
) -> Bool {
  @sent(id, kind, source) == another.sent(id, kind, source)
    and @last(id, kind, source) == another.last(id, kind, source)
}

// Whether the two count the same kinds for the same patterns.
pub spec fn SourceCensus.is_like(self, another: SourceCensus) -> Bool {
  every kind: Text {
    @counts(kind) == another.counts(kind)
      and every id: PatternId { @has(id, kind) == another.has(id, kind) }
  }
}

// Whether the two have the same figures for every pattern.
pub spec fn SourceCensus.agrees(self, another: SourceCensus) -> Bool {
  @is_like(another) and every id: PatternId {
    every kind: Text {
      every source: Text { @agrees_at(another, id, kind, source) }
    }
  }
}

// Whether a pattern's figures for a source are back at zero for these kinds, and no others differ.
pub spec fn SourceCensus.has_restarted(
  self,
  before: SourceCensus,
  id: PatternId,
  kinds: [Text],
  source: Str,
) -> Bool {
  @is_like(before) and every any_id: PatternId {
    every kind: Text {
      every any_source: Text {
        if any_id == id and any_source == source and kinds.has(kind) {
          @sent(any_id, kind, any_source) == 0
        } else {
          @agrees_at(before, any_id, kind, any_source)
        }
      }
    }
  }
}

// Whether the two have the same figures for every pattern but this one.
pub spec fn SourceCensus.agrees_on_others(self, another: SourceCensus, id: PatternId) -> Bool {
  every other: PatternId {
    other == id or every kind: Text {
      @has(other, kind) == another.has(other, kind)
        and every source: Text { @agrees_at(another, other, kind, source) }
    }
  }
}

pub fn SourceCensus.new() -> SourceCensus { SourceCensus { tallies: Map() } }

// The pattern starts from a copy of each of its kinds' tallies.
pub fn SourceCensus.add(edit self, id: PatternId, kinds: Kinds) {
  claim @agrees_on_others(old self, id)
  claim every kind: Text {
    kinds.steps.has(kind) or @has(id, kind) == (old self).has(id, kind)
  }

  claim every kind in kinds.steps {
    @has(id, kind) and every source: Text { @sent(id, kind, source) == 0 }
  }

  for kind, _ in kinds.needed {
    invariant @agrees_on_others(old self, id)
    invariant every other: Text {
      kinds.steps.has(other) or @has(id, other) == (old self).has(id, other)
    }

    invariant every added, _ in kinds.needed {
      _rest.has(added) or (@has(id, added) and every source: Text { @sent(id, added, source) == 0 })
    }

    edit tally = @tallies.get_or_insert_by(kind, () => Tally {})
    tally.starts[id] = tally.events
  }
}

pub fn SourceCensus.remove(edit self, id: PatternId, kinds: Kinds) {
  proved require @has_all(id, kinds)
  claim @agrees_on_others(old self, id)
  claim every kind: Text {
    @has(id, kind) == ((old self).has(id, kind) and not kinds.steps.has(kind))
  }

  for kind, _ in kinds.needed {
    invariant @agrees_on_others(old self, id)
    invariant every any_kind: Text {
      is_done = kinds.needed.has(any_kind) and not _rest.has(any_kind)
      @has(id, any_kind) == ((old self).has(id, any_kind) and not is_done)
    }

    edit tally = @tallies[kind]
    tally.starts.swap_remove(id)
    if tally.starts.is_empty() { @tallies.swap_remove(kind) }
  }
}

pub fn SourceCensus.record(edit self, source: Str, kind: Str, time: Moment) {
  claim every id: PatternId {
    every any_kind: Text {
      @has(id, any_kind) == (old self).has(id, any_kind) and every any_source: Text {
        is_counted = @has(id, any_kind) and any_kind == kind and any_source == source
        @sent(id, any_kind, any_source)
            == (old self).sent(id, any_kind, any_source) + (if is_counted { 1 } else { 0 })
          and @last(id, any_kind, any_source)
            == if is_counted and @sent(id, kind, source) > 0 {
              some(time)
            } else {
              (old self).last(id, any_kind, any_source)
            }
      }
    }
  }

  edit tally = @tallies.get(kind) else return
  edit sent = tally.events.get_or_insert(source, Sent { count: 0, latest: time })
  sent.count += 1
  sent.latest = time
}

// When a source last sent a kind, or none if the pattern has counted no such event.
pub fn SourceCensus.last_sent(self, id: PatternId, kind: Str, source: Str) -> Moment? {
  claim result == @last(id, kind, source)

  tally = try @tallies.get(kind)
  if tally.starts.has(id) and tally.since(id, source) > 0 {
    tally.events[source].latest
  } else {
    none
  }
}

// When a source last sent any of the pattern's kinds, or none if it has counted no such event.
pub fn SourceCensus.last_sent_any(self, id: PatternId, kinds: Kinds, source: Str) -> Moment? {
  claim if result is some(latest) {
    (any kind in kinds.steps { @last(id, kind, source) == latest })
      and every kind in kinds.steps { (@last(id, kind, source) else latest) <= latest }
  } else {
    every kind in kinds.steps { @last(id, kind, source) is none }
  }

  kinds.needed.filter_map((kind, _) => @last_sent(id, kind, source)).max()
}

// How many events of a kind a source has sent since the pattern's start for it.
pub fn SourceCensus.count(self, id: PatternId, kind: Str, source: Str) -> Int {
  proved require @has(id, kind)
  claim result == @sent(id, kind, source)

  @tallies[kind].since(id, source)
}

// How many events of each step's kind a source has sent since the pattern's start for it.
pub fn SourceCensus.events(self, id: PatternId, kinds: Kinds, source: Str) -> List<Int> {
  proved require @has_all(id, kinds)
  claim result.size == kinds.steps.size
  claim every step, kind in kinds.steps { result[step] == @sent(id, kind, source) }

  List.filled_by(kinds.steps.size, step => @count(id, kinds.steps[step], source))
}

// Whether a source has sent one of the pattern's kinds since the pattern's start for it.
pub fn SourceCensus.has_sender(self, id: PatternId, kinds: Kinds, source: Str) -> Bool {
  proved require @has_all(id, kinds)
  claim result == any kind in kinds.steps { @sent(id, kind, source) > 0 }

  kinds.needed.any((kind, _) => @count(id, kind, source) > 0)
}

// The sources that have sent one of the pattern's kinds since its start for them.
pub fn SourceCensus.senders(self, id: PatternId, kinds: Kinds) -> Set<Text> {
  proved require @has_all(id, kinds)
  claim every source: Text {
    result.has(source) == any kind in kinds.steps { @sent(id, kind, source) > 0 }
  }

  var senders = Set<Text>()
  for kind, _ in kinds.needed {
    invariant every source: Text {
      senders.has(source)
        == any done, _ in kinds.needed { not _rest.has(done) and @sent(id, done, source) > 0 }
    }

    spec before = senders
    tally = @tallies[kind]
    for source, _ in tally.events {
      invariant every any_source: Text {
        senders.has(any_source)
          == (before.has(any_source)
            or (not _rest.has(any_source) and @sent(id, kind, any_source) > 0))
      }

      if tally.since(id, source) > 0 { senders.add(source) }
    }
  }

  senders
}

// Every source that's in a tally, with the kinds whose tallies have it.
pub fn SourceCensus.kinds_by_source(self) -> Map<Text, List<Text>> {
  claim every _, kinds in result {
    every kind in kinds { @counts(kind) }
  }

  claim every id: PatternId {
    every kind: Text {
      every source: Text {
        if @sent(id, kind, source) > 0 { has_kind_under(result, source, kind) }
      }
    }
  }

  var kinds = Map<Text, List<Text>>()
  for kind, tally in @tallies {
    invariant every _, listed in kinds {
      every any_kind in listed { @counts(any_kind) }
    }

    invariant every done, other in @tallies {
      _rest.has(done) or every source, _ in other.events { has_kind_under(kinds, source, done) }
    }

    spec before = kinds
    for source, _ in tally.events {
      invariant every _, listed in kinds {
        every any_kind in listed { @counts(any_kind) }
      }

      invariant every any_source: Text {
        every any_kind: Text {
          has_kind_under(kinds, any_source, any_kind)
            == (has_kind_under(before, any_source, any_kind)
              or (any_kind == kind and tally.events.has(any_source) and not _rest.has(any_source)))
        }
      }

      kinds.get_or_insert(source, []).push(kind)
    }
  }

  kinds
}

// Whether `kinds_by_source` has this kind under this source.
pub spec fn has_kind_under(kinds_by_source: Map<Text, List<Text>>, source: Str, kind: Str) -> Bool {
  kinds_by_source.get(source) is some(kinds) and kinds.has(kind)
}

// The patterns that name any of the kinds that a source has sent.
pub fn SourceCensus.patterns_naming(self, sent_kinds: [Text]) -> Set<PatternId> {
  proved require every kind in sent_kinds { @counts(kind) }
  claim every id: PatternId {
    result.has(id) == any kind in sent_kinds { @has(id, kind) }
  }

  var ids = Set<PatternId>()
  for kind in sent_kinds {
    for id, _ in @tallies[kind].starts { ids.add(id) }
  }

  ids
}

// Has a pattern count a source's events from zero again.
pub fn SourceCensus.restart(edit self, id: PatternId, kinds: Kinds, source: Str) {
  proved require @has_all(id, kinds)
  claim @has_restarted(old self, id, kinds.steps, source)

  spec var done: [Text] = []
  for kind, _ in kinds.needed {
    invariant @has_restarted(old self, id, done, source)
    invariant every any_kind: Text {
      done.has(any_kind) == (kinds.needed.has(any_kind) and not _rest.has(any_kind))
    }

    spec done = done + [kind]
    edit tally = @tallies[kind]
    if tally.events.get(source) is some(sent) { tally.starts[id][source] = sent }
  }
}

// Takes a source out of each of these kinds' tallies in which no pattern counts its events.
pub fn SourceCensus.release(edit self, source: Str, sent_kinds: [Text]) {
  proved require every kind in sent_kinds { @counts(kind) }
  claim @agrees(old self)

  for kind in sent_kinds {
    invariant @agrees(old self)

    @tallies[kind].release(source)
  }
}

// Frees the room that released sources have left.
pub fn SourceCensus.shrink_to_fit(edit self) {
  claim @agrees(old self)

  for _, edit tally in @tallies {
    invariant every kind: Text { @tallies.has(kind) == (old @tallies).has(kind) }
    invariant every kind, any_tally in @tallies { any_tally.agrees((old @tallies)[kind]) }

    tally.shrink_to_fit()
  }
}
