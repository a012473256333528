// Drops the lines that came to nothing, and frees what their sources held.

part of sources

// Drops each line that came to nothing, and returns how many there were.
pub fn Sources.forget_quiet(
  edit self,
  quiet_time: Duration,
  clock: Moment,
  stream: ProofOnly<List<Event>>,
) -> Int {
  proved require @is_sound(stream, clock)
  claim @is_sound(stream, clock) and @is_like(old self)
  claim every id, split in @splits {
    every source: Text {
      split.has_judged((old @splits)[id], source, stream, quiet_time, clock)
    }
  }

  // Each source is released before the next is judged. Going pattern by pattern would first give
  // each pattern its own start for every source, which can take far more memory than the call
  // frees.
  var dropped = 0
  kinds_by_source = @census.kinds_by_source()

  // Without this step, the proof needs the longer search.
  prove every _, split in @splits {
    every kind in split.kinds.steps {
      every source: Text {
        if split.pattern().for_line(source).arrivals(stream, kind) > 0 {
          source_census.has_kind_under(kinds_by_source, source, kind)
        }
      }
    }
  }

  for source, sent_kinds in kinds_by_source {
    invariant @is_sound(stream, clock) and @is_like(old self)
    invariant every id, split in @splits {
      every any_source: Text {
        if _rest.has(any_source) {
          split.has_kept((old @splits)[id], any_source)
        } else {
          split.has_judged((old @splits)[id], any_source, stream, quiet_time, clock)
        }
      }
    }

    // Without this step, the proof needs the longer search.
    prove every id, split in @splits {
      split.pattern().for_line(source) == (old @splits)[id].pattern().for_line(source)
    }

    @forget_source(source, sent_kinds, quiet_time, clock, edit dropped, stream)
  }

  spec judged = self
  @shrink_to_fit()
  proof agrees_soundly(judged, self, stream, clock)
  dropped
}

// Drops each of one source's lines that came to nothing, and adds their number to `dropped`. Then
// it takes the source out of the tallies that no longer need it. `sent_kinds` are those whose
// tallies have it.
fn Sources.forget_source(
  edit self,
  source: Str,
  sent_kinds: [Text],
  quiet_time: Duration,
  clock: Moment,
  edit dropped: Int,
  stream: ProofOnly<List<Event>>,
) {
  proved require @is_sound(stream, clock)
  proved require every kind in sent_kinds { @census.counts(kind) }
  proved require every _, split in @splits {
    every kind in split.kinds.steps {
      if split.pattern().for_line(source).arrivals(stream, kind) > 0 { sent_kinds.has(kind) }
    }
  }

  claim @is_sound(stream, clock) and @is_like(old self)
  claim every id, split in @splits {
    split.has_judged((old @splits)[id], source, stream, quiet_time, clock)
      and every other: Text { other == source or split.has_kept((old @splits)[id], other) }
  }

  ids = @census.patterns_naming(sent_kinds)
  for id in ids {
    invariant @is_sound(stream, clock) and @is_like(old self)
    invariant every any_id, split in @splits {
      before = (old @splits)[any_id]
      if not _rest.has(any_id) and is_stale(before.pattern(), source, stream, quiet_time, clock) {
        split.has_dropped(before, source, stream.size)
      } else {
        identical(split, before)
      }
    }

    if @came_to_nothing(id, source, quiet_time, clock, stream) {
      spec before = self
      proof splitting.stale_line_has_no_count(@splits[id], source, stream, quiet_time, clock)
      @drop_line(id, source, stream)
      proof drops_soundly(before, self, id, source, stream, quiet_time, clock)
      dropped += 1
    }
  }

  spec judged = self
  @census.release(source, sent_kinds)
  proof agrees_soundly(judged, self, stream, clock)
}

// Whether a source has a line that forgetting should drop.
fn Sources.came_to_nothing(
  self,
  id: PatternId,
  source: Str,
  quiet_time: Duration,
  clock: Moment,
  stream: ProofOnly<List<Event>>,
) -> Bool {
  proved require @splits.has(id) and @tracks(stream) and is_in_time_order(stream)
  claim result == is_stale(@splits[id].pattern(), source, stream, quiet_time, clock)

  not @could_still_finish(id, source, clock, stream)
    and @has_gone_quiet(id, source, quiet_time, clock, stream)
    and @has_too_few(id, source, stream)
}

// Whether a source has started a match within the time limit. The count could fall short without
// its line.
fn Sources.could_still_finish(
  self,
  id: PatternId,
  source: Str,
  clock: Moment,
  stream: ProofOnly<List<Event>>,
) -> Bool {
  spec line = @splits[id].pattern().for_line(source)

  proved require @splits.has(id) and @tracks(stream) and is_in_time_order(stream)
  claim result == not line.is_quiet(stream, line.steps[0], line.limit, clock)

  split = @splits[id]
  proof tallies_tell_quiet(self, id, source, stream, split.limit, clock)
  started = @census.last_sent(id, split.kinds.steps[0], source)
  started is some(time) and clock - time <= split.limit
}

// Whether a source has a line, whose last event is more than `quiet_time` before the clock.
fn Sources.has_gone_quiet(
  self,
  id: PatternId,
  source: Str,
  quiet_time: Duration,
  clock: Moment,
  stream: ProofOnly<List<Event>>,
) -> Bool {
  spec line = @splits[id].pattern().for_line(source)

  proved require @splits.has(id) and @tracks(stream) and is_in_time_order(stream)
  claim result
    == (has_sent(@splits[id].pattern(), source, stream)
      and every kind in line.steps { line.is_quiet(stream, kind, quiet_time, clock) })

  proof tallies_tell_quiet(self, id, source, stream, quiet_time, clock)
  latest = @census.last_sent_any(id, @splits[id].kinds, source)
  latest is some(time) and clock - time > quiet_time
}

fn Sources.drop_line(edit self, id: PatternId, source: Str, stream: ProofOnly<List<Event>>) {
  proved require @splits.has(id) and stream.size <= Int.max_value()
  proved require if @splits[id].matchers.get(source) is some(matcher) { matcher.count == 0 }
  claim @has_dropped(old self, id, source, stream.size)

  edit split = @splits[id]
  if split.matchers.has(source) {
    prove @waitlists.has(source, split.kinds.steps[0], id)
    @waitlists.forget(source, split.kinds.steps, id)
  }

  split.forget(source, proof_only(stream.size))
  @census.restart(id, split.kinds, source)
}

// A map keeps the room of the entries that it has lost.
fn Sources.shrink_to_fit(edit self) {
  claim @agrees(old self)

  for _, edit split in @splits {
    invariant every id: PatternId { @splits.has(id) == (old @splits).has(id) }
    invariant every id, any_split in @splits { any_split.agrees((old @splits)[id]) }

    split.shrink_to_fit()
  }

  @waitlists.shrink_to_fit()
  @census.shrink_to_fit()
}
