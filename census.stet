// Counts the events of each kind that a pattern names, and the time that the log has been on, from
// when the pattern was added.

part proofs/census

import ./coincidences { PatternId }
import ./rules { Event, Outage, Pattern, clock_after, first_clock }

// A kind's tally lasts only while some step names it, so unrelated kinds take no memory.
type Tally { events: Int = 0, steps_naming_it: Int = 0 }

// How things stood when a pattern was added: the uptime, and each step's tally.
type Start { uptime: Duration, events: List<Int> }

pub type Census {
  tallies: Map<Text, Tally>,
  starts: Map<PatternId, Start>,
  // How long the log has been on, in all.
  pub readonly uptime: Duration = 0s,
}
  claim are_in_use(@tallies)
  claim every _, start in @starts { start.events.all(count => count >= 0) }

pub spec fn Census.has(self, id: PatternId) -> Bool { @starts.has(id) }

pub spec fn Census.steps_naming(self, kind: Str) -> Int { tally_of(@tallies, kind).steps_naming_it }

// Whether the outages are over by the clock, and the uptime is no more than the time that it has
// run.
pub spec fn Census.spans(self, stream: [Event], outages: [Outage]) -> Bool {
  if first_clock(stream, outages) is some(first) and clock_after(stream, outages) is some(now) {
    0s <= @uptime <= now - first and every outage in outages { outage.start <= outage.end <= now }
  } else {
    @uptime == 0s
  }
}

// Whether the uptime that has been added to `prior` is a pattern's period.
pub spec fn Census.gives_period(
  self,
  prior: Duration,
  pattern: Pattern,
  stream: [Event],
  outages: [Outage],
) -> Bool {
  is_no_later(pattern.added_at, clock_after(stream, outages))
    and 0s <= prior <= @uptime
    and (@uptime - prior).micros() == pattern.period(stream, outages)
}

// Whether what's kept for a pattern is true of the stream.
pub spec fn Census.tracks(
  self,
  id: PatternId,
  pattern: Pattern,
  stream: [Event],
  outages: [Outage],
) -> Bool {
  0 <= pattern.from <= stream.size
    and @starts.get(id) is some(start)
    and @gives_period(start.uptime, pattern, stream, outages)
    and start.events.size == pattern.steps.size
    and every step, kind in pattern.steps {
      @steps_naming(kind) > 0
        and tally_of(@tallies, kind).events - start.events[step] == pattern.arrivals(stream, kind)
    }
}

pub fn Census.new() -> Census { Census { tallies: Map(), starts: Map() } }

pub fn Census.add(edit self, id: PatternId, steps: [Text]) {
  claim has_more_steps(@tallies, old @tallies, steps)
  claim every other: PatternId {
    other == id or @starts.get(other) == (old @starts).get(other)
  }

  claim @uptime == old @uptime
  claim @starts.get(id) is some(start)
    and start.uptime == @uptime
    and start.events.size == steps.size
    and every step, kind in steps { start.events[step] == tally_of(@tallies, kind).events }

  for done, kind in steps {
    invariant are_in_use(@tallies)
    invariant has_more_steps(@tallies, old @tallies, steps[..done])

    @tallies.get_or_insert(kind, Tally {}).steps_naming_it += 1
  }

  @starts[id] = Start { uptime: @uptime, events: steps.map(kind => @tallies[kind].events) }
}

pub fn Census.remove(edit self, id: PatternId, steps: [Text]) {
  proved require every kind: Text { @steps_naming(kind) >= steps.count_of(kind) }
  claim has_fewer_steps(@tallies, old @tallies, steps)
  claim every other: PatternId {
    other == id or @starts.get(other) == (old @starts).get(other)
  }

  claim @uptime == old @uptime and not @has(id)

  @starts.swap_remove(id)
  for done, kind in steps {
    invariant are_in_use(@tallies)
    invariant has_fewer_steps(@tallies, old @tallies, steps[..done])

    prove steps[..done].count_of(kind) < steps.count_of(kind)
    @tallies[kind].steps_naming_it -= 1
    if @tallies[kind].steps_naming_it == 0 { @tallies.swap_remove(kind) }
  }
}

// `gap` is how long the log had been on and quiet before the event.
pub fn Census.record(edit self, kind: Str, gap: Duration) {
  @uptime += gap
  if edit @tallies.get(kind) is some(tally) { tally.events += 1 }
}

// How many events of each step's kind have come since the pattern was added.
pub fn Census.events(self, id: PatternId, steps: [Text]) -> List<Int> {
  proved require @starts.get(id) is some(start) and start.events.size == steps.size
  proved require every kind in steps { @tallies.has(kind) }

  List.filled_by(steps.size, step => @tallies[steps[step]].events - @starts[id].events[step])
}

// How long the log has been on since the pattern was added.
pub fn Census.period(self, id: PatternId) -> Duration {
  proved require @has(id)

  @uptime - @starts[id].uptime
}
