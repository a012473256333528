// Counts the events of each kind that a plain pattern names, from when the pattern was added.

part proofs/census

import ./coincidences { PatternId }
import ./rules { Event, Pattern }

// A kind's tally lasts only while some step names it, so unrelated kinds take no memory.
type Tally { events: Int = 0, steps_naming_it: Int = 0 }

pub type Census {
  tallies: Map<Text, Tally>,
  // What each step's tally was when its pattern was added.
  starts: Map<PatternId, List<Int>>,
}
  claim are_in_use(@tallies)
  claim every _, start in @starts { start.all(count => count >= 0) }

pub spec fn Census.has(self, id: PatternId) -> Bool { @starts.has(id) }

pub spec fn Census.steps_naming(self, kind: Str) -> Int { tally_of(@tallies, kind).steps_naming_it }

// Whether what's kept for a pattern is true of the stream.
pub spec fn Census.tracks(self, id: PatternId, pattern: Pattern, stream: [Event]) -> Bool {
  0 <= pattern.from <= stream.size
    and @starts.get(id) is some(start)
    and start.size == pattern.steps.size
    and every step, kind in pattern.steps {
      @steps_naming(kind) > 0
        and tally_of(@tallies, kind).events - start[step] == pattern.arrivals(stream, kind)
    }
}

pub fn Census.new() -> Census { Census { tallies: Map(), starts: Map() } }

pub fn Census.add(edit self, id: PatternId, steps: [Text]) {
  claim has_more_steps(@tallies, old @tallies, steps)
  claim every other: PatternId {
    other == id or @starts.get(other) == (old @starts).get(other)
  }

  claim @starts.get(id) is some(start)
    and start.size == steps.size
    and every step, kind in steps { start[step] == tally_of(@tallies, kind).events }

  var start = List.filled(steps.size, 0)
  for step, kind in steps {
    invariant are_in_use(@tallies)
    invariant has_more_steps(@tallies, old @tallies, steps[..step])
    invariant start.size == steps.size and start.all(count => count >= 0)
    invariant every done in 0..step { start[done] == tally_of(old @tallies, steps[done]).events }

    edit tally = @tallies.get_or_insert(kind, Tally {})
    tally.steps_naming_it += 1
    start[step] = tally.events
  }

  @starts[id] = start
}

pub fn Census.remove(edit self, id: PatternId, steps: [Text]) {
  proved require every kind: Text { @steps_naming(kind) >= steps.count_of(kind) }
  claim has_fewer_steps(@tallies, old @tallies, steps)
  claim every other: PatternId {
    other == id or @starts.get(other) == (old @starts).get(other)
  }

  claim not @has(id)

  @starts.swap_remove(id)
  for done, kind in steps {
    invariant are_in_use(@tallies)
    invariant has_fewer_steps(@tallies, old @tallies, steps[..done])

    edit tally = @tallies[kind]
    tally.steps_naming_it -= 1
    if tally.steps_naming_it == 0 { @tallies.swap_remove(kind) }
  }
}

pub fn Census.record(edit self, kind: Str) {
  if edit @tallies.get(kind) is some(tally) { tally.events += 1 }
}

// How many events of each step's kind have come since the pattern was added.
pub fn Census.events(self, id: PatternId, steps: [Text]) -> List<Int> {
  proved require @starts.get(id) is some(start) and start.size == steps.size
  proved require every kind in steps { @tallies.has(kind) }

  List.filled_by(steps.size, step => @tallies[steps[step]].events - @starts[id][step])
}
