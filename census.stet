// Counts the events of each kind that a pattern names, from the time that the pattern was added.

import ./coincidences { PatternId }

// A kind's tally lasts only while some step names it, so unrelated kinds take no memory.
type Tally { events: Int = 0, steps_naming_it: Int = 0 }

// How things stood when a pattern was added: the latest event's time, and each step's tally.
type Start { time: Moment?, events: List<Int> }

pub type Census {
  tallies: Map<Text, Tally>,
  starts: Map<PatternId, Start>,
  // The times of the stream's first and latest events.
  span: (Moment, Moment)? = none,
}

pub fn Census.new() -> Census { Census { tallies: Map(), starts: Map() } }

pub fn Census.add(edit self, id: PatternId, steps: [Text]) {
  for kind in steps { @tallies.get_or_insert(kind, Tally {}).steps_naming_it += 1 }
  @starts[id] = Start { time: @span?.1, events: steps.map(kind => @tallies[kind].events) }
}

pub fn Census.remove(edit self, id: PatternId, steps: [Text]) {
  @starts.swap_remove(id)
  for kind in steps {
    @tallies[kind].steps_naming_it -= 1
    if @tallies[kind].steps_naming_it == 0 { @tallies.swap_remove(kind) }
  }
}

pub fn Census.record(edit self, kind: Str, time: Moment) {
  @span = (@span?.0 else time, time)
  if edit @tallies.get(kind) is some(tally) { tally.events += 1 }
}

// How many events of each step's kind have come since the pattern was added.
pub fn Census.events(self, id: PatternId, steps: [Text]) -> List<Int> {
  List.filled_by(steps.size, step => @tallies[steps[step]].events - @starts[id].events[step])
}

// How long the pattern has been watched. That's from the last event before it was added, or else
// from the stream's first.
pub fn Census.period(self, id: PatternId) -> Duration {
  (first, latest) = @span else return 0s
  latest - (@starts[id].time else first)
}
