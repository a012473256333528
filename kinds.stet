// The kinds of event that a pattern names. Several steps may name one kind, though no two of them
// can use the same event.

pub type Kinds {
  // Each step's kind, in order.
  pub readonly steps: List<Text>,
  // Each kind once, with the number of steps that name it. Work that's done for each kind goes by
  // this, so that it doesn't grow as a kind is repeated.
  pub readonly needed: Map<Text, Int>,
  // For each step, how many earlier ones have its kind.
  earlier: List<Int>,
}
  claim are_needed(@needed, @steps)
  claim @earlier.size == @steps.size
  claim every step, kind in @steps { @earlier[step] == @steps[..step].count_of(kind) }

spec fn are_needed(needed: Map<Text, Int>, steps: [Text]) -> Bool {
  every kind: Text {
    needed.has(kind) == steps.has(kind) and (needed.get(kind) else 0) == steps.count_of(kind)
  }
}

pub fn Kinds.new(take steps: List<Text>) -> Kinds {
  claim result.steps == old steps

  var earlier = List<Int>(), needed = Map<Text, Int>()
  for done, kind in steps {
    invariant earlier.size == done
    invariant every step in 0..done { earlier[step] == steps[..step].count_of(steps[step]) }
    invariant are_needed(needed, steps[..done])

    edit count = needed.get_or_insert(kind, 0)
    earlier.push(count)
    count += 1
  }

  Kinds { steps, needed, earlier }
}

// How many events each step has to choose from, once the earlier steps have each taken one.
// `events` has the number of events of each step's kind.
pub fn Kinds.events_left(self, events: [Int]) -> List<Int> {
  proved require events.size == @steps.size and every count in events { count >= 0 }
  claim result.size == @steps.size
  claim every step, kind in @steps {
    result[step] == max(events[step] - @steps[..step].count_of(kind), 0)
  }

  List.filled_by(events.size, step => max(events[step] - @earlier[step], 0))
}
