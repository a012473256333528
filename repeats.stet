// Allows for steps that name the same kind, since no two steps can use the same event.

pub type Repeats {
  pub readonly steps: ProofOnly<List<Text>>,
  // For each step, how many earlier ones have its kind.
  earlier: List<Int>,
  // Each of the kinds once, and the number of steps that name it.
  pub readonly kinds: List<Text>,
  pub readonly needed: Map<Text, Int>,
}
  claim every kind: Text { @kinds.has(kind) == @steps.has(kind) }
  claim are_needed(@needed, @steps)
  claim @earlier.size == @steps.size
  claim every step, kind in @steps { @earlier[step] == @steps[..step].count_of(kind) }

spec fn are_needed(needed: Map<Text, Int>, steps: [Text]) -> Bool {
  every kind: Text {
    needed.has(kind) == steps.has(kind) and (needed.get(kind) else 0) == steps.count_of(kind)
  }
}

pub fn Repeats.new(steps: [Text]) -> Repeats {
  claim result.steps == steps

  var earlier = List<Int>(), needed = Map<Text, Int>()
  for done, kind in steps {
    invariant earlier.size == done
    invariant every step in 0..done { earlier[step] == steps[..step].count_of(steps[step]) }
    invariant are_needed(needed, steps[..done])

    earlier.push(needed.get(kind) else 0)
    needed.increment(kind)
  }

  Repeats { steps: proof_only(steps), earlier, kinds: needed.keys(), needed }
}

// How many events each step has to choose from, once the earlier steps have each taken one.
// `events` has the number of events of each step's kind.
pub fn Repeats.events_left(self, events: [Int]) -> List<Int> {
  proved require events.size == @steps.size and every count in events { count >= 0 }
  claim result.size == @steps.size
  claim every step, kind in @steps {
    result[step] == max(events[step] - @steps[..step].count_of(kind), 0)
  }

  List.filled_by(events.size, step => max(events[step] - @earlier[step], 0))
}
