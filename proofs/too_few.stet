// Proves what follows from having too few events of some kind for a pattern's steps.

import ../rules { Event, Pattern }

// Some step has no event left just when there are too few.
pub proof fn too_few_leaves_none(pattern: Pattern, stream: [Event], events: [Int]) {
  require pattern.has_left(stream, events)
  claim events.has(0) == pattern.has_too_few(stream)

  prove every step, kind in pattern.steps {
    pattern.steps[..step].count_of(kind) < pattern.steps.count_of(kind)
  }

  prove every kind in pattern.steps {
    pattern.arrivals(stream, kind) >= pattern.steps.count_of(kind) or events.has(0)
  } by {
    has_last_step(pattern.steps, kind)
  }
}

proof fn has_last_step(steps: [Text], kind: Text) {
  require steps.has(kind)
  claim any step in 0..steps.size {
    steps[step] == kind and steps[..step].count_of(kind) == steps.count_of(kind) - 1
  }

  decreases steps.size

  if steps[steps.size - 1] != kind { has_last_step(steps[..steps.size - 1], kind) }
}
