// Says what adding and removing a pattern do to the tallies, and that others' figures survive it.

part of census

spec fn tally_of(tallies: Map<Text, Tally>, kind: Str) -> Tally { tallies.get(kind) else Tally {} }

spec fn are_in_use(tallies: Map<Text, Tally>) -> Bool {
  every _, tally in tallies { tally.steps_naming_it > 0 and tally.events >= 0 }
}

spec fn has_more_steps(after: Map<Text, Tally>, before: Map<Text, Tally>, steps: [Text]) -> Bool {
  every kind: Text {
    now = tally_of(after, kind)
    then = tally_of(before, kind)
    now.steps_naming_it == then.steps_naming_it + steps.count_of(kind) and now.events == then.events
  }
}

// A kind's events are forgotten when the last step that names it goes.
spec fn has_fewer_steps(after: Map<Text, Tally>, before: Map<Text, Tally>, steps: [Text]) -> Bool {
  every kind: Text {
    now = tally_of(after, kind)
    then = tally_of(before, kind)
    now.steps_naming_it == then.steps_naming_it - steps.count_of(kind)
      and (now.steps_naming_it == 0 or now.events == then.events)
  }
}

// Adding or removing one pattern can't spoil the figures of another, so long as its kinds are still
// named.
pub proof fn stays_on_track(
  before: Census,
  after: Census,
  id: PatternId,
  pattern: Pattern,
  stream: [Event],
) {
  require before.tracks(id, pattern, stream)
  require after.starts.get(id) == before.starts.get(id)
  require every kind in pattern.steps {
    after.steps_naming(kind) > 0
      and tally_of(after.tallies, kind).events == tally_of(before.tallies, kind).events
  }

  claim after.tracks(id, pattern, stream)
}
