// Says how many steps of the plain patterns name each kind, which their census has to agree with.

part of plain

spec fn steps_naming(matchers: Map<PatternId, Matcher>, kind: Text) -> Int {
  matchers.values().sum(matcher => matcher.steps.count_of(kind))
}

proof fn names_its_steps(matchers: Map<PatternId, Matcher>, id: PatternId) {
  require matchers.has(id)
  claim every kind in matchers[id].steps { steps_naming(matchers, kind) > 0 }
}
