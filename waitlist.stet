// Says which patterns are waiting for each kind of event, so that an event wakes no others.

import ./coincidences { PatternId }
import ./matcher { Matcher, Sighting }

pub type Waitlist { by_kind: Map<Text, Set<PatternId>> }

pub spec fn Waitlist.has(self, kind: Str, id: PatternId) -> Bool {
  @by_kind.get(kind) is some(waiting) and waiting.has(id)
}

pub fn Waitlist.new() -> Waitlist { Waitlist { by_kind: Map() } }

pub fn Waitlist.is_empty(self) -> Bool {
  claim if result {
    every kind: Text {
      every id: PatternId { not @has(kind, id) }
    }
  }

  @by_kind.is_empty()
}

pub fn Waitlist.waiting_for(self, kind: Str) -> List<PatternId> {
  claim every id: PatternId { result.has(id) == @has(kind, id) }
  claim every j in 0..result.size {
    every i in 0..j { result[i] != result[j] }
  }

  waiting = @by_kind.get(kind) else return []
  waiting.keys()
}

pub fn Waitlist.add(edit self, kind: Str, id: PatternId) {
  claim every any_kind: Text {
    every any_id: PatternId {
      @has(any_kind, any_id)
        == ((old self).has(any_kind, any_id) or (any_kind == kind and any_id == id))
    }
  }

  @by_kind.get_or_insert_by(kind, () => Set()).add(id)
}

// This keeps the kind's set even if it's empty, since the pattern is likely to be back.
pub fn Waitlist.remove(edit self, kind: Str, id: PatternId) {
  claim every any_kind: Text {
    every any_id: PatternId {
      @has(any_kind, any_id)
        == ((old self).has(any_kind, any_id) and not (any_kind == kind and any_id == id))
    }
  }

  if edit @by_kind.get(kind) is some(waiting) { waiting.swap_remove(id) }
}

// Removes a pattern that won't be back, and frees the sets that this leaves empty.
pub fn Waitlist.forget(edit self, steps: [Text], id: PatternId) {
  claim every any_kind: Text {
    every any_id: PatternId {
      @has(any_kind, any_id)
        == ((old self).has(any_kind, any_id) and not (steps.has(any_kind) and any_id == id))
    }
  }

  for kind in steps {
    edit waiting = @by_kind.get(kind) else continue
    waiting.swap_remove(id)
    if waiting.is_empty() { @by_kind.swap_remove(kind) }
  }
}

// Whether a pattern is listed under just the kinds that it waits for.
pub spec fn is_listed_exactly(waitlist: Waitlist, id: PatternId, matcher: Matcher) -> Bool {
  every kind: Text { waitlist.has(kind, id) == matcher.is_waiting_for(kind) }
}

// Shows an event to a pattern, and then lists the pattern under just the kinds that it now waits
// for.
pub fn wake(
  edit matcher: Matcher,
  edit waitlist: Waitlist,
  id: PatternId,
  kind: Str,
  sighting: Sighting,
) {
  proved require is_listed_exactly(waitlist, id, matcher)
  claim (old matcher).leads_to(matcher, kind, sighting)
  claim is_listed_exactly(waitlist, id, matcher)
  claim agree_on_others(waitlist, old waitlist, id)

  count_before = matcher.count
  matcher.see(kind, sighting)
  if matcher.count > count_before {
    for done, step in matcher.steps {
      invariant every any_kind: Text {
        waitlist.has(any_kind, id)
          == (any_kind == matcher.steps[0]
            or ((old waitlist).has(any_kind, id) and not matcher.steps[..done].has(any_kind)))
      }

      if step != matcher.steps[0] { waitlist.remove(step, id) }
    }

    return
  }

  if not matcher.waits_for(kind) { waitlist.remove(kind, id) }
  for step in 1..matcher.steps.size {
    invariant agree_on_others(waitlist, old waitlist, id)
    invariant every any_kind: Text {
      if waitlist.has(any_kind, id) { matcher.is_waiting_for(any_kind) }
    }

    invariant every any_kind: Text {
      if (old waitlist).has(any_kind, id) and matcher.is_waiting_for(any_kind) {
        waitlist.has(any_kind, id)
      }
    }

    invariant every done in 1..step {
      if matcher.has_just_reached(done, sighting) { waitlist.has(matcher.steps[done], id) }
    }

    if matcher.has_just_reached(step, sighting) { waitlist.add(matcher.steps[step], id) }
  }
}

pub spec fn agree_on_others(one: Waitlist, another: Waitlist, id: PatternId) -> Bool {
  every other: PatternId {
    other == id or every kind: Text { one.has(kind, other) == another.has(kind, other) }
  }
}
