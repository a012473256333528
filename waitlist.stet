// Says which patterns are waiting for each kind of event, so that an event wakes no others.

import ./coincidences { PatternId }

pub type Waitlist { by_kind: Map<Text, Set<PatternId>> }

pub spec fn Waitlist.has(self, kind: Str, id: PatternId) -> Bool {
  @by_kind.get(kind) is some(waiting) and waiting.has(id)
}

pub fn Waitlist.new() -> Waitlist { Waitlist { by_kind: Map() } }

pub fn Waitlist.waiting_for(self, kind: Str) -> List<PatternId> {
  claim every id: PatternId { result.has(id) == @has(kind, id) }
  claim every j in 0..result.size {
    every i in 0..j { result[i] != result[j] }
  }

  waiting = @by_kind.get(kind) else return []
  waiting.keys()
}

pub fn Waitlist.add(edit self, kind: Str, id: PatternId) {
  claim every any_kind: Text {
    every any_id: PatternId {
      @has(any_kind, any_id)
        == ((old self).has(any_kind, any_id) or (any_kind == kind and any_id == id))
    }
  }

  @by_kind.get_or_insert_by(kind, () => Set()).add(id)
}

// This keeps the kind's set even if it's empty, since the pattern is likely to be back.
pub fn Waitlist.remove(edit self, kind: Str, id: PatternId) {
  claim every any_kind: Text {
    every any_id: PatternId {
      @has(any_kind, any_id)
        == ((old self).has(any_kind, any_id) and not (any_kind == kind and any_id == id))
    }
  }

  if edit @by_kind.get(kind) is some(waiting) { waiting.swap_remove(id) }
}

// Removes a pattern that won't be back, and frees the sets that this leaves empty.
pub fn Waitlist.forget(edit self, kinds: [Text], id: PatternId) {
  claim every any_kind: Text {
    every any_id: PatternId {
      @has(any_kind, any_id)
        == ((old self).has(any_kind, any_id) and not (kinds.has(any_kind) and any_id == id))
    }
  }

  for kind in kinds {
    @remove(kind, id)
    if @by_kind.get(kind) is some(waiting) and waiting.is_empty() { @by_kind.swap_remove(kind) }
  }
}
