// Says which patterns are waiting for each kind of event, so that an event wakes no others.

import ./coincidences { PatternId }

pub type Waitlist { by_kind: Map<Text, Set<PatternId>> }

pub fn Waitlist.new() -> Waitlist { Waitlist { by_kind: Map() } }

pub fn Waitlist.waiting_for(self, kind: Str) -> List<PatternId> {
  waiting = @by_kind.get(kind) else return []
  waiting.keys()
}

pub fn Waitlist.add(edit self, kind: Str, id: PatternId) {
  @by_kind.get_or_insert_by(kind, () => Set()).add(id)
}

// This keeps the kind's set even if it's empty, since the pattern is likely to be back.
pub fn Waitlist.remove(edit self, kind: Str, id: PatternId) {
  if edit @by_kind.get(kind) is some(waiting) { waiting.swap_remove(id) }
}

// Removes a pattern that won't be back, and frees the sets that this leaves empty.
pub fn Waitlist.forget(edit self, kinds: [Text], id: PatternId) {
  for kind in kinds {
    @remove(kind, id)
    if @by_kind.get(kind) is some(waiting) and waiting.is_empty() { @by_kind.swap_remove(kind) }
  }
}
