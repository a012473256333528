// Keeps a Waitlist for each source, in one table that all the patterns by source share, and decides
// when to shrink that.

import ./coincidences { PatternId }
import ./waitlist { Waitlist }

// Shrinking visits every source that's left. With fewer than this many for each spare slot, it
// takes no longer than freeing those slots' sources did.
const sources_per_spare_slot = 32

pub type SourceWaitlists {
  // A source has one while some pattern has a matcher for it.
  by_source: Map<Text, Waitlist>,
  // The most sources that it has had since it was last shrunk. A map keeps the slots of the entries
  // that it has lost.
  slots: Size = 0,
}

pub spec fn SourceWaitlists.has(self, source: Str, kind: Str, id: PatternId) -> Bool {
  @by_source.get(source) is some(waitlist) and waitlist.has(kind, id)
}

// Whether the two differ at most in their spare slots.
pub spec fn SourceWaitlists.agrees(self, another: SourceWaitlists) -> Bool {
  every id: PatternId {
    every source: Text {
      every kind: Text { @has(source, kind, id) == another.has(source, kind, id) }
    }
  }
}

pub fn SourceWaitlists.new() -> SourceWaitlists { SourceWaitlists { by_source: Map() } }

pub fn SourceWaitlists.get(self, source: Str) -> edit Waitlist? { @by_source.get(source) }

pub fn SourceWaitlists.add(edit self, source: Str, kind: Str, id: PatternId) {
  claim every any_id: PatternId {
    every any_source: Text {
      every any_kind: Text {
        @has(any_source, any_kind, any_id)
          == ((old self).has(any_source, any_kind, any_id)
            or (any_id == id and any_source == source and any_kind == kind))
      }
    }
  }

  @by_source.get_or_insert_by(source, () => Waitlist()).add(kind, id)
  @slots = max(@slots, @by_source.size)
}

// Takes a pattern off a source's waitlist, and frees that if it's left empty.
pub fn SourceWaitlists.forget(edit self, source: Str, steps: [Text], id: PatternId) {
  proved require steps.size > 0 and @has(source, steps[0], id)
  claim every any_id: PatternId {
    every any_source: Text {
      every kind: Text {
        @has(any_source, kind, any_id)
          == ((old self).has(any_source, kind, any_id)
            and not (any_id == id and any_source == source and steps.has(kind)))
      }
    }
  }

  @by_source[source].forget(steps, id)
  if @by_source[source].is_empty() { @by_source.swap_remove(source) }
}

// Frees the spare slots, if there are enough of them to be worth the time.
pub fn SourceWaitlists.shrink_if_worthwhile(edit self) {
  claim @agrees(old self)

  spare = @slots - @by_source.size
  if @by_source.size < spare * sources_per_spare_slot { @shrink_to_fit() }
}

pub fn SourceWaitlists.shrink_to_fit(edit self) {
  claim @agrees(old self)

  @by_source.shrink_to_fit()
  @slots = @by_source.size
}
