// Counts the occurrences of one pattern by source, with a Matcher for each source.

part proofs/split

import ./coincidences { PatternId }
import ./kinds { Kinds }
import ./matcher as matching { Matcher, Sighting }
import ./proofs/forgetting { expired_before, none_starts_before }
import ./rules { Event, Forgetting, Pattern, is_in_time_order, one_more_event, total_time }
import ./source_rules { is_exact_total, is_stale }
import ./waitlist { Waitlist, agree_on_others, is_listed_exactly, wake }

pub type Split {
  pub readonly kinds: Kinds,
  pub readonly limit: Duration,
  // A source has one once it has sent the first step's kind. Until then it can have no match.
  pub readonly matchers: Map<Text, Matcher>,
  // The sum of their counts, which is kept so that asking for it visits none of them.
  pub readonly count: Int = 0,
  // For the claims: the position of the pattern's first event, the clock when it was added, and
  // each time that it forgot a source. These take no memory.
  from: ProofOnly<Int>,
  added_at: ProofOnly<Moment?>,
  forgettings: ProofOnly<List<Forgetting>> = proof_only([]),
}
  claim @kinds.steps.size >= 1 and @limit >= 0s
  claim every source, matcher in @matchers { matcher.pattern() == @pattern().for_line(source) }
  claim @count == @matchers.values().sum(matcher => matcher.count)

pub spec fn Split.pattern(self) -> Pattern {
  Pattern {
    steps: @kinds.steps,
    limit: @limit,
    from: @from,
    added_at: @added_at,
    is_by_source: true,
    forgettings: @forgettings,
  }
}

// The occurrences that have been counted for a source.
pub spec fn Split.counted(self, source: Str) -> [List<Sighting>] {
  if @matchers.get(source) is some(matcher) { matcher.counted } else { [] }
}

// Whether a source has a matcher that's waiting for this kind.
pub spec fn Split.is_waiting_for(self, source: Str, kind: Str) -> Bool {
  @matchers.get(source) is some(matcher) and matcher.is_waiting_for(kind)
}

pub fn Split.new(
  take steps: List<Text>,
  limit: Duration,
  from: ProofOnly<Int>,
  added_at: ProofOnly<Moment?>,
) -> Split {
  require not steps.is_empty(), limit >= 0s

  Split { kinds: Kinds(steps), limit, matchers: Map(), from, added_at }
}

// Gives a source its matcher.
pub fn Split.admit(edit self, source: Str) {
  proved require not @matchers.has(source)
  claim @differs_only_at(old self, source)
  claim @matchers.get(source) is some(matcher) and matcher.is_new()

  spec from = @pattern().for_line(source).from
  @matchers[source] = Matcher(@kinds.steps, @limit, proof_only(from), @added_at, source)
}

// Drops a source's matcher, if it has one. `position` is the next event's.
pub fn Split.forget(edit self, source: Str, position: ProofOnly<Int>) {
  proved require if @matchers.get(source) is some(matcher) { matcher.count == 0 }
  claim @has_dropped(old self, source, position)

  @matchers.swap_remove(source)
  @forgettings = proof_only(@forgettings + [Forgetting { source, position }])
}

pub fn Split.shrink_to_fit(edit self) {
  claim @agrees(old self)

  @matchers.shrink_to_fit()
}

// Shows an event to its source's matcher. The waitlist is that source's too.
pub fn Split.see(
  edit self,
  source: Str,
  edit waitlist: Waitlist,
  id: PatternId,
  kind: Str,
  sighting: Sighting,
) {
  proved require @matchers.has(source) and is_listed_exactly(waitlist, id, @matchers[source])
  claim before wake(id: woken) { woken == id }
  claim @differs_only_at(old self, source) and @matchers.has(source)
  claim (old @matchers)[source].leads_to(@matchers[source], kind, sighting)
  claim is_listed_exactly(waitlist, id, @matchers[source])
    and agree_on_others(waitlist, old waitlist, id)

  edit matcher = @matchers[source]
  count_before = matcher.count
  wake(edit matcher, edit waitlist, id, kind, sighting)
  if matcher.count > count_before { @count += 1 }
}

// The mean of all the sources' occurrences. Those may overlap, so their total can be too long for a
// Duration.
pub fn Split.mean_duration(self) -> Duration? {
  proved require every _, matcher in @matchers {
    0 <= matcher.count and 0 <= matcher.total_duration.micros() <= matcher.count * @limit.micros()
  }

  spec total = @matchers.values().sum(matcher => matcher.total_duration.micros())
  claim (result is none) == (@count == 0)
  claim if result is some(mean) { mean.micros() == total / @count and 0s <= mean <= @limit }

  if @count == 0 { return none }

  micros = @matchers.map((_, matcher) => i128(matcher.total_duration.micros())).sum()
  proof total_is_within_limit(@matchers.values(), @limit.micros())
  Int(micros / @count) * 1us
}
