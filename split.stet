// Counts the occurrences of one pattern by source, with a Matcher for each source.

import ./coincidences { PatternId }
import ./matcher { Matcher, Sighting }
import ./waitlist { Waitlist, wake }

pub type Split {
  pub readonly steps: List<Text>,
  pub readonly limit: Duration,
  // How long the log had been on when the pattern was added.
  pub readonly prior_uptime: Duration,
  // A source has one once it has sent the first step's kind. Until then it can have no match.
  pub readonly matchers: Map<Text, Matcher>,
  // The sum of their counts, which is kept so that asking for it visits none of them.
  pub readonly count: Int = 0,
}
  claim @steps.size >= 1 and @limit >= 0s

pub fn Split.new(take steps: List<Text>, limit: Duration, prior_uptime: Duration) -> Split {
  require not steps.is_empty(), limit >= 0s

  Split { steps, limit, prior_uptime, matchers: Map() }
}

// Gives a source its matcher, unless it has one, and puts that on the source's waitlist.
pub fn Split.admit(edit self, source: Str, edit waitlist: Waitlist, id: PatternId) {
  if @matchers.has(source) { return }
  @matchers[source] = Matcher(@steps, @limit)
  waitlist.add(@steps[0], id)
}

// Shows an event to its source's matcher. The waitlist is that source's too.
pub fn Split.see(
  edit self,
  source: Str,
  edit waitlist: Waitlist,
  id: PatternId,
  kind: Str,
  sighting: Sighting,
) {
  proved require @matchers.has(source)

  edit matcher = @matchers[source]
  count_before = matcher.count
  wake(edit matcher, edit waitlist, id, kind, sighting)
  if matcher.count > count_before { @count += 1 }
}

// The mean of all the sources' occurrences. Those may overlap, so their total can be too long for a
// Duration.
pub fn Split.mean_duration(self) -> Duration? {
  if @count == 0 { return none }

  var micros: i128 = 0
  for _, matcher in @matchers { micros += matcher.total_duration.micros() }
  Int(micros / @count) * 1us
}
