// Measures each pattern's period, which is how long the log has been on since the pattern was
// added. This is the same for both sorts of pattern.

import ./coincidences { PatternId }
import ./rules { Event, Outage, Pattern, clock_after, first_clock }

pub type Periods {
  // How long the log has been on, in all.
  uptime: Duration = 0s,
  // What that was when each pattern was added.
  starts: Map<PatternId, Duration>,
}

pub spec fn Periods.has(self, id: PatternId) -> Bool { @starts.has(id) }

// Whether the outages are over by the clock, and the uptime is no more than the time that it has
// run.
pub spec fn Periods.spans(self, stream: [Event], outages: [Outage]) -> Bool {
  if first_clock(stream, outages) is some(first) and clock_after(stream, outages) is some(now) {
    0s <= @uptime <= now - first and every outage in outages { outage.start <= outage.end <= now }
  } else {
    @uptime == 0s
  }
}

// Whether the uptime since a pattern's start is its period.
pub spec fn Periods.tracks(
  self,
  id: PatternId,
  pattern: Pattern,
  stream: [Event],
  outages: [Outage],
) -> Bool {
  is_no_later(pattern.added_at, clock_after(stream, outages))
    and @starts.get(id) is some(start)
    and 0s <= start <= @uptime
    and (@uptime - start).micros() == pattern.period(stream, outages)
}

spec fn is_no_later(earlier: Moment?, clock: Moment?) -> Bool {
  earlier is none or (earlier is some(then) and clock is some(now) and then <= now)
}

pub fn Periods.new() -> Periods { Periods { starts: Map() } }

pub fn Periods.add(edit self, id: PatternId) { @starts[id] = @uptime }

pub fn Periods.remove(edit self, id: PatternId) { @starts.swap_remove(id) }

// Lengthens every period by a time for which the log was on.
pub fn Periods.lengthen(edit self, time_on: Duration) { @uptime += time_on }

pub fn Periods.get(self, id: PatternId) -> Duration {
  proved require @has(id)

  @uptime - @starts[id]
}
