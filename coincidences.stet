// Counts how often given series of events occur in order within a time limit, amid unrelated
// events.

pub module

must only panic explicitly

import ./matcher as matching { Matcher }
import ./periods { Periods }
import ./plain { PlainPatterns }
import ./plain_rules { is_exact_count, is_true_plain_report }
import ./rules { Event, Outage, Pattern, clock_after, is_in_time_order }
import ./source_rules { has_sent, is_exact_total, is_stale, is_true_line, is_true_report }
import ./sources { Sources }
import ./split as splitting
import ./waitlist { wake }

// Names a pattern in the Counter that returned it. A Counter never gives out the same one twice.
pub type PatternId { number: Int }

PatternId is Equal

// One event of an occurrence, with its `time` and its `position` in the stream, from 0.
pub type Sighting = matching.Sighting

// What has been seen of one pattern since it was added. For a pattern by source, the figures are
// the totals of its lines.
pub data Report {
  id: PatternId,
  steps: List<Text>,
  limit: Duration,
  // The greatest number of occurrences that don't overlap in time.
  count: Int,
  // The mean time from a counted occurrence's first event to its last.
  typical_duration: Duration?,
  // The occurrence that was counted last, with one event for each step.
  recent: List<Sighting>?,
  // Roughly the count to expect if each kind came at random, at the rate that it has had. It's none
  // until time has passed, or if several steps have a limit of zero.
  by_chance: F64?,
  is_by_source: Bool = false,
  // The source of `recent`, if the pattern is by source.
  recent_source: Text? = none,
  // One for each source that has sent one of the pattern's kinds and hasn't been forgotten since,
  // if it's by source. The highest count comes first, and ties go by the sources' code points.
  lines: List<Line> = [],
}

// How many times more often the pattern occurred than chance would suggest. That's none if there's
// no baseline, or if both are zero.
pub fn Report.ratio_to_chance(self) -> F64? {
  claim (result is none) == (@by_chance is none or (@count == 0 and @by_chance == 0.0))

  ratio(@count, try @by_chance)
}

// What has been seen of a pattern by source in one source's events. The figures are as in a Report.
pub data Line {
  source: Text,
  count: Int,
  typical_duration: Duration?,
  recent: List<Sighting>?,
  // This comes from the source's own numbers of events, over the whole pattern's period.
  by_chance: F64?,
}

pub fn Line.ratio_to_chance(self) -> F64? {
  claim (result is none) == (@by_chance is none or (@count == 0 and @by_chance == 0.0))

  ratio(@count, try @by_chance)
}

fn ratio(count: Int, by_chance: F64) -> F64? {
  if count == 0 and by_chance == 0.0 { none } else { F64(count) / by_chance }
}

pub type BadPattern = no_steps | negative_limit

BadPattern is Shown {
  fn text(self) -> Text {
    match self {
      :no_steps => "a pattern needs at least one step"
      :negative_limit => "a pattern's time limit can't be negative"
    }
  }
}

// A longest gap was zero or less.
pub data BadGap { longest_gap: Duration }

BadGap is Shown {
  fn text(self) -> Text {
    "a longest gap has to be more than zero, and {@longest_gap} isn't"
  }
}

// An event was late: it was older than the counter's clock, which was at `latest`.
pub data OutOfOrder { time: Moment, latest: Moment }

OutOfOrder is Shown {
  fn text(self) -> Text { "an event at {@time} is older than the clock, at {@latest}" }
}

// An event was more than the longest gap after the counter's clock.
pub data TooFarAhead { time: Moment, clock: Moment }

TooFarAhead is Shown {
  fn text(self) -> Text {
    "an event at {@time} is too far ahead of the clock, at {@clock}"
  }
}

// An outage was late: its end was older than the counter's clock.
pub data LateOutage { until: Moment, clock: Moment }

LateOutage is Shown {
  fn text(self) -> Text {
    "an outage until {@until} ends before the clock, at {@clock}"
  }
}

// A quiet time was negative.
pub data BadQuietTime { quiet_time: Duration }

BadQuietTime is Shown {
  fn text(self) -> Text { "a quiet time can't be negative, and {@quiet_time} is" }
}

// Watches one stream of events for any number of patterns.
pub type Counter {
  // Each pattern is in one of these two, by whether it was added by source.
  plain: PlainPatterns,
  sources: Sources,
  periods: Periods,
  longest_gap: Duration? = none,
  patterns_added: Int = 0,
  // How many events have been recorded, which is also the position that the next one will get.
  pub readonly events_recorded: Int = 0,
  // The time of the latest event.
  pub readonly latest: Moment? = none,
  // The time of the latest event, or the end of the latest outage if that's later.
  pub readonly clock: Moment? = none,
  // Every event and outage so far. Only the claims read these, and they take no memory.
  stream: ProofOnly<List<Event>> = proof_only([]),
  outages: ProofOnly<List<Outage>> = proof_only([]),
}
  claim @stream.size == @events_recorded and is_in_time_order(@stream)
  claim @latest == @stream.last()?.time and @clock == clock_after(@stream, @outages)
  // No event is counted in time that the baseline leaves out.
  claim every outage in @outages {
    every event in @stream { not (outage.start < event.time < outage.end) }
  }
  claim @plain.tracks(@stream)
  claim @sources.tracks(@stream) and @sources.forgot_only_expired(@stream, @clock)
  // Each pattern has its period, and nothing else has one.
  claim @periods.spans(@stream, @outages)
  claim every id: PatternId {
    @periods.has(id) == (@plain.matchers.has(id) or @sources.splits.has(id))
  }
  claim every id, matcher in @plain.matchers {
    @periods.tracks(id, matcher.pattern(), @stream, @outages)
  }
  claim every id, split in @sources.splits {
    @periods.tracks(id, split.pattern(), @stream, @outages)
  }
  // Ids are numbered in the order that they're given out, and the numbering never goes back.
  claim every id, _ in @plain.matchers { id.number < @patterns_added }
  claim every id, _ in @sources.splits {
    id.number < @patterns_added and not @plain.matchers.has(id)
  }
  claim every method { @patterns_added >= old @patterns_added }
  claim if @longest_gap is some(gap) { gap > 0s }
  claim every method { @longest_gap == old @longest_gap }

spec fn Counter.pattern(self, id: PatternId) -> Pattern? {
  if @plain.matchers.get(id) is some(matcher) { return matcher.pattern() }
  if @sources.splits.get(id) is some(split) { split.pattern() } else { none }
}

spec fn Counter.is_waiting(self, id: PatternId, kind: Str, source: Str?) -> Bool {
  @plain.may_wake(id, kind) or (source is some(name) and @sources.may_wake(id, name, kind))
}

// Whether this is the greatest number of separate occurrences that the stream has of a pattern.
spec fn Counter.is_exact(self, id: PatternId, count: Int) -> Bool {
  if @sources.splits.get(id) is some(split) { return is_exact_total(count, split, @stream) }
  @plain.matchers.get(id) is some(matcher) and is_exact_count(count, matcher, @stream)
}

// Whether all of a report's figures are true of the stream.
spec fn Counter.is_true(self, report: Report) -> Bool {
  if not @has_true_period(report.id) { return false }
  period = @periods.get(report.id)
  if @sources.splits.get(report.id) is some(split) {
    return is_true_report(report, split, @stream, period)
  }

  @plain.matchers.get(report.id) is some(matcher)
    and is_true_plain_report(report, matcher, @stream, period)
}

spec fn Counter.has_true_period(self, id: PatternId) -> Bool {
  @pattern(id) is some(pattern)
    and @periods.has(id)
    and @periods.get(id).micros() == pattern.period(@stream, @outages)
}

pub fn Counter.new() -> Counter {
  claim result.stream.size == 0 and every id: PatternId { result.pattern(id) is none }
  claim result.outages.size == 0 and result.longest_gap is none

  Counter { plain: PlainPatterns(), sources: Sources(), periods: Periods() }
}

// Makes a counter that refuses an event that's more than `longest_gap` after its clock, so that one
// wrong date can't make all the true ones late.
pub fn Counter.with_longest_gap(longest_gap: Duration) -> Counter fails BadGap {
  claim fails == (longest_gap <= 0s)
  claim if succeeds { identical(result, Counter { ..Counter(), longest_gap }) }

  if longest_gap <= 0s { fail BadGap { longest_gap } }
  Counter { ..Counter(), longest_gap }
}

// Starts to count a pattern, in the events that are recorded from now on. An occurrence is an event
// of each step's kind, in order, with at most `limit` between the first and the last.
pub fn Counter.add(edit self, take steps: List<Text>, limit: Duration) -> PatternId
    fails BadPattern {
  claim fails == ((old steps).is_empty() or limit < 0s)
  claim (fails :no_steps) == (old steps).is_empty()
  claim if fails { identical(self, old self) }
  claim @stream == old @stream and @outages == old @outages
  claim if succeeds { old @patterns_added <= result.number < @patterns_added }
  claim if succeeds {
    (old self).pattern(result) is none
      and @pattern(result)
        == Pattern { steps: old steps, limit, from: @stream.size, added_at: @clock }
  }

  claim if succeeds {
    every other: PatternId {
      other == result
        or (@pattern(other) == (old self).pattern(other)
          and @count(other) == (old self).count(other))
    }
  }

  id = @next_id(steps, limit)
  @periods.add(id)
  @plain.add(id, steps, limit, @stream, proof_only(@clock))
  id
}

// Starts to count a pattern for each source separately, in just that source's events from now on.
// It passes over events that have no source.
pub fn Counter.add_by_source(edit self, take steps: List<Text>, limit: Duration) -> PatternId
    fails BadPattern {
  claim fails == ((old steps).is_empty() or limit < 0s)
  claim (fails :no_steps) == (old steps).is_empty()
  claim if fails { identical(self, old self) }
  claim @stream == old @stream and @outages == old @outages
  claim if succeeds { old @patterns_added <= result.number < @patterns_added }
  claim if succeeds {
    (old self).pattern(result) is none
      and @pattern(result) == Pattern {
        steps: old steps,
        limit,
        from: @stream.size,
        added_at: @clock,
        is_by_source: true,
      }
  }

  claim if succeeds {
    every other: PatternId {
      other == result
        or (@pattern(other) == (old self).pattern(other)
          and @count(other) == (old self).count(other))
    }
  }

  id = @next_id(steps, limit)
  @periods.add(id)
  @sources.add(id, steps, limit, @stream, proof_only(@clock))
  id
}

// Gives a pattern of either sort its id, or refuses it.
fn Counter.next_id(edit self, steps: [Text], limit: Duration) -> PatternId fails BadPattern {
  claim fails == (steps.is_empty() or limit < 0s)
  claim (fails :no_steps) == steps.is_empty()
  claim if fails {
    identical(self, old self)
  } else {
    result.number == old @patterns_added
      and identical(self, Counter { ..old self, patterns_added: result.number + 1 })
  }

  if steps.is_empty() { fail BadPattern.no_steps }
  if limit < 0s { fail BadPattern.negative_limit }

  id = PatternId { number: @patterns_added }
  @patterns_added += 1
  id
}

// Stops counting a pattern and forgets it. Returns false if it had already been removed.
pub fn Counter.remove(edit self, id: PatternId) -> Bool {
  claim result == ((old self).pattern(id) is not none) and @pattern(id) is none
  claim result or identical(self, old self)
  claim @stream == old @stream and @outages == old @outages
  claim every other: PatternId {
    other == id
      or (@pattern(other) == (old self).pattern(other) and @count(other) == (old self).count(other))
  }

  @periods.remove(id)
  @plain.remove(id, @stream) or @sources.remove(id, @stream)
}

// Takes the next event of the stream. Events with the same time are in the order that they're
// recorded. One that's older than the clock is refused, and so is one that's more than the longest
// gap after it. Its source may be any text, and only the patterns by source take notice of that.
pub fn Counter.record(edit self, kind: Str, time: Moment, source: Str? = none)
    fails OutOfOrder | TooFarAhead {
  claim (fails OutOfOrder { .. }) == (old @clock is some(clock) and time < clock)
  claim (fails TooFarAhead { .. })
    == (old @clock is some(clock) and @longest_gap is some(gap) and time - clock > gap)
  claim if fails OutOfOrder(late) { late.time == time and late.latest == old @clock }
  claim if fails TooFarAhead(ahead) { ahead.time == time and ahead.clock == old @clock }

  // A caller who has neither a longest gap nor an outage is refused only events that are out of
  // order.
  claim if @longest_gap is none and @outages.size == 0 {
    fails == (old @stream).any(event => event.time > time)
  }

  claim if fails {
    identical(self, old self)
  } else {
    @stream == old @stream + [Event { kind, time, source }] and @outages == old @outages
  }

  claim every id: PatternId { @pattern(id) == (old self).pattern(id) }

  // Whatever its source, it moves on each pattern that isn't by source in the same way.
  claim if succeeds {
    every id, matcher in @plain.matchers {
      (old @plain).matchers[id].leads_to(matcher, kind, Sighting {
        position: old @events_recorded,
        time,
      })
    }
  }

  // The event is shown only to patterns that were waiting for its kind.
  claim before wake(id: woken) { (old self).is_waiting(woken, kind, source) }
  claim never uses Matcher.see except [wake]

  if @clock is some(clock) {
    if time < clock { fail OutOfOrder { time, latest: clock } }
    if @longest_gap is some(gap) and time - clock > gap { fail TooFarAhead { time, clock } }
  }

  proof sources.stay_expired(@sources, @stream, @clock, time)
  sighting = Sighting { position: @events_recorded, time }
  @events_recorded += 1
  @periods.lengthen(time - (@clock else time))
  @latest = time
  @clock = time
  @stream = proof_only(@stream + [Event { kind, time, source }])

  @plain.record(kind, sighting, proof_only(old @stream), @stream)
  if source is some(name) {
    @sources.record(name, kind, sighting, proof_only(old @stream))
  } else {
    proof sources.can_pass_over(@sources, old @stream, @stream, kind, sighting)
  }
}

// Says that the log was off from the clock until this time, and moves the clock there, however far
// ahead that is. No baseline counts the time in between, though time limits and durations do. With
// no clock yet, it says when the log starts.
pub fn Counter.declare_outage(edit self, until: Moment) fails LateOutage {
  claim fails == (old @clock is some(clock) and until < clock)
  claim if fails LateOutage(late) { late.until == until and late.clock == old @clock }
  claim if fails or old @clock == until {
    identical(self, old self)
  } else {
    @outages == old @outages + [Outage { start: old @clock else until, end: until }]
  }

  claim if succeeds { @clock == until }
  claim identical(self, Counter { ..old self, clock: @clock, outages: @outages })

  // However long it is, it changes no count, example, typical duration or baseline.
  claim every id: PatternId { identical(@report(id), (old self).report(id)) }

  if @clock is some(clock) and until < clock { fail LateOutage { until, clock } }
  if @clock == until { return }

  proof sources.stay_expired(@sources, @stream, @clock, until)
  @outages = proof_only(@outages + [Outage { start: @clock else until, end: until }])
  @clock = until
}

// Has each pattern by source drop the lines that came to nothing, and returns how many it dropped
// in all. Such a line has fewer events of some kind than the pattern has steps of that kind, and
// its last event is more than `quiet_time` before the clock. It stays while it has a match that's
// within the time limit, so no occurrence is lost. A source that comes back gets a new line, whose
// numbers of events start from zero.
pub fn Counter.forget_quiet_sources(edit self, quiet_time: Duration) -> Int fails BadQuietTime {
  claim fails == (quiet_time < 0s)
  claim if fails or @clock is none { identical(self, old self) }

  // It isn't an event, and leaves the clock and the patterns that aren't by source alone.
  claim identical(self, Counter { ..old self, sources: @sources })
  claim every id, _ in @plain.matchers { identical(@report(id), (old self).report(id)) }
  claim every id: PatternId { @count(id) == (old self).count(id) }

  // Just the stale lines are gone, and the rest are as they were.
  claim if succeeds and @clock is some(clock) {
    every id, before in (old @sources).splits {
      every source: Text {
        if is_stale(before.pattern(), source, @stream, quiet_time, clock) {
          @line(id, source) is none
        } else {
          identical(@line(id, source), (old self).line(id, source))
        }
      }
    }
  }

  // No line that added to a pattern's totals is gone.
  claim every id: PatternId {
    every source: Text {
      if (old self).line(id, source) is some(line) and @line(id, source) is none {
        line.count == 0 and (line.by_chance is none or line.by_chance == 0.0)
      }
    }
  }

  // Each pattern forgets just the sources whose lines were stale, and none of their occurrences.
  claim every id, split in @sources.splits {
    (old @sources).splits.get(id) is some(before) and split.is_like(before) and every source: Text {
      split.counted(source) == before.counted(source)
        and if succeeds and @clock is some(clock) {
          split.has_judged(before, source, @stream, quiet_time, clock)
        } else {
          true
        }
    }
  }

  if quiet_time < 0s { fail BadQuietTime { quiet_time } }
  clock = @clock else return 0
  dropped = @sources.forget_quiet(quiet_time, clock, @stream)
  prove every _, before in (old @sources).splits {
    every source: Text {
      if is_stale(before.pattern(), source, @stream, quiet_time, clock) {
        before.counted(source).size == 0
      }
    }
  } by {
    splitting.stale_line_has_no_count(before, source, @stream, quiet_time, clock)
  }

  prove every id, before in (old @sources).splits {
    every source: Text {
      if not is_stale(before.pattern(), source, @stream, quiet_time, clock) {
        identical(@line(id, source), (old self).line(id, source))
      }
    }
  } by {
    sources.kept_line_is_the_same(before, @sources.splits[id], source, @stream, @periods.get(id))
  }

  // Without this step, the proof needs the longer search.
  prove every id, before in (old @sources).splits {
    every source: Text {
      if (old self).line(id, source) is some(line) { line.count == before.counted(source).size }
    }
  }

  dropped
}

// The greatest number of a pattern's occurrences that don't overlap in time, or none if the pattern
// has been removed. For a pattern by source, it's the sum of that for each source.
pub fn Counter.count(self, id: PatternId) -> Int? {
  claim (result is none) == (@pattern(id) is none)
  claim if result is some(count) { @is_exact(id, count) }

  @plain.count(id, @stream) else @sources.count(id, @stream)
}

// Returns none if the pattern has been removed.
pub fn Counter.report(self, id: PatternId) -> Report? {
  claim (result is none) == (@pattern(id) is none)
  claim if result is some(report) { report.id == id and @is_true(report) }

  if @plain.matchers.has(id) or @sources.splits.has(id) { @describe(id) } else { none }
}

// One source's line of a pattern by source. It's none if the source has sent none of the pattern's
// kinds since that was added or last forgot it, or if the pattern isn't by source or has been
// removed.
pub fn Counter.line(self, id: PatternId, source: Str) -> Line? {
  claim (result is not none)
    == (@pattern(id) is some(pattern)
      and pattern.is_by_source
      and has_sent(pattern, source, @stream))
  claim if result is some(line) {
    line.source == source
      and @sources.splits.get(id) is some(split)
      and @has_true_period(id)
      and is_true_line(line, split, @stream, @periods.get(id))
  }

  if not @sources.splits.has(id) { return none }
  @sources.line(id, source, @periods.get(id), @stream)
}

// Reports on every pattern, in the order that they were added.
pub fn Counter.reports(self) -> List<Report> {
  claim result.size == @plain.matchers.size + @sources.splits.size
  claim every report in result { @is_true(report) }
  claim every id, _ in @plain.matchers { result.any(report => report.id == id) }
  claim every id, _ in @sources.splits { result.any(report => report.id == id) }
  claim every j in 0..result.size {
    every i in 0..j { result[i].id.number < result[j].id.number }
  }

  var ids = @plain.matchers.keys() + @sources.splits.keys()
  ids.sort_by_int(id => id.number)
  ids.map(id => @describe(id))
}

fn Counter.describe(self, id: PatternId) -> Report {
  require @plain.matchers.has(id) or @sources.splits.has(id)
  claim result.id == id and @is_true(result)

  period = @periods.get(id)
  if @plain.matchers.has(id) {
    @plain.report(id, period, @stream)
  } else {
    @sources.report(id, period, @stream)
  }
}
