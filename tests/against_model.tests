// Makes generated calls on a counter, and compares its answers with those of model.tests.

import ../chance
import ../coincidences {
  BadQuietTime, Counter, LateOutage, Line, OutOfOrder, PatternId, Report, TooFarAhead,
}
import ../rules { Event }
import ../waitlist { Waitlist }
import ./helpers { add_either, report_of }
import ./model {
  Entry, Gap, Kind, Machine, Seconds, Steps, at, clock_of, counted_spans, events_left, events_of,
  greatest_count, is_dropped, machines, mean_time, names, period_of, seen_by,
}

// A removal's number picks one of the patterns that are still there.
type PatternCall = add(Steps, Seconds) | remove(u8) | record(List<(Kind, Gap)>)

test "each count is the greatest possible, as other patterns come and go" (
  calls: List<PatternCall>,
) {
  var trial = Trial()
  for call in calls {
    match call {
      :add(steps, limit) => trial.add(steps, limit, false)
      :remove(pick) => trial.remove(pick)
      :record(moves) => for (kind, gap) in moves { trial.record(kind, gap, none) }
    }

    trial.expect_waitlist()
  }

  while trial.watches.first() is some(watch) {
    trial.expect_plain_report(watch)
    expect report_of(trial.counter, watch.id) == report_alone(watch, trial.log)
    trial.remove(0)
  }

  expect trial.counter.plain.waitlist == Waitlist()
}

// A jump is the seconds from the clock to the time that's given, which is late if it's negative.
type LongJump = Int where -1 <= it <= 5
type LongestGap = Int where 1 <= it <= 4
type ClockCall = add(Steps, Seconds) | record(List<(Kind, LongJump)>) | outage(LongJump)

test "refusals and reports follow the model, with any longest gap and outages" (
  longest_gap: LongestGap?,
  calls: List<ClockCall>,
) {
  var trial = Trial(longest_gap.map(seconds => seconds * 1s))
  for call in calls {
    match call {
      :add(steps, limit) => trial.add(steps, limit, false)
      :record(moves) => for (kind, jump) in moves { trial.record(kind, jump, none) }
      :outage(jump) => trial.declare_outage(jump)
    }

    trial.expect_clock()
  }

  trial.expect_reports()
}

// Three sources share the events, so these jumps are shorter, to keep occurrences common.
type ShortJump = Int where -1 <= it <= 2
type QuietSeconds = Int where -1 <= it <= 2

type SourceCall =
  | add(Steps, Seconds, Bool)
  | remove(u8)
  | record(List<(Kind, ShortJump, Machine?)>)
  | outage(Gap)
  | forget(QuietSeconds)

test "lines and totals follow the model, as patterns of both sorts come and go" (
  first_steps: Steps,
  first_limit: Seconds,
  calls: List<SourceCall>,
) {
  var trial = Trial()
  for call in [SourceCall.add(first_steps, first_limit, true)] + calls {
    match call {
      :add(steps, limit, is_by_source) => trial.add(steps, limit, is_by_source)
      :remove(pick) => trial.remove(pick)
      :record(moves) => for (kind, jump, machine) in moves { trial.record(kind, jump, machine) }
      :outage(gap) => trial.declare_outage(gap)
      :forget(seconds) => trial.forget(seconds * 1s)
    }

    trial.expect_reports()
  }
}

// `from` is the number of entries that the log had when the pattern was added, and `forgotten` has
// the number that it had when the pattern last forgot a source.
type Watch {
  id: PatternId,
  steps: List<Text>,
  limit: Duration,
  is_by_source: Bool,
  from: Int,
  forgotten: Map<Text, Int> = Map(),
}

fn Watch.line_events(self, source: Str, log: [Entry]) -> List<Event> {
  events_of(log[(@forgotten.get(source) else @from)..])
    .filter(event => event.source == source and @steps.has(event.kind))
}

// A counter, and the model's record of all that it has accepted.
type Trial {
  counter: Counter,
  // This has the same patterns and events, but is told of no source or outage, and never forgets.
  untold: Counter = Counter(),
  longest_gap: Duration?,
  log: List<Entry> = [],
  watches: List<Watch> = [],
}

fn Trial.new(longest_gap: Duration? = none) -> Trial {
  counter = if longest_gap is some(gap) { Counter.with_longest_gap(gap) } else { Counter() }
  Trial { counter, longest_gap }
}

fn Trial.add(edit self, kinds: Steps, seconds: Int, is_by_source: Bool) {
  (steps, limit) = (names(kinds), seconds * 1s)
  id = add_either(edit @counter, steps, limit, is_by_source)
  _ = add_either(edit @untold, steps, limit, is_by_source)
  @watches.push(Watch { id, steps, limit, is_by_source, from: @log.size })
}

fn Trial.remove(edit self, pick: u8) {
  if @watches.is_empty() { return }

  id = @watches.remove(Int(pick) % @watches.size).id
  expect @counter.remove(id) and @untold.remove(id)
}

fn Trial.record(edit self, kind: Kind, jump: Int, machine: Machine?) {
  clock = clock_of(@log)
  time = (clock else at(0)) + jump * 1s
  source = machine.map(number => copy machines[number])
  if clock is not none and jump < 0 {
    expect @counter.record(kind.name, time, source) fails OutOfOrder(late)
      and late.time == time
      and late.latest == clock
  } else if clock is not none and @longest_gap is some(gap) and jump * 1s > gap {
    expect @counter.record(kind.name, time, source) fails TooFarAhead(ahead)
      and ahead.time == time
      and ahead.clock == clock
  } else {
    @counter.record(kind.name, time, source)
    @untold.record(kind.name, time)
    @log.push(Entry { kind: "{kind.name}", time, source })
  }
}

fn Trial.declare_outage(edit self, jump: Int) {
  clock = clock_of(@log)
  until = (clock else at(0)) + jump * 1s
  if clock is not none and jump < 0 {
    expect @counter.declare_outage(until) fails LateOutage(late)
      and late.until == until
      and late.clock == clock
  } else {
    @counter.declare_outage(until)
    @log.push(Entry { kind: none, time: until })
  }
}

fn Trial.forget(edit self, quiet_time: Duration) {
  if quiet_time < 0s {
    expect @counter.forget_quiet_sources(quiet_time) fails BadQuietTime { .. }
    return
  }

  before = @counter.reports()
  dropped = forget_in_model(edit @watches, @log, quiet_time)
  expect @counter.forget_quiet_sources(quiet_time) == dropped
  expect @counter.reports() == before.map(report => Report {
    ..report,
    lines: report.lines.filter(line => @counter.line(report.id, line.source) is not none),
  })

  // What's kept of a source is all in some line.
  for source in machines {
    has_line = @watches.any(watch => @counter.line(watch.id, source) is not none)
    expect holds(@counter, source) == has_line
  }
}

// Returns how many lines were dropped.
fn forget_in_model(edit watches: [Watch], log: [Entry], quiet_time: Duration) -> Int {
  clock = clock_of(log) else return 0
  var dropped = 0
  for edit watch in watches {
    if not watch.is_by_source { continue }
    for source in machines {
      if is_dropped(watch.steps, watch.limit, watch.line_events(source, log), quiet_time, clock) {
        watch.forgotten[source] = log.size
        dropped += 1
      }
    }
  }

  dropped
}

fn holds(counter: Counter, source: Str) -> Bool {
  counter.sources.census.kinds_by_source().has(source)
    or counter.sources.waitlists.get(source) is not none
    or counter.sources.splits.any((_, split) => split.matchers.has(source))
}

fn Trial.expect_waitlist(self) {
  for kind in Kind.all {
    waiting = @watches.filter(watch => @counter.plain.matchers[watch.id].waits_for(kind.name))
    expect Set.of(@counter.plain.waitlist.waiting_for(kind.name))
      == Set.of(waiting.map(watch => watch.id))
  }
}

// An outage moves the clock, and isn't an event.
fn Trial.expect_clock(self) {
  expect @counter.clock == clock_of(@log) and @counter.latest == @untold.latest
  expect @counter.events_recorded == @untold.events_recorded
  expect @counter.plain.waitlist == @untold.plain.waitlist
}

fn Trial.expect_reports(self) {
  expect @counter.reports().map(report => report.id) == @watches.map(watch => watch.id)
  for watch in @watches {
    if watch.is_by_source { @expect_report_by_source(watch) } else { @expect_plain_report(watch) }
  }
}

fn Trial.expect_plain_report(self, watch: Watch) {
  stream = events_of(@log[watch.from..])
  expect @counter.count(watch.id) == greatest_count(watch.steps, watch.limit, stream)
  by_chance = @baseline(watch, stream)
  expect report_of(@counter, watch.id) == Report { ..report_of(@untold, watch.id), by_chance }
}

fn Trial.baseline(self, watch: Watch, events: [Event]) -> F64? {
  chance.expected_count(events_left(watch.steps, events), period_of(@log, watch.from), watch.limit)
}

// What a counter with no other patterns would report, from a log that has no outage.
fn report_alone(watch: Watch, log: [Entry]) -> Report {
  var counter = Counter()
  for event in events_of(log[..watch.from]) { counter.record(event.kind, event.time) }
  id = counter.add(watch.steps, watch.limit)
  for event in events_of(log[watch.from..]) { counter.record(event.kind, event.time) }
  Report { ..report_of(counter, id), id: watch.id }
}

fn Trial.expect_report_by_source(self, watch: Watch) {
  stream = events_of(@log[watch.from..])
  var lines = List<Line>(), all_spans = List<(Int, Int)>()
  for source in machines {
    spans = counted_spans(watch.steps, watch.limit, seen_by(source, stream))
    @expect_line(watch, source, spans)
    all_spans.extend(spans)
    line = @counter.line(watch.id, source) else continue
    lines.insert(lines.count(other => other.count >= line.count), line)
  }

  last_end = all_spans.map(span => span.1).max()
  recent_source = if last_end is some(position) { stream[position].source } else { none }
  has_baseline = period_of(@log, watch.from) > 0s and (watch.limit > 0s or watch.steps.size == 1)
  expect @counter.count(watch.id) == all_spans.size
  expect report_of(@counter, watch.id) == Report {
    id: watch.id,
    steps: watch.steps,
    limit: watch.limit,
    count: lines.sum(line => line.count),
    typical_duration: mean_time(all_spans, stream),
    recent: lines.first_where(line => line.source == recent_source)?.recent,
    by_chance: if has_baseline { lines.filter_map(line => line.by_chance).sum() } else { none },
    is_by_source: true,
    recent_source,
    lines,
  }
}

// `spans` are those of the source's occurrences since the pattern was added. Forgetting restarts
// a line's numbers of events, and loses none of those.
fn Trial.expect_line(self, watch: Watch, source: Str, spans: [(Int, Int)]) {
  line_events = watch.line_events(source, @log)
  expect (@counter.line(watch.id, source) is none) == line_events.is_empty()
  expect not line_events.is_empty() or spans.is_empty()
  line = @counter.line(watch.id, source) else return

  own = seen_by(source, events_of(@log[watch.from..]))
  expect line.source == source and line.count == greatest_count(watch.steps, watch.limit, own)
  expect line.typical_duration == mean_time(spans, own)
  expect line.by_chance == @baseline(watch, line_events)

  expect (line.recent is none) == spans.is_empty()
  if spans.last() is some(span) {
    first_position = events_of(@log[..watch.from]).size
    example = (line.recent else []).map(event => event.position - first_position)
    expect example.map(position => own[position].kind) == watch.steps
    expect (example[0], example[example.size - 1]) == span
  }
}
