// Runs long patterns by source beside many sources, and prints how long each case takes.

import coincidences { Counter, PatternId, Report }
import random
import ./harness { check, check_number, limited }

fn main() {
  addresses_that_failed_once()
  addresses_that_failed_fifty_times()
  for seed in 0..4 { drawn_pattern(seed) }
  forgetting_with_many_steps()
}

fn failed_logins(count: Int) -> List<Text> { List.filled_by(count, _ => "failed login") }

fn addresses_that_failed_once() {
  var counter = Counter()
  id = counter.add_by_source(failed_logins(20), 60s)
  for address in 0..1_000_000 {
    counter.record("failed login", Moment.from_seconds(address), "address {address}")
  }

  report = report_within(10s, "20 steps and a million lines", counter, id)
  check_number("a line for each address", report.lines.size, 1_000_000)
  check("no count and no baseline", report.count == 0 and report.by_chance == 0.0)
}

fn addresses_that_failed_fifty_times() {
  var counter = Counter()
  id = counter.add_by_source(failed_logins(50), 60s)
  for second in 0..5_000_000 {
    counter.record("failed login", Moment.from_seconds(second), "address {second / 50}")
  }

  report = report_within(10s, "50 steps and 100,000 lines", counter, id)
  check("the totals", report.count == 100_000 and report.typical_duration == 49s)
  check("the lines", report.lines.size == 100_000 and report.lines.all(line => line.count == 1))
}

// Draws a pattern that repeats one or two kinds many times, and sources that each send about enough
// events for it. Those come beside many more that send just one. Reporting on it, and adding it
// again, each take a fraction of their limits, unless they redo for each step or each source what
// could be done once.
fn drawn_pattern(seed: Int) {
  var rng = random.new(seed), counter = Counter()
  kinds = List.filled_by(1 + seed % 2, number => "kind {number}")
  repeated = List.filled_by(100 + rng.below(100), _ => copy kinds[rng.below(kinds.size)])
  steps: List<Text> = [copy "start"] + repeated
  id = counter.add_by_source(steps, 1h)
  for source in 0..300_000 {
    counter.record(kinds[rng.below(kinds.size)], Moment.from_seconds(source), "idle {source}")
  }

  for source in 0..2000 {
    time = Moment.from_seconds(300_000 + source)
    for kind in steps { counter.record(kind, time, "busy {source}") }
    for _ in 0..rng.below(8) {
      counter.record(kinds[rng.below(kinds.size)], time, "busy {source}")
    }
  }

  report = report_within(6s, "a drawn pattern of {steps.size} steps", counter, id)
  check("the drawn pattern's totals", report.count == 2000 and report.lines.size == 302_000)
  for line in report.lines[..2000].chunks(100).map(chunk => copy chunk[0]) {
    check("{line.source}'s own line", counter.line(id, line.source) == line)
  }

  limited("adding it again", cpu: 1s, () => {
    var twin = copy counter
    _ = twin.add_by_source(steps, 1h)
  })
}

// This takes well under a second, and a glance at each step for each line would take ten.
fn forgetting_with_many_steps() {
  limited("forgetting with a thousand steps", cpu: 3s, () => {
    var counter = Counter()
    _ = counter.add_by_source([copy "start"] + failed_logins(1000), 60s)
    for address in 0..150_000 { counter.record("failed login", Moment.epoch(), "{address}") }
    counter.declare_outage(Moment.from_seconds(4000))
    check_number("the lines that were dropped", counter.forget_quiet_sources(1h), 150_000)
  })
}

fn report_within(cpu: Duration, what: Str, counter: Counter, id: PatternId) -> Report {
  limited("a report on {what}", cpu, () => counter.report(id) else panic("it hasn't been removed"))
}
