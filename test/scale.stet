// Runs many patterns over a long stream, and one very long pattern, and prints how long they take.

import coincidences { Counter }
import random

data WrongCount { what: Text, count: Int, expected: Int }

fn main() {
  many_patterns(10_000, 1000, 1_000_000)
  long_pattern(1000)
}

fn many_patterns(pattern_count: Int, kind_count: Int, event_count: Int) {
  var rng = random.new(1), counter = Counter()
  kinds = List.filled_by(kind_count, number => "sensor {number}")
  for _ in 0..pattern_count {
    _ = counter.add(List.filled_by(3, _ => copy kinds[rng.below(kind_count)]), 10m)
  }

  planted = counter.add(["dip", "alarm", "restart"], 10m)
  started = Clock.monotonic()
  for second in 0..event_count {
    kind = match second % 1000 {
      0 => "dip"
      300 => "alarm"
      600 => "restart"
      else => kinds[rng.below(kind_count)][..]
    }

    counter.record(kind, Moment.from_seconds(second))
  }

  recorded = Clock.monotonic()
  reports = counter.reports()
  Console.print("{event_count} events for {pattern_count} patterns: {recorded - started}")
  Console.print("their reports: {Clock.monotonic() - recorded}")
  check("the planted pattern", counter.count(planted) else 0, event_count / 1000)

  // The other patterns occur only by chance, so in total they should be within 5% of the baseline.
  var count = 0, by_chance = 0.0
  for report in reports[..pattern_count] {
    count += report.count
    by_chance += report.by_chance else panic("time has passed")
  }

  if not F64(count).is_near(by_chance, by_chance * 0.05) {
    fail WrongCount { what: "the random patterns", count, expected: by_chance.to_int_clamped() }
  }
}

// Every step has the same kind, so each event moves on as many partial matches as there can be.
fn long_pattern(step_count: Int) {
  var counter = Counter()
  id = counter.add(List.filled_by(step_count, _ => "tick"), 1h)
  started = Clock.monotonic()
  for second in 0..100 * step_count { counter.record("tick", Moment.from_seconds(second)) }
  check("the long pattern", counter.report(id)?.count else 0, 100)
  Console.print("a pattern of {step_count} steps: {Clock.monotonic() - started}")
}

fn check(what: Str, count: Int, expected: Int) {
  if count != expected { fail WrongCount { what, count, expected } }
}
