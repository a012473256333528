// Runs the package at full size, and prints how long each case takes.

import coincidences { Counter }
import random
import ./harness { check, check_number, limited, timed }

fn main() {
  // These come first since they have time limits, and the same fault would stall a later case.
  sleeping_patterns(100_000, 1_000_000)
  sleeping_by_source(20_000, 1_000_000)
  many_sources(100_000, 1_000_000)
  sources_come_and_go(100_000)
  unrelated_sources(1_000_000)

  // If they were kept, these would take over 900 MB and about 2 GB.
  passing_sources("batch", ["dip", "alarm", "restart"], 600s, megabytes: 50, is_also_plain: true)
  passing_sources("address", List.filled_by(20, _ => "failed login"), 60s, megabytes: 100)

  batches_come_and_go(100_000)
  batches_in_many_patterns(100, 20_000)
  many_patterns(10_000, 1000, 1_000_000)
  long_pattern(1000)
  long_stream(4_000_000)
}

fn many_patterns(pattern_count: Int, kind_count: Int, event_count: Int) {
  var rng = random.new(1), counter = Counter()
  kinds = List.filled_by(kind_count, number => "sensor {number}")
  for _ in 0..pattern_count {
    _ = counter.add(List.filled_by(3, _ => copy kinds[rng.below(kind_count)]), 10m)
  }

  planted = counter.add(["dip", "alarm", "restart"], 10m)
  timed(
    "{event_count} events for {pattern_count} patterns",
    () => for second in 0..event_count {
      kind = match second % 1000 {
        0 => "dip"
        300 => "alarm"
        600 => "restart"
        else => kinds[rng.below(kind_count)][..]
      }

      counter.record(kind, Moment.from_seconds(second))
    },
  )

  reports = timed("their reports", () => counter.reports())
  check_number("the planted pattern", counter.count(planted), event_count / 1000)

  // The other patterns occur only by chance, so in total they should be within 5% of the baseline.
  var count = 0, by_chance = 0.0
  for report in reports[..pattern_count] {
    count += report.count
    by_chance += report.by_chance else panic("time has passed")
  }

  is_near = F64(count).is_near(by_chance, by_chance * 0.05)
  check("the random patterns' count of {count}, against {by_chance}", is_near)
}

// Every step has the same kind, so each event moves on as many partial matches as there can be.
fn long_pattern(step_count: Int) {
  var counter = Counter()
  id = counter.add(List.filled_by(step_count, _ => "tick"), 1h)
  timed("a pattern of {step_count} steps", () => {
    for second in 0..100 * step_count { counter.record("tick", Moment.from_seconds(second)) }
    check_number("the long pattern", counter.report(id)?.count, 100)
  })
}

// Every event's kind is a later step of the sleepers, which never start, and an outage comes before
// each event. This takes well under a second, and even a glance at each sleeper for each event or
// outage would take minutes.
fn sleeping_patterns(pattern_count: Int, event_count: Int) {
  limited("{event_count} events past {pattern_count} sleepers", cpu: 10s, () => {
    var counter = Counter()
    for _ in 0..pattern_count { _ = counter.add(["never", "tick", "tock"], 1h) }
    id = counter.add(["tick", "tock"], 1h)
    for second in 0..event_count {
      counter.declare_outage(Moment.from_seconds(second) - 500ms)
      counter.record(if second % 2 == 0 { "tick" } else { "tock" }, Moment.from_seconds(second))
    }

    check_number("the pattern among the sleepers", counter.count(id), event_count / 2)
  })
}

// One source has every sleeper waiting for a tick, and then only the others send ticks and tocks.
// This takes about a second, and a glance at each sleeper for each event would take minutes.
fn sleeping_by_source(pattern_count: Int, event_count: Int) {
  limited("the same, past {pattern_count} by source", cpu: 10s, () => {
    var counter = Counter()
    for _ in 0..pattern_count { _ = counter.add_by_source(["once", "tick", "tock"], 1h) }
    id = counter.add_by_source(["tick", "tock"], 1h)
    counter.record("once", Moment.epoch(), "idle")
    for second in 0..event_count {
      kind = if second % 2 == 0 { "tick" } else { "tock" }
      counter.record(kind, Moment.from_seconds(second), "busy {second / 2 % 100}")
    }

    check_number("the pattern among the sleepers by source", counter.count(id), event_count / 2)
  })
}

// The count and a line are asked for after each restart, so a visit to each source for that, or for
// an event, would pass the limit on time.
fn many_sources(source_count: Int, door_count: Int) {
  limited("{source_count} sources, and their report", cpu: 20s, () => {
    var counter = Counter()
    id = counter.add_by_source(["dip", "alarm", "restart"], 600s)
    plain = counter.add(["dip", "alarm", "restart"], 600s)
    for source in 0..source_count { counter.record("dip", Moment.from_seconds(0), "{source}") }
    for source in 0..source_count { counter.record("alarm", Moment.from_seconds(90), "{source}") }
    for source in 0..source_count {
      counter.record("restart", Moment.from_seconds(300), "{source}")
      check_number("the count so far", counter.count(id), source + 1)
      check_number("a line", counter.line(id, "{source}")?.count, 1)
    }

    for door in 0..door_count {
      counter.record("door", Moment.from_seconds(400), "door {door}")
    }

    report = counter.report(id) else panic("it hasn't been removed")
    check_number("the plain pattern", counter.count(plain), 1)
    check_number("the pattern by source", report.count, source_count)
    check_number("its lines", report.lines.size, source_count)
    check_number("its microseconds", report.typical_duration?.micros(), 300_000_000)
  })
}

// The cap is the 2 KB for each source that README.md gives. Each counter is kept, so its sources
// have to be freed when its pattern is removed, along with the spare room in its maps.
fn sources_come_and_go(source_count: Int) {
  limited("{source_count} sources, ten times over", memory: source_count * 2000, () => {
    var counters = List.filled(10, Counter())
    for edit counter in counters {
      id = counter.add_by_source(["dip", "alarm", "restart"], 600s)
      for second, kind in ["dip", "alarm", "restart"] {
        for source in 0..source_count {
          counter.record(kind, Moment.from_seconds(second), "{source}")
        }
      }

      check_number("the passing pattern", counter.count(id), source_count)
      _ = counter.remove(id)
    }
  })
}

// Each door is from a new source, and the cap leaves no room to remember those.
fn unrelated_sources(round_count: Int) {
  limited("{round_count} unrelated sources in a megabyte", memory: 1 << 20, () => {
    var counter = Counter()
    id = counter.add_by_source(["dip", "alarm"], 1m)
    for round in 0..round_count {
      time = Moment.from_seconds(round)
      counter.record("dip", time, "machine {round % 40}")
      counter.record("door", time, "door {round}")
      counter.record("alarm", time, "machine {round % 40}")
    }

    check_number("the machines' pattern", counter.count(id), round_count)
  })
}

// A million sources each send the first step's kind once, and are forgotten along the way.
fn passing_sources(
  noun: Str,
  steps: List<Text>,
  limit: Duration,
  megabytes: Int,
  is_also_plain: Bool = false,
) {
  limited("a million {noun} lines in {megabytes} MB", memory: megabytes * 1_000_000, () => {
    var counter = Counter(), dropped = 0
    id = counter.add_by_source(steps, limit)
    if is_also_plain { _ = counter.add(steps, limit) }
    for source in 0..1_000_000 {
      counter.record(steps[0], Moment.from_seconds(source), "{noun} {source}")
      if (source + 1) % 10_000 == 0 { dropped += counter.forget_quiet_sources(3600s) }
    }

    check_number("the lines that were dropped", dropped, 996_399)
    check_number("the lines that are left", counter.report(id)?.lines.size, 3601)
  })
}

// Each counter is kept, with its patterns, so the spare room in all its maps has to be freed along
// with its batches. The cap has room for about one counter's.
fn batches_come_and_go(batch_count: Int) {
  limited("{batch_count} batches, ten times over", memory: batch_count * 1500, () => {
    var counters = List.filled(10, Counter())
    for edit counter in counters {
      _ = counter.add_by_source(["dip", "alarm"], 600s)
      for batch in 0..batch_count { counter.record("dip", Moment.epoch(), "{batch}") }
      _ = counter.add_by_source(["alarm", "dip"], 600s)
      counter.declare_outage(Moment.from_seconds(4000))
      check_number("the batches' lines", counter.forget_quiet_sources(1h), batch_count)
    }
  })
}

// The patterns share one tally of the dips, and the cap leaves no room to give each its own while
// they forget. Nor does the limit on time allow a glance at each sleeper for each batch.
fn batches_in_many_patterns(pattern_count: Int, batch_count: Int) {
  limited("{batch_count} batches in {pattern_count} patterns", cpu: 10s, memory: 50_000_000, () => {
    var counter = Counter()
    for _ in 0..20_000 { _ = counter.add_by_source(["never", "tick"], 600s) }
    for _ in 0..pattern_count { _ = counter.add_by_source(["alarm", "dip"], 600s) }
    for batch in 0..batch_count { counter.record("dip", Moment.epoch(), "{batch}") }
    counter.declare_outage(Moment.from_seconds(4000))
    check_number("their lines", counter.forget_quiet_sources(1h), pattern_count * batch_count)
  })
}

// The cap leaves no room for even a byte for each round. Unlike the tests' measure, it also counts
// the spare room in lists and maps.
fn long_stream(round_count: Int) {
  limited("{round_count} occurrences in a megabyte", memory: 1 << 20, () => {
    var counter = Counter()
    id = counter.add(["dip", "alarm"], 1m)
    for round in 0..round_count {
      time = Moment.from_seconds(round)
      counter.declare_outage(time - 500ms)
      passing = counter.add(["dip", "sensor {round}"], 1m)
      counter.record("dip", time)
      counter.record("door {round}", time)
      counter.record("alarm", time)
      _ = counter.remove(passing)
    }

    check_number("the long stream's pattern", counter.count(id), round_count)
  })
}
