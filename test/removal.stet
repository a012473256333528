// Removes patterns by source beside many other sources, and prints how long each case takes.

import coincidences { Counter }
import ./harness { check, check_number, limited, timed }

fn main() {
  beside_a_million_batches()
  small_patterns_come_and_go(1000, 100)
}

fn beside_a_million_batches() {
  var counter = Counter()
  hunch = counter.add_by_source(["dip", "alarm", "restart"], 600s)
  gates = List.filled_by(10_000, n => counter.add_by_source(["open {n}", "shut {n}"], 600s))
  for batch in 0..1_000_000 {
    counter.record("dip", Moment.from_seconds(0), "batch {batch}")
  }

  for n in 0..gates.size {
    counter.record("open {n}", Moment.from_seconds(1), "gate {n}")
  }

  deadline = Clock.monotonic() + 2s
  timed(
    "{gates.size} removals beside a million batches",
    () => for id in gates {
      check("the pattern was there", counter.remove(id))
      check("the removals take under 2 seconds", Clock.monotonic() < deadline)
    },
  )

  check_number("the batches' lines", counter.report(hunch)?.lines.size, 1_000_000)
  record_after_removals(edit counter)
}

// Such an event takes about a microsecond. The median ignores those that the machine held up.
fn record_after_removals(edit counter: Counter) {
  var times = List<Duration>()
  for round in 0..100 {
    id = counter.add_by_source(["open", "shut"], 600s)
    counter.record("open", Moment.from_seconds(1), "batch 0")
    check("the pattern was there", counter.remove(id))
    started = Clock.monotonic()
    counter.record("dip", Moment.from_seconds(1), "new batch {round}")
    times.push(Clock.monotonic() - started)
  }

  median = times.sorted()[times.size / 2]
  Console.print("an event from a new source after a removal: {median}")
  check("the event takes under 0.1 ms", median < 100us)
}

// Each counter is kept, with a few batches, and no one removal frees much. The cap has room for
// about one counter's gates, so their spare room has to be freed all the same.
fn small_patterns_come_and_go(pattern_count: Int, gate_count: Int) {
  limited(
    "{pattern_count} small patterns, ten times over",
    memory: pattern_count * gate_count * 1400,
    () => {
      var counters = List.filled(10, Counter())
      for edit counter in counters {
        _ = counter.add_by_source(["dip", "alarm"], 600s)
        for batch in 0..100 { counter.record("dip", Moment.epoch(), "batch {batch}") }
        ids = List.filled_by(pattern_count, n => counter.add_by_source(["open {n}", "shut"], 600s))
        for n in 0..pattern_count {
          for gate in 0..gate_count { counter.record("open {n}", Moment.epoch(), "{n} {gate}") }
        }

        for id in ids { check("the pattern was there", counter.remove(id)) }
      }
    },
  )
}
