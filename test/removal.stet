// Removes patterns by source beside many other sources, and prints how long each case takes.

import coincidences { Counter }

data WrongAnswer { what: Text }

fn main() {
  var counter = Counter()
  hunch = counter.add_by_source(["dip", "alarm", "restart"], 600s)
  gates = List.filled_by(10_000, n => counter.add_by_source(["open {n}", "shut {n}"], 600s))
  for batch in 0..1_000_000 {
    counter.record("dip", Moment.from_seconds(0), "batch {batch}")
  }

  for n in 0..gates.size {
    counter.record("open {n}", Moment.from_seconds(1), "gate {n}")
  }

  started = Clock.monotonic()
  for id in gates {
    check("the pattern was there", counter.remove(id))
    check("the removals take under 2 seconds", Clock.monotonic() - started < 2s)
  }

  Console.print("{gates.size} removals beside a million batches: {Clock.monotonic() - started}")
  check("the batches keep their lines", counter.report(hunch)?.lines.size == 1_000_000)
  record_after_removals(edit counter)
}

// Such an event takes about a microsecond. The median ignores those that the machine held up.
fn record_after_removals(edit counter: Counter) {
  var times = List<Duration>()
  for round in 0..100 {
    id = counter.add_by_source(["open", "shut"], 600s)
    counter.record("open", Moment.from_seconds(1), "batch 0")
    check("the pattern was there", counter.remove(id))
    started = Clock.monotonic()
    counter.record("dip", Moment.from_seconds(1), "new batch {round}")
    times.push(Clock.monotonic() - started)
  }

  median = times.sorted()[times.size / 2]
  Console.print("an event from a new source after a removal: {median}")
  check("the event takes under 0.1 ms", median < 100us)
}

fn check(what: Str, is_right: Bool) {
  if not is_right { fail WrongAnswer { what } }
}
