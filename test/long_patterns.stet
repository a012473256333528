// Runs long patterns by source beside many sources, and prints how long each case takes.

import coincidences { Counter, PatternId, Report }
import tasks

data WrongAnswer { what: Text }

fn main() {
  addresses_that_failed_once()
  addresses_that_failed_fifty_times()
}

fn failed_logins(count: Int) -> List<Text> { List.filled_by(count, _ => "failed login") }

fn addresses_that_failed_once() {
  var counter = Counter()
  id = counter.add_by_source(failed_logins(20), 60s)
  for address in 0..1_000_000 {
    counter.record("failed login", Moment.from_seconds(address), "address {address}")
  }

  report = report_within(10s, counter, id)
  check("a line for each address", report.lines.size == 1_000_000)
  check("no count and no baseline", report.count == 0 and report.by_chance == 0.0)
}

fn addresses_that_failed_fifty_times() {
  var counter = Counter()
  id = counter.add_by_source(failed_logins(50), 60s)
  for second in 0..5_000_000 {
    counter.record("failed login", Moment.from_seconds(second), "address {second / 50}")
  }

  report = report_within(10s, counter, id)
  check("the totals", report.count == 100_000 and report.typical_duration == 49s)
  check("the lines", report.lines.size == 100_000 and report.lines.all(line => line.count == 1))
}

fn report_within(cpu: Duration, counter: Counter, id: PatternId) -> Report {
  started = Clock.monotonic()
  report = tasks.isolated(limits: tasks.Limits { cpu: :total(cpu) }, () => {
    counter.report(id) else panic("it hasn't been removed")
  })

  took = Clock.monotonic() - started
  Console.print("a report of {report.steps.size} steps and {report.lines.size} lines: {took}")
  report
}

fn check(what: Str, is_right: Bool) {
  if not is_right { fail WrongAnswer { what } }
}
