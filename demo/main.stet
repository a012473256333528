// Tests an operator's hunch against a month of a plant's log. The log is made up: every kind of
// event comes at random, and about twice a day a pressure dip also sets off an alarm and a restart.

import coincidences { Counter, Report }
import random

type Event { kind: Text, time: Moment }

const start = Moment.from_seconds(1_767_225_600)  // This is the start of 2026.
const month = 30 * 24h

fn main() {
  var counter = Counter()
  _ = counter.add(["pressure dip", "valve alarm", "restart"], 10m)
  _ = counter.add(["restart", "valve alarm", "pressure dip"], 10m)
  _ = counter.add(["door opened", "valve alarm"], 10m)

  for event in made_up_log() { counter.record(event.kind, event.time) }
  for report in counter.reports() { print(report) }
}

fn print(report: Report) {
  Console.print("{report.steps.join(" > ")}, within {report.limit}")
  Console.print("  counted {report.count.with_noun("time", "times")}")
  if report.by_chance is some(by_chance) and report.ratio_to_chance() is some(ratio) {
    Console.print("  chance suggests {by_chance.to_fixed(1)}, so the ratio is {ratio.to_fixed(1)}")
  }

  if report.typical_duration is some(duration) {
    Console.print("  typically takes {duration.round_down(1s)}")
  }

  if report.recent is some(example) {
    Console.print("  last seen from {example[0].time} to {example[example.size - 1].time}")
  }
}

fn made_up_log() -> List<Event> {
  var rng = random.new(1), log = List<Event>()
  background = [
    ("door opened", 3000),
    ("pressure dip", 600),
    ("valve alarm", 400),
    ("restart", 150),
  ]
  for (kind, count) in background {
    for _ in 0..count {
      log.push(Event { kind, time: start + up_to(month, edit rng) })
    }
  }

  for _ in 0..60 {
    var time = start + up_to(month, edit rng)
    for kind in ["pressure dip", "valve alarm", "restart"] {
      log.push(Event { kind, time })
      time += up_to(4m, edit rng)
    }
  }

  // A counter needs its events in order of time.
  log.sort_by(event => event.time)
  log
}

fn up_to(longest: Duration, edit rng: random.Rng) -> Duration { rng.below(longest.seconds()) * 1s }
