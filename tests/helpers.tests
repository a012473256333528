// What the tests share for driving a counter and reading its answers.

import ../coincidences { Counter, PatternId, Report, Sighting }
import ./model { events }

pub const hunch: List<Text> = ["dip", "alarm", "restart"]

// A counter with the hunch added both ways, and the ids of the one by source and the plain one.
pub fn both_ways() -> (Counter, PatternId, PatternId) {
  var counter = Counter()
  by_source = counter.add_by_source(hunch, 600s)
  plain = counter.add(hunch, 600s)
  (counter, by_source, plain)
}

pub fn add_either(
  edit counter: Counter,
  steps: [Text],
  limit: Duration,
  is_by_source: Bool,
) -> PatternId {
  if is_by_source {
    counter.add_by_source(copy steps, limit)
  } else {
    counter.add(copy steps, limit)
  }
}

// Records a stream such as "dip@0/A alarm@5", as `model.events` reads it.
pub fn play(edit counter: Counter, stream: Str) {
  for event in events(stream) { counter.record(event.kind, event.time, event.source) }
}

pub fn report_of(counter: Counter, id: PatternId) -> Report {
  counter.report(id) else panic("it was removed")
}

pub fn sources_of(counter: Counter, id: PatternId) -> List<Text> {
  report_of(counter, id).lines.map(line => line.source)
}

// How long a pattern's baseline takes the log to have been on.
pub fn period(counter: Counter, id: PatternId) -> Duration { counter.periods.get(id) }

// A pattern's count and baseline, and then each line's source, count and baseline.
pub fn figures(counter: Counter, id: PatternId) -> Text {
  report = report_of(counter, id)
  lines = report.lines.map(line => "; {line.source} {line.count} {rounded(line.by_chance)}")
  "{report.count} {rounded(report.by_chance)}{lines.join("")}"
}

fn rounded(by_chance: F64?) -> Text { by_chance?.to_fixed(4) else "none" }

pub fn positions(example: List<Sighting>?) -> List<Int>? { example?.map(event => event.position) }

pub fn is_within(percent: F64, estimate: F64?, truth: F64) -> Bool {
  estimate is some(value) and (value - truth).abs() <= truth * percent / 100.0
}
