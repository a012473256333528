// A counter's baselines and ratios, for both sorts of pattern. chance.tests has the formula's own
// tests.

import random
import ../chance
import ../coincidences { Counter }
import ../rules { Event }
import ./helpers {
  add_either, both_ways, figures, hunch, is_within, period, play, positions, report_of,
}
import ./model { Kind, Steps, at, greatest_count, names, ways_to_fill }

test "the baseline uses only the rates since the pattern was added" {
  var counter = Counter()
  early = counter.add(["a", "b"], 2s)
  play(edit counter, "x@100 a@101 a@102 a@110")
  late = counter.add(["a", "b"], 2s)
  play(edit counter, "a@111 b@112 b@120 x@130")
  expect report_of(counter, early).by_chance == chance.expected_count([4, 2], 30s, 2s)
  expect report_of(counter, late).by_chance == chance.expected_count([1, 2], 20s, 2s)
}

test "a repeated kind has the baseline of different kinds, each with one event fewer" {
  var counter = Counter()
  repeated = counter.add(["dip", "alarm", "dip"], 600s)
  different = counter.add(["dip", "alarm", "restart"], 600s)
  play(edit counter, "dip@0")
  for round in 1..=4 {
    play(edit counter, "dip@{round}000 alarm@{round}100 restart@{round}200")
  }

  expect report_of(counter, each(repeated, different)).by_chance
    == chance.expected_count([5, 4, 4], 4200s, 600s)
}

test "the baseline for fifty different steps is within 5% of what chance gives" {
  var counter = Counter()
  steps = List.filled_by(50, step => "step {step}")
  id = counter.add(steps, 1ms)
  play(edit counter, "x@0")
  for second in 1..=100 {
    for kind in steps { counter.record(kind, at(second)) }
  }

  // Each kind comes once a second. So each of the 100 first steps is followed in time by the other
  // 49 with a chance of 0.001^49 / 49!.
  truth = 100.0 * 1e-147 / 6.0828e62
  expect report_of(counter, id).by_chance is some(by_chance)
    and (by_chance / truth).is_near(1.0, 0.05)
}

test "the ratio to chance needs time to have passed, and each kind to have come" {
  var counter = Counter()
  id = counter.add(["a", "b"], 1s)
  expect report_of(counter, id).by_chance is none
    and report_of(counter, id).ratio_to_chance() is none
  play(edit counter, "a@0 a@500")
  expect report_of(counter, id).by_chance == 0.0
    and report_of(counter, id).ratio_to_chance() is none
  play(edit counter, "b@501 b@1000")
  expect report_of(counter, id).ratio_to_chance() is some(ratio) and ratio.is_near(250.0, 1.0)
}

test "a pattern that chance suggests, and that never occurred, has a ratio of zero" {
  var counter = Counter()
  id = counter.add(["a", "b"], 10s)
  play(edit counter, "b@0 a@100")
  report = report_of(counter, id)
  expect report.count == 0 and report.by_chance is some(by_chance) and by_chance > 0.0
  expect report.ratio_to_chance() == 0.0
}

test "a pattern that occurred against odds too small for a float has an infinite ratio" {
  var counter = Counter()
  steps = List.filled_by(50, step => "step {step}")
  id = counter.add(steps, 1us)
  for kind in steps { counter.record(kind, at(0)) }
  play(edit counter, "x@1000000")
  report = report_of(counter, id)
  expect report.count == 1 and report.by_chance == 0.0
  expect report.ratio_to_chance() == F64.infinity()
}

test "a pattern that occurred has no ratio if it has no baseline" {
  var counter = Counter()
  id = counter.add(["a", "b"], 0s)
  play(edit counter, "a@0 b@0 x@100")
  report = report_of(counter, id)
  expect report.count == 1 and report.by_chance is none and report.ratio_to_chance() is none
}

test "any times and limit give the right count, and a baseline and ratio that are numbers" (
  steps: Steps,
  limit: Duration,
  moves: List<(Kind, Moment)>,
) {
  var counter = Counter(), stream = List<Event>()
  id = counter.add(names(steps), limit.abs())
  for (kind, time) in moves.sorted_by(move => move.1) {
    stream.push(Event { kind: kind.name, time })
    counter.record(kind.name, time)
  }

  report = report_of(counter, id)
  expect report.count == greatest_count(names(steps), limit.abs(), stream)
  if report.by_chance is some(by_chance) { expect by_chance.is_finite() and by_chance >= 0.0 }
  if report.ratio_to_chance() is some(ratio) { expect ratio >= 0.0 }
}

test "with no lines the baseline is zero, unless any pattern's would be missing" {
  var (counter, id, _) = both_ways()
  instant = counter.add_by_source(hunch, 0s)
  expect figures(counter, id) == "0 none"
  play(edit counter, "dip@0 alarm@10 restart@20")
  expect figures(counter, id) == "0 0.0000"
  expect figures(counter, instant) == "0 none"
}

test "a repeated kind's second step has one event fewer, so one event gives no baseline" {
  var counter = Counter()
  id = counter.add_by_source(["dip", "dip"], 600s)
  plain = counter.add(["dip", "dip"], 600s)
  play(edit counter, "dip@0/A dip@10/B dip@100/B dip@2000/C door@6000")
  report = report_of(counter, id)
  expect figures(counter, id) == "1 0.1724; B 1 0.1724; A 0 0.0000; C 0 0.0000"
  expect report.lines[0].typical_duration == 90s and report.lines[0].by_chance == report.by_chance
  expect is_within(0.1, report.by_chance, 0.17236)
  expect report.lines[1..].all(line => line.by_chance == 0.0 and line.ratio_to_chance() is none)

  whole = report_of(counter, plain)
  expect whole.count == 1
    and whole.typical_duration == 10s
    and is_within(0.1, whole.by_chance, 0.85446)
}

test "a kind's steps needn't be side by side to share its events" {
  var counter = Counter()
  steps: List<Text> = ["dip", "alarm", "dip"]
  id = add_either(edit counter, steps, 600s, each(false, true))
  play(edit counter, "dip@0/A alarm@50/A door@1000")
  expect report_of(counter, id).by_chance == 0.0
    and report_of(counter, id).ratio_to_chance() is none

  play(edit counter, "dip@1100/A alarm@1150/A dip@1300/A door@5000")
  report = report_of(counter, id)
  expect report.count == 1 and report.typical_duration == 200s
  expect is_within(0.1, report.by_chance, 0.06518)
}

test "dips that come at random from a million sources pair up about as often as the baseline says" {
  var rng = random.new(1), counter = Counter()
  id = counter.add_by_source(["dip", "dip"], 3600s)
  for time in List.filled_by(200_000, _ => at(0) + rng.below(200_000_000) * 1ms).sorted() {
    counter.record(if rng.below(2) == 0 { "dip" } else { "alarm" }, time, "{rng.below(1_000_000)}")
  }

  report = report_of(counter, id)
  expect report.by_chance is some(by_chance) and 155.0 <= by_chance <= 195.0
  expect report.ratio_to_chance() is some(ratio) and 0.8 <= ratio <= 1.2
}

type FewKinds = List<Kind> where it.size <= 12

test "with a short limit, a baseline is the number of occurrences that its events could expect" (
  steps: Steps,
  kinds: FewKinds,
  is_by_source: Bool,
) {
  var counter = Counter()
  id = add_either(edit counter, names(steps), 1s, is_by_source)
  play(edit counter, "door@0")
  for kind in kinds { counter.record(kind.name, at(1), "A") }
  play(edit counter, "door@1000000")

  // Suppose that the events came at random times. For each way to fill the steps, every later event
  // has a millionth of the period to come in, and only one order of them will do.
  var truth = F64(ways_to_fill(names(steps), names(kinds)))
  for step in 1..steps.size { truth *= 1e-6 / F64(step) }
  expect is_within(0.1, report_of(counter, id).by_chance, truth)
}

test "the baseline leaves out an outage, as if its time had never passed" {
  var counter = Counter(), unbroken = Counter()
  id = counter.add(hunch, 600s)
  play(edit counter, "dip@0 alarm@90 restart@300 door@1000")
  counter.declare_outage(at(1_000_000))
  play(edit counter, "dip@1000100 door@1001000")
  expect figures(counter, id) == "1 0.0602" and period(counter, id) == 2000s

  _ = unbroken.add(hunch, 600s)
  play(edit unbroken, "dip@0 alarm@90 restart@300 door@1000 dip@1100 door@2000")
  expect counter.reports() == unbroken.reports()
}

test "a pattern has the same period whether it's added before or after some outages" {
  var counter = Counter()
  play(edit counter, "door@0 door@200")
  early = counter.add(hunch, 600s)
  counter.declare_outage(at(700))
  counter.declare_outage(at(1000))
  late = counter.add(hunch, 600s)
  play(edit counter, "dip@1100 alarm@1190 restart@1400 door@3000")
  id = each(early, late)
  expect figures(counter, id) == "1 0.0332" and period(counter, id) == 2000s
}

// The baseline divided by the count for each limit, in a plant that runs for eight hours a day.
// Dips, alarms and restarts each come at random, once a shift on average.
fn baseline_over_count(shift_count: Int, limits: [Duration], are_nights_off: Bool) -> List<F64> {
  var rng = random.new(1), counter = Counter()
  kinds: List<Text> = ["dip", "alarm", "restart"]
  for limit in limits { _ = counter.add(kinds, limit) }
  for shift in 0..shift_count {
    start = at(0) + shift * if are_nights_off { 24h } else { 8h }
    counter.declare_outage(start)
    var now = start
    loop {
      hours = -(1.0 - rng.float()).ln() * 8.0 / 3.0
      now += Duration.from_float_seconds(hours * 3600.0) else panic("it's finite")
      if now > start + 8h { break }
      counter.record(kinds[rng.below(3)], now)
    }

    counter.record("door", start + 8h)
  }

  counter.reports().map(report => 1.0 / (report.ratio_to_chance() else panic("time has passed")))
}

test "the baseline reads high unless the limit is much shorter than the spells between outages" {
  limits = [30m, 1h, 4h, 8h]
  for index, factor in baseline_over_count(1_000_000, limits, true) {
    expect factor.is_near([1.05, 1.1, 1.45, 2.25][index], 0.06)
  }
}

test "the same shifts with no nights between them have a baseline that's within 5%" {
  expect baseline_over_count(200_000, [4h, 8h], false).all(factor => factor.is_near(1.0, 0.05))
}

test "each line's baseline has its own numbers of events, and falls as the period grows" {
  var counter = Counter()
  id = counter.add_by_source(["dip", "alarm", "dip"], 600s)
  play(edit counter, "dip@0/A dip@10/A dip@20/A alarm@30/A dip@40/B alarm@50/B alarm@60/B dip@70/B")
  play(edit counter, "alarm@80/C dip@90/C dip@100/C dip@110/C")
  for (now, of_b, of_others) in [(6000, 0.016926, 0.024564), (12_000, 0.0046002, 0.006787)] {
    counter.record("door", at(now))
    [b, a, c] = report_of(counter, id).lines else panic("there are three lines")
    expect [b.source, a.source, c.source] == ["B", "A", "C"]
    expect b.count == 1 and b.typical_duration == 30s and a.count == 0 and c.count == 0
    expect is_within(0.1, b.by_chance, of_b)
    expect is_within(0.1, a.by_chance, of_others) and is_within(0.1, c.by_chance, of_others)
  }
}

test "a pattern that's removed and added again has a new period, and none of its old events" {
  var counter = Counter()
  removed = counter.add_by_source(["dip", "dip"], 600s)
  plain = counter.add(["dip", "dip"], 600s)
  play(edit counter, "dip@0/A dip@100/A dip@200/A")
  expect counter.remove(removed)
  id = counter.add_by_source(["dip", "dip"], 600s)
  expect figures(counter, id) == "0 none"

  counter.declare_outage(at(500))
  play(edit counter, "dip@600/A")
  expect figures(counter, id) == "0 0.0000; A 0 0.0000"

  play(edit counter, "dip@700/A door@6500")
  report = report_of(counter, id)
  expect report.count == 1
    and report.typical_duration == 100s
    and positions(report.recent) == [3, 4]
  expect is_within(0.1, report.by_chance, 0.17236)
  whole = report_of(counter, plain)
  expect whole.count == 2 and whole.typical_duration == 250s
  expect is_within(0.1, whole.by_chance, 1.2753)
}
