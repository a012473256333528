// The clock, the longest gap and outages. baselines.tests has what outages do to a baseline.

import ../coincidences { BadGap, Counter, LateOutage, OutOfOrder, TooFarAhead }
import ./helpers { figures, hunch, period, play, positions, report_of }
import ./model { at }

fn Counter.looks_like(self, other: Counter) -> Bool {
  @reports() == other.reports()
    and (@events_recorded, @latest, @clock) == (other.events_recorded, other.latest, other.clock)
    and @plain.waitlist == other.plain.waitlist
    and @plain.census == other.plain.census
    and @periods == other.periods
}

test "an event that's more than the longest gap ahead is refused, and counting goes on" {
  var counter = Counter.with_longest_gap(86_400s)
  id = counter.add(hunch, 600s)
  play(edit counter, "dip@0")
  before = copy counter
  expect play(edit counter, "door@4000000000") fails TooFarAhead { time, clock }
    and (time, clock) == (at(4_000_000_000), at(0))
  expect counter.looks_like(before)
  play(edit counter, "alarm@90 restart@300")
  expect counter.count(id) == 1 and positions(report_of(counter, id).recent) == [0, 1, 2]
  play(edit counter, "door@86700")
  expect play(edit counter, "door@173101") fails TooFarAhead { .. }
  expect counter.record("door", at(173_100) + 1us) fails TooFarAhead { .. }
  expect play(edit counter, "door@86699") fails OutOfOrder { .. }
}

test "a longest gap has to be more than zero" {
  expect Counter.with_longest_gap(each(0s, -1s)) fails BadGap { .. }
  expect Counter.with_longest_gap(1us) succeeds
}

test "a refusal about the longest gap says what was wrong" {
  var counter = Counter.with_longest_gap(1s), messages = List<Text>()
  play(edit counter, "a@5")
  _ = Counter.with_longest_gap(-1s) catch e { messages.push("{e}") }
  counter.record("a", at(7)) catch e { messages.push("{e}") }
  expect messages == [
    "a longest gap has to be more than zero, and -1s isn't",
    "an event at 1970-01-01T00:00:07.000Z is too far ahead of the clock, at 1970-01-01T00:00:05.000Z",
  ]
}

test "a wrong date is believed if there's no longest gap, or no clock yet" {
  var plain = Counter(), wary = Counter.with_longest_gap(86_400s)
  _ = plain.add(hunch, 600s)
  play(edit plain, "dip@0 door@4000000000")
  expect play(edit plain, "alarm@90") fails OutOfOrder { .. }
  play(edit wary, "door@4000000000")
  expect play(edit wary, "alarm@90") fails OutOfOrder { .. }
}

test "an outage before any event says when the log starts" {
  var counter = Counter.with_longest_gap(86_400s)
  id = counter.add(hunch, 600s)
  counter.declare_outage(at(1000))
  expect counter.clock == at(1000) and counter.latest is none
  expect play(edit counter, "boot@0") fails OutOfOrder { .. }
  expect play(edit counter, "boot@4000000000") fails TooFarAhead { time: _, clock }
    and clock == at(1000)
  play(edit counter, "dip@1100 alarm@1190 restart@1400 door@3000")
  expect figures(counter, id) == "1 0.0332" and period(counter, id) == 2000s
  expect positions(report_of(counter, id).recent) == [0, 1, 2]
}

test "an outage gets past a first event that's wrongly dated 1970" {
  var counter = Counter.with_longest_gap(86_400s)
  id = counter.add(hunch, 600s)
  play(edit counter, "boot@0")
  expect play(edit counter, "dip@1800000100") fails TooFarAhead { .. }
  counter.declare_outage(at(1_800_000_000))
  expect report_of(counter, id).by_chance is none
  play(edit counter, "dip@1800000100 alarm@1800000190 restart@1800000400 door@1800002000")
  expect figures(counter, id) == "1 0.0332" and period(counter, id) == 2000s
  expect positions(report_of(counter, id).recent) == [1, 2, 3]
}

test "an occurrence may span an outage, if it's within its limit by real time" {
  (restart, count, duration) = each((600, 1, some(600s)), (601, 0, none))
  var counter = Counter()
  id = counter.add(hunch, 600s)
  play(edit counter, "dip@0 door@100")
  counter.declare_outage(at(400))
  play(edit counter, "alarm@500 restart@{restart}")
  expect counter.count(id) == count and report_of(counter, id).typical_duration == duration
}

test "an outage moves the clock, never back, and isn't an event" {
  var counter = Counter()
  _ = counter.add(hunch, 600s)
  dips = counter.add(["dip"], 0s)
  play(edit counter, "door@1000")
  before = copy counter
  expect counter.declare_outage(at(999)) fails LateOutage { until, clock }
    and (until, clock) == (at(999), at(1000))
  counter.declare_outage(at(1000))
  expect counter.looks_like(before)

  counter.declare_outage(at(5000))
  expect counter.events_recorded == 1 and counter.latest == at(1000) and counter.clock == at(5000)
  expect play(edit counter, "dip@4999") fails OutOfOrder { time, latest }
    and (time, latest) == (at(4999), at(5000))
  play(edit counter, "dip@5000")
  expect positions(report_of(counter, dips).recent) == [1]
}

test "a late outage's refusal says what was wrong" {
  var counter = Counter()
  play(edit counter, "a@5")
  expect counter.declare_outage(at(4)) fails LateOutage(e)
    and "{e}" == "an outage until 1970-01-01T00:00:04.000Z ends before the clock, at {at(5)}"
}

test "an outage or a period can span all of time" {
  all_time = Duration.from_seconds(Int.max_value())
  var counter = Counter.with_longest_gap(all_time)
  id = counter.add(["a", "b"], all_time)
  counter.record("a", at(0) - all_time)
  is_off = each(false, true)
  if is_off { counter.declare_outage(at(0) + all_time) }
  counter.record("b", at(0) + all_time)
  expect report_of(counter, id).typical_duration == all_time
  expect period(counter, id) == if is_off { 0s } else { all_time }
}

test "positions, refusals and outages belong to the whole counter" {
  var counter = Counter.with_longest_gap(86_400s)
  id = counter.add_by_source(hunch, 600s)
  play(edit counter, "dip@0/A door@100/B")
  expect play(edit counter, "alarm@50/C") fails OutOfOrder(late)
    and "{late}" == "an event at {at(50)} is older than the clock, at {at(100)}"
  expect play(edit counter, "alarm@4000000000/C") fails TooFarAhead { .. }
  counter.declare_outage(at(400))
  play(edit counter, "alarm@500/A restart@600/A door@2300")
  report = report_of(counter, id)
  expect figures(counter, id) == "1 0.0332; A 1 0.0332"
  expect report.lines[0].typical_duration == 600s and positions(report.lines[0].recent) == [0, 2, 3]
}
