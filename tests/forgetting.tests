// Which lines forgetting drops, and what it leaves alone.

import ../coincidences { BadQuietTime, Counter, OutOfOrder, Report, TooFarAhead }
import ./helpers { both_ways, figures, hunch, is_within, play, positions, report_of, sources_of }
import ./model { at }

test "forgetting drops just the lines that lack a kind and have gone quiet" {
  var (counter, id, plain) = both_ways()
  play(
    edit counter,
    "dip@0/A dip@10/B alarm@50/B restart@300/B restart@400/C alarm@500/C dip@600/C",
  )
  play(edit counter, "alarm@3000/D door@5000")
  before = report_of(counter, id)
  plain_before = report_of(counter, plain)
  expect figures(counter, id) == "1 0.0128; B 1 0.0064; A 0 0.0000; C 0 0.0064; D 0 0.0000"
  expect before.typical_duration == 290s

  expect counter.forget_quiet_sources(3600s) == 1 and counter.line(id, "A") is none
  expect report_of(counter, id)
    == Report { ..before, lines: before.lines.filter(line => line.source != "A") }
  expect report_of(counter, plain) == plain_before and counter.forget_quiet_sources(3600s) == 0
}

test "a line has to be quiet for more than the quiet time, and other kinds don't keep it" {
  var (counter, id, _) = both_ways()
  play(edit counter, "dip@0/A door@3600/A")
  expect counter.forget_quiet_sources(3600s) == 0
  play(edit counter, "door@3601/A")
  expect counter.forget_quiet_sources(3600s) == 1 and figures(counter, id) == "0 0.0000"
}

test "a forgotten source starts afresh, over the pattern's whole period" {
  var (counter, id, plain) = both_ways()
  play(edit counter, "dip@0/A dip@100/A door@4000")
  expect counter.forget_quiet_sources(3600s) == 1
  play(edit counter, "dip@4100/A alarm@4190/A restart@4400/A door@5000")
  expect figures(counter, id) == "1 0.0064; A 1 0.0064"
  line = counter.line(id, "A") else panic("it came back")
  expect line.typical_duration == 300s and positions(line.recent) == [3, 4, 5]
  whole = report_of(counter, plain)
  expect figures(counter, plain) == "1 0.0177" and whole.recent == line.recent
}

test "a source may lose one line and keep another" {
  var (counter, id, _) = both_ways()
  short = counter.add_by_source(["dip", "alarm"], 60s)
  play(edit counter, "dip@0/A alarm@30/A dip@40/B door@5000")
  expect counter.forget_quiet_sources(3600s) == 3 and sources_of(counter, id).is_empty()
  expect figures(counter, short) == "1 0.0119; A 1 0.0119"
  expect counter.line(short, "A")?.typical_duration == 30s
}

test "forgetting counts outages as quiet, refuses a negative time, and isn't an event" {
  var (counter, id, _) = both_ways()
  expect counter.forget_quiet_sources(0s) == 0 and counter.clock is none
  expect counter.forget_quiet_sources(-1us) fails BadQuietTime { .. }
  play(edit counter, "alarm@0/A")
  counter.declare_outage(at(100))
  expect counter.forget_quiet_sources(-1s) fails BadQuietTime(refusal)
    and "{refusal}" == "a quiet time can't be negative, and -1s is"
  expect sources_of(counter, id) == ["A"] and counter.forget_quiet_sources(60s) == 1
  expect counter.clock == at(100) and counter.latest == at(0) and counter.events_recorded == 1
}

test "a quiet line stays while its match could still finish, so the count is exact" {
  var (counter, id, _) = both_ways()
  play(edit counter, "dip@0/A dip@0/B alarm@1/B door@100")
  expect counter.forget_quiet_sources(60s) == 0
  counter.declare_outage(at(600))
  expect counter.forget_quiet_sources(60s) == 0
  play(edit counter, "alarm@600/A restart@600/A")
  expect counter.count(id) == 1

  // B's match ran out 600 seconds after its dip, and not after its alarm.
  counter.declare_outage(at(600) + 1us)
  expect counter.forget_quiet_sources(60s) == 1 and sources_of(counter, id) == ["A"]
}

test "a line needs an event for each step of a repeated kind to be kept" {
  var counter = Counter()
  id = counter.add_by_source(["dip", "dip"], 1s)
  play(edit counter, "dip@0/A dip@0/B dip@50/B door@100")
  expect counter.forget_quiet_sources(0s) == 1 and sources_of(counter, id) == ["B"]
}

test "forgetting drops a line with too few of a repeated kind, unless its match could finish" {
  var counter = Counter()
  id = counter.add_by_source(["dip", "dip", "dip"], 600s)
  play(edit counter, "dip@0/A dip@10/B dip@20/B dip@30/C dip@1000/C dip@2000/C")
  play(edit counter, "dip@5700/D dip@5800/D door@6000")
  before = report_of(counter, id)
  expect before.count == 0 and is_within(0.1, before.by_chance, 0.024564)
  expect counter.line(id, "C")?.by_chance == before.by_chance
  expect counter.forget_quiet_sources(60s) == 2 and sources_of(counter, id) == ["C", "D"]
  expect report_of(counter, id) == Report { ..before, lines: copy before.lines[2..] }

  play(edit counter, "dip@6100/D dip@6200/B door@7000")
  [d, b, c] = report_of(counter, id).lines else panic("there are three lines")
  expect [d.source, b.source, c.source] == ["D", "B", "C"]
  expect d.count == 1 and d.typical_duration == 400s
  expect is_within(0.1, c.by_chance, 0.018571)
    and is_within(0.1, d.by_chance, 0.018571)
    and b.by_chance == 0.0
}

test "a line is judged by its own events, and not those from before it began" {
  var (counter, early, _) = both_ways()
  play(edit counter, "dip@0/A")
  late = counter.add_by_source(hunch, 600s)
  play(edit counter, "alarm@10/A restart@20/A door@100")
  expect counter.forget_quiet_sources(0s) == 1 and sources_of(counter, late).is_empty()
  play(edit counter, "dip@200/A door@1000")
  expect counter.forget_quiet_sources(0s) == 1 and sources_of(counter, late).is_empty()
  expect sources_of(counter, early) == ["A"] and counter.count(early) == 1
}

test "a source can be quiet for all of time" {
  var (counter, _, _) = both_ways()
  all_time = Duration.from_seconds(Int.max_value())
  counter.record("dip", at(0) - all_time, "A")
  counter.declare_outage(at(0) + all_time)
  expect counter.forget_quiet_sources(all_time) == 0
  expect counter.forget_quiet_sources(all_time - 1us) == 1
}

test "a forgotten source stays forgotten when the pattern that kept it is removed" {
  var counter = Counter()
  dips = counter.add_by_source(["dip"], 0s)
  id = counter.add_by_source(["dip", "alarm"], 600s)
  play(edit counter, "dip@0/A dip@100/A door@5000")
  expect counter.forget_quiet_sources(60s) == 1
  expect figures(counter, dips) == "2 2.0000; A 2 2.0000" and sources_of(counter, id).is_empty()

  expect counter.remove(dips)
  play(edit counter, "alarm@5100/A")
  expect figures(counter, id) == "0 0.0000; A 0 0.0000"
}

test "with a limit and a quiet time of zero, a line stays until the clock moves on" {
  var counter = Counter()
  id = counter.add_by_source(["dip", "alarm"], 0s)
  play(edit counter, "dip@5/A dip@5/B")
  expect counter.forget_quiet_sources(0s) == 0
  play(edit counter, "alarm@5/A door@6")
  expect counter.forget_quiet_sources(0s) == 1 and figures(counter, id) == "1 none; A 1 none"
  line = report_of(counter, id).lines[0]
  expect line.typical_duration == 0s and positions(line.recent) == [0, 2]
}

test "a refused event doesn't keep a line" {
  var counter = Counter.with_longest_gap(3600s)
  id = counter.add_by_source(["dip", "alarm"], 600s)
  play(edit counter, "dip@0/A door@3000")
  expect play(edit counter, "dip@10000/A") fails TooFarAhead { .. }
  expect play(edit counter, "alarm@2999/A") fails OutOfOrder { .. }
  expect counter.forget_quiet_sources(60s) == 1 and sources_of(counter, id).is_empty()
}
