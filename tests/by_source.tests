// The lines and totals of a pattern by source.

import ../coincidences { Counter, Line }
import ./helpers { both_ways, figures, hunch, is_within, play, positions, report_of }
import ./model { at }

test "one source's events are no part of another's occurrences" {
  var (counter, id, plain) = both_ways()
  play(edit counter, "dip@0/A alarm@90/B restart@300/A door@2000")
  expect counter.count(plain) == 1 and counter.count(id) == 0
  expect figures(counter, plain) == "1 0.0332"

  report = report_of(counter, id)
  expect report.is_by_source and not report_of(counter, plain).is_by_source
  expect figures(counter, id) == "0 0.0000; A 0 0.0000; B 0 0.0000"
  expect report.typical_duration is none and report.ratio_to_chance() is none
  expect report.recent is none and report.recent_source is none
}

test "occurrences on different sources may overlap, and all count" {
  var (counter, id, plain) = both_ways()
  play(edit counter, "dip@0/A dip@10/B alarm@50/B alarm@90/A restart@300/A restart@411/B door@2000")
  expect counter.count(plain) == 1 and counter.count(id) == 2
  whole = report_of(counter, plain)
  expect figures(counter, plain) == "1 0.1950" and whole.typical_duration == 290s
  expect whole.recent_source is none

  report = report_of(counter, id)
  expect figures(counter, id) == "2 0.0665; A 1 0.0332; B 1 0.0332"
  expect report.typical_duration == 350.5s
  expect report.recent_source == "B" and positions(report.recent) == [1, 2, 5]
  expect report.lines == ["A", "B"].filter_map(source => counter.line(id, source))
}

test "an empty source is a source, and events with none are passed over" {
  var (counter, id, plain) = both_ways()
  play(edit counter, "dip@0 alarm@10/ restart@20/ dip@30/ alarm@40 restart@50/")
  expect counter.count(plain) == 2 and counter.count(id) == 0
  play(edit counter, "alarm@60/ restart@70/")
  expect counter.count(plain) == 2 and counter.count(id) == 1
  report = report_of(counter, id)
  expect positions(report.recent) == [3, 6, 7] and report.recent_source == ""
  expect report.lines.map(line => line.source) == [""]
}

test "a pattern by source is refused and removed like any other" {
  var (counter, id, plain) = both_ways()
  expect counter.add_by_source([], -1s) fails :no_steps
  expect counter.add_by_source(["a"], -1us) fails :negative_limit
  expect id != plain and counter.remove(id)
  expect counter.count(id) is none and not counter.remove(id) and counter.count(plain) == 0
}

test "a line has its source's own count, duration, example, baseline and ratio" {
  var (counter, id, _) = both_ways()
  play(edit counter, "dip@0/A dip@10/B alarm@50/B alarm@90/A restart@300/A restart@411/B door@2000")
  (source, duration, example) = each(("A", 300s, [0, 3, 4]), ("B", 401s, [1, 2, 5]))
  line = counter.line(id, source) else panic("it has sent events")
  expect line.source == source and line.count == 1 and line.typical_duration == duration
  expect positions(line.recent) == example
  expect line.by_chance?.to_fixed(4) == "0.0332" and line.ratio_to_chance()?.to_fixed(0) == "30"
}

test "a source has a line once it has sent any of the pattern's kinds" {
  var (counter, id, plain) = both_ways()
  play(edit counter, "restart@0/A door@10/B dip@20")
  expect counter.line(id, "A")
    == Line { source: "A", count: 0, typical_duration: none, recent: none, by_chance: 0.0 }
  expect counter.line(id, each("B", "a", "A ", "")) is none and counter.line(plain, "A") is none
  expect counter.remove(id) and counter.line(id, "A") is none
}

test "the highest count comes first, and the typical duration is the mean of all occurrences" {
  var counter = Counter()
  id = counter.add_by_source(["dip", "alarm"], 60s)
  play(
    edit counter,
    "dip@0/b alarm@10/b dip@10/b alarm@20/b dip@20/a alarm@50/a dip@60/b alarm@80/b",
  )
  play(edit counter, "dip@80/B alarm@140/B alarm@150/c door@200/d")
  report = report_of(counter, id)
  expect report.lines.map(line => (line.source, line.count, line.typical_duration))
    == [("b", 2, 15s), ("B", 1, 60s), ("a", 1, 30s), ("c", 0, none)]
  expect counter.line(id, "d") is none
  expect report.count == 4 and report.typical_duration == 30s
  expect report.recent_source == "B" and positions(report.recent) == [8, 9]
}

test "lines that tie go by code points, and not by UTF-16 or by a language's order" {
  var counter = Counter()
  id = counter.add_by_source(["a"], 0s)
  sources = ["", "10", "9", "Z", "a", "a ", "e\u{301}", "z", "é", "\u{FF21}", "\u{1F600}"]
  for source in sources.reversed() { counter.record("a", at(0), source) }
  expect report_of(counter, id).lines.map(line => line.source) == sources.map(source => "{source}")
}

test "a pattern by source has only the events and sources that come after it's added" {
  var (counter, first, plain) = both_ways()
  play(edit counter, "dip@0/A dip@50/C dip@100/B")
  second = counter.add_by_source(hunch, 600s)
  play(edit counter, "alarm@150/A dip@200/B alarm@290/B restart@400/A restart@500/B door@2100")
  expect figures(counter, first) == "2 0.0863; A 1 0.0306; B 1 0.0557; C 0 0.0000"
  report = report_of(counter, second)
  expect figures(counter, second) == "1 0.0332; B 1 0.0332; A 0 0.0000"
  expect counter.reports().map(each_report => each_report.id) == [first, plain, second]
  expect counter.remove(first) and counter.remove(plain) and counter.reports() == [report]
}

test "sources may each have an occurrence at one instant, which has no baseline" {
  var counter = Counter()
  id = counter.add_by_source(["restart"], 0s)
  plain = counter.add(["restart"], 0s)
  play(edit counter, "restart@5/A restart@5/B restart@5/A")
  report = report_of(counter, id)
  expect counter.count(plain) == 1 and figures(counter, id) == "2 none; A 1 none; B 1 none"
  expect report.recent_source == "B" and positions(report.recent) == [1]
  play(edit counter, "door@10")
  expect figures(counter, id) == "2 3.0000; A 1 2.0000; B 1 1.0000"
}

test "the mean is exact when the sources' occurrences add up to more than all of time" {
  var counter = Counter()
  all_time = Duration.from_seconds(Int.max_value())
  id = counter.add_by_source(["a", "b"], all_time)
  for source in 0..100 { counter.record("a", at(0) - all_time, "{source}") }
  counter.record("a", at(0) - all_time + 1us, "0")
  counter.record("a", at(0), "quick")
  counter.record("b", at(0), "quick")
  for source in 0..100 { counter.record("b", at(0) + all_time, "{source}") }
  total = report_of(counter, id).lines.sum(line => i128(line.typical_duration?.micros() else 0))
  expect total > Int.max_value()
  expect report_of(counter, id).typical_duration == Int(total / 101) * 1us
}

test "times may be before 1970, and a mean is rounded down to a microsecond" {
  var counter = Counter()
  id = counter.add_by_source(["dip", "alarm"], 60s)
  plain = counter.add(["dip", "alarm"], 60s)
  play(edit counter, "dip@-300/A alarm@-299/A dip@-200/B alarm@-198/B dip@-100/A alarm@-98/A")
  play(edit counter, "door@700")
  for report in counter.reports() {
    expect report.count == 3 and report.typical_duration == 1_666_666us
    expect positions(report.recent) == [4, 5]
  }

  expect report_of(counter, id).lines.map(line => (line.source, line.count, line.typical_duration))
    == [("A", 2, 1.5s), ("B", 1, 2s)]
  expect is_within(0.1, report_of(counter, id).by_chance, 0.26948)
  expect is_within(0.1, report_of(counter, plain).by_chance, 0.45178)
}
