import ./coincidences { BadQuietTime, Counter, OutOfOrder, TooFarAhead }
import ./tests/helpers {
  both_ways, figures, hunch, is_within, play, positions, report_of, sources_of,
}
import ./tests/model { at, events }

test "one source's events are no part of another's occurrences" {
  var (counter, id, plain) = both_ways()
  play(edit counter, "dip@0/A alarm@90/B restart@300/A door@2000")
  expect counter.count(plain) == 1 and counter.count(id) == 0
  expect figures(counter, plain) == "1 0.0332"

  report = report_of(counter, id)
  expect report.is_by_source and not report_of(counter, plain).is_by_source
  expect figures(counter, id) == "0 0.0000; A 0 0.0000; B 0 0.0000"
  expect report.typical_duration is none and report.ratio_to_chance() is none
  expect report.recent is none and report.recent_source is none
}

test "occurrences on different sources may overlap, and all count" {
  var (counter, id, plain) = both_ways()
  play(edit counter, "dip@0/A dip@10/B alarm@50/B alarm@90/A restart@300/A restart@411/B door@2000")
  expect counter.count(plain) == 1 and counter.count(id) == 2
  whole = report_of(counter, plain)
  expect figures(counter, plain) == "1 0.1950" and whole.typical_duration == 290s
  expect whole.recent_source is none

  report = report_of(counter, id)
  expect figures(counter, id) == "2 0.0665; A 1 0.0332; B 1 0.0332"
  expect report.typical_duration == 350.5s
  expect report.recent_source == "B" and positions(report.recent) == [1, 2, 5]
  expect report.lines == ["A", "B"].filter_map(source => counter.line(id, source))
}

test "an empty source is a source, and events with none are passed over" {
  var (counter, id, plain) = both_ways()
  play(edit counter, "dip@0 alarm@10/ restart@20/ dip@30/ alarm@40 restart@50/")
  expect counter.count(plain) == 2 and counter.count(id) == 0
  play(edit counter, "alarm@60/ restart@70/")
  expect counter.count(plain) == 2 and counter.count(id) == 1
  report = report_of(counter, id)
  expect positions(report.recent) == [3, 6, 7] and report.recent_source == ""
  expect report.lines.map(line => line.source) == [""]
}

test "a pattern by source is refused and removed like any other" {
  var (counter, id, plain) = both_ways()
  expect counter.add_by_source([], -1s) fails :no_steps
  expect counter.add_by_source(["a"], -1us) fails :negative_limit
  expect id != plain and counter.remove(id)
  expect counter.count(id) is none and not counter.remove(id) and counter.count(plain) == 0
}

test "a pattern is woken for a step only by a source that has a partial match waiting there" {
  var sources = Sources(), counter = Counter()
  id = counter.add_by_source(["a", "b", "c"], 10s)
  sources.add(id, Split(["a", "b", "c"], 10s))
  woken_by = ["|", "a b|", "a b|", "a c|", "a c|a b", "a|a b", "a|a"]
  for position, event in events("c@0/X a@1/X b@2/Y b@2/X a@3/Y c@4/X b@99/Y") {
    sighting = Sighting { position, time: event.time }
    sources.record(event.source else panic("it has one"), event.kind, sighting, proof_only([]))

    kinds = ["X", "Y"].map(source => {
      waitlist = sources.waitlists.get(source) else return ""
      ["a", "b", "c"].filter(kind => waitlist.waiting_for(kind).has(id)).join(" ")
    })

    expect kinds.join("|") == woken_by[position]
  }

  expect sources.remove(id) and sources.starters.is_empty() and sources.waitlists.is_empty()
}

test "a line has its source's own count, duration, example, baseline and ratio" {
  var (counter, id, _) = both_ways()
  play(edit counter, "dip@0/A dip@10/B alarm@50/B alarm@90/A restart@300/A restart@411/B door@2000")
  (source, duration, example) = each(("A", 300s, [0, 3, 4]), ("B", 401s, [1, 2, 5]))
  line = counter.line(id, source) else panic("it has sent events")
  expect line.source == source and line.count == 1 and line.typical_duration == duration
  expect positions(line.recent) == example
  expect line.by_chance?.to_fixed(4) == "0.0332" and line.ratio_to_chance()?.to_fixed(0) == "30"
}

test "a source has a line once it has sent any of the pattern's kinds" {
  var (counter, id, plain) = both_ways()
  play(edit counter, "restart@0/A door@10/B dip@20")
  expect counter.line(id, "A")
    == Line { source: "A", count: 0, typical_duration: none, recent: none, by_chance: 0.0 }
  expect counter.line(id, each("B", "a", "A ", "")) is none and counter.line(plain, "A") is none
  expect counter.remove(id) and counter.line(id, "A") is none
}

test "the highest count comes first, and the typical duration is the mean of all occurrences" {
  var counter = Counter()
  id = counter.add_by_source(["dip", "alarm"], 60s)
  play(
    edit counter,
    "dip@0/b alarm@10/b dip@10/b alarm@20/b dip@20/a alarm@50/a dip@60/b alarm@80/b",
  )
  play(edit counter, "dip@80/B alarm@140/B alarm@150/c door@200/d")
  report = report_of(counter, id)
  expect report.lines.map(line => (line.source, line.count, line.typical_duration))
    == [("b", 2, 15s), ("B", 1, 60s), ("a", 1, 30s), ("c", 0, none)]
  expect counter.line(id, "d") is none
  expect report.count == 4 and report.typical_duration == 30s
  expect report.recent_source == "B" and positions(report.recent) == [8, 9]
}

test "lines that tie go by code points, and not by UTF-16 or by a language's order" {
  var counter = Counter()
  id = counter.add_by_source(["a"], 0s)
  sources = ["", "10", "9", "Z", "a", "a ", "e\u{301}", "z", "é", "\u{FF21}", "\u{1F600}"]
  for source in sources.reversed() { counter.record("a", at(0), source) }
  expect report_of(counter, id).lines.map(line => line.source) == sources.map(source => "{source}")
}

test "a pattern by source has only the events and sources that come after it's added" {
  var (counter, first, plain) = both_ways()
  play(edit counter, "dip@0/A dip@50/C dip@100/B")
  second = counter.add_by_source(hunch, 600s)
  play(edit counter, "alarm@150/A dip@200/B alarm@290/B restart@400/A restart@500/B door@2100")
  expect figures(counter, first) == "2 0.0863; A 1 0.0306; B 1 0.0557; C 0 0.0000"
  report = report_of(counter, second)
  expect figures(counter, second) == "1 0.0332; B 1 0.0332; A 0 0.0000"
  expect counter.reports().map(each_report => each_report.id) == [first, plain, second]
  expect counter.remove(first) and counter.remove(plain) and counter.reports() == [report]
}

test "positions, refusals and outages belong to the whole counter" {
  var counter = Counter.with_longest_gap(86_400s)
  id = counter.add_by_source(hunch, 600s)
  play(edit counter, "dip@0/A door@100/B")
  expect play(edit counter, "alarm@50/C") fails OutOfOrder(late)
    and "{late}" == "an event at {at(50)} is older than the clock, at {at(100)}"
  expect play(edit counter, "alarm@4000000000/C") fails TooFarAhead { .. }
  counter.declare_outage(at(400))
  play(edit counter, "alarm@500/A restart@600/A door@2300")
  report = report_of(counter, id)
  expect figures(counter, id) == "1 0.0332; A 1 0.0332"
  expect report.lines[0].typical_duration == 600s and positions(report.lines[0].recent) == [0, 2, 3]
}

test "sources may each have an occurrence at one instant, which has no baseline" {
  var counter = Counter()
  id = counter.add_by_source(["restart"], 0s)
  plain = counter.add(["restart"], 0s)
  play(edit counter, "restart@5/A restart@5/B restart@5/A")
  report = report_of(counter, id)
  expect counter.count(plain) == 1 and figures(counter, id) == "2 none; A 1 none; B 1 none"
  expect report.recent_source == "B" and positions(report.recent) == [1]
  play(edit counter, "door@10")
  expect figures(counter, id) == "2 3.0000; A 1 2.0000; B 1 1.0000"
}

test "the mean is exact when the sources' occurrences add up to more than all of time" {
  var counter = Counter()
  all_time = Duration.from_seconds(Int.max_value())
  id = counter.add_by_source(["a", "b"], all_time)
  for source in 0..100 { counter.record("a", at(0) - all_time, "{source}") }
  counter.record("a", at(0) - all_time + 1us, "0")
  counter.record("a", at(0), "quick")
  counter.record("b", at(0), "quick")
  for source in 0..100 { counter.record("b", at(0) + all_time, "{source}") }
  total = report_of(counter, id).lines.sum(line => i128(line.typical_duration?.micros() else 0))
  expect total > Int.max_value()
  expect report_of(counter, id).typical_duration == Int(total / 101) * 1us
}

test "forgetting drops just the lines that lack a kind and have gone quiet" {
  var (counter, id, plain) = both_ways()
  play(
    edit counter,
    "dip@0/A dip@10/B alarm@50/B restart@300/B restart@400/C alarm@500/C dip@600/C",
  )
  play(edit counter, "alarm@3000/D door@5000")
  before = report_of(counter, id)
  plain_before = report_of(counter, plain)
  expect figures(counter, id) == "1 0.0128; B 1 0.0064; A 0 0.0000; C 0 0.0064; D 0 0.0000"
  expect before.typical_duration == 290s

  expect counter.forget_quiet_sources(3600s) == 1 and counter.line(id, "A") is none
  expect report_of(counter, id)
    == Report { ..before, lines: before.lines.filter(line => line.source != "A") }
  expect report_of(counter, plain) == plain_before and counter.forget_quiet_sources(3600s) == 0
}

test "a line has to be quiet for more than the quiet time, and other kinds don't keep it" {
  var (counter, id, _) = both_ways()
  play(edit counter, "dip@0/A door@3600/A")
  expect counter.forget_quiet_sources(3600s) == 0
  play(edit counter, "door@3601/A")
  expect counter.forget_quiet_sources(3600s) == 1 and figures(counter, id) == "0 0.0000"
}

test "a forgotten source starts afresh, over the pattern's whole period" {
  var (counter, id, plain) = both_ways()
  play(edit counter, "dip@0/A dip@100/A door@4000")
  expect counter.forget_quiet_sources(3600s) == 1
  play(edit counter, "dip@4100/A alarm@4190/A restart@4400/A door@5000")
  expect figures(counter, id) == "1 0.0064; A 1 0.0064"
  line = counter.line(id, "A") else panic("it came back")
  expect line.typical_duration == 300s and positions(line.recent) == [3, 4, 5]
  whole = report_of(counter, plain)
  expect figures(counter, plain) == "1 0.0177" and whole.recent == line.recent
}

test "a source may lose one line and keep another" {
  var (counter, id, _) = both_ways()
  short = counter.add_by_source(["dip", "alarm"], 60s)
  play(edit counter, "dip@0/A alarm@30/A dip@40/B door@5000")
  expect counter.forget_quiet_sources(3600s) == 3 and sources_of(counter, id).is_empty()
  expect figures(counter, short) == "1 0.0119; A 1 0.0119"
  expect counter.line(short, "A")?.typical_duration == 30s
}

test "forgetting counts outages as quiet, refuses a negative time, and isn't an event" {
  var (counter, id, _) = both_ways()
  expect counter.forget_quiet_sources(0s) == 0 and counter.clock is none
  expect counter.forget_quiet_sources(-1us) fails BadQuietTime { .. }
  play(edit counter, "alarm@0/A")
  counter.declare_outage(at(100))
  expect counter.forget_quiet_sources(-1s) fails BadQuietTime(refusal)
    and "{refusal}" == "a quiet time can't be negative, and -1s is"
  expect sources_of(counter, id) == ["A"] and counter.forget_quiet_sources(60s) == 1
  expect counter.clock == at(100) and counter.latest == at(0) and counter.events_recorded == 1
}

test "a quiet line stays while its match could still finish, so the count is exact" {
  var (counter, id, _) = both_ways()
  play(edit counter, "dip@0/A dip@0/B alarm@1/B door@100")
  expect counter.forget_quiet_sources(60s) == 0
  counter.declare_outage(at(600))
  expect counter.forget_quiet_sources(60s) == 0
  play(edit counter, "alarm@600/A restart@600/A")
  expect counter.count(id) == 1

  // B's match ran out 600 seconds after its dip, and not after its alarm.
  counter.declare_outage(at(600) + 1us)
  expect counter.forget_quiet_sources(60s) == 1 and sources_of(counter, id) == ["A"]
}

test "a line needs an event for each step of a repeated kind to be kept" {
  var counter = Counter()
  id = counter.add_by_source(["dip", "dip"], 1s)
  play(edit counter, "dip@0/A dip@0/B dip@50/B door@100")
  expect counter.forget_quiet_sources(0s) == 1 and sources_of(counter, id) == ["B"]
}

test "forgetting drops a line with too few of a repeated kind, unless its match could finish" {
  var counter = Counter()
  id = counter.add_by_source(["dip", "dip", "dip"], 600s)
  play(edit counter, "dip@0/A dip@10/B dip@20/B dip@30/C dip@1000/C dip@2000/C")
  play(edit counter, "dip@5700/D dip@5800/D door@6000")
  before = report_of(counter, id)
  expect before.count == 0 and is_within(0.1, before.by_chance, 0.024564)
  expect counter.line(id, "C")?.by_chance == before.by_chance
  expect counter.forget_quiet_sources(60s) == 2 and sources_of(counter, id) == ["C", "D"]
  expect report_of(counter, id) == Report { ..before, lines: copy before.lines[2..] }

  play(edit counter, "dip@6100/D dip@6200/B door@7000")
  [d, b, c] = report_of(counter, id).lines else panic("there are three lines")
  expect [d.source, b.source, c.source] == ["D", "B", "C"]
  expect d.count == 1 and d.typical_duration == 400s
  expect is_within(0.1, c.by_chance, 0.018571)
    and is_within(0.1, d.by_chance, 0.018571)
    and b.by_chance == 0.0
}

test "a line is judged by its own events, and not those from before it began" {
  var (counter, early, _) = both_ways()
  play(edit counter, "dip@0/A")
  late = counter.add_by_source(hunch, 600s)
  play(edit counter, "alarm@10/A restart@20/A door@100")
  expect counter.forget_quiet_sources(0s) == 1 and sources_of(counter, late).is_empty()
  play(edit counter, "dip@200/A door@1000")
  expect counter.forget_quiet_sources(0s) == 1 and sources_of(counter, late).is_empty()
  expect sources_of(counter, early) == ["A"] and counter.count(early) == 1
}

test "a source can be quiet for all of time" {
  var (counter, _, _) = both_ways()
  all_time = Duration.from_seconds(Int.max_value())
  counter.record("dip", at(0) - all_time, "A")
  counter.declare_outage(at(0) + all_time)
  expect counter.forget_quiet_sources(all_time) == 0
  expect counter.forget_quiet_sources(all_time - 1us) == 1
}
