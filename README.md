# coincidences
This Stet package counts how often a series of events occurs in order within a time limit, amid
unrelated events, and compares that count with what chance would suggest. Use it to test a hunch
about a log. Does a pressure dip, then a valve alarm, then a restart really keep happening within
ten minutes?

## Getting started
Make a program, and add this package to it.

```sh
stet new hunch tool empty
cd hunch
stet add PATH/TO/THIS/FOLDER local/coincidences
```

Put this in src/main.stet. It tells a counter what to look for, gives it the log's events in order
of time, and asks for a report.

```stet
import local/coincidences { Counter }

fn main() {
  var counter = Counter()
  hunch = counter.add(["dip", "alarm", "restart"], 10m)

  log = [("dip", 0), ("door", 40), ("alarm", 90), ("restart", 300), ("dip", 5000), ("door", 9000)]
  for (kind, seconds) in log { counter.record(kind, Moment.from_seconds(seconds)) }

  report = counter.report(hunch) else panic("it hasn't been removed")
  Console.print("count: {report.count}")
  if report.typical_duration is some(duration) { Console.print("takes: {duration}") }
  if report.by_chance is some(count) { Console.print("by chance: {count.to_fixed(3)}") }
}
```

Then `stet run src/main.stet` prints this.

```text
count: 1
takes: 300s
by chance: 0.004
```

So the series occurred once and took five minutes, where chance alone would give a count of about
0.004. demo/main.stet is a fuller program, which finds a planted pattern in a month's log. To try
it, run `stet run demo/main.stet` in this folder.

## The words used here
- An **event** has a **kind**, such as "dip", and a time. It may also have a **source**, such as the
  machine that sent it. Its **position** is the number of events that were recorded before it.
- A **pattern** is a list of **steps**, each of which names a kind, and a time **limit**.
- An **occurrence** of a pattern is one event for each step, in order, with at most the limit
  between the first and the last. A **match** is the start of one, which is still waiting for its
  later steps.
- A **baseline** is roughly the count to expect if the kinds had nothing to do with each other.
- A **plain** pattern takes every event, whatever its source. A pattern **by source** is counted in
  each source's events separately, and its figures for one source are that source's **line**.
- An **outage** is a spell in which you tell the counter that the log was off.
- A counter's **clock** is the time of its latest event, or the end of its latest outage if that's
  later. It has nothing to do with the computer's clock, and a new counter has none. An event that's
  older than the clock is **late**, and is refused.
- A counter may be given a **longest gap**, which is the furthest that an event may be ahead of the
  clock. That guards against wrong dates.

## The calls
| Call | What it does |
|-|-|
| `Counter()` | Makes a counter with no longest gap. |
| `Counter.with_longest_gap(gap)` | Makes one that refuses an event more than `gap` after its clock. It fails with `BadGap` if that's zero or less. |
| `add(steps, limit)` | Starts counting a plain pattern in the events from now on, and returns its id. It fails with `BadPattern` if there are no steps or the limit is negative. |
| `add_by_source(steps, limit)` | Does the same for a pattern by source. |
| `remove(id)` | Stops counting a pattern, and frees it. It returns false if it was already gone. |
| `record(kind, time)`, `record(kind, time, source)` | Takes the next event. It fails with `OutOfOrder` if that's older than the clock, or with `TooFarAhead` if it's more than the longest gap after the clock. |
| `declare_outage(until)` | Says that the log was off from the clock until then, and moves the clock there. With no clock yet, it says when the log starts. It fails with `LateOutage` if `until` is older than the clock. |
| `forget_quiet_sources(quiet_time)` | Drops the lines that have too few events for an occurrence and have gone quiet, and returns how many it dropped in all. It fails with `BadQuietTime` if the time is negative. |
| `clock`, `latest`, `events_recorded` | Give the clock, the time of the latest event, and the number of events so far. |
| `count(id)` | Returns a pattern's count, or none if it was removed. |
| `report(id)`, `reports()` | Return one pattern's `Report`, or all of them in the order that they were added. |
| `line(id, source)` | Returns one source's `Line`, or none if the pattern's report would have none for it. |

| A `Report` has | Which is |
|-|-|
| `id`, `steps`, `limit` | The pattern |
| `count` | The greatest number of occurrences that don't overlap in time |
| `typical_duration` | The mean time that the counted occurrences took |
| `recent` | The example, which is the last occurrence counted, with each event's `time` and `position` |
| `by_chance` | The baseline |
| `ratio_to_chance()` | `count` divided by `by_chance` |
| `is_by_source` | Whether it was added by source. If so, the figures above are the totals of its lines |
| `lines` | If it was, a `Line` for each source that has sent one of its kinds since and hasn't been forgotten, with the highest count first |
| `recent_source` | If it was, the source of `recent` |

A `Line` has its `source`, and its own `count`, `typical_duration`, `recent`, `by_chance` and
`ratio_to_chance()`.

## What's counted
Any events may come between those of an occurrence. A pattern may have any number of steps, and they
may repeat a kind. Events with the same time are in the order that you record them.

Two occurrences that overlap in time, or even touch, are never both counted: the next has to start
strictly after the last one ended. So two dips at the same time are one occurrence of a pattern
whose only step is a dip. Each is counted as soon as it ends, and is timed from the latest start
that it could have had.

## Finding the one bad machine
A dip on one machine has nothing to do with a restart on another, and the coincidences between
machines can drown one machine's real fault. So give each event its source, and add the pattern by
source. A source is any text, even an empty one. It's compared exactly, and needn't be declared.

```stet
import local/coincidences { Counter }

fn main() {
  var counter = Counter()
  hunch = counter.add_by_source(["dip", "alarm", "restart"], 10m)

  log = [
    ("dip", 0, "pump 1"),
    ("dip", 10, "pump 2"),
    ("alarm", 50, "pump 2"),
    ("alarm", 90, "pump 3"),
    ("restart", 300, "pump 1"),
    ("restart", 411, "pump 2"),
    ("door", 2000, "gate"),
  ]
  for (kind, seconds, source) in log { counter.record(kind, Moment.from_seconds(seconds), source) }

  report = counter.report(hunch) else panic("it hasn't been removed")
  for line in report.lines {
    // This prints only "pump 2: count 1, ratio 30".
    if line.count > 0 and line.ratio_to_chance() is some(ratio) {
      Console.print("{line.source}: count {line.count}, ratio {ratio.to_fixed(0)}")
    }
  }

  if counter.line(hunch, "pump 1") is some(line) { Console.print("pump 1: {line.count}") }  // 0
}
```

Lines come by count, and then by their sources' code points. A busy machine can have the highest
count by chance alone, so look for a line whose count and ratio are both high.

Occurrences on different sources may overlap, and all count. The report's count and baseline are the
sums of its lines', its typical duration is the mean of all their occurrences, and its example is
the one that was counted last. Positions, the clock, the longest gap, outages and refusals belong to
the whole counter.

This has its limits:
- An event with no source is in no line. So a pattern by source can't have a plant-wide event, such
  as a power cut, as a step, unless you record that once for each source.
- A line's baseline spreads its source's events over all the time that the log has been on since the
  pattern was added. A source that ran for only part of that gets too low a baseline, and so too
  high a ratio.
- A source is kept until you forget it, as below, or remove the patterns by source that name its
  kinds. [Memory](#memory) says what that costs.

## Forgetting sources that came to nothing
If the sources are batches, most may send a dip or two and never be heard from again. To clear out
their empty lines, call `forget_quiet_sources` now and then. Nothing is forgotten unless you do.

```stet
import local/coincidences { Counter }

fn main() {
  var counter = Counter(), dropped = 0
  hunch = counter.add_by_source(["dip", "alarm", "restart"], 10m)

  for batch in 0..1_000_000 {
    counter.record("dip", Moment.from_seconds(batch), "batch {batch}")
    if (batch + 1) % 10_000 == 0 { dropped += counter.forget_quiet_sources(1h) }
  }

  report = counter.report(hunch) else panic("it hasn't been removed")
  Console.print("dropped {dropped}, kept {report.lines.size}")  // dropped 996399, kept 3601
}
```

Each pattern by source is judged alone, and drops a line if all of these are so:
- It has fewer events of some kind than the pattern has steps of that kind, so it adds nothing to
  the totals.
- The last event that it sent of the pattern's kinds is more than the quiet time before the clock.
- It has no match that could still finish: its last event of the first step's kind, if any, is more
  than the pattern's limit before the clock. So forgetting never costs an occurrence. This only
  matters if the quiet time is shorter than the limit.

Those times go by real time, outages included. The call isn't an event, and doesn't move the clock.
It leaves the totals and the other lines as they were. If a forgotten source sends one of the
pattern's kinds again, it gets a new line, with its numbers of events from zero. Its baseline still
spreads those over all the time that the log has been on since the pattern was added.

This has its limits:
- A source that comes back has its earlier events left out of its baseline, so its ratio can read
  high, and so can the pattern's. Choose a quiet time that's longer than a live source's silences.
- A line that has an event for each of its pattern's steps is never dropped, even if its count is
  zero. So nor is any line of a pattern that has only one step.
- Forgetting can take more memory than it frees, and it slows the next event from a new source.
  [Memory](#memory) and [Speed](#speed) have figures.

## Wrong dates and outages
One event that's dated far ahead would make all the true ones after it late. To refuse it, give the
counter a longest gap. Times alone can't tell a wrong date from an outage or a quiet spell, so after
a `TooFarAhead` it's for you to say which it was.
- If the date is wrong, skip the event. The refusal changed nothing.
- If the log was off, declare the outage, and record the event again.
- If the log was on but quiet, record unrelated events to bridge the spell, at most the longest gap
  apart, and then record the event again. Or choose a gap that's longer than any quiet spell.

```stet
import local/coincidences { Counter, TooFarAhead }

fn main() {
  var counter = Counter.with_longest_gap(24h)
  hunch = counter.add(["dip", "alarm", "restart"], 10m)
  counter.declare_outage(Moment.from_seconds(1000))  // This says when the log starts.

  // This comes from the logger's own records, and not from the event's date.
  back_on = Moment.from_seconds(1_000_000)

  log = [
    ("dip", 1100),
    ("door", 4_000_000_000),  // This date is wrong.
    ("alarm", 1190),
    ("restart", 1400),
    ("door", 1_001_600),  // This is the first event after the outage.
  ]
  for (kind, seconds) in log {
    time = Moment.from_seconds(seconds)
    counter.record(kind, time) catch TooFarAhead(refusal) {
      if refusal.clock < back_on <= time <= back_on + 24h {
        counter.declare_outage(back_on)
        counter.record(kind, time)
      } else {
        Log.line("skipped: {refusal}")
      }
    }
  }

  report = counter.report(hunch) else panic("it hasn't been removed")
  Console.print("count: {report.count}")  // count: 1
  if report.by_chance is some(count) { Console.print("by chance: {count.to_fixed(3)}") }  // 0.033
}
```

You can declare an outage on any counter, with no refusal first, but do it before you record the
events that follow it. It isn't an event, so it has no position. Baselines leave its time out. Time
limits and durations still go by real time, so an occurrence may span it.

This has its limits:
- A wrong date within the longest gap is believed, and true events are late until they catch up.
- So is a first event, whatever its date, unless you gave the log's start by `declare_outage`.
- An outage's end is believed, however far ahead it is. So don't take it from a date that you doubt.
- An outage that nobody declares counts as quiet time.
- The baseline reads high when a pattern's limit isn't much shorter than the spells between outages,
  and that can hide a real fault. The next section has figures.

## Reading the baseline
`by_chance` supposes that each kind comes at random, at the steady rate that it has had over the
pattern's **period**. That runs from the clock when the pattern was added, or else from the first
time that the clock had, to the clock now, less the outages in between. No two steps can use the
same event, so each takes its kind's number of events, less one for each earlier step of that kind.
Too few events for one occurrence give a baseline of zero. It's a hint, and not a test of
significance.
- Kinds that are busy at the same hours beat it without causing each other. So does a count of 1
  against a baseline of 0.004, which may well be luck.
- On long random streams with no outages, it's within about 5% if the steps are all different. It
  leans high if they repeat a kind: by up to 20% for three in a row, 55% for eight and about double
  for twenty.
- **Outages can hide a fault.** The baseline reads high when the limit isn't much shorter than the
  spells between outages. It treats those spells as one unbroken log, but an outage uses up a
  match's time. Take a plant that runs eight hours a day, with its nights declared as outages, and
  three kinds that each come once a shift at random. The baseline is about 5% too high for a limit
  of half an hour, 10% for an hour and 45% for four. For eight hours it's more than double, so a
  fault that doubles the count still shows a ratio below 1. Shorter spells make it worse.
- It's rougher until each kind has come about a hundred times, and the stream is much longer than
  the limit. With only a few events of different kinds it can be several times too high: about seven
  times for twenty steps with one event each, if the limit is the whole period.
- With only a few events of a repeated kind it can be too low, which makes the ratio too high.
  That's common in a line. With just one event for each step, all of one kind, it's too low by about
  this:

  | The limit is | Two steps | Three | Eight | Twenty |
  |-|-|-|-|-|
  | A hundredth of the period | 1% | 1% | 4% | 9% |
  | A tenth of it | 1.1 times | 1.15 times | 1.4 times | 2.6 times |
  | All of it | 1.6 times | 2.2 times | 9 times | 830 times |

- It supposes a clock that ticks much faster than the limit, and than the events come. With times
  rounded to the minute and a limit of a minute, unrelated kinds can show a ratio of 1.4.
- A gap in the log that isn't declared as an outage counts as quiet time, which makes every
  pattern of several steps look less likely than it is. If a month's log starts with an event that's
  wrongly dated 1970, unrelated kinds can show a ratio in the hundreds.
- The period grows only with events. To include a quiet spell at the end, record an unrelated one.

## Speed
The times here were measured on one ordinary machine, with programs made by `stet build`.

**Recording.** An event wakes only the patterns that start with its kind, or have a match waiting
for it. A pattern by source is woken only for the event's own source. In test/scale.stet, 10,000
three-step patterns over 1,000 kinds take about 5 seconds for a million events, and 100,000 sources
take about a second to count and report on.
- Recording is slow for a long pattern, since an event that wakes it visits every step. A million
  events that each move every match on take 0.03 seconds for 3 steps, and about 12 for 1,000.
- `count` and `line` take no more work with more sources, and on average nor does `record`. But an
  event from a new source is slower when a table of sources has to grow, and forgetting leaves those
  tables full. Beside 100,000 lines or a million, the first such event after forgetting takes 2 or 3
  milliseconds, and sometimes 10. The next takes a few microseconds.

**Reports.** The time that a report takes grows with the square of the pattern's length. It's 0.4
seconds for 1,000 steps, and 40 seconds for 10,000. `count` is quick at any length.

A report by source works out every line. It pays for a long pattern once for all the lines that have
the same numbers of events, and not at all for a line that has too few for an occurrence. In
test/long_patterns.stet, a report takes about a second or less for twenty steps and a million
sources, or for fifty steps and 100,000. Each different set of numbers costs about a millisecond for
fifty steps. So a report is still slow if a long pattern names several kinds, and a great many
sources each send enough, in different numbers.

**Adding and removing.** Adding or removing a pattern by source visits the sources that have sent
its kinds. In test/removal.stet, 10,000 patterns are removed in about 10 ms beside a million
unrelated sources. Now and then a removal also shrinks a shared table, as the next section says.
That takes about 20 ms for each million sources that are left, and the next event from a new source
takes about 1 ms. On average, unrelated sources slow neither.

**Forgetting.** `forget_quiet_sources` visits every source and every line. It takes about a second
for a million lines, so don't call it after each event.

## Memory
Memory doesn't grow with the number of events. It depends on the patterns and the sources.

**Patterns.** A pattern keeps one match for each step, and nothing else of the stream. So 10,000
plain patterns of three steps take about 20 MB. A pattern's memory grows with the square of its
length, and one of 10,000 steps can need 2 GB.

**Sources.** A pattern by source keeps those matches for each source.
- A source that has sent no kind that a pattern by source names takes no memory.
- A source takes about 0.1 KB for each named kind that it has sent. A pattern that's added later
  starts from its own copy of those tallies. So adding 200 patterns that name a dip, after 100,000
  sources have each sent one, takes about 1.6 GB.
- Once a source has sent a pattern's first kind, it takes about 2 KB for one pattern of three steps
  with short names, and 0.6 KB for each further one.

**Removing.** Removing the patterns that name a source's kinds frees it at once, apart from its slot
of about 0.1 KB in one shared table. Those slots are reused, or freed together once they're about 3%
of the table.

**Forgetting.** The call needs some memory for each source while it runs. Afterward, a source that
has no line in any pattern takes none. So the million batches in the example above fit in 50 MB, or
in 100 MB for a pattern of twenty steps.

**But forgetting can take more memory than it frees.** A source that keeps one line and loses others
takes about 0.1 KB in each pattern that forgot it, for each kind that it has sent of both that
pattern's and a kept line's. For example, add a pattern of just a dip, and 200 patterns of "alarm N"
and then a dip, all by source. If 100,000 sources each send a dip, the program peaks at about 75 MB.
Forgetting drops 20 million lines, in about ten seconds, and takes the peak to 2.1 GB.

## What's proved
These hold for any patterns and any stream, with "occurrence" as rules.stet defines it. They cover
only the events that the counter accepted. All sources share one clock, so one whose times run ahead
can get another's events refused as late, and those aren't counted. Nothing is proved about
speed, memory, how good the baseline is, or the ratio's value. The next section says what's tested.

These hold for a plain pattern, and for each line of a pattern by source.
- The count is exactly the greatest number of occurrences that don't overlap in time, among the
  events recorded since the pattern was added. A line takes just its own source's events, including
  any from before it was forgotten.
- No counted occurrence exceeds its time limit, uses one event twice or has its events out of order.
  Each is counted as soon as it ends, and is timed from the latest start that it could have had.
- The example is the last occurrence counted. The typical duration is the mean of them all, rounded
  down to a microsecond, and is never more than the limit.
- The baseline's formula is given the right period, with outages left out, and the right number of
  events for each step: its kind's, less one for each earlier step of that kind, and never below
  zero. A line has the whole pattern's period, but only the events that its source has sent since it
  was last forgotten.
- The baseline is missing exactly when the period is zero, or several steps have a limit of zero.
  Otherwise it's zero if some kind has fewer events than steps. A limit that's longer than the
  period counts as the period.
- The ratio is missing exactly when the baseline is, or when it and the count are both zero.

These hold for sources.
- A pattern by source has one line for each source that has sent one of its kinds since the pattern
  was added or last forgot that source. Lines come by count, and then by source. `line` finds just
  those sources.
- Its count and baseline are the sums of its lines', and its typical duration is the mean of all
  their occurrences. Its example, and `recent_source`, come from the line whose example ended last.
  Its baseline and ratio are missing by the same rules as any other pattern's.
- One source's events are never part of another's occurrences, or of its numbers of events.
- A plain pattern has no lines, and the events' sources make no difference to it.
- `forget_quiet_sources` drops exactly the lines described above, and no other call forgets a
  source. No dropped line had an occurrence, or a baseline above zero. It changes no line that
  stays, no count, no counted occurrence, and no report of a plain pattern. It leaves the clock and
  the number of events alone.

These hold for the whole counter.
- Adding or removing a pattern never changes another's count, typical duration or baseline, then or
  later.
- An event is shown only to the patterns that start with its kind, or hold a match that needs it
  next. For a pattern by source, the match has to be from the event's own source. A match
  that has run out of time may still be held until that kind next comes.
- `reports()` has each pattern once, in the order that they were added. A counter never reuses an
  id, but two counters give out the same ids, so use one only with the counter that returned it.
- Declaring an outage changes no report, and leaves the number of events and the latest event's time
  alone. Outages play no part in later counts, examples or typical durations. No accepted event is
  dated strictly inside one.
- With no longest gap and no outage, an event is refused only if it's older than an earlier one. The
  period then runs up to the latest event, from the last one before the pattern was added, or else
  from the first.
- A call fails exactly when the table of calls says so, and then changes nothing. A refused event or
  outage gives its own time and the clock's.
- An outage that ends at the clock changes nothing, and nor does removing a pattern that's already
  gone.
- No index or lookup in the package can panic.

## What's only tested
- The baseline's formula is compared with known answers for up to 1,000 steps, and with long random
  streams of up to three kinds. The figures above for a few events are compared with the exact odds,
  and those for outages with a million random shifts.
- The ratio's value is tested, including a ratio of zero and an infinite one.
- Tests check that memory doesn't grow with the stream. A counter holds the same number of bytes
  after a hundred rounds of events as after two, and counts four million occurrences within a
  megabyte, while unrelated kinds, outages and other patterns come and go.
- Tests hold the memory of sources to the figure above for one three-step pattern, and check that
  removing the pattern frees it. A million sources of unrelated events have to fit in a megabyte.
- Tests check that a source with no line takes no memory after forgetting, and hold the million
  batches to the figures above.
- Limits on CPU time check that patterns which aren't waiting cost nothing, as a million events and
  as many outages pass 100,000 of them. They check that `record`, `count` and `line` don't slow down
  with 100,000 sources, or `record` with 20,000 patterns that are waiting on another source.
- Limits on CPU time also check that a report on a long pattern of a few repeated kinds takes only
  seconds with many sources, and that adding one and forgetting its lines are quick.
- Tests check that unrelated sources don't slow a removal or the event after it, by limits on time
  beside a million of them, and by the bytes that generated calls ask for.
- The number that `forget_quiet_sources` returns is tested, and so is that it leaves a pattern's
  baseline as it was.
- The wording of each refusal is tested.

The other figures for speed and memory were measured by hand.

The counts, examples and typical durations are also compared with a slow search of the whole stream,
the refusals and periods with a slow model of the clock, and the lines, totals and forgetting with
both.

## What's checked at run time
The running counts of events, occurrences, patterns and steps panic if they would overflow 64 bits.
The proofs don't cover that, or running out of memory. Those about reports also assume that Stet's
own library does what it claims.

## Working on the package
Run `stet test` as you work. A change has to pass `stet prove --thorough`, and then
`stet test --thorough --scripts`. NOTES.md has the rules that must always hold.

| To find | Look in |
|-|-|
| The public types and calls, and the clock | coincidences.stet |
| How one pattern's occurrences are counted, and which patterns an event wakes | matcher.stet and waitlist.stet |
| The plain patterns, and their numbers of events | plain.stet and census.stet |
| The patterns by source | sources.stet, with its parts source_forgetting.stet and source_reports.stet |
| Their matchers, waitlists and numbers of events | split.stet, source_waitlists.stet and source_census.stet |
| The baseline's formula, its period and its repeated kinds | chance.stet, periods.stet and kinds.stet |
| The definitions that the claims use | rules.stet, plain_rules.stet and source_rules.stet |
| The lemmas, and the proofs that took a long search | proofs/ |
| The tests of the public calls, in a file for each subject, and the slow model | tests/ |
| The scripts that check speed and memory at full size | test/ |
