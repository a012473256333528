# Reviews

## 2027-01-09, at 04564a5
One bug, of speed. No wrong count, lost occurrence or panic was found.

### What was tried
All of it ran from a separate program that imports the package, built by `stet build`.
- 4,000 random runs of adding, removing, recording, outages and forgetting, with many ties and with
  empty and non-ASCII names, beside a twin that never forgot. In 92,152 calls to forget, the number
  returned was the number of lines lost, no pattern's baseline moved, and a second call returned 0.
  Counts, examples and typical durations matched the twin's.
- Baselines on long random streams, for 2 to 40 different steps, with even and uneven rates and nine
  limits each. Wherever the count was 2,500 or more, the baseline was within 5% of it.
- Times 16,000 years either side of 1970, an endless limit and quiet time, and refusals' wording.
- Time and memory, with up to a million sources and 10,000 patterns, changing one size at a time.
- The limits that README.md and NOTES.md name. Those that could hurt are listed after the bug.

### Bug: removing a pattern by source takes time for sources that never sent its kinds
**Input.** Ten thousand patterns, each with one source of its own, are removed beside a million
batches that have nothing to do with them.

```stet
var counter = Counter(), ids = List<PatternId>()
_ = counter.add_by_source(["dip", "alarm", "restart"], 10m)
for p in 0..10_000 { ids.push(counter.add_by_source(["open {p}", "shut {p}"], 10m)) }
for s in 0..1_000_000 { counter.record("dip", Moment.from_seconds(0), "batch {s}") }
for p in 0..10_000 { counter.record("open {p}", Moment.from_seconds(1), "gate {p}") }
for id in ids { _ = counter.remove(id) }  // Time this line.
```

**The right answer.** About 0.1 s, however many batches there are. README.md says that removing a
pattern by source "visits the sources that have sent its kinds", which is one source for each.

**What it did.** It took 66 s. With 100,000 batches it took 1.9 s, and with none 0.09 s.

A `record` after a removal slows too, which NOTES.md's rule 13 rules out. Repeat this 100 times: add
open, shut by source; record a dip from a new source; record an open from "batch 0"; remove that
pattern. The 100 dips took 0.04 ms in all with no batches, 2 ms with 100,000 and 59 ms with a million.

### For the owner to decide
Each of these follows the written rules, and could still hurt a user.
1. **Should a baseline by source allow for a repeated kind?** Record 200,000 events at random, one a
   second on average, each a dip or an alarm from one of a million sources. Dip, dip within an hour,
   by source, counts 173 by pure chance, against a baseline of 1,940. So a fault that's ten times as
   common as chance would show a ratio below 1. A line with one dip adds to the baseline, though it
   can't hold two. Dip, alarm is right, at 171 against 174. Three dips within 20,000 s count 5 against
   573, where README.md warns only of "several times too high".
2. **Should short-lived sources be judged over the whole period?** Run 4,320 batches of ten minutes,
   one after another, each sending one dip, alarm and restart at random times. The pattern within ten
   minutes counts 670, or about the one in six that chance gives. Its ratio is 5.8 million.
3. **Should a report say that forgetting has cut its baseline?** Record 300,000 random dips, alarms
   and restarts, one a second on average, from 20,000 sources. That pattern's count is 5, and its
   ratio is 1.0. With a call each hour to forget after an hour's quiet, the ratio is 11.6.
4. **Should forgetting be able to use more memory than it frees?** Add dip, dip and 200 patterns
   "alarm N", dip, all by source. Record one dip from each of 100,000 batches, and a door 5,000 s
   later. The program peaks at 76 MB. Forgetting after an hour's quiet drops 20 million lines, and
   takes the peak to 1,979 MB. In the same way, adding those 200 patterns after the dips and not
   before them takes 1,521 MB and not 92 MB.
5. **Should these batches be forgotten?** With one dip from each of 100,000, forgetting after an
   hour's quiet drops none if the pattern is dip, dip, dip. Nor does it for dip, alarm, restart within
   30 days, where the ticket's two conditions would drop 96,399. That is NOTES.md's open question.
6. **Should one source's clock be able to cost another an occurrence?** Dip A 0, alarm A 90, restart
   A 300 counts 1. If door B 91 arrives before the alarm, the alarm is refused as late, and A counts
   0. The caller is told, but has to sort all its sources' events into one order.
7. **Should a counter refuse another's id?** Given another counter's first id, `remove` returned true
   and removed its own first pattern, with its counts.

## 2027-01-09, a second look, at 9ba4d43
One more bug, also of speed. No wrong count, lost occurrence or panic was found. The code hasn't
changed since the review above, so its bug and its questions stand.

### What was tried
All of it ran from a separate program that imports the package, where the first review didn't look.
- 6,000 random runs beside a brute-force model in Python, with its own exact sum for the baseline's
  formula. They mixed both sorts of pattern, removals, longest gaps, refusals, outages, forgetting,
  and names that differ only by case, a space, an accent's form or a NUL. All 79,737 reports and
  lines agreed, with baselines within 0.01%, and so did each number of lines dropped. Nothing says
  which middle events an example has, so the model was changed to take the earliest, as this does.
- Baselines for 100 different steps, for 15 patterns that repeat a kind, and for logs with regular
  outages. README.md's figures held for the first two, but see question 8.
- Long patterns together with many sources, and source names of 1 KB.
- Memory over ten million events, with forgetting and with patterns replaced. It stayed at 26 MB.
- README.md's four programs, which print what they say. Ids as a caller's keys, comparing reports,
  copying a counter, and a large stream inside the caller's own test.

### Bug: a report by source takes minutes if the pattern repeats a kind many times
**Input.** Look for twenty failed logins within a minute, among a million addresses that each failed
once.

```stet
var counter = Counter()
id = counter.add_by_source(List.filled_by(20, _ => "failed login"), 1m)
for s in 0..1_000_000 { counter.record("failed login", Moment.from_seconds(s), "address {s}") }
_ = counter.report(id)  // Time this line.
```

**The right answer.** A few seconds. Recording it all takes 1.7 s, and every line has the same
figures: one event, no occurrence and the same baseline. A report is the only way to find which
source is the bad one, and forgetting drops none of these lines. README.md says that a report works
out every line, and takes longer for a long pattern. But its figures are 0.4 s for 1,000 steps and
about a second for 100,000 sources, and a user wouldn't expect minutes from those.

**What it did.** The report was right, and took 156 s.

| Steps | Sources | Recording | One report |
|-|-|-|-|
| 3 | 1,000,000 | 0.9 s | 5.7 s |
| 20 | 1,000,000 | 1.7 s | 156 s |
| 20 | 100,000 | 0.15 s | 15 s |
| 50 | 100,000 | 0.2 s | 113 s |
| 100 | 10,000 | 0.06 s | 127 s |

### For the owner to decide
8. **Should the baseline allow for outages that cut occurrences short?** Run a plant for 8 hours a
   day for ten years. Record an unrelated event at each day's close, and declare each night as an
   outage. Dips, alarms and restarts come at random, each once a shift on average. That pattern
   within 8 hours counts 292, against a baseline of 638. The same shifts with no nights between them
   count 645. Plant a real fault once a week, and the count rises to 798, but the ratio is 0.95, which
   reads as pure chance. With a log that's on for 5 minutes each hour, each kind every 50 minutes and
   a limit of 10 minutes, the baseline is 14 times too high (656 against 46).

   This follows the owner's rules, since the period leaves outages out and the limit doesn't. But
   README.md says that the baseline is "within about 5%" on long random streams of different steps,
   which isn't so here, and none of its limits warns of this. With 8-hour shifts the baseline was
   within 5% for a limit of 30 minutes, 10% too high for an hour, and 55% too high for four.
9. **Should README.md give the cost of recording for a long pattern?** NOTES.md allows any number of
   steps "at the cost that README.md gives", which covers only memory and reports. A million events
   that each move a match on take 0.09 s for 3 steps, 3 s for 1,000 and 38 s for 10,000.
10. **May the first `record` after forgetting be slower?** Beside 100,000 or a million lines, it took
    about 3 ms for a new source, even though nothing was dropped. With no forgetting it took 0.001 ms,
    and beside 1,000 lines 0.01 ms. NOTES.md's rule 13 has no exception for that, but it's small
    beside the time that forgetting takes, so it isn't listed as a bug.
