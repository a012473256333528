# Reviews

## 2027-01-09, at 04564a5
One bug, of speed. No wrong count, lost occurrence or panic was found.

### What was tried
All of it ran from a separate program that imports the package, built by `stet build`.
- 4,000 random runs of adding, removing, recording, outages and forgetting, with many ties and with
  empty and non-ASCII names, beside a twin that never forgot. In 92,152 calls to forget, the number
  returned was the number of lines lost, no pattern's baseline moved, and a second call returned 0.
  Counts, examples and typical durations matched the twin's.
- Baselines on long random streams, for 2 to 40 different steps, with even and uneven rates and nine
  limits each. Wherever the count was 2,500 or more, the baseline was within 5% of it.
- Times 16,000 years either side of 1970, an endless limit and quiet time, and refusals' wording.
- Time and memory, with up to a million sources and 10,000 patterns, changing one size at a time.
- The limits that README.md and NOTES.md name. Those that could hurt are listed after the bug.

### Bug: removing a pattern by source takes time for sources that never sent its kinds
**Input.** Ten thousand patterns, each with one source of its own, are removed beside a million
batches that have nothing to do with them.

```stet
var counter = Counter(), ids = List<PatternId>()
_ = counter.add_by_source(["dip", "alarm", "restart"], 10m)
for p in 0..10_000 { ids.push(counter.add_by_source(["open {p}", "shut {p}"], 10m)) }
for s in 0..1_000_000 { counter.record("dip", Moment.from_seconds(0), "batch {s}") }
for p in 0..10_000 { counter.record("open {p}", Moment.from_seconds(1), "gate {p}") }
for id in ids { _ = counter.remove(id) }  // Time this line.
```

**The right answer.** About 0.1 s, however many batches there are. README.md says that removing a
pattern by source "visits the sources that have sent its kinds", which is one source for each.

**What it did.** It took 66 s. With 100,000 batches it took 1.9 s, and with none 0.09 s.

A `record` after a removal slows too, which NOTES.md's rule 13 rules out. Repeat this 100 times: add
open, shut by source; record a dip from a new source; record an open from "batch 0"; remove that
pattern. The 100 dips took 0.04 ms in all with no batches, 2 ms with 100,000 and 59 ms with a million.

### For the owner to decide
Each of these follows the written rules, and could still hurt a user.
1. **Should a baseline by source allow for a repeated kind?** Record 200,000 events at random, one a
   second on average, each a dip or an alarm from one of a million sources. Dip, dip within an hour,
   by source, counts 173 by pure chance, against a baseline of 1,940. So a fault that's ten times as
   common as chance would show a ratio below 1. A line with one dip adds to the baseline, though it
   can't hold two. Dip, alarm is right, at 171 against 174. Three dips within 20,000 s count 5 against
   573, where README.md warns only of "several times too high".
2. **Should short-lived sources be judged over the whole period?** Run 4,320 batches of ten minutes,
   one after another, each sending one dip, alarm and restart at random times. The pattern within ten
   minutes counts 670, or about the one in six that chance gives. Its ratio is 5.8 million.
3. **Should a report say that forgetting has cut its baseline?** Record 300,000 random dips, alarms
   and restarts, one a second on average, from 20,000 sources. That pattern's count is 5, and its
   ratio is 1.0. With a call each hour to forget after an hour's quiet, the ratio is 11.6.
4. **Should forgetting be able to use more memory than it frees?** Add dip, dip and 200 patterns
   "alarm N", dip, all by source. Record one dip from each of 100,000 batches, and a door 5,000 s
   later. The program peaks at 76 MB. Forgetting after an hour's quiet drops 20 million lines, and
   takes the peak to 1,979 MB. In the same way, adding those 200 patterns after the dips and not
   before them takes 1,521 MB and not 92 MB.
5. **Should these batches be forgotten?** With one dip from each of 100,000, forgetting after an
   hour's quiet drops none if the pattern is dip, dip, dip. Nor does it for dip, alarm, restart within
   30 days, where the ticket's two conditions would drop 96,399. That is NOTES.md's open question.
6. **Should one source's clock be able to cost another an occurrence?** Dip A 0, alarm A 90, restart
   A 300 counts 1. If door B 91 arrives before the alarm, the alarm is refused as late, and A counts
   0. The caller is told, but has to sort all its sources' events into one order.
7. **Should a counter refuse another's id?** Given another counter's first id, `remove` returned true
   and removed its own first pattern, with its counts.
