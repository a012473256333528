# Notes

## Open questions
- May a removal leave a few slots of one shared table for later? Removal should free its sources'
  memory, and unrelated sources shouldn't slow it, but shrinking that table visits them all. So the
  slots, of about 0.1 KB, wait until they're about 3% of the table. The rest is freed at once.

## Rules that must always hold
1. A pattern's count is exactly the greatest number of its occurrences that don't overlap in time.
   For a pattern by source, that holds of each source's count and its own occurrences, even if the
   source was forgotten in between.
2. No counted occurrence takes longer than its pattern's time limit.
3. No counted occurrence uses one event twice, or has its events out of order.
4. Adding or removing a pattern never changes another pattern's count.
5. An event wakes only the patterns that are waiting for its kind. One by source is waiting if it
   starts with that kind, or if the event's own source has a partial match that needs it.
6. An event, an outage or a pattern that's refused changes nothing.
7. Memory doesn't grow with the number of events. It depends on the patterns, and on the sources
   that have sent a kind which some pattern by source names. Removing all such patterns frees that.
   Right after forgetting, a source that has no line in any pattern takes none.
8. Declaring an outage never changes the count, example or typical duration that the accepted events
   give, and no time in it counts toward any baseline.
9. A longest gap and outages change no answer for a caller who uses neither.
10. No other source's events change a source's count or typical duration, or take part in its
    occurrences.
11. A pattern's totals always agree with its lines.
12. Giving events sources changes no report of a pattern that isn't by source.
13. Recording an event, or asking for a count or one line, takes no more work with more sources.
14. Right after forgetting, every pattern's totals, and every line that stays, are as they were.
15. Forgetting never changes a report of a pattern that isn't by source.
16. A line or a plain pattern with too few events for one occurrence never has a baseline above zero.

## Other rules
- Two kinds are the same only if their text is exactly the same. Any text will do, even an empty one.
- The same pattern may be added twice, and each copy has its own id and count.
- An id is only for the counter that gave it. Another may take it for one of its own.
- Events with the same time are in the order that they were recorded.
- Occurrences that touch overlap, so only one is counted. Two events of one kind at the same time
  are one occurrence of a one-step pattern.
- A counter's clock is the time of its latest event, or the end of its latest outage if that's
  later. A new counter has none, and takes any time for its first event or outage.
- An event or an outage's end that's older than the clock is refused as late. An event that's more
  than the longest gap after the clock is refused as too far ahead. Each refusal gives both times.
  A late event's message is "an event at … is older than the clock, at …".
- A counter has a longest gap only if it was made with one, which has to be more than zero.
- An outage runs from the clock to the time given, and moves the clock there, however far ahead that
  is. One that ends at the clock changes nothing. With no clock yet, it says when the log starts.
- An outage isn't an event. It has no position, wakes no pattern, and leaves the number of events
  and the latest event's time alone. A refused event gets no position either.
- Time limits and durations go by real time, so an occurrence may span an outage.
- The typical duration is the mean, rounded down to a microsecond. A report has no typical duration
  or example until something is counted.
- The baseline's period runs from the clock when the pattern was added, or else from the first time
  that the clock had, to the clock now, less the outages in between.
- There's no baseline until that period has some length, or for several steps with a limit of zero.
- For the baseline, each step takes its kind's number of events, less one for each earlier step of
  that kind, and never below zero. A step with none makes the baseline zero, unless it's missing.
- For the baseline, a limit that's longer than the period counts as the period.
- The baseline takes each kind's rate as known and times as exact, so it's rough for few events or a
  coarse clock.
- There's no ratio if there's no baseline, or if the count and the baseline are both zero. It's
  infinite if the pattern occurred, and chance is too small for a float to hold.
- A pattern may have any number of steps, at the cost that README.md gives.
- Sources are compared as kinds are, and aren't declared. An empty source isn't the same as none.
- Positions, the clock, the longest gap, outages and refusals belong to the whole counter.
- A pattern by source is counted in each source's events separately, and passes over those with no
  source. Occurrences on different sources may overlap, and all count.
- It has a line for each source that has sent one of its kinds since it was added, or since it last
  forgot that source. The highest count comes first, and ties go by the sources' code points. Any
  other pattern has no lines.
- A line's baseline uses its source's own numbers of events since then, over the whole pattern's
  period.
- The pattern's count is the sum of its lines', and its typical duration is the mean of all their
  occurrences. Its example is the one whose last event was recorded last.
- Its baseline is missing just when any other pattern's would be. Otherwise it's the sum of its
  lines', or zero with no lines.
- Nothing is forgotten until the caller asks, with a quiet time. Each pattern by source then drops a
  line, and forgets its source, if all of these are so:
  - The line has fewer events of some kind than the pattern has steps of that kind.
  - Its last event of the pattern's kinds is more than the quiet time before the clock.
  - Its last event of the first step's kind, if any, is more than the limit before the clock.
- Both of those times go by real time, outages included.
- Forgetting returns how many lines it dropped in all. It isn't an event, and doesn't move the clock.
- A negative quiet time is refused, even with no clock yet, and that changes nothing.
