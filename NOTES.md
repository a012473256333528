# Notes

## Open questions
- **May a late event's message be reworded?** It says "an event at … came after one at …", and the
  second time is the clock's, which may now be the end of an outage and not an event's. Here the
  words are kept, since a caller who declares no outage has to get every answer as before.

## Rules that must always hold
1. A pattern's count is exactly the greatest number of its occurrences that don't overlap in time.
2. No counted occurrence takes longer than its pattern's time limit.
3. No counted occurrence uses one event twice, or has its events out of order.
4. Adding or removing a pattern never changes another pattern's count.
5. An event wakes only the patterns that are waiting for its kind.
6. An event, an outage or a pattern that's refused changes nothing.
7. Memory depends on the patterns, and doesn't grow with the stream.
8. Declaring an outage never changes the count, example or typical duration that the accepted events
   give, and no time in it counts toward any baseline.
9. A longest gap and outages change no answer for a caller who uses neither.

## Other rules
- Two kinds are the same only if their text is exactly the same. Any text will do, even an empty one.
- The same pattern may be added twice, and each copy has its own id and count.
- An id is only for the counter that gave it. Another may take it for one of its own.
- Events with the same time are in the order that they were recorded.
- Occurrences that touch overlap, so only one is counted. Two events of one kind at the same time
  are one occurrence of a one-step pattern.
- A counter's clock is the time of its latest event, or the end of its latest outage if that's
  later. A new counter has none, and takes any time for its first event or outage.
- An event or an outage's end that's older than the clock is refused as late. An event that's more
  than the longest gap after the clock is refused as too far ahead. Each refusal gives both times.
- A counter has a longest gap only if it was made with one, which has to be more than zero.
- An outage runs from the clock to the time given, and moves the clock there, however far ahead that
  is. One that ends at the clock changes nothing. With no clock yet, it says when the log starts.
- An outage isn't an event. It has no position, wakes no pattern, and leaves the number of events
  and the latest event's time alone. A refused event gets no position either.
- Time limits and durations go by real time, so an occurrence may span an outage.
- The typical duration is the mean, rounded down to a microsecond. A report has no typical duration
  or example until something is counted.
- The baseline's period runs from the clock when the pattern was added, or else from the first time
  that the clock had, to the clock now, less the outages in between.
- There's no baseline until that period has some length, or for several steps with a limit of zero.
  Otherwise it's zero if some step's kind hasn't come.
- For the baseline, a limit that's longer than the period counts as the period.
- The baseline takes each kind's rate as known and times as exact, so it's rough for few events or a
  coarse clock.
- There's no ratio if there's no baseline, or if the count and the baseline are both zero. It's
  infinite if the pattern occurred, and chance is too small for a float to hold.
- A pattern may have any number of steps, at the cost that README.md gives.
