# Notes
README.md explains the words that are used here.

## Rules that must always hold
1. A pattern's count is exactly the greatest number of its occurrences that don't overlap in time.
   For a pattern by source, that holds of each source's count and its own occurrences, even if the
   source was forgotten in between. No other source's events take part in those occurrences, or
   change their count or typical duration.
2. No counted occurrence takes longer than its pattern's time limit, uses one event twice, or has
   its events out of order.
3. Adding or removing a pattern never changes another pattern's count.
4. An event, an outage or any other call that's refused changes nothing.
5. Declaring an outage never changes the count, example or typical duration that the accepted events
   give, and no time in it counts toward any baseline.
6. Neither the events' sources nor forgetting ever changes a plain pattern's report.
7. A pattern's totals always agree with its lines. Right after forgetting, the totals and every line
   that stays are as they were.
8. A line or a plain pattern with too few events for one occurrence never has a baseline above zero.
9. An event wakes only the patterns that are waiting for its kind. One by source is waiting if it
   starts with that kind, or if the event's own source has a partial match that needs it.
10. Asking for a count or one line takes no more work with more sources, and on average nor does
    recording an event. A single event from a new source can take more, when a table of sources has
    to grow. That happens when the table is full, as it is once forgetting or a removal has shrunk
    it.
11. Memory doesn't grow with the number of events. It depends on the patterns, and on the sources
    that have sent a kind which some pattern by source names.
    - Removing all the patterns that name a source's kinds frees its memory, apart from its slot in
      one shared table. Such slots may wait until they're about 3% of that table.
    - Right after forgetting, a source that has no line in any pattern takes no memory. One that
      keeps a line may take more than it did, since each pattern that forgot it has to note that.

## Other rules
- Two kinds are the same only if their text is exactly the same. Any text will do, even an empty
  one.
- An empty source isn't the same as none.
- The same pattern may be added twice, and each copy has its own id and count.
- A report or a line has no typical duration or example until something is counted.
- The ratio is infinite if the pattern occurred, and its baseline is too small for a float to hold.
- A late event's message is "an event at … is older than the clock, at …".
- A negative quiet time is refused even if the counter has no clock yet.
