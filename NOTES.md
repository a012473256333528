# Notes

## Open questions
- **Are events with the same time "in order"?** The spec doesn't say. Here they are, in the order
  that they were recorded, since a log with a coarse clock still lists its events as they happened.
- **Do two occurrences overlap if one starts at the very moment that the other ends?** Here they do,
  so only one is counted. Two events of one kind at the same time are one occurrence of a one-step
  pattern.
- **Can events arrive late?** Here an event that's older than the latest one is refused. Counting it
  exactly would mean keeping the stream.
- **Is the "typical" duration a mean or a median?** Here it's the mean, which needs no list of
  durations.
- **Should an event that's far ahead of the rest be refused?** Here any time is accepted that isn't
  older than the latest. So after one event that's wrongly dated 2096, every true one is refused as
  late, and the counter can't be put right. The caller could set a longest gap instead.
- **Should a gap in the log count toward the baseline?** Here it counts as quiet time, even the gap
  just before a pattern was added. An outage, or a first event that's wrongly dated 1970, then makes
  chance look like a finding, with no warning. The caller could say when the log was off instead.
- **Should the baseline allow for few events, or a coarse clock?** Here it takes each kind's rate as
  known, and times as exact. So three restarts in a row have a baseline above zero when only two
  have come, and README.md gives other errors. It could instead be the count to expect if the
  events that came were shuffled, and take the clock's tick as a setting.
- **Should a Counter refuse another's id?** Here it may take it for one of its own, and so report on
  or remove the wrong pattern. To tell them apart, each Counter would need a name from its caller,
  or access to random numbers.
- **Will patterns have thousands of steps,** as in "10,000 requests within a minute"? Here they're
  counted correctly, but at the cost that README.md gives. A step that says "n times" could be much
  cheaper.

## Rules that must always hold
1. A pattern's count is exactly the greatest number of its occurrences that don't overlap in time.
2. No counted occurrence takes longer than its pattern's time limit.
3. No counted occurrence uses one event twice, or has its events out of order.
4. Adding or removing a pattern never changes another pattern's count.
5. An event wakes only the patterns that are waiting for its kind.
6. An event or a pattern that's refused changes nothing.
7. Memory depends on the patterns, and doesn't grow with the stream.

## Other rules
- Two kinds are the same only if their text is exactly the same. Any text will do, even an empty one.
- The same pattern may be added twice, and each copy has its own id and count.
- A refused event gets no position.
- A report has no typical duration or example until something is counted. The mean is rounded down
  to a microsecond.
- The baseline's period runs from the last event before the pattern was added, or else from the
  stream's first, to the latest event.
- There's no baseline until that period has some length, or for several steps with a limit of zero.
  Otherwise it's zero if some step's kind hasn't come.
- For the baseline, a limit that's longer than the period counts as the period.
- There's no ratio if there's no baseline, or if the count and the baseline are both zero. It's
  infinite if the pattern occurred, and chance is too small for a float to hold.
