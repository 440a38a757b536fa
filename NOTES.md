# Notes

## Open questions about the spec
- **How brief must the handshake be?** A package can only use atomics if its users mark it `trusted`,
  so the handshake is a lock that one writer and the collector take. The collector holds it to swap a
  pointer, and reads the figures after letting go. A writer can wait for that swap, so recording isn't
  wait-free: if the system suspends the collector inside a swap, that writer waits until it resumes.
  The lock is also nine tenths of what `record` costs.
- **Must a thread's own histogram hold everything?** To save memory, it starts with room for delays
  below 2^32. What doesn't fit goes to a histogram that the recorder's writers share, until the next
  collection gives that writer a full one. The counts are exact either way.
- **Which samples did a stall hide?** The spec only says when there are none. We follow HdrHistogram:
  a delay `d` at spacing `s` adds `d - s`, `d - 2s` and so on, down to the last that's at least `s`.
  So a delay between `s` and `2s` adds none.
- **How is a rolling window measured?** We count intervals, and read no clock. Someone who collects
  once a second gets a minute from a window of 60.

## Rules that must always hold
1. Every measurement appears in exactly one interval, even if its thread has since exited.
2. The bucket that's reported for a percentile contains the true percentile of what was measured.
3. Estimated samples never enter the raw counts.
4. Only a delay that's longer than the expected spacing adds estimated samples.
5. Recording never allocates, and never waits while someone reads the figures.
6. A rolling window holds its latest intervals, all of them and nothing else.

## Other rules
- If a recorder has several collectors, each measurement goes to just one of them.
- A stall's estimates go in the same interval as the delay itself, however long it lasted.
- An empty interval takes up a place in a window, as any other does.
- Of two delays that one writer records during a collection, the later may be in the earlier interval,
  if it went to the shared histogram.
