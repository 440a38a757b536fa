# Notes

## Open questions about the spec
- **How brief must the handshake be?** A package can only use atomics if its users mark it `trusted`,
  so the handshake is a lock that one writer and the collector take. The collector holds it to swap a
  pointer, and reads the figures after letting go. A writer can wait for that swap, so recording isn't
  wait-free: if the system suspends the collector inside a swap, that writer waits until it resumes.
  We've seen 4 ms, when the collector shared its core. The lock is also nine tenths of what `record`
  costs. The alternative is atomics, and asking users for that trust.
- **Must a collection survive being stopped?** `collect` takes the counts out before it returns them.
  If it runs in a unit of work that's stopped, such as a request that passes its limit, they're in no
  interval, which breaks rule 1. README.md says how a caller avoids that. The alternative is to keep
  each interval in the recorder until its collector confirms it, which adds a call and a copy.
- **How many recorders are there, and do they come and go?** We assume a few, kept for good. One can't
  be closed, and all of them share one list of places. So collecting 1,000 recorders of 8 writers takes
  11 ms, and 8,000 take 560 ms. Beside 2,000, a join has waited 3 ms for their collectors. Places take
  the 255 locks in turn, so with a new recorder of 8 writers for each session, the 32nd shares a lock
  with a writer that was there from the start. The alternative is a list for each recorder, a way to
  close one, and picking the least busy lock.
- **Must a thread's own histogram hold everything?** To save memory, it starts with room for delays
  below 2^32. What doesn't fit goes to a histogram that the recorder's writers share, until the next
  collection gives that writer a full one. The counts are exact either way.
- **Which samples did a stall hide?** The spec only says when there are none. We follow HdrHistogram:
  a delay `d` at spacing `s` adds `d - s`, `d - 2s` and so on, down to the last that's at least `s`.
  So a delay between `s` and `2s` adds none.
- **How is a rolling window measured?** We count intervals, and read no clock. Someone who collects
  once a second gets a minute from a window of 60.

## Rules that must always hold
1. Every measurement appears in exactly one interval, even if its thread has since exited.
2. The bucket that's reported for a percentile contains the true percentile of what was measured.
3. Estimated samples never enter the raw counts.
4. Only a delay that's longer than the expected spacing adds estimated samples.
5. Recording never allocates, and never waits while someone reads the figures.
6. A rolling window holds its latest intervals, all of them and nothing else.

## Other rules
- If a recorder has several collectors, each measurement goes to just one of them.
- A stall's estimates go in the same interval as the delay itself, however long it lasted.
- An empty interval takes up a place in a window, as any other does.
- Of two delays that one writer records during a collection, the later may be in the earlier interval,
  if it went to the shared histogram.
