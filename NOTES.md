# Notes

## Open questions about the spec
None.

## Rules that must always hold
1. Every measurement ends up in exactly one final interval, with its estimates, even if its thread has
   since exited, and wherever a collection is stopped. An interval is final once `collect` has returned
   it, or its holder has confirmed it. One that was given back doesn't count.
2. The bucket that's reported for a percentile contains the true percentile of what was measured.
3. Estimated samples never enter the raw counts, even when they're saved or merged.
4. Only a delay that's longer than the expected spacing adds estimated samples.
5. Recording never allocates, and never waits while an interval is read, held, given back, saved or
   merged. So while a collector holds a lock that recording takes, it never goes through a histogram's
   counts, never frees, and allocates only a swap's one small cell.
6. A rolling window holds its latest intervals, all of them and nothing else.
7. While an interval is held, no other collection has its delays, and nobody waits for its holder.
8. Stops that keep happening don't make memory keep growing.
9. An entry reads back exactly, whatever its counts, and the same contents always give the same bytes.
10. No bytes make reading panic. It returns every whole entry in order, and says what it skipped. Any
    one changed byte is detected.
11. An archive counts each saved delay once. Its answers don't depend on the order in which entries
    arrive, or how often, and two spans that meet add up to the whole.
12. Missing figures never pass for a quiet market. An answer lists all that a source doesn't cover, and
    a question whose sum would include a clashing entry is refused. Rolling up hides neither. In an
    answer, each instant of a source's span is in a summed entry, or missing, or counted later, and only
    one of those.
13. In any span that starts and ends on multiples of the step, each source's rolled-up entries have
    exactly the counts that its entries in the archive have.
14. Rolling up leaves the archive as it was.
15. Whichever days have been rolled up as README.md shows, a question in whole minutes gets just the
    answer or the refusal that the original logs give. README.md gives the limit on those logs.
16. README.md's roll-up deletes no entry that it hasn't saved, but for the instants that it names.

## Other rules
- The handshake is a lock, so callers needn't trust the package. Recording isn't wait-free, since a
  writer can wait for a swap.
- A program has a few recorders, and keeps them. Past 255 places, some writers share a lock.
- What a writer's own histogram can't hold goes to the one that the recorder's writers share.
- A delay between one spacing and two adds no estimates.
- A window counts intervals, and reads no clock. An empty interval takes up a place, as any other does.
- If a recorder has several collectors, each measurement goes to just one of them.
- A stall's estimates go in the same interval as the delay itself, however long it lasted.
- Of two delays that one writer records, the later may be in the earlier final interval. That happens
  if the first was given back, or if the second went to the shared histogram during a collection.
- A program that calls `collect` or `hold` lists only `latency.Roster` and `latency.Lanes` in `uses`.
- An entry of a version that the reader doesn't know is skipped, as damage is.
- A question's source and times follow an entry's rules, and anything else panics in the caller.
- A clashing entry still covers its time, so it isn't missing from a question that's answered.
- An entry that a later one replaces is dropped, so an answer can change when more logs arrive.
- Rolled-up entries that have the same source and start, and so clash, are ordered by their ends, and
  then by their counts' bytes. So the same entries give the same log, in whatever order they arrived.
- A roll-up merges across no gap or clash, so a step can keep several entries. Neither refuses it.
- An entry of 2^127 samples or more refuses a roll-up, even if it's alone in its step.
