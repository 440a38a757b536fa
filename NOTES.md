# Notes

## Open questions about the spec
None.

## Rules that must always hold
1. Every measurement ends up in exactly one final interval, along with its estimates. That holds even if
   its thread has exited, however many collectors there are, and wherever a collection is stopped. An
   interval is final once `collect` has returned it, or its holder has confirmed it. While it's held, no
   other collection has its delays.
2. The bucket that's reported for a percentile contains the true percentile of what was measured.
3. Only a delay that's longer than the expected spacing adds estimated samples, and they never enter the
   raw counts, even when they're saved or merged.
4. Recording never allocates, and never waits while an interval is read, held, given back, saved or
   merged. So while a collector holds a lock that recording takes, it never goes through a histogram's
   counts, never frees, and allocates only a swap's one small cell. Nobody waits for an interval's holder.
5. A rolling window holds its latest intervals, all of them and nothing else.
6. Stops that keep happening don't make memory keep growing.
7. An entry reads back exactly, whatever its counts, and the same contents always give the same bytes.
8. No bytes make reading panic. It returns every whole entry in order, and says what it skipped. Any one
   changed byte is detected.
9. An archive counts each saved delay once. Its answers don't depend on the order in which entries
   arrive, or how often, and two spans that meet add up to the whole.
10. Missing figures never pass for a quiet market. In an answer, each instant of a source's span is in a
    summed entry, or missing, or counted later, and only one of those. A question whose sum would include
    a clashing entry is refused. Rolling up hides neither a gap nor a clash.
11. Rolling up loses nothing. It only reads the archive, and in any span of whole steps, each source's
    rolled-up entries have exactly the counts of its originals. So whichever days are rolled up as
    README.md shows, a question in whole minutes gets the originals' answer or refusal, and no entry is
    deleted unsaved. docs/limits.md gives the limit on those logs, and the instants that are excepted.

## Other rules
- A window counts intervals, and reads no clock. An empty interval counts as any other does.
- Of two delays that one writer records, the later may be in the earlier final interval. That happens
  if the first was given back, or if the second went to the shared histogram during a collection.
- An entry of a version that the reader doesn't know is skipped, as damage is.
- A clashing entry still covers its time, so it isn't missing from a question that's answered.
- An entry that a later one replaces is dropped, so an answer can change when more logs arrive.
- Rolled-up entries that have the same source and start, and so clash, are ordered by their ends, and
  then by their counts' bytes. So the same entries give the same log, in whatever order they arrived.
- A program that calls `collect` or `hold` lists only `latency.Roster` and `latency.Lanes` in `uses`.
