# Reviews

## 2027-01-09, at 5d38da6
I found no wrong count, percentile or panic in the package. There's one bug, in README.md's way of
rolling days up. Below, "a 0-50 {1}" is an entry of source `a` with the delay 1. Its times are in
seconds, and were written as milliseconds. "Rolled up" means by the built demo/minutes.stet.

### What I tried
- 4,000 random logs, written by a separate program from README.md's format, with repeats, ties, gaps,
  damage, counts near 2^127 and times near 2^63. Every skipped stretch, answer, refusal and rolled-up
  byte matched that program's own.
- 480 intervals and windows, with delays and spacings at the edges of buckets and of a writer's
  histogram. Counts, estimates and percentiles matched ones that were worked out separately.
- Two threads recording 30 million delays while two others collected, with 5,600 stops by memory.
  Holders that panic in child tasks and nested units. README.md's `figures` in a four-core server that
  imports the package, beside 5,500 panicking holders. Each delay came once. Stopping `join` thousands
  of times, by memory and by CPU time, didn't grow the process.
- 500,000 entries backward and shuffled, 200,000 sources, and 30 MB of junk. No call took a second.
- Rolling up a folder with odd names, a copy of a log, a torn log, a text file, a link or a subfolder,
  and rolling it up twice or into itself. Nothing was lost.

### Bug: loading the next day's log, as README.md says to, can still leave a day refused
README.md says: "If a log's last entry was never confirmed, the logger's retry may be in the next day's
log, so load that too."

**Input.** Three logs, as its logger writes them. The last entries of the first two weren't confirmed.
1. a 0-50 {1}
2. a 0-70 {1, 2}, a 70-90 {3}, a 90-110 {4}
3. a 90-130 {4, 5}, a 130-180 {6}

Roll up 1 with a copy of 2, then 2 with a copy of 3, and then 3. Load the three roll-ups, and ask about
0 to 180.

**The right answer** is `count=6 p50=3 p99=6 p99.9=6 max=6`, with nothing missing. The originals give
that, and README.md says that a question in whole steps gets the same answer as before.

**What happened.** Each run exited with 0, printed nothing and deleted its originals. The question is
then refused: "the entry of a that starts at 0 overlaps another". So are 60 to 120, and 120 to 180.
Three full days of 10-second entries, with a retry at each midnight, did the same.

It needn't happen two days running. A log doesn't show whether its last entry was confirmed, so a user
has to load the next day's every time, and then one retry is enough. If each log is rolled up
alone, the question is refused too.

### For the owner to decide
README.md or NOTES.md names or implies each of these, and I saw each. The first five give no warning.
1. **A span can look quiet when it wasn't.** Once a 0-30 {1} and a 30-60 {2} are rolled up, 0 to 59 gives
   `count=0` with nothing missing. So does 0 to 1,800, if a logger's retry ran from 0 to 3,600. Should
   an answer say that an entry runs past the span's end?
2. **A source with no readable entry isn't listed as missing,** when a question is about all sources.
   If b's only entry is torn, the answer has a's delays and nothing missing. An empty archive gives
   `count=0` with nothing missing. Should a caller be able to say which sources it expects?
3. **A stop just after `confirm` can lose delays.** If a 0-10 {5} is confirmed, and the logger then writes
   a 0-20 {5, 7} with a new 5, the answer has two delays of the three.
4. **Rolling logs up apart can hide a clash,** which rule 12 is meant to prevent. One log has a 0-50 {5},
   and the next has a 0-70 {7} and a 70-120 {5}, after the same kind of stop. The originals refuse 0 to
   120. Their two roll-ups answer it, with two delays of the three.
5. **The example deletes a log that grew after it was read.** An entry that I appended during a run was
   in no file afterward. Only a comment warns of that. Should it check before it deletes?
6. **A torn log is kept, and clashes with its own roll-up.** A crash during a write can leave one, and a
   report that reads both is refused. The kept file is the whole log, and not just what was skipped.
7. **Two easy mistakes in a logger make an archive slow.** If it never moves its start, loading 28,800
   entries takes 22 s. If its first entry starts at 0 and ends at today's clock, 8,334 questions about
   500,000 entries take 18 s, where they took 0.1 s.

### What's called proved
Each of these slips, made in a copy, passed `stet prove`. README.md now says that those parts are only
tested. I didn't run the tests on them.
- `ask` lists nothing as missing, sums another span, or gives the wrong start in a refusal.
- `add` drops some entries, or `read_log` reads only the start of a log.
- `roll_up` merges nothing, or refuses every step above 1.
- Some held intervals aren't given back when they're dropped.
- A writer's 175 KB histogram panics under the lock, on an ordinary batch.
- The checksum's bytes are written and read in another order than the format gives.
