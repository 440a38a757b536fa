# Reviews

## 2027-01-09, at 5d38da6
I found no wrong count, percentile or panic in the package. There's one bug, in README.md's way of
rolling days up. Below, "a 0-50 {1}" is an entry of source `a` with the delay 1. Its times are in
seconds, and were written as milliseconds. "Rolled up" means by the built demo/minutes.stet.

### What I tried
- 4,000 random logs, written by a separate program from README.md's format, with repeats, ties, gaps,
  damage, counts near 2^127 and times near 2^63. Every skipped stretch, answer, refusal and rolled-up
  byte matched that program's own.
- 480 intervals and windows, with delays and spacings at the edges of buckets and of a writer's
  histogram. Counts, estimates and percentiles matched ones that were worked out separately.
- Two threads recording 30 million delays while two others collected, with 5,600 stops by memory.
  Holders that panic in child tasks and nested units. README.md's `figures` in a four-core server that
  imports the package, beside 5,500 panicking holders. Each delay came once. Stopping `join` thousands
  of times, by memory and by CPU time, didn't grow the process.
- 500,000 entries backward and shuffled, 200,000 sources, and 30 MB of junk. No call took a second.
- Rolling up a folder with odd names, a copy of a log, a torn log, a text file, a link or a subfolder,
  and rolling it up twice or into itself. Nothing was lost.

### Bug: loading the next day's log, as README.md says to, can still leave a day refused
README.md says: "If a log's last entry was never confirmed, the logger's retry may be in the next day's
log, so load that too."

**Input.** Three logs, as its logger writes them. The last entries of the first two weren't confirmed.
1. a 0-50 {1}
2. a 0-70 {1, 2}, a 70-90 {3}, a 90-110 {4}
3. a 90-130 {4, 5}, a 130-180 {6}

Roll up 1 with a copy of 2, then 2 with a copy of 3, and then 3. Load the three roll-ups, and ask about
0 to 180.

**The right answer** is `count=6 p50=3 p99=6 p99.9=6 max=6`, with nothing missing. The originals give
that, and README.md says that a question in whole steps gets the same answer as before.

**What happened.** Each run exited with 0, printed nothing and deleted its originals. The question is
then refused: "the entry of a that starts at 0 overlaps another". So are 60 to 120, and 120 to 180.
Three full days of 10-second entries, with a retry at each midnight, did the same.

It needn't happen two days running. A log doesn't show whether its last entry was confirmed, so a user
has to load the next day's every time, and then one retry is enough. If each log is rolled up
alone, the question is refused too.

### For the owner to decide
README.md or NOTES.md names or implies each of these, and I saw each. The first five give no warning.
1. **A span can look quiet when it wasn't.** Once a 0-30 {1} and a 30-60 {2} are rolled up, 0 to 59 gives
   `count=0` with nothing missing. So does 0 to 1,800, if a logger's retry ran from 0 to 3,600. Should
   an answer say that an entry runs past the span's end?
2. **A source with no readable entry isn't listed as missing,** when a question is about all sources.
   If b's only entry is torn, the answer has a's delays and nothing missing. An empty archive gives
   `count=0` with nothing missing. Should a caller be able to say which sources it expects?
3. **A stop just after `confirm` can lose delays.** If a 0-10 {5} is confirmed, and the logger then writes
   a 0-20 {5, 7} with a new 5, the answer has two delays of the three.
4. **Rolling logs up apart can hide a clash,** which rule 12 is meant to prevent. One log has a 0-50 {5},
   and the next has a 0-70 {7} and a 70-120 {5}, after the same kind of stop. The originals refuse 0 to
   120. Their two roll-ups answer it, with two delays of the three.
5. **The example deletes a log that grew after it was read.** An entry that I appended during a run was
   in no file afterward. Only a comment warns of that. Should it check before it deletes?
6. **A torn log is kept, and clashes with its own roll-up.** A crash during a write can leave one, and a
   report that reads both is refused. The kept file is the whole log, and not just what was skipped.
7. **Two easy mistakes in a logger make an archive slow.** If it never moves its start, loading 28,800
   entries takes 22 s. If its first entry starts at 0 and ends at today's clock, 8,334 questions about
   500,000 entries take 18 s, where they took 0.1 s.

### What's called proved
Each of these slips, made in a copy, passed `stet prove`. README.md now says that those parts are only
tested. I didn't run the tests on them.
- `ask` lists nothing as missing, sums another span, or gives the wrong start in a refusal.
- `add` drops some entries, or `read_log` reads only the start of a log.
- `roll_up` merges nothing, or refuses every step above 1.
- Some held intervals aren't given back when they're dropped.
- A writer's 175 KB histogram panics under the lock, on an ordinary batch.
- The checksum's bytes are written and read in another order than the format gives.

## 2027-01-09, a second review, at 3cef333
This looked where the first didn't. I found no wrong count, lost delay or panic in the package itself.
Both bugs are in what README.md tells a user, and the first is a wider case of the one above, which is
still there. Entries are written as they are above.

### What I tried
- A release, and a separate project that adds the package as README.md says. Its first example prints
  what's shown, and a caller's `uses` lists and `claim never allocates` hold. Confirming twice, editing a
  held interval or a window's sum, and calling `Roster` directly don't compile.
- Held intervals and writers passed between four threads through a shared value, in 80,000 units of
  work, some of which panicked. 1,600 recorders made on 40 threads, and 5,120 short threads, 256 at a
  time. Each delay came once, in its own recorder.
- `collect` and `hold` under each memory limit from 1 to 699 KB, with delays up to 2^62, with and without
  an interval given back, and with the result copied out of the unit. Nothing was lost or repeated.
- Each of 254 writers held its lock for 60 ms in turn. No other writer waited for it, and nor did another
  recorder's collector. Writers that never rest delayed a collection by up to 34 ms, or by 0.6 s if each
  of their batches was 1,000 stalls.
- README.md's logger on a real disk, for 3,000 rounds. Full files and deadlines failed 491, and 519 were
  stopped, by memory or by a cancel. The log answered with all 30,000 delays, and nothing missing.
- 400 runs of demo/minutes.stet that were killed, raced by a second run, or short of room. None lost data.
- 3,600 pushes to windows, and of their sums to other windows, with counts past 2^110. All matched plain
  sums.
- Loading 30 MB of tiny entries took 2 to 13 s, by how long their delays were. 10,000 writers joined in
  0.1 s, and 100,000 in 11 s. The benchmarks' times were up to about twice README.md's on this machine.

### Bug 1: loading the next day's log leaves days refused even if nothing ever failed
The first review's input needs a logger's retry. This one has none, so a cure that only deals with
retries would miss it. It's enough that a log's last entry and the next log's first end in one minute.

**Input.** Three logs, with no gap, overlap or retry.
1. a 0-65 {1}
2. a 65-75 {2}, a 75-125 {3}
3. a 125-180 {4}

A log doesn't show whether its last entry was confirmed, so follow README.md's "load that too". Roll up 1
with a copy of 2, then 2 with a copy of 3, and then 3. Load the three roll-ups, and ask about 0 to 180.

**The right answer** is `count=4 p50=2 p99=4 p99.9=4 max=4`, with nothing missing. The originals give
that, and README.md promises the same answer in whole steps. Rolling each log up alone gives it too.

**What happened.** Each run exited with 0, printed nothing and deleted its originals. The question is
then refused: "the entry of a that starts at 0 overlaps another". I also tried three full days of
10-second entries, whose logs change 5 s after midnight. Every day but the first was refused.

### Bug 2, a small one: collecting in a unit of work can need far more than "about 30 KB"
**Input.** One recorder has 5,000 writers, which record nothing. A second has one delay of 5. Call
`collector.hold().confirm()` on the second, in `tasks.isolated` with a memory limit of 100 KB.

**The right answer** is that it succeeds. README.md says that the unit "needs about 30 KB for collecting,
or 200 KB if a delay has outgrown its writer's histogram", and it gives costs for up to 16,000 writers.

**What happened.** It was stopped 100 times out of 100. The delay was kept for a later collector. The
least limit that worked was about 24 KB for up to 204 writers, 49 KB for 1,000 and 241 KB for 5,000. It
was 120 KB for four writers, beside another recorder's 5,000.

### For the owner to decide
I saw each of these, and neither gives a warning. They go on from the seven above.

8. **README.md's `figures` can lose an interval with no stop.** I served it as `GET /figures` by
   `router.read`, and recorded 100 delays. A `HEAD /figures`, as `curl -I` or a health check sends, got a
   200 with no body, and the next GET got `count=0`. So did the GET after a client that sent its request
   and hung up. README.md shows no route, and names only stops and the process ending as ways to lose an
   interval. Should it name these, and say which kind of route to use?
9. **One wrong reading of the clock can make a busy time look quiet.** README.md asks for "a clock that
   doesn't go back", but its logger uses `Clock.now()`, which can. With a fake clock, I logged one delay
   every 10 s from 0 to 600, and had only the first reading be an hour fast. Asking about 0 to 600 gave
   `count=0` with nothing missing, and all 60 delays were in the minute from 3,600. Should the example use
   a clock that can't go back, or say when its clock is behind its start?
