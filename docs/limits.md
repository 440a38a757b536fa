# Limits
This page lists the ways in which figures can still be lost, repeated or misfiled, and the calls that
panic. It's about the examples in [README.md](../README.md), which explains the words that it uses.
[costs.md](costs.md) has the limits on time and memory.

## Collecting
A stop can still lose or repeat an interval at these instants, and all is lost if the process ends.
- **After it's final, and before your report has left.** In `figures`, that's from `confirm` until the
  server has sent the response. With `collect`, it's any time after the call returns.
- **After your report has left, and before `confirm`,** if you send it or push it to a shared window
  first. The next collection then repeats those delays. Choose the order by which harm is less.
- **Between `collect`'s last step and its return.** That step makes it final. If a CPU limit
  passes just then, Stet lets the call run for about 1 ms more, which is far longer than returning
  takes. But the interval is lost if that runs out first, or if the stop comes from another thread.

**A client that hangs up loses its interval too,** as does one that times out or whose connection breaks.
The server can't know that in time, so it confirms a report that nobody reads. If that matters, log the
intervals, and answer requests from the logs.

A unit of work may provide a `with latency.Recording` of its own, and `collect` both inside and outside
it. But Stet refuses one that calls `hold` on both sides, or `join` on both, with `provider-conflict`.
Give each side its own unit, or make both recorders under the outer `with`.

## Logging
The logger may be stopped before, during or after its write. It then tries again from the same start,
and its new entry replaces whatever it wrote. For that, make it the recorder's only collector, and give
it a clock that doesn't go back. A stop can still lose or repeat delays at these instants.
- **From `confirm` until the caller has stored the new start.** The next entry then has the old start,
  without the old delays. Usually the two clash, and questions about them are refused. But if it has at
  least as many in every bucket, it replaces the first, whose delays are silently lost. Don't move the
  start before `confirm` instead, since a stop in between would then have those delays counted twice.
- **When the process ends,** it loses what it hasn't written, and in a power cut what it hasn't synced.
  Start from the present after a restart, and never from an old start. That time then shows as missing.

The logger reads `Clock.now()`, which can jump. Its delays are then filed under the wrong times.
- **After a jump forward,** even for one reading, one entry covers the whole jump. A question that ends
  inside that entry gets none of its delays, and lists the time as counted later.
- **After a jump back,** or that one fast reading, entries are 1 ms long until the clock catches up. So
  all the delays until then are filed just after the latest time that it read, and nothing marks that.
- **A retry or a restart while the clock is behind** writes entries that overlap earlier ones. Questions
  that would count those are refused, unless one replaces the other.

## Rolling up
Days can only be rolled up apart if **none of a source's entries starts earlier than one in an earlier
day's logs.** The logger keeps to that through all its retries and stops, unless it's restarted while its
clock is behind its last entry's start. Other logs may not, such as two loggers' with one source, or one
that's copied into two days. An answer can then become a refusal, or a refusal an answer that lacks some
delays. So roll such days up together, from one folder.

- Keep the rolled-up log apart from any originals that remain. In one archive they clash, unless the
  original is replaced, and questions that would count them are refused.
- What `read_log` skipped isn't in the roll-up, and it may be entries of a later version. So the example
  keeps such a log, for you to look at.
- The example also keeps a log that has grown or changed since it was read, and prints its name and the
  size that it had. The roll-up has only that much of it. So save the bytes after those as a log of
  their own, which you can load beside the roll-up, and then delete the original.
- An entry that the logger appends after its log was deleted makes a new one. That stays in the folder,
  as does any other new log, and can be loaded beside the roll-up as it is. The run doesn't name it.

The logger's appends take the file's lock, so the example never deletes one of them that it hasn't read.
An entry can still be lost at these instants.
- **From the example's last look at a log until it's deleted,** if something that takes no lock adds to it
  or replaces it, as `>>` or a copy does. If that keeps the file open, it loses all that it writes later.
- **When you delete by hand,** as you have to if the example is stopped after its save. It hasn't yet
  named the logs that grew, so keep any that was modified since the run began.

## Panics
Each of these mistakes is a panic in the caller.
- A delay is negative, or a percentile is outside 0 to 100.
- A spacing, a window's length or a roll-up's step is below 1.
- A source or a pair of times breaks an entry's rules, in an entry or in a question.
- A recorder or its writer is used under another `with latency.Recording` than the one that made it.
- A held interval is confirmed or dropped under another `with`. It then stays held.

Adding up counts checks that there are fewer than 2^127 samples, and ends the process otherwise. A
question or a roll-up is refused before it gets that far.
