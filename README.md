# latency
This Stet package measures delays on many threads, such as the time that an exchange takes over each
order, and reports their percentiles without pausing those threads. Each thread records into its own
histogram, which allocates nothing. A collector swaps that for an empty one in a brief handshake, and
reads it while the thread carries on. What's collected can be saved to logs, added up across processes
later, and rolled up to save room when it's old.

## Adding it
Run `stet add PATH exchange/latency`, and put `may use tasks` below its entry in package.stet. It needs
that only to give each recorder a unique key.

Your build may print a note that begins with `counted:`, about guards in stalls.stet or row.stet. A guard
is a check at run time. These guards are proved never to fail, but a build doesn't use those proofs to
remove them. The [measured costs](docs/costs.md) include them, and there's nothing for you to change.

## Recording, collecting and reading percentiles
A *recorder* measures one kind of delay. Each thread joins it to get a *writer*, and records its delays
with that. A *collector* takes all that has been recorded since the last collection, as an *interval*.

Suppose that a thread sends an order every 1,000 ns, and waits for each. That pace is its *spacing*. A
*stall* is a delay so long that orders which were due meanwhile never got sent. Those would have been
slow too, so the measurements alone look better than they should. If you give a writer its spacing, it
estimates those hidden delays, and keeps them apart from the *raw* ones that it measured.

This whole program is also in demo/percentiles.stet.

```stet
import cores
import exchange/latency { Percent, Recorder, Window }

type SixPlaces = Decimal(6)

// Returns none unless the text is a number from 0 to 100, with at most six decimal places.
fn read_percent(text: Str) -> Percent? {
  number = try SixPlaces.read(text)
  if 0 <= number <= 100 { Percent.units(number.units) } else { none }
}

fn main() {
  with latency.Recording = latency.Memory {} {  // Provide this once, around all the threads.
    recorder = Recorder.new()
    cores.each(4, _ => {
      writer = recorder.join(spacing: 1000)  // This thread sends an order every 1,000 ns.
      for delay in 1..=200 { writer.record(delay) }
      writer.record(50_000)  // This stall kept 49 orders from being sent.
    })

    var collector = recorder.collector(), window = Window.new(60)
    interval = collector.collect()
    Console.print("{interval.raw}")
    Console.print("{interval.corrected()}")

    window.push(interval)
    if window.sum.raw.percentile(99.9) is some(bucket) {
      Console.print("p99.9 is from {bucket.low} to {bucket.high}")
    }

    if read_percent("99.5") is some(percent) and interval.raw.percentile(percent) is some(bucket) {
      Console.print("p99.5 is from {bucket.low} to {bucket.high}")
    }
  }
}
```

It prints these lines. The second includes the estimates.

```text
count=804 p50=101 p99=199 p99.9=50175 max=50175
count=1000 p50=125 p99=48127 p99.9=50175 max=50175
p99.9 is from 49920 to 50175
p99.5 is from 200 to 200
```

**Recording.** A delay is any Int from 0 up, in whichever unit you use. `writer.record_all(delays)` records
a batch more cheaply. A thread may join at any time, and leaves by dropping its writer. What it recorded
is still collected. A program can have several recorders, and should make a few and keep them.

**Collecting.** A collector can run while the threads do, as the one in demo/main.stet does. To try that,
run `stet build demo/main.stet -o tmp/demo`, and then tmp/demo. An interval has two histograms, `.raw`
and `.estimated`, and `.corrected()` returns their sum. A window keeps the latest intervals that you push,
which are 60 above, and its `.sum` is all of them as one interval.

**Estimates.** A delay `d` at spacing `s` adds the estimates `d - s`, `d - 2s` and so on, down to the last
that's at least `s`. So a delay below two spacings adds none, and nor does a writer that has no spacing.

**Percentiles.** A histogram counts delays in *buckets*. Each delay below 256 has its own, and above that a
bucket's ends differ by less than 1 part in 128. `histogram.percentile(99.9)` returns the bucket of the
smallest sample that 99.9% of them don't exceed, or none if there are no samples. Printing a histogram
gives the top of each percentile's bucket. You can also read its `.total`, list its `.buckets()` with
their counts, and `.add(other)` to merge another into it.

A `Percent` is an exact decimal and not a float. If you only know it at run time, make it as
`read_percent` does above. `Percent.units(n)` takes millionths, so 99.5 is `Percent.units(99_500_000)`.

## Collecting in a request
Stet runs each of a server's requests, and each call of `tasks.isolated`, as a *unit of work*. A unit is
*stopped* if it panics, or passes its limit on memory or CPU time. It then ends where it is, and the rest
of the program carries on.

If `collect` is stopped, it takes nothing. But once it returns, the interval is *final*, so a request
that's stopped while it writes its report would lose those delays. To avoid that, *hold* the interval,
and confirm it last. Keep the `with` outside the request, as around `http.serve`. This is from
demo/figures.stet.

```stet
fn figures(recorder: Recorder) -> http.Response {
  var collector = recorder.collector()
  held = collector.hold()
  response = http.text(200, "{held.interval().raw}")
  held.confirm()
  response
}

fn serve_figures(recorder: Recorder, port: net.Port) {
  http.serve("127.0.0.1", port, http.Config {}, auth.no_sign_in, http.json_errors, router => {
    router.write("POST /figures", (_: http.Anyone<http.NoLimit>) => figures(recorder))
  })
}
```

If a held interval is dropped unconfirmed, or its holder is stopped, it's given back. The next collection
then has all of it, along with what was recorded since. Until then no other collection has its delays,
and nobody waits for it. Several can be held at once, and be confirmed or given back in any order.

Take the figures with `curl -X POST http://127.0.0.1:8080/figures`. The route is a POST because each
request uses an interval up. A health check's HEAD or GET gets a 405, and takes nothing. Don't serve it by
`router.read("GET …")`, which also runs for a HEAD request, and throws the report away.

A client that hangs up still loses its interval, and so can a stop at
[a few instants](docs/limits.md#collecting).

## Logging intervals
Percentiles can't be averaged, but saved intervals add up exactly. So each process appends its intervals
to a *log*. An *entry* in a log is an interval with its start, its end and the name of its *source*, such
as the process. The package makes and reads the bytes, and you do the reading and writing of files. This
logger is from demo/history.stet.

```stet
const folder: Path = "tmp/logs"

fn append(path: Path, bytes: [u8]) {
  var log = io.open_appender(path)
  log.add(bytes)
  log.sync()
}

// Returns the next entry's start. If this fails or is stopped, call it again with the same start.
fn log_interval(recorder: Recorder, source: Source, start: Time) -> Time {
  var collector = recorder.collector()
  held = collector.hold()
  end = max(Clock.now().ms(), start + 1)
  append("{folder}/{source}.log", Entry(source, start, end, held.interval()).bytes())
  held.confirm()
  end
}
```

A source is 1 to 64 ASCII letters, digits, dots, dashes or underscores. Times are Ints from 0 up in any
unit, and the start has to be before the end. An entry gives these back as `.source`, `.start`, `.end`
and `.interval()`.

If the logger fails or is stopped, it tries again from the same start, and its new entry replaces
whatever it wrote. For that to work, make it the recorder's only collector, and give it a clock that
doesn't go back. Read [its limits](docs/limits.md#logging) before you rely on it.

## Asking about a span of time
An *archive* takes entries from any logs, in any order, at any time and any number of times. Neither it
nor reading a log needs a recorder or a `with`. This report is from demo/history.stet too.

```stet
fn report(start: Time, end: Time) {
  var archive = Archive.new()
  for name in io.list_names(folder) {
    log = latency.read_log(io.read("{folder}/{name}"))
    for entry in log.entries { archive.add(entry) }
    for part in log.skipped {
      Console.print("{name}: skipped {part.length} at {part.offset}")
    }
  }

  answer = archive.ask(start, end)
  Console.print("{answer.interval.raw}")
  for gap in answer.missing {
    Console.print("{gap.source}: missing {gap.start} to {gap.end}")
  }

  for later in answer.counted_later {
    Console.print("{later.source}: counted later {later.start} to {later.end}")
  }
}
```

`read_log` returns every whole entry in order, and lists each stretch of damaged bytes that it skipped.
`archive.ask(start, end)` adds up the entries that end after `start`, and no later than `end`. To ask
about one source, pass its name as a third argument. An answer has three parts.
- `answer.interval` is the sum.
- `answer.missing` lists each stretch that a source's entries don't cover, by source and then by time.
- `answer.counted_later` lists each stretch that's covered by entries that end after the span, even empty
  ones. Their delays aren't in the sum. A source has at most one, which runs to the span's end.

Each instant of a source's span is in a summed entry, or missing, or counted later, and only one of
those. So `count=0` only means a quiet time if both lists are empty.

**A question about all sources can't list one that has no readable entry,** since the archive has never
heard of it. That happens if its log is absent, or all its entries are damaged. So ask by name about each
source that you expect, and the whole span is then listed as missing.

An entry *replaces* another that has the same source and start, if it ends no earlier and has at least its
count in every bucket, raw and estimated. Two that remain *clash* if they have the same source and their
times overlap, since their delays might be counted twice. `ask` fails with `:clash(source, start)` for the
first clashing entry that its sum would include, or else with `:too_many_samples` if the sum would have
2^127 samples or more in all.

## Rolling old logs up
`archive.roll_up(step)` returns the archive's counts in fewer entries, by source in byte order and then
by start, and leaves the archive as it was. You write those as a log, and then delete the originals.
This is from demo/minutes.stet, whose times are in milliseconds.

```stet
data ReadLog { name: Text, stat: io.Stat, is_whole: Bool }

fn roll_up_day(day: Path, rolled: Path) {
  claim before io.remove(_, _) { io.save_new returned _ }

  var archive = Archive.new(), logs = List<ReadLog>()
  for name in io.list_names(day) { logs.push(read_into(edit archive, day, name)) }
  save_minutes(archive, rolled)
  for log in logs { delete_if_all_saved(day, log) }
}

fn read_into(edit archive: Archive, day: Path, name: Str) -> ReadLog {
  file = open_locked("{day}/{name}")
  stat = file.stat()
  log = latency.read_log(file.read_all())
  for entry in log.entries { archive.add(entry) }

  // Damage is reported now, so that it's seen even if the save fails.
  is_whole = log.skipped.is_empty()
  if not is_whole { Console.print("{name}: kept, since some of it was skipped") }
  ReadLog { name, stat, is_whole }
}

// This fails if the file exists. Some originals may be gone already, and saving over an earlier
// roll-up would lose them.
fn save_minutes(archive: Archive, rolled: Path) {
  minutes = archive.roll_up(60_000, keep_ends: true)
  io.save_new(rolled, minutes.flat_map(entry => entry.bytes()))
}

// Keeps a log that has anything which isn't in the roll-up.
fn delete_if_all_saved(day: Path, log: ReadLog) {
  path: Path = "{day}/{log.name}"
  locked = open_locked(path)
  has_changed = io.stat(path) != log.stat
  if has_changed {
    Console.print("{log.name}: kept, since it has changed. Its size was {log.stat.size}")
  }

  if log.is_whole and not has_changed { io.remove(path) }
  drop(locked)  // Any sooner, and an entry could be appended after the check, and be deleted.
}

// The logger can't append until the file that this returns is dropped.
fn open_locked(path: Path) -> io.File {
  file = io.open(path)
  file.lock(shared: true)
  file
}
```

The step is an Int from 1 up, in the entries' unit. Steps are counted from time 0, and an entry belongs
to the one that it ends in. So with a step of 60, the first has those that end at 1 to 60. A source's
entries in a step become one, from their earliest start to their latest end, with the sum of their
counts. No entry is split. There are two exceptions, so that bad figures never look like good ones.
- **Nothing is merged across a gap,** so that time is still listed as missing.
- **An entry that clashes comes back as it was,** so questions about it are still refused.

The call fails with `:too_many_samples` if an entry that it would return has 2^127 samples or more in all.

A question that starts and ends on multiples of the step gets the same answer as before. **A shorter
question gets all of a merged entry, or none of it,** by where that ends. If 0 to 60 is now one entry,
asking about 59 to 60 gives the whole minute. Asking about 0 to 59 gives no delays, and lists all of it
as counted later. An entry doesn't say that it was rolled up, so it's up to you to ask about old days in
whole steps.

**Roll up one day at a time, in any order,** each with just its own logs. `keep_ends: true` leaves each
source's first and last entries as they were, so that a logger's retry in another day's log still
replaces what it should, and a clash with one still shows. That costs a source at most two more entries.
Whichever days you've rolled up, a question in whole steps gets the answer or the refusal that the
originals give. Leave `keep_ends` out only if the archive has all the entries that there will ever be.

Days can only be rolled up apart if none of a source's entries starts earlier than one in an earlier day's
logs. Read [the limits of rolling up](docs/limits.md#rolling-up) before you delete anything. They also
say what to do with a log that the example keeps.

## What's proved
A proof covers every input, and each one here is about the code that runs. Where a rule is proved in
parts, each step is proved by itself, and it's only tested that the steps are joined up rightly.

**Each delay is in exactly one final interval.** This is proved in parts. A writer's histogram is kept in
a slot, called its *place*. Collecting moves its counts to the recorder's *ledger*, where they stay until
their interval is final.
- `record` and `record_all` count their delays in exactly one histogram. That's the writer's own, or if
  it has no room, the one that the recorder's writers share, which refuses nothing. A batch isn't split.
- A delay that a place has counted is in one final interval, or else is still in the place or the
  ledger, once. That holds in whatever order threads run, and wherever a collector stops.
- Holding takes all of a recorder's counts in the ledger that aren't held already. Giving back returns
  them all, and neither that nor confirming touches another held interval.
- `collect` has the ledger offer it the same counts, copies them, and then accepts the offer. That takes
  out just what it copied, or nothing if another collector has since taken the offer over.
- `collect` and `hold` first visit every place that the recorder lists, and the shared histogram. They
  swap in only empty spares, and a place keeps its counts until the ledger has them. `hold` returns just
  what it holds. `collect` returns just what it accepted, or an empty interval if no offer is left.
- `join` gives a writer a place that the recorder lists, and places stay listed. A place that one writer
  has left goes to just one other, and keeps its counts.

The proofs trust Stet's locks, and that it never stops a step halfway. These are only tested: that an
interval is given back when it's dropped or its holder is stopped, that `collect` can't be stopped after
it accepts (but for the instant that docs/limits.md names), that dropping a writer frees its place, and
that two recorders are never taken for the same one.

**Percentiles.** If a histogram has counted some delays, the bucket that it reports for a percentile
contains their true percentile. `buckets()` lists each bucket that has samples, in order, with its count.

**Estimates.**
- The raw counts gain the recorded delays and nothing else, whatever the spacing.
- A delay `d` at spacing `s` adds exactly the estimates `d - s`, `d - 2s` and so on, down to the last
  that's at least `s`. One that's within the spacing adds none, even in a batch that has a stall.
- No estimate is in a higher bucket than its stall, and the corrected view is the raw counts plus the
  estimates.

**Windows.** A push keeps exactly the latest intervals, in their order, and the window's counts are the
sums of theirs.

**Entries and logs.**
- An entry's bytes depend only on its source, its times and its counts. They read back with just those,
  whatever the counts are, with raw counts and estimates apart.
- Reading any bytes ends without a panic. Each whole entry is returned, whatever is around it, and none
  of its bytes is listed as skipped.

These are only tested: that the bytes follow docs/format.md, that `read_log` gives the proved reader
the whole log, that entries come in the log's order, that nothing else is returned, that all the rest is
listed as skipped, and that a changed byte is detected.

**The archive.** This is proved in parts, and nothing is proved of what `add` keeps or `ask` returns as a
whole. These are the steps that they use.
- Keeping a source's entries keeps just those that no other replaces, and one of any that are equal.
  Which those are doesn't depend on the order in which they arrive, or how often.
- Searching a source's entries finds each that overlaps the span, or overlaps one that ends in it.
- Adding up gives exactly the raw counts and the estimates of the entries found that end in the span.
  For the same entries, two spans that meet add up to the whole.
- Adding up is refused if one of those entries clashes, or else if the sum would have 2^127 samples or
  more. It's never refused otherwise.
- Looking for gaps gives just the times that none of the entries found covers, in order and unbroken.
- Listing gives each source just those times as missing. It gives as counted later just the times that
  are covered by an entry found that ends after the span. Each instant of the span is in one of the
  lists or in a summed entry, and in only one of the three.

So these are only tested: that `add` passes every entry to its own source, that `ask` uses the span and
the sources that you gave, that it finds no entry twice, that both lists are in order and break no
stretch in two, and that a refusal names the right entry.

**Rolling up.** In any span of whole steps, each source's returned entries have exactly the raw counts
and the estimates of its entries in the archive. The call can't change the archive, and a clash never
refuses it. The rest is proved in parts, of the code that merges one source's entries.
- No gap is hidden or made, and each entry that clashes comes back unchanged. With `keep_ends`, so do
  the first and the last.
- The number of entries falls by one for each two others that meet and end in the same step.
- No entry that's returned has 2^127 samples or more, and merging is refused only if one would.

These are only tested: that `roll_up` gives that code your arguments and each entry once, even an empty
one, that it returns what was merged, in order, and refuses nothing else, that merging makes no new clash,
and that days which are rolled up apart get the originals' answers.

**Recording isn't held up.**
- Saving, reading and the archive take none of the package's locks.
- `record` and `record_all` never allocate or free. The compiler checks this in the package's own demo
  and benchmarks. To have it checked in your program, put `claim never allocates` on a caller.
- A collector only takes a lock that recording takes to find a histogram, swap it or let go of it. The
  compiler refuses any edit that has it read, compare or copy one there. It also checks that no lock is
  held in between, or while an interval is held.
- A panic under that lock would end the process. Counting in a writer's 20 KB histogram never panics,
  and swapping doesn't before 2^63 swaps. A 175 KB one should only panic after 2^64 delays in one
  interval, but that isn't proved.

A writer can still wait while a swap allocates its one small cell, while Stet copies the spare in a unit
of work, or for another writer that shares its lock. No claim or test limits how long those take.

**Overflow.** It's only tested that a question or a roll-up is refused before its sum can overflow.

## What's only tested, or checked as it runs
- Threads join, record and leave while two collectors run, both in simulated orders and on real threads
  with 24 million delays (test/threads.stet). Every delay has to turn up exactly once.
  test/overflow.stet does the same for delays that outgrow a writer's histogram, and another test takes
  writers past 2^32 - 1 delays in one interval.
- Collections are stopped before each of their steps, and while other collectors race them.
  test/stopped.stet stops them by real limits on memory and CPU time, and checks that 10,000 stops
  don't grow the process. test/holding.stet confirms and gives back intervals on real threads.
  test/own_memory.stet collects from two memories in one unit of work.
- What a collection allocates is compared with and without other recorders' writers.
- test/locked_reading.sh checks that four edits which could read counts under a lock are refused.
  test/locked_allocation.sh has the compiler check that a swap never frees, and allocates nothing but
  its cell, which is tested to take at most 64 bytes.
- Writers that are there together never share a place, and the first 255 places ask for a lock
  each. That they get one is only measured, since Stet promises it for at most 128.
- Estimates, percentiles and windows are compared with plain lists of samples (model.tests), and with
  a plain count for each bucket (plain.tests). `record_all` is compared with `record`.
- Every answer of small random archives is compared with a plain one's (plain_archive.tests). The logger
  above runs on a disk that fails, and test/archived_day.sh checks bench/archive.stet's time and memory.
- Roll-ups of small random logs are compared with a plain archive's, and their answers with the
  originals'. The example of a roll-up runs on a disk that fails, and the script above times a full day's.
  It also rolls up every choice of a random logger's days, with its retries, stops and wrong clocks,
  and runs while a logger appends.
- The example of a request is sent each kind of request, and only its POST takes an interval.
- What a histogram prints is only tested. So is that a writer gets a full histogram at the next
  collection if it has outgrown its own, and never otherwise.
- Collecting checks on every call that each listed place has a histogram, and adding up counts checks
  that there are fewer than 2^127 samples.

## Where to read more
- [docs/limits.md](docs/limits.md) lists each way to lose or repeat figures, and each mistake that panics.
- [docs/costs.md](docs/costs.md) gives the time and memory that each call takes.
- [docs/format.md](docs/format.md) describes a log's bytes.
- [NOTES.md](NOTES.md) has the rules that any change to the package has to keep.
