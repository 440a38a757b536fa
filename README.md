# latency
A Stet package that measures delays on many threads, and reports their percentiles without stopping
those threads. Each thread records into its own histogram. A collector swaps that for an empty spare
in a brief handshake, and then reads it while the thread carries on.

## Using it
Add it with `stet add PATH exchange/latency`, and put `may use tasks` below its entry in
package.stet. It needs that only to give each recorder a unique key.

```stet
import cores
import exchange/latency { Recorder, Window }

fn main() {
  with latency.Recording = latency.Memory {} {  // Once, around all the threads.
    recorder = Recorder.new()
    cores.each(4, _ => {
      writer = recorder.join(spacing: 1000)  // This thread sends an order every 1,000 ns.
      for delay in 1..=200 { writer.record(delay) }
      writer.record(50_000)  // A stall.
    })

    // A collector can also run while the threads do, as the demo's does.
    var collector = recorder.collector(), window = Window.new(60)
    interval = collector.collect()
    Console.print("{interval.raw}")          // count=804 p50=101 p99=199 p99.9=50175 max=50175
    Console.print("{interval.corrected()}")  // count=1000 p50=125 p99=48127 p99.9=50175 max=50175

    window.push(interval)
    if window.sum.raw.percentile(99.9) is some(bucket) {
      Console.print("{bucket.low} to {bucket.high}")  // 49920 to 50175
    }
  }
}
```

| Call | What it does |
|-|-|
| `Recorder.new()` | Makes a recorder for one kind of delay. A program can have several. |
| `recorder.join(spacing)` | Returns a writer, at any time. Dropping it leaves. With no spacing, it estimates nothing. |
| `writer.record(delay)`, `record_all(delays)` | Counts any Int from 0 up, in whichever unit you use. |
| `collector.collect()` | Returns an `Interval` with all that hasn't been collected yet. |
| `interval.raw`, `.estimated`, `.corrected()` | Histograms of what was measured, what stalls hid, and both. |
| `histogram.percentile(99.9)` | Returns the bucket of the smallest sample that 99.9% don't exceed, or none if it's empty. |
| `histogram.total`, `.buckets()`, `.add(other)` | Counts, lists and merges samples. Printing a histogram gives the tops of four buckets. |
| `Window.new(n)`, `.push(interval)`, `.sum` | Keeps the latest `n` intervals, and their sum as one `Interval`. |

Delays below 256 are exact, and above that a bucket's ends differ by less than 1 part in 128. A delay
`d` at spacing `s` adds the estimates `d - s`, `d - 2s` and so on, down to the last that's at least `s`.

demo/main.stet is an exchange whose threads come and go. Build it with
`stet build demo/main.stet -o tmp/demo`, and run tmp/demo.

## What it costs
bench/main.stet, built in the same way, measured these with three writers on a 4-core AMD EPYC.

| | Time |
|-|-|
| `record`, with a collection every 100 ms | 21 ns |
| `record`, with a collector that never rests | 25 ns |
| `record_all`, for each delay in a batch of 100 | 1.6 ns |
| `collect` | about 0.1 ms |

- The handshake is a lock that the collector holds for a swap of two pointers. A writer can wait for
  that swap, but never for the reading. Past 128 writers, some also share a lock with each other.
- Collect on a thread of your own. In a server's request or another unit of work, Stet copies what's
  swapped, which takes microseconds, and if the unit is stopped its interval is lost with it.
- Recording a stall takes a step for each bucket that gains estimates, which is at most 7,296.
- Each writer and collector takes 175 KB. A writer's is reused after it leaves, and is freed when the
  `with` ends.

## What's proved
- If a histogram has counted some delays, the bucket that it reports for a percentile contains their
  true percentile.
- When one writer's histogram is swapped and drained, the raw counts are exactly the delays given to
  `record` since the last swap, whatever the spacing. Nothing is left over, and no other writer's
  histogram changes. That the lock keeps these steps apart, and that `collect` visits every writer, is
  only tested.
- `record` adds estimates only for a delay that's longer than the spacing. Which ones it adds is only
  tested.
- The corrected view is the raw counts plus the estimates.
- A window's counts are the sums of its latest intervals' counts.
- `record` and `record_all` never allocate.

## What's tested or checked
- Threads join, record and leave while two collectors run, both in simulated orders and on real threads
  with 24 million delays (test/threads.stet). Every delay has to turn up exactly once.
- Estimates, percentiles and windows are compared with plain lists of samples (model.tests), and
  `record_all` is compared with `record`.
- A negative delay, a spacing or window below 1, a percentile outside 0 to 100, or a recorder that's
  used under another `with` is a panic in the caller.
