# What it costs
[README.md](../README.md) explains the words that this page uses. A *place* is the slot where a writer's
histogram is kept.

## Recording and collecting
bench/day.stet is a trading day, with three busy writers, 201 quiet ones, and four windows of 600
intervals that are read every 10 ms. bench/main.stet has only three writers. Built by `stet build`,
they measured these on a shared 4-core AMD EPYC, where times vary by a tenth or more.

| | Cost |
|-|-|
| In the day, `record` and drawing the delay | 24 ns |
| In the day, collecting, pushing and reading all four kinds | 0.4 ms |
| In the day, the whole process's peak memory | 10 MB |
| `record`, with a collection every 100 ms | 21 ns |
| `record`, with a collector that never rests | 29 ns |
| `record_all`, for each delay in a batch of 100 | 1.5 ns |
| `collect`, with three busy writers | 0.04 to 0.07 ms |

- The handshake is a lock, so that callers needn't trust the package. That's all but about 2 ns of
  `record`, and it means that recording isn't wait-free. The collector takes the lock to swap a pointer,
  and again to let go of the old one. A writer can wait for those, but never for the reading. Give the
  collector a core of its own, since a writer waits for milliseconds if the system suspends the collector
  just then.
- There are 255 locks for writers. A recorder keeps a place for as many writers as it has ever had at
  once, and past 255 places in all the recorders, some share a lock, even if most are vacant. A writer
  that shares one can wait for several of the other's calls in a row.
- Make a few recorders, and keep them. None is freed until the `with` ends, and each slows the others'
  `join`, leaving and `collect`. Beside 2,000 recorders of 8 writers, a join and leave take 13 us.
- `collect` and `hold` take about 0.6 us for each writer that has recorded, or 2 us in a request or
  another unit of work, and 30 us for one with a 175 KB histogram. Giving an interval back takes 2 to
  30 us. All collectors take turns at one lock to add up counts, which no writer ever takes.
- In a unit of work, Stet copies the empty spare while the writer's lock is held, so a writer can wait
  a microsecond longer, or several for a 175 KB one. The unit needs about 30 KB for collecting, or
  200 KB if a delay has outgrown its writer's histogram, and `collect` needs room for its result. Add 25
  bytes for each writer that the recorder has ever had at once, so 5,000 need about 150 KB in all. Other
  recorders' writers add nothing. Under a lower limit it's stopped each time, and the delays wait for
  another collector.
- Recording a stall takes a step for each bucket that gains estimates, which is at most 7,296. It
  takes twice as many if the estimates might not fit, as in a large batch, since they're tried first.
- A writer takes 20 KB, a collector 20 KB, and a recorder 195 KB once it's in use. A writer's is reused
  after it leaves, and is freed when the `with` ends. An interval takes 1 KB for each doubling up to its
  longest delay, in each view. In a window it's packed, and takes about 1 KB in the trading day.
- However many stops there are, they leave at most two intervals in a recorder, and one more histogram
  in a place, until the next collection.
- A writer's 20 KB holds delays below 2^32, and in one interval 2^32 - 1 of them, with 65,535
  estimates in a bucket. Anything more is counted just as exactly in the recorder's 175 KB, but
  writers take turns at that, and three that do nothing else take 370 ns a delay. The next collection
  ends that, by giving the writer 175 KB of its own. The collector then keeps a spare of that size.

## Logs and archives
bench/archive.stet has three sources that each log 28,800 entries, with 1,001 delays in each.

| | Cost |
|-|-|
| One of those entries | 349 bytes, and about 2 us to save |
| Reading the three logs into an archive, and asking about the whole day | 1.3 s |
| Asking about a minute | 1 ms |
| Rolling the day up to 1,440 minutes, which take 866 KB | 0.5 s |
| The whole process's peak memory, with the 30 MB of logs | 87 MB |

- An empty entry takes 20 bytes, or more with a longer source or later times. A used bucket adds a byte
  for each six bits of its count, and a run of empty ones 2 to 4 bytes.
- An archive keeps counts as they were in the log, and about 100 bytes more for each entry. It drops
  those that are replaced. `read_log` takes time in proportion to its bytes, whatever they are.
- A roll-up goes through each entry's counts once, and holds all the entries that it returns in memory.
- A question takes about 6 us for each of those entries that it sums. It also looks at the times of those
  that start before the span by up to twice their source's longest entry, at about 20 ns each.
- Adding an entry compares it with each that has the same source and start, and only those that clash
  pile up there. 5,000 of them take 0.6 s in all, and twice as many take four times as long.
