// Times an exchange's trading day, which is the load that the package is tuned for. Three threads
// trade, each with one busy writer and a share of the quiet ones, while a fourth reports. The day
// is repeated until the windows have rolled. It needs four cores.

import cores
import latency { Collector, Delay, Histogram, Interval, Percent, Recorder, Window, Writer }
import random { Rng }
import tasks

const traders = 3
const kinds = 4
const spacing = 10_000
const stays_per_day = 100
const orders_per_stay = 1_000_000
const orders_per_look = 1000  // How often a trader looks at the clock.

const quiet_per_trader = 67
const quiet_tick = 100us  // A quiet writer averages one delay in each.
const batch_size = 25

const report_every = 10ms
const window_length = 600
const least_rounds = window_length + 100
const percents: List<Percent> = [50, 99, 99.9, 100]

type Progress { rounds: Int = 0, finished: Int = 0, recorded: Int = 0 }

fn Progress.add_round(edit self) { @rounds += 1 }

fn Progress.has_rolled(self) -> Bool { @rounds >= least_rounds }

fn Progress.finish(edit self, recorded: Int) {
  @finished += 1
  @recorded += recorded
}

// How many delays were recorded in all, once every trader has finished.
fn Progress.final_count(self) -> Int? {
  if @finished == traders { @recorded } else { none }
}

locked port Run = Progress { add_round, has_rolled, finish, final_count }

// One draw decides both the sort of delay and its length, so that drawing costs little.
inline fn next_delay(edit rng: Rng) -> Delay {
  bits = rng.next()
  sort = (Int(bits >> 32) * 100_000) >> 32
  longest = if sort >= 1000 { 8000 } else if sort > 0 { 200_000 } else { 50_000_000 }
  2000 + ((Int(u32.wrap(bits)) * (longest - 2000)) >> 32)
}

type Quiet {
  writers: List<Writer>,
  rng: Rng,
  due: MonotonicTime,
  ticks: Int = 0,
  recorded: Int = 0,
}

// One writer in five saves its delays up for a batch.
fn Quiet.catch_up(edit self) {
  now = Clock.monotonic()
  while @due <= now {
    for at, writer in @writers {
      if at % 5 != 0 {
        writer.record(next_delay(edit @rng))
        @recorded += 1
      } else if (@ticks + at) % batch_size == 0 {
        var batch = [Delay(0); batch_size]
        for edit delay in batch { delay = next_delay(edit @rng) }
        writer.record_all(batch)
        @recorded += batch_size
      }
    }

    @ticks += 1
    @due += quiet_tick
  }
}

fn trade_one_stay(recorder: Recorder, edit rng: Rng, edit quiet: Quiet) {
  writer = recorder.join(spacing)
  for _ in 0..orders_per_stay by orders_per_look {
    for _ in 0..orders_per_look { writer.record(next_delay(edit rng)) }
    quiet.catch_up()
  }
}

fn trade(recorders: [Recorder], trader: Int) {
  writers = List.filled_by(quiet_per_trader, at => recorders[(trader + at) % kinds].join(spacing))
  start = Clock.monotonic()
  var quiet = Quiet { writers, rng: random.stream(1, trader), due: start }
  var rng = random.stream(2, trader), orders = 0
  while not Run.has_rolled() {
    for _ in 0..stays_per_day { trade_one_stay(recorders[0], edit rng, edit quiet) }
    orders += stays_per_day * orders_per_stay
  }

  nanoseconds = (Clock.monotonic() - start).float_seconds() * 1e9 / F64(orders)
  Console.print("trader {trader}: {nanoseconds.to_fixed(2)} ns for each of {orders} orders")
  Run.finish(orders + quiet.recorded)
}

type Kind { collector: Collector, window: Window = Window.new(window_length) }

// Adds up the figures that a report would show.
fn figures_of(histogram: Histogram) -> Int {
  percents.sum(percent => histogram.percentile(percent)?.high else 0)
}

fn read_both_views(interval: Interval) -> Int {
  figures_of(interval.raw) + figures_of(interval.corrected())
}

fn report(recorders: [Recorder]) {
  var all_kinds = recorders.map(recorder => Kind { collector: recorder.collector() })
  var due = Clock.monotonic(), busy = 0s, rounds = 0, collected = i128(0), figures = 0
  loop {
    due += report_every
    if tasks.sleep(due - Clock.monotonic()) is not :woke { return }
    final_count = Run.final_count()
    start = Clock.monotonic()
    for edit kind in all_kinds {
      interval = kind.collector.collect()
      collected += interval.raw.total
      figures += read_both_views(interval)
      kind.window.push(interval)
      figures += read_both_views(kind.window.sum)
    }

    busy += Clock.monotonic() - start
    rounds += 1
    Run.add_round()
    recorded = final_count else continue
    if collected != recorded {
      panic("{recorded} delays were recorded, and {collected} collected")
    }

    Console.print("reporter: {(busy / rounds).micros()} us for each of {rounds} rounds")
    Console.print("mean figure: {figures / (rounds * kinds * 4 * percents.size)} ns")
    return
  }
}

fn main() {
  with latency.Recording = latency.Memory {}, Run = Progress {} {
    recorders = List.filled_by(kinds, _ => Recorder.new())
    cores.each(traders + 1, thread => {
      if thread < traders { trade(recorders, thread) } else { report(recorders) }
    })
  }
}
