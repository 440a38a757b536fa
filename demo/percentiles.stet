// Four threads record delays, and a collector then reads their percentiles. README.md shows this.

import cores
import latency { Percent, Recorder, Window }

type SixPlaces = Decimal(6)

// Returns none unless the text is a number from 0 to 100, with at most six decimal places.
fn read_percent(text: Str) -> Percent? {
  number = try SixPlaces.read(text)
  if 0 <= number <= 100 { Percent.units(number.units) } else { none }
}

fn main() {
  with latency.Recording = latency.Memory {} {  // Provide this once, around all the threads.
    recorder = Recorder.new()
    cores.each(4, _ => {
      writer = recorder.join(spacing: 1000)  // This thread sends an order every 1,000 ns.
      for delay in 1..=200 { writer.record(delay) }
      writer.record(50_000)  // This stall kept 49 orders from being sent.
    })

    var collector = recorder.collector(), window = Window.new(60)
    interval = collector.collect()
    Console.print("{interval.raw}")
    Console.print("{interval.corrected()}")

    window.push(interval)
    if window.sum.raw.percentile(99.9) is some(bucket) {
      Console.print("p99.9 is from {bucket.low} to {bucket.high}")
    }

    if read_percent("99.5") is some(percent) and interval.raw.percentile(percent) is some(bucket) {
      Console.print("p99.5 is from {bucket.low} to {bucket.high}")
    }
  }
}
