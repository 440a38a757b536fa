// Does everything both to the package and to plain.tests's model, and compares each report.

import ./buckets { Delay }
import ./latency { Collector, Recorder, Writer, spacing_of }
import ./plain
import ./window { Window }

pub type Twins {
  pub recorder: Recorder,
  pub collector: Collector,
  window: Window,
  pub pending: plain.Views = plain.Views {},
  past: List<plain.Views> = [],
}

const window_length = 2

pub fn Twins.new() -> Twins {
  recorder = Recorder.new()
  Twins { recorder, collector: recorder.collector(), window: Window.new(window_length) }
}

pub fn Twins.record(edit self, writer: Writer, delay: Delay) {
  writer.record(delay)
  @pending.record(delay, spacing_of(writer))
}

pub fn Twins.record_all(edit self, writer: Writer, delays: [Delay]) {
  writer.record_all(delays)
  for delay in delays { @pending.record(delay, spacing_of(writer)) }
}

pub fn Twins.compare(edit self) {
  interval = @collector.collect()
  expect @pending.agrees_with(interval)

  @window.push(interval)
  @past.push(replace(edit @pending, plain.Views {}))
  expect plain.sum_of(@past.last_items(window_length)).agrees_with(@window.sum)
}
