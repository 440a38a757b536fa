// Two gateways log their delays to tmp/logs, and a report then reads every log that's there. Times
// are in milliseconds since 1970. README.md shows the logger and the report.

import io
import latency { Archive, Entry, Recorder, Source, Time }
import tasks

const folder: Path = "tmp/logs"

fn append(path: Path, bytes: [u8]) {
  var log = io.open_appender(path)
  log.add(bytes)
  log.sync()
}

// Returns the next entry's start. If this fails or is stopped, call it again with the same start.
fn log_interval(recorder: Recorder, source: Source, start: Time) -> Time {
  var collector = recorder.collector()
  held = collector.hold()
  end = max(Clock.now().ms(), start + 1)
  append("{folder}/{source}.log", Entry(source, start, end, held.interval()).bytes())
  held.confirm()
  end
}

fn report(start: Time, end: Time) {
  var archive = Archive.new()
  for name in io.list_names(folder) {
    log = latency.read_log(io.read("{folder}/{name}"))
    for entry in log.entries { archive.add(entry) }
    for part in log.skipped {
      Console.print("{name}: skipped {part.length} at {part.offset}")
    }
  }

  answer = archive.ask(start, end)
  Console.print("{answer.interval.raw}")
  for gap in answer.missing {
    Console.print("{gap.source}: missing {gap.start} to {gap.end}")
  }

  for later in answer.counted_later {
    Console.print("{later.source}: counted later {later.start} to {later.end}")
  }
}

fn run_gateway(source: Source, delay: latency.Delay) {
  recorder = Recorder.new()
  writer = recorder.join()
  var start = Clock.now().ms()
  for _ in 0..3 {
    for _ in 0..1000 { writer.record(delay) }
    _ = tasks.sleep(100ms)
    start = log_interval(recorder, source, start) catch e {
      Log.line("{source} will try again: {e}")
      start
    }
  }
}

fn main() {
  io.make_folders(folder)
  start = Clock.now().ms()
  with latency.Recording = latency.Memory {} {
    run_gateway("gw-1", 100)
    run_gateway("gw-2", 50_000)
  }

  report(start, Clock.now().ms())
}
