// Loads a day's logs from three sources and rolls them up, and checks the answers, the time and the
// memory.

import io
import latency { Archive, Entry, Interval, Recorder }
import /test/checks { check }

const seconds = 28_800

fn busy_second() -> Interval {
  with latency.Recording = latency.Memory {} {
    recorder = Recorder.new()
    writer = recorder.join(spacing: 10_000)
    for delay in 2000..=7994 by 6 { writer.record(delay) }
    writer.record(200_000)
    var collector = recorder.collector()
    collector.collect()
  }
}

fn log_of(source: Text, interval: Interval) -> List<u8> {
  var log = List<u8>()
  for second in 0..seconds {
    bytes = Entry(source, second, second + 1, interval).bytes()
    check(bytes.size < 1000, "an entry to take under 1 KB")
    log.extend(bytes)
  }

  log
}

fn peak_kilobytes() -> Int {
  status = io.read("/proc/self/status").utf8_lossy()
  line = status.lines().first_where(line => line.starts_with("VmHWM:"))
  line?.words().get(1)?.to_int() else panic("the status has the peak resident size")
}

fn within_ten_seconds(title: Str, work: fn()) {
  start = Clock.monotonic()
  work()
  elapsed = Clock.monotonic() - start
  Console.print("{title}: {elapsed}")
  check(elapsed < 10s, "{title} to take under 10 seconds")
}

fn sum_of(archive: Archive, start: Int, end: Int) -> Interval {
  answer = archive.ask(start, end) catch refusal { panic("{refusal}") }
  check(answer.missing.is_empty(), "nothing to be missing")
  answer.interval
}

fn check_day(archive: Archive) {
  day = sum_of(archive, 0, seconds)
  check("{day.raw}" == "count=86486400 p50=5023 p99=7967 p99.9=7999 max=200703", "the raw day")
  check(
    "{day.corrected()}" == "count=88128000 p50=5055 p99=100351 p99.9=190463 max=200703",
    "the corrected day",
  )
}

fn check_minutes(minutes: [Entry]) {
  check(minutes.size == 1440, "an entry for each source's minute")
  for minute in minutes {
    counts = minute.interval()
    check(counts.raw.total == 60_060 and counts.estimated.total == 1140, "a minute's samples")
  }

  log = minutes.flat_map(minute => minute.bytes())
  Console.print("{log.size} bytes once it's rolled up")
  check(log.size < 1_000_000, "the minutes to take under 1 MB")

  var archive = Archive.new()
  for entry in latency.read_log(log).entries { archive.add(entry) }
  check_day(archive)
}

fn main() {
  interval = busy_second()
  logs = ["gw-1", "gw-2", "gw-3"].map(source => log_of(source, interval))
  Console.print("{logs[0].size / seconds} bytes an entry")

  var archive = Archive.new()
  within_ten_seconds("loading and asking about the day", () => {
    for log in logs {
      for entry in latency.read_log(log).entries { archive.add(entry) }
    }

    check_day(archive)
  })

  // Logs get shipped twice, and in any order.
  within_ten_seconds("loading it again, backward", () => {
    for log in logs {
      for entry in reverse latency.read_log(log).entries { archive.add(entry) }
    }
  })

  within_ten_seconds("asking about each minute", () => {
    for start in 0..seconds by 60 {
      check(sum_of(archive, start, start + 60).raw.total == 180_180, "a minute's delays")
    }
  })

  var minutes = List<Entry>()
  within_ten_seconds("rolling up to the minute", () => {
    minutes = archive.roll_up(60) catch refusal { panic("{refusal}") }
  })

  check_minutes(minutes)

  Console.print("{peak_kilobytes() / 1000} MB at the peak")
  check(peak_kilobytes() * 1024 < 300_000_000, "the process to stay under 300 MB")
}
