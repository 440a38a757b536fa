// Stops real collections by real limits, and checks that no delay is lost or repeated, and that
// memory doesn't grow.

import io
import latency { Count, Interval, Recorder }
import tasks { Limits, StopReport }
import ./checks { check }

// Callers write this `uses` list, so this checks that `collect` needs no other port.
fn next_interval(recorder: Recorder) -> Interval uses latency.Roster, latency.Lanes {
  var collector = recorder.collector()
  collector.collect()
}

fn collect_within(recorder: Recorder, memory: Int) -> Count? {
  tasks.isolated(
    limits: Limits { memory },
    () => next_interval(recorder).raw.total,
  ) catch StopReport(_) {
    none
  }
}

fn stop_at_each_memory_limit() {
  var stops = 0
  for kilobytes in 1..=400 {
    with latency.Recording = latency.Memory {} {
      recorder = Recorder.new()
      for writer in List.filled_by(4, _ => recorder.join(spacing: 1000)) {
        for order in 1..=100 { writer.record(order * 1000) }
      }

      total = collect_within(recorder, kilobytes << 10)
      later = next_interval(recorder)
      if total is none {
        stops += 1
        check("{later.raw}" == "count=400 p50=50175 p99=99327 p99.9=100351 max=100351", "all 400")
        check(later.estimated.total == 19_800, "all the estimates")
      } else {
        check(total == 400 and later.corrected().total == 0, "400 delays, once")
      }
    }
  }

  check(0 < stops < 400, "some collections to be stopped, and some not")
}

// Returns how many kilobytes a unit with a limit of 100 can go on to allocate after this step.
fn room_after(step: concurrent fn()) -> Int {
  var kilobytes = 0
  loop {
    _ = tasks.isolated(limits: Limits { memory: 100_000 }, () => {
      step()
      List.filled_by(kilobytes + 1, _ => List.filled(1000, u8(1))).size
    }) catch StopReport(_) {
      return kilobytes
    }

    kilobytes += 1
  }
}

// Stet lets a unit that has held an interval run on past a limit, by up to 32 KB or 1 ms. `collect`
// needs that too, to return what it has taken. Only the allowance of memory can be measured.
fn run_on_after_collecting() {
  with latency.Recording = latency.Memory {} {
    recorder = Recorder.new()
    after_collecting = room_after(() => _ = next_interval(recorder))
    after_holding = room_after(() => {
      var collector = recorder.collector()
      collector.hold().confirm()
    })

    check(after_collecting >= after_holding - 4, "a collector to run on as a holder does")
  }
}

type Side = recorded | collected

// A cleanup that's interrupted runs again, so each note gives a total so far.
type Totals { recorded: Count = 0, collected: Count = 0 }

fn Totals.note(edit self, side: Side, total: Count) {
  if side is :recorded { @recorded = total } else { @collected = total }
}

fn Totals.uncollected(self) -> i128 { @recorded - @collected }

locked port Run = Totals { note, uncollected }

// A limit would stop a plain call of Run. This gets there if the call before it has returned.
unique type Note { side: Side, total: Count } cleanup Run.note(side, total)

fn stop_by_cpu_limit() {
  with latency.Recording = latency.Memory {}, Run = Totals {} {
    recorder = Recorder.new()
    writer = recorder.join()
    tasks.isolated(limits: Limits { cpu: :total(10ms) }, () => {
      var collector = recorder.collector(), recorded = Count(0), collected = Count(0)
      loop {
        writer.record(5)
        recorded += 1
        _recorded = Note { side: :recorded, total: recorded }
        collected += collector.collect().raw.total
        _collected = Note { side: :collected, total: collected }
      }
    }) catch StopReport(_) {}

    check(next_interval(recorder).raw.total == Run.uncollected(), "each delay once")
  }
}

fn resident_bytes() -> Int {
  pages = io.read("/proc/self/statm").utf8_lossy().words().get(1)?.to_int()
  (pages else panic("the second figure is the resident pages")) * 4096
}

fn record_three(recorder: Recorder) {
  writer = recorder.join()
  for delay in [5, 1 << 32, 1 << 40] { writer.record(delay) }
}

// Takes a step that should leave the three delays for the next collection.
fn repeat_without_growing(step: fn(Recorder, Int)) {
  recorder = Recorder.new()
  record_three(recorder)

  for round in 0..100 { step(recorder, round) }
  early = resident_bytes()
  for round in 100..10_000 { step(recorder, round) }
  check(resident_bytes() - early <= 1 << 20, "memory not to grow")
  check(
    "{next_interval(recorder).raw}"
      == "count=3 p50=4328521727 p99=1108101562367 p99.9=1108101562367 max=1108101562367",
    "the three delays",
  )
}

fn give_back(recorder: Recorder, _round: Int) {
  var collector = recorder.collector()
  check(collector.hold().interval().raw.total == 3, "to hold all three")
}

// This takes the three delays for good, and then records them again.
fn confirm(recorder: Recorder, _round: Int) {
  var collector = recorder.collector()
  collector.hold().confirm()
  record_three(recorder)
}

// The limit stops either the collection or the report.
fn stop_a_holder(recorder: Recorder, round: Int) {
  tasks.isolated(limits: Limits { memory: (100 - round % 100) * 5000 }, () => {
    var collector = recorder.collector()
    held = collector.hold()
    report = "{held.interval().raw}".repeat(100_000)
    Console.print(report)
    held.confirm()
  }) catch StopReport(_) {}
}

// Most limits stop this, and some of them once it has offered the delays.
fn stop_a_collection(recorder: Recorder, round: Int) {
  total = collect_within(recorder, (100 - round % 100) * 700) else return
  check(total == 3, "to collect all three")
  record_three(recorder)
}

fn main() {
  with latency.Recording = latency.Memory {} {
    repeat_without_growing(give_back)
    repeat_without_growing(confirm)
    repeat_without_growing(stop_a_holder)
    repeat_without_growing(stop_a_collection)
  }

  stop_at_each_memory_limit()
  run_on_after_collecting()
  for _ in 0..100 { stop_by_cpu_limit() }
  Console.print("nothing was lost")
}
