import cores
import sim
import tasks

with Recording = Memory {}

// Lists delays that are small enough to have a bucket each.
fn delays_in(histogram: Histogram) -> List<Int> {
  histogram.buckets().flat_map(((bucket, count)) => List<Int>.filled(Int(count), bucket.low))
}

test "an interval has what every writer recorded since the last one" {
  recorder = Recorder.new()
  var collector = recorder.collector()
  expect collector.collect().raw.total == 0

  first = recorder.join()
  second = recorder.join()
  first.record(7)
  second.record(7)
  second.record(3)
  expect delays_in(collector.collect().raw) == [3, 7, 7]

  first.record(9)
  expect delays_in(collector.collect().raw) == [9]
  expect collector.collect().raw.total == 0
}

test "a writer that has left is still collected, even if another took its place" {
  recorder = Recorder.new()
  for delay in 0..3 { recorder.join().record(delay) }
  expect Roster.places(recorder.key).size == 1

  var collector = recorder.collector()
  expect delays_in(collector.collect().raw) == [0, 1, 2]
  expect collector.collect().raw.total == 0
}

test "a writer that panics is still collected, and frees its place" {
  sim.allow_panics(1)
  recorder = Recorder.new()
  tasks.isolated(() => {
    writer = recorder.join()
    writer.record(5)
    panic("the thread's own bug")
  }) catch tasks.StopReport(_) {}

  var collector = recorder.collector()
  expect delays_in(collector.collect().raw) == [5]
  expect Roster.take_vacant(recorder.key) is not none
}

test "each writer is corrected by its own spacing, even in a place that another has used" {
  recorder = Recorder.new()
  recorder.join(spacing: 10).record(30)
  recorder.join(spacing: 40).record(90)
  recorder.join().record(200)

  var collector = recorder.collector()
  interval = collector.collect()
  expect delays_in(interval.raw) == [30, 90, 200]
  expect delays_in(interval.estimated) == [10, 20, 50]
}

test "a batch counts as its delays would one at a time" (delays: List<Delay>, spacing: Spacing?) {
  recorder = Recorder.new()
  writer = recorder.join(spacing)
  var collector = recorder.collector()
  for delay in delays { writer.record(delay) }
  singly = collector.collect()

  writer.record_all(delays)
  batched = collector.collect()
  expect batched.raw.buckets() == singly.raw.buckets()
  expect batched.estimated.buckets() == singly.estimated.buckets()
}

test "recorders don't see each other's delays" {
  acks = Recorder.new()
  fills = Recorder.new()
  acks.join().record(1)
  fills.join().record(2)

  var ack_collector = acks.collector(), fill_collector = fills.collector()
  expect delays_in(ack_collector.collect().raw) == [1]
  expect delays_in(fill_collector.collect().raw) == [2]
}

test "there can be more writers than lanes, each with its own tally" {
  recorder = Recorder.new()
  writers = List.filled_by(200, _ => recorder.join())
  for delay, writer in writers { writer.record(delay) }

  places = writers.map(writer => writer.place)
  expect Set.of(places.map(place => (place.lane, place.seat))).size == 200
  expect Set.of(places[..128].map(place => place.lane)).size == 128

  var collector = recorder.collector()
  expect delays_in(collector.collect().raw) == List.filled_by(200, delay => delay)
}

test "a writer is refused by another memory, and can't reach a tally there" {
  writer = Recorder.new().join()
  with Recording = Memory {} {
    stranger = Recorder.new().join()
    expect stranger.place.lane == writer.place.lane and stranger.place.seat == writer.place.seat
    expect not Lanes.record(writer.place.lane, writer.place, 1, none)
    expect not Lanes.record_all(writer.place.lane, writer.place, [1], none)
  }
}

// Each of the threads joins twice, and records three delays that no other stay has.
fn trade(recorder: Recorder, thread: Int) {
  for stay in 0..2 {
    writer = recorder.join()
    first = thread * 6 + stay * 3
    writer.record(first)
    writer.record_all([first + 1, first + 2])
  }
}

fn collect_thrice(recorder: Recorder) -> List<Int> {
  var collector = recorder.collector(), seen = List<Int>()
  for _ in 0..3 { seen.append(delays_in(collector.collect().raw)) }
  seen
}

test "however threads and collectors interleave, each delay is in exactly one interval" {
  recorder = Recorder.new()
  seen_by_thread = simulate(only: [], () => cores.map([0, 1, 2, 3, 4], thread => {
    if thread >= 3 { return collect_thrice(recorder) }
    trade(recorder, thread)
    []
  }))

  var collector = recorder.collector()
  seen = seen_by_thread.flatten() + delays_in(collector.collect().raw)
  expect seen.sorted() == List.filled_by(18, delay => delay)
}

test "a delay is in the very next interval, while other threads come and go" {
  recorder = Recorder.new()
  _ = simulate(only: [], () => cores.map([0, 1, 2], thread => {
    if thread < 2 { return trade(recorder, thread) }

    var collector = recorder.collector()
    for delay in 100..103 {
      recorder.join().record(delay)
      expect delays_in(collector.collect().raw).filter(seen => seen >= 100) == [delay]
    }
  }))
}
