// Joining, recording, collecting, and calls under the wrong `with`. The other tests of a recorder
// are in these files.
// - reports.tests, which compares intervals and windows with a plain model
// - swap.tests, for writers that outgrow their tallies
// - holds.tests, for intervals that are held
// - ports.tests, for collections that are stopped at each step
// - memory.tests, for what collecting allocates, and stops by a limit on that

import cores
import sim
import tasks
import ./collecting { collect_thrice, next_interval, trade }
import ./samples { delays_in }

with Recording = Memory {}

// This lets twins.tests read a private field.
pub fn spacing_of(writer: Writer) -> Spacing? { writer.spacing }

test "an interval has what every writer recorded since the last one" {
  recorder = Recorder.new()
  var collector = recorder.collector()
  expect collector.collect().raw.total == 0

  first = recorder.join()
  second = recorder.join()
  first.record(7)
  second.record(7)
  second.record(3)
  expect delays_in(collector.collect().raw) == [3, 7, 7]

  first.record(9)
  expect delays_in(collector.collect().raw) == [9]
  expect collector.collect().raw.total == 0
}

test "a writer that has left is still collected, even if another took its place" {
  recorder = Recorder.new()
  for delay in 0..3 { recorder.join().record(delay) }
  expect Roster.places(recorder.key).size == 1

  var collector = recorder.collector()
  expect delays_in(collector.collect().raw) == [0, 1, 2]
  expect collector.collect().raw.total == 0
}

type Move = join(Bool) | leave(u8)

test "writers that are there together never share a place" (moves: List<Move>) {
  recorders = [Recorder.new(), Recorder.new()]
  var writers = List<Writer>(), most_at_once = [0, 0]
  for move in moves {
    match move {
      :join(which) => writers.push(recorders[Int(which)].join())
      :leave(at) => if not writers.is_empty() { _ = writers.remove(at % writers.size) }
    }

    expect Set.of(writers.map(writer => (writer.place.lane, writer.place.seat))).size
      == writers.size
    for at, recorder in recorders {
      present = writers.count(writer => writer.place.recorder == recorder.key)
      most_at_once[at] = max(most_at_once[at], present)
      expect Roster.places(recorder.key).size == most_at_once[at]
    }
  }
}

type Occupants { places: List<Place> = [] }

fn Occupants.enter(edit self, place: Place) -> Bool {
  @places.push(place)
  @places.count(each => each == place) == 1
}

fn Occupants.leave(edit self, place: Place) { @places.retain(each => each != place) }

locked port Occupied = Occupants { enter, leave }

test "threads that join and leave at once never share a place" with Occupied = Occupants {} {
  recorder = Recorder.new()
  simulate(only: [], () => cores.each(3, _ => {
    for _ in 0..2 {
      writer = recorder.join()
      expect Occupied.enter(writer.place)
      Occupied.leave(writer.place)
      writer.record(1)
    }
  }))

  expect Roster.places(recorder.key).size <= 3
}

test "a writer that panics is still collected, and frees its place" {
  sim.allow_panics(1)
  recorder = Recorder.new()
  tasks.isolated(() => {
    writer = recorder.join()
    writer.record(5)
    panic("the thread's own bug")
  }) catch tasks.StopReport(_) {}

  var collector = recorder.collector()
  expect delays_in(collector.collect().raw) == [5]
  expect Roster.take_vacant(recorder.key) is not none
}

test "each writer is corrected by its own spacing, even in a place that another has used" {
  recorder = Recorder.new()
  recorder.join(spacing: 10).record(30)
  recorder.join(spacing: 40).record(90)
  recorder.join().record(200)

  var collector = recorder.collector()
  interval = collector.collect()
  expect delays_in(interval.raw) == [30, 90, 200]
  expect delays_in(interval.estimated) == [10, 20, 50]
}

test "a batch counts as its delays would one at a time" (delays: List<Delay>, spacing: Spacing?) {
  recorder = Recorder.new()
  writer = recorder.join(spacing)
  var collector = recorder.collector()
  for delay in delays { writer.record(delay) }
  singly = collector.collect()

  writer.record_all(delays)
  batched = collector.collect()
  expect batched.raw.buckets() == singly.raw.buckets()
  expect batched.estimated.buckets() == singly.estimated.buckets()
}

test "recorders don't see each other's delays" {
  acks = Recorder.new()
  fills = Recorder.new()
  acks.join().record(1)
  fills.join().record(2)

  var ack_collector = acks.collector(), fill_collector = fills.collector()
  expect delays_in(ack_collector.collect().raw) == [1]
  expect delays_in(fill_collector.collect().raw) == [2]
}

test "there can be more writers than lanes, each with its own tally" {
  recorder = Recorder.new()
  writers = List.filled_by(300, _ => recorder.join())
  for at, writer in writers { writer.record(at / 2) }

  places = writers.map(writer => writer.place)
  expect Set.of(places.map(place => (place.lane, place.seat))).size == 300
  expect Set.of(places[..255].map(place => place.lane)).size == 255
  expect places.all(place => place.lane != overflow_lane)

  // Lanes' numbers wrap around the list that Memory provides, so this checks that they're distinct.
  expect places[..255].all(place => place.seat == 0)

  var collector = recorder.collector()
  expect delays_in(collector.collect().raw) == List.filled_by(300, at => at / 2)
}

test "however threads and collectors interleave, each delay is in exactly one interval" {
  recorder = Recorder.new()
  seen_by_thread = simulate(only: [], () => cores.map([0, 1, 2, 3, 4], thread => {
    if thread >= 3 { return collect_thrice(recorder) }
    trade(recorder, thread)
    []
  }))

  var collector = recorder.collector()
  seen = seen_by_thread.flatten() + delays_in(collector.collect().raw)
  expect seen.sorted() == List.filled_by(18, delay => delay)
}

test "a delay is in the very next interval, while other threads come and go" {
  recorder = Recorder.new()
  _ = simulate(only: [], () => cores.map([0, 1, 2], thread => {
    if thread < 2 { return trade(recorder, thread) }

    var collector = recorder.collector()
    for delay in 100..103 {
      recorder.join().record(delay)
      expect delays_in(collector.collect().raw).filter(seen => seen >= 100) == [delay]
    }
  }))
}

test "collections that race have all that came before them, between them" {
  recorder = Recorder.new()
  seen = simulate(only: [], () => cores.map([0, 1, 2], thread => {
    recorder.join().record(thread)
    delays_in(next_interval(recorder).raw)
  }))

  expect seen.flatten().sorted() == [0, 1, 2]
}

test "a writer is refused by another memory, and can't reach a tally there" {
  writer = Recorder.new().join()
  with Recording = Memory {} {
    stranger = Recorder.new().join()
    expect stranger.place.lane == writer.place.lane and stranger.place.seat == writer.place.seat
    expect not Lanes.count(writer.place.lane, writer.place, 1)
    expect not Lanes.record_all(writer.place.lane, writer.place, [1], none)
    expect not Lanes.record_all(overflow_lane, writer.overflow, [1], none)
  }
}

type Misuse = record | record_all | join | collect | hold

test "a call under another memory panics in its caller, and loses nothing" {
  sim.allow_panics(1)
  misuse = each(Misuse.all)
  recorder = Recorder.new()
  writer = recorder.join()
  writer.record(1)

  with Recording = Memory {} {
    expect tasks.isolated(() => match misuse {
      :record => writer.record(2)
      :record_all => writer.record_all([2])
      :join => _ = recorder.join()
      :collect => {
        var collector = recorder.collector()
        _ = collector.collect()
      }
      :hold => {
        var collector = recorder.collector()
        _ = collector.hold()
      }
    }) fails tasks.StopReport(_)
  }

  var collector = recorder.collector()
  expect delays_in(collector.collect().raw) == [1]
}

test "settling an interval under another memory is a panic" {
  sim.allow_panics(1)
  is_confirmed = each(false, true)
  expect tasks.isolated(() => with Recording = Memory {} {
    var collector = Recorder.new().collector()
    held = collector.hold()
    with Recording = Memory {} {
      if is_confirmed { held.confirm() } else { _ = take held }
    }
  }) fails tasks.StopReport(_)
}
