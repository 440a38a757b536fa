import cores
import random
import sim
import tasks
import ./collecting { collect_thrice, next_interval, trade }
import ./plain
import ./samples { any_delay, delays_in }
import ./twins { Twins }

with Recording = Memory {}

// This lets twins.tests read a private field.
pub fn spacing_of(writer: Writer) -> Spacing? { writer.spacing }

test "an interval has what every writer recorded since the last one" {
  recorder = Recorder.new()
  var collector = recorder.collector()
  expect collector.collect().raw.total == 0

  first = recorder.join()
  second = recorder.join()
  first.record(7)
  second.record(7)
  second.record(3)
  expect delays_in(collector.collect().raw) == [3, 7, 7]

  first.record(9)
  expect delays_in(collector.collect().raw) == [9]
  expect collector.collect().raw.total == 0
}

test "a writer that has left is still collected, even if another took its place" {
  recorder = Recorder.new()
  for delay in 0..3 { recorder.join().record(delay) }
  expect Roster.places(recorder.key).size == 1

  var collector = recorder.collector()
  expect delays_in(collector.collect().raw) == [0, 1, 2]
  expect collector.collect().raw.total == 0
}

type Move = join(Bool) | leave(u8)

test "writers that are there together never share a place" (moves: List<Move>) {
  recorders = [Recorder.new(), Recorder.new()]
  var writers = List<Writer>(), most_at_once = [0, 0]
  for move in moves {
    match move {
      :join(which) => writers.push(recorders[Int(which)].join())
      :leave(at) => if not writers.is_empty() { _ = writers.remove(at % writers.size) }
    }

    expect Set.of(writers.map(writer => (writer.place.lane, writer.place.seat))).size
      == writers.size
    for at, recorder in recorders {
      present = writers.count(writer => writer.place.recorder == recorder.key)
      most_at_once[at] = max(most_at_once[at], present)
      expect Roster.places(recorder.key).size == most_at_once[at]
    }
  }
}

type Occupants { places: List<Place> = [] }

fn Occupants.enter(edit self, place: Place) -> Bool {
  @places.push(place)
  @places.count(each => each == place) == 1
}

fn Occupants.leave(edit self, place: Place) { @places.retain(each => each != place) }

locked port Occupied = Occupants { enter, leave }

test "nor do writers on threads that join and leave at once" with Occupied = Occupants {} {
  recorder = Recorder.new()
  simulate(only: [], () => cores.each(3, _ => {
    for _ in 0..2 {
      writer = recorder.join()
      expect Occupied.enter(writer.place)
      Occupied.leave(writer.place)
      writer.record(1)
    }
  }))

  expect Roster.places(recorder.key).size <= 3
}

test "a writer that panics is still collected, and frees its place" {
  sim.allow_panics(1)
  recorder = Recorder.new()
  tasks.isolated(() => {
    writer = recorder.join()
    writer.record(5)
    panic("the thread's own bug")
  }) catch tasks.StopReport(_) {}

  var collector = recorder.collector()
  expect delays_in(collector.collect().raw) == [5]
  expect Roster.take_vacant(recorder.key) is not none
}

test "each writer is corrected by its own spacing, even in a place that another has used" {
  recorder = Recorder.new()
  recorder.join(spacing: 10).record(30)
  recorder.join(spacing: 40).record(90)
  recorder.join().record(200)

  var collector = recorder.collector()
  interval = collector.collect()
  expect delays_in(interval.raw) == [30, 90, 200]
  expect delays_in(interval.estimated) == [10, 20, 50]
}

test "a batch counts as its delays would one at a time" (delays: List<Delay>, spacing: Spacing?) {
  recorder = Recorder.new()
  writer = recorder.join(spacing)
  var collector = recorder.collector()
  for delay in delays { writer.record(delay) }
  singly = collector.collect()

  writer.record_all(delays)
  batched = collector.collect()
  expect batched.raw.buckets() == singly.raw.buckets()
  expect batched.estimated.buckets() == singly.estimated.buckets()
}

test "recorders don't see each other's delays" {
  acks = Recorder.new()
  fills = Recorder.new()
  acks.join().record(1)
  fills.join().record(2)

  var ack_collector = acks.collector(), fill_collector = fills.collector()
  expect delays_in(ack_collector.collect().raw) == [1]
  expect delays_in(fill_collector.collect().raw) == [2]
}

test "there can be more writers than lanes, each with its own tally" {
  recorder = Recorder.new()
  writers = List.filled_by(300, _ => recorder.join())
  for at, writer in writers { writer.record(at / 2) }

  places = writers.map(writer => writer.place)
  expect Set.of(places.map(place => (place.lane, place.seat))).size == 300
  expect Set.of(places[..255].map(place => place.lane)).size == 255
  expect places.all(place => place.lane != overflow_lane)

  // Lanes' numbers wrap around the list that Memory provides, so this checks that they're distinct.
  expect places[..255].all(place => place.seat == 0)

  var collector = recorder.collector()
  expect delays_in(collector.collect().raw) == List.filled_by(300, at => at / 2)
}

test "a writer is refused by another memory, and can't reach a tally there" {
  writer = Recorder.new().join()
  with Recording = Memory {} {
    stranger = Recorder.new().join()
    expect stranger.place.lane == writer.place.lane and stranger.place.seat == writer.place.seat
    expect not Lanes.count(writer.place.lane, writer.place, 1)
    expect not Lanes.record_all(writer.place.lane, writer.place, [1], none)
    expect not Lanes.record_all(overflow_lane, writer.overflow, [1], none)
  }
}

type Misuse = record | record_all | join | collect | hold

test "a call under another memory panics in its caller, and loses nothing" {
  sim.allow_panics(1)
  misuse = each(Misuse.all)
  recorder = Recorder.new()
  writer = recorder.join()
  writer.record(1)

  with Recording = Memory {} {
    expect tasks.isolated(() => match misuse {
      :record => writer.record(2)
      :record_all => writer.record_all([2])
      :join => _ = recorder.join()
      :collect => {
        var collector = recorder.collector()
        _ = collector.collect()
      }
      :hold => {
        var collector = recorder.collector()
        _ = collector.hold()
      }
    }) fails tasks.StopReport(_)
  }

  var collector = recorder.collector()
  expect delays_in(collector.collect().raw) == [1]
}

test "however threads and collectors interleave, each delay is in exactly one interval" {
  recorder = Recorder.new()
  seen_by_thread = simulate(only: [], () => cores.map([0, 1, 2, 3, 4], thread => {
    if thread >= 3 { return collect_thrice(recorder) }
    trade(recorder, thread)
    []
  }))

  var collector = recorder.collector()
  seen = seen_by_thread.flatten() + delays_in(collector.collect().raw)
  expect seen.sorted() == List.filled_by(18, delay => delay)
}

test "a delay is in the very next interval, while other threads come and go" {
  recorder = Recorder.new()
  _ = simulate(only: [], () => cores.map([0, 1, 2], thread => {
    if thread < 2 { return trade(recorder, thread) }

    var collector = recorder.collector()
    for delay in 100..103 {
      recorder.join().record(delay)
      expect delays_in(collector.collect().raw).filter(seen => seen >= 100) == [delay]
    }
  }))
}

// Returns the interval's raw total, or none if the call was stopped.
fn collect_within(recorder: Recorder, memory: Int) -> Count? {
  tasks.isolated(limits: tasks.Limits { memory }, () => {
    var collector = recorder.collector()
    collector.collect().raw.total
  }) catch tasks.StopReport(_) {
    none
  }
}

test "a collection that's stopped by a memory limit takes nothing" {
  sim.allow_panics(400)
  var stops = 0
  for kilobytes in 1..=400 {
    recorder = Recorder.new()
    for writer in List.filled_by(4, _ => recorder.join(spacing: 1000)) {
      for order in 1..=100 { writer.record(order * 1000) }
    }

    total = collect_within(recorder, kilobytes << 10)
    var collector = recorder.collector()
    later = collector.collect()
    if total is none {
      stops += 1
      expect "{later.raw}" == "count=400 p50=50175 p99=99327 p99.9=100351 max=100351"
      expect later.estimated.total == 19_800
    } else {
      expect total == 400 and later.corrected().total == 0
    }
  }

  expect 0 < stops < 400
}

// This either takes all that is pending, or is stopped and leaves it all for the next collection.
fn Twins.collect_within(edit self, memory: Int) {
  total = collect_within(@recorder, memory) else return
  expect total == @pending.raw.total()
  @pending = plain.Views {}
}

test "however often collections are stopped, the next one has all that they left" (
  kilobytes: [u8; 4],
  seed: u32,
) {
  sim.allow_panics(kilobytes.size)
  var twins = Twins.new(), rng = random.new(seed)
  writers = List.filled_by(3, _ => twins.recorder.join(max(any_delay(edit rng), 1)))
  for limit in kilobytes {
    for writer in writers {
      twins.record_all(writer, List.filled_by(rng.below(3), _ => any_delay(edit rng)))
    }

    twins.collect_within((Int(limit) + 1) << 11)
  }

  twins.compare()
}

test "settling an interval under another memory is a panic" {
  sim.allow_panics(1)
  is_confirmed = each(false, true)
  expect tasks.isolated(() => with Recording = Memory {} {
    var collector = Recorder.new().collector()
    held = collector.hold()
    with Recording = Memory {} {
      if is_confirmed { held.confirm() } else { _ = take held }
    }
  }) fails tasks.StopReport(_)
}

type Countdown { calls_left: Int }

fn Countdown.is_up(edit self) -> Bool {
  @calls_left -= 1
  @calls_left == -1
}

locked port Fuse = Countdown { is_up }

// Stops a collector just before one of its calls that changes something, as a limit would.
type Fused {}

fn burn() {
  if Fuse.is_up() { panic("stopped") }
}

Fused is Lanes {
  forward add_seat, find_overflow, add_overflow, count, record_all

  fn swap_tally(
    self,
    lane: Int,
    place: Place,
    take spare: Tally,
    is_full: Bool,
  ) -> (Swap<Tally>, Tally?) {
    burn()
    Lanes.swap_tally(lane, place, spare, is_full)
  }

  fn release(self, lane: Int, place: Place, number: Int) -> Frozen<Tally>? {
    burn()
    Lanes.release(lane, place, number)
  }
}

Fused is Roster {
  forward add_recorder, has_recorder, next_lane, enroll, take_vacant, vacate, places, new_id
  forward offered

  fn file(self, place: Place, parked: Parked<Tally>) {
    burn()
    Roster.file(place, parked)
  }

  fn hold(self, id: HoldId) -> Frozen<Interval> {
    burn()
    Roster.hold(id)
  }

  fn confirm(self, id: HoldId) {
    burn()
    Roster.confirm(id)
  }

  fn give_back(self, id: HoldId) {
    burn()
    Roster.give_back(id)
  }

  fn offer(self, recorder: RecorderKey) {
    burn()
    Roster.offer(recorder)
  }

  fn accept(self, recorder: RecorderKey, number: Int) -> Bool {
    burn()
    Roster.accept(recorder, number)
  }
}

fn next_confirmed(recorder: Recorder) -> Interval {
  var collector = recorder.collector()
  held = collector.hold()
  interval = copy held.interval()
  held.confirm()
  interval
}

// Returns none if it's stopped, which it is if it tries to make more than this many such calls.
fn collect_for(recorder: Recorder, calls: Int, is_held: Bool) -> Interval? {
  with Fuse = Countdown { calls_left: calls }, Lanes = Fused {}, Roster = Fused {} {
    tasks.isolated(() => if is_held {
      next_confirmed(recorder)
    } else {
      next_interval(recorder)
    }) catch tasks.StopReport(_) {
      none
    }
  }
}

test "wherever two collections in a row are stopped, the next has all, old and new" {
  sim.allow_panics(2)
  var twins = Twins.new()
  writers = [twins.recorder.join(spacing: 10), twins.recorder.join(spacing: 1 << 32)]
  for round in 1..=2 {
    twins.record(writers[0], 30 * round)
    twins.record(writers[1], round)
    twins.record(writers[1], 3 << 32)

    // The first makes 13 calls if it isn't stopped, and the second up to 16.
    calls = each(0..=16)
    interval = collect_for(twins.recorder, calls, is_held: each(false, true))
    if round == 1 { expect (interval is none) == (calls < 13) }
    if calls == 16 { expect interval is not none }
    if interval is some(whole) {
      expect replace(edit twins.pending, plain.Views {}).agrees_with(whole)
    }
  }

  twins.compare()
}

// Gives one interval back, and returns what's in another that it confirms.
fn hold_twice(recorder: Recorder) -> List<Delay> {
  var collector = recorder.collector()
  dropped = collector.hold()
  kept = collector.hold()
  _ = take dropped
  delays = delays_in(kept.interval().raw)
  kept.confirm()
  delays
}

test "each delay is in one final interval, while collectors race, give back and are stopped" (
  calls: u8,
  is_held: Bool,
) {
  sim.allow_panics(1)
  recorder = Recorder.new()
  seen_by_thread = simulate(only: [], () => cores.map([0, 1, 2, 3, 4], thread => match thread {
    0 | 1 => {
      trade(recorder, thread)
      []
    }
    2 => hold_twice(recorder)
    3 => collect_thrice(recorder)
    else => delays_in((collect_for(recorder, calls % 8, is_held) else Interval {}).raw)
  }))

  seen = seen_by_thread.flatten() + delays_in(next_interval(recorder).raw)
  expect seen.sorted() == List.filled_by(12, delay => delay)
}

test "a collection has all that came before it, even as another is stopped" {
  sim.allow_panics(1)
  recorder = Recorder.new()
  writer = recorder.join()
  writer.record(1)

  // This is stopped before it can hold anything, so it can only get in the way.
  calls = each(1, 2)
  is_held = each(false, true)
  _ = simulate(only: [], () => cores.map([0, 1], thread => {
    if thread == 0 {
      expect collect_for(recorder, calls, is_held) is none
    } else {
      writer.record(2)
      expect delays_in(next_interval(recorder).raw) == [1, 2]
    }
  }))
}

test "a collection has all that came before it, even as a stopped one offers the same counts" {
  sim.allow_panics(2)
  recorder = Recorder.new()
  recorder.join().record(1)
  _ = collect_for(recorder, 3, is_held: false)  // This files the delay, and is stopped.
  seen = simulate(only: [], () => cores.map([0, 1], thread => if thread == 0 {
    // Two swaps find nothing, and it's stopped once it has made its offer.
    delays_in((collect_for(recorder, 3, is_held: false) else Interval {}).raw)
  } else {
    delays_in(next_interval(recorder).raw)
  }))

  expect seen == [[], [1]]
}

test "collections that race have all that came before them, between them" {
  recorder = Recorder.new()
  seen = simulate(only: [], () => cores.map([0, 1, 2], thread => {
    recorder.join().record(thread)
    delays_in(next_interval(recorder).raw)
  }))

  expect seen.flatten().sorted() == [0, 1, 2]
}
