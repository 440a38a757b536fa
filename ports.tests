// Collections that are stopped before each of their calls of a port. These tests fake the private
// ports, so they have to be in a part of latency.

import cores
import sim
import ./collecting { collect_thrice, next_interval, trade }
import ./plain
import ./samples { delays_in }
import ./twins { Twins }

with Recording = Memory {}

type Countdown { calls_left: Int }

fn Countdown.is_up(edit self) -> Bool {
  @calls_left -= 1
  @calls_left == -1
}

locked port Fuse = Countdown { is_up }

fn burn() {
  if Fuse.is_up() { panic("stopped") }
}

// Stops a collector just before one of its calls that changes something, as a limit would.
type Fused {}

Fused is Lanes {
  forward add_seat, find_overflow, add_overflow, count, record_all

  fn swap_tally(
    self,
    lane: Int,
    place: Place,
    take spare: Tally,
    is_full: Bool,
  ) -> (Swap<Tally>, Tally?) {
    burn()
    Lanes.swap_tally(lane, place, spare, is_full)
  }

  fn release(self, lane: Int, place: Place, number: Int) -> Frozen<Tally>? {
    burn()
    Lanes.release(lane, place, number)
  }
}

Fused is Roster {
  forward add_recorder, has_recorder, next_lane, enroll, take_vacant, vacate, places, new_id
  forward offered

  fn file(self, place: Place, parked: Parked<Tally>) {
    burn()
    Roster.file(place, parked)
  }

  fn hold(self, id: HoldId) -> Frozen<Interval> {
    burn()
    Roster.hold(id)
  }

  fn confirm(self, id: HoldId) {
    burn()
    Roster.confirm(id)
  }

  fn give_back(self, id: HoldId) {
    burn()
    Roster.give_back(id)
  }

  fn offer(self, recorder: RecorderKey) {
    burn()
    Roster.offer(recorder)
  }

  fn accept(self, recorder: RecorderKey, number: Int) -> Bool {
    burn()
    Roster.accept(recorder, number)
  }
}

fn next_confirmed(recorder: Recorder) -> Interval {
  var collector = recorder.collector()
  held = collector.hold()
  interval = copy held.interval()
  held.confirm()
  interval
}

// Returns none if it's stopped, which it is if it tries to make more than this many such calls.
fn collect_for(recorder: Recorder, calls: Int, is_held: Bool) -> Interval? {
  with Fuse = Countdown { calls_left: calls }, Lanes = Fused {}, Roster = Fused {} {
    tasks.isolated(() => if is_held {
      next_confirmed(recorder)
    } else {
      next_interval(recorder)
    }) catch tasks.StopReport(_) {
      none
    }
  }
}

// Gives one interval back, and returns what's in another that it confirms.
fn hold_twice(recorder: Recorder) -> List<Delay> {
  var collector = recorder.collector()
  dropped = collector.hold()
  kept = collector.hold()
  _ = take dropped
  delays = delays_in(kept.interval().raw)
  kept.confirm()
  delays
}

test "wherever two collections in a row are stopped, the next has all, old and new" {
  sim.allow_panics(2)
  var twins = Twins.new()
  writers = [twins.recorder.join(spacing: 10), twins.recorder.join(spacing: 1 << 32)]
  for round in 1..=2 {
    twins.record(writers[0], 30 * round)
    twins.record(writers[1], round)
    twins.record(writers[1], 3 << 32)

    // The first makes 13 calls if it isn't stopped, and the second up to 16.
    calls = each(0..=16)
    interval = collect_for(twins.recorder, calls, is_held: each(false, true))
    if round == 1 { expect (interval is none) == (calls < 13) }
    if calls == 16 { expect interval is not none }
    if interval is some(whole) {
      expect replace(edit twins.pending, plain.Views {}).agrees_with(whole)
    }
  }

  twins.compare()
}

test "each delay is in one final interval, while collectors race, give back and are stopped" (
  calls: u8,
  is_held: Bool,
) {
  sim.allow_panics(1)
  recorder = Recorder.new()
  seen_by_thread = simulate(only: [], () => cores.map([0, 1, 2, 3, 4], thread => match thread {
    0 | 1 => {
      trade(recorder, thread)
      []
    }
    2 => hold_twice(recorder)
    3 => collect_thrice(recorder)
    else => delays_in((collect_for(recorder, calls % 8, is_held) else Interval {}).raw)
  }))

  seen = seen_by_thread.flatten() + delays_in(next_interval(recorder).raw)
  expect seen.sorted() == List.filled_by(12, delay => delay)
}

test "a collection has all that came before it, even as another is stopped" {
  sim.allow_panics(1)
  recorder = Recorder.new()
  writer = recorder.join()
  writer.record(1)

  // This is stopped before it can hold anything, so it can only get in the way.
  calls = each(1, 2)
  is_held = each(false, true)
  _ = simulate(only: [], () => cores.map([0, 1], thread => {
    if thread == 0 {
      expect collect_for(recorder, calls, is_held) is none
    } else {
      writer.record(2)
      expect delays_in(next_interval(recorder).raw) == [1, 2]
    }
  }))
}

test "a collection has all that came before it, even as a stopped one offers the same counts" {
  sim.allow_panics(2)
  recorder = Recorder.new()
  recorder.join().record(1)
  _ = collect_for(recorder, 3, is_held: false)  // This files the delay, and is stopped.
  seen = simulate(only: [], () => cores.map([0, 1], thread => if thread == 0 {
    // Two swaps find nothing, and it's stopped once it has made its offer.
    delays_in((collect_for(recorder, 3, is_held: false) else Interval {}).raw)
  } else {
    delays_in(next_interval(recorder).raw)
  }))

  expect seen == [[], [1]]
}
