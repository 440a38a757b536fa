// Writers that outgrow their tallies, and the swaps that give them larger ones.

import cores
import random
import ./buckets { bucket_of }
import ./compact { Compact }
import ./plain
import ./twins { Twins }

with Recording = Memory {}

// Returns whether the lane took this tally. The counts of the one that it had are thrown away.
fn swap_in(place: Place, take tally: Tally) -> Bool {
  is_full = tally is :full(_)
  :swapped(parked) = Lanes.swap_tally(place.lane, place, tally, is_full).0 else return false
  Lanes.release(place.lane, place, parked.number) is not none
}

// This takes the overflow's counts away.
fn used_overflow(writer: Writer) -> Bool { swap_in(writer.overflow, Tally.new_full()) }

fn has_compact_tally(writer: Writer) -> Bool {
  writer.record(0)
  swap_in(writer.place, Tally.new_compact())
}

// Recording 2^32 - 1 delays would take too long, so this doubles their number at each step.
fn brimming_tally(delay: Delay) -> Tally {
  var compact = Compact.new()
  for _ in 0..32 {
    twin = copy compact
    twin.merge_into(edit compact)
    expect compact.count(bucket_of(delay))
  }

  :compact(Box.of(compact))
}

test "estimates that fill a compact tally's bucket carry on counting, over several intervals" {
  var twins = Twins.new()
  writer = twins.recorder.join(spacing: 10)
  nearly_full = List<Delay>.filled(65_534, 20)
  for _ in 0..3 {
    twins.record_all(writer, nearly_full)
    for delay in [20, each(7, 20, 35), 20, 20] { twins.record(writer, delay) }
    twins.compare()
  }
}

test "tallies that are too full to add up in 16 bits are still added exactly" {
  var twins = Twins.new()
  writers = List.filled_by(3, _ => twins.recorder.join(spacing: 10))
  for at, size in [30_000, each(35_535, 35_536), 1] {
    twins.record_all(writers[at], List<Delay>.filled(size, 20))
  }

  twins.compare()
}

test "delays at the edges of what a compact tally holds are counted exactly" {
  var twins = Twins.new()
  writer = twins.recorder.join(each(none, 1, 256, 257, 513, 1 << 31))
  for _ in 0..2 { twins.record(writer, (1 << 32) - 1) }
  twins.record(writer, 1 << 32)
  twins.compare()
}

test "writers carry on counting after 2^32 - 1 delays in one interval" {
  recorder = Recorder.new()
  writers = List.filled_by(2, _ => recorder.join(each(none, 10)))
  is_batched = each(false, true)
  for writer in writers {
    writer.record(0)  // A lane doesn't swap a tally that's idle.
    expect swap_in(writer.place, brimming_tally(7))
    if is_batched {
      writer.record_all([7, 7])
    } else {
      for _ in 0..2 { writer.record(7) }
    }
  }

  var collector = recorder.collector()
  expect collector.collect().corrected().buckets()
    == [(Bucket { low: 7, high: 7 }, 2 * ((1 << 32) + 1))]
  expect collector.collect().raw.total == 0
}

test "a writer that outgrows its tally only shares the overflow until the next collection" {
  recorder = Recorder.new()
  var collector = recorder.collector()
  writer = recorder.join()
  writer.record(1 << 40)
  expect collector.collect().raw.total == 1

  for _ in 0..2 {
    expect Lanes.record_all(writer.place.lane, writer.place, [1 << 40], none)
    expect collector.collect().raw.total == 1
  }
}

test "a batch with one stall in it stays in its writer's own tally" {
  // No bucket gains more than 66 estimates from the first, or 1 from the second.
  (size, stall) = each((1000, 10_000_000), (70_000, 2000))
  writer = Recorder.new().join(spacing: 1000)
  writer.record_all(List<Delay>.filled(size, 500) + [Delay(stall)])
  expect not used_overflow(writer)
}

// The stalls last up to 2^24 spacings, and it takes about 2^23 to fill a bucket.
test "a writer only shares the overflow, or grows, once its delays don't fit" (
  sizes: [u8; 3],
  seed: u32,
) {
  var rng = random.new(seed)
  spacing = rng.between(1, 100)
  recorder = Recorder.new()
  writer = recorder.join(spacing)
  var collector = recorder.collector(), has_outgrown = false
  for size in sizes {
    delays = List<Delay>.filled_by(size % 64, _ => if rng.below(2) == 0 {
      rng.below(spacing)
    } else {
      rng.below(spacing << rng.below(25))
    })

    var views = plain.Views {}
    for delay in delays { views.record(delay, spacing) }
    fits = views.estimated.most() < 1 << 16

    if size < 128 {
      writer.record_all(delays)
    } else {
      for delay in delays { writer.record(delay) }
    }

    expect used_overflow(writer) == not (fits or has_outgrown)
    has_outgrown = has_outgrown or not fits
    _ = collector.collect()
  }

  expect has_compact_tally(writer) == not has_outgrown
}

test "a batch that goes to the overflow during a collection is neither lost nor split up" {
  recorder = Recorder.new()
  writers = List.filled_by(2, _ => recorder.join(spacing: 1 << 32))
  for writer in writers { writer.record(1) }

  var collector = recorder.collector()
  during = simulate(only: [], () => cores.map([0, 1, 2], thread => {
    if thread < 2 {
      // This stall hides two requests, and is too long for a compact tally.
      writers[thread].record_all([2, 3 << 32])
      return Interval {}
    }

    var racing = recorder.collector()
    racing.collect()
  }))[2]

  after = collector.collect()
  expect during.raw.count_in(1) == 2 and after.raw.count_in(1) == 0
  expect during.raw.count_in(2) + after.raw.count_in(2) == 2
  for interval in [during, after] {
    batches = interval.raw.count_in(2)
    expect interval.raw.count_in(bucket_of(3 << 32)) == batches
    expect interval.estimated.total == 2 * batches
  }
}

test "writers that join at once share one overflow" {
  recorder = Recorder.new()
  overflows = simulate(only: [], () => cores.map([0, 1, 2], _ => recorder.join().overflow))
  expect Set.of(overflows).size == 1
}
