// Laws about several calls. This file is only here for its proofs, and users can't import it.

import ./buckets {
  Bucket, BucketIndex, Delay, bucket_count, bucket_of, buckets_ascend, high_of, low_of,
}

import ./histogram { Histogram, Percent }
import ./interval { Interval, View }
import ./lanes { Lane, Parked, Place, RecorderKey, Seat }
import ./ledger { HoldId, Ledger, Offer }
import ./latency { Collector, Writer }
import ./stalls { Spacing, estimates_in_bucket, hidden_in_bucket, samples_in_bucket }
import ./tally { Tally }

// Whether `value` is the smallest of the delays that `percent` of them don't exceed.
spec fn is_true_percentile(value: Int, delays: [Delay], percent: Percent) -> Bool {
  shorter = delays.count(delay => delay < value)
  no_longer = delays.count(delay => delay <= value)
  needed = delays.size * percent.units
  shorter < no_longer
    and no_longer * 100_000_000 >= needed
    and (shorter == 0 or shorter * 100_000_000 < needed)
}

// Whether each bucket's count is the number of these delays that belong in it.
spec fn counts_exactly(histogram: Histogram, delays: [Delay]) -> Bool {
  every index: BucketIndex {
    histogram.count_in(index) == delays.count(delay => bucket_of(delay) == index)
  }
}

pub data Batch { delays: List<Delay>, spacing: Spacing? }

// One thread's call of a lane or of the ledger. A Bool says whether the tally that it brings is a
// full one, and a Size picks one of the tallies that the place's swaps have returned so far, or of
// the offers that collectors have seen.
pub type Call =
  | count(Place, Delay)
  | record_all(Place, Batch)
  | swap_tally(Place, Bool)
  | add_seat(RecorderKey, Bool)
  | add_overflow(RecorderKey)
  | file(Size)
  | release(Size)
  | file_other(Place, Parked<Tally>)
  | release_other(Place, Int)
  | new_id(RecorderKey)
  | hold(HoldId)
  | confirm(HoldId)
  | give_back(HoldId)
  | offer(RecorderKey)
  | offered
  | accept(Size)
  | accept_other(RecorderKey, Int)

pub data History {
  accepted: List<Batch> = [],
  from_others: List<Frozen<Tally>> = [],   // What the recorder's other places filed.
  confirmed: List<Frozen<Interval>> = [],  // These include the offers that were accepted.
}

// The locks put all threads' calls in some order, and a collector that's stopped just makes no
// more. Whatever the order is, each delay that a place accepted is either in one confirmed
// interval, or still in its seat or the ledger, once. `record`, `hold` and `collect` have their own
// claims about which calls they make, and what they do with the answers.
pub fn in_any_order(
  edit lane: Lane<Tally>,
  edit ledger: Ledger,
  place: Place,
  calls: [Call],
) -> History {
  proved require lane.look_at(place) is some(seat)
    and seat.tally.is_empty()
    and has_true_flags(seat)
    and seat.swaps == 0
    and seat.parked is none
  proved require ledger.latest_from(place) == 0 and ledger.offered(place.recorder) is none
  proved require every view: View, index: BucketIndex {
    ledger.owed_in(place.recorder, view, index) == 0
  }

  claim accounts_for(lane, ledger, place, result)
  claim if is_full_at(old lane, place) { is_full_at(lane, place) }

  var history = History {}, returned = List<Parked<Tally>>(), seen = List<Offer>()
  for call in calls {
    // The claims hold after every call, and not just the last.
    invariant accounts_for(lane, ledger, place, history)
    invariant if is_full_at(old lane, place) { is_full_at(lane, place) }

    // Only the tally that's parked can still be waiting to be filed.
    invariant lane.look_at(place) is some(seat) and every parked in returned {
      parked.number <= ledger.latest_from(place) or seat.has_parked(parked)
    }

    // However long ago a collector saw an offer, its number still stands for what it copied.
    invariant if ledger.offered(place.recorder) is some(current) {
      current.number <= ledger.ids_given
        and every offer in seen { offer.number != current.number or identical(offer, current) }
    }

    invariant every offer in seen { offer.number <= ledger.ids_given }

    match call {
      :count(at, delay) => if lane.count(at.lane, at, delay) and is_same_seat(at, place) {
        history.accepted.push(Batch { delays: [delay], spacing: none })
      }
      :record_all(at, batch) => {
        is_accepted = lane.record_all(at.lane, at, batch.delays, batch.spacing)
        if is_accepted and is_same_seat(at, place) { history.accepted.push(batch) }
      }
      :swap_tally(at, is_full) => {
        (outcome, _) = lane.swap_tally(at.lane, at, empty_tally(is_full), is_full)
        if outcome is :swapped(parked) | :left(parked) and is_same_seat(at, place) {
          returned.push(parked)
        }
      }
      :add_seat(recorder, is_full) => _ = lane.add_seat(place.lane, recorder, empty_tally(is_full))
      :add_overflow(recorder) => _ = lane.add_overflow(place.lane, recorder, Tally.new_full())
      :file(which) => if returned.get(which) is some(parked) { ledger.file(place, parked) }

      // A collector only releases a tally that it has filed.
      :release(which) => if returned.get(which) is some(parked)
          and parked.number <= ledger.latest_from(place) {
        _ = lane.release(place.lane, place, parked.number)
      }
      :file_other(at, parked) => if at != place {
        if at.recorder == place.recorder and parked.number > ledger.latest_from(at) {
          history.from_others.push(parked.tally)
        }

        ledger.file(at, parked)
      }
      :release_other(at, number) => if not is_same_seat(at, place) {
        _ = lane.release(at.lane, at, number)
      }
      :new_id(recorder) => _ = ledger.new_id(recorder)
      :hold(id) => _ = ledger.hold(id)
      :confirm(id) => {
        if id.recorder == place.recorder and ledger.held.get(id) is some(interval) {
          history.confirmed.push(interval)
        }

        ledger.confirm(id)
      }
      :give_back(id) => ledger.give_back(id)
      :offer(recorder) => ledger.offer(recorder)
      :offered => if ledger.offered(place.recorder) is some(offer) { seen.push(offer) }
      :accept(which) => if seen.get(which) is some(offer) {
        if ledger.accept(place.recorder, offer.number) { history.confirmed.push(offer.contents) }
      }
      :accept_other(recorder, number) => if recorder != place.recorder {
        _ = ledger.accept(recorder, number)
      }
    }
  }

  history
}

spec fn accounts_for(lane: Lane<Tally>, ledger: Ledger, place: Place, history: History) -> Bool {
  filed = ledger.latest_from(place)
  lane.look_at(place) is some(seat)
    and has_true_flags(seat)
    and (filed == seat.swaps or filed == seat.swaps - 1 and seat.parked is not none)
    and every view: View, index: BucketIndex {
      unfiled = if seat.parked is some(tally) and filed < seat.swaps {
        tally.count_in(view, index)
      } else {
        0
      }

      history.confirmed.sum(interval => interval.count_in(view, index))
          + ledger.owed_in(place.recorder, view, index)
          + unfiled
          + seat.tally.count_in(view, index)
        == history.accepted.sum(
          batch => samples_in_bucket(batch.delays, batch.spacing, view, index)
        ) + history.from_others.sum(tally => tally.count_in(view, index))
    }
}

// A swap goes by the flags. So it only skips a tally that's empty, and never shrinks a full one.
spec fn has_true_flags(seat: Seat<Tally>) -> Bool {
  (seat.is_used or seat.tally.is_empty()) and (seat.needs_full or seat.tally is :compact(_))
}

spec fn is_full_at(lane: Lane<Tally>, place: Place) -> Bool {
  lane.look_at(place) is some(seat) and seat.tally is :full(_)
}

fn is_same_seat(one: Place, other: Place) -> Bool {
  one.recorder == other.recorder and one.seat == other.seat
}

fn empty_tally(is_full: Bool) -> Tally {
  if is_full { Tally.new_full() } else { Tally.new_compact() }
}

// A collector only calls these methods of a lane. This compiles only while they work for any T, and
// so can't go through a tally's counts.
pub fn never_reads_counts<T: Owned>(edit lane: Lane<T>, place: Place, take spare: T) {
  _ = lane.find_overflow(place.lane, place.recorder)
  _ = lane.swap_tally(place.lane, place, spare, true)
  _ = lane.release(place.lane, place, 1)
}

// Nothing that a shared type's method calls may wait or have an `atomic` block. So these only
// compile while `record` never waits on a task, and a collector holds no lock between its calls of
// a lane, which is when the figures are read.
pub shared type NeverHoldsUp { collector: Collector }

pub fn NeverHoldsUp.collect(edit self) -> Interval { @collector.collect() }

pub fn NeverHoldsUp.hold(edit self, is_confirmed: Bool) -> Interval {
  held = @collector.hold()
  interval = copy held.interval()
  if is_confirmed { held.confirm() }
  interval
}

pub fn NeverHoldsUp.record(self, writer: Writer, delay: Delay) { writer.record(delay) }

// Whatever else is in a batch, its delays that are within the spacing add no estimates.
pub proof fn only_stalls_add_estimates(delays: [Delay], spacing: Spacing, index: BucketIndex) {
  claim estimates_in_bucket(delays, spacing, index)
    == estimates_in_bucket(delays.filter(delay => delay > spacing), spacing, index)
  claim estimates_in_bucket(delays, none, index) == 0
}

// The corrected view never shows a longer wait than was measured, or more requests than were due.
pub proof fn estimates_never_exaggerate(delay: Delay, spacing: Spacing) {
  claim every index in bucket_of(delay) + 1..bucket_count {
    hidden_in_bucket(delay, spacing, index) == 0
  } by {
    buckets_ascend(bucket_of(delay), index)
  }

  claim hidden_before(delay, spacing, bucket_count) == max(delay / spacing - 1, 0)
  decreases delay

  one_request_fewer(delay, spacing, bucket_count)
  if delay >= 2 * spacing { estimates_never_exaggerate(delay - spacing, spacing) }
}

// The estimates that a delay adds to all the buckets before `end`.
spec fn hidden_before(delay: Delay, spacing: Spacing, end: Int) -> Int {
  require 0 <= end <= bucket_count

  if end == 0 { return 0 }
  hidden_before(delay, spacing, end - 1) + hidden_in_bucket(delay, spacing, end - 1)
}

proof fn one_request_fewer(delay: Delay, spacing: Spacing, end: Int) {
  require 0 <= end <= bucket_count
  claim hidden_before(delay, spacing, end)
    == if delay < 2 * spacing {
      0
    } else {
      hidden_before(delay - spacing, spacing, end) + Int(bucket_of(delay - spacing) < end)
    }

  decreases end

  if end > 0 {
    one_request_fewer(delay, spacing, end - 1)
    if delay >= 2 * spacing {
      buckets_ascend(bucket_of(delay - spacing), end - 1)
      buckets_ascend(end - 1, bucket_of(delay - spacing))
    }
  }
}

// A percentile's bucket contains the true percentile of the delays that a histogram has counted.
pub fn percentile_of(histogram: Histogram, delays: [Delay], percent: Percent) -> Bucket? {
  proved require counts_exactly(histogram, delays)
  claim (result is none) == delays.is_empty()
  claim every value: Delay {
    if is_true_percentile(value, delays, percent) {
      result is some(bucket) and bucket.low <= value <= bucket.high
    }
  }

  prove every end in 0..=bucket_count {
    histogram.count_before(end) == delays.count(delay => bucket_of(delay) < end)
  } by {
    counts_before(histogram, delays, end)
  }

  reported = histogram.percentile(percent)
  prove every value: Delay {
    if is_true_percentile(value, delays, percent) {
      reported is some(bucket) and bucket.low <= value <= bucket.high
    }
  } by {
    ranks_in_bucket(delays, value)
  }

  reported
}

proof fn counts_before(histogram: Histogram, delays: [Delay], end: Int) {
  require counts_exactly(histogram, delays), 0 <= end <= bucket_count
  claim histogram.count_before(end) == delays.count(delay => bucket_of(delay) < end)
  decreases end

  if end > 0 {
    counts_before(histogram, delays, end - 1)
    prove histogram.count_before(end)
      == histogram.count_before(end - 1) + histogram.count_in(end - 1)
  }
}

// A value's bucket has all the delays that equal it, and earlier buckets have only shorter ones.
proof fn ranks_in_bucket(delays: [Delay], value: Delay) {
  claim every end in 0..=bucket_of(value) {
    delays.count(delay => bucket_of(delay) < end) <= delays.count(delay => delay < value)
  }

  claim every end in bucket_of(value) + 1..=bucket_count {
    delays.count(delay => bucket_of(delay) < end) >= delays.count(delay => delay <= value)
  }

  prove every delay in delays {
    if delay <= value {
      bucket_of(delay) <= bucket_of(value)
    } else {
      bucket_of(delay) >= bucket_of(value)
    }
  } by {
    buckets_ascend(bucket_of(value), bucket_of(delay))
  }
}
