// The live histogram that one thread records into. Each is allocated whole from the start, and
// behind a Box, so a swap only moves a pointer.

import ./buckets { BucketIndex, Delay, bucket_of, delays_in_bucket }
import ./compact { Compact }
import ./full { Full }
import ./interval { Interval, View }
import ./lanes { Counter }
import ./stalls { Spacing, estimates_in_bucket }

pub type Tally = compact(Box<Compact>) | full(Full)

pub fn Tally.new_compact() -> Tally {
  claim result.is_empty()

  :compact(Box.of(Compact.new()))
}

pub fn Tally.new_full() -> Tally {
  claim result.is_empty() and result is :full(_)

  :full(Full.new())
}

pub Tally is Counter {
  // Counts a delay that hides no requests. Returns false, and changes nothing, if there's no room.
  inline fn count(edit self, delay: Delay) -> Bool {
    bucket = bucket_of(delay)
    match edit self {
      :compact(compact) => compact.count(bucket)
      :full(full) => {
        full.count(bucket)
        true
      }
    }
  }

  // Returns false, and changes nothing, if there isn't room for them all.
  fn record_all(edit self, delays: [Delay], spacing: Spacing?) -> Bool {
    claim terminates

    match edit self {
      :compact(compact) => compact.record_all(delays, spacing)
      :full(full) => {
        full.record_all(delays, spacing)
        true
      }
    }
  }

  // If the delays were accepted, the raw counts have gained them and nothing else, whatever the
  // spacing, and the estimates have gained just what they hid. If they were refused, no count has
  // changed. Nothing is refused that there was room for.
  spec fn has_answered(
    self,
    before: Tally,
    is_accepted: Bool,
    delays: [Delay],
    spacing: Spacing?,
  ) -> Bool {
    (self is :full(_)) == (before is :full(_))
      and is_accepted == before.can_hold(delays, spacing)
      and every index: BucketIndex {
        @raw_in(index)
            == before.raw_in(index)
              + (if is_accepted { delays_in_bucket(delays, index) } else { 0 })
          and @estimated_in(index)
            == before.estimated_in(index)
              + (if is_accepted { estimates_in_bucket(delays, spacing, index) } else { 0 })
      }
  }
}

pub fn Tally.add_to(self, edit interval: Interval) {
  claim every index: BucketIndex {
    interval.raw.count_in(index) == (old interval).raw.count_in(index) + @raw_in(index)
      and interval.estimated.count_in(index)
        == (old interval).estimated.count_in(index) + @estimated_in(index)
  }

  match self {
    :compact(compact) => compact.add_to(edit interval)
    :full(full) => full.add_to(edit interval)
  }
}

// Leaves this tally ready to be the next spare.
pub fn Tally.clear(edit self) {
  claim @is_empty() and (self is :full(_)) == (old self is :full(_))

  match edit self {
    :compact(compact) => compact.clear()
    :full(full) => full.clear()
  }
}

pub spec fn Tally.raw_in(self, index: BucketIndex) -> Int {
  match self {
    :compact(compact) => compact.raw_in(index)
    :full(full) => full.raw_in(index)
  }
}

pub spec fn Tally.estimated_in(self, index: BucketIndex) -> Int {
  match self {
    :compact(compact) => compact.estimated_in(index)
    :full(full) => full.estimated_in(index)
  }
}

pub spec fn Tally.count_in(self, view: View, index: BucketIndex) -> Int {
  if view is :raw { @raw_in(index) } else { @estimated_in(index) }
}

pub spec fn Tally.is_empty(self) -> Bool {
  every index: BucketIndex { @raw_in(index) == 0 and @estimated_in(index) == 0 }
}

spec fn Tally.can_hold(self, delays: [Delay], spacing: Spacing?) -> Bool {
  match self {
    :compact(compact) => compact.can_hold(delays, spacing)
    :full(_) => true
  }
}
