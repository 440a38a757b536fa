// The live histogram that one thread records into. Each is allocated whole from the start, and
// behind a Box, so a swap only moves a pointer.

import ./buckets { BucketIndex, Delay, bucket_of }
import ./compact { Compact }
import ./full { Full }
import ./interval { Interval, View }
import ./lanes { Counter }
import ./stalls { Spacing, samples_in_bucket }

pub type Tally = compact(Box<Compact>) | full(Full)

pub fn Tally.new_compact() -> Tally {
  claim result.is_empty()

  :compact(Box.of(Compact.new()))
}

pub fn Tally.new_full() -> Tally {
  claim result.is_empty() and result is :full(_)

  :full(Full.new())
}

pub Tally is Counter {
  // Counts a delay that hides no requests. Returns false, and changes nothing, if there's no room.
  inline fn count(edit self, delay: Delay) -> Bool {
    bucket = bucket_of(delay)
    match edit self {
      :compact(compact) => compact.count(bucket)
      :full(full) => {
        full.count(bucket)
        true
      }
    }
  }

  // Returns false, and changes nothing, if there isn't room for them all.
  fn record_all(edit self, delays: [Delay], spacing: Spacing?) -> Bool {
    claim terminates

    match edit self {
      :compact(compact) => compact.record_all(delays, spacing)
      :full(full) => {
        full.record_all(delays, spacing)
        true
      }
    }
  }

  // If the delays were accepted, the raw counts have gained them and nothing else, whatever the
  // spacing, and the estimates have gained just what they hid. If they were refused, no count has
  // changed. Nothing is refused that there was room for.
  spec fn has_answered(
    self,
    before: Tally,
    is_accepted: Bool,
    delays: [Delay],
    spacing: Spacing?,
  ) -> Bool {
    (self is :full(_)) == (before is :full(_))
      and is_accepted == before.can_hold(delays, spacing)
      and every view: View, index: BucketIndex {
        added = if is_accepted { samples_in_bucket(delays, spacing, view, index) } else { 0 }
        @count_in(view, index) == before.count_in(view, index) + added
      }
  }
}

pub fn Tally.add_to(self, edit interval: Interval) {
  claim every view: View, index: BucketIndex {
    interval.count_in(view, index) == (old interval).count_in(view, index) + @count_in(view, index)
  }

  match self {
    :compact(compact) => compact.add_to(edit interval)
    :full(full) => full.add_to(edit interval)
  }
}

// Leaves this tally ready to be the next spare.
pub fn Tally.clear(edit self) {
  claim @is_empty() and (self is :full(_)) == (old self is :full(_))

  match edit self {
    :compact(compact) => compact.clear()
    :full(full) => full.clear()
  }
}

pub spec fn Tally.count_in(self, view: View, index: BucketIndex) -> Int {
  match self {
    :compact(compact) => compact.count_in(view, index)
    :full(full) => full.count_in(view, index)
  }
}

pub spec fn Tally.is_empty(self) -> Bool {
  every view: View, index: BucketIndex { @count_in(view, index) == 0 }
}

spec fn Tally.can_hold(self, delays: [Delay], spacing: Spacing?) -> Bool {
  match self {
    :compact(compact) => compact.can_hold(delays, spacing)
    :full(_) => true
  }
}
