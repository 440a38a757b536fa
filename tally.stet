// The live histogram that one thread records into. Each is allocated whole from the start, and
// behind a Box, so a swap only moves a pointer.

import ./buckets { BucketIndex, Delay }
import ./compact { Compact }
import ./full { Full }
import ./interval { Interval }
import ./stalls { Spacing }

pub type Tally = compact(Box<Compact>) | full(Full)

pub fn Tally.new_compact() -> Tally { :compact(Box.of(Compact.new())) }

pub fn Tally.new_full() -> Tally { :full(Full.new()) }

// Counts a delay that hides no requests. Returns false, and changes nothing, if there's no room.
pub inline fn Tally.count(edit self, bucket: BucketIndex) -> Bool {
  match edit self {
    :compact(compact) => compact.count(bucket)
    :full(full) => {
      full.count(bucket)
      true
    }
  }
}

// Returns false, and changes nothing, if there may not be room for them all.
pub fn Tally.record_all(edit self, delays: [Delay], spacing: Spacing?) -> Bool {
  match edit self {
    :compact(compact) => compact.record_all(delays, spacing)
    :full(full) => {
      full.record_all(delays, spacing)
      true
    }
  }
}

// Moves every count into `interval`, which leaves this tally ready to be the next spare.
pub fn Tally.drain_into(edit self, edit interval: Interval) {
  match edit self {
    :compact(compact) => compact.drain_into(edit interval)
    :full(full) => full.drain_into(edit interval)
  }
}

pub spec fn Tally.is_empty(self) -> Bool {
  match self {
    :compact(compact) => compact.is_empty()
    :full(full) => full.is_empty()
  }
}
