// Finds the entries of one source that overlap another, so that their delays might count twice.

import ./entry { Time }
import ./timeline { Kept, is_in_order, overlap }

// One walk through entries that are in order of their starts. An entry clashes if an earlier one
// ends after it starts, or the next one starts before it ends.
pub type Clashes {
  pub readonly entries: [read Kept],
  pub readonly passed: Size = 0,
  latest_end: Time = 0,  // Of the entries that have been passed.
} where passed <= entries.size
  claim is_in_order(@entries)
  claim every at in 0..@passed { @entries[at].span.end <= @latest_end }
  claim @latest_end == 0 or any at in 0..@passed { @entries[at].span.end == @latest_end }

pub fn Clashes.among(entries: [read Kept]) -> Clashes {
  proved require is_in_order(entries)
  claim identical(result.entries, entries) and result.passed == 0

  Clashes { entries }
}

// Returns the position of the next entry that clashes.
pub fn Clashes.next(edit self) -> Size? {
  claim identical(@entries, old @entries)
  claim every at in old @passed..(result else @entries.size) { not overlaps_another(@entries, at) }
  claim if result is some(at) { overlaps_another(@entries, at) }

  // This is kept short, so that `stet add` can see that the callers' loops end.
  claim if result is some(at) { old @passed <= at and @passed == at + 1 }

  while @passed < @entries.size {
    at = @passed
    span = @entries[at].span
    is_clashing =
      @latest_end > span.start or at + 1 < @entries.size and @entries[at + 1].span.start < span.end

    (@passed, @latest_end) = (at + 1, max(@latest_end, span.end))
    if is_clashing { return at }
  }

  none
}

pub spec fn overlaps_another(entries: [read Kept], at: Int) -> Bool {
  require 0 <= at < entries.size

  any other in 0..entries.size {
    other != at and overlap(entries[at].span, entries[other].span)
  }
}
