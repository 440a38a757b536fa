// The entries of one source that haven't been replaced.

import sorted { SortedMap }
import ./entry { Time }
import ./saved { Saved }

pub data Span { start: Time, end: Time } where start < end

// An entry without its source.
pub data Kept { span: Span, saved: Saved }

// Several entries have the same start only if they clash.
pub type Timeline { by_start: SortedMap<Time, List<Kept>> = SortedMap.new(), longest: Time = 0 }

pub fn Timeline.new() -> Timeline { Timeline {} }

pub fn Timeline.add(edit self, take entry: Kept) {
  @longest = max(@longest, entry.span.end - entry.span.start)
  start = entry.span.start
  keep(edit @by_start.get_or_insert(start, []), entry)
}

// Whatever a replaced entry would replace, so does the one that replaced it. So dropping it changes
// nothing for those that arrive later.
fn keep(edit kept: List<Kept>, take entry: Kept) {
  if kept.any(other => other.replaces(entry)) { return }
  kept.retain(other => not entry.replaces(other))
  kept.reserve_exact(1)  // There's seldom a second.
  kept.push(entry)
}

// Equal entries replace each other.
fn Kept.replaces(self, other: Kept) -> Bool {
  @span.start == other.span.start and @span.end >= other.span.end and @saved.includes(other.saved)
}

// Returns, in order of their starts, the entries that overlap the span, those that overlap one that
// ends in it, and perhaps some earlier ones.
pub fn Timeline.near(self, span: Span) -> List<read Kept> {
  earliest = max(max(span.start - @longest, 0) - @longest, 0)
  var near = List<read Kept>()
  for group in @by_start.iter().at_least(earliest).less_than(span.end) {
    for entry in group.value { near.push(entry) }
  }

  near
}
