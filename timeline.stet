// The entries of one source that haven't been replaced.

import sorted { SortedMap }
import ./buckets { BucketIndex }
import ./entry { Time }
import ./interval { View }
import ./saved { Saved }

pub data Span { start: Time, end: Time } where start < end

// An entry without its source.
pub data Kept { span: Span, saved: Saved }

// Several entries have the same start only if they clash.
pub type Timeline { by_start: SortedMap<Time, List<Kept>> = SortedMap.new(), longest: Time = 0 }
  claim @by_start.is_valid()
  claim every group in @by_start.entries() {
    every entry in group.value {
      entry.span.start == group.key and entry.span.end - entry.span.start <= @longest
    }
  }

pub fn Timeline.new() -> Timeline {
  claim every start: Time { result.starting_at(start).is_empty() }

  Timeline {}
}

pub fn Timeline.add(edit self, take entry: Kept) {
  claim every start: Time {
    if start == old entry.span.start {
      has_taken_in(@starting_at(start), (old self).starting_at(start), old entry)
    } else {
      identical(@starting_at(start), (old self).starting_at(start))
    }
  }

  @longest = max(@longest, entry.span.end - entry.span.start)
  start = entry.span.start
  keep(edit @by_start.get_or_insert(start, []), entry)
}

// Whatever a replaced entry would replace, so does the one that replaced it. So dropping it changes
// nothing for those that arrive later.
fn keep(edit kept: List<Kept>, take entry: Kept) {
  claim has_taken_in(kept, old kept, old entry)

  if kept.any(other => other.replaces(entry)) { return }
  kept.retain(other => not entry.replaces(other))
  kept.reserve_exact(1)  // There's seldom a second.
  kept.push(entry)
}

// Equal entries replace each other.
fn Kept.replaces(self, other: Kept) -> Bool {
  claim result == @has_all_of(other)

  @span.start == other.span.start and @span.end >= other.span.end and @saved.includes(other.saved)
}

// Returns, in order of their starts, the entries that overlap the span, those that overlap one that
// ends in it, and perhaps some earlier ones.
pub fn Timeline.near(self, span: Span) -> List<read Kept> {
  claim is_in_order(result) and every entry in result { entry.span.start < span.end }
  claim every group in @by_start.entries() {
    every entry in group.value {
      if @bears_on(entry, span) {
        any each in result { identical(each, entry) }
      }
    }
  }

  earliest = max(max(span.start - @longest, 0) - @longest, 0)
  groups = @by_start.iter().at_least(earliest).less_than(span.end)
  spec all = groups.entries()
  spec var done = 0

  prove every later in 0..all.size {
    every at in 0..later { all[at].key < all[later].key }
  }

  var near = List<read Kept>()
  for group in groups {
    // `done` counts the groups that the loop has been through.
    invariant 0 <= done <= all.size and identical(_rest.entries(), all[done..])
    invariant every entry in near { done > 0 and entry.span.start <= all[done - 1].key }
    invariant every at in 0..done {
      every entry in all[at].value {
        any each in near { identical(each, entry) }
      }
    }

    for entry in group.value { near.push(entry) }

    spec done += 1
  }

  near
}

// Returns every entry, in order of their starts. The order of those with the same start doesn't
// depend on how they arrived.
pub fn Timeline.all(self) -> List<read Kept> {
  claim is_in_order(result)
  claim every span: Span, view: View, index: BucketIndex {
    result.sum(entry => entry.count_in(span, view, index)) == @count_in(span, view, index)
  }

  spec groups = @by_start.entries()
  spec var done = 0
  var all = List<read Kept>()
  for group in @by_start.iter() {
    invariant 0 <= done <= groups.size and identical(_rest.entries(), groups[done..])
    invariant every span: Span, view: View, index: BucketIndex {
      all.sum(entry => entry.count_in(span, view, index))
        == groups[..done].sum(each => each.value.sum(entry => entry.count_in(span, view, index)))
    }

    spec before = all
    for at, entry in group.value {
      invariant every span: Span, view: View, index: BucketIndex {
        all.sum(each => each.count_in(span, view, index))
          == before.sum(each => each.count_in(span, view, index))
            + group.value[..at].sum(each => each.count_in(span, view, index))
      }

      all.push(entry)
    }

    spec done += 1
  }

  all.sort_by(entry => (entry.span.start, entry.span.end, entry.saved.bytes[..]))
  all
}

// The samples in a bucket, of all the entries that end in the span.
pub spec fn Timeline.count_in(self, span: Span, view: View, index: BucketIndex) -> Int {
  @by_start.entries().sum(group => group.value.sum(entry => entry.count_in(span, view, index)))
}

pub spec fn Kept.count_in(self, span: Span, view: View, index: BucketIndex) -> Int {
  if span.has_end(@span.end) { @saved.contents.count_in(view, index) } else { 0 }
}

pub spec fn Timeline.starting_at(self, start: Time) -> List<Kept> { @by_start.get(start) else [] }

spec fn Timeline.bears_on(self, entry: Kept, span: Span) -> Bool {
  overlap(entry.span, span) or any group in @by_start.entries() {
    any other in group.value {
      span.has_end(other.span.end) and overlap(entry.span, other.span)
    }
  }
}

pub spec fn Span.has(self, time: Time) -> Bool { @start <= time < @end }

// Whether an entry that ends at this time "ends in the span", and so counts in it.
pub spec fn Span.has_end(self, end: Time) -> Bool { @start < end <= @end }

pub spec fn overlap(one: Span, other: Span) -> Bool {
  one.start < other.end and other.start < one.end
}

pub spec fn is_in_order(entries: [read Kept]) -> Bool {
  every later in 0..entries.size {
    every at in 0..later { entries[at].span.start <= entries[later].span.start }
  }
}

spec fn is_among(entry: Kept, entries: [Kept]) -> Bool {
  any each in entries { identical(each, entry) }
}

spec fn Kept.has_all_of(self, other: Kept) -> Bool {
  @span.start == other.span.start
    and @span.end >= other.span.end
    and every view: View, index: BucketIndex {
      @saved.contents.count_in(view, index) >= other.saved.contents.count_in(view, index)
    }
}

// Whether `kept` is what remains of `added` once those that are equal or replaced are left out.
spec fn remains_of(kept: [Kept], added: [Kept]) -> Bool {
  (every entry in kept { is_among(entry, added) })
    and (every entry in added {
      any each in kept { each.has_all_of(entry) }
    })
    and every at in 0..kept.size {
      every other in 0..kept.size { at == other or not kept[at].has_all_of(kept[other]) }
    }
}

pub spec fn has_taken_in(after: [Kept], before: [Kept], entry: Kept) -> Bool {
  every added: List<Kept> {
    if remains_of(before, added) { remains_of(after, added + [entry]) }
  }
}

// What remains doesn't depend on the order in which entries were added, or how often.
pub proof fn order_is_ignored(one: [Kept], added: [Kept], other: [Kept], reordered: [Kept]) {
  require remains_of(one, added) and remains_of(other, reordered)
  require every entry in added { is_among(entry, reordered) }
  require every entry in reordered { is_among(entry, added) }
  claim every entry in one {
    any twin in other { twin.has_all_of(entry) and entry.has_all_of(twin) }
  }
}
