// Keeps entries from any logs, and answers questions about spans of time.

part rollup

import sorted { SortedMap }
import ./buckets { BucketIndex }
import ./clashes { Clashes, overlaps_another }
import ./entry { Entry, Source, Time }
import ./interval { Interval, View }
import ./row
import ./timeline { Kept, Span, Timeline, is_in_order }

pub type Archive { timelines: SortedMap<Source, Timeline> }
  claim @timelines.is_valid()

// The lists are ordered by source, and then by time.
pub data Answer {
  interval: Interval = Interval {},
  missing: List<Missing> = [],
  counted_later: List<CountedLater> = [],
}

// An unbroken stretch of a span that none of a source's entries covers.
pub data Missing { source: Source, start: Time, end: Time }

// The stretch of a span that's covered by a source's entries that end after it. Its delays aren't
// in the sum.
pub data CountedLater { source: Source, start: Time, end: Time }

// `clash` has the source and start of an entry that overlaps another, so that its delays might be
// counted twice.
pub type Refusal = clash(Source, Time) | too_many_samples

pub Refusal is Shown {
  fn text(self) -> Text {
    match self {
      :clash(source, start) => "the entry of {source} that starts at {start} overlaps another"
      :too_many_samples => "the sum would have 2^127 samples or more"
    }
  }
}

// The entries of one source that bear on a question, in order of their starts.
data Near { source: read Source, entries: List<read Kept> }

pub fn Archive.new() -> Archive { Archive { timelines: SortedMap.new() } }

// Entries may come in any order, and any number of times.
pub fn Archive.add(edit self, entry: Entry) uses nothing {
  kept = Kept { span: Span { start: entry.start, end: entry.end }, saved: entry.saved }
  @timelines.get_or_insert(entry.source, Timeline.new()).add(kept)
}

// Adds up the entries that end after `start` and no later than `end`, of one source or all.
pub fn Archive.ask(self, start: Time, end: Time, source: Source? = none) -> Answer fails Refusal
    uses nothing {
  require start < end
  claim never panics except [row.plus]

  span = Span { start, end }
  var asked = List<Near>()
  if source is some(name) {
    entries = if @timelines.get(name) is some(timeline) { timeline.near(span) } else { [] }
    asked.push(Near { source: name, entries })
  } else {
    for each in @timelines.iter() {
      asked.push(Near { source: each.key, entries: each.value.near(span) })
    }
  }

  answer_from(asked, span)
}

fn answer_from(asked: [Near], span: Span) -> Answer fails Refusal {
  proved require every near in asked { is_near(near.entries, span) }
  proved require every later in 0..asked.size {
    every at in 0..later { asked[at].source != asked[later].source }
  }

  // No time passes for a quiet one unless its delays are in the sum.
  claim if succeeds {
    every near in asked {
      every time in span.start..span.end {
        Int(is_summed(near.entries, span, time))
            + Int(result.is_missing(near.source, time))
            + Int(result.is_counted_later(near.source, time))
          == 1
      }
    }
  }

  claim if succeeds { lists_stretches(result, asked, span) }
  claim if succeeds {
    every view: View, index: BucketIndex {
      result.interval.count_in(view, index)
        == asked.sum(near => sum_in(near.entries, span, view, index))
    }
  }

  // Nothing that's counted overlaps another entry of its source.
  claim fails
    == (has_clash(asked, span) or asked.sum(near => samples_in(near.entries, span)) >= 1 << 127)
  claim (fails :clash(_, _)) == has_clash(asked, span)

  // A clash in any source comes before a sum that's too large.
  for near in asked {
    if first_clash(near.entries, span) is some(start) { fail :clash(near.source, start) }
  }

  var answer = Answer {}
  for done, near in asked {
    invariant samples_of(answer.interval)
      == asked[..done].sum(each => samples_in(each.entries, span))
    invariant samples_of(answer.interval) < 1 << 127
    invariant lists_stretches(answer, asked[..done], span)
    invariant every view: View, index: BucketIndex {
      answer.interval.count_in(view, index)
        == asked[..done].sum(each => sum_in(each.entries, span, view, index))
    }

    add_up(edit answer.interval, near.entries, span)
    answer.list_stretches(near, span)
  }

  answer
}

fn Answer.list_stretches(edit self, near: Near, span: Span) {
  proved require is_near(near.entries, span)
  claim identical(@interval, old @interval)
  claim every source: Source, time: Time {
    @is_missing(source, time)
      == ((old self).is_missing(source, time) or near.leaves_out(span, source, time))
  }

  claim every source: Source, time: Time {
    @is_counted_later(source, time)
      == ((old self).is_counted_later(source, time) or near.counts_later(span, source, time))
  }

  for gap in gaps(near.entries, span) {
    @missing.push(Missing { source: near.source, start: gap.start, end: gap.end })
  }

  // Each entry that ends after the span covers all the rest of it, so the first covers the most.
  if near.entries.first_where(entry => entry.span.end > span.end) is some(first) {
    start = max(first.span.start, span.start)
    @counted_later.push(CountedLater { source: near.source, start, end: span.end })
  }
}

fn counts_in(entry: Kept, span: Span) -> Bool {
  claim result == span.has_end(entry.span.end)

  span.start < entry.span.end <= span.end
}

// Returns the start of the first entry that counts in the span and overlaps another.
fn first_clash(entries: [read Kept], span: Span) -> Time? {
  proved require is_in_order(entries)
  claim (result is none) == every at in 0..entries.size { not clashes_in(entries, at, span) }
  claim if result is some(start) {
    (any at in 0..entries.size {
      clashes_in(entries, at, span) and entries[at].span.start == start
    })
      and every at in 0..entries.size {
        if clashes_in(entries, at, span) { start <= entries[at].span.start }
      }
  }

  var clashes = Clashes.among(entries)
  while clashes.next() is some(at) {
    decreases entries.size - clashes.passed

    if counts_in(entries[at], span) { return entries[at].span.start }
  }

  none
}

fn add_up(edit sum: Interval, entries: [read Kept], span: Span) fails Refusal {
  proved require samples_of(sum) < 1 << 127
  claim fails == (samples_of(old sum) + samples_in(entries, span) >= 1 << 127)
  claim never fails :clash(_, _)
  claim if succeeds {
    samples_of(sum) == samples_of(old sum) + samples_in(entries, span)
  }

  claim if succeeds {
    every view: View, index: BucketIndex {
      sum.count_in(view, index)
        == (old sum).count_in(view, index) + sum_in(entries, span, view, index)
    }
  }

  for done, entry in entries {
    invariant samples_of(sum) == samples_of(old sum) + samples_in(entries[..done], span)

    if counts_in(entry, span) { add_within_limit(edit sum, entry.saved.interval()) }
  }
}

// The limit is on both views together, so that the corrected view of a sum can be worked out.
fn add_within_limit(edit sum: Interval, more: Interval) fails Refusal {
  raw = sum.raw.total.checked_add(more.raw.total) else fail :too_many_samples
  estimated = sum.estimated.total.checked_add(more.estimated.total) else fail :too_many_samples
  if raw.checked_add(estimated) is none { fail :too_many_samples }

  sum.add(more)
}

// Returns the stretches of the span that no entry covers.
fn gaps(entries: [read Kept], span: Span) -> List<Span> {
  proved require is_near(entries, span)
  claim every time: Time {
    (any gap in result { gap.has(time) })
      == (span.has(time) and every entry in entries { not entry.span.has(time) })
  }

  // They're in order, and no two could be joined.
  claim every at in 1..result.size { result[at - 1].end < result[at].start }

  var found = List<Span>(), covered = span.start
  for entry in entries {
    invariant every gap in found { gap.end < covered }
    invariant every time: Time {
      (any gap in found { gap.has(time) })
        == (span.start <= time < covered and every each in entries { not each.span.has(time) })
    }

    if covered < entry.span.start { found.push(Span { start: covered, end: entry.span.start }) }
    covered = max(covered, entry.span.end)
  }

  if covered < span.end { found.push(Span { start: covered, end: span.end }) }
  found
}

spec fn is_near(entries: [read Kept], span: Span) -> Bool {
  is_in_order(entries) and every entry in entries { entry.span.start < span.end }
}

spec fn is_summed(entries: [read Kept], span: Span, time: Time) -> Bool {
  any entry in entries { entry.span.has(time) and span.has_end(entry.span.end) }
}

spec fn Answer.is_missing(self, source: Source, time: Time) -> Bool {
  any gap in @missing { gap.source == source and gap.start <= time < gap.end }
}

spec fn Answer.is_counted_later(self, source: Source, time: Time) -> Bool {
  any later in @counted_later { later.source == source and later.start <= time < later.end }
}

spec fn Near.leaves_out(self, span: Span, source: Source, time: Time) -> Bool {
  @source == source and span.has(time) and every entry in @entries { not entry.span.has(time) }
}

spec fn Near.counts_later(self, span: Span, source: Source, time: Time) -> Bool {
  @source == source
    and span.has(time)
    and any entry in @entries { entry.span.has(time) and entry.span.end > span.end }
}

spec fn lists_stretches(answer: Answer, asked: [Near], span: Span) -> Bool {
  every source: Source, time: Time {
    answer.is_missing(source, time) == (any near in asked { near.leaves_out(span, source, time) })
      and answer.is_counted_later(source, time)
        == any near in asked { near.counts_later(span, source, time) }
  }
}

spec fn clashes_in(entries: [read Kept], at: Int, span: Span) -> Bool {
  require 0 <= at < entries.size

  span.has_end(entries[at].span.end) and overlaps_another(entries, at)
}

spec fn has_clash(asked: [Near], span: Span) -> Bool {
  any near in asked {
    any at in 0..near.entries.size { clashes_in(near.entries, at, span) }
  }
}

spec fn sum_in(entries: [read Kept], span: Span, view: View, index: BucketIndex) -> Int {
  entries.sum(entry => entry.count_in(span, view, index))
}

spec fn samples_in(entries: [read Kept], span: Span) -> Int {
  claim result >= 0

  entries.sum(entry => if span.has_end(entry.span.end) {
    samples_of(entry.saved.contents)
  } else {
    0
  })
}

spec fn samples_of(interval: Interval) -> Int { interval.raw.total + interval.estimated.total }

// Two spans that meet count each entry between them just once, as the whole does.
pub proof fn spans_add_up(
  entries: [read Kept],
  early: Span,
  late: Span,
  view: View,
  index: BucketIndex,
) {
  require early.end == late.start
  claim sum_in(entries, early, view, index) + sum_in(entries, late, view, index)
    == sum_in(entries, Span { start: early.start, end: late.end }, view, index)
}
