// Merges an archive's entries into fewer, longer ones.

part of archive

// A length of time, in the entries' unit.
pub type StepSize = Int where 1 <= it

// Returns the entries by source and then by start, with those that end in the same step merged. It
// never merges across a gap, or an entry that clashes, so later questions still find those.
//
// Pass `keep_ends` if the logs have earlier or later entries that aren't in the archive, as other
// days do. Each source's first and last entries then come back as they were, since those are the
// ones that may replace an entry of another day, or be replaced by one.
pub fn Archive.roll_up(self, step: StepSize, keep_ends: Bool = false) -> List<Entry> fails Refusal
    uses nothing {
  claim never panics except [row.plus]
  claim never fails :clash(_, _)
  claim if succeeds {
    every source: Source, span: Span, view: View, index: BucketIndex {
      if is_whole_steps(span, step) {
        rolled_in(result, source, span, view, index)
          == kept_in(@timelines.entries(), source, span, view, index)
      }
    }
  }

  spec timelines = @timelines.entries()
  spec var done = 0
  var rolled = List<Entry>()
  for timeline in @timelines.iter() {
    invariant 0 <= done <= timelines.size and identical(_rest.entries(), timelines[done..])
    invariant every source: Source, span: Span, view: View, index: BucketIndex {
      if is_whole_steps(span, step) {
        rolled_in(rolled, source, span, view, index)
          == kept_in(timelines[..done], source, span, view, index)
      }
    }

    entries = timeline.value.all()
    merged = merge_runs(timeline.key, entries, step, keep_ends)
    prove every source: Source, span: Span, view: View, index: BucketIndex {
      if is_whole_steps(span, step) {
        rolled_in(merged, source, span, view, index)
          == if timeline.key == source { timeline.value.count_in(span, view, index) } else { 0 }
      }
    }

    rolled.append(merged)
    spec done += 1
  }

  prove identical(timelines[..done], timelines)
  rolled
}

fn merge_runs(source: Source, entries: [read Kept], step: StepSize, keep_ends: Bool) -> List<Entry>
    fails Refusal {
  proved require is_in_order(entries)
  claim if succeeds {
    every entry in result { entry.source == source }
  }

  claim if succeeds {
    every span: Span, view: View, index: BucketIndex {
      if is_whole_steps(span, step) {
        rolled_in(result, source, span, view, index) == sum_in(entries, span, view, index)
      }
    }
  }

  // No gap is hidden, and none is made.
  claim if succeeds {
    every time: Time {
      (any entry in result { entry.start <= time < entry.end })
        == any entry in entries { entry.span.has(time) }
    }
  }

  // Nor is a clash hidden, or an end that has to be kept.
  claim if succeeds {
    every at in 0..entries.size {
      if stays_apart(entries, at, keep_ends) {
        any entry in result { is_unchanged(entry, entries[at]) }
      }
    }
  }

  // Every two neighbors that may be merged are.
  claim if succeeds {
    result.size
      == range_list(0, entries.size).count(at => not joins_next(entries, at, step, keep_ends))
  }

  claim never fails :clash(_, _)
  claim if succeeds {
    every entry in result { samples_of(entry.saved.contents) < 1 << 127 }
  }

  claim if fails {
    any from in 0..entries.size {
      any last in from..entries.size {
        (every at in from..last { joins_next(entries, at, step, keep_ends) })
          and entries[from..last + 1].sum(entry => samples_of(entry.saved.contents)) >= 1 << 127
      }
    }
  }

  apart = find_apart(entries, keep_ends)
  var merged = List<Entry>(), first = 0
  for at, entry in entries {
    invariant 0 <= first <= at and (first == at or at < entries.size)
    invariant every each in first..at { joins_next(entries, each, step, keep_ends) }
    invariant every each in merged {
      each.source == source and samples_of(each.saved.contents) < 1 << 127
    }

    invariant every span: Span, view: View, index: BucketIndex {
      if is_whole_steps(span, step) {
        rolled_in(merged, source, span, view, index) == sum_in(entries[..first], span, view, index)
      }
    }

    invariant every time: Time {
      (any each in merged { each.start <= time < each.end })
        == any each in entries[..first] { each.span.has(time) }
    }

    invariant every done in 0..first {
      if stays_apart(entries, done, keep_ends) {
        any each in merged { is_unchanged(each, entries[done]) }
      }
    }

    invariant merged.size
      == range_list(0, at).count(each => not joins_next(entries, each, step, keep_ends))

    is_joined = at + 1 < entries.size
      and not apart[at]
      and not apart[at + 1]
      and meet_in_step(entry.span, entries[at + 1].span, step)
    prove is_joined == joins_next(entries, at, step, keep_ends)
    if is_joined { continue }

    merged.push(merge(source, entries[first..at + 1], proof_only(step)))
    first = at + 1
  }

  merged
}

// Returns whether each entry has to come back as it was.
fn find_apart(entries: [read Kept], keep_ends: Bool) -> List<Bool> {
  proved require is_in_order(entries)
  claim result.size == entries.size
  claim every at in 0..entries.size { result[at] == stays_apart(entries, at, keep_ends) }

  var apart = List.filled_by(entries.size, at => keep_ends and (at == 0 or at == entries.size - 1))
  var clashes = Clashes.among(entries)
  while clashes.next() is some(at) {
    invariant identical(clashes.entries, entries) and apart.size == entries.size
    invariant every each in 0..entries.size {
      apart[each]
        == (each < clashes.passed and overlaps_another(entries, each)
          or keep_ends and not 0 < each < entries.size - 1)
    }

    decreases entries.size - clashes.passed

    apart[at] = true
  }

  apart
}

fn meet_in_step(early: Span, late: Span, step: StepSize) -> Bool {
  claim result == follows_in_step(early, late, step)

  early.end == late.start and (early.end - 1) / step == (late.end - 1) / step
}

fn merge(source: Source, run: [read Kept], step: ProofOnly<StepSize>) -> Entry fails Refusal {
  proved require is_run(run, step)
  claim fails == (run.sum(entry => samples_of(entry.saved.contents)) >= 1 << 127)
  claim never fails :clash(_, _)
  claim if succeeds {
    result.source == source and samples_of(result.saved.contents) < 1 << 127
  }

  claim if succeeds and run.size == 1 { is_unchanged(result, run[0]) }
  claim if succeeds {
    every time: Time {
      (result.start <= time < result.end) == any entry in run { entry.span.has(time) }
    }
  }

  claim if succeeds {
    every asked: Span, view: View, index: BucketIndex {
      if is_whole_steps(asked, step) {
        rolled_in([result], source, asked, view, index) == sum_in(run, asked, view, index)
      }
    }
  }

  proof run_is_unbroken(run, step)
  span = Span { start: run[0].span.start, end: run[run.size - 1].span.end }
  var sum = Interval {}
  add_up(edit sum, run, span)
  prove every asked: Span, view: View, index: BucketIndex {
    if is_whole_steps(asked, step) {
      sum_in(run, asked, view, index)
        == if asked.has_end(span.end) { sum_in(run, span, view, index) } else { 0 }
    }
  } by {
    prove every entry in run { asked.has_end(entry.span.end) == asked.has_end(span.end) } by {
      steps_count_whole(entry.span.end, span.end, asked, step)
    }
  }

  Entry(source, span.start, span.end, sum)
}

spec fn is_whole_steps(span: Span, step: StepSize) -> Bool {
  span.start % step == 0 and span.end % step == 0
}

spec fn rolled_in(
  entries: [Entry],
  source: Source,
  span: Span,
  view: View,
  index: BucketIndex,
) -> Int {
  entries.sum(entry => if entry.source == source and span.has_end(entry.end) {
    entry.saved.contents.count_in(view, index)
  } else {
    0
  })
}

spec fn kept_in(
  timelines: [sorted.Entry<Source, Timeline>],
  source: Source,
  span: Span,
  view: View,
  index: BucketIndex,
) -> Int {
  timelines.sum(each => if each.key == source { each.value.count_in(span, view, index) } else { 0 })
}

spec fn is_unchanged(entry: Entry, kept: Kept) -> Bool {
  entry.start == kept.span.start
    and entry.end == kept.span.end
    and every view: View, index: BucketIndex {
      entry.saved.contents.count_in(view, index) == kept.saved.contents.count_in(view, index)
    }
}

spec fn stays_apart(entries: [read Kept], at: Int, keep_ends: Bool) -> Bool {
  require 0 <= at < entries.size

  overlaps_another(entries, at) or (keep_ends and not 0 < at < entries.size - 1)
}

spec fn follows_in_step(early: Span, late: Span, step: StepSize) -> Bool {
  early.end == late.start and early.end.ceil_div(step) == late.end.ceil_div(step)
}

spec fn joins_next(entries: [read Kept], at: Int, step: StepSize, keep_ends: Bool) -> Bool {
  0 <= at < entries.size - 1
    and not stays_apart(entries, at, keep_ends)
    and not stays_apart(entries, at + 1, keep_ends)
    and follows_in_step(entries[at].span, entries[at + 1].span, step)
}

spec fn is_run(run: [read Kept], step: StepSize) -> Bool {
  run.size > 0 and every at in 1..run.size { follows_in_step(run[at - 1].span, run[at].span, step) }
}

proof fn run_is_unbroken(run: [read Kept], step: StepSize) {
  require is_run(run, step)

  spec start = run[0].span.start
  spec end = run[run.size - 1].span.end
  claim every entry in run {
    start < entry.span.end <= end and entry.span.end.ceil_div(step) == end.ceil_div(step)
  }

  claim every time: Time {
    (start <= time < end) == any entry in run { entry.span.has(time) }
  }

  decreases run.size

  if run.size > 1 { run_is_unbroken(run[..run.size - 1], step) }
}

// A span of whole steps has all of a step's times, or none of them.
proof fn steps_count_whole(one: Time, other: Time, span: Span, step: StepSize) {
  require is_whole_steps(span, step), one.ceil_div(step) == other.ceil_div(step)
  claim span.has_end(one) == span.has_end(other)
}
