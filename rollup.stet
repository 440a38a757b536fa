// Merges an archive's entries into fewer, longer ones.

part of archive

// A length of time, in the entries' unit.
pub type StepSize = Int where 1 <= it

// Returns the entries by source and then by start, with those that end in the same step merged. It
// never merges across a gap, or an entry that clashes, so later questions still find those.
pub fn Archive.roll_up(self, step: StepSize) -> List<Entry> fails Refusal uses nothing {
  var rolled = List<Entry>()
  for each in @timelines.iter() { rolled.append(merge_runs(each.key, each.value.all(), step)) }
  rolled
}

fn merge_runs(source: Source, entries: [read Kept], step: StepSize) -> List<Entry> fails Refusal {
  clashing = find_clashing(entries)
  var merged = List<Entry>(), first = 0
  for at, entry in entries {
    is_joined = at + 1 < entries.size
      and not clashing[at]
      and not clashing[at + 1]
      and meet_in_step(entry.span, entries[at + 1].span, step)
    if is_joined { continue }

    merged.push(merge(source, entries[first..at + 1]))
    first = at + 1
  }

  merged
}

// Returns whether each entry overlaps another.
fn find_clashing(entries: [read Kept]) -> List<Bool> {
  var clashing = List<Bool>(), latest_end = 0
  for at, entry in entries {
    clashing.push(is_clashing(entries, at, latest_end))
    latest_end = max(latest_end, entry.span.end)
  }

  clashing
}

fn meet_in_step(early: Span, late: Span, step: StepSize) -> Bool {
  early.end == late.start and (early.end - 1) / step == (late.end - 1) / step
}

// Each entry of the run starts where the one before it ends.
fn merge(source: Source, run: [read Kept]) -> Entry fails Refusal {
  span = Span { start: run[0].span.start, end: run[run.size - 1].span.end }
  var sum = Interval {}
  add_up(edit sum, run, span)
  Entry(source, span.start, span.end, sum)
}
