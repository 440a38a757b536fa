// Keeps entries from any logs, and answers questions about spans of time.

import sorted { SortedMap }
import ./entry { Entry, Source, Time }
import ./interval { Interval }
import ./timeline { Kept, Span, Timeline }

pub type Archive { timelines: SortedMap<Source, Timeline> }

// `missing` is ordered by source, and then by time.
pub data Answer { interval: Interval = Interval {}, missing: List<Missing> = [] }

// An unbroken stretch of a span that none of a source's entries covers.
pub data Missing { source: Source, start: Time, end: Time }

// `clash` has the source and start of an entry that overlaps another, so that its delays might be
// counted twice.
pub type Refusal = clash(Source, Time) | too_many_samples

pub Refusal is Shown {
  fn text(self) -> Text {
    match self {
      :clash(source, start) => "the entry of {source} that starts at {start} overlaps another"
      :too_many_samples => "the sum would have 2^127 samples or more"
    }
  }
}

// The entries of one source that bear on a question, in order of their starts.
data Near { source: read Source, entries: List<read Kept> }

pub fn Archive.new() -> Archive { Archive { timelines: SortedMap.new() } }

// Entries may come in any order, and any number of times.
pub fn Archive.add(edit self, entry: Entry) {
  kept = Kept { span: Span { start: entry.start, end: entry.end }, saved: entry.saved }
  @timelines.get_or_insert(entry.source, Timeline.new()).add(kept)
}

// Adds up the entries that end after `start` and no later than `end`, of one source or all.
pub fn Archive.ask(self, start: Time, end: Time, source: Source? = none) -> Answer fails Refusal {
  require start < end

  span = Span { start, end }
  var asked = List<Near>()
  if source is some(name) {
    entries = if @timelines.get(name) is some(timeline) { timeline.near(span) } else { [] }
    asked.push(Near { source: name, entries })
  } else {
    for each in @timelines.iter() {
      asked.push(Near { source: each.key, entries: each.value.near(span) })
    }
  }

  answer_from(asked, span)
}

fn answer_from(asked: [Near], span: Span) -> Answer fails Refusal {
  // A clash in any source comes before a sum that's too large.
  for near in asked {
    if first_clash(near.entries, span) is some(start) { fail :clash(near.source, start) }
  }

  var answer = Answer {}
  for near in asked {
    for entry in near.entries {
      if counts_in(entry, span) { add_to(edit answer.interval, entry.saved.interval()) }
    }

    for gap in gaps(near.entries, span) {
      answer.missing.push(Missing { source: near.source, start: gap.start, end: gap.end })
    }
  }

  answer
}

fn counts_in(entry: Kept, span: Span) -> Bool { span.start < entry.span.end <= span.end }

// Returns the start of the first entry that counts in the span and overlaps another.
fn first_clash(entries: [read Kept], span: Span) -> Time? {
  var latest_end = 0
  for at, entry in entries {
    overlaps = latest_end > entry.span.start
      or at + 1 < entries.size and entries[at + 1].span.start < entry.span.end
    if overlaps and counts_in(entry, span) { return entry.span.start }
    latest_end = max(latest_end, entry.span.end)
  }

  none
}

// The limit is on both views together, so that the corrected view of a sum can be worked out.
fn add_to(edit sum: Interval, more: Interval) fails Refusal {
  var total = i128(0)
  for part in [sum.raw.total, sum.estimated.total, more.raw.total, more.estimated.total] {
    total = total.checked_add(part) else fail :too_many_samples
  }

  sum.raw.add(more.raw)
  sum.estimated.add(more.estimated)
}

// Returns the stretches of the span that no entry covers. Each entry starts before the span ends.
fn gaps(entries: [read Kept], span: Span) -> List<Span> {
  var found = List<Span>(), covered = span.start
  for entry in entries {
    if covered < entry.span.start { found.push(Span { start: covered, end: entry.span.start }) }
    covered = max(covered, entry.span.end)
  }

  if covered < span.end { found.push(Span { start: covered, end: span.end }) }
  found
}
