// A slow, plain archive, which keeps every sample of every entry in one list.

import ./buckets { Delay }

pub data PlainEntry { source: Text, start: Int, end: Int, raw: List<Delay>, estimated: List<Delay> }

pub data PlainAnswer {
  raw: List<Delay>,
  estimated: List<Delay>,
  missing: List<(Text, Int, Int)>,
  counted_later: List<(Text, Int, Int)>,
}

pub type Outcome = answered(PlainAnswer) | clash(Text, Int)

// The samples have to be sorted, and small enough to have a bucket each.
pub fn ask(added: [PlainEntry], start: Int, end: Int, source: Text?) -> Outcome {
  remaining = not_replaced(added)
  sources = if source is some(name) {
    [name]
  } else {
    Set.of(added.map(entry => entry.source)).keys().sorted()
  }

  counted = remaining.filter(entry => sources.has(entry.source) and start < entry.end <= end)
  clashing = counted.filter(entry => remaining.any(other => clashes(entry, other)))
  if clashing.map(entry => (entry.source, entry.start)).min() is some((name, at)) {
    return :clash(name, at)
  }

  later = remaining.filter(entry => entry.end > end)
  :answered(PlainAnswer {
    raw: counted.flat_map(entry => entry.raw).sorted(),
    estimated: counted.flat_map(entry => entry.estimated).sorted(),
    missing: stretches(sources, start, end, (name, time) => not covers(remaining, name, time)),
    counted_later: stretches(sources, start, end, (name, time) => covers(later, name, time)),
  })
}

// Merges any two entries that it may, until there are none. The result is in no particular order.
pub fn roll_up(added: [PlainEntry], step: Int, keep_ends: Bool) -> List<PlainEntry> {
  var entries = not_replaced(added)
  ends = entries.filter(entry => keep_ends and is_first_or_last(entry, entries))
  while mergeable_pair(entries, step, ends) is some((early, late)) {
    entries.retain(entry => entry != early and entry != late)
    entries.push(PlainEntry {
      source: early.source,
      start: early.start,
      end: late.end,
      raw: (early.raw + late.raw).sorted(),
      estimated: (early.estimated + late.estimated).sorted(),
    })
  }

  entries
}

fn is_first_or_last(entry: PlainEntry, entries: [PlainEntry]) -> Bool {
  starts = entries.filter(other => other.source == entry.source).map(other => other.start)
  starts.min() == entry.start or starts.max() == entry.start
}

fn mergeable_pair(
  entries: [PlainEntry],
  step: Int,
  ends: [PlainEntry],
) -> (PlainEntry, PlainEntry)? {
  clear =
    entries.filter(entry => not ends.has(entry) and not entries.any(other => clashes(entry, other)))
  for early in clear {
    for late in clear {
      if early.source == late.source
          and early.end == late.start
          and early.end.ceil_div(step) == late.end.ceil_div(step) {
        return (early, late)
      }
    }
  }

  none
}

fn not_replaced(added: [PlainEntry]) -> List<PlainEntry> {
  var distinct = List<PlainEntry>()
  for entry in added { distinct.push_unique(entry) }
  distinct.filter(entry => not distinct.any(other => replaces(other, entry)))
}

fn replaces(one: PlainEntry, other: PlainEntry) -> Bool {
  one != other
    and one.source == other.source
    and one.start == other.start
    and one.end >= other.end
    and has_all(one.raw, other.raw)
    and has_all(one.estimated, other.estimated)
}

fn has_all(samples: [Delay], wanted: [Delay]) -> Bool {
  wanted.all(delay => samples.count(each => each == delay) >= wanted.count(each => each == delay))
}

fn clashes(one: PlainEntry, other: PlainEntry) -> Bool {
  one != other and one.source == other.source and one.start < other.end and other.start < one.end
}

fn covers(entries: [PlainEntry], source: Text, time: Int) -> Bool {
  entries.any(entry => entry.source == source and entry.start <= time < entry.end)
}

fn stretches(
  sources: [Text],
  start: Int,
  end: Int,
  is_listed: fn(Text, Int) -> Bool,
) -> List<(Text, Int, Int)> {
  var found = List<(Text, Int, Int)>()
  for source in sources {
    for time in start..end {
      if not is_listed(source, time) { continue }
      if edit found.last() is some(last) and last.0 == source and last.2 == time {
        last.2 += 1
      } else {
        found.push((source, time, time + 1))
      }
    }
  }

  found
}
