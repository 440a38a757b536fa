import ./buckets { Delay }
import ./samples { interval_of }
import ./saved { save }
import ./stalls { Spacing }

fn kept(start: Time, end: Time, delays: [Delay], spacing: Spacing? = none) -> Kept {
  Kept { span: Span { start, end }, saved: save(interval_of(delays, spacing)) }
}

fn ends_near(entries: [Kept], start: Time, end: Time) -> List<Time> {
  var timeline = Timeline.new()
  for entry in entries { timeline.add(entry) }
  timeline.near(Span { start, end }).map(entry => entry.span.end)
}

test "an entry that's written again with more replaces the first, whichever arrives first" {
  (first, again) = (kept(0, 10, [50], 10), kept(0, 20, [50, 7], 10))
  expect ends_near([first, again, first, again], 0, 99) == [20]
  expect ends_near([again, first], 0, 99) == [20]
}

test "an entry that starts later, ends earlier, or lacks any sample replaces nothing" {
  first = kept(0, 10, [50], 10)
  other = each(kept(1, 20, [50], 10), kept(0, 9, [50, 7], 10), kept(0, 20, [7]), kept(0, 20, [50]))
  expect ends_near([first, other], 0, 99).size == 2 and ends_near([other, first], 0, 99).size == 2
}

test "a question only goes through the entries that are near its span" {
  entries = List.filled_by(100, start => kept(start, start + 1, []))
  expect ends_near(entries, 50, 52) == [49, 50, 51, 52]
}
