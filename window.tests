import ./buckets { Delay }
import ./histogram { Percent }
import ./model
import ./samples { interval_of }

const spacing = 5000

test "a stall leaves the window with its interval, even if nothing else is recorded" {
  var window = Window.new(2)
  window.push(interval_of([7, 15_000], spacing))
  window.push(interval_of([9], spacing))
  expect model.counts_exactly(window.sum.corrected(), [7, 9, 5000, 10_000, 15_000])

  window.push(interval_of([], spacing))
  expect model.counts_exactly(window.sum.corrected(), [9])

  window.push(interval_of([], spacing))
  expect window.sum.corrected().percentile(100) is none
}

type ShortLength = Int where 1 <= it <= 4

test "a window matches a list of its latest intervals" (
  length: ShortLength,
  intervals: List<List<u16>>,
  percent: Percent,
) {
  var window = Window.new(length)
  for done, delays in intervals {
    window.push(interval_of(delays.map(delay => Delay(delay)), spacing))

    latest = intervals[..done + 1].last_items(length).flatten().map(delay => Delay(delay))
    hidden = latest.flat_map(delay => model.hidden_samples(delay, spacing))
    expect model.counts_exactly(window.sum.raw, latest)
    expect model.counts_exactly(window.sum.estimated, hidden)
    expect model.has_percentile(window.sum.raw, latest, percent)
    expect model.has_percentile(window.sum.corrected(), latest + hidden, percent)
  }
}
