// An interval that's compressed while it waits in a window, where it's only needed again to be
// subtracted.
//
// A histogram is packed as a mask of its used rows, followed by each of those rows in blocks. A
// block has its smallest count as a varint, a byte that gives the width in bits of what the others
// add to that, and then one word for each of those bits. Neighboring buckets have similar counts,
// so few bits are needed.

import cursor { Cursor }
import leb128
import masks
import ./buckets { has_row, row_count, row_size }
import ./histogram { Histogram }
import ./interval { Interval }
import ./row { NarrowCount, NarrowCounts, Row }

const block_size = 32
const damaged = "the bytes are what `pack` wrote"

// The format has no room for a wide row, so an interval that has one is kept whole.
pub type Packed = bytes(List<u8>) | whole(Box<Interval>)

pub fn pack(take interval: Interval) -> Packed {
  var bytes = List<u8>()
  if not (put_histogram(edit bytes, interval.raw)
      and put_histogram(edit bytes, interval.estimated)) {
    return :whole(Box.of(interval))
  }

  :bytes(copy bytes[..])  // The copy has no spare capacity.
}

pub fn Packed.unpack(self) -> Interval {
  match self {
    :whole(interval) => interval.value
    :bytes(bytes) => {
      var input = cursor.new(bytes)
      Interval { raw: read_histogram(edit input), estimated: read_histogram(edit input) } catch _ {
        panic(damaged)
      }
    }
  }
}

// Returns false if the histogram has a wide row.
fn put_histogram(edit bytes: List<u8>, histogram: Histogram) -> Bool {
  var used = u64(0)
  for at, row in histogram.rows { used |= u64(row.total > 0) << at }
  bytes.put_le64(used)
  for row in histogram.rows {
    if row.total == 0 { continue }
    counts = row.narrow_counts() else return false
    put_row(edit bytes, counts)
  }

  true
}

fn read_histogram(edit input: Cursor) -> Histogram {
  used = input.le64()
  var histogram = Histogram.with_room(used.bit_width())
  for at in 0..row_count {
    if has_row(used, at) { histogram.add_row(at, Row.of(read_row(edit input))) }
  }

  histogram
}

simd fn put_row(edit bytes: List<u8>, counts: NarrowCounts) {
  for start in 0..row_size by block_size {
    var least = Int.max_value(), most = 0
    for k in 0..block_size {
      least = min(least, counts[start + k])
      most = max(most, counts[start + k])
    }

    width = u64(most - least).bit_width()
    leb128.put(edit bytes, u64(least))
    bytes.push(u8(width))
    for bit in 0..width {
      bytes.put_le32(masks.bitmask_x32(k => ((counts[start + k] - least) >> bit) & 1 == 1))
    }
  }
}

simd fn read_row(edit input: Cursor) -> NarrowCounts {
  var counts = [NarrowCount(0); row_size]
  for start in 0..row_size by block_size {
    least = NarrowCount.of(input.varint()) else panic(damaged)
    width = input.u8()
    if width > 63 { panic(damaged) }

    var extra = [u64(0); block_size]
    for bit in 0..width {
      word = u64(input.le32())
      for k in 0..block_size { extra[k] |= ((word >> k) & 1) << bit }
    }

    var most = u64(0)
    for k in 0..block_size { most = max(most, extra[k]) }
    if most > u64(Int.max_value() - least) { panic(damaged) }
    for k in 0..block_size { counts[start + k] = least + Int(extra[k]) }
  }

  counts
}
