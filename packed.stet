// An interval that's compressed while it waits in a window, where it's only needed again to be
// subtracted.
//
// A histogram is packed as a mask of its used rows, followed by each of those rows in blocks. A
// block has its smallest count as a varint, a byte that gives the width in bits of what the others
// add to that, and then one word for each of those bits. Neighboring buckets have similar counts,
// so few bits are needed.

import cursor { Cursor }
import leb128
import masks
import ./buckets { BucketIndex, Column, has_row, row_count, row_size, with_row }
import ./histogram { Histogram }
import ./interval { Interval, View }
import ./row { NarrowCount, NarrowCounts, Row }

const block_size = 32
const block_count = row_size / block_size
const damaged = "the bytes are what `pack` wrote"

type Block = Int where 0 <= it < block_count
type Width = Int where 0 <= it <= 63

// `contents` is the interval that was packed. Like each `written` below, it's only there for the
// proofs, and takes no room.
pub type Packed { form: Form, pub readonly contents: ProofOnly<Interval> }
  claim match @form {
    :whole(interval) => identical(interval.value, @contents)
    :bytes(bytes) => is_narrow(@contents.raw)
      and is_narrow(@contents.estimated)
      and bytes == histogram_bytes(@contents.raw) + histogram_bytes(@contents.estimated)
  }

// The format has no room for a wide row, so an interval that has one is kept whole.
type Form = bytes(List<u8>) | whole(Box<Interval>)

pub fn pack(take interval: Interval) -> Packed {
  claim identical(result.contents, interval)

  contents: ProofOnly<Interval> = proof_only(interval)
  var bytes = List<u8>()
  if not (put_histogram(edit bytes, interval.raw)
      and put_histogram(edit bytes, interval.estimated)) {
    return Packed { form: :whole(Box.of(interval)), contents }
  }

  Packed { form: :bytes(copy bytes[..]), contents }  // The copy has no spare capacity.
}

pub fn Packed.unpack(self) -> Interval {
  claim never panics except [row.plus]
  claim every view: View, index: BucketIndex {
    result.count_in(view, index) == @contents.count_in(view, index)
  }

  match @form {
    :whole(interval) => interval.value
    :bytes(bytes) => {
      var input = cursor.new(bytes)
      Interval {
        raw: read_histogram(edit input, proof_only(@contents.raw)),
        estimated: read_histogram(edit input, proof_only(@contents.estimated)),
      } catch _ {
        panic(damaged)
      }
    }
  }
}

// Returns false if the histogram has a wide row.
fn put_histogram(edit bytes: List<u8>, histogram: Histogram) -> Bool {
  claim result == is_narrow(histogram)
  claim if result { bytes == old bytes + histogram_bytes(histogram) }

  used = used_rows(histogram)
  bytes.put_le64(used)
  for at, row in histogram.rows {
    invariant bytes == old bytes + mask_bytes(used) + histogram.rows[..at].flat_map(row_bytes)

    if row.total == 0 { continue }
    counts = row.narrow_counts() else return false
    put_row(edit bytes, counts)
  }

  true
}

inline fn used_rows(histogram: Histogram) -> u64 {
  claim never panics
  claim every at in 0..row_count {
    has_row(result, at) == (at < histogram.rows.size and histogram.rows[at].total > 0)
  }

  var used = u64(0)
  for at, row in histogram.rows {
    if row.total > 0 { used = with_row(used, at) }
  }

  used
}

fn read_histogram(edit input: Cursor, written: ProofOnly<Histogram>) -> Histogram {
  proved require is_narrow(written) and input.rest.starts_with(histogram_bytes(written))
  claim never panics except [row.plus]
  claim succeeds and old input.rest == histogram_bytes(written) + input.rest
  claim if succeeds {
    every index: BucketIndex { result.count_in(index) == written.count_in(index) }
  }

  used = input.le64()
  prove used == used_rows(written)
  var histogram = Histogram.with_room(used.bit_width())
  for at in 0..row_count {
    invariant old input.rest
      == mask_bytes(used)
        + written.rows[..min(at, written.rows.size)].flat_map(row_bytes)
        + input.rest
    invariant every index: BucketIndex {
      histogram.count_in(index) == if index / row_size < at { written.count_in(index) } else { 0 }
    }

    if has_row(used, at) {
      counts = read_row(edit input, proof_only(counts_of(written.rows[at])))
      histogram.add_row(at, Row.of(counts))
    }
  }

  histogram
}

simd fn put_row(edit bytes: List<u8>, counts: NarrowCounts) {
  claim bytes == old bytes + blocks_bytes(counts, block_count)

  for block in 0..block_count { put_block(edit bytes, counts, block) }
}

simd fn read_row(edit input: Cursor, written: ProofOnly<NarrowCounts>) -> NarrowCounts {
  proved require input.rest.starts_with(blocks_bytes(written, block_count))
  claim never panics
  claim succeeds
    and result == written
    and old input.rest == blocks_bytes(written, block_count) + input.rest

  var counts = [NarrowCount(0); row_size]
  for block in 0..block_count {
    invariant old input.rest == blocks_bytes(written, block) + input.rest
    invariant every column in 0..block * block_size { counts[column] == written[column] }

    read_block(edit input, edit counts, block, written)
  }

  counts
}

inline fn put_block(edit bytes: List<u8>, counts: NarrowCounts, block: Block) {
  claim bytes == old bytes + block_bytes(counts, block)

  (least, width) = spread_of(counts, block)
  leb128.put(edit bytes, u64(least))
  bytes.push(u8(width))
  for bit in 0..width {
    invariant bytes
      == old bytes + leb128.encoding(least) + [u8(width)] + words_bytes(counts, block, least, bit)

    bytes.put_le32(word_of(counts, block, least, bit))
  }
}

inline fn read_block(
  edit input: Cursor,
  edit counts: NarrowCounts,
  block: Block,
  written: ProofOnly<NarrowCounts>,
) {
  proved require input.rest.starts_with(block_bytes(written, block))
  claim never panics
  claim succeeds and old input.rest == block_bytes(written, block) + input.rest
  claim every column: Column {
    counts[column]
      == if column / block_size == block { written[column] } else { (old counts)[column] }
  }

  start = block * block_size
  least = NarrowCount.of(input.varint()) else panic(damaged)
  width = Width.of(input.u8()) else panic(damaged)
  prove (least, width) == spread_of(written, block)

  var extra = [u64(0); block_size]
  for bit in 0..width {
    invariant old input.rest
      == leb128.encoding(least) + [u8(width)] + words_bytes(written, block, least, bit) + input.rest
    invariant every k in 0..block_size {
      extra[k] == low_bits(u64(written[start + k] - least), bit)
    }

    proof words_grow(written, block, least, bit + 1, width)
    prove input.rest.starts_with(word_of(written, block, least, bit).le_bytes())
    word = u64(input.le32())
    prove word == word_of(written, block, least, bit)
    for k in 0..block_size {
      invariant every each in 0..block_size {
        extra[each]
          == low_bits(u64(written[start + each] - least), if each < k { bit + 1 } else { bit })
      }

      proof one_more_bit(written[start + k] - least, bit, word, k)
      extra[k] |= ((word >> k) & 1) << bit
    }
  }

  prove every k in 0..block_size { extra[k] == written[start + k] - least } by {
    all_bits(u64(written[start + k] - least), width)
  }

  var most = u64(0)
  for k in 0..block_size {
    invariant most <= Int.max_value() - least and every each in 0..k { extra[each] <= most }

    most = max(most, extra[k])
  }

  if most > u64(Int.max_value() - least) { panic(damaged) }
  for k in 0..block_size { counts[start + k] = least + Int(extra[k]) }
}

// A block's smallest count, and the width in bits of the most that another adds to it.
inline fn spread_of(counts: NarrowCounts, block: Block) -> (NarrowCount, Width) {
  claim never panics
  claim every k in 0..block_size {
    0 <= counts[block * block_size + k] - result.0 < 1 << result.1
  }

  var least = Int.max_value(), most = 0
  for k in 0..block_size {
    least = min(least, counts[block * block_size + k])
    most = max(most, counts[block * block_size + k])
  }

  (least, u64(most - least).bit_width())
}

// One bit of what each of a block's counts adds to the smallest.
inline fn word_of(counts: NarrowCounts, block: Block, least: NarrowCount, bit: Width) -> u32 {
  claim never panics
  claim every k in 0..block_size {
    ((u64(result) >> k) & 1 == 1) == (((counts[block * block_size + k] - least) >> bit) & 1 == 1)
  }

  masks.bitmask_x32(k => ((counts[block * block_size + k] - least) >> bit) & 1 == 1)
}

// The format, as the bytes that each part is written as.

spec fn is_narrow(histogram: Histogram) -> Bool {
  every row in histogram.rows { row.total == 0 or row.narrow_counts() is not none }
}

spec fn histogram_bytes(histogram: Histogram) -> List<u8> {
  mask_bytes(used_rows(histogram)) + histogram.rows.flat_map(row_bytes)
}

spec fn mask_bytes(mask: u64) -> List<u8> { copy mask.le_bytes()[..] }

spec fn row_bytes(row: Row) -> List<u8> {
  if row.total == 0 { [] } else { blocks_bytes(counts_of(row), block_count) }
}

spec fn counts_of(row: Row) -> NarrowCounts { row.narrow_counts() else [NarrowCount(0); row_size] }

spec fn blocks_bytes(counts: NarrowCounts, blocks: Int) -> List<u8> {
  require 0 <= blocks <= block_count

  if blocks == 0 {
    []
  } else {
    blocks_bytes(counts, blocks - 1) + block_bytes(counts, blocks - 1)
  }
}

spec fn block_bytes(counts: NarrowCounts, block: Block) -> List<u8> {
  (least, width) = spread_of(counts, block)
  leb128.encoding(least) + [u8(width)] + words_bytes(counts, block, least, width)
}

spec fn words_bytes(
  counts: NarrowCounts,
  block: Block,
  least: NarrowCount,
  bits: Width,
) -> List<u8> {
  if bits == 0 { return [] }
  words_bytes(counts, block, least, bits - 1) + word_of(counts, block, least, bits - 1).le_bytes()
}

spec fn low_bits(number: u64, bits: Width) -> u64 { number & ((u64(1) << bits) - 1) }

proof fn words_grow(
  counts: NarrowCounts,
  block: Block,
  least: NarrowCount,
  fewer: Width,
  more: Width,
) {
  require fewer <= more
  claim words_bytes(counts, block, least, more)
    .starts_with(words_bytes(counts, block, least, fewer))
  decreases more

  if fewer < more { words_grow(counts, block, least, fewer, more - 1) }
}

proof fn one_more_bit(number: NarrowCount, bit: Int, word: u64, k: Int) {
  require 0 <= bit < 63, 0 <= k < 32, ((word >> k) & 1 == 1) == ((number >> bit) & 1 == 1)
  claim low_bits(u64(number), bit + 1)
    == low_bits(u64(number), bit) | (((word >> k) & 1) << bit) by bits
}

proof fn all_bits(number: u64, width: Width) {
  require number < u64(1) << width
  claim low_bits(number, width) == number by bits
}
