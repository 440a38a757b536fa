// An interval with its source and times, and its bytes, whose format docs/format.md gives.
//
// Only an entry's first two bytes and its last are over 127. So one that's cut short can't borrow
// its end from the next, and no counts can look like an entry, even with a byte changed.

import crc
import cursor { Cursor }
import ./digits { Damaged, is_seven_bit, number_bytes, put_number, read_number }
import ./interval { Interval }
import ./saved {
  Saved, have_same_counts, interval_bytes, read_interval, same_counts_same_bytes, save,
}

const version = 1
const opening: [u8; 2] = [0xf8, 0x80 + version]
const closing: u8 = 0xf9
const checksum_size = 5

// The name of the process, or whatever else, that an entry came from.
pub type Source = Text where 1 <= it.size <= 64 and it.bytes.all(is_allowed_in_source)

// A time in whichever unit the program uses.
pub type Time = Int where 0 <= it

fn is_allowed_in_source(byte: u8) -> Bool {
  byte is 'a'..='z' | 'A'..='Z' | '0'..='9' | '.' | '-' | '_'
}

// The counts stay in their saved form, so an entry takes about as much room as its bytes.
pub type Entry {
  pub readonly source: Source,
  pub readonly start: Time,
  pub readonly end: Time,
  internal readonly saved: Saved,
} where start < end

pub fn Entry.new(take source: Source, start: Time, end: Time, interval: Interval) -> Entry
    uses nothing {
  require start < end
  claim result.source == old source and result.start == start and result.end == end
  claim identical(result.saved.contents, interval)

  Entry { source, start, end, saved: save(interval) }
}

pub fn Entry.interval(self) -> Interval uses nothing {
  claim have_same_counts(result, @saved.contents)

  @saved.interval()
}

// Returns what to append to a log. The same contents always give the same bytes.
pub fn Entry.bytes(self) -> List<u8> uses nothing {
  claim result == entry_bytes(self)

  var bytes = copy opening[..]
  put_number(edit bytes, @source.size)
  bytes.extend(@source.bytes)
  put_number(edit bytes, @start)
  put_number(edit bytes, @end)
  bytes.extend(@saved.bytes)
  bytes.extend(checksum_of(bytes))
  bytes.push(closing)
  bytes
}

// Returns the whole entry that these bytes start with, if there is one, and its size in bytes.
internal fn first_entry(bytes: [u8]) -> (Entry, Size)? {
  claim never panics
  claim terminates

  // It never takes in the start of another entry.
  claim if result is some((_, size)) {
    1 <= size <= bytes.size and every at in 1..size { bytes[at] != opening[0] }
  }

  claim every written: Entry {
    if bytes.starts_with(entry_bytes(written)) {
      result is some((entry, size))
        and is_same(entry, written)
        and size == entry_bytes(written).size
    }
  }

  if not bytes.starts_with(opening) { return none }
  last = opening.size + try bytes[opening.size..].find_where(byte => byte > 127)
  if bytes[last] != closing or last < opening.size + checksum_size { return none }

  checked = bytes[..last - checksum_size]
  if bytes[checked.size..last] != checksum_of(checked) { return none }
  (read_contents(checked[opening.size..]) catch _ { return none }, last + 1)
}

fn read_contents(bytes: [u8]) -> Entry fails Damaged {
  claim every written: Entry {
    if bytes == contents_bytes(written) { succeeds and is_same(result, written) }
  }

  var input = cursor.new(bytes)
  source = read_source(edit input)
  start = read_int(edit input)
  end = read_int(edit input)
  interval = read_interval(edit input)
  if start >= end or not input.is_at_end() { fail Damaged {} }
  Entry.new(source, start, end, interval)
}

fn read_source(edit input: Cursor) -> Source fails Damaged {
  claim every written: Source {
    if (old input.rest).starts_with(source_bytes(written)) {
      succeeds and result == written and old input.rest == source_bytes(written) + input.rest
    }
  }

  size = read_int(edit input)
  name = input.bytes(size) catch _ { fail Damaged {} }
  Source.of(name.utf8() else fail Damaged {}) else fail Damaged {}
}

fn read_int(edit input: Cursor) -> Time fails Damaged {
  claim every written: Time {
    if (old input.rest).starts_with(number_bytes(written)) {
      succeeds and result == written and old input.rest == number_bytes(written) + input.rest
    }
  }

  Time.of(read_number(edit input)) else fail Damaged {}
}

fn checksum_of(bytes: [u8]) -> [u8; checksum_size] { in_seven_bits(crc.crc32c(0, bytes)) }

fn in_seven_bits(sum: u32) -> [u8; checksum_size] {
  [u8(sum >> 28), u8((sum >> 21) & 127), u8((sum >> 14) & 127), u8((sum >> 7) & 127), u8(sum & 127)]
}

internal spec fn entry_bytes(entry: Entry) -> List<u8> {
  claim result.size >= 1 and result[0] == opening[0]

  checked = opening[..] + contents_bytes(entry)
  checked + in_seven_bits(crc.crc32c_of(0, checked)) + [closing]
}

spec fn contents_bytes(entry: Entry) -> List<u8> {
  claim is_seven_bit(result)

  source_bytes(entry.source)
    + number_bytes(entry.start)
    + number_bytes(entry.end)
    + interval_bytes(entry.saved.contents)
}

spec fn source_bytes(source: Source) -> List<u8> { number_bytes(source.size) + source.bytes }

internal spec fn is_same(one: Entry, other: Entry) -> Bool {
  one.source == other.source
    and one.start == other.start
    and one.end == other.end
    and have_same_counts(one.saved.contents, other.saved.contents)
}

internal proof fn same_contents_same_bytes(one: Entry, other: Entry) {
  require is_same(one, other)
  claim entry_bytes(one) == entry_bytes(other)

  same_counts_same_bytes(one.saved.contents, other.saved.contents)
}
