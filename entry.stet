// An interval with its source and times, and its bytes, whose format README.md gives.
//
// Only an entry's first two bytes and its last are over 127. So one that's cut short can't borrow
// its end from the next, and no counts can look like an entry, even with a byte changed.

import crc
import cursor { Cursor }
import ./digits { Damaged, put_number, read_number }
import ./interval { Interval }
import ./saved { Saved, read_interval, save }

const version = 1
const opening: [u8; 2] = [0xf8, 0x80 + version]
const closing: u8 = 0xf9
const checksum_size = 5

// The name of the process, or whatever else, that an entry came from.
pub type Source = Text where 1 <= it.size <= 64 and it.bytes.all(is_allowed_in_source)

// A time in whichever unit the program uses.
pub type Time = Int where 0 <= it

fn is_allowed_in_source(byte: u8) -> Bool {
  byte is 'a'..='z' | 'A'..='Z' | '0'..='9' | '.' | '-' | '_'
}

// The counts stay in their saved form, so an entry takes about as much room as its bytes.
pub type Entry {
  pub readonly source: Source,
  pub readonly start: Time,
  pub readonly end: Time,
  internal readonly saved: Saved,
} where start < end

pub fn Entry.new(take source: Source, start: Time, end: Time, interval: Interval) -> Entry {
  require start < end

  Entry { source, start, end, saved: save(interval) }
}

pub fn Entry.interval(self) -> Interval { @saved.interval() }

// Returns what to append to a log. The same contents always give the same bytes.
pub fn Entry.bytes(self) -> List<u8> {
  var bytes = copy opening[..]
  put_number(edit bytes, @source.size)
  bytes.extend(@source.bytes)
  put_number(edit bytes, @start)
  put_number(edit bytes, @end)
  bytes.extend(@saved.bytes)
  bytes.extend(checksum_of(bytes))
  bytes.push(closing)
  bytes
}

// Returns the whole entry that these bytes start with, if there is one, and its size in bytes.
internal fn first_entry(bytes: [u8]) -> (Entry, Size)? {
  if not bytes.starts_with(opening) { return none }
  last = opening.size + try bytes[opening.size..].find_where(byte => byte > 127)
  if bytes[last] != closing or last < opening.size + checksum_size { return none }

  checked = bytes[..last - checksum_size]
  if bytes[checked.size..last] != checksum_of(checked) { return none }
  (read_contents(checked[opening.size..]) catch _ { return none }, last + 1)
}

fn read_contents(bytes: [u8]) -> Entry fails Damaged {
  var input = cursor.new(bytes)
  source = read_source(edit input)
  start = read_int(edit input)
  end = read_int(edit input)
  interval = read_interval(edit input)
  if start >= end or not input.is_at_end() { fail Damaged {} }
  Entry.new(source, start, end, interval)
}

fn read_source(edit input: Cursor) -> Source fails Damaged {
  size = read_int(edit input)
  name = input.bytes(size) catch _ { fail Damaged {} }
  Source.of(name.utf8() else fail Damaged {}) else fail Damaged {}
}

fn read_int(edit input: Cursor) -> Time fails Damaged {
  Time.of(read_number(edit input)) else fail Damaged {}
}

// The CRC-32C, seven bits in a byte, highest first.
fn checksum_of(bytes: [u8]) -> [u8; checksum_size] {
  sum = crc.crc32c(0, bytes)
  [u8(sum >> 28), u8((sum >> 21) & 127), u8((sum >> 14) & 127), u8((sum >> 7) & 127), u8(sum & 127)]
}
