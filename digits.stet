// Numbers as an entry has them: six bits in a byte, highest first, with 64 added to every byte but
// the last. No byte is over 127, which leaves the others to mark where an entry starts and ends.

import cursor { Cursor }
import ./row { Count }

// The bytes aren't what this package writes.
pub data Damaged {}

pub fn put_number(edit bytes: List<u8>, number: Count) {
  start = bytes.size
  bytes.push(u8(number % 64))
  var higher = number / 64
  while higher > 0 {
    bytes.insert(start, u8(64 + higher % 64))
    higher /= 64
  }
}

pub fn read_number(edit input: Cursor) -> Count fails Damaged {
  var number = Count(0)
  loop {
    byte = input.u8() catch _ { fail Damaged {} }
    if byte > 127 or number > i128.max_value() / 64 { fail Damaged {} }
    number = number * 64 + byte % 64
    if byte < 64 { return number }
  }
}
