// Numbers as an entry has them: six bits in a byte, highest first, with 64 added to every byte but
// the last. No byte is over 127, which leaves the others to mark where an entry starts and ends.

import cursor { Cursor }
import ./row { Count }

// The bytes aren't what this package writes.
pub data Damaged {}

pub fn put_number(edit bytes: List<u8>, number: Count) {
  claim bytes == old bytes + number_bytes(number)

  start = bytes.size
  bytes.push(u8(number % 64))
  var higher = number / 64
  while higher > 0 {
    invariant start <= bytes.size and bytes[..start] == old bytes
    invariant leading_bytes(higher) + bytes[start..] == number_bytes(number)

    bytes.insert(start, u8(64 + higher % 64))
    higher /= 64
  }
}

pub fn read_number(edit input: Cursor) -> Count fails Damaged {
  claim never panics
  claim terminates
  claim if succeeds { input.rest.size < old input.rest.size }
  claim every written: Count {
    if (old input.rest).starts_with(number_bytes(written)) {
      succeeds and result == written and old input.rest == number_bytes(written) + input.rest
    }
  } by {
    parses_back(written, (old input.rest))
  }

  var number = Count(0)
  loop {
    invariant parse(0, old input.rest) == parse(number, input.rest)

    byte = input.u8() catch _ { fail Damaged {} }
    if byte > 127 or number > i128.max_value() / 64 { fail Damaged {} }
    number = number * 64 + byte % 64
    if byte < 64 { return number }
  }
}

pub spec fn number_bytes(number: Int) -> List<u8> {
  claim is_seven_bit(result) and result.size >= 1

  leading_bytes(number / 64) + [u8.wrap(max(number, 0) % 64)]
}

spec fn leading_bytes(number: Int) -> List<u8> {
  claim is_seven_bit(result)

  if number <= 0 { [] } else { leading_bytes(number / 64) + [u8.wrap(64 + number % 64)] }
}

pub spec fn is_seven_bit(bytes: [u8]) -> Bool {
  every byte in bytes { byte <= 127 }
}

// The number whose higher digits have been read as `higher`, and the bytes after it.
spec fn parse(higher: Int, bytes: [u8]) -> (Int, [u8])? {
  require higher >= 0
  claim if result is some((number, _)) { number >= higher * 64 }

  if bytes.is_empty() or bytes[0] > 127 { return none }
  number = higher * 64 + bytes[0] % 64
  if bytes[0] < 64 { (number, bytes[1..]) } else { parse(number, bytes[1..]) }
}

proof fn parses_back(number: Count, bytes: [u8]) {
  claim if bytes.starts_with(number_bytes(number)) {
    parse(0, bytes) == (number, bytes[number_bytes(number).size..])
  }

  if bytes.starts_with(number_bytes(number)) {
    parses_leading(number / 64, bytes[leading_bytes(number / 64).size..])
  }
}

proof fn parses_leading(number: Int, rest: [u8]) {
  require number >= 0
  claim parse(0, leading_bytes(number) + rest) == parse(number, rest)
  decreases number

  if number > 0 {
    parses_leading(number / 64, [u8.wrap(64 + number % 64)] + rest)
  }
}
