import ./buckets { Delay }
import ./samples { gateways, interval_of }

fn reads_as(log: [u8], entries: [List<u8>], skipped: [Skipped]) -> Bool {
  contents = read(log)
  contents.entries.map(entry => entry.bytes()) == entries and contents.skipped == skipped
}

fn gateway_bytes() -> (List<u8>, List<u8>, List<u8>) {
  [a, b, c] = gateways()
  (a.bytes(), b.bytes(), c.bytes())
}

test "a log's entries are read in order, even if one is repeated" {
  (a, b, c) = gateway_bytes()
  expect reads_as(a + c + b + c, [a, c, b, c], [])
}

test "an empty log has no entries, and nothing is skipped" { expect reads_as([], [], []) }

test "a million zero bytes are one skipped stretch" {
  expect reads_as(List.filled(1_000_000, u8(0)), [], [Skipped { offset: 0, length: 1_000_000 }])
}

test "any one changed byte costs just its own entry" {
  (a, b, c) = gateway_bytes()
  for at in 0..c.size {
    for change in 1..=255 {
      var changed = copy c
      changed[at] ^= u8(change)
      expect reads_as(a + changed + b, [a, b], [Skipped { offset: a.size, length: c.size }])
    }
  }
}

test "an entry that's cut short costs just itself, wherever it is in the log" {
  (a, b, c) = gateway_bytes()
  for length in 1..c.size {
    expect reads_as(a + c[..length] + b, [a, b], [Skipped { offset: a.size, length }])
    expect reads_as(a + c[..length], [a], [Skipped { offset: a.size, length }])
    expect reads_as(c[..length] + c, [c], [Skipped { offset: 0, length }])
  }
}

type Piece = whole(List<u16>) | cut(List<u16>, u8) | noise(List<u8>)

test "whole entries are found among any damage, and the rest is listed" (pieces: List<Piece>) {
  var log = List<u8>(), entries = List<List<u8>>(), skipped = List<Skipped>()
  for number, piece in pieces {
    bytes = match piece {
      :whole(delays) | :cut(delays, _) => {
        Entry("a", number, number + 1, interval_of(delays.map(delay => Delay(delay)), 999)).bytes()
      }
      :noise(noise) => [u8(0xff)] + noise  // The first byte keeps it from completing a cut entry.
    }

    length = if piece is :cut(_, at) { 1 + at % (bytes.size - 1) } else { bytes.size }
    if piece is :whole(_) {
      entries.push(bytes)
    } else if edit skipped.last() is some(last) and last.offset + last.length == log.size {
      last.length += length
    } else {
      skipped.push(Skipped { offset: log.size, length })
    }

    log.extend(bytes[..length])
  }

  expect reads_as(log, entries, skipped)
}
