// Reads a log, which is entries one after another, with whatever damage it has come to.

import ./entry { Entry, entry_bytes, first_entry, is_same }

// An unbroken stretch of bytes that's no part of a whole entry.
pub data Skipped { offset: Size, length: Size }

pub data LogContents { entries: List<Entry> = [], skipped: List<Skipped> = [] }

// A try that fails stops at the next byte over 127, where any later entry would have to start. So
// this takes time in proportion to the log, whatever is in it.
pub fn read(bytes: [u8]) -> LogContents {
  claim never panics
  claim terminates

  // Whatever is around a whole entry, it's returned, and none of its bytes is listed as skipped.
  claim every written: Entry, offset: Size {
    if has_entry_at(bytes, offset, written) { result.has_read(written, offset) }
  }

  var contents = LogContents {}, at = 0, listed = 0
  while at < bytes.size {
    invariant 0 <= listed <= at <= bytes.size
    invariant every part in contents.skipped { part.offset + part.length <= listed }
    invariant every written: Entry, offset: Size {
      if offset < at and has_entry_at(bytes, offset, written) {
        offset + entry_bytes(written).size <= listed and contents.has_read(written, offset)
      }
    }

    if take first_entry(bytes[at..]) is some((entry, size)) {
      contents.skip(listed, at)
      contents.entries.push(entry)
      at += size
      listed = at
    } else {
      at += 1
    }
  }

  contents.skip(listed, bytes.size)
  contents
}

fn LogContents.skip(edit self, start: Size, end: Size) {
  if start < end {
    @skipped.push(Skipped { offset: start, length: end - start })
  }
}

spec fn has_entry_at(bytes: [u8], offset: Size, entry: Entry) -> Bool {
  offset < bytes.size and bytes[offset..].starts_with(entry_bytes(entry))
}

spec fn LogContents.has_read(self, written: Entry, offset: Size) -> Bool {
  (any entry in @entries { is_same(entry, written) }) and every part in @skipped {
    part.offset + part.length <= offset or offset + entry_bytes(written).size <= part.offset
  }
}
