// Reads a log, which is entries one after another, with whatever damage it has come to.

import ./entry { Entry, first_entry }

// An unbroken stretch of bytes that's no part of a whole entry.
pub data Skipped { offset: Size, length: Size }

pub data LogContents { entries: List<Entry> = [], skipped: List<Skipped> = [] }

// A try that fails stops at the next byte over 127, where any later entry would have to start. So
// this takes time in proportion to the log, whatever is in it.
pub fn read(bytes: [u8]) -> LogContents {
  var contents = LogContents {}, at = 0, listed = 0
  while at < bytes.size {
    if take first_entry(bytes[at..]) is some((entry, size)) {
      contents.skip(listed, at)
      contents.entries.push(entry)
      at += size
      listed = at
    } else {
      at += 1
    }
  }

  contents.skip(listed, bytes.size)
  contents
}

fn LogContents.skip(edit self, start: Size, end: Size) {
  if start < end {
    @skipped.push(Skipped { offset: start, length: end - start })
  }
}
