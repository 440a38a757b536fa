// Recording 2^32 delays would take too long, so this starts with most of them in place.
fn with_room_for(room: u32) -> Compact {
  var compact = Compact.new()
  compact.recorded = max_raw - room
  compact.raw[7] = compact.recorded
  compact.raw_rows = 1
  compact
}

fn drained(edit compact: Compact) -> Interval {
  var interval = Interval {}
  compact.drain_into(edit interval)
  interval
}

test "a compact tally counts up to its limit, and a call that's refused changes nothing" {
  var compact = with_room_for(3)
  expect not compact.record_all([7, 7, 7, 30], 10)
  expect not compact.record_all([30, 1 << 32], 10)
  expect not compact.record_all([7, 1 << 31], 1)
  expect compact.record_all([7, 7], 10) and compact.count(7)
  expect not compact.count(7)

  interval = drained(edit compact)
  expect interval.raw.count_in(7) == max_raw and interval.corrected().total == max_raw
  expect drained(edit compact).corrected().total == 0
}

test "two tallies are merged only if their raw counts fit" {
  var other = Compact.new(), sum = with_room_for(2)
  expect other.record_all([7, 7], none)
  expect not with_room_for(1).has_room_for(other)

  other.merge_into(edit sum)
  expect drained(edit sum).raw.count_in(7) == max_raw
  expect drained(edit other).raw.total == 2
}

test "a stall is accepted just when all of its estimates fit" (delay: u32, shift: u8, room: u8) {
  spacing = max(Int(delay) >> (shift % 32), 1)
  var compact = Compact.new()
  compact.peak = max_estimated - u16(room)
  compact.estimated.fill(compact.peak)
  compact.estimated_rows = (1 << compact_rows) - 1

  var most = u64(0), hidden = hidden_by(delay, spacing)
  while hidden.has_more() { most = max(most, hidden.take_bucket().1) }
  is_accepted = compact.record_all([Delay(delay)], spacing)
  expect is_accepted == (most <= room)
}
