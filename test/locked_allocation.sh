#!/bin/sh
# Checks that a swap allocates nothing but its one cell while a writer may be waiting, and frees
# nothing. In a copy of the package, the two lines that make and store the cell call stand-ins, and
# the rest has to pass `claim never allocates` and `claim never frees` on every path. Storing the
# cell frees nothing either, since a swap is proved only to fill an empty slot.

set -eu
package=$PWD
work=$(mktemp -d)
trap 'rm -rf "$work"' EXIT
cd "$work"

fail() {
  echo "$1" >&2
  exit 1
}

# Takes a pattern that has to match just one line of lanes.stet, and what to put in its place.
edit() {
  [ "$(grep -c "$1" lanes.stet)" = 1 ] || fail "lanes.stet should have this once: $1"
  sed "s/$1/$2/" lanes.stet > edited
  mv edited lanes.stet
}

copy_without_cell() {
  cp "$package"/*.stet .
  edit '^  tally = Frozen.of(' '  tally = make_cell('
  edit '^  seat.parked = tally$' '  store_cell(edit seat.parked, tally)'
  edit '^  claim never panics except \[next_number\]$' '  claim never allocates\
  claim never frees'
  cat >> lanes.stet <<'END'
fn make_cell<T: Owned>(take _tally: T) -> Frozen<T> { panic("a stand-in") }
fn store_cell<T: Owned>(edit _slot: Frozen<T>?, _cell: Frozen<T>) { panic("a stand-in") }
END
}

is_proved() { stet prove proved.stet Lane.swap_tally > said 2>&1; }

# Takes a line to add to the swap, and the claim that it should break.
expect_refused() {
  copy_without_cell
  edit '^  swaps: Int = 0,' '& numbers: List<Int>? = none,'
  edit '^  seat.swaps = next_number(seat.swaps)$' "&; $1"
  if is_proved; then fail "not refused: $1"; fi
  grep -q "swap_tally. says .claim $2" said || fail "refused for another reason: $1: $(cat said)"
}

copy_without_cell
is_proved || fail "a swap may allocate more than its cell, or free: $(cat said)"

expect_refused 'seat.numbers = List.filled(1000, seat.swaps)' 'never allocates'
expect_refused 'if seat.swaps == 1_000_000 { seat.numbers = [0] }' 'never allocates'
expect_refused 'seat.numbers = none' 'never frees'
