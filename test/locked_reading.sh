#!/bin/sh
# Edits copies of the package so that a collector goes through a histogram's counts while it holds a
# lock that recording takes. No such edit changes an answer, so the compiler has to refuse each one.

set -eu
package=$PWD
work=$(mktemp -d)
trap 'rm -rf "$work"' EXIT
cd "$work"

fail() {
  echo "$1" >&2
  exit 1
}

fresh_copy() { cp "$package"/*.stet .; }

# Applies a sed script to a file. It's an error if the script no longer matches anything.
edit() {
  sed "$2" "$1" > edited
  if cmp -s "$1" edited; then fail "this no longer changes $1: $2"; fi
  mv edited "$1"
}

# Takes the edit's name, and a pattern for the error that it should get.
expect_refused() {
  if stet check proved.stet > said 2>&1; then fail "not refused: $1"; fi
  grep -q "$2" said || fail "refused for another reason: $1: $(cat said)"
  fresh_copy
}

fresh_copy
stet check proved.stet > said 2>&1 || fail "refused with no edit: $(cat said)"

# proved.stet rules these out in the calls that it lists. This covers any that's added later.
if grep -n '^[^/]*atomic' ./*.stet; then fail "an atomic block can hold a lock between calls"; fi

echo 'pub fn Compact.has_counts(self) -> Bool { @raw.any(count => count != 0) }' >> compact.stet
edit lanes.stet 's/^  is_used: Bool = false,/  was_busy: Bool = false,\
&/'
edit lanes.stet '/^  if not seat.is_used/i\
  if seat.tally is :compact(counts) { seat.was_busy = counts.has_counts() }'
expect_refused "a swap that looks for counts" '^lanes.stet:.*error'

edit lanes.stet 's/seat => seat.recorder == recorder/& and seat.tally == seat.tally/'
expect_refused "a search that compares tallies" '^lanes.stet:.*error'

edit lanes.stet 's/fn Lane.swap_tally/&<T: Owned + Counter>/'
expect_refused "a swap that asks to see into its tally" '^proved.stet:.*error'

cat >> lanes.stet <<'END'
pub fn Lane.peek<T: Owned + Counter>(self, _lane: Int) -> Bool { @seats.is_empty() }
END
edit ports.stet 's/^  add_overflow,/& peek,/'
echo 'pub fn Collector.peek(self) -> Bool uses Lanes { Lanes.peek(0) }' >> latency.stet
expect_refused "a collector that calls a new method of a lane" '^latency.stet:.*other-route'
