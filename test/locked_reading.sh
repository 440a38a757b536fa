#!/bin/sh
# Edits copies of the package so that a collector goes through a histogram's counts while it holds a
# lock that recording takes. No such edit changes an answer, so the compiler has to refuse each one.

set -eu
package=$PWD
work=$(mktemp -d)
trap 'rm -rf "$work"' EXIT
cd "$work"

fail() {
  echo "$1" >&2
  exit 1
}

fresh_copy() { cp "$package"/*.stet .; }

# Applies a sed script to a file. It's an error if the script no longer matches anything.
edit() {
  sed "$2" "$1" > edited
  if cmp -s "$1" edited; then fail "this no longer changes $1: $2"; fi
  mv edited "$1"
}

# Takes the edit's name, and a pattern for the error that it should get.
expect_refused() {
  if stet check proved.stet > said 2>&1; then fail "not refused: $1"; fi
  grep -q "$2" said || fail "refused for another reason: $1: $(cat said)"
  fresh_copy
}

fresh_copy
stet check proved.stet > said 2>&1 || fail "refused with no edit: $(cat said)"

echo 'pub fn Compact.has_counts(self) -> Bool { @raw.any(count => count != 0) }' >> compact.stet
edit lanes.stet 's/needs_full: Bool = false/&, was_busy: Bool = false/'
edit lanes.stet '/^  swap(edit seat.tally, edit spare)/i\
  if seat.tally is :compact(counts) { seat.was_busy = counts.has_counts() }'
expect_refused "a swap that looks for counts" '^lanes.stet:.*error'
