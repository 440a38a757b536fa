#!/bin/sh
# Runs bench/archive.stet, whose limits on time are for an optimized build.

set -eu
work=$(mktemp -d)
trap 'rm -rf "$work"' EXIT

stet build bench/archive.stet -o "$work/archive"
"$work/archive"
