#!/bin/sh
# Only an optimized build shows how long a table of huge counts takes.
set -eu

work=$(mktemp -d)
trap 'rm -rf "$work"' EXIT

stet build tests/large_counts.stet -o "$work/large_counts"
"$work/large_counts"
