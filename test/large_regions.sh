#!/bin/sh
# Only an optimized build shows how much quicker a full table is than a sparse one.
set -eu

work=$(mktemp -d)
trap 'rm -rf "$work"' EXIT

stet build tests/large_regions.stet -o "$work/large_regions"
"$work/large_regions"
