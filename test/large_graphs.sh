#!/bin/sh
# Only an optimized build uses vector instructions and several cores, so this checks one's answers.
set -eu

work=$(mktemp -d)
trap 'rm -rf "$work"' EXIT

stet build tests/large_graphs.stet -o "$work/large_graphs"
"$work/large_graphs"
