#!/bin/sh
# No lean summary here takes more than a few seconds. Work that had grown by another factor of the
# boundary's size would far exceed this loose limit on the whole run.
set -eu

work=$(mktemp -d)
trap 'rm -rf "$work"' EXIT

stet build tests/large_lean.stet -o "$work/large_lean"
timeout 300 "$work/large_lean"
