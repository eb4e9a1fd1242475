#!/bin/sh
# Usage: tests/large/run.sh NAME [SECONDS]
#
# Builds tests/large/NAME.stet with optimizations and runs it, within the time limit if there is one.
# Each program has a script of its own in test/, so that they run side by side.
set -eu

work=$(mktemp -d)
trap 'rm -rf "$work"' EXIT

stet build "tests/large/$1.stet" -o "$work/$1"
if [ $# -gt 1 ]; then timeout "$2" "$work/$1"; else "$work/$1"; fi
