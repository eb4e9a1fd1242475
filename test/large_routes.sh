#!/bin/sh
# Routes on the largest graphs take about a second each. A search that had turned quadratic would
# take hours, so a loose limit on the whole run is enough to catch one.
set -eu

work=$(mktemp -d)
trap 'rm -rf "$work"' EXIT

stet build tests/large_routes.stet -o "$work/large_routes"
timeout 300 "$work/large_routes"
