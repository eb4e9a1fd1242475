#!/bin/sh
# Routes on the largest graphs take about a second each. A search that had turned quadratic would
# take hours, so a loose limit on the whole run is enough to catch one.
exec sh tests/large/run.sh routes 300
