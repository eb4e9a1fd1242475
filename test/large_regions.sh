#!/bin/sh
# Only an optimized build shows how much quicker a full table is than a sparse one.
exec sh tests/large/run.sh regions
