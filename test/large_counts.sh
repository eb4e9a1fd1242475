#!/bin/sh
# Only an optimized build shows how long a table of huge counts takes.
exec sh tests/large/run.sh counts
