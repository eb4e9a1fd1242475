#!/bin/sh
# Only an optimized build shows how long a table of huge counts takes.
exec sh test/large/run.sh counts
