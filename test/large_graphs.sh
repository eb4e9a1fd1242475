#!/bin/sh
# Only an optimized build uses vector instructions and several cores, so this checks one's answers.
exec sh tests/large/run.sh graphs
