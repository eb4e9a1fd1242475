#!/bin/sh
# No lean summary here takes more than a few seconds. Work that had grown by another factor of the
# boundary's size would far exceed this loose limit on the whole run.
exec sh tests/large/run.sh lean 300
