#!/bin/sh
# Runs the README's examples in a project that has added the package. The other tests are inside the
# package, so they'd pass even if a user couldn't reach a name or compare a value.
set -eu

work=$(mktemp -d)
trap 'rm -rf "$work"' EXIT
package=$PWD

cd "$work"
stet new user package empty >/dev/null
cd user
stet add "$package" local/path_algebra

mkdir -p tests
awk '/^```stet$/ { file = "tests/example_" ++count ".tests"; next }
     /^```$/ { file = "" }
     file { print > file }' "$package/README.md"
test -s tests/example_1.tests

cat > tests/comparing.tests <<'END'
import local/path_algebra { Capacity, Chance, Count }

expect Count.of(2) != Count.infinite()
expect Capacity.of(2) < Capacity.unlimited()
expect Chance.of(0.25) < Chance.of(0.5)
END

stet test
