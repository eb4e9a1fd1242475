#!/bin/sh
# Follows the README's example, in a project that has added the package, and tries a few more calls
# there. The other tests are inside the package, so they'd pass even if a user couldn't reach a name
# or compare a value.
set -eu

work=$(mktemp -d)
trap 'rm -rf "$work"' EXIT
PATH_ALGEBRA=$PWD

# Prints the README's nth block of code in a language.
block() {
  awk -v fence="\`\`\`$1" -v nth="$2" '
    /^```/ { is_wanted = $0 == fence && ++count == nth; next }
    is_wanted' "$PATH_ALGEBRA/README.md" | grep ''
}

cd "$work"
block sh 1 > commands.sh
. ./commands.sh

block stet 1 > src/main.stet
block text 1 > "$work/expected"
stet run > "$work/printed"
diff "$work/expected" "$work/printed"

mkdir -p tests
block stet 2 > tests/own_arithmetic.tests

cat > tests/calls.tests <<'END'
import local/path_algebra { Capacity, Chance, Cheapest, Cost, Count, Graph, best_route }
import local/path_algebra { list_walks, summarize_lean }

expect Count.of(2) != Count.infinite()
expect Capacity.of(2) < Capacity.unlimited()
expect Chance.of(0.25) < Chance.of(0.5)

test "the direct road is no better than going by the mill" {
  var roads = Graph<Text, Int>.new()
  roads.add_edge("mine", "mill", 4)
  roads.add_edge("mill", "port", 3)
  roads.add_edge("mine", "port", 7)

  lean = summarize_lean(roads.map(Cost.of), Cheapest {}, ["mine", "mill", "port"])
  expect lean.edges.map(edge => edge.label) == [Cost.of(4), Cost.of(3)]
}

test "the roads behind a value" {
  var roads = Graph<Text, Int>.new()
  roads.add_edge("mine", "mill", 4)
  roads.add_edge("mill", "port", 3)
  roads.add_edge("mine", "port", 9)

  :found(route) = best_route(roads.map(Cost.of), Cheapest {}, "mine", "port")
    else panic("it's :no_path or :endless(cause)")
  expect route.edges == [0, 1] and route.value == Cost.of(7)
  expect route.edges.map(place => roads.edges[place].label) == [4, 3]

  :found(listing) = list_walks(roads.map(_ => Count.of(1)), "mine", "port", limit: 1)
    else panic("it's :no_path or :endless(cause)")
  expect listing.walks.map(walk => walk.edges) == [[0, 1]] and listing.has_more

  roads.add_edge("mill", "mine", -5)
  :endless(:looping(parts)) = best_route(roads.map(Cost.of), Cheapest {}, "mine", "port")
    else panic("there's a negative loop")
  expect parts.way_in == [] and parts.lap == [0, 3] and parts.way_out == [2]
}
END

stet test
