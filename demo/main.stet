// Asks four questions of one freight network, summarizes it, and adds an arithmetic of its own.
import path_algebra { Capacity, Chance, Cheapest, Cost, Count, Counted, Graph, Likeliest, Table }
import path_algebra { Widest, check_laws, closure, summarize }
import unicode
import ./itinerary { Itinerary, Trip }

data Road { name: Text, toll: Int, tons: Int, chance_open: F64 }

fn freight_network() -> Graph<Text, Road> {
  var roads = Graph<Text, Road>.new()
  roads.add_edge("mine", "mill", Road { name: "Ore Road", toll: 4, tons: 40, chance_open: 0.9 })
  roads.add_edge("mine", "pass", Road { name: "Goat Track", toll: 1, tons: 5, chance_open: 0.5 })
  roads.add_edge("pass", "mill", Road { name: "Hairpins", toll: 1, tons: 8, chance_open: 0.8 })
  roads.add_edge("mill", "port", Road { name: "Towpath", toll: 3, tons: 25, chance_open: 0.95 })
  roads.add_edge("port", "isle", Road { name: "Ferry Out", toll: 6, tons: 12, chance_open: 0.7 })
  roads.add_edge("isle", "yard", Road { name: "Slipway", toll: 0, tons: 30, chance_open: 1.0 })
  roads.add_edge("yard", "isle", Road { name: "Ramp", toll: 2, tons: 30, chance_open: 1.0 })
  roads
}

fn print_table<Value: Copy + Owned>(
  title: Str,
  table: Table<Text, Value>,
  show: fn(Value) -> Text,
) {
  var lines: List<List<Text>> = [[copy title] + table.nodes()]
  for from in table.nodes() {
    cells = table.nodes().map(to => show(table.get(from, to) else panic("it's the table's node")))
    lines.push([from] + cells)
  }

  Console.print(unicode.format_table(lines, []))
}

fn main() {
  roads = freight_network()
  tolls = roads.map(road => Cost.of(road.toll))
  print_table("CHEAPEST", closure(tolls, Cheapest {}), cost => "{cost}")

  loads = roads.map(road => Capacity.of(road.tons))
  print_table("WIDEST", closure(loads, Widest {}), capacity => "{capacity}")

  chances = roads.map(road => Chance.of(road.chance_open))
  print_table("LIKELIEST", closure(chances, Likeliest {}), it => it.probability().to_fixed(3))

  // The isle and the yard form a loop, so there's no end to the ways of getting to either.
  print_table("COUNTED", closure(roads.map(_ => Count.of(1)), Counted {}), count => "{count}")

  Console.print("The tolls, as they look from the mine, the port and the isle:")
  for edge in summarize(tolls, Cheapest {}, ["mine", "port", "isle"]).edges {
    Console.print("  {edge.from} to {edge.to}: {edge.label}")
  }

  // Check a new arithmetic before you trust it. A real program would do this in a test.
  trips = roads.map(road => Trip.along(road.name, road.toll))
  violations = check_laws(Itinerary {}, trips.edges.map(edge => edge.label))
  Console.print("\nItinerary breaks {violations.size.with_noun("law", "laws")} on these roads.")
  for violation in violations { Console.print("  {violation}") }

  if closure(trips, Itinerary {}).get("mine", "isle") is some(trip) {
    Console.print("From the mine to the isle: {trip}")
  }
}
