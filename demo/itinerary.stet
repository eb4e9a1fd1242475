// An arithmetic of the caller's own: the cheapest trip, with the roads that it takes.
import path_algebra { Arithmetic }

pub data Itinerary {}

pub type Trip = impossible | possible(Plan)

data Plan { toll: Int, roads: List<Text> }

pub fn Trip.along(road: Str, toll: Int) -> Trip {
  require toll >= 0  // `repeat` counts on this.

  :possible(Plan { toll, roads: [road] })
}

pub Trip is Shown {
  fn text(self) -> Text {
    :possible(route) = self else return "impossible"
    "{route.roads.join(", ")}, for {route.toll}"
  }
}

// Ties have to be broken by the routes themselves. If the first one always won, then `choose`
// wouldn't commute, and the answer would depend on the order of elimination.
fn Plan.is_better_than(self, other: Plan) -> Bool {
  (@toll, @roads.size, @roads) < (other.toll, other.roads.size, other.roads)
}

pub Itinerary is Arithmetic {
  Value = Trip

  fn no_path(self) -> Trip { :impossible }
  fn empty_path(self) -> Trip { :possible(Plan { toll: 0, roads: [] }) }

  fn extend(self, first: Trip, second: Trip) -> Trip {
    (:possible(a), :possible(b)) = (first, second) else return :impossible
    :possible(Plan { toll: a.toll + b.toll, roads: a.roads + b.roads })
  }

  fn choose(self, one: Trip, other: Trip) -> Trip {
    :possible(a) = one else return other
    :possible(b) = other else return one
    if a.is_better_than(b) { one } else { other }
  }

  // No toll is negative, so a loop never helps.
  fn repeat(self, _lap: Trip) -> Trip { @empty_path() }
}
