// The depot's floor: two rows of bays that face each other across an aisle, with a cage in each.
import json { Json }
import ./codes { Code }

pub const bays_in_row = 5
pub const bay_count = 2 * bays_in_row

// Bays are numbered along the back wall, and then along the van doors.
pub type Bay = Int where 0 <= it < bay_count

// Each route has one cage, and is the same route wherever that stands and whatever its sign says.
pub table Route | place: Str {
  kiln_lane     | "Kiln Lane"
  millbrook     | "Millbrook"
  northgate     | "Northgate"
  tannery       | "Tannery"
  bell_hill     | "Bell Hill"
  saltmarsh     | "Saltmarsh"
  bridge_end    | "Bridge End"
  harbor        | "Harbor"
  kingsway      | "Kingsway"
  spinney       | "Spinney"
}

data Cage { bay: Bay, code: Code }

pub type Floor { cages: [Cage; bay_count] }
  // No two cages share a bay or a code.
  // allow(slow-guard): There are only ten cages.
  claim every i, a in @cages {
    every j, b in @cages { i == j or (a.bay != b.bay and a.code != b.code) }
  }

pub Floor is Json

pub data CodeTaken { by: Route }

pub fn Floor.new() -> Floor {
  Floor {
    cages: [
      Cage { bay: 0, code: "K14" },
      Cage { bay: 1, code: "M6" },
      Cage { bay: 2, code: "N6" },
      Cage { bay: 3, code: "T29" },
      Cage { bay: 4, code: "B80" },
      Cage { bay: 5, code: "S52" },
      Cage { bay: 6, code: "B30" },
      Cage { bay: 7, code: "H7" },
      Cage { bay: 8, code: "K41" },
      Cage { bay: 9, code: "S25" },
    ],
  }
}

pub fn Floor.bay(self, route: Route) -> Bay { @cages[Int(route)].bay }
pub fn Floor.code(self, route: Route) -> Code { @cages[Int(route)].code }

// The lead walks up one row, and back down the other.
pub fn Floor.walking_order(self) -> List<Route> {
  claim is_permutation(result, Route.all)
  claim every route in result { @bay(result[0]) <= @bay(route) }

  Route.all.sorted_by(route => {
    bay = @bay(route)
    if bay < bays_in_row { bay } else { 2 * bay_count - bay }
  })
}

// Neighbors stand side by side. The aisle is too wide for a parcel to go over it by accident.
pub fn Floor.are_neighbors(self, a: Route, b: Route) -> Bool {
  // Bays 4 and 5 are in different rows.
  spec lower = min(@bay(a), @bay(b))
  claim result == (max(@bay(a), @bay(b)) == lower + 1 and lower != 4)

  @bay(a) / bays_in_row == @bay(b) / bays_in_row and (@bay(a) - @bay(b)).abs() == 1
}

pub fn Floor.likeness(self, a: Route, b: Route) -> codes.Likeness? {
  codes.likeness(@code(a), @code(b))
}

// Two cages trade bays, and take their signs with them.
pub fn Floor.swap(edit self, a: Route, b: Route) {
  claim @bay(a) == old @bay(b) and @bay(b) == old @bay(a)
  claim every route: Route {
    route == a or route == b or @bay(route) == (old self).bay(route)
  }

  claim every route: Route { @code(route) == (old self).code(route) }

  (bay_of_a, bay_of_b) = (@bay(a), @bay(b))
  @cages[Int(a)].bay = bay_of_b
  @cages[Int(b)].bay = bay_of_a
}

pub fn Floor.rewrite_sign(edit self, route: Route, code: Code) {
  claim fails == any other: Route { other != route and (old self).code(other) == code }
  claim if fails { self == old self } else { @code(route) == code }
  claim every other: Route { other == route or @code(other) == (old self).code(other) }
  claim every other: Route { @bay(other) == (old self).bay(other) }

  for other in Route.all {
    if other != route and @code(other) == code { fail CodeTaken { by: other } }
  }

  @cages[Int(route)].code = code
}

// What someone has to do in the depot to make the floor `before` into this one. Each job names its
// cage's place, since one cage may be taking another's old code.
pub fn Floor.jobs_since(self, before: Floor) -> List<Text> {
  claim result.is_empty() == (self == before)

  var jobs = List<Text>()
  for route in Route.all {
    if @code(route) != before.code(route) {
      jobs.push("{route.place}: rewrite {before.code(route)} as {@code(route)}.")
    }

    if @bay(route) != before.bay(route) {
      row = if @bay(route) < bays_in_row { "on the back wall" } else { "by the van doors" }
      jobs.push("{route.place}: wheel {@code(route)} to bay {@bay(route) % bays_in_row + 1} {row}.")
    }
  }

  jobs
}

// The other cages whose signs look like `code`.
pub fn Floor.look_alikes(self, route: Route, code: Str) -> List<Route> {
  Route.all.filter(other => other != route and codes.likeness(code, @code(other)) is not none)
}
