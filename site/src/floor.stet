// The depot's floor: two rows of bays that face each other across an aisle. A bay holds one cage,
// or is empty.
import json { Json }
import ./codes { Code }
import ./first_floor
import ./floor_v1 { FloorV1 }
import ./places { Place }

pub const bays_in_row = 7
pub const bay_count = 2 * bays_in_row

// Bays are numbered along the back wall, and then along the van doors.
pub type Bay = Int where 0 <= it < bay_count

// Each route has one cage, and is the same route wherever that stands and whatever its sign says.
// The ten that a book begins with are named for their first places, and the rest are numbered.
pub type Route =
  | kiln_lane
  | millbrook
  | northgate
  | tannery
  | bell_hill
  | saltmarsh
  | bridge_end
  | harbor
  | kingsway
  | spinney
  | added(Size)

// How many routes the book had had before this one.
pub fn Route.number(self) -> Int {
  match self {
    :kiln_lane => 0
    :millbrook => 1
    :northgate => 2
    :tannery => 3
    :bell_hill => 4
    :saltmarsh => 5
    :bridge_end => 6
    :harbor => 7
    :kingsway => 8
    :spinney => 9
    :added(earlier) => 10 + Int(earlier)
  }
}

pub data Cage { bay: Bay, code: Code, place: Place }

pub type Floor { cages: Map<Route, Cage> }
  // No two cages share a bay, a code or a place.
  // allow(slow-guard): There are only fourteen bays.
  claim every route, a in @cages {
    every other, b in @cages {
      route == other
        or (a.bay != b.bay and a.code != b.code and places.key(a.place) != places.key(b.place))
    }
  }

pub Floor is Json {
  version = 2
  fn upgrade(take old: FloorV1) -> Floor { Floor { cages: old.by_route() } }
}

pub type Refusal = bay_taken(by: Place) | code_taken(by: Place) | place_taken(by: Code) | cage_gone

pub fn Floor.new() -> Floor { Floor { cages: first_floor.cages } }
pub fn Floor.empty() -> Floor { Floor { cages: Map() } }

// The oldest route is first.
pub fn Floor.routes(self) -> List<Route> { @cages.keys() }
pub fn Floor.size(self) -> Int { @cages.size }
pub fn Floor.cage(self, route: Route) -> Cage? { @cages.get(route) }
pub fn Floor.has(self, route: Route) -> Bool { @cages.has(route) }
pub fn Floor.bay(self, route: Route) -> Bay { @cages[route].bay }
pub fn Floor.code(self, route: Route) -> Code { @cages[route].code }
pub fn Floor.place(self, route: Route) -> Place { @cages[route].place }

pub fn Floor.route_in(self, bay: Bay) -> Route? { @routes().first_where(it => @bay(it) == bay) }

pub fn Floor.empty_bays(self) -> List<Bay> {
  List.filled_by(bay_count, it => Bay(it)).filter(it => @route_in(it) is none)
}

pub proof fn a_floor_has_no_more_cages_than_bays(floor: Floor) {
  claim floor.routes().size <= 14

  pigeonhole_in_range(floor.cages.values(), it => Int(it.bay), 0, 14)
}

// The lead walks up one row, and back down the other.
pub fn Floor.walking_order(self) -> List<Route> {
  claim is_permutation(result, @routes())
  claim every route in result { not is_passed_before(@bay(route), @bay(result[0])) }

  @routes().sorted_by(route => {
    bay = @bay(route)
    if bay < bays_in_row { bay } else { 2 * bay_count - bay }
  })
}

pub fn Floor.first_cage(self) -> Route {
  claim @has(result)
  claim every route in @routes() { not is_passed_before(@bay(route), @bay(result)) }

  @walking_order()[0]
}

// The walk is bays 0 to 6, and then 13 down to 7.
spec fn is_passed_before(a: Bay, b: Bay) -> Bool {
  if a < 7 { a < b } else { 7 <= b < a }
}

// Neighbors stand side by side. The aisle is too wide for a parcel to go over it by accident, and
// so is an empty bay.
pub fn Floor.are_neighbors(self, a: Route, b: Route) -> Bool {
  // Bays 6 and 7 are in different rows.
  spec lower = min(@bay(a), @bay(b))
  claim result == (max(@bay(a), @bay(b)) == lower + 1 and lower != 6)

  @bay(a) / bays_in_row == @bay(b) / bays_in_row and (@bay(a) - @bay(b)).abs() == 1
}

pub fn Floor.likeness(self, a: Route, b: Route) -> codes.Likeness? {
  codes.likeness(@code(a), @code(b))
}

// Two cages trade bays, and take their signs with them.
pub fn Floor.swap(edit self, a: Route, b: Route) {
  claim @bay(a) == old @bay(b) and @bay(b) == old @bay(a)
  claim every route in @routes() {
    route == a or route == b or @bay(route) == (old self).bay(route)
  }

  claim every route in @routes() { @code(route) == (old self).code(route) }

  (bay_of_a, bay_of_b) = (@bay(a), @bay(b))
  @cages[a].bay = bay_of_b
  @cages[b].bay = bay_of_a
}

// Gives a route this cage, in place of any that it had.
pub fn Floor.put(edit self, route: Route, cage: Cage) {
  claim fails == (old self).clashes(route, cage)
  claim if fails { identical(self, old self) } else { @cage(route) == cage }
  claim every other: Route { other == route or @cage(other) == (old self).cage(other) }

  for other, standing in @cages {
    if other == route { continue }
    if standing.bay == cage.bay { fail Refusal.bay_taken(standing.place) }
    if standing.code == cage.code { fail Refusal.code_taken(standing.place) }
    if places.key(standing.place) == places.key(cage.place) {
      fail Refusal.place_taken(standing.code)
    }
  }

  @cages[route] = cage
}

// Whether some other route has this cage's bay, code or place.
pub spec fn Floor.clashes(self, route: Route, cage: Cage) -> Bool {
  any other, standing in @cages {
    other != route
      and (standing.bay == cage.bay
        or standing.code == cage.code
        or standing.place.lower_ascii() == cage.place.lower_ascii())
  }
}

pub fn Floor.take_away(edit self, route: Route) { @cages.retain((other, _) => other != route) }

pub type Work = take_away | rewrite(Code) | wheel(Bay) | rename(Place) | set_up(Bay)

// A job names its cage by its place as well as its code, since one cage may be taking another's old
// code. They're those that the cage has when the jobs before this one are done.
pub data Job { place: Place, code: Code, work: Work }

// What someone has to do in the depot to make the floor `before` into this one. So that each job
// names just one cage, places are renamed only once the signs are right, and new cages come last.
pub fn Floor.jobs_since(self, before: Floor) -> List<Job> {
  claim result.is_empty() == (self == before)

  var removals = List<Job>(), changes = List<Job>(), renamings = List<Job>()
  for route, was in before.cages {
    invariant (removals.is_empty() and changes.is_empty() and renamings.is_empty())
      == every done, cage in before.cages { _rest.has(done) or @cage(done) == cage }

    now = @cage(route) else {
      removals.push(Job { place: was.place, code: was.code, work: :take_away })
      continue
    }

    if now.code != was.code {
      changes.push(Job { place: was.place, code: was.code, work: :rewrite(now.code) })
    }

    if now.bay != was.bay {
      changes.push(Job { place: was.place, code: now.code, work: :wheel(now.bay) })
    }

    if now.place != was.place {
      renamings.push(Job { place: was.place, code: now.code, work: :rename(now.place) })
    }
  }

  var additions = List<Job>()
  for route, now in @cages {
    invariant additions.is_empty()
      == every done, _ in @cages { _rest.has(done) or before.has(done) }

    if not before.has(route) {
      additions.push(Job { place: now.place, code: now.code, work: :set_up(now.bay) })
    }
  }

  removals + changes + renamings + additions
}

// The other cages whose signs look like `code`.
pub fn Floor.look_alikes(self, route: Route?, code: Str) -> List<Route> {
  claim result.is_empty()
    == every other in @routes() { other == route or codes.likeness(code, @code(other)) is none }

  @routes().filter(other => other != route and codes.likeness(code, @code(other)) is not none)
}
