// Proposes one change to the floor that takes away a mix-up's cause.
import ./codes { Code }
import ./floor { Floor, Route }
import ./mix_ups { Pair }
import ./tally { Stray }

// Standing two look-alikes side by side is reckoned to be as bad as this many strays.
const look_alike_risk = 3

pub type Remedy = trade(Route, Route) | rewrite(Route, Code)

// With both causes, the sign goes first, since a pen is lighter than a cage.
pub fn propose(pair: Pair, floor: Floor, strays: [Stray]) -> Remedy? {
  claim if result is some(:trade(a, b)) {
    not traded(floor, a, b).are_neighbors(pair.first, pair.second)
  }

  claim if result is some(:rewrite(route, code)) {
    pair.has(route) and every other: Route {
      other == route
        or (code != floor.code(other) and codes.likeness(code, floor.code(other)) is none)
    }
  }

  // The remedy fits the cause.
  claim match result {
    some(:trade(_, _)) => pair.cause(floor) == :neighbors
    some(:rewrite(_, _)) => pair.cause(floor) is :look_alike | :both
    none => true
  }

  match pair.cause(floor) {
    :neighbors => best_trade(pair, floor, strays).map(((a, b)) => Remedy.trade(a, b))
    :look_alike | :both => :rewrite(pair.first, try distinct_code(pair.first, floor))
    :neither => none
  }
}

// A word from the route's name is harder to misread than another letter and number.
fn distinct_code(route: Route, floor: Floor) -> Code? {
  claim if result is some(code) {
    every other: Route {
      other == route or codes.likeness(code, floor.code(other)) is none
    }
  }

  for length in reverse 2..=4 {
    code = codes.read(floor.place(route).first_bytes(length)) else continue
    if floor.look_alikes(route, code).is_empty() { return code }
  }

  none
}

// Of the trades that part the pair, this is the one that leaves the least trouble side by side.
fn best_trade(pair: Pair, floor: Floor, strays: [Stray]) -> (Route, Route)? {
  claim if result is some((a, b)) {
    not traded(floor, a, b).are_neighbors(pair.first, pair.second)
  }

  trades = floor.routes().flat_map(other => [(pair.first, other), (pair.second, other)])
  parting =
    trades.filter(((a, b)) => not traded(floor, a, b).are_neighbors(pair.first, pair.second))
  parting.min_by(((a, b)) => risk(traded(floor, a, b), strays))
}

fn traded(take floor: Floor, a: Route, b: Route) -> Floor {
  claim every route: Route {
    result.bay(route)
      == (old floor).bay(if route == a { b } else if route == b { a } else { route })
  }

  floor.swap(a, b)
  floor
}

fn risk(floor: Floor, strays: [Stray]) -> Int {
  look_alikes = floor.routes().sum(a => {
    floor.routes().count(
      b => a.number() < b.number()
        and floor.are_neighbors(a, b)
        and floor.likeness(a, b) is not none
    )
  })

  strays.count(it => floor.are_neighbors(it.found_in, it.belongs_in))
    + look_alike_risk * look_alikes
}
