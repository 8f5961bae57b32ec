// Proposes one change to the floor that takes away a mix-up's cause.
import ./codes { Code }
import ./floor { Floor, Route }
import ./mix_ups { MixUp, Pair }
import ./places
import ./tally { Stray }

// Standing two look-alikes side by side is reckoned to be as bad as this many strays.
const look_alike_risk = 3

pub type Remedy = trade(Route, Route) | rewrite(Route, Code)

// With both causes, the sign goes first, since a pen is lighter than a cage.
pub fn propose(pair: Pair, floor: Floor, strays: [Stray]) -> Remedy? {
  require pair.is_on(floor)
  claim if result is some(:trade(a, b)) {
    floor.has(a) and floor.has(b) and not traded(floor, a, b).are_neighbors(pair.first, pair.second)
  }

  claim if result is some(:rewrite(route, code)) {
    pair.has(route) and every other in floor.routes() {
      other == route
        or (code != floor.code(other) and codes.likeness(code, floor.code(other)) is none)
    }
  }

  // Neighbors go without a remedy only if there's no third cage to swap with.
  claim if result is none and floor.are_neighbors(pair.first, pair.second) {
    every route in floor.routes() { pair.has(route) }
  }

  // The remedy fits the cause.
  claim match result {
    some(:trade(_, _)) => pair.cause(floor) is :neighbors | :both
    some(:rewrite(_, _)) => pair.cause(floor) is :look_alike | :both
    none => true
  }

  cause = pair.cause(floor)
  if cause is :look_alike | :both {
    if distinct_code(pair.first, floor) is some(code) { return :rewrite(pair.first, code) }
    if distinct_code(pair.second, floor) is some(code) { return :rewrite(pair.second, code) }
  }

  if cause is :look_alike | :neither { return none }
  best_trade(pair, floor, strays).map(((a, b)) => Remedy.trade(a, b))
}

// A word from the route's name is harder to misread than another letter and number.
fn distinct_code(route: Route, floor: Floor) -> Code? {
  claim if result is some(code) {
    every other in floor.routes() {
      other == route or codes.likeness(code, floor.code(other)) is none
    }
  }

  letters = places.letters_and_digits(floor.place(route))
  for length in reverse 2..=4 {
    code = codes.read(letters.first_bytes(length)) else continue
    if floor.look_alikes(route, code).is_empty() { return code }
  }

  none
}

// Of the trades that part the pair, this is the one that leaves the least trouble side by side.
// An empty bay is never suggested, since it may be a doorway.
fn best_trade(pair: Pair, floor: Floor, strays: [Stray]) -> (Route, Route)? {
  proved require pair.is_on(floor) and floor.are_neighbors(pair.first, pair.second)
  claim if result is some((a, b)) {
    floor.has(a) and floor.has(b) and not traded(floor, a, b).are_neighbors(pair.first, pair.second)
  }

  claim if result is none {
    every route in floor.routes() { pair.has(route) }
  }

  trades = floor.routes().flat_map(other => [(pair.first, other), (pair.second, other)])
  parting = trades.filter(((moved, other)) => {
    stays = if moved == pair.first { pair.second } else { pair.first }
    not pair.has(other) and not floor.are_neighbors(other, stays)
  })

  prove every other in floor.routes() {
    trades.has((pair.first, other)) and trades.has((pair.second, other))
  }

  ranked = mix_ups.gather(strays, floor)
  parting.min_by(((a, b)) => risk(traded(copy floor, a, b), ranked))
}

fn traded(take floor: Floor, a: Route, b: Route) -> Floor {
  claim every route in (old floor).routes() {
    result.bay(route)
      == (old floor).bay(if route == a { b } else if route == b { a } else { route })
  }

  floor.swap(a, b)
  floor
}

fn risk(floor: Floor, ranked: [MixUp]) -> Int {
  look_alikes = floor.routes().sum(a => {
    floor.routes().count(
      b => a.number() < b.number()
        and floor.are_neighbors(a, b)
        and floor.likeness(a, b) is not none
    )
  })

  ranked.filter(it => floor.are_neighbors(it.pair.first, it.pair.second)).sum(it => it.strays)
    + look_alike_risk * look_alikes
}
