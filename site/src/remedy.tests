import ./floor { Bay, Cage }
import ./places { Place }
import ./helpers { First, first_route, rewrite_sign }

const kiln_and_mill = Pair { first: :kiln_lane, second: :millbrook }

test "a new code steers clear of the other signs" {
  var floor = Floor()
  expect distinct_code(:kiln_lane, floor) == "KILN"
  rewrite_sign(edit floor, :harbor, "KILN")
  expect distinct_code(:kiln_lane, floor) == "KIL"
}

test "a trade doesn't put a cage beside another that it's confused with" {
  var strays: List<Stray> = [Stray { found_in: :kiln_lane, belongs_in: :millbrook }]
  expect propose(kiln_and_mill, Floor(), strays) == :trade(:millbrook, :bell_hill)
  strays.push(Stray { found_in: :tannery, belongs_in: :millbrook })
  expect propose(kiln_and_mill, Floor(), strays) == :trade(:millbrook, :saltmarsh)
}

test "any neighbors can be parted" (trades: List<(First, First)>) {
  var floor = Floor()
  for (a, b) in trades { floor.swap(first_route(a), first_route(b)) }
  order = floor.walking_order()
  pair = Pair.of(Stray { found_in: order[1], belongs_in: order[2] })
  expect best_trade(pair, floor, []) is not none
}

// The remedy for the first two of these cages, on a floor that has no others.
fn remedy_among(cages: List<(Bay, Code, Place)>) -> Remedy? {
  var floor = Floor.empty()
  for i, (bay, code, place) in cages { floor.put(:added(i), Cage { bay, code, place }) }
  propose(Pair { first: :added(0), second: :added(1) }, floor, [])
}

test "a code is made of the place's letters A to Z and digits" {
  cases: List<(Place, Code)> = [
    ("St Ives", "STIV"), ("Église", "GLIS"), ("5th Av.", "5THA"), ("Yew", "YEW"), ("O-k", "OK"),
  ]
  for (place, code) in cases {
    expect remedy_among([(0, "L30", place), (2, "L03", "Wharf")]) == :rewrite(:added(0), code)
  }
}

test "a code is shortened until it looks like no other sign" {
  expect remedy_among([
    (0, "L30", "St Ives"), (2, "L03", "Wharf"), (4, "STIX", "A"), (6, "STA", "B"),
  ]) == :rewrite(:added(0), "ST")
}

test "if one place gives no code, the other's is tried, and then a swap for neighbors" {
  expect remedy_among([(0, "L30", "東京"), (1, "L03", "St Anne")]) == :rewrite(:added(1), "STAN")
  expect remedy_among([(0, "L30", "東京"), (1, "L03", "X"), (7, "P7", "Quarry")])
    == :trade(:added(0), :added(2))
  expect remedy_among([(0, "L30", "東京"), (2, "L03", "X"), (7, "P7", "Quarry")]) is none
  expect remedy_among([(0, "L30", "東京"), (1, "L03", "X")]) is none
}
