import ./helpers { First, first_route, rewrite_sign }

const kiln_and_mill = Pair { first: :kiln_lane, second: :millbrook }

test "a new code steers clear of the other signs" {
  var floor = Floor()
  expect distinct_code(:kiln_lane, floor) == "KILN"
  rewrite_sign(edit floor, :harbor, "KILN")
  expect distinct_code(:kiln_lane, floor) == "KIL"
}

test "a trade doesn't put a cage beside another that it's confused with" {
  var strays: List<Stray> = [Stray { found_in: :kiln_lane, belongs_in: :millbrook }]
  expect propose(kiln_and_mill, Floor(), strays) == :trade(:millbrook, :bell_hill)
  strays.push(Stray { found_in: :tannery, belongs_in: :millbrook })
  expect propose(kiln_and_mill, Floor(), strays) == :trade(:millbrook, :saltmarsh)
}

test "any neighbors can be parted" (trades: List<(First, First)>) {
  var floor = Floor()
  for (a, b) in trades { floor.swap(first_route(a), first_route(b)) }
  order = floor.walking_order()
  pair = Pair.of(Stray { found_in: order[1], belongs_in: order[2] })
  expect best_trade(pair, floor, []) is not none
}
