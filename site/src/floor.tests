import ./helpers { First, first_route, rewrite_sign }

fn pairs_where(is_pair: fn(Route, Route) -> Bool) -> List<Text> {
  var found = List<Text>()
  for i, a in Floor().routes() {
    for b in Floor().routes()[i + 1..] {
      if is_pair(a, b) { found.push("{Floor().code(a)} {Floor().code(b)}") }
    }
  }

  found
}

test "neighbors stand side by side, and not across the aisle or round the end of a row" {
  expect pairs_where((a, b) => Floor().are_neighbors(a, b))
    == ["K14 M6", "M6 N6", "N6 T29", "T29 B80", "S52 B30", "B30 H7", "H7 K41", "K41 S25"]
}

test "the first floor has four pairs of look-alike codes" {
  expect pairs_where((a, b) => Floor().likeness(a, b) is not none)
    == ["K14 K41", "M6 N6", "B80 B30", "S52 S25"]
}

test "the walk goes up one row and down the other, wherever the cages stand" {
  var floor = Floor()
  floor.swap(:kiln_lane, :harbor)
  expect floor.walking_order().map(route => floor.code(route)).join(" ")
    == "H7 M6 N6 T29 B80 S25 K41 K14 B30 S52"
}

test "a sign can't take another cage's code" {
  var floor = Floor()
  expect rewrite_sign(edit floor, :harbor, "K14") fails Refusal.code_taken("Kiln Lane")
  rewrite_sign(edit floor, :kiln_lane, "KILN")
  expect floor.likeness(:kiln_lane, :kingsway) is none
}

test "a saved floor with two cages in one bay isn't loaded" {
  saved = json.encode(Floor())
  expect json.try_decode<Floor>(saved) == Floor()
  expect json.try_decode<Floor>(saved.replace(`"bay":1`, `"bay":0`)) is none
}

// With so few codes, one cage often takes the one that another has given up.
table Sign | code: Code {
  k14      | "K14"
  m6       | "M6"
  n6       | "N6"
  mill     | "MILL"
}

test "someone who finds each job's cage by its place ends up with the planned floor" (
  changes: List<(First, Sign, First)>,
) {
  var plan = Floor()
  for (route, sign, partner) in changes {
    rewrite_sign(edit plan, first_route(route), sign.code) catch :code_taken(_) {}
    plan.swap(first_route(route), first_route(partner))
  }

  var depot = Floor().cages
  for job in plan.jobs_since(Floor()) {
    named = Floor().routes().filter(it => job.contains(plan.place(it)))
    expect named.size == 1
    edit cage = depot[named[0]]
    expect job.contains(" {cage.code} ")
    if job.cut_text(" as ").1 is some(written) {
      cage.code = codes.read(written.replace(".", "")) else panic("that isn't a code")
    } else {
      along =
        [1, 2, 3, 4, 5].find_where(it => job.contains("bay {it}")) else panic("it names no bay")
      cage.bay = along + if job.contains("van doors") { 7 } else { 0 }
    }
  }

  expect depot == plan.cages
}
