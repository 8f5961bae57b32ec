import ./helpers { First, first_route, rewrite_sign }
import ./wording { describe_job }

fn pairs_where(is_pair: fn(Route, Route) -> Bool) -> List<Text> {
  var pairs = List<Text>()
  for i, a in Floor().routes() {
    for b in Floor().routes()[i + 1..] {
      if is_pair(a, b) { pairs.push("{Floor().code(a)} {Floor().code(b)}") }
    }
  }

  pairs
}

test "neighbors stand side by side, and not across the aisle or round the end of a row" {
  expect pairs_where((a, b) => Floor().are_neighbors(a, b))
    == ["K14 M6", "M6 N6", "N6 T29", "T29 B80", "S52 B30", "B30 H7", "H7 K41", "K41 S25"]
}

test "the first floor has four pairs of look-alike codes" {
  expect pairs_where((a, b) => Floor().likeness(a, b) is not none)
    == ["K14 K41", "M6 N6", "B80 B30", "S52 S25"]
}

test "the walk goes up one row and down the other, wherever the cages stand" {
  var floor = Floor()
  floor.swap(:kiln_lane, :harbor)
  expect floor.walking_order().map(route => floor.code(route)).join(" ")
    == "H7 M6 N6 T29 B80 S25 K41 K14 B30 S52"
}

test "a sign can't take another cage's code" {
  var floor = Floor()
  expect rewrite_sign(edit floor, :harbor, "K14") fails Refusal.code_taken("Kiln Lane")
  rewrite_sign(edit floor, :kiln_lane, "KILN")
  expect floor.likeness(:kiln_lane, :kingsway) is none
}

test "a saved floor with two cages in one bay isn't loaded" {
  saved = json.encode(Floor())
  expect json.try_decode<Floor>(saved) == Floor()
  expect json.try_decode<Floor>(saved.replace(`"bay":1`, `"bay":0`)) is none
}

// With so few of each, one cage often takes a code or a place that another has given up.
table Sign | code: Code | place: Place {
  k14      | "K14"      | "Kiln Lane"
  m6       | "M6"       | "Millbrook"
  n6       | "N6"       | "Northgate"
  mill     | "MILL"     | "Quarry"
}

type Change =
  | rewrite(First, Sign)
  | rename(First, Sign)
  | trade(First, First)
  | move(First, Bay)
  | take_away(First)
  | add(Bay, code: Sign, place: Sign)

fn make(edit planned: Floor, change: Change, number: Size) -> ()? {
  match change {
    :rewrite(which, sign) => planned.put(first_route(which), Cage {
      ..try planned.cage(first_route(which)),
      code: sign.code,
    })
    :rename(which, sign) => planned.put(first_route(which), Cage {
      ..try planned.cage(first_route(which)),
      place: sign.place,
    })
    :move(which, bay) =>
      planned.put(first_route(which), Cage { ..try planned.cage(first_route(which)), bay })
    :trade(a, b) => if planned.has(first_route(a)) and planned.has(first_route(b)) {
      planned.swap(first_route(a), first_route(b))
    }
    :take_away(which) => planned.take_away(first_route(which))
    :add(bay, code, place) =>
      planned.put(:added(number), Cage { bay, code: code.code, place: place.place })
  }

  some(())
}

fn bay_in(job: Str) -> Bay {
  along =
    [1, 2, 3, 4, 5, 6, 7].find_where(it => job.contains("bay {it}")) else panic("it names no bay")
  along + if job.contains("van doors") { 7 } else { 0 }
}

// Does the jobs in order, going only by their words.
fn follow(jobs: [Text]) -> List<Cage> {
  var depot = Floor().cages.values()
  for job in jobs {
    (place, some(task)) = job[..job.size - 1].cut_text(": ") else panic("it names no place")
    if task.strip_prefix("set up ") is some(rest) {
      depot.push(Cage { bay: bay_in(task), code: rest.cut(' ').0, place })
      continue
    }

    code = task.replace("’s", "").split(' ').list()[1].upper_ascii()

    // The place is enough to go by, until places are being renamed.
    is_renaming = task.starts_with("rename")
    expect depot.count(it => it.place == place and (it.code == code or not is_renaming)) == 1
    named = depot.find_where(it => it.place == place and it.code == code) else panic("it's gone")
    match task.cut(' ').0 {
      "take" => _ = depot.remove(named)
      "wheel" => depot[named].bay = bay_in(task)
      "rewrite" => depot[named].code = task.cut_text(" as ").1 else panic("it names no code")
      else => depot[named].place = task.cut_text(" as ").1 else panic("it names no new place")
    }
  }

  depot.sorted_by(it => it.bay)
}

test "someone who finds each job's cage by its place ends up with the planned floor" (
  changes: List<Change>,
) {
  var planned = Floor()
  for number, change in changes {
    _ = make(edit planned, change, number) catch Refusal(_) {}
  }

  expect follow(planned.jobs_since(Floor()).map(describe_job))
    == planned.cages.values().sorted_by(it => it.bay)
}

test "jobs can be followed when two cages trade both their codes and their places" {
  var planned = Floor()
  planned.put(:kiln_lane, Cage { bay: 5, code: "X9", place: "Foundry" })
  planned.put(:millbrook, Cage { bay: 6, code: "K14", place: "Kiln Lane" })
  planned.put(:kiln_lane, Cage { bay: 5, code: "M6", place: "Millbrook" })
  expect follow(planned.jobs_since(Floor()).map(describe_job))
    == planned.cages.values().sorted_by(it => it.bay)
}
