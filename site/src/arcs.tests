import ./floor { Cage }
import ./helpers { First, first_route, strays_between }
import ./tally { Stray }

fn arcs_of(strays: [Stray], floor: Floor) -> List<Arc> {
  lay_out(mix_ups.gather(strays, floor), floor, columns_in_use(floor))
}

test "two arcs that cross in the middle keep their numbers apart, and off the crossing" {
  crossing = [
    Stray { found_in: :kiln_lane, belongs_in: :spinney },
    Stray { found_in: :bell_hill, belongs_in: :saltmarsh },
  ]
  labels = arcs_of(crossing, Floor()).filter_map(it => it.label)
  expect labels.all(it => it.distance_to(Point { x: 250.0, y: 75.0 }) >= 28.0)
  expect labels[0].distance_to(labels[1]) >= 28.0
}

test "of nine arcs, the worst eight are numbered" {
  var strays = Floor().routes()[1..].map(it => Stray { found_in: :kiln_lane, belongs_in: it })
  strays.push(Stray { found_in: :spinney, belongs_in: :kiln_lane })
  bare = arcs_of(strays, Floor()).filter(it => it.label is none)
  expect bare.map(it => it.mix_up.pair.name(Floor())) == ["K14 and K41"]
}

test "every stray has a thread, which stays in the aisle" (ends: List<(First, First)>) {
  strays = strays_between(ends)
  threads = arcs_of(strays, Floor()).flat_map(it => it.threads)
  expect threads.size == strays.size
  for thread in threads {
    middle = thread.point_at(0.5)
    expect 0.0 < middle.x < 500.0 and 0.0 < middle.y < 150.0
  }
}

test "a thread joins the fronts of its two cages, wherever they stand" (
  ends: (First, First),
  moved: First,
) {
  [stray] = strays_between([ends]) else return
  var floor = Floor()
  floor.swap(stray.found_in, first_route(moved))
  thread = arcs_of([stray], floor)[0].threads[0]
  reached = [thread.start, thread.end].map(end => {
    (end.x / 100.0).floor() + (if end.y == 150.0 { 7.0 } else { end.y })
  })

  expect reached.has(F64(floor.bay(stray.found_in)))
    and reached.has(F64(floor.bay(stray.belongs_in)))
}

test "on any floor, threads stay in the aisle and end at their own cages' columns" (
  from: Bay,
  to: Bay,
  strays: u8,
) {
  if from == to { return }
  var floor = Floor.empty()
  floor.put(:added(0), Cage { bay: from, code: "A1", place: "Alder" })
  floor.put(:added(1), Cage { bay: to, code: "Z99", place: "Yew" })
  ranked =
    mix_ups.gather(List.filled(strays, Stray { found_in: :added(0), belongs_in: :added(1) }), floor)
  expect columns_in_use(floor).count == (from % 7 - to % 7).abs() + 1
  for columns in [every_column, columns_in_use(floor)] {
    for thread in lay_out(ranked, floor, columns).flat_map(it => it.threads) {
      expect 0.0 < thread.point_at(0.5).y < 150.0
      for (end, bay) in [(thread.start, from), (thread.end, to)] {
        cell = (end.x / 500.0 * F64(columns.count)).floor() + end.y / 150.0 * F64(columns.count)
        expect columns.bays().find(bay) == cell.to_int()
      }
    }
  }
}
