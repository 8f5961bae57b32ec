import ./tally { Stray }

test "two arcs that cross in the middle keep their numbers apart, and off the crossing" {
  crossing = [
    Stray { found_in: :kiln_lane, belongs_in: :spinney },
    Stray { found_in: :bell_hill, belongs_in: :saltmarsh },
  ]
  laid = lay_out(mix_ups.gather(crossing, Floor()), Floor())
  expect laid.all(it => it.label.distance_to(Point { x: 250.0, y: 75.0 }) >= 28.0)
  expect laid[0].label.distance_to(laid[1].label) >= 28.0
}

test "every stray has a thread, which stays in the aisle" (strays: List<Stray>) {
  threads = lay_out(mix_ups.gather(strays, Floor()), Floor()).flat_map(it => it.threads)
  expect threads.size == strays.size
  for thread in threads {
    middle = thread.point_at(0.5)
    expect 0.0 < middle.x < 500.0 and 0.0 < middle.y < 150.0
  }
}
