import ./tally { Entry, Stray }

test "a cage is counted, given its strays, closed and then left" {
  var count = Tally(), steps = List<Step>()
  stray = Stray { found_in: :kiln_lane, belongs_in: :bell_hill }
  for entry in [Entry.stray(stray), :checked(:bell_hill), :dropped(0), :closed(:bell_hill)] {
    expect count.apply(entry)
    steps.push(next_step(count, Floor(), :bell_hill))
  }

  expect steps == [:count, :drop(0), :close, :walk_to(:spinney)]
}

test "the round goes to unchecked cages first, and ends when all are closed" {
  var count = Tally()
  for route in Floor().routes().filter(it => it != :harbor) { expect count.apply(:checked(route)) }
  expect count.apply(:closed(:saltmarsh))
  expect next_step(count, Floor(), :saltmarsh) == :walk_to(:harbor)
  expect count.apply(:checked(:harbor))
  expect next_step(count, Floor(), :saltmarsh) == :walk_to(:kiln_lane)
  for route in Floor().routes().filter(it => it != :saltmarsh) {
    expect count.apply(:closed(route))
  }

  expect next_step(count, Floor(), :saltmarsh) == :finish
}
