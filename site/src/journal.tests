import json
import ./floor { Route }
import ./tally { Stray }

// With only three cages, random steps often meet at the same one.
type Few = Int where 0 <= it < 3
const routes: List<Route> = [:kiln_lane, :added(0), :added(1)]

type Step =
  | count(Few)
  | stray(Few, Few)
  | miscount(Few, Few)
  | drop
  | send_on(parcel: Few, to: Few)
  | check(Few)
  | close(Few)
  | reopen(Few)
  | start_again(Few)
  | undo

fn stray_between(from: Few, to: Few) -> Stray? {
  if from == to { return none }
  Stray { found_in: routes[from], belongs_in: routes[to] }
}

fn entry_for(step: Step, count: Tally) -> Entry? {
  match step {
    :count(i) => :belongs(routes[i])
    :stray(from, to) => :stray(try stray_between(from, to))
    :miscount(from, to) => :miscounted(try stray_between(from, to))
    :drop => :dropped(try count.parcels.find_where(it => it is :carried(_)))
    :send_on(parcel, to) => :sent_on(parcel, routes[to])
    :check(i) => :checked(routes[i])
    :close(i) => :closed(routes[i])
    :reopen(i) => :reopened(routes[i])
    :start_again(i) => :started_again(routes[i])
    :undo => none
  }
}

test "Undo agrees with a stack of copies, and a saved journal reads back" (steps: List<Step>) {
  var journal = Journal(), copies = List<Journal>()
  for step in steps {
    if step == :undo {
      _ = journal.undo()
      expect journal == (copies.pop() else Journal())
    } else if entry_for(step, journal.tally) is some(entry) {
      before = copy journal
      if journal.write(entry) { copies.push(before) }
    }
  }

  expect json.try_decode<Journal>(json.encode(journal)) == journal
}

test "undoing a stray closes the cage that it unclosed" {
  late = Stray { found_in: :tannery, belongs_in: :harbor }
  var journal = Journal()
  for entry in [Entry.checked(:harbor), :closed(:harbor), :stray(late)] {
    expect journal.write(entry)
  }

  expect journal.tally.stage(:harbor) == :checked
  expect journal.undo() == :stray(late)
  expect journal.tally.stage(:harbor) == :closed and journal.tally.parcels.is_empty()
}

test "saved entries that break a rule aren't loaded" {
  expect Journal.from_stand_in([:closed(:harbor)]) is none
}
