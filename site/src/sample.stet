// An invented week at the depot, to look round before there's anything in one's own book.
import time { Date }
import ./book { Book }
import ./floor { Route }
import ./tally { Stray }

const days = 4

// Today's round has got as far as this cage.
const cage_reached = Route.harbor

// Where strays were found, where they belonged, and how many there were on each day.
const habits: List<(Route, Route, [Int; days])> = [
  (:kiln_lane, :kingsway, [3, 4, 2, 4]),
  (:kingsway, :kiln_lane, [2, 2, 3, 3]),
  (:tannery, :bell_hill, [1, 3, 2, 3]),
  (:bell_hill, :tannery, [2, 0, 2, 2]),
  (:northgate, :millbrook, [2, 1, 3, 3]),
  (:spinney, :saltmarsh, [0, 1, 2, 2]),
  (:harbor, :bridge_end, [1, 0, 0, 1]),
  (:millbrook, :saltmarsh, [0, 1, 0, 1]),
]

pub fn week(today: Date) -> Book {
  var sample = Book()
  for day in 0..days {
    date = today.plus_days(day + 1 - days) else today
    is_today = day == days - 1
    for route in sample.floor().walking_order() {
      count_cage(edit sample, route, day, date)
      if is_today and route == cage_reached { break }
      _ = sample.write(:checked(route), date)
    }

    close_checked_cages(edit sample, date)
    if not is_today { _ = sample.turn_page(sample.pages()[0]) }
  }

  sample.walk_to(cage_reached)
  sample
}

fn count_cage(edit sample: Book, route: Route, day: Int, date: Date) {
  parcels = 24 + (route.number() * 11 + day * 7) % 29
  for _ in 0..parcels { _ = sample.write(:belongs(route), date) }
  for (found_in, belongs_in, strays) in habits {
    if found_in != route { continue }
    for _ in 0..strays[day] {
      _ = sample.write(:stray(Stray { found_in, belongs_in }), date)
    }
  }
}

fn close_checked_cages(edit sample: Book, date: Date) {
  count = sample.journal().tally
  for route in sample.floor().routes().filter(it => count.stage(it) == :checked) {
    for parcel, state in count.parcels {
      if state.is_bound_for(route) { _ = sample.write(:dropped(parcel), date) }
    }

    _ = sample.write(:closed(route), date)
  }
}
