// The lead's round of the cages, and what there is to do next at each.
import ./floor { Floor, Route }
import ./tally { Tally }

pub type Step = count | drop(parcel: Size) | close | walk_to(Route) | finish

// Strays are dropped off after the count, so that they can't be counted a second time.
pub fn next_step(count: Tally, floor: Floor, route: Route) -> Step {
  match count.stage(route) {
    :open => :count
    :checked => match count.parcels.find_where(it => it.is_bound_for(route)) {
      some(parcel) => :drop(parcel)
      none => :close
    }
    :closed => match next_cage(count, floor, route) {
      some(next) => :walk_to(next)
      none => :finish
    }
  }
}

// Every cage gets its check before any gets a second visit.
fn next_cage(count: Tally, floor: Floor, route: Route) -> Route? {
  order = floor.walking_order()
  here = order.find(route) else panic("every cage is on the walk")
  ahead = order[here + 1..] + order[..here]
  ahead.filter(it => count.stage(it) != :closed).min_by(it => Int(count.stage(it)))
}
