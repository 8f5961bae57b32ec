// The lead's round of the cages, and what there is to do next at each.
import ./floor { Floor, Route }
import ./tally { Stray, Tally }

pub type Step = count | drop(parcel: Size) | close | walk_to(Route) | finish

// Strays are dropped off after the count, so that they can't be counted a second time.
pub fn next_step(count: Tally, floor: Floor, route: Route) -> Step {
  require floor.has(route)
  claim (result == :count) == (count.stage(route) == :open)
  claim (result == :finish) == every other in floor.routes() { count.stage(other) == :closed }

  // The big button never offers an entry that would be refused, or another cage's parcel.
  claim (result == :close) == count.allows(:closed(route))
  claim if result is :drop(parcel) { count.parcels[parcel].is_bound_for(route) }
  claim if result is :walk_to(next) {
    floor.has(next) and count.stage(route) == :closed and count.stage(next) != :closed
  }

  match count.stage(route) {
    :open => :count
    :checked => match count.parcels.find_where(it => it.is_bound_for(route)) {
      some(parcel) => :drop(parcel)
      none => :close
    }
    :closed => match next_cage(count, floor, route) {
      some(next) => :walk_to(next)
      none => :finish
    }
  }
}

// Every cage gets its check before any gets a second visit.
fn next_cage(count: Tally, floor: Floor, route: Route) -> Route? {
  claim if result is some(next) { floor.has(next) }
  claim if result is none {
    every other in floor.routes() { other == route or count.stage(other) == :closed }
  }

  claim if result is some(next) and count.stage(next) != :open {
    every other in floor.routes() { other == route or count.stage(other) != :open }
  }

  order = floor.walking_order()
  here = order.find(route) else panic("every cage is on the walk")
  ahead = order[here + 1..] + order[..here]
  ahead.filter(it => count.stage(it) != :closed).min_by(it => Int(count.stage(it)))
}

pub data Tag { parcel: Size, stray: Stray, is_carried: Bool }

// A tag for each of the day's strays, in the order that the walk passes their cages.
pub fn tags(count: Tally, floor: Floor) -> List<Tag> {
  claim result.size == count.strays().size
  claim every parcel, state in count.parcels {
    if state.mistake() is some(stray) {
      result.has(Tag { parcel, stray, is_carried: state == :carried(stray) })
    }
  }

  var by_number = List<Tag>()
  for parcel, state in count.parcels {
    invariant by_number.size == count.parcels[..parcel].count(it => it.mistake() is not none)
    invariant every i, earlier in count.parcels[..parcel] {
      if earlier.mistake() is some(seen) {
        by_number.has(Tag { parcel: i, stray: seen, is_carried: earlier == :carried(seen) })
      }
    }

    stray = state.mistake() else continue
    by_number.push(Tag { parcel, stray, is_carried: state is :carried(_) })
  }

  order = floor.walking_order()
  by_number.sorted_by(it => order.find(it.stray.belongs_in) else panic("every cage is on the walk"))
}

// The tags of the strays that have been dropped off. Those that went between the same two cages
// can't be told apart, so they're gathered, and any one of them stands for the rest.
pub fn dropped_off(all_tags: [Tag]) -> Map<Stray, List<Tag>> {
  var alike = Map<Stray, List<Tag>>()
  for tag in all_tags {
    if not tag.is_carried { alike.get_or_insert(tag.stray, []).push(tag) }
  }

  alike
}
