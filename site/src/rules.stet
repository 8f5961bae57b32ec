// The brief's rules about counting and closing, each proved for every tally and every entry.
import ./floor { Route }
import ./tally { Entry, Parcel, Stray, Tally }

// The ten cages' figures and the pile's add up to the number of parcels.
pub proof fn each_parcel_counts_once(count: Tally) {
  claim Route.all.sum(route => count.in_cage(route)) + count.on_pile() == count.parcels.size
}

// Only the big button and a new stray add a parcel, and nothing takes one away.
pub proof fn only_a_new_parcel_adds_to_the_total(before: Tally, entry: Entry) {
  spec is_new = before.allows(entry) and entry is :belongs(_) | :stray(_)
  claim before.after(entry).parcels.size == before.parcels.size + Int(is_new)
}

pub proof fn a_parcel_that_belongs_stays_in_its_cage(before: Tally, route: Route) {
  require before.stage(route) == :open
  claim before.after(:belongs(route)).parcels == before.parcels + [Parcel.sorted(route)]
}

pub proof fn a_stray_joins_the_pile(before: Tally, stray: Stray) {
  claim before.after(:stray(stray)).parcels == before.parcels + [Parcel.carried(stray)]
  claim before.after(:stray(stray)).strays() == before.strays() + [stray]
}

pub proof fn a_miscount_moves_one_parcel_to_the_pile(before: Tally, stray: Stray) {
  require before.parcels.has(:sorted(stray.found_in))

  spec now = before.after(:miscounted(stray))
  claim now.on_pile() == before.on_pile() + 1
  claim every route: Route {
    now.in_cage(route) == before.in_cage(route) - Int(route == stray.found_in)
  }
}

pub proof fn a_drop_moves_one_parcel_to_its_own_cage(before: Tally, parcel: Size, stray: Stray) {
  require before.parcels.get(parcel) == Parcel.carried(stray)

  spec now = before.after(:dropped(parcel))
  claim now.on_pile() == before.on_pile() - 1
  claim every route: Route {
    now.in_cage(route) == before.in_cage(route) + Int(route == stray.belongs_in)
  }
}

// No entry, a delivery included, changes where a stray was found or where it belonged.
pub proof fn a_mistake_is_never_erased(before: Tally, entry: Entry) {
  claim every i, parcel in before.parcels {
    parcel.mistake() is none or before.after(entry).parcels[i].mistake() == parcel.mistake()
  }
}

pub proof fn a_delivery_leaves_the_list_of_strays_alone(before: Tally, parcel: Size) {
  claim before.after(:dropped(parcel)).strays() == before.strays()
}

// A cage closes when it's asked to, if it's checked and nothing on the pile is for it, and in no
// other way.
pub proof fn a_cage_closes_only_when_ready(before: Tally, entry: Entry, route: Route) {
  require before.stage(route) != :closed

  spec is_owed = any parcel in before.parcels {
    parcel is :carried(stray) and stray.belongs_in == route
  }

  claim (before.after(entry).stage(route) == :closed)
    == (entry == :closed(route) and before.stage(route) == :checked and not is_owed)
}

pub proof fn only_the_lead_marks_a_cage_checked(before: Tally, entry: Entry, route: Route) {
  require before.stage(route) == :open
  claim (before.after(entry).stage(route) != :open) == (entry == :checked(route))
}

pub proof fn a_later_stray_reopens_a_cage(before: Tally, entry: Entry, stray: Stray, route: Route) {
  require entry == :stray(stray) or (entry == :miscounted(stray) and before.allows(entry))
  require before.stage(route) == :closed

  spec is_involved = route == stray.belongs_in or route == stray.found_in
  claim before.after(entry).stage(route) == if is_involved { :checked } else { :closed }
}
