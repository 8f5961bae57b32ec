// The rules about counting and closing from the brief, SPEC.md, each proved for every tally and
// every entry. Under each rule's heading, its main claim comes first.
import ./floor { Floor, Route }
import ./tally { Entry, Parcel, Stray, Tally }

// ---- Where a day begins, and which entries are allowed ----

pub proof fn a_day_starts_with_every_cage_open_and_empty(route: Route) {
  claim Tally().parcels.is_empty() and Tally().stage(route) == :open
}

// Other claims speak of the entries that are allowed, so this one says which those are.
pub proof fn an_entry_is_refused_only_for_a_reason(count: Tally, entry: Entry) {
  claim count.allows(entry) == match entry {
    :belongs(route) | :checked(route) => count.stage(route) == :open
    :stray(_) => true
    :miscounted(stray) => any parcel in count.parcels { parcel == :sorted(stray.found_in) }
    :dropped(parcel) => parcel < count.parcels.size and count.parcels[parcel] is :carried(_)
    :closed(route) => count.stage(route) == :checked and not is_owed_a_parcel(count, route)
    :reopened(route) => count.stage(route) is :checked | :closed
    :sent_on(parcel, to) => parcel < count.parcels.size
      and count.parcels[parcel] is :carried(stray) | :delivered(stray)
      and to != stray.found_in
      and to != stray.belongs_in
    :started_again(route) => any parcel in count.parcels { parcel.cage() == route }
  }

  claim count.allows(entry) or count.after(entry) == count
}

spec fn is_owed_a_parcel(count: Tally, route: Route) -> Bool {
  any parcel in count.parcels { parcel is :carried(stray) and stray.belongs_in == route }
}

// ---- Rule 1: each parcel counts once, whether it's in a cage or on the carry pile ----

// The cages' figures and the pile's add up to the number of parcels.
pub proof fn each_parcel_counts_once(count: Tally, floor: Floor) {
  require count.is_on(floor)
  claim floor.routes().sum(route => count.in_cage(route)) + count.on_pile() == count.total()

  cages_share_out(count.parcels, floor.routes())
}

proof fn cages_share_out(parcels: [Parcel], routes: [Route]) {
  require every i, route in routes { not routes[..i].has(route) }
  claim routes.sum(route => parcels.count(it => it.cage() == route))
    == parcels.count(it => it.cage() is some(route) and routes.has(route))

  if not routes.is_empty() { cages_share_out(parcels, routes[..routes.size - 1]) }
}

// Only the big button and a new stray add a parcel, and only starting again takes any away.
pub proof fn the_total_changes_only_by_a_new_parcel_or_a_wipe(before: Tally, entry: Entry) {
  spec is_new = before.allows(entry) and entry is :belongs(_) | :stray(_)
  spec wiped = if entry is :started_again(route) { counted_in(before, route) } else { 0 }
  claim before.after(entry).total() == before.total() + Int(is_new) - wiped
  claim before.after(entry).parcels.size == before.parcels.size + Int(is_new)
}

// The parcels that Belongs has counted in a cage, which leaves out the strays dropped off there.
spec fn counted_in(count: Tally, route: Route) -> Int {
  count.parcels.count(it => it == :sorted(route))
}

pub proof fn a_parcel_that_belongs_stays_in_its_cage(before: Tally, route: Route) {
  require before.stage(route) == :open
  claim before.after(:belongs(route)).parcels == before.parcels + [Parcel.sorted(route)]
}

pub proof fn a_stray_joins_the_pile(before: Tally, stray: Stray) {
  claim before.after(:stray(stray)).parcels == before.parcels + [Parcel.carried(stray)]
}

pub proof fn a_miscount_moves_one_parcel_to_the_pile(before: Tally, stray: Stray) {
  require before.parcels.has(:sorted(stray.found_in))

  spec now = before.after(:miscounted(stray))
  claim now.on_pile() == before.on_pile() + 1
  claim every route: Route {
    now.in_cage(route) == before.in_cage(route) - Int(route == stray.found_in)
  }

  claim every i, parcel in before.parcels {
    now.parcels[i] == parcel
      or (parcel == :sorted(stray.found_in) and now.parcels[i] == :carried(stray))
  }
}

pub proof fn a_drop_moves_one_parcel_to_its_own_cage(before: Tally, parcel: Size, stray: Stray) {
  require before.parcels.get(parcel) == Parcel.carried(stray)

  spec now = before.after(:dropped(parcel))
  claim now.on_pile() == before.on_pile() - 1
  claim every route: Route {
    now.in_cage(route) == before.in_cage(route) + Int(route == stray.belongs_in)
  }

  claim every i, was in before.parcels {
    now.parcels[i] == if i == parcel { Parcel.delivered(stray) } else { was }
  }
}

pub proof fn sending_on_moves_one_parcel_to_the_pile(before: Tally, parcel: Size, to: Route) {
  require before.allows(:sent_on(parcel, to))

  spec now = before.after(:sent_on(parcel, to))
  claim now.parcels[parcel] is :carried(stray) and stray.belongs_in == to
  claim every i, was in before.parcels { i == parcel or now.parcels[i] == was }
}

// Whatever has become of a stray, the lead never has to enter it again to give it its right cage.
pub proof fn one_entry_can_put_any_stray_right(before: Tally, parcel: Size, right: Stray) {
  require parcel < before.parcels.size
  require before.parcels[parcel].mistake() is some(wrong)
    and wrong.found_in == right.found_in
    and wrong != right

  spec now = before.after(:sent_on(parcel, right.belongs_in))
  claim now.total() == before.total() and now.parcels[parcel] == :carried(right)
}

pub proof fn checking_closing_and_count_more_move_no_parcel(before: Tally, entry: Entry) {
  require entry is :checked(_) | :closed(_) | :reopened(_)
  claim before.after(entry).parcels == before.parcels
}

// ---- Rule 2: delivering a stray never erases the mistake ----

// No entry, a delivery included, changes where a stray was found. Only sending that very stray on
// changes where it belongs.
pub proof fn a_mistake_is_never_erased(before: Tally, entry: Entry) {
  claim every i, parcel in before.parcels {
    if parcel.mistake() is some(was) {
      before.after(entry).parcels[i].mistake() is some(now)
        and now.found_in == was.found_in
        and (now.belongs_in == was.belongs_in or entry == :sent_on(i, now.belongs_in))
    }
  }
}

// A tie goes by the order of the strays, so that has to be the order in which they were found.
pub proof fn a_stray_is_listed_after_those_found_before_it(
  before: Tally,
  entry: Entry,
  stray: Stray,
) {
  require entry == :stray(stray) or (entry == :miscounted(stray) and before.allows(entry))
  claim before.after(entry).strays() == before.strays() + [stray]
}

pub proof fn a_stray_keeps_its_place_in_the_list(before: Tally, entry: Entry) {
  require entry is not :stray(_) | :miscounted(_)

  spec now = before.after(entry).strays()
  claim now.size == before.strays().size
  claim every i, was in before.strays() {
    now[i] == was
      or (entry is :sent_on(parcel, to)
        and before.parcels[parcel].mistake() == was
        and now[i].found_in == was.found_in
        and now[i].belongs_in == to)
  }
}

// ---- Rule 3: a cage closes only when it's checked and nothing on the pile belongs in it ----

// A cage closes when it's asked to, if it's checked and nothing on the pile is for it, and in no
// other way.
pub proof fn a_cage_closes_only_when_ready(before: Tally, entry: Entry, route: Route) {
  require before.stage(route) != :closed
  claim (before.after(entry).stage(route) == :closed)
    == (entry == :closed(route)
      and before.stage(route) == :checked
      and not is_owed_a_parcel(before, route))
}

pub proof fn only_the_lead_marks_a_cage_checked(before: Tally, entry: Entry, route: Route) {
  require before.stage(route) == :open
  claim (before.after(entry).stage(route) != :open) == (entry == :checked(route))
}

pub proof fn count_more_opens_its_own_cage(before: Tally, route: Route) {
  claim before.after(:reopened(route)).stage(route) == :open
}

// A check that's lost would have the lead count the same parcels again.
pub proof fn only_count_more_and_starting_again_uncheck_a_cage(
  before: Tally,
  entry: Entry,
  route: Route,
) {
  require before.stage(route) != :open
  claim (before.after(entry).stage(route) == :open)
    == (entry == :reopened(route) or (entry == :started_again(route) and before.in_cage(route) > 0))
}

pub proof fn an_entry_leaves_other_cages_stages_alone(before: Tally, entry: Entry, route: Route) {
  spec may_change = match entry {
    :belongs(_) | :dropped(_) => false
    :stray(stray) | :miscounted(stray) =>
      before.stage(route) == :closed and (route == stray.found_in or route == stray.belongs_in)
    :checked(named) | :closed(named) | :reopened(named) | :started_again(named) => route == named
    :sent_on(parcel, to) => before.stage(route) == :closed
      and (route == to or before.parcels.get(parcel)?.cage() == route)
  }

  claim may_change or before.after(entry).stage(route) == before.stage(route)
}

// ---- Rule 4: a later stray reopens a closed cage ----

// The cage goes back to checked, which the code calls unclosing, since the entry `reopened` goes
// further and makes a cage open.
pub proof fn a_later_stray_uncloses_a_cage(
  before: Tally,
  entry: Entry,
  stray: Stray,
  route: Route,
) {
  require entry == :stray(stray) or (entry == :miscounted(stray) and before.allows(entry))
  require before.stage(route) == :closed

  spec is_involved = route == stray.belongs_in or route == stray.found_in
  claim before.after(entry).stage(route) == if is_involved { :checked } else { :closed }
}

pub proof fn sending_on_uncloses_just_the_cages_that_it_has_to(
  before: Tally,
  parcel: Size,
  to: Route,
  route: Route,
) {
  require before.allows(:sent_on(parcel, to))

  spec is_involved =
    route == to or (before.parcels[parcel] is :delivered(stray) and stray.belongs_in == route)
  claim before.after(:sent_on(parcel, to)).stage(route)
    == if is_involved and before.stage(route) == :closed { :checked } else { before.stage(route) }
}

// ---- Rule 5: Undo reverses one whole entry ----

// A tally has no Undo, so this is proved by `undo_reverses_one_whole_entry` in journal.stet, and by
// `undo_restores_the_whole_book` in book.stet.

// ---- Beyond the brief: starting a cage again ----

// All that's left in the cage is the strays that were dropped off there.
pub proof fn starting_again_wipes_the_count_and_opens_the_cage(before: Tally, route: Route) {
  require before.in_cage(route) > 0

  spec now = before.after(:started_again(route))
  claim now.in_cage(route)
    == before.parcels.count(it => it is :delivered(stray) and stray.belongs_in == route)
  claim before.total() - now.total() == before.in_cage(route) - now.in_cage(route)
  claim now.stage(route) == :open
}

// Recounting one cage mustn't cost her another's count, a tag on the pile or the record of a stray.
pub proof fn starting_again_loses_nothing_else(before: Tally, route: Route, other: Route) {
  require other != route

  spec now = before.after(:started_again(route))
  claim now.in_cage(other) == before.in_cage(other) and now.stage(other) == before.stage(other)
  claim now.on_pile() == before.on_pile() and now.strays() == before.strays()
  claim every i, was in before.parcels { was == :sorted(route) or now.parcels[i] == was }

  wiping_leaves_the_pile_alone(before.parcels, now.parcels)
}

proof fn wiping_leaves_the_pile_alone(was: [Parcel], now: [Parcel]) {
  require was.size == now.size
  require every i, parcel in was {
    now[i] == parcel or (parcel is :sorted(_) and now[i] == :wiped)
  }

  claim now.count(it => it is :carried(_)) == was.count(it => it is :carried(_))

  if not was.is_empty() {
    wiping_leaves_the_pile_alone(was[..was.size - 1], now[..now.size - 1])
  }
}
