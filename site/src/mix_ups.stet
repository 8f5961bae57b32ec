// Gathers strays into pairs of confused cages, and says what each pair has in common.
import ./codes
import ./floor { Floor, Route }
import ./tally { Stray }

pub table Cause | title: Str          | advice: Str {
  neighbors     | "Neighboring cages" | "Move a cage."
  look_alike    | "Look-alike codes"  | "Rewrite a sign."
  both          | "Both at once"      | "Change one thing, and watch."
  neither       | "No clear cause"    | "Ask at the sorting bench."
}

// Two cages, in one fixed order, so that strays in either direction make the same pair.
pub data Pair { first: Route, second: Route } where first.number() < second.number()

pub data MixUp { pair: Pair, strays: Int, cause: Cause }

pub fn Pair.of(stray: Stray) -> Pair {
  claim result.has(stray.found_in) and result.has(stray.belongs_in)

  if stray.found_in.number() < stray.belongs_in.number() {
    Pair { first: stray.found_in, second: stray.belongs_in }
  } else {
    Pair { first: stray.belongs_in, second: stray.found_in }
  }
}

pub fn Pair.has(self, route: Route) -> Bool { @first == route or @second == route }
pub fn Pair.is_on(self, floor: Floor) -> Bool { floor.has(@first) and floor.has(@second) }

pub fn Pair.name(self, floor: Floor) -> Text { "{floor.code(@first)} and {floor.code(@second)}" }

table cause_when(are_neighbors: Bool, look_alike: Bool) -> Cause {
  true  | false => :neighbors
  false | true  => :look_alike
  true  | true  => :both
  false | false => :neither
}

pub fn Pair.cause(self, floor: Floor) -> Cause {
  claim (result is :neighbors | :both) == floor.are_neighbors(@first, @second)
  claim (result is :look_alike | :both)
    == (codes.likeness(floor.code(@first), floor.code(@second)) is not none)

  cause_when(floor.are_neighbors(@first, @second), floor.likeness(@first, @second) is not none)
}

// Whether something that the pair had in common on one floor is gone on the next.
pub fn Pair.is_eased(self, before: Floor, after: Floor) -> Bool {
  is_parted = before.are_neighbors(@first, @second) and not after.are_neighbors(@first, @second)
  was_alike = before.likeness(@first, @second) is not none
  is_parted or (was_alike and after.likeness(@first, @second) is none)
}

// Whether the first of the strays that are between either pair is between `pair`.
spec fn comes_before(pair: Pair, other: Pair, strays: [Stray]) -> Bool {
  every i, stray in strays {
    if Pair.of(stray) == other {
      any earlier in strays[..i] { Pair.of(earlier) == pair }
    }
  }
}

// The worst mix-up comes first, and of those that tie, the one with the earliest stray.
pub fn gather(strays: [Stray], floor: Floor) -> List<MixUp> {
  claim every mix_up in result {
    mix_up.strays == strays.count(stray => Pair.of(stray) == mix_up.pair)
      and mix_up.strays > 0
      and mix_up.cause == mix_up.pair.cause(floor)
  }

  claim every i in 1..result.size { result[i - 1].strays >= result[i].strays }
  claim every i in 1..result.size {
    result[i - 1].strays > result[i].strays
      or comes_before(result[i - 1].pair, result[i].pair, strays)
  }

  // No stray is left out, or blamed on two causes.
  claim every stray in strays {
    any mix_up in result { mix_up.pair == Pair.of(stray) }
  }

  claim result.sum(mix_up => mix_up.strays) == strays.size

  var counts = Map<Pair, Int>()
  for done, stray in strays {
    invariant every pair: Pair {
      (counts.get(pair) else 0) == strays[..done].count(it => Pair.of(it) == pair)
    }

    invariant every earlier in strays[..done] { counts.has(Pair.of(earlier)) }
    invariant every _, count in counts { count > 0 }
    invariant counts.values().sum() == done
    invariant every later, other in counts.keys() {
      every pair in counts.keys()[..later] { comes_before(pair, other, strays) }
    }

    counts.get_or_insert(Pair.of(stray), 0) += 1
  }

  unranked = counts.map((pair, count) => MixUp { pair, strays: count, cause: pair.cause(floor) })
  prove every j in 0..unranked.size {
    every i in 0..j { comes_before(unranked[i].pair, unranked[j].pair, strays) }
  }

  // The sort is stable, so those that tie stay in that order.
  spec as_met = unranked
  ranked = unranked.sorted_by(mix_up => -mix_up.strays)
  prove every i in 1..ranked.size {
    ranked[i - 1].strays > ranked[i].strays or appears_before(as_met, ranked[i - 1], ranked[i])
  } by {
    tied_items_kept_order(ranked, as_met, i - 1, i, (a, b) => -a.strays < -b.strays)
  }

  ranked
}
