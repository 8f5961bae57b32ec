// The count itself: where every parcel is, and how far each cage's check has got.
import json { Json }
import ./floor { Floor, Route }

pub data Stray { found_in: Route, belongs_in: Route } where found_in != belongs_in

// A parcel is one of these, so it can't be both in a cage and on the carry pile.
pub type Parcel =
  | sorted(Route)
  | carried(Stray)
  | delivered(Stray)
  | wiped  // It no longer counts, but keeps its place so that no stray's number changes.

pub table Stage | label: Str {
  open          | "Open"
  checked       | "Checked"
  closed        | "Closed"
}

// One thing that the lead writes down, and so one step for Undo.
pub type Entry =
  | belongs(Route)
  | stray(Stray)
  | miscounted(Stray)  // A parcel that was counted as belonging turns out to be a stray.
  | dropped(parcel: Size)
  | checked(Route)
  | closed(Route)
  | reopened(Route)  // This is Count more, which takes a checked or closed cage back to open.
  | sent_on(parcel: Size, to: Route)  // A stray turns out to belong in another cage.
  | started_again(Route)

pub Entry is Json

pub type Tally {
  pub readonly parcels: List<Parcel>,
  stages: Map<Route, Stage>,
  found: List<Size>,  // The strays' numbers, as they were found. A miscount's can be an early one.
}
  // Every stray is listed once, and nothing else is.
  claim every number in @found { @parcels.get(number)?.mistake() is not none }
  claim every number, parcel in @parcels {
    @found.count(it => it == number) == Int(parcel.mistake() is not none)
  }
  claim @found.size == @parcels.count(it => it.mistake() is not none)
  // No van leaves while one of its parcels is still on the pile.
  claim every parcel in @parcels {
    if parcel is :carried(stray) { @stages.get(stray.belongs_in) != Stage.closed }
  }

// The cage that the parcel is in now, which is none while it's on the pile or once it's wiped.
pub fn Parcel.cage(self) -> Route? {
  match self {
    :sorted(route) => route
    :carried(_) | :wiped => none
    :delivered(stray) => stray.belongs_in
  }
}

pub fn Parcel.mistake(self) -> Stray? {
  match self {
    :sorted(_) | :wiped => none
    :carried(stray) | :delivered(stray) => stray
  }
}

pub fn Parcel.is_bound_for(self, route: Route) -> Bool {
  self is :carried(stray) and stray.belongs_in == route
}

pub fn Stray.is_on(self, floor: Floor) -> Bool { floor.has(@found_in) and floor.has(@belongs_in) }

// Whether the floor has every cage that the entry names.
pub fn Entry.is_on(self, floor: Floor) -> Bool {
  match self {
    :belongs(route) | :checked(route) | :closed(route) | :reopened(route) | :sent_on(_, route) =>
      floor.has(route)
    :started_again(route) => floor.has(route)
    :stray(stray) | :miscounted(stray) => stray.is_on(floor)
    :dropped(_) => true
  }
}

// Whether every parcel is in, or bound for, a cage on the floor, and was found in one too.
pub spec fn Tally.is_on(self, floor: Floor) -> Bool {
  every parcel in @parcels {
    match parcel {
      :sorted(route) => floor.has(route)
      :carried(stray) | :delivered(stray) =>
        floor.has(stray.belongs_in) and floor.has(stray.found_in)
      :wiped => true
    }
  }
}

// The day's parcels, which the cages' figures and the pile's have to add up to.
pub spec fn Tally.total(self) -> Int { @parcels.count(it => it != :wiped) }

pub fn Tally.new() -> Tally { Tally { parcels: [], stages: Map(), found: [] } }

// A cage is open until an entry says otherwise.
pub fn Tally.stage(self, route: Route) -> Stage { @stages.get(route) else :open }

pub fn Tally.in_cage(self, route: Route) -> Int { @parcels.count(it => it.cage() == route) }
pub fn Tally.on_pile(self) -> Int { @parcels.count(it => it is :carried(_)) }
pub fn Tally.waiting_for(self, route: Route) -> Int { @parcels.count(it => it.is_bound_for(route)) }

// Every mistake, whether or not it has been put right, in the order that they were found.
pub fn Tally.strays(self) -> List<Stray> {
  @found.map(number => @parcels[number].mistake() else panic("only a stray is found"))
}

pub fn Tally.pile(self) -> List<Stray> {
  claim result.size == @on_pile()
  claim every stray: Stray {
    result.count(it => it == stray) == @parcels.count(it => it == :carried(stray))
  }

  @parcels.filter_map(it => if it is :carried(stray) { some(stray) } else { none })
}

pub fn Tally.allows(self, entry: Entry) -> Bool {
  match entry {
    :belongs(route) | :checked(route) => @stage(route) == :open
    :stray(_) => true
    :miscounted(stray) => @parcels.has(:sorted(stray.found_in))
    :dropped(parcel) => @parcels.get(parcel) is some(:carried(_))
    :closed(route) => @stage(route) == :checked and @waiting_for(route) == 0
    :reopened(route) => @stage(route) != :open
    :sent_on(parcel, to) => @parcels.get(parcel)?.mistake() is some(stray)
      and to != stray.found_in
      and to != stray.belongs_in
    :started_again(route) => @in_cage(route) > 0
  }
}

// Returns false, and changes nothing, if the entry isn't allowed. rules.stet says what's proved.
pub fn Tally.apply(edit self, entry: Entry) -> Bool {
  if not @allows(entry) { return false }

  match entry {
    :belongs(route) => @parcels.push(:sorted(route))
    :stray(stray) => {
      @unclose_for(stray)
      @found.push(@parcels.size)
      @parcels.push(:carried(stray))
    }
    :miscounted(stray) => {
      @unclose_for(stray)
      parcel = @parcels.find_last_where(it => it == :sorted(stray.found_in))
        else panic("a miscount needs a counted parcel")
      @found.push(parcel)
      @parcels[parcel] = :carried(stray)
    }
    :dropped(parcel) => {
      :carried(stray) = @parcels[parcel] else panic("only a carried parcel can be dropped")
      @parcels[parcel] = :delivered(stray)
    }
    :checked(route) => @stages[route] = :checked
    :closed(route) => @stages[route] = :closed
    :reopened(route) => @stages[route] = :open
    :sent_on(parcel, to) => {
      stray = @parcels[parcel].mistake() else panic("only a stray can be sent on")
      if @parcels[parcel].cage() is some(taken_from) { @unclose(taken_from) }
      @unclose(to)
      @parcels[parcel] = :carried(Stray { ..stray, belongs_in: to })
    }
    :started_again(route) => {
      // A stray that was dropped off here stays, since it's the only record of its mistake.
      @parcels = @parcels.map(it => if it == :sorted(route) { Parcel.wiped } else { it })
      @stages[route] = :open
    }
  }

  true
}

// The same as a value, for claims that compare a tally before and after an entry.
pub fn Tally.after(self, entry: Entry) -> Tally {
  var changed = self
  _ = changed.apply(entry)
  changed
}

// One cage has had the stray taken out, and the other has to take it in.
fn Tally.unclose_for(edit self, stray: Stray) {
  @unclose(stray.found_in)
  @unclose(stray.belongs_in)
}

// A closed cage goes back to checked. Its count still stands, so it isn't open.
fn Tally.unclose(edit self, route: Route) {
  if @stage(route) == :closed { @stages[route] = :checked }
}
