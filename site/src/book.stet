// The daybook, which is everything that the page saves.
import json { Json }
import time { Date }
import ./codes { Code }
import ./floor { Bay, Cage, Floor, Job, Refusal, Route }
import ./journal { Journal }
import ./places { Place }
import ./summary { Summary }
import ./tally { Entry }

// The whole book is saved at every tap, so it mustn't grow without end.
pub const pages_kept = 30

// A stray needs a cage to be found in, and another to belong in.
pub const fewest_cages = 2

// A day keeps the floor that it began on, since that's the floor that its strays went astray on.
pub type Day { pub readonly date: Date, pub readonly floor: Floor, pub readonly journal: Journal }
  claim not @journal.entries.is_empty() and @floor.size() >= 2
  claim every entry in @journal.entries { entry.is_on(@floor) }

pub Day is Json

pub type Book {
  pub readonly next_floor: Floor,  // The floor last marked done, which the next day will begin on.
  planned: Floor?,  // That floor as the waiting jobs would leave it, if any have been planned.
  pub readonly today: Day?,  // A day begins with its first entry, and takes that entry's date.
  pub readonly past: List<Summary>,  // The newest is first.
  pub readonly cage_in_hand: Route,
  routes_added: Size = 0,  // This numbers the next one, and never goes back.
}
  // The next route to be added is on none of the book's floors, so it has no strays to inherit.
  claim has_no_route_from(@routes_added, @next_floor)
  claim if @planned is some(planned) { has_no_route_from(@routes_added, planned) }
  claim if @today is some(day) { has_no_route_from(@routes_added, day.floor) }
  claim every page in @past { has_no_route_from(@routes_added, page.floor) }
  claim @next_floor.size() >= 2
  claim (@today?.floor else @next_floor).has(@cage_in_hand)
  claim every method { @routes_added >= old @routes_added }
  // Only turning the page touches the filed pages.
  claim every method except [turn_page] { identical(@past, old @past) }
  // No day is counted on a changed floor until the lead has said that its jobs are done.
  claim every method except [mark_jobs_done] { identical(@next_floor, old @next_floor) }
  // A day begins on the floor last marked done, and keeps it.
  claim every method {
    if @today is some(day) {
      identical(day.floor, (old @today)?.floor else old @next_floor)
    }
  }
  // No change to the floor alters a day that has begun.
  claim every method except [write, undo, turn_page] { identical(@today, old @today) }
  // Jobs wait through any number of entries, Undos and days.
  claim every method except [
    add_cage,
    change_cage,
    take_away,
    clear_floor,
    mark_jobs_done,
    forget_jobs,
  ] { @planned == old @planned }

pub Book is Json { is_saved = true }

fn has_no_route_from(next: Size, floor: Floor) -> Bool {
  floor.routes().all(route => route.number() < Route.added(next).number())
}

pub proof fn every_parcel_is_on_its_own_days_floor(day: Day) {
  claim day.journal.tally.is_on(day.floor)
}

pub fn Day.summary(self) -> Summary { Summary.of(@date, @floor, @journal.tally) }

pub fn Book.new() -> Book {
  Book { next_floor: Floor(), planned: none, today: none, past: [], cage_in_hand: :kiln_lane }
}

pub fn Book.floor(self) -> Floor { @today?.floor else @next_floor }
pub fn Book.journal(self) -> Journal { @today?.journal else Journal() }
pub fn Book.planned_floor(self) -> Floor { @planned else @next_floor }

pub fn Book.jobs(self) -> List<Job> {
  claim result.is_empty() == (@planned_floor() == @next_floor)

  @planned_floor().jobs_since(@next_floor)
}

pub fn Book.write(edit self, entry: Entry, date: Date) -> Bool {
  claim never panics
  claim result == (entry.is_on((old self).floor()) and (old self).journal().tally.allows(entry))
  claim if result { @journal().tally == (old self).journal().tally.after(entry) }
  claim if not result { identical(self, old self) }
  claim identical(self, Book { ..old self, today: @today })
  claim if result { @today?.date == ((old @today)?.date else date) }

  if not entry.is_on(@floor()) { return false }
  var journal = @journal()
  if not journal.write(entry) { return false }
  @today = Day { date: @today?.date else date, floor: @floor(), journal }
  true
}

pub fn Book.undo(edit self) -> Entry? {
  spec before = (old self).journal().entries
  claim @journal().entries == before[..max(0, before.size - 1)]
  claim result == before.last()
  claim never panics
  claim identical(self, Book { ..old self, today: @today, cage_in_hand: @cage_in_hand })
  claim @keeps_her_place(old self)
  claim if @today is some(day) { day.date == (old @today)?.date }

  Day { date, floor, journal } = try @today
  var shorter = journal
  entry = shorter.undo()
  if shorter.entries.is_empty() {
    // With no entry left there's no day, so any jobs that were marked done during it now apply.
    @cage_in_hand = @cage_in_hand_on(@next_floor)
    @today = none
  } else {
    @today = Day { date, floor, journal: shorter }
  }

  entry
}

// A cage that isn't on today's floor can only be asked for by a tab that has fallen behind.
pub fn Book.walk_to(edit self, route: Route) {
  claim @cage_in_hand == if @floor().has(route) { route } else { old @cage_in_hand }
  claim identical(self, Book { ..old self, cage_in_hand: @cage_in_hand })

  if @floor().has(route) { @cage_in_hand = route }
}

// Plans a cage for a new route, and returns that route.
pub fn Book.add_cage(edit self, cage: Cage) -> Route {
  spec before = (old self).planned_floor()
  claim fails == before.clashes(:added(old @routes_added), cage)
  claim if fails { identical(self, old self) }
  claim identical(self, Book { ..old self, planned: @planned, routes_added: @routes_added })
  claim if succeeds {
    every route: Route {
      @planned_floor().cage(route) == if route == result { some(cage) } else { before.cage(route) }
    }
  }

  // It takes no other route's place, and inherits none of the book's strays.
  claim if succeeds { not before.has(result) and not @next_floor.has(result) }
  claim if succeeds {
    every page in @pages() {
      not page.floor.has(result)
        and every stray in page.strays { stray.found_in != result and stray.belongs_in != result }
    }
  }

  route = Route.added(@routes_added)
  var planned = @planned_floor()
  planned.put(route, cage)
  @planned = planned
  @routes_added += 1
  route
}

pub type Move = stay | to(Bay) | trade(Route)

// Plans a change, which waits as a job. Fails, and changes nothing, if it names a cage that isn't
// on the planned floor, or takes another's bay, code or place.
pub fn Book.change_cage(edit self, route: Route, code: Code, place: Place, move: Move) {
  spec before = (old self).planned_floor()
  spec other = if move is :trade(partner) { partner } else { route }
  claim succeeds
    == (before.has(route) and before.has(other) and not before.clashes(route, Cage {
      bay: if move is :to(bay) { bay } else { before.bay(route) },
      code,
      place,
    }))

  claim if fails { identical(self, old self) }
  claim identical(self, Book { ..old self, planned: @planned })

  // The change is added to those that were waiting.
  claim if succeeds {
    @planned_floor().cage(route)
      == Cage { bay: if move is :to(bay) { bay } else { before.bay(other) }, code, place }
  }

  claim if succeeds and other != route {
    @planned_floor().cage(other)
      == before.cage(other).map(it => Cage { ..it, bay: before.bay(route) })
  }

  claim every rest: Route {
    rest == route or rest == other or @planned_floor().cage(rest) == before.cage(rest)
  }

  var planned = @planned_floor()
  was = planned.cage(route) else fail Refusal.cage_gone
  planned.put(route, Cage { bay: if move is :to(bay) { bay } else { was.bay }, code, place })
  if move is :trade(partner) {
    if not planned.has(partner) { fail Refusal.cage_gone }
    planned.swap(route, partner)
  }

  @planned = planned
}

pub fn Book.take_away(edit self, route: Route) {
  claim identical(self, Book { ..old self, planned: @planned })
  claim every other: Route {
    @planned_floor().cage(other)
      == if other == route { none } else { (old self).planned_floor().cage(other) }
  }

  var planned = @planned_floor()
  planned.take_away(route)
  @planned = planned
}

pub fn Book.clear_floor(edit self) {
  claim identical(self, Book { ..old self, planned: @planned })
  claim every route: Route { not @planned_floor().has(route) }

  @planned = Floor.empty()
}

// Returns false, and changes nothing, if the planned floor has too few cages to count on.
pub fn Book.mark_jobs_done(edit self) -> Bool {
  claim result == ((old self).planned_floor().size() >= 2)
  claim if not result { identical(self, old self) }
  claim if result {
    @next_floor == (old self).planned_floor() and @planned_floor() == @next_floor
  }

  claim @keeps_her_place(old self)

  planned = @planned_floor()
  if planned.size() < fewest_cages { return false }
  if @today is none { @cage_in_hand = @cage_in_hand_on(planned) }
  @next_floor = planned
  @planned = none
  true
}

pub fn Book.forget_jobs(edit self) {
  claim @planned_floor() == old @next_floor
  claim identical(self, Book { ..old self, planned: @planned })

  @planned = none
}

fn Book.is_at_first_cage(self) -> Bool { @cage_in_hand == @floor().first_cage() }

// Where the lead stands once `floor` has come into force.
fn Book.cage_in_hand_on(self, floor: Floor) -> Route {
  if floor.has(@cage_in_hand) and not @is_at_first_cage() {
    @cage_in_hand
  } else {
    floor.first_cage()
  }
}

// A round that's waiting to begin does so at the first cage of the walk, whichever that now is. If
// the lead has chosen another cage, she keeps it for as long as it's on the floor.
spec fn Book.keeps_her_place(self, before: Book) -> Bool {
  if before.is_at_first_cage() or not @floor().has(before.cage_in_hand) {
    @is_at_first_cage()
  } else {
    @cage_in_hand == before.cage_in_hand
  }
}

// Files the day's closing page and leaves a fresh one. Returns false, and changes nothing, if
// the open page isn't the one that the lead agreed to, or a parcel would be lost with the pile.
pub fn Book.turn_page(edit self, agreed: Summary) -> Bool {
  claim never panics
  claim result
    == (old @today is some(day) and day.summary() == agreed and day.journal.tally.on_pile() == 0)
  claim if not result { identical(self, old self) }
  claim if result and old @today is some(day) {
    @today is none and @past[0].records(day.date, day.floor, day.journal.tally)
  }

  // No parcel goes missing in the filing.
  claim if result {
    @past[0].cages.sum(it => it.in_cage) == (old self).journal().tally.total()
  }

  // The earlier pages stay as they were, and one only goes when it would be the thirty-first.
  claim if result { @past[1..] == (old @past)[..min(old @past.size, 29)] }
  claim if result { @is_at_first_cage() }

  page = @today?.summary() else return false
  if page != agreed or page.on_pile > 0 { return false }
  @past.truncate(pages_kept - 1)
  @past.insert(0, page)
  @today = none
  @cage_in_hand = @next_floor.first_cage()
  true
}

// Every closing page, with the newest first.
pub fn Book.pages(self) -> List<Summary> {
  claim match @today {
    some(day) => result[0].records(day.date, day.floor, day.journal.tally) and result[1..] == @past
    none => result == @past
  }

  var pages = @past
  if @today is some(day) { pages.insert(0, day.summary()) }
  pages
}

pub proof fn undo_restores_the_whole_book(before: Book, entry: Entry, date: Date) {
  require entry.is_on(before.floor()) and before.journal().tally.allows(entry)
  claim written_and_undone(before, entry, date) == before
}

fn written_and_undone(take book: Book, entry: Entry, date: Date) -> Book {
  _ = book.write(entry, date)
  _ = book.undo()
  book
}
