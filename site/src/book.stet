// The daybook, which is everything that the page saves.
import json { Json }
import time { Date }
import ./codes { Code }
import ./floor { Floor, Route }
import ./journal { Journal }
import ./summary { Summary }
import ./tally { Entry }

// The whole book is saved at every tap, so it mustn't grow without end.
pub const pages_kept = 30

// A day keeps the floor that it began on, since that's the floor that its strays went astray on.
pub data Day { date: Date, floor: Floor, journal: Journal } where not journal.entries.is_empty()

pub type Book {
  pub readonly next_floor: Floor,  // The floor that the next day will begin on.
  pub readonly today: Day?,  // A day begins with its first entry, and takes that entry's date.
  pub readonly past: List<Summary>,  // The newest is first.
  pub cage_in_hand: Route,
}
  // Only turning the page touches the filed pages.
  claim every method except [turn_page] { @past == old @past }
  // No day is counted on a changed floor until the lead has said that its jobs are done.
  claim every method { @next_floor == old @next_floor }
  claim every method {
    if @today is some(day) { day.floor == ((old @today)?.floor else old @next_floor) }
  }

pub Book is Json

pub fn Day.summary(self) -> Summary { Summary.of(@date, @floor, @journal.tally) }

pub fn Book.new() -> Book {
  Book { next_floor: Floor(), today: none, past: [], cage_in_hand: :kiln_lane }
}

pub fn Book.floor(self) -> Floor { @today?.floor else @next_floor }
pub fn Book.journal(self) -> Journal { @today?.journal else Journal() }

pub fn Book.write(edit self, entry: Entry, date: Date) -> Bool {
  claim never panics
  claim result == (old self).journal().tally.allows(entry)
  claim @journal().tally == (old self).journal().tally.after(entry)
  claim if not result { identical(self, old self) }
  claim identical(self, Book { ..old self, today: @today })
  claim @floor() == (old self).floor()
  claim if result { @today?.date == ((old @today)?.date else date) }
  claim if result { @today?.floor == ((old @today)?.floor else @next_floor) }

  var journal = @journal()
  if not journal.write(entry) { return false }
  @today = Day { date: @today?.date else date, floor: @floor(), journal }
  true
}

pub fn Book.undo(edit self) -> Entry? {
  spec before = (old self).journal().entries
  claim @journal().entries == before[..max(0, before.size - 1)]
  claim result == before.last()
  claim never panics
  claim identical(self, Book { ..old self, today: @today })
  claim if @today is some(day) {
    day.date == (old @today)?.date and day.floor == (old self).floor()
  }

  Day { date, floor, journal } = try @today.take()
  var shorter = journal
  entry = shorter.undo()
  if not shorter.entries.is_empty() { @today = Day { date, floor, journal: shorter } }
  entry
}

// Fails with CodeTaken, and changes nothing, if another cage has the code.
pub fn Book.change_cage(edit self, route: Route, code: Code, trading_with: Route?) {
  claim if fails { self == old self }
  claim identical(@today, old @today)

  // A round that's waiting to begin does so at the first bay, whichever cage now stands there.
  claim if (old self).is_at_the_start() {
    @is_at_the_start()
  } else {
    @cage_in_hand == old @cage_in_hand
  }

  was_at_the_start = @is_at_the_start()
  @next_floor.rewrite_sign(route, code)
  if trading_with is some(other) { @next_floor.swap(route, other) }
  if was_at_the_start { @cage_in_hand = @next_floor.walking_order()[0] }
}

fn Book.is_at_the_start(self) -> Bool {
  @today is none and @cage_in_hand == @next_floor.walking_order()[0]
}

// Files the day's closing page and leaves a fresh one. Returns false, and changes nothing, if
// the open page isn't the one that the lead agreed to, or a parcel would be lost with the pile.
pub fn Book.turn_page(edit self, agreed: Summary) -> Bool {
  claim never panics
  claim result
    == (old @today is some(day) and day.summary() == agreed and day.journal.tally.on_pile() == 0)
  claim if not result { identical(self, old self) }
  claim if result and old @today is some(day) {
    @today is none and @past[0].records(day.date, day.floor, day.journal.tally)
  }

  // No parcel goes missing in the filing.
  claim if result {
    @past[0].cages.sum(it => it.in_cage) == (old self).journal().tally.parcels.size
  }

  // The earlier pages stay as they were, and one only goes when it would be the thirty-first.
  claim if result { @past[1..] == (old @past)[..min(old @past.size, 29)] }
  claim @next_floor == old @next_floor
  claim if result { @is_at_the_start() }

  page = @today?.summary() else return false
  if page != agreed or page.on_pile > 0 { return false }
  @past.truncate(pages_kept - 1)
  @past.insert(0, page)
  @today = none
  @cage_in_hand = @next_floor.walking_order()[0]
  true
}

// Every closing page, with the newest first.
pub fn Book.pages(self) -> List<Summary> {
  claim match @today {
    some(day) => result[0].records(day.date, day.floor, day.journal.tally) and result[1..] == @past
    none => result == @past
  }

  var pages = @past
  if @today is some(day) { pages.insert(0, day.summary()) }
  pages
}

pub proof fn undo_restores_the_whole_book(before: Book, entry: Entry, date: Date) {
  require before.journal().tally.allows(entry)
  claim written_and_undone(before, entry, date) == before
}

fn written_and_undone(take book: Book, entry: Entry, date: Date) -> Book {
  _ = book.write(entry, date)
  _ = book.undo()
  book
}
