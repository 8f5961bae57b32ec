// The page's state: the saved book, and the ways that the views may change it.
import locale
import storage
import time { Date }
import ./book { Book }
import ./floor { Route }
import ./tally { Entry }

live saved = storage.slot("daybook", Book(), area: :unsent, on.outside_change: @undone = none)

// The entry that Undo has just taken back, until the next one is made.
pub var undone: Entry? = none

pub var date_now = local_date()

pub live daybook = @saved.value
pub live todays_floor = @daybook.floor()
pub live entries = @daybook.journal().entries
pub live count = @daybook.journal().tally
pub live cage = @daybook.cage_in_hand

fn local_date() -> Date { locale.local_date(Clock.now()) else time.date(Clock.now()) }

// An entry is only refused if another tab got there first, and the page then shows that tab's work.
pub fn write(entry: Entry) {
  date = local_date()
  @saved.change(it => { _ = it.write(entry, date) })
  @undone = none
}

pub fn undo() { @undone = @saved.change(it => it.undo()) }

pub fn walk_to(route: Route) { @saved.change(it => it.cage_in_hand = route) }

pub fn turn_page() -> Bool {
  @undone = none
  @saved.change(it => it.turn_page())
}

task follow_the_date {
  loop {
    await sleep(10s)
    @date_now = local_date()
  }
}
