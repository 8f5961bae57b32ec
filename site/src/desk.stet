// The page's state: the saved book, and the ways that the views may change it.
import locale
import router
import storage
import time { Date }
import ./book { Book, Move }
import ./codes { Code }
import ./floor { Cage, Floor, Job, Route }
import ./places { Place }
import ./sample
import ./summary { Summary }
import ./tally { Entry }

live saved = storage.slot(
  "daybook",
  Book(),
  area: :unsent,
  shows_notice: false,
  on.outside_change: @undone = none,
)

// While the sample is open, it stands in for the saved book.
pub var sample_book: Book? = none

// The entry that Undo has just taken back, until the next one is made. It comes with its own floor,
// since undoing a day's only entry can bring in one that doesn't have its cage.
pub var undone: (Entry, Floor)? = none

pub var date_now = local_date()

pub live daybook = @sample_book else @saved.value
pub live is_unreadable = @saved.is_unreadable
pub live is_unsaved = @saved.has_failed
pub live todays_floor = @daybook.floor()
pub live planned_floor = @daybook.planned_floor()
pub live jobs = @daybook.jobs()
pub live entries = @daybook.journal().entries
pub live count = @daybook.journal().tally
pub live pages = @daybook.pages()

pub live recent_strays =
  summary.recent(@pages).flat_map(it => it.strays).filter(it => it.is_on(@planned_floor))

// The book has this under the name that it's saved by.
pub live route_in_hand = @daybook.cage_in_hand

fn local_date() -> Date { locale.local_date(Clock.now()) else time.date(Clock.now()) }

fn change<R: Owned, E>(make_change: pure fn(edit Book) -> R fails E) -> R fails E {
  if edit @sample_book is some(open) { return make_change(edit open) }
  @saved.change(make_change)
}

// An entry is only refused if another tab got there first, and the page then shows that tab's work.
pub fn write(entry: Entry) {
  date = local_date()
  @date_now = date
  change(it => { _ = it.write(entry, date) })
  @undone = none
}

pub fn undo() {
  @undone = change(it => {
    made_on = it.floor()
    it.undo().map(entry => (entry, made_on))
  })
}

pub fn walk_to(route: Route) { change(it => it.walk_to(route)) }

pub fn add_cage(added: Cage) { _ = change(it => it.add_cage(added)) }

pub fn change_cage(route: Route, code: Code, place: Place, move: Move) {
  change(it => it.change_cage(route, code, place, move))
}

pub fn take_away(route: Route) { change(it => it.take_away(route)) }
pub fn mark_jobs_done() { _ = change(it => it.mark_jobs_done()) }

// A change that Undo can't take back. It holds the jobs or the page that the lead was asked about.
pub type FinalChange = forget_jobs(List<Job>) | clear_floor(List<Job>) | turn_page(Summary)

// Returns false, and leaves the book alone, if that no longer has what she was asked about.
pub fn make_final_change(agreed: FinalChange) -> Bool {
  if agreed is :turn_page(_) { @undone = none }
  change(it => {
    match agreed {
      :turn_page(page) => return it.turn_page(page)
      :forget_jobs(jobs) | :clear_floor(jobs) if jobs != it.jobs() => return false
      :forget_jobs(_) => it.forget_jobs()
      :clear_floor(_) => it.clear_floor()
    }

    true
  })
}

pub fn open_sample() {
  @sample_book = sample.week(@date_now)
  @undone = none
}

pub fn close_sample() {
  @sample_book = none
  @undone = none
}

// A phone may be put away with the page open, and taken out again the next morning. A tab that
// was frozen meanwhile hasn't heard what the others saved.
task catch_up {
  loop {
    await Window.wait_for(["visibilitychange", "focus"])
    @date_now = local_date()
    @saved.read_again()
  }
}

// A screen that stays on hears of nothing at midnight.
task follow_the_date {
  loop {
    await sleep(1m)
    @date_now = local_date()
  }
}

task guard_unsaved_work {
  run while @is_unsaved

  await router.ask_before_leaving("Leave, and lose what hasn’t been saved?")
}

// A failed save goes along with the next one, but the day's last tap has no next one.
task retry_saving {
  run while @is_unsaved

  loop {
    await sleep(2s)
    @saved.change(_ => {})
  }
}
