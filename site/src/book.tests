import random
import ./tally { Stray }
import ./wording { describe_job }

// The first release saved this, with an entry of every kind. Don't write it afresh.
const first_book: [u8] = embed "golden/first_book.json"

// The last release with ten fixed cages saved this, with jobs both done and waiting.
const book_with_jobs: [u8] = embed "golden/book_with_jobs.json"

// The last release without Start again saved this, with one added cage in use and another planned.
const book_with_added_cages: [u8] = embed "golden/book_with_added_cages.json"

// The last release that listed a miscount where it was first counted saved this. Today and the
// filed page each have a cage that was started again, two strays for B80, and then two miscounts
// for K41.
const book_with_a_tie: [u8] = embed "golden/book_with_a_tie.json"

fn day(text: Str) -> Date { Date.parse(text) else panic("not a date") }

// Each page's parcels, strays, pile and closed cages, with the newest first.
fn figures(book: Book) -> List<(Int, Int, Int, Int)> {
  book.pages().map(it => (it.parcels(), Int(it.strays.size), it.on_pile, it.closed()))
}

test "a day is dated by its first entry, even if the check runs past midnight" {
  var book = Book()
  expect book.write(:belongs(:harbor), day("2027-01-07"))
  expect book.write(:belongs(:harbor), day("2027-01-08"))
  expect book.today?.date == day("2027-01-07")
}

test "undoing every entry leaves a blank book" {
  var book = Book()
  expect book.write(:belongs(:harbor), day("2027-01-07"))
  expect book.undo() == :belongs(:harbor)
  expect book.undo() is none
  expect book == Book()
}

test "the book keeps its thirty newest pages" {
  var book = Book()
  for number in 1..=31 {
    expect book.write(:belongs(:harbor), day("2027-01-{number.zero_pad(2)}"))
      and book.turn_page(book.pages()[0])
  }

  expect book.past.size == 30
  expect book.past[0].date == day("2027-01-31") and book.past[29].date == day("2027-01-02")
}

test "a book that the first release saved still loads, with the same figures" {
  book = json.decode<Book>(first_book.utf8_lossy())
  expect figures(book) == [(3, 2, 1, 0), (2, 1, 0, 1)]
  expect book.pages().map(it => it.date) == [day("2027-01-08"), day("2027-01-07")]
  expect book.next_floor.jobs_since(book.floor()).map(describe_job)
    == ["Kiln Lane: rewrite K14 as KILN."]
  expect book.journal().entries.size == 8 and book.cage_in_hand == :tannery
  expect json.try_decode<Book>(json.encode(book)) == book
}

test "a book from before jobs could wait has its planned floor taken as done" {
  var book = json.decode<Book>(first_book.utf8_lossy())
  expect book.jobs().is_empty() and book.floor().code(:kiln_lane) == "K14"
  expect book.write(:dropped(1), day("2027-01-08")) and book.turn_page(book.pages()[0])
  expect book.floor().code(:kiln_lane) == "KILN"
}

test "a book of ten fixed cages loads whole, with its waiting jobs" {
  book = json.decode<Book>(book_with_jobs.utf8_lossy())
  expect figures(book) == [(3, 2, 2, 0), (3, 2, 0, 1)] and book.cage_in_hand == :harbor
  floors = [book.past[0].floor, book.floor(), book.next_floor, book.planned_floor()]
  expect floors.map(floor => floor.walking_order().map(it => floor.code(it)).join(" ")) == [
    "K14 M6 N6 T29 B80 S25 K41 H7 B30 S52",
    "K14 M6 N6 S52 B80 S25 K41 H7 B30 T29",
    "K14 MILL N6 S52 B80 S25 K41 H7 B30 T29",
    "S25 MILL N6 S52 B80 KILN K41 H7 B30 T29",
  ]
  expect book.past[0].floor == Floor()
  expect book.jobs().map(describe_job) == [
    "Kiln Lane: rewrite K14 as KILN.",
    "Kiln Lane: wheel KILN to bay 5 by the van doors.",
    "Spinney: wheel S25 to bay 1 on the back wall.",
  ]
  expect json.try_decode<Book>(json.encode(book)) == book
}

test "a book from before a cage could be started again loads whole" {
  book = json.decode<Book>(book_with_added_cages.utf8_lossy())
  expect figures(book) == [(5, 2, 1, 1), (3, 1, 0, 0)]
    and book.journal().tally.in_cage(:kiln_lane) == 4
  expect book.jobs().map(describe_job) == ["Wharf: set up R21 in bay 7 by the van doors."]
  expect json.encode(book) == book_with_added_cages.utf8_lossy().replace("\n", "")
}

test "a book with miscounts loads whole, its filed page keeps its order, and Undo works on it" {
  var book = json.decode<Book>(book_with_a_tie.utf8_lossy())
  expect figures(book) == [(7, 4, 2, 0), (7, 4, 0, 0)] and book.jobs().size == 1
  expect book.past[0].strays.map(it => it.belongs_in)
    == [:kingsway, :kingsway, :bell_hill, :bell_hill]
  expect book.pages()[0].strays.map(it => it.belongs_in)
    == [:bell_hill, :bell_hill, :kingsway, :kingsway]
  expect json.encode(book) == book_with_a_tie.utf8_lossy().replace("\n", "")

  // Each time, this is what K14, K41 and B80 hold, and what's on the pile.
  for expected in [[3, 1, 1, 2], [3, 0, 1, 3], [3, 0, 0, 4], [4, 0, 0, 3], [5, 0, 0, 2]] {
    count = copy book.journal().tally
    held = [Route.kiln_lane, :kingsway, :bell_hill].map(it => count.in_cage(it))
    expect held + [count.on_pile()] == expected and book.undo() is not none
  }
}

test "a filed page loads only with a count for each of the ten cages, and one for the pile" {
  page = json.encode(json.decode<Book>(first_book.utf8_lossy()).past[0])
  expect json.try_decode<Summary>(page) is not none
  for figure in [`"in_cage":`, `"on_pile":`] {
    for bad in [-1, Int.max_value()] {
      expect json.try_decode<Summary>(page.replace("{figure}0", "{figure}{bad}")) is none
    }
  }

  line = `{"route":"kiln_lane","in_cage":0,"stage":"open"},`
  for bad in ["", line.repeat(2), line.replace("kiln_lane", "harbor")] {
    expect json.try_decode<Summary>(page.replace(line, bad)) is none
  }
}

test "a book isn't loaded if it names a cage that its floor doesn't have" {
  named_by = each("nothing", "an entry", "the cage in hand", "a filed stray")
  var book = Book()
  if named_by is "an entry" | "a filed stray" {
    for entry in [Entry.stray(Stray { found_in: :tannery, belongs_in: :harbor }), :dropped(0)] {
      expect book.write(entry, day("2027-01-07"))
    }
  }

  if named_by == "a filed stray" { expect book.turn_page(book.pages()[0]) }
  if named_by == "the cage in hand" { book.walk_to(:tannery) }
  without_tannery = json.encode(book)
    .replace(`["tannery",{"bay":3,"code":"T29","place":"Tannery"}],`, "")
    .replace(`{"route":"tannery","in_cage":0,"stage":"open"},`, "")
  cages = json.try_decode<Book>(without_tannery).map(it => Int(it.floor().routes().size))
  expect cages == if named_by == "nothing" { some(9) } else { none }
}

// A plain model of a changing floor, which shares none of the book's code. A cage's `made` is the
// step that added it, and is what a stray remembers it by.
data ModelCage { made: Int, bay: Int, code: Text, place: Text }
data ModelPage { cages: List<ModelCage>, strays: List<(Int, Int)> = [] }

type Model {
  planned: List<ModelCage>,
  done: List<ModelCage>,
  today: ModelPage? = none,
  past: List<ModelPage> = [],
  in_hand: Int,
}

fn walk(cages: [ModelCage]) -> List<ModelCage> {
  [0, 1, 2, 3, 4, 5, 6, 13, 12, 11, 10, 9, 8, 7].flat_map(bay => cages.filter(it => it.bay == bay))
}

fn Model.standing(self) -> List<ModelCage> { walk(@today?.cages else @done) }

// Adds a cage if `from` is empty, and otherwise changes the one that's there.
fn Model.put(edit self, edit book: Book, step: Int, from: Bay, cage: Cage) {
  was_refused = {
    match book.planned_floor().route_in(from) {
      some(route) => book.change_cage(route, cage.code, cage.place, :to(cage.bay))
      none => _ = book.add_cage(cage)
    }

    false
  } catch _ {
    true
  }

  others = @planned.filter(it => it.bay != from)
  expect was_refused == others.any(it => {
    it.bay == cage.bay or it.code == cage.code or it.place.equals_no_case_ascii(cage.place)
  })

  if was_refused { return }
  made = @planned.first_where(it => it.bay == from)?.made else step
  @planned = others + [ModelCage { made, bay: cage.bay, code: cage.code, place: cage.place }]
}

// Finds a stray in the cage in hand, and drops it off.
fn Model.confuse(edit self, edit book: Book, with_cage: Int) {
  belongs_in = @standing()[with_cage].made
  if belongs_in == @in_hand { return }
  var page = @today else ModelPage { cages: @done }
  stray = Stray { found_in: book.cage_in_hand, belongs_in: book.floor().walking_order()[with_cage] }
  for entry in [Entry.stray(stray), :dropped(page.strays.size)] {
    expect book.write(entry, day("2027-01-08"))
  }

  page.strays.push((@in_hand, belongs_in))
  @today = page
}

fn Model.take_step(edit self, edit book: Book, step: Int, edit rng: random.Rng) {
  (bay, pick) = (Bay(rng.below(14)), rng.below(@standing().size))
  was_first = @in_hand == @standing()[0].made
  match rng.below(30) {
    0..=10 => {
      cage = Cage {
        bay: rng.below(14),
        code: "A{rng.below(20)}",
        place: "{["Yew", "YEW"][rng.below(2)]} {rng.below(20)}",
      }

      @put(edit book, step, bay, cage)
    }
    11..=13 => {
      if book.planned_floor().route_in(bay) is some(route) { book.take_away(route) }
      @planned.retain(it => it.bay != bay)
    }
    14 => {
      book.clear_floor()
      @planned = []
    }
    15 => {
      book.forget_jobs()
      @planned = @done
    }
    16..=18 => {
      expect book.mark_jobs_done() == (@planned.size > 1)
      if @planned.size > 1 { @done = @planned }
    }
    19..=23 => @confuse(edit book, pick)
    24 | 25 => {
      for _ in 0..2 { _ = book.undo() }
      if edit @today is some(page) { _ = page.strays.pop() }
      if @today?.strays.size == 0 { @today = none }
    }
    26 | 27 => if @today.take() is some(page) {
      expect book.turn_page(book.pages()[0])
      @past.insert(0, page)
      @past.truncate(30)
      @in_hand = @standing()[0].made
    }
    else => {
      book.walk_to(book.floor().walking_order()[pick])
      @in_hand = @standing()[pick].made
      return
    }
  }

  if was_first or not @standing().any(it => it.made == @in_hand) { @in_hand = @standing()[0].made }
}

fn expect_same_floor(floor: Floor, cages: [ModelCage]) {
  expect floor.walking_order().map(it => "{floor.bay(it)} {floor.code(it)} {floor.place(it)}")
    == walk(cages).map(it => "{it.bay} {it.code} {it.place}")
}

fn Model.expect_to_match(self, book: Book) {
  expect_same_floor(book.planned_floor(), @planned)
  expect_same_floor(book.floor(), @standing())
  expect book.jobs().is_empty() == (walk(@planned) == walk(@done))
  expect book.floor().walking_order().find(book.cage_in_hand)
    == @standing().find_where(it => it.made == @in_hand)

  var pages = @past
  if @today is some(page) { pages.insert(0, page) }
  expect book.pages().size == pages.size
  for i, page in book.pages() {
    expect_same_floor(page.floor, pages[i].cages)

    // Each planned cage has its own strays on this page, and no others.
    expect book.planned_floor().walking_order().map(route => {
      page.strays.count(it => it.found_in == route or it.belongs_in == route)
    })
      == walk(@planned)
        .map(cage => pages[i].strays.count(it => it.0 == cage.made or it.1 == cage.made))
  }
}

test "as routes come and go, the book agrees with a plain model, and reads back" (seed: u64) {
  var book = Book(), rng = random.new(seed)
  first = Floor()
  ten = first.routes().map(it => ModelCage {
    made: -1 - first.bay(it),
    bay: first.bay(it),
    code: first.code(it),
    place: first.place(it),
  })

  var model = Model { planned: ten, done: ten, in_hand: -1 }
  for step in 0..120 {
    model.take_step(edit book, step, edit rng)
    book = json.decode<Book>(json.encode(book))
    model.expect_to_match(book)
  }
}

test "a tab that has fallen behind can't count or stand in a cage that today doesn't have" {
  var book = Book()
  expect book.write(:stray(Stray { found_in: :kiln_lane, belongs_in: :spinney }), day("2027-01-08"))
  added = book.add_cage(Cage { bay: 5, code: "X9", place: "Foundry" })
  expect book.mark_jobs_done()
  before = copy book
  for entry in [
    Entry.belongs(added),
    :sent_on(0, added),
    :started_again(added),
    :stray(Stray { found_in: :harbor, belongs_in: added }),
  ] {
    expect not book.write(entry, day("2027-01-08"))
  }

  book.walk_to(added)
  expect book == before
}

test "a thousand routes can come and go, and the book doesn't grow with them" {
  var book = Book(), seen = Set<Route>()
  for _ in 0..1000 {
    route = book.add_cage(Cage { bay: 5, code: "X9", place: "Foundry" })
    seen.add(route)
    book.take_away(route)
    expect book.mark_jobs_done()
  }

  expect seen.size == 1000 and json.encode(book).size == json.encode(Book()).size + 3
}
