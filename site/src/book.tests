import ./tally { Stray }

// The first release saved this, with an entry of every kind. Don't write it afresh.
const first_book: [u8] = embed "golden/first_book.json"

// The last release with ten fixed cages saved this, with jobs both done and waiting.
const book_with_jobs: [u8] = embed "golden/book_with_jobs.json"

fn day(text: Str) -> Date { Date.parse(text) else panic("not a date") }

test "a day is dated by its first entry, even if the check runs past midnight" {
  var book = Book()
  expect book.write(:belongs(:harbor), day("2027-01-07"))
  expect book.write(:belongs(:harbor), day("2027-01-08"))
  expect book.today?.date == day("2027-01-07")
}

test "undoing every entry leaves a blank book" {
  var book = Book()
  expect book.write(:belongs(:harbor), day("2027-01-07"))
  expect book.undo() == :belongs(:harbor)
  expect book.undo() is none
  expect book == Book()
}

test "the book keeps its thirty newest pages" {
  var book = Book()
  for number in 1..=31 {
    expect book.write(:belongs(:harbor), day("2027-01-{number.zero_pad(2)}"))
      and book.turn_page(book.pages()[0])
  }

  expect book.past.size == 30
  expect book.past[0].date == day("2027-01-31") and book.past[29].date == day("2027-01-02")
}

test "a book that the first release saved still loads, with the same figures" {
  book = json.decode<Book>(first_book.utf8_lossy())
  figures = book.pages().map(it => (it.parcels(), Int(it.strays.size), it.on_pile, it.closed()))
  expect figures == [(3, 2, 1, 0), (2, 1, 0, 1)]
  expect book.pages().map(it => it.date) == [day("2027-01-08"), day("2027-01-07")]
  expect book.next_floor.jobs_since(book.floor()) == ["Kiln Lane: rewrite K14 as KILN."]
  expect book.journal().entries.size == 8 and book.cage_in_hand == :tannery
  expect json.try_decode<Book>(json.encode(book)) == book
}

test "a book from before jobs could wait has its planned floor taken as done" {
  var book = json.decode<Book>(first_book.utf8_lossy())
  expect book.jobs().is_empty() and book.floor().code(:kiln_lane) == "K14"
  expect book.write(:dropped(1), day("2027-01-08")) and book.turn_page(book.pages()[0])
  expect book.floor().code(:kiln_lane) == "KILN"
}

test "a book of ten fixed cages loads whole, with its waiting jobs" {
  book = json.decode<Book>(book_with_jobs.utf8_lossy())
  figures = book.pages().map(it => (it.parcels(), Int(it.strays.size), it.on_pile, it.closed()))
  expect figures == [(3, 2, 2, 0), (3, 2, 0, 1)] and book.cage_in_hand == :harbor
  floors = [book.past[0].floor, book.floor(), book.next_floor, book.plan()]
  expect floors.map(floor => floor.walking_order().map(it => floor.code(it)).join(" ")) == [
    "K14 M6 N6 T29 B80 S25 K41 H7 B30 S52",
    "K14 M6 N6 S52 B80 S25 K41 H7 B30 T29",
    "K14 MILL N6 S52 B80 S25 K41 H7 B30 T29",
    "S25 MILL N6 S52 B80 KILN K41 H7 B30 T29",
  ]
  expect book.past[0].floor == Floor()
  expect book.jobs() == [
    "Kiln Lane: rewrite K14 as KILN.",
    "Kiln Lane: wheel KILN to bay 5 by the van doors.",
    "Spinney: wheel S25 to bay 1 on the back wall.",
  ]
  expect json.try_decode<Book>(json.encode(book)) == book
}

test "a filed page loads only with a count for each of the ten cages, and one for the pile" {
  page = json.encode(json.decode<Book>(first_book.utf8_lossy()).past[0])
  expect json.try_decode<Summary>(page) is not none
  for figure in [`"in_cage":`, `"on_pile":`] {
    for bad in [-1, Int.max_value()] {
      expect json.try_decode<Summary>(page.replace("{figure}0", "{figure}{bad}")) is none
    }
  }

  line = `{"route":"kiln_lane","in_cage":0,"stage":"open"},`
  for bad in ["", line.repeat(2), line.replace("kiln_lane", "harbor")] {
    expect json.try_decode<Summary>(page.replace(line, bad)) is none
  }
}

test "a book isn't loaded if it names a cage that its floor doesn't have" {
  named_by = each("nothing", "an entry", "the cage in hand", "a filed stray")
  var book = Book()
  if named_by is "an entry" | "a filed stray" {
    for entry in [Entry.stray(Stray { found_in: :tannery, belongs_in: :harbor }), :dropped(0)] {
      expect book.write(entry, day("2027-01-07"))
    }
  }

  if named_by == "a filed stray" { expect book.turn_page(book.pages()[0]) }
  if named_by == "the cage in hand" { book.walk_to(:tannery) }
  without_tannery = json.encode(book)
    .replace(`["tannery",{"bay":3,"code":"T29","place":"Tannery"}],`, "")
    .replace(`{"route":"tannery","in_cage":0,"stage":"open"},`, "")
  cages = json.try_decode<Book>(without_tannery).map(it => Int(it.floor().routes().size))
  expect cages == if named_by == "nothing" { some(9) } else { none }
}
