// The first release saved this, with an entry of every kind. Don't write it afresh.
const first_book: [u8] = embed "golden/first_book.json"

fn day(text: Str) -> Date { Date.parse(text) else panic("not a date") }

test "a day is dated by its first entry, even if the check runs past midnight" {
  var book = Book()
  expect book.write(:belongs(:harbor), day("2027-01-07"))
  expect book.write(:belongs(:harbor), day("2027-01-08"))
  expect book.today?.date == day("2027-01-07")
}

test "undoing every entry leaves a blank book" {
  var book = Book()
  expect book.write(:belongs(:harbor), day("2027-01-07"))
  expect book.undo() == :belongs(:harbor)
  expect book.undo() is none
  expect book == Book()
}

test "the book keeps its thirty newest pages" {
  var book = Book()
  for number in 1..=31 {
    expect book.write(:belongs(:harbor), day("2027-01-{number.zero_pad(2)}"))
      and book.turn_page(book.pages()[0])
  }

  expect book.past.size == 30
  expect book.past[0].date == day("2027-01-31") and book.past[29].date == day("2027-01-02")
}

test "a book that the first release saved still loads, with the same figures" {
  book = json.decode<Book>(first_book.utf8_lossy())
  figures = book.pages().map(it => (it.parcels(), Int(it.strays.size), it.on_pile, it.closed()))
  expect figures == [(3, 2, 1, 0), (2, 1, 0, 1)]
  expect book.pages().map(it => it.date) == [day("2027-01-08"), day("2027-01-07")]
  expect book.next_floor.jobs_since(book.floor()) == ["Rewrite K14 as KILN."]
  expect book.journal().entries.size == 8 and book.cage_in_hand == :tannery
  expect json.try_decode<Book>(json.encode(book)) == book
}
