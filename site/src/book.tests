fn day(text: Str) -> Date { Date.parse(text) else panic("not a date") }

test "a day is dated by its first entry, even if the check runs past midnight" {
  var book = Book()
  expect book.write(:belongs(:harbor), day("2027-01-07"))
  expect book.write(:belongs(:harbor), day("2027-01-08"))
  expect book.today?.date == day("2027-01-07")
}

test "undoing every entry leaves a blank book" {
  var book = Book()
  expect book.write(:belongs(:harbor), day("2027-01-07"))
  expect book.undo() == :belongs(:harbor)
  expect book.undo() is none
  expect book == Book()
}

test "the book keeps its thirty newest pages" {
  var book = Book()
  for number in 1..=31 {
    expect book.write(:belongs(:harbor), day("2027-01-{number.zero_pad(2)}")) and book.turn_page()
  }

  expect book.past.size == 30
  expect book.past[0].date == day("2027-01-31") and book.past[29].date == day("2027-01-02")
}
