import ./fixtures { accepted, february, february_close, january_close, march }
import ./months

fn practice_book() -> Book {
  var book = Book(is_practice: true)
  book.void(book.issue(accepted(:north, "48101", "A")), "Wrong tank")
  book
}

// Flips each bit of a book's backup in turn, and returns the books from those that aren't refused.
fn loaded_with_a_flipped_bit(book: Book) -> List<Book> {
  file = text_of(book).bytes
  var loaded = List<Book>()
  for at in 0..file.size {
    for bit in 0..8 {
      var damaged: List<u8> = copy file
      damaged[at] = damaged[at] ^ (u8(1) << bit)
      loaded.push(book_in(damaged) else continue)
    }
  }

  loaded
}

test "no backup that's cut short is taken for a book" {
  file = text_of(practice_book()).bytes
  expect book_in(file) == practice_book()
  for size in 0..file.size { expect book_in(file[..size]) is none }
}

test "a file that isn't a book is refused" {
  file = each("null", "[]", `{}`, `{"tickets":null}`, `{"tickets":[],"concert":"Tonight"}`)
  expect book_in(file) is none
}

test "no damage to one bit turns a practice book real, or brings back a void ticket" {
  for loaded in loaded_with_a_flipped_bit(practice_book()) {
    expect loaded.is_practice and loaded.tickets.map(ticket => ticket.is_void()) == [true]
  }
}

// It has December, January and February closed, and February has been reopened once.
fn closed_book() -> Book {
  var book = Book()
  december = months.Close {
    ..january_close,
    month: fixtures.december,
    closing: january_close.opening,
  }

  for close in [december, january_close, february_close] { book.close_month(close, march(1)) }
  book.reopen_month(february, "A slip")
  book.close_month(february_close, march(1))
  book
}

test "a gap between closed months, an impossible gauge or a break in the stock is refused" {
  file = text_of(closed_book())
  expect book_in(file) == closed_book() and closed_book().months.closed.size == 3

  (good, bad) = each(
    ("2026-12", "2026-11"),
    ("2027-02", "2027-03"),
    ("2027-02", "2027-01"),
    (`"quarters":195`, `"quarters":385`),  // Tank 103 is 384 high.
    (`"quarters":570`, `"quarters":721`),
    (`"quarters":305`, `"quarters":-1`),
    (`"temperature":70`, `"temperature":161`),
    (
      `"closing":{"north":{"depth":{"quarters":343}`,
      `"closing":{"north":{"depth":{"quarters":344}`,
    ),
    ("A slip", "?"),
  )
  expect file.contains(good)
  expect book_in(file.replace(good, bad)) is none
  expect json.try_decode<Book>(file.replace(good, bad)) is none
}

test "no damage to one bit opens a closed month, or drops a reopening" {
  set_time_limit(120s)
  for loaded in loaded_with_a_flipped_bit(closed_book()) {
    expect loaded.months.closed.size == 3 and loaded.months.latest()?.month == february
    expect loaded.months.reopenings.size == 1
  }
}

test "a backup keeps corrections, and is refused if one breaks a rule" {
  var book = fixtures.samples_with([])
  expect not text_of(book).contains("corrections")
  book.correct_sediment(1004, 0.60, "Lab report 7731")
  book.correct_sediment(1004, 0.55, "A second test")
  file = text_of(book)
  expect book_in(file) == book

  (good, bad) = each(
    (`"sediment":0.60`, `"sediment":1.01`),
    (`"sediment":0.60`, `"sediment":-0.10`),
    (`"sediment":0.60`, `"sediment":0.35`),
    (`"sediment":0.55`, `"sediment":0.60`),
    ("Lab report 7731", "?"),
    (`"number":1005`, `"number":1005,"corrections":[{"sediment":0.60,"reason":"Rejected"}]`),
  )
  expect file.contains(good)
  expect book_in(file.replace(good, bad)) is none
  expect json.try_decode<Book>(file.replace(good, bad)) is none
}

test "no damage to one bit drops a correction" {
  var book = Book()
  book.correct_sediment(book.issue(accepted(:north, "48101", "A")), 0.60, "Lab")
  for loaded in loaded_with_a_flipped_bit(book) {
    expect loaded.tickets.map(ticket => ticket.corrections.size) == [1]
  }
}
