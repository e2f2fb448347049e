import ./fixtures { accepted }

fn practice_book() -> Book {
  var book = Book(is_practice: true)
  _ = book.issue(accepted(:north, "48101", "A")) catch _ { panic("the fixture is refused") }
  _ = book.void(1001, "Wrong tank")
  book
}

test "no backup that's cut short is taken for a book" {
  file = text_of(practice_book()).bytes
  expect book_in(file) == practice_book()
  for size in 0..file.size { expect book_in(file[..size]) is none }
}

test "a file that isn't a book is refused" {
  file = each("null", "[]", `{}`, `{"tickets":null}`, `{"tickets":[],"concert":"Tonight"}`)
  expect book_in(file) is none
}

test "no damage to one bit turns a practice book real, or brings back a void ticket" {
  file = text_of(practice_book()).bytes
  for at in 0..file.size {
    for bit in 0..8 {
      var damaged: List<u8> = copy file
      damaged[at] = damaged[at] ^ (u8(1) << bit)
      book = book_in(damaged) else continue
      expect book.is_practice and book.tickets.map(ticket => ticket.is_void()) == [true]
    }
  }
}
