// A backup is the whole book in one file, written just as the browser keeps it.
import json
import ./books { Book }

pub fn text_of(book: Book) -> Text {
  // Nothing is lost, whether it's a ticket, a void, a month's close or that the book is for
  // practice.
  claim book_in(result.bytes) == book

  json.encode(book)
}

// Returns none for a file that's damaged, breaks a rule or isn't a book. A name that a book doesn't
// have counts as damage. Skipping it could turn a practice book real, or undo a void or a close.
pub fn book_in(file: [u8]) -> Book? {
  json.decode_saved<Book>(file) catch _ { none }
}

// Says what would be lost and gained by loading a backup. `current` is none if it's damaged.
pub fn describe(current: Book?, loaded: Book) -> Text {
  held = if current is some(book) {
    "has {size_of(book)}"
  } else {
    "is damaged, so its tickets can't be counted"
  }

  "This book {held}. {describe_months(current)}The file has {size_and_kind(loaded)}. "
    + "The two aren't merged, and this can't be undone."
}

// Says what would be lost by starting over. `current` is none if it's damaged.
pub fn describe_erasing(current: Book?) -> Text {
  book = current
    else return "Starting over erases the damaged book, so download it first. This can't be undone."
  "This book has {size_and_kind(book)}. {describe_months(current)}"
    + "This can't be undone. Print or download whatever you need first."
}

// A sentence to go before another, or nothing if the book is damaged or has closed no month.
fn describe_months(current: Book?) -> Text {
  book = current else return ""
  if book.months.closed.is_empty() { return "" }
  "{book.months.closed.size.with_noun("month is", "months are")} closed in this book. "
}

fn size_and_kind(book: Book) -> Text {
  kind = if book.is_practice { "a practice book" } else { "a real book" }
  "{size_of(book)}, and is {kind}"
}

fn size_of(book: Book) -> Text {
  if book.tickets.is_empty() {
    "no tickets"
  } else {
    book.tickets.size.with_noun("ticket", "tickets")
  }
}
