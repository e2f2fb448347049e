// A backup is the whole book in one file, written just as the browser keeps it.
import json
import ./books { Book }

pub fn text_of(book: Book) -> Text {
  // Nothing is lost, whether it's a ticket, a void, a month's close or that the book is for
  // practice.
  claim book_in(result.bytes) == book

  json.encode(book)
}

// Returns none for a file that's damaged, breaks a rule or isn't a book. A name that a book doesn't
// have counts as damage. Skipping it could turn a practice book real, or undo a void or a close.
pub fn book_in(file: [u8]) -> Book? {
  json.decode_saved<Book>(file) catch _ { none }
}
