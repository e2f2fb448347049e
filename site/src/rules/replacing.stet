// The question that's put before the whole book is replaced, which says what would be lost.
import ./books { Book }

pub type Way = start_over | load_backup

pub data Question { title: Text, detail: Text, accept: Text }

// `current` is none if it's damaged. A question is repeated if the book changed before its yes.
pub fn question(way: Way, current: Book?, fresh: Book, is_repeated: Bool) -> Question {
  match way {
    :start_over => about_erasing(current, is_repeated)
    :load_backup => about_loading(current, fresh)
  }
}

fn about_erasing(current: Book?, is_repeated: Bool) -> Question {
  preface = if is_repeated { "Another tab changed the book, so it wasn't erased. " } else { "" }
  book = current else return Question {
    title: "Erase the damaged book?",
    detail: "{preface}Starting over erases the damaged book, so download it first. "
      + "This can't be undone.",
    accept: "Erase",
  }

  Question {
    title: "Erase every ticket in this book?",
    detail: "{preface}This book has {size_and_kind(book)}. {closed_months(book)}"
      + "This can't be undone. Print or download whatever you need first.",
    accept: "Erase",
  }
}

fn about_loading(current: Book?, loaded: Book) -> Question {
  held = if current is some(book) {
    "This book has {size_of(book)}. {closed_months(book)}"
  } else {
    "This book is damaged, so its tickets can't be counted. "
  }

  Question {
    title: "Replace this book with the backup?",
    detail: "{held}The file has {size_and_kind(loaded)}. "
      + "The two aren't merged, and this can't be undone.",
    accept: "Replace",
  }
}

// A sentence to go before another, or nothing if no month is closed.
fn closed_months(book: Book) -> Text {
  if book.months.closed.is_empty() { return "" }
  "{book.months.closed.size.with_noun("month is", "months are")} closed in this book. "
}

fn size_and_kind(book: Book) -> Text {
  kind = if book.is_practice { "a practice book" } else { "a real book" }
  "{size_of(book)}, and is {kind}"
}

fn size_of(book: Book) -> Text {
  if book.tickets.is_empty() {
    "no tickets"
  } else {
    book.tickets.size.with_noun("ticket", "tickets")
  }
}
