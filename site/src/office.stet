// Keeps the ticket book in the browser, and the same in every tab.
import storage
import time { YearMonth }
import widgets/dialog
import widgets/toasts
import ./calendar
import ./rules/backup
import ./rules/months { Close }
import ./rules/runs { Run }
import ./rules/seals { Words }
import ./rules/statements { Statement }
import ./rules/tickets { Book, Ticket }
import ./rules/volume { Percent }
import ./sample

const storage_key = "ticket-book"

var sample_book = sample.book(calendar.today)

// The area :unsent outlasts a browser that crashes just after a sale.
live saved = storage.slot(storage_key, @sample_book, area: :unsent, shows_notice: false)

pub live book = @saved.value
pub live is_unreadable = @saved.is_unreadable
pub live is_unsaved = @saved.has_failed

pub data DamagedBook {}

// Every change but replacing the book comes through here. The samples only stand in for a book that
// can't be read, and a change to them would be saved in its place.
fn change<R: Owned, E>(make_change: pure fn(edit Book) -> R fails E) -> R fails E | DamagedBook {
  @saved.read_again()
  if @saved.is_unreadable { fail DamagedBook {} }
  @saved.change(book => make_change(edit book))
}

pub fn issue_after(previous: Ticket?, run: Run) -> Int {
  change(book => book.issue_after(previous, run))
}

pub fn void(number: Int, reason: Words) -> Bool { change(book => book.void(number, reason)) }

pub fn correct_sediment(number: Int, sediment: Percent, reason: Words) {
  change(book => book.correct_sediment(number, sediment, reason))
}

pub fn close_month(close: Close, agreed: Statement) -> Bool {
  today = calendar.today
  change(book => statements.close_as_agreed(edit book, close, agreed, today))
}

pub fn reopen_month(month: YearMonth, reason: Words) -> Bool {
  change(book => book.reopen_month(month, reason))
}

// Returns the book with any change that this tab has missed, or none if it's damaged.
pub fn read_afresh() -> Book? {
  @saved.read_again()
  if @saved.is_unreadable { none } else { @book }
}

pub fn saved_text() -> Text { Storage.get(:unsent, storage_key) else "" }

pub action start_over(fresh: Book) {
  skip if running

  // If another tab closes or reopens a month before the yes, the question is put again.
  loop {
    closed = backup.describe_months(read_afresh())
    question = "Erase every ticket in this book?"
    detail = "{closed}This can't be undone. Print or download whatever you need first."
    if not await dialog.confirm(question, detail: detail, accept: "Erase", is_destructive: true) {
      return
    }

    if backup.describe_months(read_afresh()) == closed { break }
  }

  overwrite(fresh)
}

pub action load_backup(file: File) {
  skip if running

  // Nothing is saved on the way, so a file that's refused or declined changes nothing.
  claim never uses Storage.set except [overwrite]

  bytes = await Files.read_bytes(file) else {
    toasts.show("That file couldn't be read, so nothing has changed.", kind: :error)
    return
  }

  loaded = backup.book_in(bytes) else {
    problem = "That file is damaged, breaks a rule or isn't a ticket book, so nothing has changed."
    toasts.show(problem, kind: :error)
    return
  }

  // If another tab changes the book before the yes, the question is out of date and is put again.
  loop {
    current = read_afresh()
    question = "Replace this book with the backup?"
    detail = backup.describe(current, loaded)
    if not await dialog.confirm(question, detail: detail, accept: "Replace", is_destructive: true) {
      return
    }

    if read_afresh() == current { break }
  }

  overwrite(loaded)
}

pub fn overwrite(fresh: Book) {
  @saved.set(fresh)
  if not @saved.is_unreadable { return }

  // The slot only saves over a damaged book if it has room to keep a copy.
  _ = Storage.set(:unsent, storage_key, none)
  @saved.set(fresh)
}
