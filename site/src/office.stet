// Keeps the ticket book in the browser, and the same in every tab.
import storage
import widgets/dialog
import widgets/toasts
import ./calendar
import ./rules/answers { ShownTicket }
import ./rules/backup
import ./rules/books { Book }
import ./rules/months { Close }
import ./rules/refusals { Attempt, Refusal }
import ./rules/replacing { Question, Way }
import ./rules/runs { Run }
import ./rules/statements { Statement }
import ./rules/tickets { Ticket }
import ./rules/volume { Percent }
import ./rules/words { Words }
import ./sample

const storage_key = "ticket-book"

var sample_book = sample.book(calendar.today)

// The area :unsent outlasts a browser that crashes just after a sale.
live saved = storage.slot(storage_key, @sample_book, area: :unsent, shows_notice: false)

pub live book = @saved.value
pub live is_unsaved = @saved.has_failed

// A saved book is damaged if it can't be read, or breaks a rule. `book` is then the samples.
pub live is_damaged = @saved.is_unreadable

// Every change but replacing the book comes through here. The samples only stand in for a damaged
// book, and a change to them would be saved in its place.
fn change<R: Owned>(attempt: Attempt, make_change: pure fn(edit Book) -> R fails Refusal) -> R {
  @saved.read_again()
  if @is_damaged { fail Refusal.book_is_damaged(attempt) }
  @saved.change(book => make_change(edit book))
}

// A tab may still be showing an example, if it hasn't heard that a real book has taken over.
pub fn issue_after(previous: Ticket?, run: Run, is_made_up: Bool) -> Int {
  change(:issue, book => {
    if is_made_up and not book.is_practice { fail Refusal.made_up_run }
    book.issue_after(previous, run)
  })
}

pub fn void(shown: ShownTicket, reason: Words) {
  change(:void, book => answers.void(edit book, shown, reason))
}

pub fn correct_sediment(shown: ShownTicket, sediment: Percent, reason: Words) {
  change(:correct, book => answers.correct_sediment(edit book, shown, sediment, reason))
}

pub fn close_month(close: Close, agreed: Statement) {
  today = calendar.today
  change(:close, book => answers.close_month(edit book, close, agreed, today))
}

pub fn reopen_month(shown: Statement, reason: Words) {
  change(:reopen, book => answers.reopen_month(edit book, shown, reason))
}

// Returns the book with any change that this tab has missed, or none if it's damaged.
pub fn read_afresh() -> Book? {
  @saved.read_again()
  if @is_damaged { none } else { @book }
}

pub fn saved_text() -> Text { Storage.get(:unsent, storage_key) else "" }

pub action start_over(fresh: Book) {
  skip if running

  await replace_after_asking(:start_over, fresh)
}

pub action load_backup(file: File) {
  skip if running

  // Nothing is saved on the way, so a file that's refused or declined changes nothing.
  claim never uses Storage.set except [overwrite]

  bytes = await Files.read_bytes(file) else {
    toasts.show("That file couldn't be read, so nothing has changed.", kind: :error)
    return
  }

  loaded = backup.book_in(bytes) else {
    problem = "That file is damaged, breaks a rule or isn't a ticket book, so nothing has changed."
    toasts.show(problem, kind: :error)
    return
  }

  await replace_after_asking(:load_backup, loaded)
}

fn replace_after_asking(way: Way, fresh: Book) {
  var is_repeated = false
  loop {
    held = read_held()
    Question { title, detail, accept } = replacing.question(way, held.book, fresh, is_repeated)
    is_agreed = await dialog.confirm(title, detail: detail, accept: accept, is_destructive: true)
    if not is_agreed or overwrite(held, fresh) { return }
    is_repeated = true
  }
}

// What would be lost by replacing the book. Damaged books can only be told apart by their text.
data Held { book: Book?, damaged_text: Text = "" }

fn read_held() -> Held {
  readable = read_afresh() else return Held { book: none, damaged_text: saved_text() }
  Held { book: readable }
}

// Returns false if another tab has changed the book since it was asked about, in which case the
// question has to be put again. A claim in app.stet proves that this is only called after a yes.
fn overwrite(asked_about: Held, fresh: Book) -> Bool {
  if read_held() != asked_about { return false }
  @saved.set(fresh)
  if not @is_damaged { return true }

  // The slot only saves over a damaged book if it has room to keep a copy.
  _ = Storage.set(:unsent, storage_key, none)
  @saved.set(fresh)
  true
}
