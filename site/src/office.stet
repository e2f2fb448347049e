// Keeps the ticket book in the browser, and the same in every tab.
import storage
import widgets/dialog
import ./calendar
import ./rules/runs { Run }
import ./rules/seals { Words }
import ./rules/tickets { Book, Ticket }
import ./sample

var sample_book = sample.book(calendar.today)

// The area :unsent outlasts a browser that crashes just after a sale.
live saved = storage.slot("ticket-book", @sample_book, area: :unsent, shows_notice: false)

pub live book = @saved.value
pub live is_sample = @saved.found is none
pub live is_unreadable = @saved.is_unreadable
pub live is_unsaved = @saved.has_failed

pub fn issue_after(previous: Ticket?, run: Run) -> Int {
  @saved.change(book => book.issue_after(previous, run))
}

pub fn void(number: Int, reason: Words) -> Bool { @saved.change(book => book.void(number, reason)) }

pub action start_over(fresh: Book) {
  skip if running

  question = "Erase every ticket in this book?"
  detail = "This can't be undone. Print or download whatever you need first."
  if await dialog.confirm(question, detail: detail, accept: "Erase", is_destructive: true) {
    overwrite(fresh)
  }
}

pub fn overwrite(fresh: Book) { @saved.set(fresh) }
