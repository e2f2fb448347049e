// Keeps the ticket book in the browser, and the same in every tab.
import storage
import ./calendar
import ./rules/runs { Run }
import ./rules/seals { Words }
import ./sample

var sample_book = sample.book(calendar.today)

// The area :unsent outlasts a browser that crashes just after a sale.
live saved = storage.slot("ticket-book", @sample_book, area: :unsent)

pub live book = @saved.value

pub fn issue(run: Run) -> Int { @saved.change(book => book.issue(run)) }

pub fn void(number: Int, reason: Words) -> Bool { @saved.change(book => book.void(number, reason)) }
