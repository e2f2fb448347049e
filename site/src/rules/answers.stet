// A question can stay open while another tab changes the book, or replaces it. So a yes comes with
// what it was asked about, and is only taken if the book still has that.
import time { Date }
import ./books { Book }
import ./months { Close }
import ./refusals { Refusal }
import ./statements { Statement }
import ./tickets { Ticket }
import ./volume { Percent }
import ./words { Words }

// A ticket as it was shown when the question was put.
pub data ShownTicket { ticket: Ticket, is_practice: Bool }

// Whether this is the ticket that was shown, whatever void or corrections it has had since.
spec fn ShownTicket.is_still(self, book: Book, ticket: Ticket) -> Bool {
  book.is_practice == @is_practice
    and Ticket { ..ticket, void_reason: none, corrections: [] }
      == Ticket { ..@ticket, void_reason: none, corrections: [] }
}

spec fn changes_only(shown: ShownTicket, was: Book, now: Book) -> Bool {
  now.months == was.months
    and now.tickets.size == was.tickets.size
    and every at in 0..was.tickets.size {
      now.tickets[at] == was.tickets[at] or shown.is_still(was, was.tickets[at])
    }
}

pub fn void(edit book: Book, shown: ShownTicket, reason: Words) {
  claim changes_only(shown, old book, book)
  claim if fails { book == old book }
  claim succeeds == any ticket in (old book).tickets {
    shown.is_still(old book, ticket) and (old book).can_void(ticket.number)
  }

  check_ticket(book, shown)
  book.void(shown.ticket.number, reason)
}

pub fn correct_sediment(edit book: Book, shown: ShownTicket, sediment: Percent, reason: Words) {
  claim changes_only(shown, old book, book)
  claim if fails { identical(book, old book) }
  claim succeeds == any ticket in (old book).tickets {
    shown.is_still(old book, ticket) and (old book).can_correct(ticket, sediment)
  }

  check_ticket(book, shown)
  book.correct_sediment(shown.ticket.number, sediment, reason)
}

pub fn close_month(edit book: Book, close: Close, agreed: Statement, today: Date) {
  claim if succeeds { Statement(book, close.month) == agreed } else { identical(book, old book) }

  if statements.preview(book, close) != agreed { fail Refusal.other_figures }
  book.close_month(close, today)
}

pub fn reopen_month(edit book: Book, shown: Statement, reason: Words) {
  spec is_still =
    (old book).is_practice == shown.is_practice and Statement(old book, shown.month) == shown
  claim succeeds == (is_still and (old book).months.can_reopen(shown.month))
  claim if fails { book == old book }
  claim book.tickets == (old book).tickets
  claim if succeeds {
    (old book).months.close_of(shown.month) is some(undone)
      and book.months.closed + [undone] == (old book).months.closed
  }

  check_kind(book, shown.is_practice)
  if not book.months.can_reopen(shown.month) { fail Refusal.not_latest_month }
  if Statement(book, shown.month) != shown { fail Refusal.other_statement }
  book.reopen_month(shown.month, reason)
}

fn check_ticket(book: Book, shown: ShownTicket) {
  check_kind(book, shown.is_practice)

  // The book has its own refusal for a number that it doesn't have.
  ticket = book.ticket(shown.ticket.number) else return
  if ticket.run != shown.ticket.run or ticket.follows != shown.ticket.follows {
    fail Refusal.other_ticket
  }
}

fn check_kind(book: Book, was_practice: Bool) {
  if was_practice and not book.is_practice { fail Refusal.now_real }
  if book.is_practice and not was_practice { fail Refusal.now_practice }
}
