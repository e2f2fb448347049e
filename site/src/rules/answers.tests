import ./fixtures { accepted, book_of, december, first_load, level_december, with_closes }
import ./runs { Run }
import ./seals

test "the same run under the same number is another ticket if it follows another" {
  second = Run { ..first_load, seals: seals.Seals { found: "X", fitted: "Y", explanation: "Cut" } }
  ours = book_of([first_load, second])
  var theirs = book_of([accepted(:south, "48103", "A"), second])
  shown = ShownTicket { ticket: ours.tickets[1], is_practice: false }
  expect void(edit theirs, shown, "A slip") fails Refusal.other_ticket
}

test "a month that was reopened and closed again has another statement, and the refusal says so" {
  var book = with_closes(Book(), [level_december])
  shown = Statement(book, december)
  reopen_month(edit book, shown, "Theirs")
  expect reopen_month(edit book, shown, "Ours") fails Refusal.not_latest_month
  book = with_closes(book, [level_december])
  expect reopen_month(edit book, shown, "Ours") fails Refusal.other_statement
  expect Refusal.other_statement.describe()
    == "Another tab has put a different statement under this month, so nothing was changed."
}

test "a real ticket's question is out of date in a practice book that has the same load" {
  shown = ShownTicket { ticket: book_of([first_load]).tickets[0], is_practice: false }
  var book = book_of([first_load], is_practice: true)
  expect correct_sediment(edit book, shown, 0.90, "Lab") fails Refusal.now_practice
  expect Refusal.now_practice.describe()
    == "Another tab has replaced the real book with a practice one, so nothing was changed."
}
