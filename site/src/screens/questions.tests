// A question is left open while another tab changes the book.
import test_tabs { BrowserTab, css, open_tab }
import ../rules/fixtures { book_of, first_load, level_december, samples_with, with_closes }
import ../rules/runs { Run }
import ../rules/tickets { Book }
import ./steps { asks, begin_a_correction, begin_a_void, refusal, store_book, total_sold }

with test_tabs

const now_real =
  "Another tab has replaced the practice book with a real one, so nothing was changed."

const other_ticket =
  "Another tab has put a different ticket under this number, so nothing was changed."

// A tab that hasn't heard goes on showing the book that it had.
fn load_elsewhere(tab: BrowserTab, book: Book, is_heard: Bool) {
  if is_heard {
    steps.replace_the_book(open_tab("/"), book)
  } else {
    store_book(tab, book, is_heard: false)
  }
}

test "a correction that was begun on a sample doesn't land on a real ticket" {
  tab = open_tab("/tickets/1001")
  begin_a_correction(tab, "0.90", "Just practising")
  load_elsewhere(tab, book_of([first_load]), each(true, false))
  for _ in 0..2 {
    tab.click("Correct it")
    expect refusal(tab) == [now_real]
  }

  tab.click("Keep it")
  expect not tab.is_visible("Corrected") and total_sold(open_tab("/")) == "154.88"

  steps.correct_this_ticket(tab, "0.90", "Lab report 7731")
  expect tab.is_visible("Corrected") and total_sold(tab) == "154.02"
}

test "a void doesn't land on another load that has the same number" {
  tab = open_tab("/tickets/1001")
  store_book(tab, book_of([Run { ..first_load, driver: "Cy" }]))
  begin_a_void(tab, "A trial")
  load_elsewhere(tab, book_of([first_load]), each(true, false))
  tab.click("Void it")
  expect refusal(tab) == [other_ticket]
  tab.click("Keep it")
  expect total_sold(tab) == "154.88"
}

test "another tab's other work, or its own correction, doesn't stop a correction or a void" {
  set_time_limit(120s)
  (first, second) = (open_tab("/tickets/1004"), open_tab("/tickets/1004"))
  begin_a_correction(first, "0.55", "Ours")
  steps.correct_this_ticket(second, "0.60", "Theirs")
  second.visit("/tickets/1008")
  steps.void_this_ticket(second, "A slip")
  expect asks(first, "It now has 0.60%.")
  first.click("Correct it")
  expect first.texts(css(".figure")).last() == "175.57" and total_sold(first) == "1,060.98"

  for tab in [first, second] { tab.visit("/tickets/1009") }
  begin_a_void(first, "Wrong tank")
  steps.correct_this_ticket(second, "0.50", "Theirs")
  first.click("Void it")
  expect total_sold(first) == "884.30"
}

test "a reopening that was begun in a practice book doesn't land on a real month" {
  set_time_limit(120s)
  tab = open_tab("/")
  store_book(tab, samples_with([level_december]))
  steps.begin_to_reopen(tab, "December 2026", "Just practising")
  load_elsewhere(tab, with_closes(Book(), [level_december]), each(true, false))
  tab.click("Reopen it")
  expect refusal(tab) == [now_real]
  tab.click("Keep it")
  expect tab.texts(css(".stamp")) == ["Closed"]

  steps.reopen(tab, "December 2026", "Wrong gauge")
  steps.close(tab, "December 2026")
  expect tab.texts(css(".revision, .note")) == ["Revision 2", "For revision 2: Wrong gauge"]
}

test "a yes to erasing the samples doesn't erase a real book" {
  tab = open_tab("/")
  tab.click("Start an empty book")
  first_question = tab.texts(css("dialog"))[0]
  load_elsewhere(tab, book_of([first_load]), each(true, false))
  tab.click("Erase")
  expect total_sold(open_tab("/")) == "154.88"
  expect first_question.contains("This book has 9 tickets, and is a practice book.")
  expect asks(tab, "Another tab changed the book, so it wasn't erased.")
  expect asks(tab, "This book has 1 ticket, and is a real book.")
  tab.click("Cancel")
  expect total_sold(tab) == "154.88"
}

test "starting over asks again after another tab's ticket, void or correction" {
  set_time_limit(120s)
  (tab, other) = (open_tab("/"), open_tab("/tickets/1009"))
  tab.click("Start an empty book")
  (work, count, total) =
    each(("issue", 10, "1,392.60"), ("void", 9, "1,061.29"), ("correct", 9, "1,237.61"))
  match work {
    "issue" => steps.issue_the_ordinary_load(other, "2027-03-01")
    "void" => steps.void_this_ticket(other, "A slip")
    else => steps.correct_this_ticket(other, "0.50", "Lab report 7731")
  }

  tab.click("Erase")
  expect total_sold(other) == total and asks(tab, "This book has {count} tickets")
  tab.click("Erase")
  expect total_sold(other) == "0.00"
}

test "a double click isn't a yes to erasing a book that has changed" {
  tab = open_tab("/")
  tab.click("Start an empty book")
  store_book(tab, book_of([first_load]))
  tab.double_click("Erase")
  expect total_sold(open_tab("/")) == "154.88" and asks(tab, "This book has 1 ticket")
}
