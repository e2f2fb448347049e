// A question is left open while another tab changes the book.
import json
import test_tabs { BrowserTab, css, open_tab }
import ../rules/books { Book }
import ../rules/fixtures {
  accepted, book_of, december, first_load, january, level_december, samples_with, with_closes,
}
import ../rules/months { Close }
import ../rules/runs { Run }
import ./steps {
  asks, begin_a_correction, begin_a_void, refusal, saved_book, store_book, store_text, total_sold,
  void_this_ticket,
}

with test_tabs

const now_real =
  "Another tab has replaced the practice book with a real one, so nothing was changed."

const other_ticket =
  "Another tab has put a different ticket under this number, so nothing was changed."

// A tab that hasn't heard goes on showing the book that it had.
fn load_elsewhere(tab: BrowserTab, book: Book, is_heard: Bool) {
  if is_heard {
    steps.replace_the_book(open_tab("/"), book)
  } else {
    store_book(tab, book, is_heard: false)
  }
}

test "a correction that was begun on a sample doesn't land on a real ticket" {
  tab = open_tab("/tickets/1001")
  begin_a_correction(tab, "0.90", "Just practising")
  load_elsewhere(tab, book_of([first_load]), each(true, false))
  for _ in 0..2 {
    tab.click("Correct it")
    expect refusal(tab) == [now_real]
  }

  tab.click("Keep it")
  expect not tab.is_visible("Corrected") and total_sold(open_tab("/")) == "154.88"

  steps.correct_this_ticket(tab, "0.90", "Lab report 7731")
  expect tab.is_visible("Corrected") and total_sold(tab) == "154.02"
}

test "a void doesn't land on another load that has the same number" {
  tab = open_tab("/tickets/1001")
  store_book(tab, book_of([Run { ..first_load, driver: "Cy" }]))
  begin_a_void(tab, "A trial")
  load_elsewhere(tab, book_of([first_load]), each(true, false))
  tab.click("Void it")
  expect refusal(tab) == [other_ticket]
  tab.click("Keep it")
  expect total_sold(tab) == "154.88"
}

test "another tab's other work, or its own correction, doesn't stop a correction or a void" {
  set_time_limit(120s)
  (first, second) = (open_tab("/tickets/1004"), open_tab("/tickets/1004"))
  begin_a_correction(first, "0.55", "Ours")
  steps.correct_this_ticket(second, "0.60", "Theirs")
  second.visit("/tickets/1008")
  void_this_ticket(second, "A slip")
  expect asks(first, "It now has 0.60%.")
  first.click("Correct it")
  expect first.texts(css(".figure")).last() == "175.57" and total_sold(first) == "1,060.98"

  for tab in [first, second] { tab.visit("/tickets/1009") }
  begin_a_void(first, "Wrong tank")
  steps.correct_this_ticket(second, "0.50", "Theirs")
  first.click("Void it")
  expect total_sold(first) == "884.30"
}

test "a reopening that was begun in a practice book doesn't land on a real month" {
  set_time_limit(120s)
  tab = open_tab("/")
  store_book(tab, samples_with([level_december]))
  steps.begin_to_reopen(tab, "December 2026", "Just practising")
  load_elsewhere(tab, with_closes(Book(), [level_december]), each(true, false))
  tab.click("Reopen it")
  expect refusal(tab) == [now_real]
  tab.click("Keep it")
  expect tab.texts(css(".stamp")) == ["Closed"]

  steps.reopen(tab, "December 2026", "Wrong gauge")
  steps.close(tab, "December 2026")
  expect tab.texts(css(".revision, .note")) == ["Revision 2", "For revision 2: Wrong gauge"]
}

test "a yes to erasing the samples doesn't erase a real book" {
  tab = open_tab("/")
  tab.click("Start an empty book")
  first_question = tab.texts(css("dialog"))[0]
  load_elsewhere(tab, book_of([first_load]), each(true, false))
  tab.click("Erase")
  expect total_sold(open_tab("/")) == "154.88"
  expect first_question.contains("This book has 9 tickets, and is a practice book.")
  expect asks(tab, "Another tab changed the book, so it wasn't erased.")
  expect asks(tab, "This book has 1 ticket, and is a real book.")
  tab.click("Cancel")
  expect total_sold(tab) == "154.88"
}

test "starting over asks again after another tab's ticket, void or correction" {
  set_time_limit(120s)
  (tab, other) = (open_tab("/"), open_tab("/tickets/1009"))
  tab.click("Start an empty book")
  (work, count, total) =
    each(("issue", 10, "1,392.60"), ("void", 9, "1,061.29"), ("correct", 9, "1,237.61"))
  match work {
    "issue" => steps.issue_the_example_load(other, "2027-03-01")
    "void" => void_this_ticket(other, "A slip")
    else => steps.correct_this_ticket(other, "0.50", "Lab report 7731")
  }

  tab.click("Erase")
  expect total_sold(other) == total and asks(tab, "This book has {count} tickets")
  tab.click("Erase")
  expect total_sold(other) == "0.00"
}

test "a double click isn't a yes to erasing a book that has changed" {
  tab = open_tab("/")
  tab.click("Start an empty book")
  store_book(tab, book_of([first_load]))
  tab.double_click("Erase")
  expect total_sold(open_tab("/")) == "154.88" and asks(tab, "This book has 1 ticket")
}

table Question | address: Str      | yes: Str {
  correct      | "/tickets/1003"   | "Correct it"
  void         | "/tickets/1003"   | "Void it"
  reopen       | "/months/2026-12" | "Reopen it"
  close        | "/months/2027-01" | "Close it"
  erase        | "/tickets"        | "Erase"
  load         | "/tickets"        | "Replace"
}

// One way for another tab's book to differ, and whether that touches ticket 1003 as it was first
// written, December's statement or January's.
table Difference  | in_ticket: Bool | in_december: Bool | in_january: Bool {
  nothing         | false           | false             | false
  kind_of_book    | true            | true              | true
  its_driver      | true            | false             | false
  its_correction  | false           | false             | false
  another_ticket  | false           | false             | false
  december_sale   | false           | true              | false
  december_gauge  | false           | true              | false
  december_reason | false           | true              | false
  january_sale    | false           | false             | true
}

// December is closed, January has its gauges ready to be, and ticket 1003 is in March.
fn book_with(difference: Difference, is_practice: Bool) -> Book {
  var in_december = Run { ..accepted(:south, "48103", "A"), day: december.last_day() }
  var in_january = Run { ..accepted(:middle, "48102", "B"), day: january.last_day() }
  var in_march: Run = first_load
  var close: Close = level_december
  match difference {
    :december_sale => in_december.sediment = 0.90
    :january_sale => in_january.sediment = 0.90
    :its_driver => in_march.driver = "Cy"
    :december_gauge => close.opening = fixtures.start_of_january
    else => {}
  }

  var book = book_of(
    [in_december, in_january, in_march],
    is_practice: is_practice != (difference == :kind_of_book),
  )
  book = with_closes(book, [close])
  book.reopen_month(december, if difference == :december_reason { "Theirs" } else { "Ours" })
  book = with_closes(book, [close, Close { ..level_december, month: january }])
  book.reopen_month(january, "A slip")
  if difference == :its_correction { book.correct_sediment(1003, 0.50, "Theirs") }
  if difference == :another_ticket { _ = book.issue(accepted(:south, "A", "C")) }
  book
}

// Opens a tab on this saved book, and leaves the question open in it.
fn ask(question: Question, saved: Str) -> BrowserTab {
  tab = open_tab(question.address)
  store_text(tab, saved)
  match question {
    :correct => begin_a_correction(tab, "0.90", "Lab report 7731")
    :void => begin_a_void(tab, "A slip")
    :reopen => steps.begin_to_reopen(tab, "December 2026", "A slip")
    :close => tab.click("Close January 2027")
    :erase => steps.begin_to_start_over(tab)
    :load => steps.load(tab, `{"tickets":[]}`)
  }

  tab
}

test "any yes changes the book just when what it was asked about is as it was" {
  set_time_limit(120s)
  (question, difference) = (each(Question.all), each(Difference.all))
  is_practice = difference == :kind_of_book and each(false, true)
  tab = ask(question, json.encode(book_with(:nothing, is_practice)))

  store_book(tab, book_with(difference, is_practice), is_heard: each(true, false))
  theirs = saved_book(tab)
  tab.click(question.yes)
  is_out_of_date = match question {
    :correct | :void => difference.in_ticket
    :reopen => difference.in_december
    :close => difference.in_january
    :erase | :load => difference != :nothing
  }

  // A yes that isn't taken leaves a dialog, which says why or asks again.
  expect (saved_book(tab) == theirs) == is_out_of_date
  expect tab.is_visible(css("dialog")) == is_out_of_date
}

test "a yes replaces a damaged book only if it's the one that was asked about" {
  set_time_limit(120s)
  books: List<Text> = [steps.damaged_book, `{"tickets":[7]}`, json.encode(book_of([first_load]))]
  (ours, theirs) = (each(books), each(books))
  question = each(Question.erase, Question.load)
  tab = ask(question, ours)
  store_text(tab, theirs, is_heard: each(true, false))
  tab.click(question.yes)
  expect (saved_book(tab) == theirs) == (ours != theirs)
}
