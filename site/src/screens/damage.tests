// What the page says while the saved book is damaged, and the samples stand in for it.
import json
import test_tabs { BrowserTab, css, open_tab }
import ../rules/fixtures { book_of, first_load }
import ./steps { asks, practice_notice }

with test_tabs

fn misnumbered_book() -> Text { json.encode(book_of([first_load])).replace("1001", "1003") }

test "a damaged real book isn't called a practice book, and starting over says what it erases" {
  tab = open_tab("/tickets/1001")
  tab.store(:unsent, "ticket-book", misnumbered_book())
  expect not tab.is_visible(practice_notice) and not tab.is_visible("Start an empty book")
  expect tab.has_text(css(".paper header"), steps.practice_mark)

  tab.click("Ticket book")
  tab.click("Start over")
  tab.click("With an empty book")
  expect asks(tab, "Erase the damaged book?")
  expect asks(tab, "Starting over erases the damaged book, so download it first.")
  tab.click("Cancel")
  tab.click("Download the damaged book")
  expect tab.downloads().map(file => file.text()) == [misnumbered_book()]

  steps.start_over_with_the_samples(tab)
  expect tab.is_visible(practice_notice) and tab.is_visible("Start an empty book")
}
