// What a closed month does to the form and to its tickets.
import test_tabs { css, open_tab }
import time
import ../rules/fixtures { february_close, january_close }
import ../rules/months
import ./steps { february_lock, issue_the_example_load, saved_book, statements, store_closes }

with test_tabs

test "no load is issued with a date in or before a closed month" {
  tab = open_tab("/")
  store_closes(tab, [january_close, february_close])
  before = saved_book(tab)
  issue_the_example_load(tab, each("2027-02-28", "2026-12-31"))
  expect tab.texts(css("#problem-day")) == [february_lock] and tab.is_focused("Date")

  steps.reject_the_load(tab)
  tab.click("Issue ticket")
  expect tab.texts(css(".problem")) == [february_lock]
  expect saved_book(tab) == before
}

test "a month before the first closed one is locked too" {
  tab = open_tab("/")
  store_closes(tab, [february_close])
  issue_the_example_load(tab, "2027-01-31")
  expect tab.texts(css("#problem-day")) == [february_lock] and tab.address() == "/"
}

test "every ticket in or before a closed month says why it can't be voided" {
  tab = open_tab("/tickets/{each(1001, 1005, 1007, 1009)}")
  expect not tab.is_visible(february_lock)
  store_closes(tab, [january_close, february_close])
  expect tab.is_visible(february_lock) and not tab.is_visible("Void this ticket")
}

test "a ticket after the closed months follows their last, and can be voided" {
  tab = open_tab("/")
  store_closes(tab, [january_close, february_close])
  closed = statements(tab)
  issue_the_example_load(tab, "2027-03-01")
  expect tab.address() == "/tickets/1010" and tab.texts(css(".figure")).last() == "154.63"
  expect tab.has_text(css(".comparisons"), "1 ft 4½ in → 12 ft 7¼ in")
  expect statements(tab) == closed
  tab.visit("/tickets/1010")
  steps.void_this_ticket(tab, "A slip")
  expect tab.is_visible(css(".stamp-void"))

  tab.click("ticket 1009")
  expect tab.is_visible(february_lock) and not tab.is_visible("Void this ticket")
  expect statements(tab) == closed
}

test "a tab that missed a close can't issue a ticket in that month" {
  tab = open_tab("/")
  store_closes(tab, [january_close, february_close], is_heard: false)
  issue_the_example_load(tab, "2027-02-28")
  expect tab.has_text(css(".toast"), february_lock)
  expect tab.texts(css("#problem-day")) == [february_lock]
  expect steps.total_sold(tab) == "1,237.97"
}

test "a void that was begun before a close is refused" {
  tab = open_tab("/tickets/1009")
  steps.begin_a_void(tab, "A slip")
  store_closes(tab, [january_close, february_close], is_heard: each(true, false))
  tab.click("Void it")
  expect tab.has_text(css("dialog"), february_lock)
  tab.click("Keep it")
  expect steps.total_sold(tab) == "1,237.97"
}

test "a month that was closed by a clock that ran ahead has its statement, and locks today" {
  var book = fixtures.samples_with([])
  april = months.Close { ..january_close, month: time.YearMonth { year: 2027, month: 4 } }
  book.close_month(april, time.Date { year: 2027, month: 5, day: 1 })
  tab = open_tab("/")
  steps.store_book(tab, book)
  expect tab.has_text(css("#problem-day"), "April 2027 is closed")
  steps.open_month(tab, "April 2027")
  expect tab.is_visible("Reopen this month")
}
