// Dates before 2000, which a two-digit year gives.
import json
import test_tabs { BrowserTab, css, open_tab }
import ../rules/books { Book }
import ../rules/fixtures { book_of, first_load, level_december, with_closes }
import ./loads { empty_book_load, fill_in }
import ./steps { total_sold }

with test_tabs

const too_early = "A ticket can't be dated before January 1, 2000. Check the year."

fn expect_the_date_refused(tab: BrowserTab) {
  tab.click("Issue ticket")
  expect tab.address() == "/" and tab.texts(css("h1"))[0].starts_with("Write run ticket")
  expect tab.texts(css("#problem-day")) == [too_early] and tab.count(css(".problem")) == 1
  expect tab.is_focused("Date") and tab.is_visible("Not issued: 1 entry needs attention.")
}

test "a load that's dated before 2000 is refused, before a reload and after one" {
  tab = open_tab("/")
  steps.store_book(tab, Book())
  fill_in(tab, empty_book_load)
  tab.type("Date", each("0027-02-20", "1027-02-20", "1999-12-31"))
  if each(true, false) { tab.reload() }
  expect_the_date_refused(tab)

  tab.type("Date", "2000-01-01")
  tab.click("Issue ticket")
  expect tab.address() == "/tickets/1001" and total_sold(tab) == "154.88"
}

test "no month before 2000 can be closed, however it's reached" {
  tab = open_tab("/months")
  (year, address) = each(("26", "/months/0026-12"), ("1999", "/months/1999-12"))
  if each(true, false) {
    tab.type("Another month", "December")
    tab.type("Year", year)
    tab.click("Open its statement")
  } else {
    tab.visit(address)
  }

  expect tab.is_visible(
    "December {year} can't be closed, since it's before January 2000. Check the year."
  )
  expect tab.count(css("form")) == 0
}

test "January 2000 can be closed" {
  tab = open_tab("/months/2000-01")
  steps.fill_in_level_gauges(tab)
  tab.click("Close January 2000")
  tab.click("Close it")
  expect tab.texts(css(".stamp")) == ["Closed"]
}

// Has the tab take up a book that an earlier build wrote, from a backup or from its own storage.
fn open_earlier_book(book: Str) -> BrowserTab {
  tab = open_tab("/")
  if each(true, false) {
    steps.load(tab, book)
    tab.click("Replace")
  } else {
    steps.store_text(tab, book)
  }

  tab.reload()
  tab
}

test "an earlier book's ticket in the year 27 is voided, and written again with its date mended" {
  set_time_limit(120s)
  tab = open_earlier_book(json.encode(book_of([first_load])).replace("2027-03-01", "0027-02-20"))
  expect total_sold(tab) == "154.88"
  tab.click("1001")
  steps.void_this_ticket(tab, "Wrong year")
  tab.click("Write it again")
  expect_the_date_refused(tab)

  tab.type("Date", "2027-02-20")
  tab.click("Issue ticket")
  expect tab.address() == "/tickets/1002"
  tab.click("Months")
  expect tab.texts(css("tbody tr")).has("February 2027 Not closed 154.88")
}

test "an earlier book's close in the year 26 can be reopened, which frees December 2026" {
  set_time_limit(120s)
  tab = open_earlier_book(
    json.encode(with_closes(Book(), [level_december])).replace("2026-12", "0026-12")
  )
  steps.reopen(tab, "December 26", "Wrong year")
  expect tab.texts(css(".stamp")) == ["Not closed"] and not tab.is_visible("Close December 26")
  tab.visit("/months/2026-12")
  expect tab.is_visible("Close December 2026")
}
