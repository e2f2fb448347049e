import test_tabs { css, open_tab }
import ../rules/fixtures
import ./steps

with test_tabs

test "the months are listed with what each sold and produced, the newest first" {
  tab = open_tab("/")
  steps.store_closes(tab, [fixtures.january_close])
  tab.click("Months")
  expect tab.texts(css("tbody tr")) == [
    "March 2027 Not closed 0.00",
    "February 2027 Not closed 889.12",
    "January 2027 Closed 348.85 521.35",
  ]
  tab.click("February 2027")
  expect tab.texts(css("h1")) == ["Statement for February 2027"]
}

test "any month up to this one can be opened, though it has no tickets" {
  tab = open_tab("/months")
  (month, year, heading) = each(
    ("December", "1999", "Statement for December 1999"),
    ("March", "2027", "Statement for March 2027"),
    ("April", "2027", "April 2027 hasn't begun"),
  )
  tab.type("Another month", month)
  tab.type("Year", year)
  tab.click("Open its statement")
  expect tab.texts(css("h1")) == [heading]
}

test "the months stay in order across the turn of a year" {
  tab = open_tab("/")
  steps.issue_the_example_load(tab, "2026-12-31")
  tab.click("Months")
  expect tab.texts(css("tbody a"))
    == ["March 2027", "February 2027", "January 2027", "December 2026"]
}
