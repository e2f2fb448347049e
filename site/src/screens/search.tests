// Searching the ticket book.
import test_tabs { BrowserTab, css, open_tab, wait }
import ./steps

with test_tabs

// Returns the numbers of the tickets that are found, the earliest first.
fn search(tab: BrowserTab, typed: Str) -> List<Text> {
  tab.type("Search", typed)
  wait(1s)
  tab.texts(css("tbody a")).sorted()
}

test "a seal is found as it was typed on the form, or without its case, spaces and hyphens" {
  set_time_limit(120s)
  tab = open_tab("/")
  steps.start_an_empty_book(tab)
  for (removed, fitted, driver) in [
    ("48101", "AB-04817", "Bo"),
    ("AB-04817", "AB-04818", "Bo"),
    ("AB-04818", "AB-04819", "Mary-Jo Ortiz"),
  ] {
    tab.click("New ticket")
    steps.fill_in_the_first_load(tab)
    tab.type("Seal removed", removed)
    tab.type("Seal fitted", fitted)
    tab.type("Driver", driver)
    tab.click("Issue ticket")
  }

  tab.click("Ticket book")
  for typed in ["AB-04817", "ab-04817", "AB 04817", "AB04817"] {
    expect search(tab, typed) == ["1001", "1002"]
  }

  expect search(tab, "AB-048") == ["1001", "1002", "1003"]
  expect search(tab, "AB-4817").is_empty() and tab.has_text(css("main"), "No results")
  expect search(tab, "Mary-Jo") == ["1003"]
  expect search(tab, "AB-04818 Mary-Jo") == ["1003"]
}

test "a sample's seal is found with a hyphen that it was never typed with" {
  expect search(open_tab("/tickets"), "48-104") == ["1001", "1004"]
}
