// How a practice book is told from a real one.
import test_tabs { BrowserTab, css, open_tab }
import ./loads { example_load, fill_in, odd_load }
import ./steps

with test_tabs

test "the samples are still a practice book after a ticket is added" {
  tab = open_tab("/")
  fill_in(tab, example_load)
  tab.click("Issue ticket")
  tab.reload()
  for screen in ["New ticket", "Ticket book", "Months", "Seal chain", "Tables"] {
    tab.click(screen)
    expect tab.is_visible(steps.practice_notice)
  }

  for number in [1001, 1010] {
    tab.visit("/tickets/{number}")
    tab.set_printing(true)
    expect tab.has_text(css(".paper header"), steps.practice_mark)
  }
}

test "a practice book gives way to a real one from any screen, after a yes" {
  tab = open_tab("/seals")
  for (answer, is_practice) in [("Cancel", true), ("Erase", false)] {
    tab.click("Start an empty book")
    expect tab.is_visible("Erase every ticket in this book?")
    tab.click(answer)
    tab.reload()
    expect tab.is_visible(steps.practice_notice) == is_practice
  }

  expect steps.total_sold(tab) == "0.00"
}

test "a practice book's totals and seals aren't printed without the notice" {
  tab = open_tab(each("/tickets", "/months", "/seals"))
  tab.set_printing(true)
  expect tab.is_visible(steps.practice_notice) and not tab.is_visible("Start an empty book")
}

type Beginning = first_visit | samples_again | empty

// Reads every screen, a ticket and the spreadsheet.
fn expect_marks(tab: BrowserTab, is_practice: Bool) {
  for address in steps.screens {
    tab.visit(address)
    expect tab.is_visible(steps.practice_notice) == is_practice
    expect tab.is_visible("Start an empty book") == is_practice
    expect tab.screen().lower_ascii().contains("practice") == is_practice
  }

  tab.visit("/")
  expect tab.is_visible("Try an example") == is_practice
  tab.click("Ticket book")
  expect tab.is_visible(steps.practice_notice) == is_practice
  tab.click("Download CSV")
  sheet = tab.downloads().last() else panic("nothing was downloaded")
  expect sheet.name.contains("practice") == is_practice
  expect sheet.text().lines()[1..].all(row => row.contains(steps.practice_mark) == is_practice)

  tab.click(css("tbody tr:first-child a"))
  expect tab.has_text(css(".paper header"), steps.practice_mark) == is_practice
}

test "all that a book shows is marked as practice just when it began with the samples" {
  set_time_limit(120s)
  tab = open_tab("/")
  beginning = each(Beginning.all)
  if beginning != :first_visit { steps.start_an_empty_book(tab) }
  if beginning == :samples_again { steps.start_over_with_the_samples(tab) }

  tab.click("New ticket")
  fill_in(tab, odd_load)
  is_practice = beginning != :empty
  for is_rejected in [false, true] {
    if is_rejected { steps.reject_the_load(tab) }
    tab.click("Issue ticket")
    expect tab.has_text(css(".paper header"), steps.practice_mark) == is_practice
    steps.void_this_ticket(tab, "A slip")
    expect tab.has_text(css(".paper header"), steps.practice_mark) == is_practice
    tab.click("Write it again")
  }

  expect_marks(tab, is_practice)
}
