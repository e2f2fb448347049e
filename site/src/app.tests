// The page as a whole: on a first visit, on a phone, under random use, and with years of tickets.
import test_tabs { css, open_tab }
import ./rules/books { Book }
import ./rules/fixtures
import ./screens/loads { cooling_load, empty_book_load, fill_in }
import ./screens/steps

with test_tabs

test "the example in README.md goes from a first visit to its printed calculation" {
  set_time_limit(120s)
  tab = open_tab("/")
  tab.click("Start an empty book")
  tab.click("Erase")
  fill_in(tab, empty_book_load)
  tab.click("Issue ticket")
  expect tab.is_visible("Print")
  tab.set_printing(true)
  expect tab.texts(css(".paper header")) == ["Run ticket 1001 Accepted"]
  expect tab.texts(css(".worksheet li")) == [
    "Opening barrels 12 × 48 + 7 × 4 + 0 = 604 quarter inches, in table 101 174.78",
    "Opening factor 72 °F, in the correction table 0.9943",
    "Opening barrels at 60 °F 174.78 × 0.9943 173.78",
    "Closing barrels 1 × 48 + 5 × 4 + 0 = 68 quarter inches, in table 101 18.43",
    "Closing factor 68 °F, in the correction table 0.9962",
    "Closing barrels at 60 °F 18.43 × 0.9962 18.36",
    "Gross barrels at 60 °F 173.78 - 18.36 155.42",
    "Sediment and water 155.42 × 0.35% 0.54",
    "Net barrels 155.42 - 0.54 154.88",
  ]
}

test "every screen fits a phone" {
  set_time_limit(120s)
  tab = open_tab("/")
  tab.resize(360, 740)
  fill_in(tab, cooling_load)

  // Ticket 1006 has the longest notes, and the tables have their widest figures at a great depth.
  for address in [
    "/", "/tickets", "/tickets/1006", "/months", "/months/2027-02", "/seals", "/tables?foot=12",
  ] {
    tab.visit(address)
    expect not tab.overflows_horizontally(css("html"))
    expect not tab.overflows_horizontally(css(".card, .paper, .barrels"))
  }
}

test "random use doesn't break the page" {
  set_time_limit(120s)
  tab = open_tab("/")
  fill_in(tab, cooling_load)
  tab.run_random_steps(100)
}

test "a book with a load a day for five years can still be added to, backed up and loaded" {
  set_time_limit(120s)
  var years = Book()
  for serial in 0..1825 {
    _ = years.issue(fixtures.accepted(:middle, years.expected_seal(:middle), "S{serial}"))
  }

  tab = open_tab("/")
  steps.store_book(tab, years)
  fill_in(tab, cooling_load)
  tab.type("Seal removed", "48101")
  tab.click("Issue ticket")
  tab.click("Ticket book")
  tab.click("Save a backup")
  steps.start_an_empty_book(tab)
  tab.add_file("years.json", "application/json", tab.downloads()[0].body)
  tab.type(css("input[type=file]"), "years.json")
  tab.click("Replace")

  // Each of the old loads is 140.31 - 20.22 - 0.48, and the new one is 172.07.
  expect tab.texts(css(".stats dd")) == ["218,460.32", "1826", "0", "0"]
  tab.click("Seal chain")
  expect tab.texts(css(".tag")) == ["48111", "S1824", "48103"]
}
