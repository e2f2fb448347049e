import json
import test_tabs { BrowserTab, TabStorageArea, css, open_tab }
import ./rules/books { Book }
import ./rules/fixtures
import ./screens/loads { cooling_load, example_load, fill_in, odd_load }
import ./screens/steps {
  begin_to_start_over, damage_the_book, damaged_book, saved_book, start_an_empty_book,
  start_over_with_the_samples, void_this_ticket,
}

with test_tabs

test "the book is erased only after asking, and an empty one can be used" {
  tab = open_tab("/tickets")
  for (answer, total) in [("Cancel", "1,237.97"), ("Erase", "0.00")] {
    begin_to_start_over(tab)
    tab.click(answer)
    tab.reload()
    expect tab.texts(css(".stats dd"))[0] == total
  }

  expect tab.is_visible("No tickets have been written yet.")
  tab.click("Seal chain")
  expect tab.texts(css(".tag")) == ["48101", "48102", "48103"]
  tab.click("New ticket")
  fill_in(tab, cooling_load)
  tab.type("Seal removed", "48101")
  tab.click("Issue ticket")
  expect tab.address() == "/tickets/1001"
  expect tab.is_visible("This tank had no earlier ticket to compare with.")

  start_over_with_the_samples(tab)
  expect tab.texts(css(".stats dd"))[0] == "1,237.97"
}

test "the samples are still a practice book after a ticket is added" {
  tab = open_tab("/")
  fill_in(tab, example_load)
  tab.click("Issue ticket")
  tab.reload()
  for screen in ["New ticket", "Ticket book", "Months", "Seal chain", "Tables"] {
    tab.click(screen)
    expect tab.is_visible(steps.practice_notice)
  }

  for number in [1001, 1010] {
    tab.visit("/tickets/{number}")
    tab.set_printing(true)
    expect tab.has_text(css(".paper header"), steps.practice_mark)
  }
}

test "a practice book gives way to a real one from any screen, after a yes" {
  tab = open_tab("/seals")
  for (answer, is_practice) in [("Cancel", true), ("Erase", false)] {
    tab.click("Start an empty book")
    expect tab.is_visible("Erase every ticket in this book?")
    tab.click(answer)
    tab.reload()
    expect tab.is_visible(steps.practice_notice) == is_practice
  }

  expect steps.total_sold(tab) == "0.00"
}

test "a practice book's totals and seals aren't printed without the notice" {
  tab = open_tab(each("/tickets", "/months", "/seals"))
  tab.set_printing(true)
  expect tab.is_visible(steps.practice_notice) and not tab.is_visible("Start an empty book")
}

test "a damaged book is reported, and the samples in its place are marked as practice" {
  tab = open_tab("/tickets/1001")
  damage_the_book(tab)
  tab.reload()
  expect tab.has_text(css(".alert"), "The saved book is damaged")
  expect tab.has_text(css(".paper header"), steps.practice_mark)
}

test "a new ticket doesn't put the samples in place of a damaged book" {
  tab = open_tab("/")
  damage_the_book(tab)
  fill_in(tab, cooling_load)
  tab.click("Issue ticket")
  expect saved_book(tab) == damaged_book
  expect tab.has_text(css(".alert"), "The saved book is damaged")
  expect tab.value("Opening feet") == "14"
}

type Change = accept_a_load | reject_a_load | void_a_ticket | decline_to_start_over

fn make(tab: BrowserTab, change: Change) {
  match change {
    :accept_a_load => tab.click("Issue ticket")
    :reject_a_load => {
      tab.click("Rejected")
      tab.type("Why was it rejected?", "It smelled sour.")
      tab.click("Issue ticket")
    }
    :void_a_ticket => {
      tab.click("ticket 1009")
      void_this_ticket(tab, "A slip")
    }
    :decline_to_start_over => {
      begin_to_start_over(tab)
      tab.click("Cancel")
    }
  }
}

type Beginning = first_visit | samples_again | empty

// Reads every screen, a ticket and the spreadsheet.
fn expect_marks(tab: BrowserTab, is_practice: Bool) {
  for address in [
    "/tickets/1001", "/tickets/12", "/months", "/months/2027-02", "/seals", "/tables", "/nowhere",
    "/",
  ] {
    tab.visit(address)
    expect tab.is_visible(steps.practice_notice) == is_practice
    expect tab.is_visible("Start an empty book") == is_practice
    expect tab.screen().lower_ascii().contains("practice") == is_practice
  }

  expect tab.is_visible("Try an example") == is_practice
  tab.click("Ticket book")
  expect tab.is_visible(steps.practice_notice) == is_practice
  tab.click("Download CSV")
  sheet = tab.downloads().last() else panic("nothing was downloaded")
  expect sheet.name.contains("practice") == is_practice
  expect sheet.text().lines()[1..].all(row => row.contains(steps.practice_mark) == is_practice)

  tab.click(css("tbody tr:first-child a"))
  expect tab.has_text(css(".paper header"), steps.practice_mark) == is_practice
}

test "all that a book shows is marked as practice just when it began with the samples" {
  set_time_limit(120s)
  tab = open_tab("/")
  beginning = each(Beginning.all)
  if beginning != :first_visit { start_an_empty_book(tab) }
  if beginning == :samples_again { start_over_with_the_samples(tab) }

  tab.click("New ticket")
  fill_in(tab, odd_load)
  is_practice = beginning != :empty
  for change in [Change.accept_a_load, Change.reject_a_load] {
    make(tab, change)
    expect tab.has_text(css(".paper header"), steps.practice_mark) == is_practice
    void_this_ticket(tab, "A slip")
    expect tab.has_text(css(".paper header"), steps.practice_mark) == is_practice
    tab.click("Write it again")
  }

  expect_marks(tab, is_practice)
}

test "without a yes, nothing is saved over a book that can't be read" {
  set_time_limit(120s)
  var book = Book()
  _ = book.issue(fixtures.accepted(:north, "48101", "A"))
  saved = json.encode(book)
  damaged = each(saved.first_bytes(50), saved.replace("0.40", "1.40"))

  tab = open_tab("/")
  fill_in(tab, cooling_load)
  steps.store_text(tab, damaged, is_heard: each(true, false))
  change = each(Change.all)
  always(() => saved_book(tab) == damaged, () => make(tab, change))
}

test "a damaged book can be downloaded, and after starting over the form can be issued" {
  tab = open_tab("/")
  damage_the_book(tab)
  fill_in(tab, cooling_load)
  tab.type("Seal removed", "48101")
  tab.type("Why does the seal differ?", "These are only samples.")
  make(tab, :accept_a_load)
  expect tab.is_visible("No ticket can be issued while the saved book is damaged.")
  make(tab, :void_a_ticket)
  expect tab.is_visible("No ticket can be voided while the saved book is damaged.")
  tab.click("Keep it")

  is_full = each(false, true)
  tab.set_storage_full(is_full)
  tab.click("Download the damaged book")
  expect tab.downloads().map(file => file.text()) == [damaged_book]
  start_an_empty_book(tab)
  tab.click("New ticket")
  tab.click("Issue ticket")
  expect tab.address() == "/tickets/1001"
  expect tab.count(css(".alert"), showing: "damaged") == 0
  expect tab.count(css(".alert"), showing: "couldn't save") == if is_full { 1 } else { 0 }
}

test "a ticket that couldn't be saved can be printed, and is saved with the next one" {
  tab = open_tab("/")
  tab.set_storage_full(true)
  fill_in(tab, cooling_load)
  tab.click("Issue ticket")
  expect tab.has_text(css(".alert"), "couldn't save the book")
  expect tab.texts(css(".figure")).last() == "172.07"

  tab.set_storage_full(false)
  tab.click("New ticket")
  tab.click("Try an example")
  tab.click("An ordinary load")
  tab.click("Issue ticket")
  tab.visit("/tickets/1010")
  expect tab.texts(css(".figure")).last() == "172.07" and tab.count(css(".alert.danger")) == 0
}

test "the browser asks before it drops a ticket that couldn't be saved" {
  tab = open_tab("/")
  fill_in(tab, cooling_load)
  tab.set_storage_full(true)
  tab.click("Issue ticket")
  tab.reload()
  expect tab.browser_messages() == ["Leave site?"]
}

test "the browser asks before leaving just when that would lose something" {
  set_time_limit(120s)
  tab = open_tab("/")
  tab.set_storage_full(each(false, true))
  match each("readings", "a void", "a ticket") {
    "readings" => fill_in(tab, cooling_load)
    "a void" => make(tab, :void_a_ticket)
    else => {
      fill_in(tab, cooling_load)
      make(tab, :accept_a_load)
    }
  }

  // Moving about the page loses nothing, and is never held up.
  tab.click("Seal chain")
  tab.click("New ticket")
  tab.back()
  expect tab.address() == "/seals" and tab.browser_messages().is_empty()

  tab.forward()
  shown = tab.texts(css("h1, form, aside"))
  tab.reload()
  is_lost = tab.texts(css("h1, form, aside")) != shown
  expect tab.browser_messages() == if is_lost { ["Leave site?"] } else { List<Text>() }
}

// A browser that's killed forgets its last minute of saves, other than those in :unsent.
fn crash_after(tab: BrowserTab, last_minute: fn()) {
  on_disk = Map.of(tab.stored_keys(:local), key => (key, tab.stored(:local, key)))
  last_minute()
  for key in tab.stored_keys(:local) {
    tab.store(:local, key, on_disk.get(key) else none, is_heard: false)
  }

  tab.visit("/")
}

test "a crash neither loses readings nor brings back a form that was issued" {
  tab = open_tab("/")
  crash_after(tab, () => fill_in(tab, odd_load))
  expect tab.value("Opening inches") == "3"

  crash_after(tab, () => tab.click("Issue ticket"))
  expect tab.texts(css("h1")) == ["Write run ticket 1011"] and tab.value("Opening inches") == ""
}

test "all that the page saves is in the area that outlasts a crash" {
  tab = open_tab("/")
  always(
    () => TabStorageArea.all.all(area => area == :unsent or tab.stored_keys(area).is_empty()),
    () => {
      fill_in(tab, odd_load)
      tab.click("Issue ticket")
      void_this_ticket(tab, "A slip")
      tab.click("Write it again")
      tab.click("Tank 102")
      tab.click("Rejected")
    },
  )
  expect tab.stored_keys(:unsent) == [steps.book_key, "ticket-draft"]
}

test "a form that an earlier build saved is taken up, and doesn't come back once it's issued" {
  (earlier, tab) = (open_tab("/", browser: "other"), open_tab("/"))
  fill_in(earlier, cooling_load)
  tab.store(:local, "ticket-draft", earlier.stored(:unsent, "ticket-draft"))
  tab.reload()
  tab.type("Remarks, if any", "Finished later")
  tab.click("Issue ticket")
  expect tab.texts(css(".figure")).last() == "172.07"
  tab.visit("/")
  expect tab.value("Opening feet") == ""
}

test "every screen fits a phone" {
  set_time_limit(120s)
  tab = open_tab("/")
  tab.resize(360, 740)
  fill_in(tab, cooling_load)
  for address in [
    "/", "/tickets", "/tickets/1006", "/months", "/months/2027-02", "/seals", "/tables?foot=12",
  ] {
    tab.visit(address)
    expect not tab.overflows_horizontally(css("html"))
    expect not tab.overflows_horizontally(css(".card, .paper, .barrels"))
  }
}

test "random use doesn't break the page" {
  set_time_limit(120s)
  tab = open_tab("/")
  fill_in(tab, cooling_load)
  tab.run_random_steps(100)
}

test "a book with a load a day for five years can still be added to, backed up and loaded" {
  set_time_limit(120s)
  var years = Book()
  for serial in 0..1825 {
    _ = years.issue(fixtures.accepted(:middle, years.expected_seal(:middle), "S{serial}"))
  }

  tab = open_tab("/")
  steps.store_book(tab, years)
  fill_in(tab, cooling_load)
  tab.type("Seal removed", "48101")
  tab.click("Issue ticket")
  tab.click("Ticket book")
  tab.click("Save a backup")
  start_an_empty_book(tab)
  tab.add_file("years.json", "application/json", tab.downloads()[0].body)
  tab.type(css("input[type=file]"), "years.json")
  tab.click("Replace")

  // Each of the old loads is 140.31 - 20.22 - 0.48, and the new one is 172.07.
  expect tab.texts(css(".stats dd")) == ["218,460.32", "1826", "0", "0"]
  tab.click("Seal chain")
  expect tab.texts(css(".tag")) == ["48111", "S1824", "48103"]
}
