// What the page says and does while the saved book is damaged, and the samples stand in for it.
import json
import test_tabs { BrowserTab, css, open_tab }
import ../rules/fixtures { book_of, february_close, first_load, january_close }
import ./loads { cooling_load, fill_in }
import ./steps {
  asks, begin_to_start_over, damage_the_book, damaged_book, practice_notice, saved_book, store_text,
}

with test_tabs

fn misnumbered_book() -> Text { json.encode(book_of([first_load])).replace("1001", "1003") }

test "a damaged real book isn't called a practice book, and starting over says what it erases" {
  tab = open_tab("/tickets/1001")
  store_text(tab, misnumbered_book())
  expect not tab.is_visible(practice_notice) and not tab.is_visible("Start an empty book")
  expect tab.has_text(css(".paper header"), steps.practice_mark)

  begin_to_start_over(tab)
  expect asks(tab, "Erase the damaged book?")
  expect asks(tab, "Starting over erases the damaged book, so download it first.")
  tab.click("Cancel")
  tab.click("Download the damaged book")
  expect tab.downloads().map(file => file.text()) == [misnumbered_book()]

  steps.start_over_with_the_samples(tab)
  expect tab.is_visible(practice_notice) and tab.is_visible("Start an empty book")
}

test "no screen takes the samples for the damaged book, or prints them without saying what they are" {
  set_time_limit(120s)
  tab = open_tab(each(steps.screens))
  store_text(tab, misnumbered_book())
  if each(false, true) { tab.reload() }
  expect not tab.screen().contains("practice book") and not tab.is_visible("Start an empty book")
  expect tab.is_visible("Download the damaged book")

  tab.set_printing(true)
  printed = tab.screen()
  is_marked = printed.contains(steps.practice_mark) or printed.contains(steps.practice_statement)
  expect printed.contains("the sample tickets are shown in its place") == not is_marked
  expect not printed.contains("practice book") and not tab.is_visible("Download the damaged book")
}

type Way = notice | empty_book | samples | backup

fn begin_to_replace(tab: BrowserTab, way: Way) {
  match way {
    :notice => tab.click("Start an empty book")
    :backup => steps.load(tab, `{"tickets":[]}`)
    :empty_book => begin_to_start_over(tab)
    :samples => begin_to_start_over(tab, choice: "With the sample tickets")
  }
}

test "however the book is replaced, a damaged one only goes after a question that says it's damaged" {
  set_time_limit(120s)
  tab = open_tab("/tickets")
  (way, is_asked_first) = (each(Way.all), each(false, true))
  yes = if way == :backup { "Replace" } else { "Erase" }
  damaged = each(misnumbered_book(), misnumbered_book().first_bytes(50))
  if is_asked_first { begin_to_replace(tab, way) }

  // The notice is only there to be pressed in a tab that hasn't heard of the damage.
  is_heard = (is_asked_first or way != :notice) and each(true, false)
  store_text(tab, damaged, is_heard: is_heard)
  if is_asked_first { tab.click(yes) } else { begin_to_replace(tab, way) }
  expect saved_book(tab) == damaged
  expect asks(tab, "damaged") and not asks(tab, "9 tickets")
  tab.click(yes)
  expect not tab.is_visible("Download the damaged book")
}

test "a damaged book is reported, and the samples in its place are marked as practice" {
  tab = open_tab("/tickets/1001")
  damage_the_book(tab)
  tab.reload()
  expect tab.has_text(css(".alert"), "The saved book is damaged")
  expect tab.has_text(css(".paper header"), steps.practice_mark)
}

test "a new ticket doesn't put the samples in place of a damaged book" {
  tab = open_tab("/")
  damage_the_book(tab)
  fill_in(tab, cooling_load)
  tab.click("Issue ticket")
  expect saved_book(tab) == damaged_book
  expect tab.has_text(css(".alert"), "The saved book is damaged")
  expect tab.value("Opening feet") == "14"
}

type Change = accept_a_load | reject_a_load | void_a_ticket | decline_to_start_over

fn make(tab: BrowserTab, change: Change) {
  match change {
    :accept_a_load => tab.click("Issue ticket")
    :reject_a_load => {
      steps.reject_the_load(tab)
      tab.click("Issue ticket")
    }
    :void_a_ticket => {
      tab.click("ticket 1009")
      steps.void_this_ticket(tab, "A slip")
    }
    :decline_to_start_over => {
      begin_to_start_over(tab)
      tab.click("Cancel")
    }
  }
}

test "without a yes, nothing is saved over a book that can't be read" {
  set_time_limit(120s)
  saved = json.encode(book_of([fixtures.accepted(:north, "48101", "A")]))
  damaged = each(saved.first_bytes(50), saved.replace("0.40", "1.40"))

  tab = open_tab("/")
  fill_in(tab, cooling_load)
  store_text(tab, damaged, is_heard: each(true, false))
  change = each(Change.all)
  always(() => saved_book(tab) == damaged, () => make(tab, change))
}

test "a damaged book can be downloaded, and after starting over the form can be issued" {
  tab = open_tab("/")
  damage_the_book(tab)
  fill_in(tab, cooling_load)
  tab.type("Seal removed", "48101")
  tab.type("Why does the seal differ?", "These are only samples.")
  make(tab, :accept_a_load)
  expect tab.is_visible("No ticket can be issued while the saved book is damaged.")
  make(tab, :void_a_ticket)
  expect tab.is_visible("No ticket can be voided while the saved book is damaged.")
  tab.click("Keep it")

  is_full = each(false, true)
  tab.set_storage_full(is_full)
  tab.click("Download the damaged book")
  expect tab.downloads().map(file => file.text()) == [damaged_book]
  steps.start_an_empty_book(tab)
  tab.click("New ticket")
  tab.click("Issue ticket")
  expect tab.address() == "/tickets/1001"
  expect tab.count(css(".alert"), showing: "damaged") == 0
  expect tab.count(css(".alert"), showing: "couldn't save") == if is_full { 1 } else { 0 }
}

test "the samples aren't saved as the backup of a damaged book" {
  tab = open_tab("/tickets")
  is_heard = each(true, false)
  damage_the_book(tab, is_heard: is_heard)
  if not is_heard { tab.click("Save a backup") }
  expect not tab.is_visible("Save a backup") and tab.downloads().is_empty()
}

test "a saved book with a gap between its closed months is damaged" {
  tab = open_tab("/")
  steps.store_closes(tab, [january_close, february_close])
  text = saved_book(tab) else panic("nothing was saved")
  store_text(tab, text.replace(`"month":"2027-01"`, `"month":"2026-12"`))
  expect tab.count(css(".alert"), showing: "damaged") == 1
}
