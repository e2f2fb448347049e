// What the page says while the saved book is damaged, and the samples stand in for it.
import json
import test_tabs { BrowserTab, css, open_tab }
import ../rules/fixtures { book_of, first_load }
import ./steps { asks, begin_to_start_over, practice_notice, store_text }

with test_tabs

const screens: List<Text> = [
  "/", "/tickets", "/tickets/1001", "/tickets/12", "/months", "/months/2027-02", "/seals",
  "/tables", "/nowhere",
]

fn misnumbered_book() -> Text { json.encode(book_of([first_load])).replace("1001", "1003") }

test "a damaged real book isn't called a practice book, and starting over says what it erases" {
  tab = open_tab("/tickets/1001")
  store_text(tab, misnumbered_book())
  expect not tab.is_visible(practice_notice) and not tab.is_visible("Start an empty book")
  expect tab.has_text(css(".paper header"), steps.practice_mark)

  begin_to_start_over(tab)
  expect asks(tab, "Erase the damaged book?")
  expect asks(tab, "Starting over erases the damaged book, so download it first.")
  tab.click("Cancel")
  tab.click("Download the damaged book")
  expect tab.downloads().map(file => file.text()) == [misnumbered_book()]

  steps.start_over_with_the_samples(tab)
  expect tab.is_visible(practice_notice) and tab.is_visible("Start an empty book")
}

test "no screen takes the samples for the damaged book, or prints them without saying what they are" {
  set_time_limit(120s)
  tab = open_tab(each(screens))
  store_text(tab, misnumbered_book())
  if each(false, true) { tab.reload() }
  expect not tab.screen().contains("practice book") and not tab.is_visible("Start an empty book")
  expect tab.is_visible("Download the damaged book")

  tab.set_printing(true)
  printed = tab.screen()
  is_marked = printed.contains(steps.practice_mark) or printed.contains(steps.practice_statement)
  expect printed.contains("the sample tickets are shown in its place") == not is_marked
  expect not printed.contains("practice book") and not tab.is_visible("Download the damaged book")
}

type Way = notice | empty_book | samples | backup

fn begin_to_replace(tab: BrowserTab, way: Way) {
  match way {
    :notice => tab.click("Start an empty book")
    :backup => steps.load(tab, `{"tickets":[]}`)
    :empty_book => begin_to_start_over(tab)
    :samples => begin_to_start_over(tab, choice: "With the sample tickets")
  }
}

test "however the book is replaced, a damaged one only goes after a question that says it's damaged" {
  set_time_limit(120s)
  tab = open_tab("/tickets")
  (way, is_asked_first) = (each(Way.all), each(false, true))
  yes = if way == :backup { "Replace" } else { "Erase" }
  damaged = each(misnumbered_book(), misnumbered_book().first_bytes(50))
  if is_asked_first { begin_to_replace(tab, way) }

  // The notice is only there to be pressed in a tab that hasn't heard of the damage.
  is_heard = (is_asked_first or way != :notice) and each(true, false)
  store_text(tab, damaged, is_heard: is_heard)
  if is_asked_first { tab.click(yes) } else { begin_to_replace(tab, way) }
  expect steps.saved_book(tab) == damaged
  expect asks(tab, "damaged") and not asks(tab, "9 tickets")
  tab.click(yes)
  expect not tab.is_visible("Download the damaged book")
}
