// What becomes of the form when a real book takes over from a practice one.
import test_tabs { BrowserTab, css, open_tab }
import ../rules/books { Book }
import ../rules/fixtures { book_of, first_load }
import ./loads { empty_book_load, fill_in }
import ./steps { start_an_empty_book, start_over_with_the_samples, store_book, total_sold }

with test_tabs

const labels: List<Text> = [
  "Opening feet", "Opening inches", "Opening temp. °F", "Sediment and water, %", "Closing feet",
  "Closing inches", "Closing temp. °F", "Seal removed", "Seal fitted", "Pumper", "Driver",
  "Remarks, if any",
]

// Opens the form, and returns what's in those of its fields that aren't empty.
fn entries(tab: BrowserTab) -> List<Text> {
  tab.click("New ticket")
  labels.map(label => tab.value(label)).filter(text => not text.is_empty())
}

fn open_the_explained_example() -> BrowserTab {
  tab = open_tab("/")
  tab.click("Try an example")
  tab.click("A seal that doesn't match")
  tab.type("Why does the seal differ?", "The valve was repacked.")
  tab.reload()
  tab
}

test "an example is emptied when a real book takes over, in every tab and for good" {
  set_time_limit(120s)
  (tab, second) = (open_the_explained_example(), open_tab("/"))
  if each(true, false) {
    start_an_empty_book(tab)
  } else {
    steps.replace_the_book(tab, book_of([first_load]))
  }

  expect entries(tab).is_empty() and entries(second).is_empty()
  tab.reload()
  expect entries(tab).is_empty() and entries(open_tab("/")).is_empty()
  expect tab.value("Opening fraction") == "zero" and tab.value("Closing fraction") == "zero"
  tab.type("Seal removed", "9")
  expect tab.value("Why does the seal differ?") == ""

  start_over_with_the_samples(tab)
  expect entries(tab) == ["9"]
}

test "an example stays if the question is cancelled, or the new book is for practice too" {
  set_time_limit(120s)
  tab = open_the_explained_example()
  example = entries(tab)
  expect example.has("90417") and example.has("Wade Tolliver")
  tab.click("Start an empty book")
  tab.click("Cancel")
  expect entries(tab) == example
  start_over_with_the_samples(tab)
  expect entries(tab) == example
  steps.replace_the_book(tab, fixtures.samples_with([]))
  expect entries(tab) == example
  expect tab.value("Why does the seal differ?") == "The valve was repacked."
}

test "a load that was typed on a blank form in a practice book can be issued in the real one" {
  tab = open_tab("/")
  fill_in(tab, empty_book_load)
  tab.click("Start an empty book")
  tab.click("Erase")
  tab.click("Issue ticket")
  expect tab.address() == "/tickets/1001" and total_sold(tab) == "154.88"
}

type Work = try_an_example | write_a_sample_again | type_a_depth | type_the_pumper | clear | reload

fn discard_if_asked(tab: BrowserTab) {
  if tab.is_visible("Discard") { tab.click("Discard") }
}

fn fill_in_without_typing(tab: BrowserTab, is_example: Bool) {
  if is_example {
    tab.click("Try an example")
    tab.click("An ordinary load")
  } else {
    tab.click("Write it again")
  }
}

test "whatever was done in a practice book, the real one gets just what was typed from blank" (
  session: [Work; 4],
  is_by_backup: Bool,
) {
  set_time_limit(120s)
  tab = open_tab("/")
  var began_blank = true, depth = "", pumper = ""
  for work in session {
    match work {
      :try_an_example | :write_a_sample_again => {
        if work == :write_a_sample_again { tab.visit("/tickets/1007") }
        fill_in_without_typing(tab, work == :try_an_example)
        discard_if_asked(tab)
        (began_blank, depth, pumper) = (false, "", "")
      }
      :type_a_depth => {
        tab.type("Opening feet", "3")
        if began_blank { depth = "3" }
      }
      :type_the_pumper => {
        tab.type("Pumper", "Ada")
        if began_blank { pumper = "Ada" }
      }
      :clear => {
        if tab.is_disabled("Clear the form") { continue }
        tab.click("Clear the form")
        tab.click("Discard")
        (began_blank, depth) = (true, "")
      }
      :reload => tab.reload()
    }
  }

  if is_by_backup { steps.replace_the_book(tab, Book()) } else { start_an_empty_book(tab) }
  expect entries(tab) == [depth, pumper].filter(text => not text.is_empty())
}

test "an example's pumper is carried to the next practice form, but not into a real book" {
  tab = open_tab("/")
  fill_in_without_typing(tab, true)
  tab.click("Issue ticket")
  expect entries(tab) == ["Wade Tolliver"]
  tab.type("Opening feet", "3")
  start_an_empty_book(tab)
  expect entries(tab) == ["3"]
}

test "a practice form that arrives after the real book is emptied too" {
  set_time_limit(120s)
  is_example = each(true, false)
  tab = open_tab("/")
  tab.type("Opening feet", "3")
  if not is_example { tab.visit("/tickets/1007") }
  fill_in_without_typing(tab, is_example)

  is_heard = each(true, false)
  store_book(tab, Book(), is_heard: is_heard)
  tab.click("Discard")
  if not is_heard { tab.reload() }
  expect entries(tab).is_empty()
}

test "a tab that still shows a practice book can't issue its example in the real one" {
  // Neither book has a ticket on this tank, so the example's seal is right for both.
  tab = open_tab("/")
  store_book(tab, Book(is_practice: true))
  fill_in_without_typing(tab, true)
  store_book(tab, Book(), is_heard: false)
  for _ in 0..2 { tab.click("Issue ticket") }
  expect entries(tab).is_empty() and total_sold(tab) == "0.00"
}

test "a tab that missed the real book's start says why its example wasn't issued" {
  tab = open_tab("/")
  fill_in_without_typing(tab, true)
  store_book(tab, Book(), is_heard: false)
  tab.click("Issue ticket")
  expect tab.is_visible(
    "A real book has taken over in another tab, so the practice entries have been cleared."
  )
  expect entries(tab).is_empty() and tab.texts(css("h1")) == ["Write run ticket 1001"]
}

test "a real ticket that's written again stays on the form, whichever books come and go" {
  set_time_limit(120s)
  tab = open_tab("/")
  start_an_empty_book(tab)
  tab.click("New ticket")
  fill_in(tab, empty_book_load)
  tab.click("Issue ticket")
  steps.void_this_ticket(tab, "A slip")
  tab.click("Write it again")

  start_over_with_the_samples(tab)
  start_an_empty_book(tab)
  expect entries(tab) == ["12", "7", "72", "0.35", "1", "5", "68", "48101", "48104", "Ada", "Bo"]
  tab.click("Issue ticket")
  expect tab.address() == "/tickets/1001" and total_sold(tab) == "154.88"
}
