// What becomes of the form when a real book takes over from a practice one.
import test_tabs { BrowserTab, css, open_tab }
import ../rules/fixtures { book_of, first_load }
import ./steps { fill_in_the_first_load, total_sold }

with test_tabs

const labels: List<Text> = [
  "Opening feet", "Opening inches", "Opening temp. °F", "Sediment and water, %", "Closing feet",
  "Closing inches", "Closing temp. °F", "Seal removed", "Seal fitted", "Pumper", "Driver",
  "Remarks, if any",
]

// Opens the form, and returns what's in those of its fields that aren't empty.
fn entries(tab: BrowserTab) -> List<Text> {
  tab.click("New ticket")
  labels.map(label => tab.value(label)).filter(text => not text.is_empty())
}

fn open_the_explained_example() -> BrowserTab {
  tab = open_tab("/")
  tab.click("Try an example")
  tab.click("A seal that doesn't match")
  tab.type("Why does the seal differ?", "The valve was repacked.")
  tab.reload()
  tab
}

test "an example is emptied when a real book takes over, in every tab and for good" {
  set_time_limit(120s)
  (tab, second) = (open_the_explained_example(), open_tab("/"))
  if each(true, false) {
    steps.start_an_empty_book(tab)
  } else {
    steps.replace_the_book(tab, book_of([first_load]))
  }

  expect entries(tab).is_empty() and entries(second).is_empty()
  tab.reload()
  expect entries(tab).is_empty() and entries(open_tab("/")).is_empty()
  expect tab.value("Opening fraction") == "zero" and tab.value("Closing fraction") == "zero"
  tab.type("Seal removed", "9")
  expect tab.value("Why does the seal differ?") == ""

  steps.start_over_with_the_samples(tab)
  expect entries(tab) == ["9"]
}

test "an example stays if the question is cancelled, or the new book is for practice too" {
  set_time_limit(120s)
  tab = open_the_explained_example()
  example = entries(tab)
  expect example.has("90417") and example.has("Wade Tolliver")
  tab.click("Start an empty book")
  tab.click("Cancel")
  expect entries(tab) == example
  steps.start_over_with_the_samples(tab)
  expect entries(tab) == example
  steps.replace_the_book(tab, fixtures.samples_with([]))
  expect entries(tab) == example
  expect tab.value("Why does the seal differ?") == "The valve was repacked."
}

test "a load that was typed on a blank form in a practice book can be issued in the real one" {
  tab = open_tab("/")
  fill_in_the_first_load(tab)
  tab.click("Start an empty book")
  tab.click("Erase")
  tab.click("Issue ticket")
  expect tab.address() == "/tickets/1001" and total_sold(tab) == "154.88"
}
