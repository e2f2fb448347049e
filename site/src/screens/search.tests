// Searching the ticket book.
import test_tabs { BrowserTab, css, open_tab, role, wait }
import ../rules/books { Book }
import ../rules/fixtures { accepted, rejected }
import ../rules/seals
import ./loads { empty_book_load, fill_in }
import ./steps

with test_tabs

// Returns the numbers of the tickets that are found, the earliest first.
fn search(tab: BrowserTab, typed: Str) -> List<Text> {
  tab.type("Search", typed)
  wait(1s)
  tab.texts(css("tbody a")).sorted()
}

test "a seal is found as it was typed on the form, or without its case, spaces and hyphens" {
  set_time_limit(120s)
  tab = open_tab("/")
  steps.start_an_empty_book(tab)
  for (removed, fitted, driver) in [
    ("48101", "AB-04817", "Bo"),
    ("AB-04817", "AB-04818", "Bo"),
    ("AB-04818", "AB-04819", "Mary-Jo Ortiz"),
  ] {
    tab.click("New ticket")
    fill_in(tab, empty_book_load)
    tab.type("Seal removed", removed)
    tab.type("Seal fitted", fitted)
    tab.type("Driver", driver)
    tab.click("Issue ticket")
  }

  tab.click("Ticket book")
  for typed in ["AB-04817", "ab-04817", "AB 04817", "AB04817"] {
    expect search(tab, typed) == ["1001", "1002"]
  }

  expect search(tab, "AB-048") == ["1001", "1002", "1003"]
  expect search(tab, "AB-4817").is_empty() and tab.has_text(css("main"), "No results")
  expect search(tab, "Mary-Jo") == ["1003"]
  expect search(tab, "AB-04818 Mary-Jo") == ["1003"]
}

test "a sample's seal is found with a hyphen that it was never typed with" {
  expect search(open_tab("/tickets"), "48-104") == ["1001", "1004"]
}

type Letter = Int where 0 <= it < 4
type Gap = Int where 0 <= it < 6

// There are few letters, so that seals often share a part.
const letters: List<Text> = ["0", "7", "Q", "Z"]
const gaps: List<Text> = ["", "", "-", " ", " - ", "--"]

// One letter or digit of a seal's number, as someone might copy it, and what follows it.
data Stroke { letter: Letter, is_small: Bool, gap: Gap }

fn number_of(strokes: [Stroke]) -> Text { strokes.map(stroke => letters[stroke.letter]).join("") }

fn copy_of(strokes: [Stroke]) -> Text {
  strokes
    .map(stroke => {
      letter = letters[stroke.letter]
      (if stroke.is_small { letter.lower_ascii() } else { copy letter }) + gaps[stroke.gap]
    })
    .join("")
}

test "all or part of a seal, however it's typed, finds every ticket that has it" (
  valves: [[Stroke; 4]; 3],
  is_padded: Bool,
) {
  set_time_limit(120s)

  // Each seal is fitted by an accepted load, and then found by a rejected one that's voided.
  var book = Book()
  for strokes in valves {
    seal = number_of(strokes)
    _ = book.issue(accepted(:north, book.expected_seal(:north), seal)) catch _ { continue }
    book.void(book.issue(rejected(:north, seal)), "A slip")
  }

  tab = open_tab("/tickets")
  steps.store_book(tab, book)
  for strokes in [valves[0][..], valves[1][1..], valves[2][..3]] {
    typed = if is_padded { "\u{a0}{copy_of(strokes)}\u{2003}" } else { copy_of(strokes) }
    part = seals.read_seal(typed) else panic("the form takes {typed}")
    holders = book.tickets
      .filter(
        ticket => ticket.run.seals.found.contains(part)
          or (ticket.run.seals.fitted else "").contains(part)
      )
      .map(ticket => "{ticket.number}")
    found = search(tab, typed)
    expect not holders.is_empty() and holders.all(number => found.has(number))

    // Digits may be in another column, and words that are apart may be found apart.
    if part.contains("Q") and not typed.contains(" ") { expect found == holders }
  }
}

test "a seal isn't made up from two others, from hyphens alone, or by adding a zero" {
  typed = each("101-481", "104-481", "--", "0-48104", "48-1040")
  expect search(open_tab("/tickets"), typed).is_empty()
}

test "the search still finds a ticket by any column, with its hyphens and spaces" {
  tab = open_tab("/tickets")
  for (typed, numbers) in [
    ("2027-01", "1001 1002"),
    ("2027-02-16", "1007 1008"),
    ("Feb 16, 2027", "1007 1008"),
    ("boyd curtis", "1002 1005 1006"),
    ("rejected", "1005"),
    ("Tank 103 void", "1007"),
    ("176.6", "1008 1009"),
    ("1.80", "1005"),
    ("48104 48107", "1004"),
    ("310", "1006"),
  ] {
    expect search(tab, typed).join(" ") == numbers
  }
}

test "a seal is found with its columns hidden, and the tickets that have it can still be sorted" {
  tab = open_tab("/tickets")
  tab.click("Columns")
  for column in ["Seal found", "Seal left on"] { tab.click(role(:checkbox, column)) }
  tab.press("escape")
  expect not tab.has_text(css("thead"), "Seal")
  expect search(tab, each("48-104", "48104")) == ["1001", "1004"]
  expect tab.texts(css("tbody a")) == ["1004", "1001"]
  tab.click("Net barrels")
  expect tab.texts(css("tbody a")) == ["1001", "1004"]
}

test "the tickets that have a seal can be filtered, and the total is still the whole book's" {
  tab = open_tab("/tickets")
  _ = search(tab, "48-106")
  expect tab.texts(css("tbody a")) == ["1008", "1007", "1003"]
  tab.click("Filter by Status")
  tab.click(role(:checkbox, "Void"))
  tab.press("escape")
  expect tab.texts(css("tbody a")) == ["1007"]
  expect tab.texts(css(".stats > div"))[0] == "Net barrels sold 1,237.97"
}
