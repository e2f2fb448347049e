// These follow a ticket from the keyboard to the printout, and read it under the print styles.
import test_tabs { BrowserTab, css, open_tab }
import ../rules/fixtures
import ../screens/loads { cooling_load, example_load, fill_in, odd_comparison, odd_load }
import ../screens/steps

with test_tabs

// A letter sheet inside its margins, in pixels.
const sheet_width = 725
const sheet_height = 965

fn print(tab: BrowserTab) {
  tab.resize(sheet_width, sheet_height)
  on_screen = tab.texts(css(".paper"))
  tab.set_printing(true)

  // The printout has all of the ticket and nothing else, on one sheet.
  expect tab.texts(css("body")) == on_screen
  paper = tab.bounding_box(css(".paper"))
  expect paper.y + paper.height <= F64(sheet_height)
  expect not tab.overflows_horizontally(css("html, .paper"))
}

test "everything that's entered for an accepted load is printed, with every calculation" {
  set_time_limit(120s)
  tab = open_tab("/")
  fill_in(tab, odd_load)
  tab.click("Issue ticket")
  print(tab)
  expect tab.texts(css(".paper header")) == ["Run ticket 1010 {steps.practice_mark} Accepted"]
  expect tab.texts(css(".boxes > div")) == [
    "Seller Tolliver & Daughters Oil", "Buyer Meadowlark Crude Co.", "Date Feb 17, 2027",
    "Lease Dry Fork Lease", "Tank 101, 210 bbl welded", "Sediment limit 1.00%",
    "Opening gauge 1 ft 3¾ in at -20 °F", "Closing gauge 0 ft 5¼ in at 41 °F",
    "Sediment and water 0.95%",
    "Seal expected 48110", "Seal removed X007", "Seal fitted 48111",
  ]
  expect tab.texts(css(".note"))
    == ["Why the seal differs: The valve was repacked.", "Remarks: The gate was <open> & unlocked."]

  // The table's entries are 63 × 0.2710 and 21 × 0.2710.
  expect tab.texts(css(".worksheet li")) == [
    "Opening barrels 1 × 48 + 3 × 4 + 3 = 63 quarter inches, in table 101 17.07",
    "Opening factor -20 °F, in the correction table 1.0366",
    "Opening barrels at 60 °F 17.07 × 1.0366 17.69",
    "Closing barrels 0 × 48 + 5 × 4 + 1 = 21 quarter inches, in table 101 5.69",
    "Closing factor 41 °F, in the correction table 1.0089",
    "Closing barrels at 60 °F 5.69 × 1.0089 5.74",
    "Gross barrels at 60 °F 17.69 - 5.74 11.95",
    "Sediment and water 11.95 × 0.95% 0.11",
    "Net barrels 11.95 - 0.11 11.84",
  ]
  expect tab.texts(css(".paper h2"))
    == ["Readings and seals", "Calculation", "Compared with ticket 1009"]
  expect tab.texts(css(".comparisons > div")) == odd_comparison
  expect tab.texts(css(".paper footer > *"))
    == ["Run ticket 1010 {steps.practice_mark}", "Pumper: Ada", "Driver: Bo"]
}

test "a rejected load's new seal is printed, and is the one that the next ticket expects" {
  set_time_limit(120s)
  tab = open_tab("/")
  fill_in(tab, cooling_load)
  tab.click("Tank 102")
  steps.reject_the_load(tab)
  tab.type("Seal found", "48108")
  tab.type("Seal fitted, if it was cut", "52000")
  tab.type("Remarks, if any", "Opened to draw a sample.")
  tab.click("Issue ticket")
  print(tab)
  expect tab.texts(css(".paper header")) == ["Run ticket 1010 {steps.practice_mark} Rejected"]
  expect tab.texts(css(".boxes > div"))[6..] == [
    "Opening gauge 14 ft 0¼ in at 80 °F", "Closing gauge Not loaded", "Sediment and water 0.40%",
    "Seal expected 48108", "Seal removed 48108", "Seal fitted 52000",
  ]
  expect tab.texts(css(".note"))
    == ["Rejected because: It smelled sour.", "Remarks: Opened to draw a sample."]

  // The table's entry is 288 × 0.4212 + 96 × 0.3960 + 289 × 0.4189.
  expect tab.texts(css(".worksheet li")) == [
    "Opening barrels 14 × 48 + 0 × 4 + 1 = 673 quarter inches, in table 102 280.38",
    "Opening factor 80 °F, in the correction table 0.9905",
    "Opening barrels at 60 °F 280.38 × 0.9905 277.72",
    "Net barrels The load stayed in the tank 0.00",
  ]

  tab.set_printing(false)
  tab.click("New ticket")
  expect tab.has_text(css("form"), "The book expects 52000.") and tab.is_checked("Accepted")
  tab.type("Seal removed", "48108")
  expect tab.has_text(css(".mismatch"), "That isn't seal 52000")
}

test "a void ticket is printed as void, with its reason and all of its notes" {
  set_time_limit(120s)
  tab = open_tab("/tickets/1006")
  steps.void_this_ticket(tab, "Wrong tank")
  print(tab)
  expect tab.texts(css(".paper header")) == ["Run ticket 1006 {steps.practice_mark} Void"]
  expect tab.texts(css(".note")) == [
    "Voided because: Wrong tank",
    "Why the seal differs: The hot oiler cut 48105 to treat the tank, and fitted one of his own.",
    "Remarks: Heated, and water drained off the bottom.",
  ]
}

test "a long remark with no spaces stays on the sheet" {
  set_time_limit(120s)
  tab = open_tab("/")
  fill_in(tab, cooling_load)
  tab.type("Remarks, if any", "48110,".repeat(60))
  tab.click("Issue ticket")
  print(tab)
  expect tab.texts(css(".note")) == ["Remarks: {"48110,".repeat(60)}"]
}

test "a mistyped closing temperature is warned of, even on a tank's first ticket" {
  set_time_limit(120s)
  tab = open_tab("/")
  steps.start_an_empty_book(tab)
  tab.click("New ticket")
  fill_in(tab, example_load)
  tab.click("Tank 102")
  tab.type("Opening feet", "14")
  tab.type("Opening inches", "0")
  tab.type("Opening fraction", "0")
  tab.type("Opening temp. °F", "60")
  tab.type("Closing feet", "13")
  tab.type("Closing inches", "11")
  tab.type("Closing fraction", "¾")
  tab.type("Closing temp. °F", "160")
  tab.type("Seal removed", "48102")
  tab.type("Seal fitted", "48104")
  expect tab.texts(css(".caution")) == [steps.temperature_warning]

  tab.click("Issue ticket")
  print(tab)
  expect tab.address() == "/tickets/1001" and tab.texts(css(".figure")).last() == "13.92"
  expect tab.texts(css(".caution")) == [steps.temperature_warning]
  expect tab.texts(css(".paper header")) == ["Run ticket 1001 Accepted"]
  expect tab.texts(css(".signed-for")) == ["Run ticket 1001"]
}

test "a corrected ticket prints its first figure and each correction, and works from the latest" {
  set_time_limit(120s)
  var book = fixtures.samples_with([])
  book.correct_sediment(1004, 0.90, "Lab report 7730")
  book.correct_sediment(1004, 0.60, "Lab report <7731>")
  tab = open_tab("/tickets/1004")
  steps.store_book(tab, book)
  print(tab)
  expect tab.texts(css(".paper header"))
    == ["Run ticket 1004 {steps.practice_mark} Corrected Accepted"]
  expect tab.texts(css(".boxes > div"))[8] == "Sediment and water 0.60%, first written 0.35%"
  expect tab.texts(css(".worksheet li"))[6..] == [
    "Gross barrels at 60 °F 193.60 - 17.06 176.54",
    "Sediment and water 176.54 × 0.60% 1.06",
    "Net barrels 176.54 - 1.06 175.48",
  ]
  expect tab.texts(css(".corrections li")) == [
    "Sediment and water 0.35% to 0.90%, net barrels 175.92 to 174.95. Reason: Lab report 7730",
    "Sediment and water 0.90% to 0.60%, net barrels 174.95 to 175.48. Reason: Lab report <7731>",
  ]
}

test "only a corrected ticket that follows another says how tickets are compared" {
  set_time_limit(120s)
  how_compared = "Tickets are compared by the figures that were first written."
  tab = open_tab("/tickets/1004")
  expect not tab.is_visible(how_compared)
  steps.correct_this_ticket(tab, "0.60", "Lab report 7731")
  print(tab)
  expect tab.is_visible(how_compared) and tab.texts(css(".figure")).last() == "175.48"

  tab.set_printing(false)
  tab.visit("/tickets/1001")
  steps.correct_this_ticket(tab, "0.60", "Lab report 7732")
  print(tab)
  expect not tab.is_visible(how_compared) and tab.texts(css(".figure")).last() == "171.62"
  expect tab.is_visible("This tank had no earlier ticket to compare with.")
}
