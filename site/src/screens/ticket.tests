import test_tabs { css, open_tab }
import ./loads { cooling_load, fill_in, odd_load }
import ./steps { void_this_ticket }

with test_tabs

test "a ticket shows every reading, and every step from the depths to the net barrels" {
  tab = open_tab("/tickets/1006")
  expect tab.texts(css(".boxes dd")) == [
    "Tolliver & Daughters Oil", "Meadowlark Crude Co.", "Feb 14, 2027",
    "Dry Fork Lease", "102, 300 bbl welded", "1.00%",
    "10 ft 3¾ in at 88 °F", "1 ft 2½ in at 81 °F", "0.40%",
    "48105", "77310", "48108",
  ]

  // The table's entries are 288 × 0.4212 + 96 × 0.3960 + 111 × 0.4189, and 58 × 0.4212.
  expect tab.texts(css(".worksheet li")) == [
    "Opening barrels 10 × 48 + 3 × 4 + 3 = 495 quarter inches, in table 102 205.82",
    "Opening factor 88 °F, in the correction table 0.9867",
    "Opening barrels at 60 °F 205.82 × 0.9867 203.08",
    "Closing barrels 1 × 48 + 2 × 4 + 2 = 58 quarter inches, in table 102 24.43",
    "Closing factor 81 °F, in the correction table 0.9901",
    "Closing barrels at 60 °F 24.43 × 0.9901 24.19",
    "Gross barrels at 60 °F 203.08 - 24.19 178.89",
    "Sediment and water 178.89 × 0.40% 0.72",
    "Net barrels 178.89 - 0.72 178.17",
  ]
  expect tab.has_text(css(".note"), "Why the seal differs: The hot oiler cut 48105")
}

test "a ticket is compared with its own tank's previous one" {
  tab = open_tab("/tickets/1004")
  expect tab.attribute(css(".paper h2 a"), "href") == "/tickets/1001"
  expect tab.texts(css(".comparisons > div")) == [
    "Date 2027-01-25 → 2027-02-06 12 days later",
    "Depth 1 ft 4 in → 13 ft 11½ in +176.63 bbl",
    "Temperature 58 °F → 64 °F +6 °F",
    "Sediment 0.30% → 0.35% +0.05 points",
    "Seal 48104 → 48104 matches",
  ]
}

test "a rejected ticket gives its reason, and sells nothing" {
  tab = open_tab("/tickets/1005")
  expect tab.is_visible(css(".stamp-rejected"))
  expect tab.texts(css(".note")) == ["Rejected because: Too wet. The tank needs treating."]
  expect tab.texts(css(".figure")) == ["207.91", "1.0005", "208.01", "0.00"]
  expect tab.texts(css(".boxes > div"))[9..].map(box => box.lower_ascii())
    == ["seal expected 48105", "seal found 48105", "seal fitted none, left uncut"]
}

test "a number that isn't in the book is explained" {
  expect open_tab("/tickets/12").texts(css("h1")) == ["There's no ticket 12 in this book"]
}

test "a printout has just the ticket, and fits a letter sheet" {
  tab = open_tab("/tickets/1006")
  tab.resize(725, 965)
  expect tab.is_visible("Print")
  tab.set_printing(true)
  expect not tab.is_visible("Print")
  sheet = tab.bounding_box(css(".paper"))
  expect sheet.y + sheet.height <= 965.0
}

test "a slip is mended by voiding the ticket and writing it again" {
  tab = open_tab("/tickets/1009")
  tab.click("Void this ticket")
  tab.click("Void it")
  expect tab.is_visible("Give a reason, which is printed on the ticket.")
  tab.type("Reason", "Wrong sediment")
  tab.click("Void it")
  expect tab.is_visible(css(".stamp-void"))
  expect tab.texts(css(".note")) == ["Voided because: Wrong sediment"]

  tab.click("Write it again")
  expect tab.value("Seal removed") == "48107" and tab.value("Date") == "2027-02-18"
  tab.type("Sediment and water, %", "1")
  tab.click("Issue ticket")
  expect tab.attribute(css(".paper h2 a"), "href") == "/tickets/1004"

  // The deduction from 177.21 barrels has gone from 0.53 to 1.77.
  tab.click("Ticket book")
  expect tab.texts(css(".stats dd")) == ["1,236.73", "7", "1", "1"]
}

test "a ticket that's written again keeps its seal's explanation, and everything else" {
  tab = open_tab("/tickets/1006")
  below_heading = css(".paper > :not(header)")
  first_time = tab.texts(below_heading)
  void_this_ticket(tab, "A slip")
  tab.click("Write it again")
  explanation = "The hot oiler cut 48105 to treat the tank, and fitted one of his own."
  expect tab.value("Why does the seal differ?") == explanation

  // The new seal's number was only ever on the void ticket, so it doesn't count as used.
  expect tab.count(css("form .caution, .problem")) == 0

  tab.click("Issue ticket")
  expect tab.address() == "/tickets/1010"
  expect tab.texts(below_heading)
    == first_time.map(text => text.replace("ticket 1006", "ticket 1010"))
  expect first_time.has("Why the seal differs: {explanation}")
}

test "a ticket that has been written again once isn't sold twice on its old explanation" {
  tab = open_tab("/tickets/1006")
  void_this_ticket(tab, "A slip")
  for _ in 0..2 {
    tab.visit("/tickets/1006")
    tab.click("Write it again")
    tab.click("Issue ticket")
  }

  expect tab.address() == "/"
  expect tab.texts(css(".problem")) == [
    "A seal is fitted only once, and 48108 is already on ticket 1010.",
    "Say what happened to seal 48108.",
  ]
}

test "a rejected load is written again as rejected, with its reason and its new seal" {
  tab = open_tab("/")
  fill_in(tab, odd_load)
  steps.reject_the_load(tab)
  tab.click("Issue ticket")
  first_time = tab.texts(css(".paper"))[0]
  void_this_ticket(tab, "A slip")
  tab.click("Write it again")
  tab.click("Issue ticket")
  expect tab.texts(css(".paper")) == [first_time.replace("1010", "1011")]

  tab.click("Seal chain")
  expect tab.texts(css("#chain-101 li:first-child p")) == [
    "Ticket 1011, rejected Feb 17, 2027",
    "Removed X007 and fitted 48111.",
    "Expected 48110. The valve was repacked.",
  ]
}

test "a reason for voiding has to have a letter or a digit that can be seen" {
  tab = open_tab("/tickets/1009")
  void_this_ticket(tab, each(" . ", "\u{3164}"))
  expect tab.is_visible("Give a reason, which is printed on the ticket.")
}

test "a ticket can't be voided once another tab has written the next one" {
  (voiding, writing) = (open_tab("/tickets/1009"), open_tab("/"))
  steps.begin_a_void(voiding, "A slip")
  fill_in(writing, cooling_load)
  writing.click("Issue ticket")
  voiding.click("Void it")
  expect voiding.is_visible("This is no longer its tank's latest ticket.")
  voiding.click("Keep it")
  expect voiding.is_visible("A later ticket follows this one, so it can't be voided.")
}

test "a voided ticket leaves all of the book's totals" {
  tab = open_tab("/tickets/1006")
  void_this_ticket(tab, "Wrong tank")
  tab.click("Ticket book")
  expect tab.texts(css(".stats dd")) == ["1,059.80", "6", "1", "0"]
}

test "writing a ticket again asks before it replaces a half-filled form" {
  tab = open_tab("/")
  tab.type("Opening feet", "13")
  tab.visit("/tickets/1007")
  tab.click("Write it again")
  tab.click("Cancel")
  tab.click("New ticket")
  expect tab.value("Opening feet") == "13"
}

test "the question about voiding opens with the focus on its reason" {
  tab = open_tab("/tickets/1009")
  tab.click("Void this ticket")
  expect tab.is_focused("Reason")
}
