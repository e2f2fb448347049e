// Correcting a ticket's sediment, as the pumper does.
import json
import test_tabs { BrowserTab, css, open_tab }
import ../rules/fixtures { february_close, january_close }
import ./loads { fill_in, odd_comparison, odd_load }
import ./steps {
  begin_a_correction, correct_this_ticket, corrections, open_month, refusal, saved_book, store_text,
  total_sold, void_this_ticket,
}

with test_tabs

const mistyped = "Enter a percentage with up to two decimals, such as 0.35."

const february_is_closed =
  "This ticket's sediment can't be corrected until February 2027 is reopened."

fn paper(tab: BrowserTab) -> Text { tab.texts(css(".paper"))[0] }

// The gross barrels, the sediment and water, and the net barrels.
fn barrels(tab: BrowserTab) -> List<Text> { tab.texts(css(".worksheet .figure"))[6..] }

test "the ticket, the book's list, its total, the CSV and the statement follow a correction" {
  set_time_limit(120s)
  tab = open_tab("/tickets/1004")
  expect not paper(tab).contains("Correct")
  correct_this_ticket(tab, "0.60", "Lab report 7731")
  expect tab.count(css("dialog")) == 0 and barrels(tab) == ["176.54", "1.06", "175.48"]
  expect tab.is_visible("176.54 × 0.60%")
  tab.set_printing(true)
  expect tab.is_visible("Corrected")
  expect corrections(tab)
    == ["Sediment and water 0.35% to 0.60%, net barrels 175.92 to 175.48. Reason: Lab report 7731"]

  tab.set_printing(false)
  expect total_sold(tab) == "1,237.53"
  expect tab.texts(css("tbody tr"))[5]
    == "1004 Feb 6, 2027 Tank 101 Accepted 48104 48107 Luz Herrera 0.60% 175.48"
  tab.click("Download CSV")
  expect tab.downloads()[0].text().replace(`"`, "").lines()[4]
    == "1004,2027-02-06,Tank 101,accepted,48104,48107,Luz Herrera,0.60,175.48,{steps.practice_mark}"

  open_month(tab, "February 2027")
  expect tab.texts(css(".sales .total"))[0] == "Tank 101 total 353.75 1.59 352.16"
  expect tab.texts(css(".sales .lease")) == ["Lease total 891.79 3.11 888.68"]
}

test "a correction changes no comparison, no seal and no other ticket" {
  set_time_limit(120s)
  tab = open_tab("/tickets/1009")
  next_ticket = paper(tab)
  tab.click("Seal chain")
  chains = tab.texts(css(".chains"))

  tab.visit("/tickets/1004")
  correct_this_ticket(tab, "0.90", "Lab report 7731")
  expect barrels(tab).last() == "174.95" and tab.count(css(".caution")) == 0
  expect tab.texts(css(".comparisons > div"))[3] == "Sediment 0.30% → 0.35% +0.05 points"
  expect tab.is_visible("A later ticket follows this one, so it can't be voided.")

  tab.visit("/tickets/1009")
  expect paper(tab) == next_ticket and next_ticket.contains("0.35% → 0.30%")
  tab.click("Seal chain")
  expect tab.texts(css(".chains")) == chains
  tab.click("New ticket")
  expect tab.texts(css("h1")) == ["Write run ticket 1010"]
}

test "the form is compared with the figure that was first written, and warns by it" {
  tab = open_tab("/tickets/1009")
  correct_this_ticket(tab, "0.90", "Lab report 7731")
  tab.click("New ticket")
  fill_in(tab, odd_load)
  expect tab.texts(css(".comparisons > div")) == odd_comparison
}

test "the percentage is typed as on the form, and may be at the limit" {
  tab = open_tab("/tickets/1004")
  (typed, net) = each((".6", "175.48"), ("\u{a0}0,60 % ", "175.48"), ("1", "174.77"))
  correct_this_ticket(tab, typed, "Lab report 7731")
  expect barrels(tab).last() == net
}

test "a correction that's refused says why, and neither that nor cancelling changes anything" {
  set_time_limit(120s)
  tab = open_tab("/tickets/1004")
  (shown, saved) = (paper(tab), saved_book(tab))
  for (typed, reason, problem) in [
    ("0.35", "Lab", "This ticket already has 0.35%."),
    (".35", "Lab", "This ticket already has 0.35%."),
    ("", "Lab", mistyped),
    ("", "", mistyped),
    ("abc", "Lab", mistyped),
    ("-0.10", "Lab", mistyped),
    ("0.355", "Lab", mistyped),
    ("0.60", "?", "Give a reason, which is printed on the ticket."),
    ("1.01", "Lab", "An accepted ticket can't be above the buyer's limit of 1.00%."),
  ] {
    correct_this_ticket(tab, typed, reason)
    expect refusal(tab) == [problem]
    tab.click("Keep it")
  }

  begin_a_correction(tab, "0.60", "Lab report 7731")
  if each(true, false) { tab.click("Keep it") } else { tab.press("escape") }
  expect tab.count(css("dialog")) == 0 and paper(tab) == shown and saved_book(tab) == saved
}

test "only an accepted ticket that isn't void offers a correction" {
  (number, is_offered) = each((1004, true), (1005, false), (1007, false))
  expect open_tab("/tickets/{number}").is_visible("Correct sediment") == is_offered
}

test "a ticket can be corrected to no sediment, which changes only its own month" {
  tab = open_tab("/tickets/1001")
  correct_this_ticket(tab, "0%", "Lab report 7731")
  expect barrels(tab) == ["172.66", "0.00", "172.66"] and total_sold(tab) == "1,238.49"
  open_month(tab, "January 2027")
  expect tab.texts(css(".sales .lease")) == ["Lease total 350.17 0.80 349.37"]
  open_month(tab, "February 2027")
  expect tab.texts(css(".sales .lease")) == ["Lease total 891.79 2.67 889.12"]
}

test "a void ticket keeps its correction, and is written again with the latest figure" {
  set_time_limit(120s)
  tab = open_tab("/tickets/1009")
  correct_this_ticket(tab, "0.50", "Lab report 7731")
  void_this_ticket(tab, "Wrong driver")
  expect tab.is_visible("Corrected") and tab.is_visible(css(".stamp-void"))
  expect corrections(tab)
    == ["Sediment and water 0.30% to 0.50%, net barrels 176.68 to 176.32. Reason: Lab report 7731"]
  expect total_sold(tab) == "1,061.29"

  tab.click("1009")
  tab.click("Write it again")
  expect tab.value("Sediment and water, %") == "0.50"
  tab.click("Issue ticket")
  expect tab.address() == "/tickets/1010" and barrels(tab).last() == "176.32"
  expect not paper(tab).contains("Correct") and total_sold(tab) == "1,237.61"
}

test "the percentage has the focus first, and Enter sends the correction" {
  tab = open_tab("/tickets/1004")
  tab.click("Correct sediment")
  expect tab.is_focused("Sediment and water, %")
  tab.type("Sediment and water, %", "0.60")
  tab.type("Reason", "Lab report 7731")
  tab.press("enter")
  expect barrels(tab).last() == "175.48"
}

test "a correction is refused if another tab voids the ticket, and follows another tab's own" {
  set_time_limit(120s)
  (first, second) = (open_tab("/tickets/1009"), open_tab("/tickets/1009"))
  begin_a_correction(first, "0.50", "Lab report 7731")
  void_this_ticket(second, "A slip")
  first.click("Correct it")
  expect refusal(first) == ["This ticket has been voided, so it can't be corrected."]
  first.click("Keep it")
  expect corrections(first).is_empty() and total_sold(first) == "1,061.29"

  for tab in [first, second] { tab.visit("/tickets/1004") }
  begin_a_correction(first, "0.55", "Ours")
  correct_this_ticket(second, "0.60", "Theirs")
  first.click("Correct it")
  for tab in [first, second] {
    expect barrels(tab).last() == "175.57"
    expect corrections(tab) == [
      "Sediment and water 0.35% to 0.60%, net barrels 175.92 to 175.48. Reason: Theirs",
      "Sediment and water 0.60% to 0.55%, net barrels 175.48 to 175.57. Reason: Ours",
    ]
  }
}

test "a tab that missed a correction goes by the figure that the ticket now has" {
  var book = fixtures.samples_with([])
  book.correct_sediment(1004, 0.60, "Theirs")
  tab = open_tab("/tickets/1004")
  steps.store_book(tab, book, is_heard: false)
  if each(true, false) {
    correct_this_ticket(tab, "0.60", "Ours")
    expect refusal(tab) == ["This ticket already has 0.60%."]
  } else {
    correct_this_ticket(tab, "0.35", "Ours")
    expect corrections(tab).size == 2 and barrels(tab).last() == "175.92"
  }
}

test "a correction that was begun is refused if the book is then damaged, or its month closed" {
  (theirs, problem) = each(
    (steps.damaged_book, "No ticket can be corrected while the saved book is damaged."),
    (json.encode(fixtures.samples_with([january_close, february_close])), february_is_closed),
  )
  tab = open_tab("/tickets/1004")
  begin_a_correction(tab, "0.60", "Lab report 7731")
  store_text(tab, theirs, is_heard: each(true, false))
  tab.click("Correct it")
  expect refusal(tab) == [problem] and saved_book(tab) == theirs
}

test "a correction doesn't bring back a book that another tab has erased" {
  tab = open_tab("/tickets/1004")
  begin_a_correction(tab, "0.60", "Lab report 7731")
  store_text(tab, `{"tickets":[]}`, is_heard: false)
  tab.click("Correct it")
  expect tab.is_visible("There's no ticket 1004 in this book")
  expect saved_book(tab) == `{"tickets":[]}`
}

test "a ticket in a closed month is corrected by reopening that month" {
  set_time_limit(120s)
  tab = open_tab("/tickets/1004")
  steps.store_closes(tab, [january_close, february_close])
  expect tab.is_visible(february_is_closed) and not tab.is_visible("Correct sediment")

  steps.reopen(tab, "February 2027", "Lab report on 1004")
  tab.click("1004")
  correct_this_ticket(tab, "0.60", "Lab report 7731")
  steps.close(tab, "February 2027")
  expect tab.texts(css(".revision")) == ["Revision 2"]
  expect steps.balances(tab)[0] == "Tank 101 164.12 352.16 98.74 417.54"
}

test "a ticket from before the first closed month can be corrected, and that month stands" {
  tab = open_tab("/")
  steps.store_closes(tab, [february_close])
  february = steps.statements(tab)[1]
  tab.visit("/tickets/1001")
  correct_this_ticket(tab, "0", "Lab report 7731")
  expect steps.statements(tab)[1] == february and total_sold(tab) == "1,238.49"
}

test "a correction that was begun on one ticket isn't carried over to another" {
  tab = open_tab("/tickets/1009")
  tab.click("ticket 1004")
  begin_a_correction(tab, "0.60", "Lab report 7731")
  tab.back()
  expect tab.address() == "/tickets/1009" and tab.count(css("dialog")) == 0
}

test "random use of a ticket's screen doesn't break the page" {
  set_time_limit(120s)
  tab = open_tab("/tickets/1009")
  begin_a_correction(tab, "0.50", "Lab report 7731")
  tab.run_random_steps(30)
}
