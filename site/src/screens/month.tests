import test_tabs { BrowserTab, css, open_tab }
import ../rules/fixtures { february_close, january_close }
import ./steps {
  balances, close, issue_the_example_load, open_month, reopen, saved_book, store_closes,
}

with test_tabs

fn sales(tab: BrowserTab) -> List<Text> { tab.texts(css(".sales tbody tr")) }

test "a month that isn't closed lists and totals its tickets, and has no stock" {
  tab = open_tab("/months/2027-01")
  expect tab.texts(css(".boxes > div"))
    == ["Lease Dry Fork Lease", "Seller Tolliver & Daughters Oil", "Buyer Meadowlark Crude Co."]
  expect sales(tab) == [
    "Tank 101",
    "1001 Jan 25 Accepted 172.66 0.52 172.14",
    "Tank 101 total 172.66 0.52 172.14",
    "Tank 102",
    "1002 Jan 28 Accepted 177.51 0.80 176.71",
    "Tank 102 total 177.51 0.80 176.71",
    "Tank 103",
    "No tickets",
    "Tank 103 total 0.00 0.00 0.00",
    "Lease total 350.17 1.32 348.85",
  ]

  tab.visit("/months/2027-02")
  expect sales(tab) == [
    "Tank 101",
    "1004 Feb 6 Accepted 176.54 0.62 175.92",
    "1009 Feb 18 Accepted 177.21 0.53 176.68",
    "Tank 101 total 353.75 1.15 352.60",
    "Tank 102",
    "1005 Feb 12 Rejected 0.00 0.00 0.00",
    "1006 Feb 14 Accepted 178.89 0.72 178.17",
    "Tank 102 total 178.89 0.72 178.17",
    "Tank 103",
    "1003 Feb 1 Accepted 182.07 0.36 181.71",
    "1007 Feb 16 Void 0.00 0.00 0.00",
    "1008 Feb 16 Accepted 177.08 0.44 176.64",
    "Tank 103 total 359.15 0.80 358.35",
    "Lease total 891.79 2.67 889.12",
  ]

  for (month, title) in [("2027-01", "January 2027"), ("2027-02", "February 2027")] {
    tab.visit("/months/{month}")
    expect tab.texts(css(".paper header"))
      == ["Statement for {title} {steps.practice_statement} Not closed"]
    expect tab.texts(css(".paper h2")) == ["Oil sold"]
  }
}

test "a late ticket takes its place by date in a month that isn't closed" {
  tab = open_tab("/")
  issue_the_example_load(tab, "2027-02-01")
  tab.visit("/months/2027-02")
  expect sales(tab)[1..5] == [
    "1010 Feb 1 Accepted 155.17 0.54 154.63",
    "1004 Feb 6 Accepted 176.54 0.62 175.92",
    "1009 Feb 18 Accepted 177.21 0.53 176.68",
    "Tank 101 total 508.92 1.69 507.23",
  ]
  expect sales(tab).last() == "Lease total 1,046.96 3.21 1,043.75"
}

test "a closed month adds each tank's stock with its working, and what it produced" {
  tab = open_tab("/months/2027-01")
  sold = sales(tab)
  store_closes(tab, [january_close, february_close])
  expect sales(tab) == sold and balances(tab) == steps.january_balances
  expect tab.texts(css(".stocks tbody tr")) == [
    "Tank 101 opening 4 ft 2 in at 50 °F 56.54 × 1.0047 56.81",
    "Tank 101 closing 7 ft 1¾ in at 55 °F 98.51 × 1.0023 98.74",
    "Tank 102 opening 3 ft 0¼ in at 48 °F 61.07 × 1.0056 61.41",
    "Tank 102 closing 2 ft 11 in at 60 °F 58.97 × 1.0000 58.97",
    "Tank 103 opening 2 ft 6½ in at 45 °F 77.42 × 1.0070 77.96",
    "Tank 103 closing 6 ft 9¼ in at 56 °F 210.57 × 1.0019 210.97",
  ]

  tab.visit("/months/2027-02")
  expect balances(tab) == steps.february_balances
}

test "a closed statement is printed alone on a letter sheet, with the practice mark at both ends" {
  set_time_limit(120s)
  (month, title) = each(("2027-01", "January 2027"), ("2027-02", "February 2027"))
  tab = open_tab("/months/{month}")
  store_closes(tab, [january_close, february_close])
  tab.resize(725, 965)
  on_screen = tab.texts(css(".paper"))
  tab.set_printing(true)
  expect tab.texts(css("body")) == on_screen
  paper = tab.bounding_box(css(".paper"))
  expect paper.y + paper.height <= 965.0 and not tab.overflows_horizontally(css("html, .paper"))

  marked = "Statement for {title} {steps.practice_statement}"
  expect tab.texts(css(".paper header")) == ["{marked} Closed"] and on_screen[0].ends_with(marked)
  expect tab.count(css(".caution, .note")) == 0
}

fn open_closed_february() -> BrowserTab {
  tab = open_tab("/months/2027-02")
  store_closes(tab, [january_close, february_close])
  tab
}

test "only the latest closed month can be reopened, and it needs a reason" {
  tab = open_closed_february()
  before = saved_book(tab)
  open_month(tab, "January 2027")
  expect tab.is_visible("A later month is closed, so this one can't be reopened.")
  expect not tab.is_visible("Reopen this month")

  reopen(tab, "February 2027", each("?", "", "\u{3164}"))
  expect tab.is_visible("Give a reason, which is printed on the statement.")
  expect saved_book(tab) == before
}

test "a month that's reopened and mended is closed again as a revision" {
  set_time_limit(120s)
  tab = open_closed_february()
  january = steps.statements(tab)[0]
  steps.revise_february(tab)
  expect tab.texts(css(".revision")) == ["Revision 2"]
  expect tab.texts(css(".note")) == ["For revision 2: Buyer's test on 1009"]
  expect sales(tab)[1..5] == [
    "1004 Feb 6 Accepted 176.54 0.62 175.92",
    "1009 Feb 18 Void 0.00 0.00 0.00",
    "1010 Feb 18 Accepted 177.21 0.89 176.32",
    "Tank 101 total 353.75 1.51 352.24",
  ]
  expect balances(tab)[0] == "Tank 101 164.12 352.24 98.74 417.62"
  expect balances(tab)[3] == "Lease 417.37 888.76 368.68 937.45"
  expect steps.statements(tab)[0] == january and steps.total_sold(tab) == "1,237.61"
}

test "each month counts its own revisions, and follows a change to the month before" {
  set_time_limit(120s)
  tab = open_closed_february()
  reopen(tab, "February 2027", "First")
  expect tab.texts(css(".paper h2, .stamp, .revision, .note")) == ["Not closed", "Oil sold"]
  tab.type("Tank 103 end temp. °F", "60")
  close(tab, "February 2027")
  reopen(tab, "February 2027", "Second")
  expect tab.value("Tank 103 end temp. °F") == "60"

  reopen(tab, "January 2027", "Misread")
  expect tab.value("Tank 101 start feet") == "4" and tab.value("Tank 101 end feet") == "7"
  tab.type("Tank 101 end temp. °F", "60")
  tab.reload()
  close(tab, "January 2027")
  expect tab.texts(css(".revision, .note")) == ["Revision 2", "For revision 2: Misread"]
  expect balances(tab)[0] == "Tank 101 98.51 172.14 56.81 213.84"

  close(tab, "February 2027")
  expect tab.texts(css(".revision, .note"))
    == ["Revision 3", "For revision 2: First", "For revision 3: Second"]
  expect balances(tab)[0] == "Tank 101 164.12 352.60 98.51 418.21"
}

test "a first month that's reopened opens with the stock of one that's then closed before it" {
  set_time_limit(120s)
  tab = open_tab("/")
  store_closes(tab, [february_close])
  reopen(tab, "February 2027", "January was missed")
  open_month(tab, "January 2027")
  steps.fill_in_gauges(tab, "start", fixtures.start_of_january)
  steps.fill_in_gauges(tab, "end", fixtures.start_of_january)
  close(tab, "January 2027")
  close(tab, "February 2027")
  expect balances(tab).last() == "Lease 417.37 889.12 196.18 1,110.31"
  expect tab.texts(css(".revision")) == ["Revision 2"]
}

test "a month is offered the gauges that it was closed with, over any that were typed before" {
  tab = open_tab("/months/2027-02")
  tab.type("Tank 101 end feet", "3")
  store_closes(tab, [january_close, february_close])
  reopen(tab, "February 2027", "A slip")
  expect tab.value("Tank 101 end feet") == "11"
}

test "a reopening that was begun is refused if another tab gets there first, or the book is damaged" {
  tab = open_closed_february()
  steps.begin_to_reopen(tab, "February 2027", "A slip")
  problem = if each(true, false) {
    reopen(open_tab("/"), "February 2027", "The same slip")
    "This is no longer the latest closed month."
  } else {
    steps.damage_the_book(tab, is_heard: each(true, false))
    "No month can be reopened while the saved book is damaged."
  }

  before = saved_book(tab)
  tab.click("Reopen it")
  expect tab.is_visible(problem) and saved_book(tab) == before
}

test "a revised statement prints its revision, its reason and its warning of missing oil" {
  set_time_limit(120s)
  tab = open_tab("/")
  steps.start_an_empty_book(tab)
  tab.visit("/months/2027-01")
  steps.fill_in_level_gauges(tab)
  tab.type("Tank 102 end inches", "0")
  tab.click("Close January 2027")
  tab.click("Close it")
  reopen(tab, "January 2027", "Checked again")
  close(tab, "January 2027")

  tab.set_printing(true)
  expect tab.is_visible("Revision 2") and tab.is_visible("For revision 2: Checked again")
  expect tab.texts(css(".caution"))
    == ["Oil is unaccounted for in Tank 102. Check its gauges and tickets."]
  expect balances(tab)[1] == "Tank 102 81.25 0.00 82.95 -1.70"
}
